// The longest names that are allowed don't make any screen wider than its window.
import test_tabs { BrowserTab, css, wait }
import server/scenarios
import ../share/dye { Dye }
import ../share/limits { Allowance }
import ./main { play }
import ./people { invited }
import ./scenes { madder_game, new_game, starter_game }
import ./workshops

with scenarios, test_tabs

// The widest text that a field of this size accepts.
pub fn widest(size: Int, last: Str = "W") -> Text { "W".repeat(size - 1) + last }

fn overflows(tab: BrowserTab) -> Bool { tab.overflows_horizontally(css("html, dialog")) }

test "a player's long name doesn't push a refusal off a phone's screen" {
  play(() => {
    game = madder_game()
    (ann, bo) = (game.apprentice("Ann"), invited("W".repeat(100), :foreman, login: "bo").0)
    bo.send(Server.workshops.join(game.id))
    tab = game.bench(ann, game.start(ann, "Rose"))
    tab.resize(390, 800)
    game.top_up(bo, "Madder", Dye { blue: 27 })
    wait(3s)
    tab.click("Dip for 10 minutes")
    expect tab.count(css(".report")) == 1 and not tab.overflows_horizontally(css("html"))
  })
}

test "on a phone, Remove is in reach without scrolling sideways, even beside a long name" {
  (width, name) = (each(320, 390), each("Bo", widest(100)))
  play(() => {
    game = madder_game()
    invited(name, :foreman, login: "bo").0.send(Server.workshops.join(game.id))
    tab = game.fay.open_tab("/workshops/{game.id}/standings")
    tab.resize(width, 800)
    button = tab.bounding_box("Remove {name}")
    expect button.x + button.width <= F64(width)
    expect not button.overlaps(tab.bounding_box(css(".standings .name")))
  })
}

test "no screen or dialog is wider than the window, however long its names are" {
  set_time_limit(5m)
  width = each(390, 1280)
  play(() => {
    (title, other, bo) =
      (widest(40), widest(40, "M"), invited(widest(100), :foreman, login: "bo").0)
    game = new_game(name: title)
    game.set_up(title, :hot, Dye { red: 100 })
    for order in [title, other] { game.post(order, Dye { red: 50 }) }
    ann = game.apprentice("Ann")
    bo.send(Server.workshops.join(game.id))
    _ = game.start(bo, title)
    _ = bo.send(Server.workshops.open(other, Allowance {}))

    bench = game.bench(ann, game.start(ann, title))
    game.top_up(bo, title, Dye { blue: 1 })
    dip = "Dip for 10 minutes"
    tours: List<(BrowserTab, List<Text>)> = [
      (bench, ["Top up {title}", "Cancel", "Change order", "Cancel", dip, dip, "Hand in cloth 1"]),
      (game.floor(bo), ["Drying line", "Standings", "Logbook", "Workshops", other, "People"]),
      (game.floor(game.fay), ["Replace the bath in {title}", "Cancel", "Close the workshop"]),
      (game.floor(game.fay), ["Change how many for {title}", "Cancel", "Withdraw {title}"]),
      (game.floor(game.fay), ["How to play"]),
      (game.floor(game.fay), ["Standings", "Remove {widest(100)}", "Remove them"]),
    ]

    var too_wide = List<Text>()
    for (tab, presses) in tours {
      tab.resize(width, 800)
      wait(3s)
      if overflows(tab) { too_wide.push("before {presses[0]}") }
      for label in presses {
        tab.click(label)
        wait(1s)
        if overflows(tab) { too_wide.push("after {label}") }
      }
    }

    expect too_wide == []
  })
}

test "no screen with queues and reservations is wider than the window, however long its names are" {
  set_time_limit(2m)
  width = each(390, 1280)
  play(() => {
    (game, title, bo) =
      (starter_game(takes_turns: true), widest(40), invited(widest(100), :foreman, login: "bo").0)
    game.set_up(title, :hot, Dye { red: 100 })
    bo.send(Server.workshops.join(game.id))
    for person in [copy bo, game.apprentice("Ann")] {
      _ = game.start(person, "Rose pink")
      game.queue(person, title)
      tab = game.floor(person)
      tab.resize(width, 800)
      expect not overflows(tab)
      tab.click("Go to the vat")
      expect not overflows(tab)
    }
  })
}
