// Anyone can join under any name, and it's then shown on other people's screens.
import test_tabs { BrowserTab, css, wait }
import unicode
import server/scenarios { TestClient, anonymous, checkpoint }
import ../share/dye { Dye }
import ../share/limits { Allowance }
import ./account { email_of, mailed_code, signed_in }
import ./cloths
import ./logbook
import ./main { play }
import ./people { id_of, invited }
import ./removals
import ./scenes { madder_game, new_game, starter_game }
import ./standings
import ./workshops

with scenarios

// A browser draws all that follows U+202E from right to left, so 27 would read as 72.
test "a player's name can't turn the new bath's figures round" with test_tabs {
  play(() => {
    game = madder_game()
    (ann, bo) = (game.apprentice("Ann"), invited("Bo\u{202e}", :foreman, login: "bo").0)
    bo.send(Server.workshops.join(game.id))
    tab = game.bench(ann, game.start(ann, "Rose"))
    game.top_up(bo, "Madder", Dye { blue: 27 })
    wait(3s)
    expect tab.has_text(css(".changed"), "and Bo has left it with 100 red and 27 blue.")
  })
}

// The name as each call that gives one has it. A foreman can be named in every way that an
// apprentice can, and more.
fn names_shown_for(name: Str) -> List<Text> {
  (game, bo) = (madder_game(), invited(name, :foreman, login: "bo").0)
  (id, fay) = (copy game.id, copy game.fay)
  own_id = bo.send(Server.workshops.open("Tuesday", Allowance {}))
  bo.send(Server.workshops.join(id))
  overtaken = game.plan_dip(game.start(bo, "Rose"), "Madder", 10)
  game.top_up(bo, "Madder", Dye { blue: 1 })
  :refused(vat) = bo.send(overtaken) else panic("the vat has changed")
  in_play = [
    vat.changed_by,
    bo.send(Server.account.my_name()),
    game.vat("Madder").changed_by,
    fay.send(Server.workshops.list())[0].foreman,
    fay.send(Server.workshops.summary(own_id)).foreman,
    fay.send(Server.cloths.all(id))[0].owner,
    fay.send(Server.standings.list(id))[0].name,
    fay.send(Server.logbook.page(id, none)).entries[0].person,
    fay.send(Server.people.list()).first_where(it => it.email == email_of("bo"))?.name else "",
  ]

  game.remove("bo")
  in_play + [fay.send(Server.removals.list(id))[0].name]
}

// These come from Unicode's own list, and not from the code's.
fn direction_controls() -> Text {
  var all = ""
  for range in (unicode.property_ranges("Bidi_Control") else panic("it's a property")).chunks(2) {
    for code in range[0]..=range[1] { all.push_char(Char(u32(code))) }
  }

  all
}

test "a name is shown everywhere as it's spelled, with nothing that steers the text round it" {
  // The Persian name needs its invisible non-joiner.
  name = each("Bo", "Zoë O'Neil", "דנה", "علی\u{200c}رضا")
  controls = direction_controls()
  expect controls.char_count() == 12
  play(() => {
    for shown in names_shown_for("{controls}{name}{controls}") { expect shown == name }
  })
}

// The logbook saves only ids, so changing a name would rewrite it. No rule stops staff from that.
test "nothing on the People screen renames a player, or erases their name" {
  play(() => {
    game = madder_game()
    game.top_up(game.apprentice("Ann"), "Madder", Dye { blue: 1 })
    (admin, id) = (signed_in("admin"), id_of(game.fay, "Ann"))
    for staff in [game.fay, admin] {
      expect staff.send(Server.people.invite("Mal", email_of("Ann"), :apprentice)) fails e
        and e.kind is :invalid
      expect staff.send(Server.people.withdraw(id)) fails e and e.kind is :invalid
    }

    for is_disabled in [true, false] { admin.send(Server.people.set_disabled(id, is_disabled)) }
    admin.send(Server.people.set_role(id, :foreman))
    expect game.fay.send(Server.logbook.page(game.id, none)).entries[0].person == "Ann"
  })
}

// ## Long names

test "a player's long name doesn't push a refusal off a phone's screen" with test_tabs {
  play(() => {
    game = madder_game()
    (ann, bo) = (game.apprentice("Ann"), invited("W".repeat(100), :foreman, login: "bo").0)
    bo.send(Server.workshops.join(game.id))
    tab = game.bench(ann, game.start(ann, "Rose"))
    tab.resize(390, 800)
    game.top_up(bo, "Madder", Dye { blue: 27 })
    wait(3s)
    tab.click("Dip for 10 minutes")
    expect tab.count(css(".report")) == 1 and not tab.overflows_horizontally(css("html"))
  })
}

test "on a phone, Remove is in reach without scrolling sideways, even beside a long name"
    with test_tabs {
  (width, name) = (each(320, 390), each("Bo", widest(100)))
  play(() => {
    game = madder_game()
    invited(name, :foreman, login: "bo").0.send(Server.workshops.join(game.id))
    tab = game.fay.open_tab("/workshops/{game.id}/standings")
    tab.resize(width, 800)
    button = tab.bounding_box("Remove {name}")
    expect button.x + button.width <= F64(width)
    expect not button.overlaps(tab.bounding_box(css(".standings .name")))
  })
}

// The widest text that a field of this size accepts.
pub fn widest(size: Int, last: Str = "W") -> Text { "W".repeat(size - 1) + last }

test "no screen or dialog is wider than the window, however long its names are" with test_tabs {
  set_time_limit(5m)
  width = each(390, 1280)
  play(() => {
    (title, other, bo) =
      (widest(40), widest(40, "M"), invited(widest(100), :foreman, login: "bo").0)
    game = new_game(name: title)
    game.set_up(title, :hot, Dye { red: 100 })
    for order in [title, other] { game.post(order, Dye { red: 50 }) }
    ann = game.apprentice("Ann")
    bo.send(Server.workshops.join(game.id))
    _ = game.start(bo, title)
    _ = bo.send(Server.workshops.open(other, Allowance {}))

    bench = game.bench(ann, game.start(ann, title))
    game.top_up(bo, title, Dye { blue: 1 })
    dip = "Dip for 10 minutes"
    tours: List<(BrowserTab, List<Text>)> = [
      (bench, ["Top up {title}", "Cancel", "Change order", "Cancel", dip, dip, "Hand in cloth 1"]),
      (game.floor(bo), ["Drying line", "Standings", "Logbook", "Workshops", other, "People"]),
      (game.floor(game.fay), ["Replace the bath in {title}", "Cancel", "Close the workshop"]),
      (game.floor(game.fay), ["Change how many for {title}", "Cancel", "Withdraw {title}"]),
      (game.floor(game.fay), ["How to play"]),
      (game.floor(game.fay), ["Standings", "Remove {widest(100)}", "Remove them"]),
    ]

    var too_wide = List<Text>()
    for (tab, presses) in tours {
      tab.resize(width, 800)
      wait(3s)
      if overflows(tab) { too_wide.push("before {presses[0]}") }
      for label in presses {
        tab.click(label)
        wait(1s)
        if overflows(tab) { too_wide.push("after {label}") }
      }
    }

    expect too_wide == []
  })
}

test "nor is one that shows queues and reservations" with test_tabs {
  set_time_limit(2m)
  width = each(390, 1280)
  play(() => {
    (game, title, bo) =
      (starter_game(takes_turns: true), widest(40), invited(widest(100), :foreman, login: "bo").0)
    game.set_up(title, :hot, Dye { red: 100 })
    bo.send(Server.workshops.join(game.id))
    for person in [copy bo, game.apprentice("Ann")] {
      _ = game.start(person, "Rose pink")
      game.queue(person, title)
      tab = game.floor(person)
      tab.resize(width, 800)
      expect not overflows(tab)
      tab.click("Go to the vat")
      expect not overflows(tab)
    }
  })
}

fn overflows(tab: BrowserTab) -> Bool { tab.overflows_horizontally(css("html, dialog")) }
