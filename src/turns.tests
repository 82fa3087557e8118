// Taking turns, through the page.
import test_tabs { BrowserTab, css }
import server/scenarios { kill, move_clock, start, wait }
import ./main { play }
import ./people { invited }
import ./scenes { new_class }
import ./workshops

with scenarios, test_tabs

fn queue_on(tab: BrowserTab, vat: Str) -> Text {
  tab.texts(css(".vat[aria-label='{vat}'] .state > *")).join(". ")
}

test "a foreman chooses whether turns are taken, and for how long" {
  (choice, seconds) = each(("as it is", some(30)), ("120", some(120)), ("untick", none))
  play(() => {
    fay = invited("Fay", :foreman).0
    office = fay.open_tab("/")
    office.click("Open a workshop")
    office.type("Name", "Monday")
    expect office.is_checked(css("[name=takes_turns]"))
      and office.value("Seconds in a turn") == "30"
    if choice != "as it is" {
      for refused in ["14", "121"] {
        office.type("Seconds in a turn", refused)
        office.click("Open the doors")
        expect office.is_visible("Choose from 15 to 120 seconds.")
      }

      if choice == "untick" {
        office.click(css("[name=takes_turns]"))
      } else {
        office.type("Seconds in a turn", choice)
      }
    }

    office.click("Open the doors")
    [listing] = fay.send(Server.workshops.list()) else panic("just one was opened")
    expect fay.send(Server.workshops.summary(listing.id)).turn_seconds == seconds
  })
}

test "on the floor I join a queue, change to another and leave, and only top up in my turn" {
  play(() => {
    class = new_class()
    (tab, office) = (class.game.floor(class.bo), class.game.floor(class.game.fay))
    expect queue_on(tab, "Madder") == "Nobody is queuing" and tab.is_disabled("Top up Madder")
    class.game.queue(class.ann, "Madder")
    tab.click("Join the queue for Madder")
    expect queue_on(tab, "Madder") == "Ann's turn. 30 s left, 1 waiting. You're next"
    expect tab.is_disabled("Top up Madder")

    wait(1500ms)
    tab.click("Join the queue for Weld")
    expect queue_on(tab, "Madder") == "Ann's turn. 29 s left, 0 waiting"
    expect queue_on(tab, "Weld") == "Your turn. 30 s left, 0 waiting"
      and tab.is_enabled("Top up Weld")
    wait(1500ms)
    expect queue_on(office, "Weld") == "Bo's turn. 29 s left, 0 waiting"
    expect office.count(css(".queue button")) == 0

    tab.click("Leave the queue for Weld")
    expect queue_on(tab, "Weld") == "Nobody is queuing" and tab.is_disabled("Top up Weld")
  })
}

test "the floor counts down and moves on by the server's clock, even with no word from it" {
  (skew, is_stopped) = (each(0s, 1h), each(false, true))
  play(() => {
    move_clock(skew)
    var class = new_class()
    class.queue_at_madder()
    tab = class.game.floor(class.cy)
    if is_stopped { kill() }
    moments = [
      (5, "Ann's turn. 25 s left, 2 waiting. You're number 2 in line"),
      (29, "Ann's turn. 1 s left, 2 waiting. You're number 2 in line"),
      (30, "Bo's turn. 30 s left, 1 waiting. You're next"),
      (70, "Your turn. 20 s left, 0 waiting"),
      (90, "Nobody is queuing"),
    ]

    for (second, shown) in moments {
      class.wait_until(second)
      wait(400ms)
      expect queue_on(tab, "Madder") == shown
    }
  })
}
