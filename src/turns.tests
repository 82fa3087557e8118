// Taking turns and reserving, through the page.
import test_tabs { BrowserTab, becomes_true, css }
import server/scenarios { TestClient, kill, move_clock, start, wait }
import ../share/dye { Dye }
import ./account { joined }
import ./main { play }
import ./people { invited }
import ./scenes { Class, bath_on, cloth_id_on, cloth_on, new_class, order_on, starter_game }
import ./workshops

with scenarios, test_tabs

fn queue_on(tab: BrowserTab, vat: Str) -> Text {
  tab.texts(css(".vat[aria-label='{vat}'] .state > *")).join(". ")
}

test "a foreman chooses whether turns are taken, and for how long" {
  (choice, seconds) = each(("as it is", some(30)), ("120", some(120)), ("untick", none))
  play(() => {
    fay = invited("Fay", :foreman).0
    office = fay.open_tab("/")
    office.click("Open a workshop")
    office.type("Name", "Monday")
    expect office.is_checked(css("[name=takes_turns]"))
      and office.value("Seconds in a turn") == "30"
    if choice != "as it is" {
      for refused in ["14", "121"] {
        office.type("Seconds in a turn", refused)
        office.click("Open the doors")
        expect office.is_visible("Choose from 15 to 120 seconds.")
      }

      if choice == "untick" {
        office.click(css("[name=takes_turns]"))
      } else {
        office.type("Seconds in a turn", choice)
      }
    }

    office.click("Open the doors")
    [listing] = fay.send(Server.workshops.list()) else panic("just one was opened")
    expect fay.send(Server.workshops.summary(listing.id)).turn_seconds == seconds
  })
}

test "on the floor I join a queue, change to another and leave, and only top up in my turn" {
  play(() => {
    class = new_class()
    (tab, office) = (class.game.floor(class.bo), class.game.floor(class.game.fay))
    expect queue_on(tab, "Madder") == "Nobody is queuing" and tab.is_disabled("Top up Madder")
    class.game.queue(class.ann, "Madder")
    tab.click("Join the queue for Madder")
    expect queue_on(tab, "Madder") == "Ann's turn. 30 s left, 1 waiting. You're next"
    expect tab.is_disabled("Top up Madder")

    wait(1500ms)
    tab.click("Join the queue for Weld")
    expect queue_on(tab, "Madder") == "Ann's turn. 29 s left, 0 waiting"
    expect queue_on(tab, "Weld") == "Your turn. 30 s left, 0 waiting"
      and tab.is_enabled("Top up Weld")
    wait(1500ms)
    expect queue_on(office, "Weld") == "Bo's turn. 29 s left, 0 waiting"
    expect office.count(css(".queue button")) == 0

    tab.click("Leave the queue for Weld")
    expect queue_on(tab, "Weld") == "Nobody is queuing" and tab.is_disabled("Top up Weld")
  })
}

test "the floor counts down and moves on by the server's clock, even with no word from it" {
  (skew, is_stopped) = (each(0s, 1h), each(false, true))
  play(() => {
    move_clock(skew)
    var class = new_class()
    class.queue_at_madder()
    tab = class.game.floor(class.cy)
    if is_stopped { kill() }
    moments = [
      (5, "Ann's turn. 25 s left, 2 waiting. You're number 2"),
      (29, "Ann's turn. 1 s left, 2 waiting. You're number 2"),
      (30, "Bo's turn. 30 s left, 1 waiting. You're next"),
      (70, "Your turn. 20 s left, 0 waiting"),
      (90, "Nobody is queuing"),
    ]

    for (second, shown) in moments {
      class.wait_until(second)
      wait(400ms)
      expect queue_on(tab, "Madder") == shown
    }
  })
}

// ## The bench

const dip = "Dip for 3 minutes"

test "my bench shows the bath that the last turn left, and after 0.7 seconds I can dip in it" {
  play(() => {
    var class = new_class()
    anns = class.game.bench_for(class.ann, "Rose pink")
    bos = class.game.bench_for(class.bo, "Rose pink")
    class.queue_at_madder()
    class.wait_until(5)
    expect bos.is_disabled(dip) and bos.is_disabled("Top up Madder")
    anns.click("Top up Madder")
    anns.type("Red", "20")
    anns.click("Pour it in")
    wait(400ms)
    expect queue_on(anns, "Madder") == "Your turn. 25 s left, 2 waiting"

    class.wait_until(10)
    anns.click(dip)
    expect cloth_on(anns) == ["23", "0", "0"] and anns.is_disabled(dip)
    expect becomes_true(500ms, () => queue_on(bos, "Madder") == "Your turn. 30 s left, 1 waiting")
    expect bath_on(bos, "Madder") == ["157", "0", "0"] and not bos.is_visible("Use the new bath")
    wait(600ms)
    expect bos.is_disabled(dip)
    wait(150ms)
    expect bos.is_enabled(dip)

    class.wait_until(15)
    bos.click(dip)
    expect cloth_on(bos) == ["20", "0", "0"] and bath_on(bos, "Madder") == ["137", "0", "0"]
    expect queue_on(bos, "Madder") == "Cy's turn. 30 s left, 0 waiting"
  })
}

test "a turn that begins as the last runs out is a look too, but doesn't cover a later change" {
  is_replaced = each(false, true)
  play(() => {
    var class = new_class()
    tab = class.game.bench_for(class.bo, "Rose pink")
    class.queue_at_madder()
    class.game.top_up(class.ann, "Madder", Dye { red: 70 })
    class.wait_until(30)
    wait(600ms)
    expect tab.is_disabled(dip) and not tab.is_visible("Use the new bath")
    tab.press_in("Minutes in the vat", "enter")
    if is_replaced { class.game.replace_bath("Madder", Dye { red: 100 }) }

    class.wait_until(33)
    expect cloth_on(tab) == ["0", "0", "0"]
    tab.click(dip)
    expect cloth_on(tab) == [if is_replaced { "0" } else { "30" }, "0", "0"]
    if is_replaced {
      expect tab.has_text(css(".report"), "It had 230 red, and Fay has left it with 100 red.")
      expect queue_on(tab, "Madder").starts_with("Your turn")
    }
  })
}

// Bo's page counts down to his turn, hears late that it's still Ann's, and then hears of his again.
test "after a late update, I still get 0.7 seconds with the bath that my turn begins with" {
  (second, delay) = each((26, 3s), (28, 2s))
  play(() => {
    var class = new_class()
    tab = class.game.bench_for(class.bo, "Rose pink")
    cloth = cloth_id_on(tab)
    class.queue_at_madder()
    class.game.leave(class.cy, "Madder")
    class.wait_until(second)
    tab.set_network(:late_reply(delay), only: "/_calls/live")
    class.wait_until(29)
    class.game.top_up(class.ann, "Madder", Dye { red: 100 })
    expect becomes_true(4s, () => {
      bath_on(tab, "Madder")[0] == "260" and queue_on(tab, "Madder").starts_with("Your turn")
    })

    wait(100ms)
    if tab.is_enabled(dip) { tab.click(dip) }
    class.wait_until(34)
    expect cloth_on(tab) == ["0", "0", "0"] and class.game.vat("Madder").bath == Dye { red: 260 }
    expect class.game.queues() == ["Madder 26: Bo"]
      and not class.game.cloth(cloth).lacks_reservation

    tab.type("Minutes in the vat", "2")
    if tab.is_visible("Use the new bath") { tab.click("Use the new bath") }
    tab.click("Dip for 2 minutes")
    expect cloth_on(tab) == ["23", "0", "0"]
  })
}

test "a turn that began while I was away from the bench isn't a look when I come Back" {
  play(() => {
    var class = new_class()
    tab = class.game.bench_for(class.bo, "Rose pink")
    class.queue_at_madder()
    class.wait_until(4)
    tab.click("Account")
    class.game.top_up(class.ann, "Madder", Dye { red: 70 })
    class.game.leave(class.ann, "Madder")
    wait(1s)
    tab.set_network(each(:late_request(1s), :late_reply(500ms)), only: "/_calls/queues/list")
    tab.back()
    wait(3s)
    tab.click(dip)
    expect cloth_on(tab) == ["0", "0", "0"] and tab.has_text(css(".report"), "Your dip was refused")
  })
}

test "the bench shows every vat's queue, and I join and leave there" {
  play(() => {
    var class = new_class()
    tab = class.game.bench_for(class.cy, "Rose pink")
    class.queue_at_madder()
    class.wait_until(5)
    wait(400ms)
    expect tab.texts(css(".glance > *"))
      == ["Ann", "25 s left", "2 waiting", "You're no. 2", "No queue", "No queue", "No queue"]

    tab.click("Weld")
    expect tab.is_disabled(dip)
    tab.click("Join the queue for Weld")
    expect tab.is_disabled(dip) and class.game.queues() == ["Madder 25: Ann, Bo", "Weld 30: Cy"]
    wait(1s)
    expect tab.is_enabled(dip)
    tab.click("Leave the queue for Weld")
    expect tab.is_disabled(dip) and queue_on(tab, "Weld") == "Nobody is queuing"
  })
}

// ## Being told

fn notice_on(tab: BrowserTab) -> Text { tab.texts(css(".notice p")).join("") }

test "every screen tells me when my turn comes and goes, and leads me to that vat" {
  screen = each("Floor", "Drying line", "Standings", "Logbook", "the bench")
  play(() => {
    var class = new_class()
    cloth = class.game.start(class.bo, "Marigold")
    tab = class.game.bench(class.bo, cloth)
    if screen != "the bench" {
      for link in ["Monday", screen] { tab.click(link) }
    }

    expect notice_on(tab) == "To top up or dip, join a vat's queue."
    class.queue_at_madder()
    class.wait_until(29)
    expect notice_on(tab) == "You're next at Madder."
    class.wait_until(30)
    wait(400ms)
    expect notice_on(tab) == "It's your turn at Madder. 30 s left"

    class.wait_until(35)
    tab.click("Go to the vat")
    expect tab.address().ends_with("/cloths/{cloth}#dip")
    expect queue_on(tab, "Madder").starts_with("Your turn")
    class.wait_until(60)
    wait(400ms)
    expect notice_on(tab) == "To top up or dip, join a vat's queue."
  })
}

test "on a phone my turn stays in sight, and its link brings the vat into view" {
  has_cloth = each(true, false)
  play(() => {
    class = new_class()
    if has_cloth { _ = class.game.start(class.bo, "Rose pink") }
    tab = class.game.floor(class.bo)
    tab.resize(390, 800)
    tab.scroll_by(css("h1"), 0.0, 5000.0)
    class.game.queue(class.bo, "Old copper")
    wait(2s)
    expect 0.0 < tab.bounding_box(css(".notice")).y < 100.0

    tab.click("Go to the vat")
    wait(1s)
    expect 100.0 < tab.bounding_box("Top up Old copper").y < 600.0
    if has_cloth { expect tab.bounding_box("Dip for 10 minutes").y < 710.0 }
    tab.click("Top up Old copper")
  })
}

test "a removed player, a watcher and a closed workshop's players are offered no queue" {
  play(() => {
    var class = new_class()
    class.queue_at_madder()
    (anns, bos) = (class.game.floor(class.ann), class.game.bench_for(class.bo, "Rose pink"))
    class.game.remove("Ann")
    wait(1s)
    for tab in [anns, class.game.floor(joined("Di"))] {
      expect queue_on(tab, "Madder").starts_with("Bo's turn")
      expect tab.count(css(".notice, .queue button")) == 0
    }

    class.game.fay.send(Server.workshops.close(class.game.id))
    wait(1s)
    for tab in [anns, bos] { expect tab.count(css(".notice, .queue, .glance")) == 0 }
  })
}

// ## Reservations

fn choices_on(tab: BrowserTab) -> List<Text> {
  tab.texts(css(".choice b")).map(it => Text(it.cut(',').0))
}

test "an order shows what's accepted, reserved and free, and who holds the reservations" {
  play(() => {
    Class { game, ann, bo, cy, .. } = new_class()
    tab = game.floor(ann)
    expect order_on(tab, "Rose pink") == ["0 accepted, 0 reserved and 4 free"]
    cloths = [cy, bo, copy ann].map(person => game.start(person, "Rose pink"))
    game.queue(ann, "Madder")
    game.dip(ann, cloths[2], "Madder", 3)
    wait(1s)
    expect order_on(tab, "Rose pink")
      == ["0 accepted, 3 reserved and 1 free", "Reserved by Ann, Bo, Cy"]
    expect tab.count(css(".order button")) == 0

    tab.click("Hand in cloth 1")
    expect tab.is_visible("Rose pink was accepted. You've earned 2 coins.")
    expect order_on(tab, "Rose pink") == ["1 accepted, 2 reserved and 1 free", "Reserved by Bo, Cy"]
    _ = game.start(game.apprentice("Di"), "Midnight")
    wait(1s)
    expect order_on(tab, "Midnight") == ["0 accepted, 1 reserved and 0 free", "Reserved by Di"]
    expect not tab.is_visible("Take a cloth for Midnight") and tab.count(css(".order button")) == 5

    game.fay.send(Server.workshops.close(game.id))
    wait(1s)
    expect order_on(tab, "Rose pink") == ["1 of 4 accepted"]
  })
}

test "the bench says that a cloth is too dark to keep its reservation, and offers orders that suit it" {
  play(() => {
    Class { game, ann, .. } = new_class()
    game.queue(ann, "Madder")
    tab = game.bench(ann, game.start(ann, "Midnight"))
    tab.type("Minutes in the vat", "5")
    wait(1s)
    tab.click("Dip for 5 minutes")
    expect cloth_on(tab) == ["32", "0", "0"]
      and tab.has_text(css(".unreserved"), "has no reservation")
    expect not tab.is_visible("Dip for 5 minutes") and tab.is_visible("Scrap")

    wait(1s)
    tab.click("Change order")
    expect choices_on(tab) == ["Russet", "Bishop's purple"]
    tab.click("Dye it for Bishop's purple")
    expect tab.count(css(".unreserved")) == 0 and tab.is_visible("Dip for 5 minutes")
    expect order_on(game.floor(ann), "Bishop's purple")[0] == "0 accepted, 1 reserved and 1 free"
  })
}

test "a cloth that's too dark for every order can't be dipped, and has nowhere to move" {
  play(() => {
    Class { game, bo, .. } = new_class()
    game.queue(bo, "Weld")
    tab = game.bench(bo, game.start(bo, "Rose pink"))
    wait(1s)
    tab.click("Dip for 10 minutes")
    expect tab.is_visible("Your cloth drew 80 yellow.")
    expect tab.is_visible("You can dip once your cloth has a reservation.")

    wait(1s)
    tab.click("Change order")
    expect tab.texts(css("dialog :is(h2, p)"))
      == ["Move it to an order with room", "No other order has room for a cloth of this shade."]
  })
}

test "once I'm let back, the bench offers my cloth's own order, if that still has room" {
  is_taken = each(false, true)
  play(() => {
    Class { game, ann, cy, .. } = new_class()
    tab = game.bench(ann, game.start(ann, "Midnight"))
    game.remove("Ann")
    if is_taken { _ = game.start(cy, "Midnight") }
    game.let_back("Ann")
    wait(2s)
    tab.click("Weld")
    tab.click("Join the queue for Weld")
    wait(1s)
    expect tab.count(css(".unreserved")) == 1 and not tab.is_visible("Dip for 10 minutes")

    tab.click("Change order")
    expect choices_on(tab).has("Midnight") == not is_taken
    tab.click(if is_taken { "Dye it for Marigold" } else { "Dye it for Midnight" })
    wait(1s)
    tab.click("Dip for 10 minutes")
    expect tab.is_visible("Your cloth drew 80 yellow.")
  })
}

test "a workshop without turns plays as before, and shows no queues or reservations" {
  play(() => {
    game = starter_game(takes_turns: false)
    (ann, bo) = (game.apprentice("Ann"), game.apprentice("Bo"))
    cloths = [ann, ann, bo].map(person => game.start(person, "Midnight"))
    for (person, cloth) in [(copy ann, cloths[1]), (bo, cloths[2])] {
      game.top_up(person, "Woad", Dye { blue: 5 })
      game.dip(person, cloth, "Woad", 3)
    }

    floor = game.floor(ann)
    expect order_on(floor, "Midnight") == ["0 of 1 accepted"]
    expect floor.is_visible("Take a cloth for Midnight") and floor.is_enabled("Top up Woad")
    for tab in [floor, game.bench(ann, cloths[0])] {
      expect not ["queu", "reserv", " turn"].any(word => tab.screen().lower_ascii().contains(word))
    }
  })
}

test "pressing things at random breaks nothing where turns are taken" {
  set_time_limit(2m)
  is_at_bench = each(true, false)
  play(() => {
    var class = new_class()
    tab = if is_at_bench {
      class.game.bench_for(class.bo, "Rose pink")
    } else {
      class.game.floor(class.bo)
    }

    class.queue_at_madder()
    tab.run_random_steps(80)
  })
}
