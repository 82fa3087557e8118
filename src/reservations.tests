// Reserving, by calls that skip the page and then through it.
import tasks
import test_tabs { BrowserTab, css }
import server/scenarios { TestClient, wait }
import ../share/dye { Dye }
import ./cloths
import ./main { play }
import ./scenes { Class, Game, cloth_on, new_class, order_on, starter_game }
import ./standings
import ./workshops

with scenarios

const no_room = "Every cloth that Midnight wants is accepted or reserved."

fn holders(game: Game, order: Str) -> List<Text> { game.order(order).reserved_by }

fn cloths_left(game: Game, person: TestClient) -> Int? {
  person.send(Server.workshops.summary(game.id)).supplies?.cloths
}

fn dip_in_turn(game: Game, person: TestClient, cloth: Str, vat: Str, minutes: Int) {
  game.queue(person, vat)
  game.dip(person, cloth, vat, minutes)
}

test "a cloth reserves room in its order, until it's too dark, moved or its order is withdrawn" {
  play(() => {
    Class { game, ann, bo, cy, .. } = new_class()
    hers = game.start(ann, "Midnight")
    expect holders(game, "Midnight") == ["Ann"]
    for order in ["Midnight", "Russet"] {
      expect game.start(ann, order) fails e and e.message.contains("already have a cloth in hand")
    }

    expect game.start(cy, "Midnight") fails e and e.message == no_room
    expect cloths_left(game, ann) == 5 and cloths_left(game, cy) == 6
    his = game.start(bo, "Rose pink")
    expect game.change_order(bo, his, "Midnight") fails e and e.message == no_room
    expect holders(game, "Rose pink") == ["Bo"] and game.cloth(his).order.name == "Rose pink"

    dip_in_turn(game, ann, hers, "Madder", 5)
    expect game.cloth(hers).dye == Dye { red: 32 } and game.cloth(hers).lacks_reservation
    expect holders(game, "Midnight") == []
    _ = game.start(cy, "Midnight")
    expect game.change_order(ann, hers, "Rose pink") fails e and e.message.contains("too dark")
    game.change_order(ann, hers, "Bishop's purple")
    expect holders(game, "Bishop's purple") == ["Ann"] and not game.cloth(hers).lacks_reservation

    game.fay.send(Server.orders.withdraw(game.id, game.order("Bishop's purple").id))
    expect holders(game, "Bishop's purple") == [] and game.cloth(hers).lacks_reservation
    game.change_order(ann, hers, "Russet")
    expect holders(game, "Russet") == ["Ann"]
  })
}

test "a removal ends a reservation, and its cloth needs another before it's dipped" {
  is_taken_meanwhile = each(false, true)
  play(() => {
    class = new_class()
    Class { game, ann, bo, cy, .. } = copy class
    cloth = game.start(ann, "Midnight")
    for person in [copy ann, bo] { game.queue(person, "Woad") }
    ledger = game.fay.send(Server.standings.ledger(game.id))
    class.wait_until(10)
    game.remove("Ann")
    expect game.queues() == ["Woad 30: Bo"] and holders(game, "Midnight") == []
    expect game.fay.send(Server.standings.ledger(game.id)) == ledger

    game.let_back("Ann")
    game.queue(ann, "Weld")
    expect game.queues() == ["Weld 30: Ann", "Woad 30: Bo"]
    expect game.dip(ann, cloth, "Weld", 1) fails e and e.message.contains("has no reservation")
    if is_taken_meanwhile {
      _ = game.start(cy, "Midnight")
      expect game.change_order(ann, cloth, "Midnight") fails e and e.message == no_room
    } else {
      game.change_order(ann, cloth, "Midnight")
      game.dip(ann, cloth, "Weld", 1)
    }
  })
}

test "a cloth that matches is only handed in with a reservation, and then counts as accepted" {
  play(() => {
    Class { game, ann, bo, .. } = new_class()
    game.post("Blush", Dye { red: 20 }, wanted: 1)
    cloth = game.start(ann, "Blush")
    dip_in_turn(game, ann, cloth, "Madder", 3)
    game.remove("Ann")
    game.let_back("Ann")
    expect game.hand_in(ann, cloth) fails e and e.message.contains("has no reservation")

    // The second move finds the order's only room already hers.
    for _ in 0..2 { game.change_order(ann, cloth, "Blush") }
    game.hand_in(ann, cloth)
    expect holders(game, "Blush") == [] and game.order("Blush").accepted == 1
    expect game.start(bo, "Blush") fails e and e.message.contains("has been filled")
    _ = game.start(ann, "Russet")
  })
}

test "scrapping or moving a cloth frees its room" {
  is_scrapped = each(true, false)
  play(() => {
    Class { game, ann, bo, .. } = new_class()
    cloth = game.start(ann, "Midnight")
    if is_scrapped { game.scrap(ann, cloth) } else { game.change_order(ann, cloth, "Russet") }
    _ = game.start(bo, "Midnight")
    expect holders(game, "Midnight") == ["Bo"]
  })
}

test "of 60 who take a cloth at once, just 4 get one, and a closed workshop shows no reservation" {
  set_time_limit(2m)
  play(() => {
    game = starter_game(takes_turns: true)
    (people, taking) = (game.crowd(60), Server.cloths.start(game.id, game.order("Rose pink").id))
    replies = tasks.map_index(60, i => people[i].post_call(taking))
    expect replies.count(it => it.status() == 200) == 4 and holders(game, "Rose pink").size == 4
    expect replies.count(it => it.contains("accepted or reserved")) == 56

    game.fay.send(Server.workshops.close(game.id))
    expect holders(game, "Rose pink") == []
    expect game.fay.send(Server.cloths.all(game.id)).map(it => it.lacks_reservation) == [false; 4]
  })
}

// A page that was opened before a release is refused if these names change.
test "a summary and a cloth's order are sent with the names that callers know" {
  play(() => {
    Class { game, ann, .. } = new_class()
    cloth = game.start(ann, "Midnight")
    summary = ann.post_call(Server.workshops.summary(game.id))
    expect summary.contains(`"turn_seconds":30`)
      and summary.contains("\"cloth_in_hand\":\"{cloth}\"")
    expect ann.post_call(Server.cloths.one(game.id, cloth)).contains(`"reserved_by":[]`)
  })
}

// ## On the page

fn choices_on(tab: BrowserTab) -> List<Text> {
  tab.texts(css(".choice b")).map(it => Text(it.cut(',').0))
}

test "an order shows what's accepted, reserved and free, and who holds the reservations"
    with test_tabs {
  play(() => {
    Class { game, ann, bo, cy, .. } = new_class()
    tab = game.floor(ann)
    expect order_on(tab, "Rose pink") == ["0 accepted, 0 reserved and 4 free"]
    cloths = [cy, bo, copy ann].map(person => game.start(person, "Rose pink"))
    game.queue(ann, "Madder")
    game.dip(ann, cloths[2], "Madder", 3)
    wait(1s)
    expect order_on(tab, "Rose pink")
      == ["0 accepted, 3 reserved and 1 free", "Reserved by Ann, Bo, Cy"]
    expect tab.count(css(".order button")) == 0

    tab.click("Hand in cloth 1")
    expect tab.is_visible("Rose pink was accepted. You've earned 2 coins.")
    expect order_on(tab, "Rose pink") == ["1 accepted, 2 reserved and 1 free", "Reserved by Bo, Cy"]
    _ = game.start(game.apprentice("Di"), "Midnight")
    wait(1s)
    expect order_on(tab, "Midnight") == ["0 accepted, 1 reserved and 0 free", "Reserved by Di"]
    expect not tab.is_visible("Take a cloth for Midnight") and tab.count(css(".order button")) == 5

    game.fay.send(Server.workshops.close(game.id))
    wait(1s)
    expect order_on(tab, "Rose pink") == ["1 of 4 accepted"]
  })
}

test "the bench says that a cloth is too dark to keep its reservation, and offers orders that suit it"
    with test_tabs {
  play(() => {
    Class { game, ann, .. } = new_class()
    game.queue(ann, "Madder")
    tab = game.bench(ann, game.start(ann, "Midnight"))
    tab.type("Minutes in the vat", "5")
    wait(1s)
    tab.click("Dip for 5 minutes")
    expect cloth_on(tab) == ["32", "0", "0"]
      and tab.has_text(css(".unreserved"), "has no reservation")
    expect not tab.is_visible("Dip for 5 minutes") and tab.is_visible("Scrap")

    wait(1s)
    tab.click("Change order")
    expect choices_on(tab) == ["Russet", "Bishop's purple"]
    tab.click("Dye it for Bishop's purple")
    expect tab.count(css(".unreserved")) == 0 and tab.is_visible("Dip for 5 minutes")
    expect order_on(game.floor(ann), "Bishop's purple")[0] == "0 accepted, 1 reserved and 1 free"
  })
}

test "a cloth that's too dark for every order can't be dipped, and has nowhere to move"
    with test_tabs {
  play(() => {
    Class { game, bo, .. } = new_class()
    game.queue(bo, "Weld")
    tab = game.bench(bo, game.start(bo, "Rose pink"))
    wait(1s)
    tab.click("Dip for 10 minutes")
    expect tab.is_visible("Your cloth drew 80 yellow.")
    expect tab.is_visible("You can dip once your cloth has a reservation.")

    wait(1s)
    tab.click("Change order")
    expect tab.texts(css("dialog :is(h2, p)"))
      == ["Move it to an order with room", "No other order has room for a cloth of this shade."]
  })
}

test "once I'm let back, the bench offers my cloth's own order, if that still has room"
    with test_tabs {
  is_taken = each(false, true)
  play(() => {
    Class { game, ann, cy, .. } = new_class()
    tab = game.bench(ann, game.start(ann, "Midnight"))
    game.remove("Ann")
    if is_taken { _ = game.start(cy, "Midnight") }
    game.let_back("Ann")
    wait(2s)
    tab.click("Weld")
    tab.click("Join the queue for Weld")
    wait(1s)
    expect tab.count(css(".unreserved")) == 1 and not tab.is_visible("Dip for 10 minutes")

    tab.click("Change order")
    expect choices_on(tab).has("Midnight") == not is_taken
    tab.click(if is_taken { "Dye it for Marigold" } else { "Dye it for Midnight" })
    wait(1s)
    tab.click("Dip for 10 minutes")
    expect tab.is_visible("Your cloth drew 80 yellow.")
  })
}
