// Changing how many cloths an order wants, by calls that skip the page and then through it.
import tasks
import test_tabs { BrowserTab, css }
import server/scenarios { TestClient, kill, start, wait }
import ../share/dye { Dye }
import ./account { signed_in }
import ./cloths
import ./logbook
import ./main { play }
import ./orders
import ./people { invited }
import ./scenes { Class, Game, madder_game, new_class, new_game, order_on, starter_game }
import ./standings
import ./workshops

with scenarios

fn tally(game: Game, name: Str) -> Text {
  order = game.order(name)
  "{order.status.name}: {order.accepted} accepted and {order.reserved_by.size} reserved of {order.wanted}"
}

fn coins(game: Game) -> List<Text> {
  game.fay.send(Server.standings.list(game.id)).map(it => "{it.name} {it.coins}")
}

// Takes a cloth for Rose pink, dips it in turn and hands it in. Returns the red that it drew.
fn dye_rose_pink(game: Game, person: TestClient) -> Int {
  cloth = game.start(person, "Rose pink")
  game.queue(person, "Madder")
  game.dip(person, cloth, "Madder", 3)
  game.hand_in(person, cloth)
  game.cloth(cloth).dye.red
}

test "a lowered order has less room, the same number changes nothing, and a restart keeps it" {
  play(() => {
    Class { game, ann, bo, cy, .. } = new_class()
    for _ in 0..2 {
      game.change_wanted("Marigold", 2)
      expect tally(game, "Marigold") == "wanted: 0 accepted and 0 reserved of 2"
    }

    for person in [ann, bo] { _ = game.start(person, "Marigold") }
    expect game.start(cy, "Marigold") fails e and e.message.contains("accepted or reserved")
    kill()
    start([])
    expect tally(game, "Marigold") == "wanted: 0 accepted and 2 reserved of 2"
  })
}

test "an order is filled at its new total, and wanted again once that's raised" {
  play(() => {
    Class { game, ann, bo, .. } = new_class()
    game.change_wanted("Rose pink", 1)
    expect dye_rose_pink(game, ann) == 20
    expect tally(game, "Rose pink") == "filled: 1 accepted and 0 reserved of 1"
    game.change_wanted("Rose pink", 2)
    expect tally(game, "Rose pink") == "wanted: 1 accepted and 0 reserved of 2"
    expect dye_rose_pink(game, bo) == 18
    expect tally(game, "Rose pink") == "filled: 2 accepted and 0 reserved of 2"
    expect coins(game) == ["Ann 2", "Bo 2", "Cy 0"]
  })
}

test "a filled order isn't raised while another that's wanted has its name" {
  is_withdrawn = each(true, false)
  play(() => {
    Class { game, ann, bo, .. } = new_class()
    game.change_wanted("Rose pink", 1)
    _ = dye_rose_pink(game, ann)
    game.post("rose pink", Dye { red: 18 }, wanted: 1)
    expect game.change_wanted("Rose pink", 2) fails e and e.message.contains("is still wanted")
    game.change_wanted("Rose pink", 1)
    expect tally(game, "Rose pink") == "filled: 1 accepted and 0 reserved of 1"

    if is_withdrawn {
      game.fay.send(Server.orders.withdraw(game.id, game.order("rose pink").id))
    } else {
      cloth = game.start(bo, "rose pink")
      game.queue(bo, "Madder")
      game.dip(bo, cloth, "Madder", 3)
      game.hand_in(bo, cloth)
    }

    game.change_wanted("Rose pink", 2)
    expect tally(game, "Rose pink") == "wanted: 1 accepted and 0 reserved of 2"
  })
}

test "a filled order is raised among 40, and its name in another workshop is no obstacle" {
  play(() => {
    Class { game, ann, .. } = new_class()
    other = new_game(name: "Tuesday", foreman: game.fay)
    other.post("Rose pink", Dye { red: 22 })
    for number in 7..=40 { game.post("Order {number}", Dye { red: 30 }) }
    game.change_wanted("Rose pink", 1)
    _ = dye_rose_pink(game, ann)
    game.change_wanted("Rose pink", 60)
    expect other.order("Rose pink").wanted == 2
  })
}

test "an order isn't lowered below its accepted and reserved cloths, which are still handed in" {
  play(() => {
    Class { game, ann, bo, cy, .. } = new_class()
    _ = dye_rose_pink(game, ann)
    (his, spare) = (game.start(bo, "Rose pink"), game.start(cy, "Rose pink"))
    expect game.change_wanted("Rose pink", 2) fails e
      and e.message == "Rose pink already has 3 cloths accepted or reserved. Ask for 3 or more."
    expect tally(game, "Rose pink") == "wanted: 1 accepted and 2 reserved of 4"

    game.scrap(cy, spare)
    game.change_wanted("Rose pink", 2)
    game.queue(bo, "Madder")
    game.dip(bo, his, "Madder", 3)
    game.hand_in(bo, his)
    expect tally(game, "Rose pink") == "filled: 2 accepted and 0 reserved of 2"
  })
}

test "without turns, only the accepted cloths keep an order from being lowered" {
  play(() => {
    game = madder_game()
    ann = game.apprentice("Ann")
    game.change_wanted("Rose", 5)
    for cloth in [0, 1, 2].map(_ => game.start(ann, "Rose"))[..2] {
      game.replace_bath("Madder", Dye { red: 100 })
      game.dip(ann, cloth, "Madder", 10)
      game.hand_in(ann, cloth)
    }

    expect game.change_wanted("Rose", 1) fails e
      and e.message == "Rose already has 2 cloths accepted. Ask for 2 or more."
    game.change_wanted("Rose", 2)
    expect tally(game, "Rose") == "filled: 2 accepted and 0 reserved of 2"
    expect coins(game) == ["Ann 10"]
  })
}

test "only whoever runs an open workshop changes an order, and not one that's withdrawn" {
  play(() => {
    Class { game, ann, .. } = new_class()
    game.change_wanted("Russet", 60)
    for outsider in [ann, invited("Gus", :foreman).0] {
      expect outsider.send(game.plan_total("Russet", 2)) fails e and e.kind is :forbidden
    }

    expect signed_in("admin").send(game.plan_total("Russet", 5)) == 5
    game.fay.send(Server.orders.withdraw(game.id, game.order("Russet").id))
    for total in [5, 6] {
      expect game.change_wanted("Russet", total) fails e and e.message.contains("been withdrawn")
    }

    game.fay.send(Server.workshops.close(game.id))
    for order in game.fay.send(Server.orders.list(game.id)) {
      expect game.change_wanted(order.name, 7) fails e and e.message == "This workshop has closed."
    }

    expect game.fay.send(Server.orders.list(game.id)).map(it => it.wanted) == [4, 4, 3, 5, 2, 1]
  })
}

test "of two who give an order a total at once, one is told that it has changed" {
  play(() => {
    game = starter_game(takes_turns: true)
    runners = [copy game.fay, signed_in("admin")]
    plans = [7, 8].map(total => game.plan_total("Russet", total))
    replies = tasks.map_index(2, i => runners[i].post_call(plans[i]))
    expect replies.count(it => it.contains("has changed since you saw it")) == 1
    expect replies[game.order("Russet").wanted - 7].status() == 200
  })
}

test "an order that's lowered while a class takes cloths for it is never overbooked" {
  place = each(0..=3)
  play(() => {
    Class { game, ann, bo, cy, .. } = new_class()
    (people, lowering) = ([ann, bo, cy], game.plan_total("Rose pink", 1))
    taking = Server.cloths.start(game.id, game.order("Rose pink").id)
    replies = tasks.map_index(4, i => {
      if i == place { return game.fay.post_call(lowering) }
      people[if i < place { i } else { i - 1 }].post_call(taking)
    })

    expect tally(game, "Rose pink")
      == if replies[place].status() == 200 {
        "wanted: 0 accepted and 1 reserved of 1"
      } else {
        "wanted: 0 accepted and 3 reserved of 4"
      }
  })
}

// ## On the page

fn give_total(office: BrowserTab, order: Str, total: Int) {
  office.click("Change how many for {order}")
  office.type("Cloths wanted", "{total}")
  office.click("Change it")
  wait(1s)
}

fn buttons_on(tab: BrowserTab) -> Int { tab.count(css("button", text: "Change how many")) }

test "a foreman asks for more of an order, and a floor that's open follows" with test_tabs {
  play(() => {
    Class { game, ann, bo, cy, .. } = new_class()
    _ = game.start(ann, "Midnight")
    (office, floor) = (game.floor(game.fay), game.floor(cy))
    expect not floor.is_visible("Take a cloth for Midnight")
    ledger = game.fay.send(Server.standings.ledger(game.id))

    office.click("Change how many for Midnight")
    expect office.value("Cloths wanted") == "1"
    office.type("Cloths wanted", "3")
    office.click("Change it")
    wait(1s)
    expect office.count(css("dialog")) == 0
    expect order_on(floor, "Midnight") == ["0 accepted, 1 reserved and 2 free", "Reserved by Ann"]

    _ = game.start(bo, "Midnight")
    floor.click("Take a cloth for Midnight")
    wait(1s)
    expect order_on(office, "Midnight")
      == ["0 accepted, 3 reserved and 0 free", "Reserved by Ann, Bo, Cy"]
    expect office.texts(css(".order[aria-label=Midnight] :is(.badge, .recipe)"))
      == ["12 coins", "24 red, 14 yellow and 90 blue ±2"]
    expect game.fay.send(Server.standings.ledger(game.id)) == ledger
    expect game.fay.send(Server.logbook.page(game.id, none)).entries.size == 4
  })
}

test "the form starts at the order's total, and says why another is refused" with test_tabs {
  play(() => {
    Class { game, ann, bo, .. } = new_class()
    for person in [ann, bo] { _ = game.start(person, "Russet") }
    office = game.floor(game.fay)
    for (total, refusal) in [
      (0, "Ask for 1 to 60 cloths."),
      (61, "Ask for 1 to 60 cloths."),
      (1, "Russet already has 2 cloths accepted or reserved. Ask for 2 or more."),
    ] {
      give_total(office, "Russet", total)
      expect office.is_visible(refusal) and game.order("Russet").wanted == 3
      office.click("Cancel")
      office.click("Change how many for Russet")
      expect office.value("Cloths wanted") == "3"
      office.click("Cancel")
    }

    give_total(office, "Russet", 60)
    expect order_on(office, "Russet")[0] == "0 accepted, 2 reserved and 58 free"
    for _ in 0..2 {
      give_total(office, "Marigold", 2)
      expect office.count(css("dialog")) == 0
      expect order_on(office, "Marigold") == ["0 accepted, 0 reserved and 2 free"]
    }
  })
}

test "an order that's filled while its form is open can still be raised" with test_tabs {
  play(() => {
    Class { game, ann, .. } = new_class()
    office = game.floor(game.fay)
    give_total(office, "Rose pink", 1)
    office.click("Change how many for Rose pink")
    office.type("Cloths wanted", "2")
    _ = dye_rose_pink(game, ann)
    wait(1s)
    expect office.count(css(".order .success")) == 1 and buttons_on(office) == 6

    office.click("Change it")
    expect office.count(css(".order .success")) == 0
    expect order_on(office, "Rose pink") == ["1 accepted, 0 reserved and 1 free"]
  })
}

test "without turns, a bench follows its order as that's filled and raised" with test_tabs {
  play(() => {
    game = madder_game()
    (ann, bo) = (game.apprentice("Ann"), game.apprentice("Bo"))
    (hers, his) = (game.start(ann, "Rose"), game.start(bo, "Rose"))
    game.dip(ann, hers, "Madder", 10)
    game.replace_bath("Madder", Dye { red: 100 })
    game.dip(bo, his, "Madder", 10)
    game.hand_in(ann, hers)

    (office, bench) = (game.floor(game.fay), game.bench(bo, his))
    give_total(office, "Rose", 1)
    expect order_on(office, "Rose") == ["1 of 1 accepted"]
    expect bench.is_visible("Its order has been filled.")
      and not bench.is_visible("Hand in cloth 1")
    give_total(office, "Rose", 2)
    bench.click("Hand in cloth 1")
    expect coins(game) == ["Ann 5", "Bo 5"]
  })
}

test "only whoever runs an open workshop has the button for a total, or keeps its form"
    with test_tabs {
  play(() => {
    Class { game, ann, .. } = new_class()
    for outsider in [ann, invited("Gus", :foreman).0] {
      expect buttons_on(game.floor(outsider)) == 0
    }

    office = game.floor(signed_in("admin"))
    give_total(office, "Russet", 5)
    expect game.order("Russet").wanted == 5

    office.click("Change how many for Russet")
    game.fay.send(Server.orders.withdraw(game.id, game.order("Russet").id))
    wait(1s)
    expect office.count(css("dialog")) == 0 and buttons_on(office) == 5

    office.click("Change how many for Midnight")
    game.fay.send(Server.workshops.close(game.id))
    wait(1s)
    expect office.count(css("dialog")) == 0 and buttons_on(office) == 0
  })
}

test "the form for an order's total doesn't undo someone else's change unseen" with test_tabs {
  play(() => {
    game = starter_game(takes_turns: true)
    office = game.floor(signed_in("admin"))
    office.click("Change how many for Russet")
    game.change_wanted("Russet", 9)
    wait(1s)
    expect office.value("Cloths wanted") == "9"

    office.type("Cloths wanted", "10")
    game.change_wanted("Russet", 20)
    wait(1s)
    office.click("Change it")
    expect game.order("Russet").wanted == 20
    expect office.screen().contains("This changed to “20” while you were editing.")
    office.click("Keep mine")
    office.click("Change it")
    expect game.order("Russet").wanted == 10
  })
}

test "giving an order the total that someone else has just given isn't refused" with test_tabs {
  play(() => {
    game = starter_game(takes_turns: true)
    office = game.floor(signed_in("admin"))
    office.click("Change how many for Russet")
    office.type("Cloths wanted", "10")
    game.change_wanted("Russet", 10)
    wait(1s)
    office.click("Change it")
    expect office.count(css("dialog")) == 0 and game.order("Russet").wanted == 10
  })
}
