// Queuing, by calls that skip the page and then through it.
import tasks
import test_tabs { BrowserTab, css }
import server/scenarios { kill, move_clock, start, wait }
import ../share/dye { Dye }
import ./account { joined }
import ./logbook
import ./main { play }
import ./scenes { Class, madder_game, new_class, new_game, order_on, queue_on, starter_game }
import ./workshops

with scenarios

const out_of_turn = "It isn't your turn at that vat."

test "only whoever has the turn tops up or dips, and their dip begins the next turn" {
  play(() => {
    var class = new_class()
    Class { game, ann, bo, cy, .. } = copy class
    cloths = [ann, bo, cy].map(person => game.start(person, "Rose pink"))
    class.queue_at_madder()
    for vat in ["Madder", "Weld"] {
      expect game.top_up(bo, vat, Dye { red: 1 }) fails e and e.message == out_of_turn
      expect game.dip(bo, cloths[1], vat, 3) fails e and e.message == out_of_turn
    }

    class.wait_until(5)
    game.top_up(ann, "Madder", Dye { red: 20 })
    expect game.queues() == ["Madder 25: Ann, Bo, Cy"]
    class.wait_until(10)
    game.dip(ann, cloths[0], "Madder", 3)
    expect game.cloth(cloths[0]).dye == Dye { red: 23 } and game.queues() == ["Madder 30: Bo, Cy"]
    class.wait_until(15)
    game.dip(bo, cloths[1], "Madder", 3)
    expect game.vat("Madder").bath == Dye { red: 137 } and game.queues() == ["Madder 30: Cy"]
    game.hand_in(ann, cloths[0])
    expect game.queues() == ["Madder 30: Cy"]
  })
}

test "a dip is made in the last moments of a turn, and refused once its time is up" {
  (sent_at, is_made) = each((29_990ms, true), (30s, false))
  play(() => {
    var class = new_class()
    dipping = class.game.plan_dip(class.game.start(class.ann, "Rose pink"), "Madder", 3)
    class.queue_at_madder()
    class.wait_until(29)
    wait(sent_at - 29s)
    expect class.ann.post_call(dipping).contains(out_of_turn) == not is_made
    expect class.game.vat("Madder").bath.red == if is_made { 140 } else { 160 }
    expect class.game.queues() == ["Madder 30: Bo, Cy"]
  })
}

test "the foreman replaces a bath during a turn, and a refused dip doesn't end that" {
  play(() => {
    var class = new_class()
    Class { game, ann, bo, cy, .. } = copy class
    cloth = game.start(ann, "Rose pink")
    planned = game.plan_dip(cloth, "Madder", 5)
    game.queue(ann, "Madder")
    class.wait_until(1)
    game.queue(bo, "Madder")
    class.wait_until(5)
    game.replace_bath("Madder", Dye { red: 100 })
    class.wait_until(8)
    expect ann.send(planned) is :refused(vat) and vat.bath == Dye { red: 100 }
    expect game.queues() == ["Madder 22: Ann, Bo"]

    class.wait_until(12)
    game.dip(ann, cloth, "Madder", 5)
    expect game.cloth(cloth).dye == Dye { red: 20 } and game.queues() == ["Madder 30: Bo"]
    class.wait_until(14)
    game.queue(cy, "Madder")
    class.wait_until(20)
    game.queue(bo, "Weld")
    expect game.queues() == ["Madder 30: Cy", "Weld 30: Bo"]
  })
}

test "someone who is removed leaves their queue, and isn't in it when they're let back" {
  (name, left) = each(("Ann", "Madder 30: Bo, Cy"), ("Bo", "Madder 20: Ann, Cy"))
  play(() => {
    var class = new_class()
    class.queue_at_madder()
    class.wait_until(10)
    class.game.remove(name)
    expect class.game.queues() == [left]
    class.game.let_back(name)
    expect class.game.queues() == [left]
  })
}

test "two dips that I send at once in one turn are one dip, and don't use the next person's turn" {
  play(() => {
    var class = new_class()
    dipping = class.game.plan_dip(class.game.start(class.ann, "Rose pink"), "Madder", 1)
    class.queue_at_madder()
    replies = tasks.map_index(2, _ => class.ann.post_call(dipping))
    expect replies.count(it => it.status() == 200) == 1
    expect class.game.vat("Madder").bath.red == 153 and class.game.queues() == ["Madder 30: Bo, Cy"]
  })
}

test "turns run out by the server's clock, even while it's stopped" {
  play(() => {
    var class = new_class()
    (game, ann) = (copy class.game, copy class.ann)
    class.queue_at_madder()
    class.wait_until(20)
    game.queue(ann, "Madder")
    expect game.queues() == ["Madder 10: Ann, Bo, Cy"]

    class.wait_until(30)
    expect game.queues() == ["Madder 30: Bo, Cy"]
    class.wait_until(35)
    game.queue(ann, "Madder")
    expect game.queues() == ["Madder 25: Bo, Cy, Ann"]

    class.wait_until(40)
    kill()
    class.wait_until(70)
    start([])
    expect game.queues() == ["Madder 20: Cy, Ann"]
    class.wait_until(120)
    expect game.queues() == [] and game.vat("Madder").bath == Dye { red: 160 }
    expect game.fay.send(Server.logbook.page(game.id, none)).entries.size == 4
  })
}

test "joining another queue leaves the first, and leaving one that I'm not in changes nothing" {
  play(() => {
    var class = new_class()
    game = copy class.game
    class.queue_at_madder()
    class.wait_until(10)
    game.queue(class.bo, "Weld")
    game.leave(class.bo, "Madder")
    expect game.queues() == ["Madder 20: Ann, Cy", "Weld 30: Bo"]

    class.wait_until(14)
    game.leave(class.ann, "Madder")
    expect game.queues() == ["Madder 30: Cy", "Weld 26: Bo"]
  })
}

test "a queue in one workshop doesn't affect another's" {
  play(() => {
    class = new_class()
    other = new_game(turn_seconds: 45, name: "Tuesday", foreman: class.game.fay)
    other.set_up("Madder", :hot, Dye { red: 100 })
    class.ann.send(Server.workshops.join(other.id))
    class.game.queue(class.ann, "Madder")
    other.queue(class.ann, "Madder")
    expect class.game.queues() == ["Madder 30: Ann"] and other.queues() == ["Madder 45: Ann"]
    expect class.ann.send(Server.queues.join(other.id, class.game.vat("Weld").id)) fails e
      and e.kind is :not_found
  })
}

test "a clock that's set back doesn't put anyone in two queues" {
  play(() => {
    class = new_class()
    class.game.queue(class.ann, "Madder")
    class.wait_until(40)
    class.game.queue(class.ann, "Weld")
    move_clock(-20s)
    expect class.game.queues() == ["Weld 50: Ann"]
  })
}

test "only an apprentice who is playing queues" {
  play(() => {
    class = new_class()
    class.game.remove("Bo")
    for person in [copy class.game.fay, joined("Di"), copy class.bo] {
      expect class.game.queue(person, "Madder") fails e and e.kind is :forbidden
    }
  })
}

test "nobody queues where turns aren't taken" {
  play(() => {
    game = madder_game()
    expect game.queue(game.apprentice("Ann"), "Madder") fails e
      and e.message == "Nobody takes turns in this workshop."
  })
}

test "turns of 14 or 121 seconds are refused" {
  (seconds, status) = each((14, 400), (15, 200), (120, 200), (121, 400))
  play(() => {
    fields = `"name":"Tuesday","allowance":{},"takes_turns":true,"turn_seconds":`
    reply =
      starter_game(takes_turns: true).fay.post("/_calls/workshops/open", "\{{fields}{seconds}}")
    expect reply.status() == status and reply.contains("15 to 120 seconds") == (status == 400)
  })
}

test "60 who queue at once each get a position of their own, until the workshop closes" {
  set_time_limit(2m)
  play(() => {
    game = starter_game(takes_turns: true)
    (people, joining) = (game.crowd(60), Server.queues.join(game.id, game.vat("Madder").id))
    replies = tasks.map_index(60, i => people[i].post_call(joining))
    expect replies.all(it => 200 <= it.status() < 300)
    positions = people.filter_map(it => it.send(Server.queues.list(game.id))[0].position)
    expect positions.sorted() == List.filled_by(60, i => i)

    game.fay.send(Server.workshops.close(game.id))
    expect game.queues() == []
    expect people[0].send(joining) fails e and e.message == "This workshop has closed."
  })
}

// ## On the page

test "on the floor I join a queue, change to another and leave, and only top up in my turn"
    with test_tabs {
  play(() => {
    class = new_class()
    (tab, office) = (class.game.floor(class.bo), class.game.floor(class.game.fay))
    expect queue_on(tab, "Madder") == "Nobody is queuing" and tab.is_disabled("Top up Madder")
    class.game.queue(class.ann, "Madder")
    tab.click("Join the queue for Madder")
    expect queue_on(tab, "Madder") == "Ann's turn. 30 s left, 1 waiting. You're next"
    expect tab.is_disabled("Top up Madder")

    wait(1500ms)
    tab.click("Join the queue for Weld")
    expect queue_on(tab, "Madder") == "Ann's turn. 29 s left, 0 waiting"
    expect queue_on(tab, "Weld") == "Your turn. 30 s left, 0 waiting"
      and tab.is_enabled("Top up Weld")
    wait(1500ms)
    expect queue_on(office, "Weld") == "Bo's turn. 29 s left, 0 waiting"
    expect office.count(css(".queue button")) == 0

    tab.click("Leave the queue for Weld")
    expect queue_on(tab, "Weld") == "Nobody is queuing" and tab.is_disabled("Top up Weld")
  })
}

test "the floor counts down and moves on by the server's clock, even with no word from it"
    with test_tabs {
  (skew, is_stopped) = (each(0s, 1h), each(false, true))
  play(() => {
    move_clock(skew)
    var class = new_class()
    class.queue_at_madder()
    tab = class.game.floor(class.cy)
    if is_stopped { kill() }
    moments = [
      (5, "Ann's turn. 25 s left, 2 waiting. You're number 2"),
      (29, "Ann's turn. 1 s left, 2 waiting. You're number 2"),
      (30, "Bo's turn. 30 s left, 1 waiting. You're next"),
      (70, "Your turn. 20 s left, 0 waiting"),
      (90, "Nobody is queuing"),
    ]

    for (second, shown) in moments {
      class.wait_until(second)
      wait(400ms)
      expect queue_on(tab, "Madder") == shown
    }
  })
}

test "a removed player, a watcher and a closed workshop's players are offered no queue"
    with test_tabs {
  play(() => {
    var class = new_class()
    class.queue_at_madder()
    (anns, bos) = (class.game.floor(class.ann), class.game.bench_for(class.bo, "Rose pink"))
    class.game.remove("Ann")
    wait(1s)
    for tab in [anns, class.game.floor(joined("Di"))] {
      expect queue_on(tab, "Madder").starts_with("Bo's turn")
      expect tab.count(css(".notice, .queue button")) == 0
    }

    class.game.fay.send(Server.workshops.close(class.game.id))
    wait(1s)
    for tab in [anns, bos] { expect tab.count(css(".notice, .queue, .glance")) == 0 }
  })
}

test "without turns, anyone takes several cloths and dips at any time, and no screen has queues"
    with test_tabs {
  play(() => {
    game = starter_game(takes_turns: false)
    (ann, bo) = (game.apprentice("Ann"), game.apprentice("Bo"))
    cloths = [ann, ann, bo].map(person => game.start(person, "Midnight"))
    for (person, cloth) in [(copy ann, cloths[1]), (bo, cloths[2])] {
      game.top_up(person, "Woad", Dye { blue: 5 })
      game.dip(person, cloth, "Woad", 3)
    }

    floor = game.floor(ann)
    expect order_on(floor, "Midnight") == ["0 of 1 accepted"]
    expect floor.is_visible("Take a cloth for Midnight") and floor.is_enabled("Top up Woad")
    for tab in [floor, game.bench(ann, cloths[0])] {
      expect not ["queu", "reserv", " turn"].any(word => tab.screen().lower_ascii().contains(word))
    }
  })
}

// ## Being told of my turn

fn notice_on(tab: BrowserTab) -> Text { tab.texts(css(".notice p")).join("") }

test "every screen tells me when my turn comes and goes, and leads me to that vat" with test_tabs {
  screen = each("Floor", "Drying line", "Standings", "Logbook", "the bench")
  play(() => {
    var class = new_class()
    cloth = class.game.start(class.bo, "Marigold")
    tab = class.game.bench(class.bo, cloth)
    if screen != "the bench" {
      for link in ["Monday", screen] { tab.click(link) }
    }

    expect notice_on(tab) == "To top up or dip, join a vat's queue."
    class.queue_at_madder()
    class.wait_until(29)
    expect notice_on(tab) == "You're next at Madder."
    class.wait_until(30)
    wait(400ms)
    expect notice_on(tab) == "It's your turn at Madder. 30 s left"

    class.wait_until(35)
    tab.click("Go to the vat")
    expect tab.address().ends_with("/cloths/{cloth}#dip")
    expect queue_on(tab, "Madder").starts_with("Your turn")
    class.wait_until(60)
    wait(400ms)
    expect notice_on(tab) == "To top up or dip, join a vat's queue."
  })
}

test "on a phone my turn stays in sight, and its link brings the vat into view" with test_tabs {
  has_cloth = each(true, false)
  play(() => {
    class = new_class()
    if has_cloth { _ = class.game.start(class.bo, "Rose pink") }
    tab = class.game.floor(class.bo)
    tab.resize(390, 800)
    tab.scroll_by(css("h1"), 0.0, 5000.0)
    class.game.queue(class.bo, "Old copper")
    wait(2s)
    expect 0.0 < tab.bounding_box(css(".notice")).y < 100.0

    tab.click("Go to the vat")
    wait(1s)
    expect 100.0 < tab.bounding_box("Top up Old copper").y < 600.0
    if has_cloth { expect tab.bounding_box("Dip for 10 minutes").y < 710.0 }
    tab.click("Top up Old copper")
  })
}
