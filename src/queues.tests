// Queuing, by calls that skip the page.
import tasks
import server/scenarios { kill, move_clock, start, wait }
import ../share/dye { Dye }
import ./account { joined }
import ./logbook
import ./main { play }
import ./scenes { Class, madder_game, new_class, new_game, starter_game }
import ./workshops

with scenarios

const out_of_turn = "It isn't your turn at that vat."

test "only whoever has the turn tops up or dips, and their dip begins the next turn" {
  play(() => {
    var class = new_class()
    Class { game, ann, bo, cy, .. } = copy class
    cloths = [ann, bo, cy].map(person => game.start(person, "Rose pink"))
    class.queue_at_madder()
    for vat in ["Madder", "Weld"] {
      expect game.top_up(bo, vat, Dye { red: 1 }) fails e and e.message == out_of_turn
      expect game.dip(bo, cloths[1], vat, 3) fails e and e.message == out_of_turn
    }

    class.wait_until(5)
    game.top_up(ann, "Madder", Dye { red: 20 })
    expect game.queues() == ["Madder 25: Ann, Bo, Cy"]
    class.wait_until(10)
    game.dip(ann, cloths[0], "Madder", 3)
    expect game.cloth(cloths[0]).dye == Dye { red: 23 } and game.queues() == ["Madder 30: Bo, Cy"]
    class.wait_until(15)
    game.dip(bo, cloths[1], "Madder", 3)
    expect game.vat("Madder").bath == Dye { red: 137 } and game.queues() == ["Madder 30: Cy"]
    game.hand_in(ann, cloths[0])
    expect game.queues() == ["Madder 30: Cy"]
  })
}

test "a dip is made in the last moments of a turn, and refused once its time is up" {
  (sent_at, is_made) = each((29_990ms, true), (30s, false))
  play(() => {
    var class = new_class()
    dipping = class.game.plan_dip(class.game.start(class.ann, "Rose pink"), "Madder", 3)
    class.queue_at_madder()
    class.wait_until(29)
    wait(sent_at - 29s)
    expect class.ann.post_call(dipping).contains(out_of_turn) == not is_made
    expect class.game.vat("Madder").bath.red == if is_made { 140 } else { 160 }
    expect class.game.queues() == ["Madder 30: Bo, Cy"]
  })
}

test "the foreman replaces a bath during a turn, and a refused dip doesn't end that" {
  play(() => {
    var class = new_class()
    Class { game, ann, bo, cy, .. } = copy class
    cloth = game.start(ann, "Rose pink")
    planned = game.plan_dip(cloth, "Madder", 5)
    game.queue(ann, "Madder")
    class.wait_until(1)
    game.queue(bo, "Madder")
    class.wait_until(5)
    game.replace_bath("Madder", Dye { red: 100 })
    class.wait_until(8)
    expect ann.send(planned) is :refused(vat) and vat.bath == Dye { red: 100 }
    expect game.queues() == ["Madder 22: Ann, Bo"]

    class.wait_until(12)
    game.dip(ann, cloth, "Madder", 5)
    expect game.cloth(cloth).dye == Dye { red: 20 } and game.queues() == ["Madder 30: Bo"]
    class.wait_until(14)
    game.queue(cy, "Madder")
    class.wait_until(20)
    game.queue(bo, "Weld")
    expect game.queues() == ["Madder 30: Cy", "Weld 30: Bo"]
  })
}

test "someone who is removed leaves their queue, and isn't in it when they're let back" {
  (name, left) = each(("Ann", "Madder 30: Bo, Cy"), ("Bo", "Madder 20: Ann, Cy"))
  play(() => {
    var class = new_class()
    class.queue_at_madder()
    class.wait_until(10)
    class.game.remove(name)
    expect class.game.queues() == [left]
    class.game.let_back(name)
    expect class.game.queues() == [left]
  })
}

test "two dips that I send at once in one turn are one dip, and don't use the next person's turn" {
  play(() => {
    var class = new_class()
    dipping = class.game.plan_dip(class.game.start(class.ann, "Rose pink"), "Madder", 1)
    class.queue_at_madder()
    replies = tasks.map_index(2, _ => class.ann.post_call(dipping))
    expect replies.count(it => it.status() == 200) == 1
    expect class.game.vat("Madder").bath.red == 153 and class.game.queues() == ["Madder 30: Bo, Cy"]
  })
}

test "turns run out by the server's clock, even while it's stopped" {
  play(() => {
    var class = new_class()
    (game, ann) = (copy class.game, copy class.ann)
    class.queue_at_madder()
    class.wait_until(20)
    game.queue(ann, "Madder")
    expect game.queues() == ["Madder 10: Ann, Bo, Cy"]

    class.wait_until(30)
    expect game.queues() == ["Madder 30: Bo, Cy"]
    class.wait_until(35)
    game.queue(ann, "Madder")
    expect game.queues() == ["Madder 25: Bo, Cy, Ann"]

    class.wait_until(40)
    kill()
    class.wait_until(70)
    start([])
    expect game.queues() == ["Madder 20: Cy, Ann"]
    class.wait_until(120)
    expect game.queues() == [] and game.vat("Madder").bath == Dye { red: 160 }
    expect game.fay.send(Server.logbook.page(game.id, none)).entries.size == 4
  })
}

test "joining another queue leaves the first, and leaving one that I'm not in changes nothing" {
  play(() => {
    var class = new_class()
    game = copy class.game
    class.queue_at_madder()
    class.wait_until(10)
    game.queue(class.bo, "Weld")
    game.leave(class.bo, "Madder")
    expect game.queues() == ["Madder 20: Ann, Cy", "Weld 30: Bo"]

    class.wait_until(14)
    game.leave(class.ann, "Madder")
    expect game.queues() == ["Madder 30: Cy", "Weld 26: Bo"]
  })
}

test "a queue in one workshop doesn't affect another's" {
  play(() => {
    class = new_class()
    other = new_game(turn_seconds: 45, name: "Tuesday", foreman: class.game.fay)
    other.set_up("Madder", :hot, Dye { red: 100 })
    class.ann.send(Server.workshops.join(other.id))
    class.game.queue(class.ann, "Madder")
    other.queue(class.ann, "Madder")
    expect class.game.queues() == ["Madder 30: Ann"] and other.queues() == ["Madder 45: Ann"]
    expect class.ann.send(Server.queues.join(other.id, class.game.vat("Weld").id)) fails e
      and e.kind is :not_found
  })
}

test "a clock that's set back doesn't put anyone in two queues" {
  play(() => {
    class = new_class()
    class.game.queue(class.ann, "Madder")
    class.wait_until(40)
    class.game.queue(class.ann, "Weld")
    move_clock(-20s)
    expect class.game.queues() == ["Weld 50: Ann"]
  })
}

test "only an apprentice who is playing queues" {
  play(() => {
    class = new_class()
    class.game.remove("Bo")
    for person in [copy class.game.fay, joined("Di"), copy class.bo] {
      expect class.game.queue(person, "Madder") fails e and e.kind is :forbidden
    }
  })
}

test "nobody queues where turns aren't taken" {
  play(() => {
    game = madder_game()
    expect game.queue(game.apprentice("Ann"), "Madder") fails e
      and e.message == "Nobody takes turns in this workshop."
  })
}

test "turns of 14 or 121 seconds are refused" {
  (seconds, status) = each((14, 400), (15, 200), (120, 200), (121, 400))
  play(() => {
    fields = `"name":"Tuesday","allowance":{},"takes_turns":true,"turn_seconds":`
    reply =
      starter_game(takes_turns: true).fay.post("/_calls/workshops/open", "\{{fields}{seconds}}")
    expect reply.status() == status and reply.contains("15 to 120 seconds") == (status == 400)
  })
}

test "60 who queue at once each get a position of their own, until the workshop closes" {
  set_time_limit(2m)
  play(() => {
    game = starter_game(takes_turns: true)
    (people, joining) = (game.crowd(60), Server.queues.join(game.id, game.vat("Madder").id))
    replies = tasks.map_index(60, i => people[i].post_call(joining))
    expect replies.all(it => 200 <= it.status() < 300)
    positions = people.filter_map(it => it.send(Server.queues.list(game.id))[0].position)
    expect positions.sorted() == List.filled_by(60, i => i)

    game.fay.send(Server.workshops.close(game.id))
    expect game.queues() == []
    expect people[0].send(joining) fails e and e.message == "This workshop has closed."
  })
}
