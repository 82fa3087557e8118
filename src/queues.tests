// Queuing, by calls that skip the page.
import tasks
import server/scenarios { kill, move_clock, start, wait }
import ../share/dye { Dye }
import ../share/limits { Allowance }
import ./account { joined }
import ./logbook
import ./main { play }
import ./scenes { Game, game_of_turns, madder_game, new_class }
import ./workshops

with scenarios

test "turns run out by the server's clock, even while it's stopped" {
  play(() => {
    var class = new_class()
    (game, ann) = (copy class.game, copy class.ann)
    class.queue_at_madder()
    class.wait_until(20)
    game.queue(ann, "Madder")
    expect game.queues() == ["Madder 10: Ann, Bo, Cy"]

    class.wait_until(30)
    expect game.queues() == ["Madder 30: Bo, Cy"]
    class.wait_until(35)
    game.queue(ann, "Madder")
    expect game.queues() == ["Madder 25: Bo, Cy, Ann"]

    class.wait_until(40)
    kill()
    class.wait_until(70)
    start([])
    expect game.queues() == ["Madder 20: Cy, Ann"]
    class.wait_until(120)
    expect game.queues() == [] and game.vat("Madder").bath == Dye { red: 160 }
    expect game.fay.send(Server.logbook.page(game.id, none)).entries.size == 4
  })
}

test "joining another queue leaves the first, and leaving one that I'm not in changes nothing" {
  play(() => {
    var class = new_class()
    game = copy class.game
    class.queue_at_madder()
    class.wait_until(10)
    game.queue(class.bo, "Weld")
    game.leave(class.bo, "Madder")
    expect game.queues() == ["Madder 20: Ann, Cy", "Weld 30: Bo"]

    class.wait_until(14)
    game.leave(class.ann, "Madder")
    expect game.queues() == ["Madder 30: Cy", "Weld 26: Bo"]
  })
}

test "a queue in one workshop doesn't affect another's" {
  play(() => {
    class = new_class()
    id = class.game.fay.send(Server.workshops.open("Tuesday", Allowance {}, takes_turns: true))
    other = Game { ..class.game, id }
    other.set_up("Madder", :hot, Dye { red: 100 })
    class.ann.send(Server.workshops.join(id))
    class.game.queue(class.ann, "Madder")
    other.queue(class.ann, "Madder")
    expect class.game.queues() == ["Madder 30: Ann"] and other.queues() == ["Madder 30: Ann"]
    expect class.ann.send(Server.queues.join(id, class.game.vat("Weld").id)) fails e
      and e.kind is :not_found
  })
}

test "a clock that's set back doesn't put anyone in two queues" {
  play(() => {
    class = new_class()
    class.game.queue(class.ann, "Madder")
    class.wait_until(40)
    class.game.queue(class.ann, "Weld")
    move_clock(-20s)
    expect class.game.queues() == ["Weld 50: Ann"]
  })
}

test "only an apprentice who is playing queues" {
  play(() => {
    class = new_class()
    class.game.remove("Bo")
    for person in [copy class.game.fay, joined("Di"), copy class.bo] {
      expect class.game.queue(person, "Madder") fails e and e.kind is :forbidden
    }
  })
}

test "nobody queues where turns aren't taken" {
  play(() => {
    game = madder_game()
    expect game.queue(game.apprentice("Ann"), "Madder") fails e
      and e.message == "Nobody takes turns in this workshop."
  })
}

test "turns of 14 or 121 seconds are refused" {
  (seconds, status) = each((14, 400), (15, 200), (120, 200), (121, 400))
  play(() => {
    fields = `"name":"Tuesday","allowance":{},"takes_turns":true,"turn_seconds":`
    reply = game_of_turns().fay.post("/_calls/workshops/open", "\{{fields}{seconds}}")
    expect reply.status() == status and reply.contains("15 to 120 seconds") == (status == 400)
  })
}

test "60 who queue at once each get a position of their own, until the workshop closes" {
  set_time_limit(2m)
  play(() => {
    game = game_of_turns()
    (people, joining) = (game.crowd(), Server.queues.join(game.id, game.vat("Madder").id))
    replies = tasks.map_index(60, i => people[i].post_call(joining))
    expect replies.all(it => 200 <= it.status() < 300)
    positions = people.filter_map(it => it.send(Server.queues.list(game.id))[0].position)
    expect positions.sorted() == List.filled_by(60, i => i)

    game.fay.send(Server.workshops.close(game.id))
    expect game.queues() == []
    expect people[0].send(joining) fails e and e.message == "This workshop has closed."
  })
}
