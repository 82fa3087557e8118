import server/access_test { Customer }
import server/request_search
import server/scenarios { TestClient, anonymous }
import server/two_worlds
import ../share/dye { Dye }
import ../share/limits { Allowance }
import ./account { email_of, joined, signed_in }
import ./cloths
import ./logbook
import ./main { play }
import ./orders
import ./people { id_of, invited }
import ./queues
import ./removals
import ./scenes { Game, madder_game, new_class, new_game }
import ./standings
import ./starter_set
import ./workshops

// This fails if a user can see or change what's another's, or use what's only for staff. It finds
// each export by itself. What the app is meant to share is listed here.
test "each route keeps users apart" with scenarios {
  set_time_limit(5m)
  access_test.run(play, set_up_users, [
    :shared("/_calls/account/join"),
    :shared("/_calls/reset/*"),
    :shared("/_calls/vats/list"),
    :shared("/_calls/workshops/summary"),
    :shared("/_calls/orders/list"),
    :shared("/_calls/vats/top_up"),
    :shared("/_calls/workshops/join"),
    :shared("/_calls/cloths/all"),
    :shared("/_calls/cloths/start"),
    :shared("/_calls/dips/make"),
    :shared("/_calls/logbook/page"),
    :shared("/_calls/standings/*"),
    :shared("/_calls/workshops/list"),
    :shared("/_calls/queues/*"),
    // Every watcher's standings ask for this, and only whoever runs the workshop gets any names.
    :shared_input("POST /_calls/removals/list", "workshop_id"),
  ])
}

// The test above lets a `:shared` route send anything. This one plays a scene twice, changing only
// a secret, and fails if any route then sends an outsider something different.
test "only staff can tell what a member's email address is" with scenarios {
  set_time_limit(5m)
  two_worlds.run(play, worlds => {
    (admin, (bo, _)) = (signed_in("admin"), invited("bo"))
    _ = worlds.secretly_either(
      owner: admin,
      outsiders: [bo, anonymous()],
      () => admin.post_call(Server.people.invite("Ann", "ann@example.com", :apprentice)),
      () => admin.post_call(Server.people.invite("Ann", "amy@example.com", :apprentice)),
    )
  })
}

// The game could give an address away too, by a row, an entry or a refusal that names a player.
test "nothing that an apprentice is sent in a game has an email address" with scenarios {
  play(() => {
    game = madder_game()
    (ann, bo, id) = (game.apprentice("Ann"), game.apprentice("Bo"), copy game.id)
    (own, finished, hers) =
      (game.start(bo, "Rose"), game.start(ann, "Rose"), game.start(ann, "Rose"))
    overtaken = game.plan_dip(own, "Madder", 10)
    game.dip(ann, finished, "Madder", 10)
    game.hand_in(ann, finished)
    replies = [
      bo.post_call(overtaken),
      bo.post_call(game.plan_dip(hers, "Madder", 10)),
      bo.post_call(Server.cloths.one(id, hers)),
      bo.post_call(Server.workshops.close(id)),
      bo.post_call(Server.workshops.list()),
      bo.post_call(Server.workshops.summary(id)),
      bo.post_call(Server.cloths.all(id)),
      bo.post_call(Server.standings.list(id)),
      bo.post_call(Server.logbook.page(id, none)),
      bo.post_call(Server.removals.list(id)),
    ]

    expect replies.map(it => it.status()) == [200, 403, 403, 403, 200, 200, 200, 200, 200, 200]
    expect not replies.any(it => it.contains("@"))
  })
}

test "nothing that an apprentice is sent of queues and reservations has an email address"
    with scenarios {
  play(() => {
    var class = new_class()
    _ = class.game.start(class.ann, "Midnight")
    class.queue_at_madder()
    replies = [
      class.bo.post_call(Server.queues.list(class.game.id)),
      class.bo.post_call(Server.orders.list(class.game.id)),
    ]

    expect replies.all(it => it.status() == 200 and not it.contains("@"))
  })
}

// The first test doesn't try visitors on the routes that are `:shared`.
test "a visitor can't tell anything of a workshop" with scenarios {
  set_time_limit(5m)
  two_worlds.run(play, worlds => {
    (fay, ann) = (invited("Fay", :foreman).0, joined("Ann"))
    _ = worlds.secretly(owner: fay, outsiders: [anonymous()], () => {
      play_in_workshop("Monday", fay, ann).replace_bath("Monday", Dye { red: 90 })
      fay.post_call(Server.workshops.open("Tuesday", Allowance {}))
    })
  })
}

// Sends generated requests, with restarts between them, and fails if one breaks a rule or gets a
// 500 where it should have been refused in words. A seed takes half a minute, so this tries two.
test "no request breaks a rule" with scenarios {
  set_time_limit(10m)
  request_search.run(play, each(1, 2), set_up_users)
}

// List what a lower role may use after `except`, so that a route that's added later is refused too.
const only_for_admins = """
  /_calls/people/* except /_calls/people/list /_calls/people/invite /_calls/people/withdraw
  """

const only_for_foremen = """
  /_calls/people/* /_calls/workshops/open /_calls/vats/set_up /_calls/orders/post
  /_calls/orders/withdraw /_calls/starter_set/load /_calls/vats/replace_bath
  /_calls/workshops/raise_allowance /_calls/workshops/close /_calls/removals/remove
  /_calls/removals/let_back /_calls/orders/change_wanted
  """

// This is called for each of two users, on one server. If the test can't make an export work, it
// prints a line to add here, and a release waits for that.
fn set_up_users(name: Str) -> Customer {
  (user, signed_out, admin) = (joined(name), joined("old-{name}"), signed_in("admin"))
  expect signed_out.post("/_calls/sign_out", "").status() == 204
  ((clerk, _), (leaver, leaver_id)) =
    (invited("clerk-{name}", :foreman), invited("left-{name}", :foreman))
  game = play_in_workshop(name, clerk, user)
  manage_people(name, admin)

  // These only work once, so the test wants them after each call that changes what someone may do.
  game.replace_bath(name, Dye { red: 90 })
  game.change_wanted(name, 3)
  Customer {
    people: [user],
    staff: [copy admin, copy clerk],  // They may see every user's data.
    staff_only: only_for_foremen.words().map(route => Text(route)),
    refused: [(signed_out, "/_calls/account/my_name"), (clerk, only_for_admins)],
    leavers: [(leaver, admin.new_call(Server.people.set_disabled(leaver_id, true)))],
  }
}

// Sends each of the game's other calls, so that the test has one that works to start from.
fn play_in_workshop(name: Str, foreman: TestClient, apprentice: TestClient) -> Game {
  finished_id = foreman.send(Server.workshops.open(name, Allowance {}))
  foreman.send(Server.starter_set.load(finished_id))
  foreman.send(Server.workshops.close(finished_id))

  game = new_game(name: name, foreman: foreman)
  game.set_up(name, :hot, Dye { red: 100 })
  game.post(name, Dye { red: 50 })
  apprentice.send(Server.workshops.join(game.id))
  game.top_up(apprentice, name, Dye { blue: 1 })
  cloth = game.start(apprentice, name)
  game.dip(apprentice, cloth, name, 10)
  game.hand_in(apprentice, cloth)

  spare = game.start(apprentice, name)
  game.change_order(apprentice, spare, name)
  game.scrap(apprentice, spare)
  _ = game.start(apprentice, name)

  apprentice_id = copy foreman.send(Server.standings.list(game.id))[0].id
  foreman.send(Server.removals.remove(game.id, apprentice_id))
  foreman.send(Server.removals.let_back(game.id, apprentice_id))
  foreman.send(Server.workshops.raise_allowance(game.id, Allowance { dye: 130 }))
  queue_in_workshop(name, foreman, apprentice)
  game
}

fn queue_in_workshop(name: Str, foreman: TestClient, apprentice: TestClient) {
  game = new_game(turn_seconds: 30, name: name, foreman: foreman)
  game.set_up(name, :hot, Dye { red: 100 })
  game.post(name, Dye { red: 50 })
  apprentice.send(Server.workshops.join(game.id))
  _ = game.start(apprentice, name)
  game.queue(apprentice, name)
  game.leave(apprentice, name)
  game.queue(apprentice, name)
}

// Likewise for the People screen's calls.
fn manage_people(name: Str, admin: TestClient) {
  (_, id) = invited("spare-{name}")
  admin.send(Server.people.set_role(id, :foreman))
  for is_disabled in [true, false] { admin.send(Server.people.set_disabled(id, is_disabled)) }
  admin.send(Server.people.invite("Pending", email_of("pending-{name}"), :apprentice))
  admin.send(Server.people.withdraw(id_of(admin, "pending-{name}")))
}
