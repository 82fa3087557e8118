import tasks
import test_tabs { BrowserTab, css }
import server/scenarios { TestClient, kill, start, wait }
import ../share/dye { Dye }
import ../share/limits { Allowance }
import ./account { joined, signed_in }
import ./cloths
import ./logbook
import ./main { play }
import ./people { id_of, invited }
import ./scenes { Game, madder_game, new_game, refusal_of, rows_on, starter_game, supplies_on }
import ./standings { Ledger }
import ./vats
import ./workshops { Supplies }

with scenarios

// Bo has handed in one cloth, has a second with 6 red in hand, and has poured blue into Madder.
data Muddied { game: Game, ann: TestClient, bo: TestClient, second: Text }

fn muddied_game() -> Muddied {
  game = starter_game(takes_turns: false)
  (ann, bo) = (game.apprentice("Ann"), game.apprentice("Bo"))
  first = game.start(bo, "Rose pink")
  game.dip(bo, first, "Madder", 3)
  game.hand_in(bo, first)
  second = game.start(bo, "Rose pink")
  game.dip(bo, second, "Madder", 1)
  game.top_up(bo, "Madder", Dye { blue: 40 })
  Muddied { game, ann, bo, second }
}

fn standings_of(game: Game) -> List<Text> {
  game.fay.send(Server.standings.list(game.id)).map(it => "{it.place}. {it.name}, {it.coins}")
}

fn apprentices_in(game: Game) -> Int? {
  game.fay.send(Server.workshops.list()).first_where(it => it.id == game.id)?.apprentices
}

test "someone who is removed leaves the standings, and what they did stays" {
  play(() => {
    Muddied { game, bo, .. } = muddied_game()
    entries = bo.send(Server.logbook.page(game.id, none)).entries
    expect standings_of(game) == ["1. Bo, 2", "2. Ann, 0"] and entries.size == 8
    game.remove("Bo")

    expect standings_of(game) == ["1. Ann, 0"] and apprentices_in(game) == 1
    expect game.order("Rose pink").accepted == 1 and game.order("Rose pink").wanted == 4
    expect bo.send(Server.cloths.all(game.id)).map(it => "{it.owner} {it.stage.name} {it.dye.red}")
      == ["Bo in_hand 6", "Bo accepted 20"]
    expect game.vat("Madder").bath == Dye { red: 134, blue: 40 }
    expect bo.send(Server.standings.ledger(game.id)) == Ledger {
      stocked: Dye { red: 220, yellow: 250, blue: 180 },
      poured: Dye { blue: 40 },
      in_vats: Dye { red: 194, yellow: 250, blue: 220 },
      in_cloth: Dye { red: 26 },
      drained: Dye {},
    }

    expect bo.send(Server.logbook.page(game.id, none)).entries == entries
  })
}

const removed = "forbidden: You've been removed from this workshop."

test "each move of a removed player's is refused, and a look that someone else took before still counts" {
  play(() => {
    Muddied { game, ann, bo, second } = muddied_game()
    hers = game.start(ann, "Rose pink")
    (her_dip, his_dip) = (game.plan_dip(hers, "Madder", 3), game.plan_dip(second, "Madder", 3))
    game.remove("Bo")

    expect refusal_of(() => { _ = bo.send(his_dip) }) == removed
    expect refusal_of(() => game.top_up(bo, "Madder", Dye { blue: 1 })) == removed
    expect refusal_of(() => { _ = game.start(bo, "Rose pink") }) == removed
    expect refusal_of(() => game.hand_in(bo, second)) == removed
    expect refusal_of(() => game.change_order(bo, second, "Marigold")) == removed
    expect refusal_of(() => game.scrap(bo, second)) == removed
    expect refusal_of(() => bo.send(Server.workshops.join(game.id))) == removed

    expect ann.send(her_dip) is :dipped(drawn, _) and drawn == Dye { red: 17, blue: 5 }
    expect game.cloth(hers).verdict == :matches
  })
}

test "someone who is let back has their coins, their cloths and what's left of a raised allowance" {
  play(() => {
    Muddied { game, ann, bo, second } = muddied_game()
    game.remove("Bo")
    game.dip(ann, game.start(ann, "Rose pink"), "Madder", 3)
    game.fay.send(Server.workshops.raise_allowance(game.id, Allowance { dye: 150, cloths: 6 }))
    game.let_back("Bo")

    expect standings_of(game) == ["1. Bo, 2", "2. Ann, 0"] and apprentices_in(game) == 2
    expect bo.send(Server.workshops.summary(game.id)).supplies
      == Supplies { dye: Dye { red: 150, yellow: 150, blue: 110 }, cloths: 4 }
    expect game.cloth(second).dye == Dye { red: 6 }
    game.dip(bo, second, "Madder", 1)
  })
}

test "a removal frees a place, outlasts a restart, and is only for that workshop" {
  set_time_limit(2m)
  play(() => {
    game = madder_game()
    (_, bo, cy) = (game.crowd(59), game.apprentice("Bo"), joined("Cy"))
    other = new_game(name: "Tuesday", foreman: game.fay)
    other.set_up("Weld", :hot, Dye { yellow: 10 })
    bo.send(Server.workshops.join(other.id))
    expect cy.send(Server.workshops.join(game.id)) fails e and e.message.contains("is full")

    game.remove("Bo")
    cy.send(Server.workshops.join(game.id))
    kill()
    start([])
    expect game.let_back("Bo") fails e and e.message.contains("is full")
    game.let_back("Cy")  // She isn't out, so this needs no place.
    expect apprentices_in(game) == 60
    expect refusal_of(() => game.top_up(bo, "Madder", Dye { red: 1 })) == removed
    other.top_up(bo, "Weld", Dye { red: 1 })
  })
}

test "only whoever runs an open workshop removes anyone or lets them back" {
  play(() => {
    (game, admin, gus) = (madder_game(), signed_in("admin"), invited("Gus", :foreman).0)
    (ann, bo, cy) = (game.apprentice("Ann"), game.apprentice("Bo"), game.apprentice("Cy"))
    (ann_id, bo_id) = (id_of(admin, "Ann"), id_of(admin, "Bo"))
    _ = gus.send(Server.workshops.open("Tuesday", Allowance {}))
    game.remove("Bo")
    admin.send(Server.people.set_role(bo_id, :admin))
    (removing, letting_back) =
      (Server.removals.remove(game.id, ann_id), Server.removals.let_back(game.id, bo_id))
    for person in [ann, cy, gus, copy bo] {
      expect person.send(removing) fails e and e.kind is :forbidden
      expect person.send(letting_back) fails e and e.kind is :forbidden
    }

    expect bo.send(Server.workshops.close(game.id)) fails e and e.kind is :forbidden
    expect game.remove("Gus") fails e and e.kind is :not_found
    expect game.let_back("Gus") fails e and e.kind is :not_found
    for call in [removing, removing, letting_back, letting_back] { admin.send(call) }
    expect standings_of(game) == ["1. Bo, 0", "1. Cy, 0"]

    game.fay.send(Server.workshops.close(game.id))
    for runner in [admin, copy game.fay] {
      expect runner.send(Server.removals.remove(game.id, bo_id)) fails e
        and e.message == "This workshop has closed."
      expect runner.send(Server.removals.let_back(game.id, ann_id)) fails e
        and e.message == "This workshop has closed."
    }
  })
}

// ## On the page

const notice = "You've been removed from this workshop. You can still watch."

fn Muddied.standings(self, person: TestClient) -> BrowserTab {
  person.open_tab("/workshops/{@game.id}/standings")
}

test "a foreman removes someone on the standings after confirming, and lets them back"
    with test_tabs {
  play(() => {
    muddied = muddied_game()
    (office, hers, his) = (
      muddied.standings(muddied.game.fay),
      muddied.standings(muddied.ann),
      muddied.standings(muddied.bo),
    )
    office.click("Remove Bo")
    office.click("Cancel")
    expect rows_on(office, "standings", 3) == ["Bo | 1 | 2", "Ann | 2 | 0"]
      and not office.is_visible("Removed")
    office.click("Remove Bo")
    office.click("Remove them")
    wait(5s)
    expect rows_on(office, "standings", 3) == ["Ann | 1 | 0"]
      and office.texts(css(".removed div")) == ["Bo"]
    expect rows_on(hers, "standings", 3) == ["Ann (you) | 1 | 0"]
      and rows_on(his, "standings", 3) == ["Ann | 1 | 0"]
    expect muddied.ann.open_tab("/").is_visible("1 apprentice")
    for tab in [hers, his] {
      expect not tab.is_visible("Remove Ann") and not tab.is_visible("Removed")
    }

    expect his.is_visible(notice) and not hers.is_visible(notice) and not office.is_visible(notice)

    office.click("Let Bo back")
    wait(5s)
    expect rows_on(office, "standings", 3) == ["Bo | 1 | 2", "Ann | 2 | 0"]
      and not office.is_visible("Removed")
    expect supplies_on(his) == ["120", "120", "80", "4"] and not his.is_visible(notice)
  })
}

test "the one who is removed is the one who was asked about, though the standings have moved"
    with test_tabs {
  play(() => {
    muddied = muddied_game()
    office = muddied.standings(muddied.game.fay)
    office.click("Remove Ann")
    _ = muddied.game.apprentice("Abe")
    wait(5s)
    office.click("Remove them")
    expect rows_on(office, "standings", 3) == ["Bo | 1 | 2", "Abe | 2 | 0"]
  })
}

test "a bench that was left open can't dip, and each screen then says why and offers nothing"
    with test_tabs {
  play(() => {
    Muddied { game, bo, second, .. } = muddied_game()
    bench = game.bench(bo, second)
    game.remove("Bo")
    bench.click("Dip for 10 minutes")
    expect bench.is_visible("You've been removed from this workshop.")
    expect game.cloth(second).dye == Dye { red: 6 }
    wait(5s)
    expect bench.is_visible(notice) and bench.count(css("main button")) == 0

    tab = game.floor(bo)
    for screen in ["Logbook", "Drying line", "Floor"] {
      tab.click(screen)
      expect tab.is_visible(notice) and tab.count(css("main button")) == 0
    }
  })
}

test "only whoever runs the workshop is told who was removed, and still is once it's closed"
    with test_tabs {
  play(() => {
    (muddied, admin, gus) = (muddied_game(), signed_in("admin"), invited("Gus", :foreman).0)
    game = copy muddied.game
    for name in ["Bo", "Ann"] { game.remove(name) }
    admin.send(Server.people.set_role(id_of(admin, "Bo"), :admin))
    for person in [copy muddied.ann, copy muddied.bo, gus] {
      expect person.send(Server.removals.list(game.id)) == []
    }

    game.let_back("Ann")
    game.fay.send(Server.workshops.close(game.id))
    for runner in [admin, copy game.fay] {
      tab = muddied.standings(runner)
      expect tab.texts(css(".removed li")) == ["Bo"] and not tab.is_visible("Remove Ann")
    }
  })
}

// ## At the same time

test "a top-up that races its player's removal is made whole or not at all, and doesn't undo it" {
  earliest = each(0..2)
  play(() => {
    game = madder_game()
    bo = game.apprentice("Bo")
    pouring = Server.vats.top_up(game.id, game.vat("Madder").id, Dye { blue: 8 })
    removing = Server.removals.remove(game.id, id_of(game.fay, "Bo"))
    simulate(only: [], () => {
      replies = tasks.map_index(2, i => {
        if i != earliest { _ = tasks.sleep(1ms) }
        if i == 0 { bo.post_call(pouring) } else { game.fay.post_call(removing) }
      })

      has_poured = replies[0].status() == 200
      expect replies[1].status() == 200 and (has_poured or replies[0].contains("been removed"))
      poured = Dye { blue: if has_poured { 8 } else { 0 } }
      expect game.fay.send(Server.standings.ledger(game.id)).poured == poured
      expect game.vat("Madder").bath == poured.plus(Dye { red: 100 }) and standings_of(game) == []
    })
  })
}

test "of a newcomer and someone who is let back at once, just one gets the last place" {
  set_time_limit(2m)
  earliest = each(0..2)
  play(() => {
    game = new_game()
    (_, _, cy) = (game.crowd(59), game.apprentice("Bo"), joined("Cy"))
    game.remove("Bo")
    calls = [
      cy.new_call(Server.workshops.join(game.id)),
      game.fay.new_call(Server.removals.let_back(game.id, id_of(game.fay, "Bo"))),
    ]

    replies = tasks.map_index(2, i => calls[(i + earliest) % 2].send())
    expect replies.count(it => it.status() == 200) == 1 and apprentices_in(game) == 60
    expect replies.count(it => it.contains("This workshop is full")) == 1
  })
}
