import test_tabs { css, wait }
import server/scenarios { TestClient }
import ../share/limits { Allowance }
import ./main { play }
import ./scenes { Game, madder_game, new_game, rows_on, starter_game }
import ./starter_set
import ./workshops

with scenarios

// Dyes a cloth in a fresh bath that gives just the order's red, and hands it in.
fn fill(game: Game, person: TestClient, order: Str) {
  game.replace_bath("Madder", Dye { red: 2 * game.order(order).shade.target.red })
  cloth = game.start(person, order)
  game.dip(person, cloth, "Madder", 10)
  game.hand_in(person, cloth)
}

test "the standings count only accepted cloths, and equal coins share a place" with test_tabs {
  play(() => {
    game = madder_game()
    game.post("Crimson", Dye { red: 80 }, pay: 10)
    (di, cy, bo, ann) =
      (game.apprentice("Di"), game.apprentice("Cy"), game.apprentice("Bo"), game.apprentice("Ann"))
    fill(game, cy, "Crimson")
    for _ in 0..2 { fill(game, bo, "Rose") }
    game.fay.send(Server.orders.withdraw(game.id, game.order("Crimson").id))

    // Di draws 25 red and 4 blue and scraps it, and Ann keeps 12 red and 1 blue in hand.
    game.post("Blush", Dye { red: 12 })
    game.top_up(di, "Madder", Dye { red: 1, blue: 8 })
    spoiled = game.start(di, "Blush")
    game.dip(di, spoiled, "Madder", 10)
    game.scrap(di, spoiled)
    game.dip(ann, game.start(ann, "Blush"), "Madder", 9)

    tab = game.floor(di)
    tab.click("Standings")
    expect rows_on(tab, "standings") == [
      "Bo | 1 | 10 | 2 | 0 | 0 | 100",
      "Cy | 1 | 10 | 1 | 0 | 0 | 80",
      "Ann | 3 | 0 | 0 | 0 | 0 | 13",
      "Di (you) | 3 | 0 | 0 | 1 | 9 | 29",
    ]
    expect tab.count(css(".crown")) == 2
  })
}

test "the standings become final as the workshop closes" with test_tabs {
  play(() => {
    game = starter_game(takes_turns: false)
    tab = game.floor(game.apprentice("Bo"))
    tab.click("Standings")
    (heading, byline) = (css("[aria-label=Standings] h2"), css("h1 + p"))
    expect tab.texts(heading) == ["Standings"] and tab.texts(byline) == ["Run by Fay"]

    game.fay.send(Server.workshops.close(game.id))
    wait(3s)
    expect tab.texts(heading) == ["Final standings"]
    expect tab.texts(byline) == ["Run by Fay, and now closed"]
  })
}

test "the ledger accounts for this workshop's dye, and no other's" with test_tabs {
  play(() => {
    game = madder_game()
    game.fay.send(
      Server.starter_set.load(game.fay.send(Server.workshops.open("Other", Allowance {})))
    )
    game.set_up("Weld", :cool, Dye { yellow: 70 })
    (ann, bo) = (game.apprentice("Ann"), game.apprentice("Bo"))
    game.top_up(ann, "Madder", Dye { red: 20, blue: 9 })
    game.top_up(bo, "Weld", Dye { yellow: 5 })
    cloth = game.start(bo, "Rose")
    game.dip(bo, cloth, "Madder", 5)  // This draws a third, which is 40 red and 3 blue.
    game.scrap(bo, cloth)
    game.replace_bath("Madder", Dye { red: 30 })

    expect rows_on(ann.open_tab("/workshops/{game.id}/standings"), "ledger") == [
      "Stocked by the foreman | 130 | 70 | 0",
      "Poured by apprentices | 20 | 5 | 9",
      "Put in | 150 | 75 | 9",
      "In the vats | 30 | 75 | 0",
      "In cloth | 40 | 0 | 3",
      "Drained by the foreman | 80 | 0 | 6",
      "Accounted for | 150 | 75 | 9",
    ]
  })
}

test "a new workshop's screens say that there's nothing yet" with test_tabs {
  play(() => {
    game = new_game()
    tab = game.floor(game.fay)
    (screen, words) = each(
      ("Standings", "Nobody has joined yet."),
      ("Drying line", "Nobody has taken a cloth yet."),
      ("Logbook", "Nothing has happened here yet."),
    )
    tab.click(screen)
    expect tab.is_visible(words)
  })
}
