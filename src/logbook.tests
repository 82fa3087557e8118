import test_tabs { css }
import server/scenarios
import ../share/dye { Dye }
import ./main { play }
import ./scenes { madder_game, starter_game }

with scenarios

test "the logbook tells how the bath came to be, newest first" with test_tabs {
  play(() => {
    game = madder_game()
    (ann, bo) = (game.apprentice("Ann"), game.apprentice("Bo"))
    cloth = game.start(ann, "Rose")
    too_late = game.plan_dip(cloth, "Madder", 20)
    game.top_up(bo, "Madder", Dye { blue: 5 })
    expect ann.send(too_late) is :refused(_)
    game.dip(ann, cloth, "Madder", 10)
    game.hand_in(ann, cloth)
    game.replace_bath("Madder", Dye { yellow: 7 })

    tab = game.floor(bo)
    tab.click("Logbook")
    expect tab.texts(css(".deed p")) == [
      "Fay drained 50 red and 3 blue from Madder, and refilled it.",
      "Ann handed in Rose for 5 coins.",
      "Ann dipped in Madder for 10 minutes, and drew 50 red and 2 blue.",
      "Bo poured 5 blue into Madder.",
      "Fay set up Madder.",
    ]
    expect tab.texts(css(".left")) == [
      "It left 7 yellow",
      "It left 50 red and 3 blue",
      "It left 100 red and 5 blue",
      "It left 100 red",
    ]
  })
}

test "the logbook's older entries go on from where the newest end" with test_tabs {
  play(() => {
    game = madder_game()
    ann = game.apprentice("Ann")
    for _ in 0..51 { game.top_up(ann, "Madder", Dye { red: 1 }) }
    tab = ann.open_tab("/workshops/{game.id}/logbook")
    expect tab.texts(css(".left")).last() == "It left 102 red"
    tab.click("Older entries")
    expect tab.texts(css(".left")) == ["It left 101 red", "It left 100 red"]
    expect not tab.is_visible("Older entries")
  })
}

test "a page of the logbook has 50 entries, and only an older one leads back to the newest"
    with test_tabs {
  play(() => {
    game = starter_game(takes_turns: false)
    bo = game.apprentice("Bo")
    for _ in 0..47 { game.top_up(bo, "Madder", Dye { red: 1 }) }
    tab = game.floor(bo)
    tab.click("Logbook")
    newest = tab.texts(css(".deed p"))
    expect newest.size == 50 and not tab.is_visible("Newest entries")

    tab.click("Older entries")
    expect tab.texts(css(".deed p")) == ["Fay set up Madder."]
    tab.click("Newest entries")
    expect tab.texts(css(".deed p")) == newest and tab.texts(css(".left"))[0] == "It left 207 red"
  })
}
