import test_tabs { css, role }
import server/scenarios
import ../share/limits { Allowance }
import ./account { joined }
import ./main { play }
import ./scenes { new_game, supplies_on }

with scenarios

test "a new cloth is shown beside its target, on its owner's rail and on the line" with test_tabs {
  play(() => {
    game = new_game()
    game.post("Moss", Dye { yellow: 37, blue: 17 })
    (ann, bo) = (game.apprentice("Ann"), game.apprentice("Bo"))
    _ = game.start(bo, "Moss")
    _ = game.start(ann, "Moss")

    tab = game.floor(ann)
    expect tab.texts(css(".cloth .caption")) == ["Cloth 1"] and supplies_on(tab)[3] == "5"
    expect tab.texts(css(".cloth .reading")) == ["0 of 0–3", "0 of 34–40", "0 of 14–20"]
    expect tab.texts(css(".verdict")) == ["Needs more dye"]
    expect tab.is_visible(role(:img, "Cloth: no dye"))
    expect tab.is_visible(role(:img, "Target: 37 yellow and 17 blue"))

    // The gauges go up to 50, so each unit is 2%.
    window = tab.attribute(css(".yellow .window"), "style") else ""
    expect window.contains("left: 68%") and window.contains("width: 12%")

    tab.click("Drying line")
    expect tab.texts(css(".cloth .caption")) == ["Ann's cloth 1", "Bo's cloth 1"]
  })
}

test "nobody takes more cloth than their allowance" with test_tabs {
  play(() => {
    game = new_game(Allowance { cloths: 2 })
    game.post("Rose", Dye { red: 20 })
    ann = game.apprentice("Ann")
    _ = game.start(ann, "Rose")
    expect game.cloth(game.start(ann, "Rose")).number == 2
    expect not game.floor(ann).is_visible("Take a cloth for Rose")
    expect game.start(ann, "Rose") fails e and e.message.contains("used all the cloth")
  })
}

test "a cloth is only taken by an apprentice, for an order that's wanted" {
  play(() => {
    game = new_game()
    game.post("Rose", Dye { red: 20 })
    expect game.start(joined("Mal"), "Rose") fails e and e.kind is :forbidden
    game.fay.send(Server.orders.withdraw(game.id, game.order("Rose").id))
    expect game.start(game.apprentice("Ann"), "Rose") fails e
      and e.message == "The order for Rose has been withdrawn."
  })
}
