import tasks
import test_tabs { css, role, wait }
import server/scenarios
import ../share/limits { Allowance }
import ./account { joined }
import ./main { play }
import ./scenes { madder_game, new_game, supplies_on }

with scenarios

test "a new cloth is shown beside its target, on its owner's rail and on the line" with test_tabs {
  play(() => {
    game = new_game()
    game.post("Moss", Dye { yellow: 37, blue: 17 })
    (ann, bo) = (game.apprentice("Ann"), game.apprentice("Bo"))
    _ = game.start(bo, "Moss")
    _ = game.start(ann, "Moss")

    tab = game.floor(ann)
    expect tab.texts(css(".cloth .caption")) == ["Cloth 1"] and supplies_on(tab)[3] == "5"
    expect tab.texts(css(".cloth .reading")) == ["0 of 0–3", "0 of 34–40", "0 of 14–20"]
    expect tab.texts(css(".verdict")) == ["Needs more dye"]
    expect tab.is_visible(role(:img, "Cloth: no dye"))
    expect tab.is_visible(role(:img, "Target: 37 yellow and 17 blue"))

    // The gauges go up to 50, so each unit is 2%.
    window = tab.attribute(css(".yellow .window"), "style") else ""
    expect window.contains("left: 68%") and window.contains("width: 12%")

    tab.click("Drying line")
    expect tab.texts(css(".cloth .caption")) == ["Ann's cloth 1", "Bo's cloth 1"]
  })
}

test "nobody takes more cloth than their allowance" with test_tabs {
  play(() => {
    game = new_game(Allowance { cloths: 2 })
    game.post("Rose", Dye { red: 20 })
    ann = game.apprentice("Ann")
    _ = game.start(ann, "Rose")
    expect game.cloth(game.start(ann, "Rose")).number == 2
    expect not game.floor(ann).is_visible("Take a cloth for Rose")
    expect game.start(ann, "Rose") fails e and e.message.contains("used all the cloth")
  })
}

test "a cloth is only taken by an apprentice, for an order that's wanted" {
  play(() => {
    game = new_game()
    game.post("Rose", Dye { red: 20 })
    expect game.start(joined("Mal"), "Rose") fails e and e.kind is :forbidden
    game.fay.send(Server.orders.withdraw(game.id, game.order("Rose").id))
    expect game.start(game.apprentice("Ann"), "Rose") fails e
      and e.message == "The order for Rose has been withdrawn."
  })
}

// ## Finishing a cloth

test "a cloth that matches is handed in, and counts toward its order" with test_tabs {
  play(() => {
    game = madder_game()
    ann = game.apprentice("Ann")
    cloth = game.start(ann, "Rose")
    tab = game.bench(ann, cloth)
    expect not tab.is_visible("Hand in cloth 1")
    tab.click("Dip for 10 minutes")
    tab.click("Hand in cloth 1")
    expect tab.is_visible("Rose was accepted. You've earned 5 coins.")
    expect tab.is_visible("1 of 2 accepted") and tab.count(css(".cloth")) == 0

    tab.click("Drying line")
    expect tab.texts(css("section h2")) == ["Accepted (1)"]
    expect game.hand_in(ann, cloth) fails e and e.message.contains("already handed")
    expect game.dip(ann, cloth, "Madder", 1) fails e and e.message.contains("already handed")
  })
}

test "a cloth that's too pale or too dark isn't accepted" {
  play(() => {
    game = madder_game()
    ann = game.apprentice("Ann")
    cloth = game.start(ann, "Rose")
    game.dip(ann, cloth, "Madder", 8)  // This draws 44 of the 100.
    expect game.hand_in(ann, cloth) fails e and e.message.contains("needs more dye")
    game.dip(ann, cloth, "Madder", 3)  // This draws 12 of the other 56.
    expect game.hand_in(ann, cloth) fails e and e.message.contains("too dark")
  })
}

test "three apprentices hand in at once for an order of two, and one keeps their cloth"
    with test_tabs {
  play(() => {
    game = madder_game()
    people = ["Ann", "Bo", "Cy"].map(name => game.apprentice(name))
    var handing_in = List<calls.ExportCall<()>>()
    for person in people {
      cloth = game.start(person, "Rose")
      game.dip(person, cloth, "Madder", 10)
      game.top_up(person, "Madder", Dye { red: 50 })
      handing_in.push(Server.cloths.hand_in(game.id, game.seen(cloth)))
    }

    replies = tasks.map_index(people.size, i => people[i].post_call(handing_in[i]))
    late = replies.find_where(it => it.contains("has been filled")) else panic("one is refused")
    expect game.order("Rose").accepted == 2

    game.post("Blush", Dye { red: 10 })
    tab = game.floor(people[late])
    expect tab.texts(css(".order h3")) == ["Blush", "Rose"]  // A filled order goes last.
    expect tab.is_visible("Its order has been filled.") and tab.is_visible("Filled")
    expect not tab.is_visible("Take a cloth for Rose") and not tab.is_visible("Hand in cloth 1")
    expect game.start(people[late], "Rose") fails e and e.message.contains("has been filled")
  })
}

test "a cloth that's too dark is saved by moving it to a deeper shade" with test_tabs {
  play(() => {
    game = madder_game()
    game.post("Blush", Dye { red: 10 })
    game.post("Crimson", Dye { red: 74 }, pay: 9)
    game.post("Wine", Dye { red: 75, blue: 20 })
    ann = game.apprentice("Ann")
    cloth = game.start(ann, "Rose")
    game.dip(ann, cloth, "Madder", 30)

    tab = game.bench(ann, cloth)
    tab.click("Change order")
    expect tab.texts(css("dialog .verdict")) == ["Matches", "Needs more dye", "Too dark"]
    tab.click("Dye it for Crimson")
    expect tab.texts(css(".cloth .reading"))[0] == "75 of 71–77"
    tab.click("Hand in cloth 1")
    expect tab.is_visible("Crimson was accepted. You've earned 9 coins.")
  })
}

test "with no turns and only one order, a cloth has nowhere to move" with test_tabs {
  play(() => {
    game = madder_game()
    bo = game.apprentice("Bo")
    tab = game.bench(bo, game.start(bo, "Rose"))
    tab.click("Change order")
    expect tab.texts(css("dialog :is(h2, p)"))
      == ["Dye it for another order", "No other order wants a cloth."]
  })
}

test "a scrapped cloth keeps its dye, and isn't given back" with test_tabs {
  play(() => {
    game = madder_game()
    ann = game.apprentice("Ann")
    cloth = game.start(ann, "Rose")
    game.dip(ann, cloth, "Madder", 30)
    tab = game.bench(ann, cloth)
    tab.click("Scrap")
    tab.click("Scrap it")
    expect supplies_on(tab)[3] == "5" and game.cloth(cloth).dye == Dye { red: 75 }
    expect game.change_order(ann, cloth, "Rose") fails e and e.message.contains("scrapped")
    expect game.bench(ann, cloth).is_visible("It was scrapped.")
  })
}

test "a cloth isn't scrapped if it was dipped on another device while the question was open"
    with test_tabs {
  play(() => {
    game = madder_game()
    ann = game.apprentice("Ann")
    cloth = game.start(ann, "Rose")
    tab = game.bench(ann, cloth)
    tab.click("Scrap")
    game.dip(ann, cloth, "Madder", 10)
    wait(3s)
    tab.click("Scrap it")
    expect tab.has_text(css("body"), "That cloth has changed")
      and game.cloth(cloth).stage == :in_hand
  })
}

test "nobody hands in, moves or scraps someone else's cloth" {
  play(() => {
    game = madder_game()
    ann = game.apprentice("Ann")
    cloth = game.start(ann, "Rose")
    game.dip(ann, cloth, "Madder", 10)
    for other in [game.apprentice("Bo"), copy game.fay] {
      expect game.hand_in(other, cloth) fails e and e.kind is :forbidden
      expect game.change_order(other, cloth, "Rose") fails e and e.kind is :forbidden
      expect game.scrap(other, cloth) fails e and e.kind is :forbidden
    }
  })
}
