import tasks
import test_tabs { css, wait }
import server/scenarios
import ../share/limits { Allowance }
import ./account { joined, signed_in }
import ./main { play }
import ./people { invited }
import ./scenes { bath_on, madder_game, new_game, starter_game, supplies_on }
import ./workshops

with scenarios

test "a foreman sets up a vat, and everyone sees its bath" with test_tabs {
  play(() => {
    game = new_game()
    (office, tab) = (game.floor(game.fay), game.floor(joined("Ann")))
    expect tab.is_visible("No vat has been set up yet.") and not tab.is_visible("Set up a vat")
    office.click("Set up a vat")
    office.type("Name", "Madder")
    office.type("Heat", "hot")
    office.type("Red", "130")
    office.type("Blue slider", "6")
    office.click("Fill the vat")

    wait(5s)
    expect bath_on(tab, "Madder") == ["130", "0", "6"]
    expect tab.is_visible("Gives half its dye in 10 minutes")
    expect tab.attribute(css(".blue .track > span"), "style")?.contains("2%") == true
    expect tab.attribute(css(".liquid"), "fill") == "rgb(177 46 76)"
  })
}

test "a vat needs a name of its own, and a bath that fits" with test_tabs {
  play(() => {
    game = new_game()
    game.set_up("Woad", :cool, Dye.of_each(300))
    expect game.set_up("Weld", :hot, Dye { yellow: 301 }) fails e
      and e.message == "A vat holds up to 300 units of each color."

    office = game.floor(game.fay)
    office.click("Set up a vat")
    office.type("Name", "woad ")
    office.click("Fill the vat")
    expect office.is_visible("Another vat has that name.")
  })
}

test "vats' names are compared ignoring capitals and spaces at the ends, but not in the middle" {
  play(() => {
    game = starter_game(takes_turns: false)
    expect game.set_up(" old COPPER ", :warm, Dye {}) fails e
      and e.message == "Another vat has that name."
    game.set_up("Old  copper", :warm, Dye { red: 7 })
    expect game.vat("Old  copper").bath == Dye { red: 7 }
  })
}

test "a workshop has room for six vats" with test_tabs {
  play(() => {
    game = new_game()
    for number in 1..=6 { game.set_up("Vat {number}", :warm, Dye {}) }
    expect not game.floor(game.fay).is_visible("Set up a vat")
    expect game.set_up("Vat 7", :warm, Dye {}) fails e and e.message.contains("room for 6 vats")
  })
}

test "only the workshop's own foreman, or an admin, sets up a vat" {
  play(() => {
    setting_up = Server.vats.set_up(new_game().id, NewVat { name: "Woad" })
    for outsider in [joined("Ann"), invited("Gus", :foreman).0] {
      expect outsider.send(setting_up) fails e and e.kind is :forbidden
    }

    signed_in("admin").send(setting_up)
  })
}

// ## Topping up

test "a top-up moves dye from one apprentice's allowance into the vat, once" with test_tabs {
  play(() => {
    game = new_game()
    game.set_up("Madder", :warm, Dye { red: 100 })
    (ann, bo) = (game.floor(game.apprentice("Ann")), game.floor(game.apprentice("Bo")))
    ann.click("Top up Madder")
    ann.type("Red", "30")
    ann.type("Blue", "5")
    expect ann.texts(css(".preview .number")) == ["130", "0", "5"]
    ann.set_network(each(:ok, :lost_reply(1), :repeat(5s)))
    ann.click("Pour it in")

    wait(45s)
    expect bath_on(bo, "Madder") == ["130", "0", "5"]
    expect supplies_on(ann) == ["90", "120", "115", "6"]
      and supplies_on(bo) == ["120", "120", "120", "6"]
  })
}

test "an allowance can be poured to its last unit, and joining again doesn't renew it" {
  play(() => {
    game = new_game(Allowance { dye: 50 })
    game.set_up("Madder", :warm, Dye {})
    ann = game.apprentice("Ann")
    game.top_up(ann, "Madder", Dye { red: 50, blue: 20 })
    ann.send(Server.workshops.join(game.id))
    expect game.top_up(ann, "Madder", Dye { red: each(1, Int.max_value()) }) fails e
      and e.message == "That's more than your allowance. You have 50 yellow and 30 blue left."
    expect game.top_up(ann, "Madder", Dye {}) fails e and e.message.contains("Choose some dye")
  })
}

test "four apprentices pour at once into a vat with room for three, and one keeps their dye" {
  play(() => {
    simulate(only: [], () => {
      game = new_game()
      game.set_up("Woad", :cool, Dye { blue: 210 })
      pourers = ["Ann", "Bo", "Cy", "Di"].map(name => game.apprentice(name))
      pouring = Server.vats.top_up(game.id, game.vat("Woad").id, Dye { blue: 30 })
      replies = tasks.map_index(pourers.size, i => pourers[i].post_call(pouring))
      expect replies.count(reply => reply.contains("That would overflow Woad")) == 1
      expect game.vat("Woad").bath == Dye { blue: 300 }

      left = pourers.map(it => it.send(Server.workshops.summary(game.id)).supplies?.dye.blue else 0)
      expect left.sorted() == [90, 90, 90, 120]
    })
  })
}

test "nobody tops up a vat in a workshop that they haven't joined" with test_tabs {
  play(() => {
    (game, ann) = (new_game(), joined("Ann"))
    game.set_up("Woad", :cool, Dye {})
    for outsider in [copy ann, copy game.fay] {
      expect not game.floor(outsider).is_visible("Top up Woad")
      expect game.top_up(outsider, "Woad", Dye { red: 1 }) fails e and e.kind is :forbidden
    }

    other_id = game.fay.send(Server.workshops.open("Tuesday", Allowance {}))
    ann.send(Server.workshops.join(other_id))
    expect ann.send(Server.vats.top_up(other_id, game.vat("Woad").id, Dye { red: 1 })) fails e
      and e.kind is :not_found
  })
}

// ## Replacing a bath

test "a foreman replaces a muddied bath, which stops a dip that was planned in it" with test_tabs {
  play(() => {
    game = madder_game()
    ann = game.apprentice("Ann")
    game.top_up(ann, "Madder", Dye { blue: 40 })
    planned = game.plan_dip(game.start(ann, "Rose"), "Madder", 10)

    office = game.floor(game.fay)
    office.click("Replace the bath in Madder")
    expect office.is_visible("This drains 100 red and 40 blue, which nobody can use again.")
    office.type("Red", "150")
    office.click("Drain and refill")
    expect bath_on(office, "Madder") == ["150", "0", "0"]
    expect ann.send(planned) is :refused(vat) and vat.changed_by == "Fay"
  })
}

test "a bath isn't replaced by an apprentice, or by a foreman who has missed a top-up"
    with test_tabs {
  play(() => {
    game = madder_game()
    (ann, vat) = (game.apprentice("Ann"), game.vat("Madder"))
    replacing = Server.vats.replace_bath(game.id, vat.id, Seen.of(vat.revision), Dye {})
    expect not game.floor(ann).is_visible("Replace the bath in Madder")
    expect ann.send(replacing) fails e and e.kind is :forbidden
    game.top_up(ann, "Madder", Dye { red: 40 })
    expect game.fay.send(replacing) fails e and e.message == "Madder has changed since you looked."
  })
}
