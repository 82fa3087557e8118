import test_tabs { css, wait }
import server/scenarios
import ./account { joined, signed_in }
import ./main { play }
import ./people { invited }
import ./scenes { bath_on, new_game }

with scenarios

test "a foreman sets up a vat, and everyone sees its bath" with test_tabs {
  play(() => {
    game = new_game()
    (office, tab) = (game.floor(game.fay), game.floor(joined("Ann")))
    expect tab.is_visible("No vat has been set up yet.") and not tab.is_visible("Set up a vat")
    office.click("Set up a vat")
    office.type("Name", "Madder")
    office.type("Heat", "hot")
    office.type("Red", "130")
    office.type("Blue slider", "6")
    office.click("Fill the vat")

    wait(5s)
    expect bath_on(tab, "Madder") == ["130", "0", "6"]
    expect tab.is_visible("Gives half its dye in 10 minutes")
    expect tab.attribute(css(".blue .track > span"), "style")?.contains("2%") == true
    expect tab.attribute(css(".liquid"), "fill") == "rgb(177 46 76)"
  })
}

test "a vat needs a name of its own, and a bath that fits" with test_tabs {
  play(() => {
    game = new_game()
    game.set_up("Woad", :cool, Dye.of_each(300))
    expect game.set_up("Weld", :hot, Dye { yellow: 301 }) fails e
      and e.message == "A vat holds up to 300 units of each color."

    office = game.floor(game.fay)
    office.click("Set up a vat")
    office.type("Name", "woad ")
    office.click("Fill the vat")
    expect office.is_visible("Another vat has that name.")
  })
}

test "a workshop has room for six vats" with test_tabs {
  play(() => {
    game = new_game()
    for number in 1..=6 { game.set_up("Vat {number}", :warm, Dye {}) }
    expect not game.floor(game.fay).is_visible("Set up a vat")
    expect game.set_up("Vat 7", :warm, Dye {}) fails e and e.message.contains("room for 6 vats")
  })
}

test "only the workshop's own foreman, or an admin, sets up a vat" {
  play(() => {
    setting_up = Server.vats.set_up(new_game().id, NewVat { name: "Woad" })
    for outsider in [joined("Ann"), invited("Gus", :foreman).0] {
      expect outsider.send(setting_up) fails e and e.kind is :forbidden
    }

    signed_in("admin").send(setting_up)
  })
}
