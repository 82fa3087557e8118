import test_tabs { css, open_tab, wait }
import server/scenarios { anonymous }
import ./account { join_by_form, joined, signed_in }
import ./main { play }
import ./people { invited }
import ./scenes { madder_game, new_game, supplies_on }

test "a foreman opens workshops, and an apprentice sees the newest first"
    with scenarios, test_tabs {
  play(() => {
    (office, tab) = (invited("Fay", :foreman).0.open_tab("/"), open_tab("/"))
    join_by_form(tab, "ann")
    expect tab.has_text(css("main"), "No workshop has been opened yet.")
    for name in ["Monday", "Tuesday"] {
      office.click("Open a workshop")
      office.type("Name", name)
      office.click("Open the doors")
      expect office.texts(css("h1")) == [name]
      office.click("Workshops")
    }

    wait(5s)
    expect tab.texts(css(".workshops h2")) == ["Tuesday", "Monday"]
    expect tab.has_text(css(".workshops"), "Opened by Fay")
  })
}

test "an apprentice can't open a workshop, and a visitor sees none" with scenarios, test_tabs {
  play(() => {
    ann = joined("ann")
    expect not ann.open_tab("/").is_visible("Open a workshop")
    expect ann.send(Server.workshops.open("Mine", Allowance {})) fails e and e.kind is :forbidden
    expect anonymous().send(Server.workshops.list()) fails e and e.kind is :signed_out
  })
}

test "someone who joins gets the allowance that the foreman chose" with scenarios, test_tabs {
  play(() => {
    office = invited("Fay", :foreman).0.open_tab("/")
    office.click("Open a workshop")
    office.type("Name", "Monday")
    office.type("Units of each color", "75")
    office.type("Cloths", "4")
    office.click("Open the doors")
    expect not office.is_visible("Join this workshop")

    tab = joined("Ann").open_tab("/")
    tab.click("Monday")
    tab.click("Join this workshop")
    expect supplies_on(tab) == ["75", "75", "75", "4"]
    tab.click("Workshops")
    expect tab.is_visible("1 apprentice")
  })
}

test "whoever runs a workshop can't join it, but another foreman can" with scenarios {
  play(() => {
    game = new_game()
    joining = Server.workshops.join(game.id)
    for runner in [copy game.fay, signed_in("admin")] {
      expect runner.send(joining) fails e and e.message.contains("can't play in it")
    }

    invited("Gus", :foreman).0.send(joining)
  })
}

test "an address that names no workshop says so" with scenarios, test_tabs {
  play(() => {
    expect joined("Ann").open_tab("/workshops/gone").is_visible("There's no such workshop.")
  })
}

test "a foreman raises the allowance for everyone, but can't lower it" with scenarios, test_tabs {
  play(() => {
    game = madder_game()
    ann = game.apprentice("Ann")
    game.top_up(ann, "Madder", Dye { red: 30 })
    _ = game.start(ann, "Rose")
    (office, tab) = (game.floor(game.fay), game.floor(ann))
    office.click("Raise the allowance")
    office.type("Units of each color", "200")
    office.type("Cloths", "5")
    office.click("Raise it")
    expect office.is_visible("The allowance is 120 units and 6 cloths, and can't be lowered.")
    office.type("Cloths", "8")
    office.click("Raise it")

    wait(5s)
    expect supplies_on(tab) == ["170", "200", "200", "7"]
      and not tab.is_visible("Raise the allowance")
    expect ann.send(Server.workshops.raise_allowance(game.id, Allowance {
      dye: 999,
      cloths: 9,
    })) fails e and e.kind is :forbidden
  })
}
