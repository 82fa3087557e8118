import test_tabs { css, open_tab, wait }
import server/scenarios { anonymous }
import ./account { join_by_form, joined, sign_in_by_form, signed_in }
import ./main { play }
import ./people { id_of, invited }
import ./scenes { bath_on, dip_for, madder_game, new_game, refusal_of, supplies_on }

test "a foreman opens workshops, and an apprentice sees the newest first"
    with scenarios, test_tabs {
  play(() => {
    (office, tab) = (invited("Fay", :foreman).0.open_tab("/"), open_tab("/"))
    join_by_form(tab, "ann")
    expect tab.has_text(css("main"), "No workshop has been opened yet.")
    for name in ["Monday", "Tuesday"] {
      office.click("Open a workshop")
      office.type("Name", name)
      office.click("Open the doors")
      expect office.texts(css("h1")) == [name]
      office.click("Workshops")
    }

    wait(5s)
    expect tab.texts(css(".workshops h2")) == ["Tuesday", "Monday"]
    expect tab.has_text(css(".workshops"), "Opened by Fay")
  })
}

test "an apprentice can't open a workshop, and a visitor sees none" with scenarios, test_tabs {
  play(() => {
    ann = joined("ann")
    expect not ann.open_tab("/").is_visible("Open a workshop")
    expect ann.send(Server.workshops.open("Mine", Allowance {})) fails e and e.kind is :forbidden
    expect anonymous().send(Server.workshops.list()) fails e and e.kind is :signed_out
  })
}

test "someone who joins gets the allowance that the foreman chose" with scenarios, test_tabs {
  play(() => {
    office = invited("Fay", :foreman).0.open_tab("/")
    office.click("Open a workshop")
    office.type("Name", "Monday")
    office.type("Units of each color", "75")
    office.type("Cloths", "4")
    office.click("Open the doors")
    expect not office.is_visible("Join this workshop")

    tab = joined("Ann").open_tab("/")
    tab.click("Monday")
    expect tab.has_text(css("hgroup"), "gets 75 units of each color and 4 cloths.")
    tab.click("Join this workshop")
    expect supplies_on(tab) == ["75", "75", "75", "4"]
    tab.click("Workshops")
    expect tab.is_visible("1 apprentice")
  })
}

test "a foreman chooses whether turns are taken, and for how long" with scenarios, test_tabs {
  (choice, seconds) = each(("as it is", some(30)), ("120", some(120)), ("untick", none))
  play(() => {
    fay = invited("Fay", :foreman).0
    office = fay.open_tab("/")
    office.click("Open a workshop")
    office.type("Name", "Monday")
    expect office.is_checked(css("[name=takes_turns]"))
      and office.value("Seconds in a turn") == "30"
    if choice != "as it is" {
      for refused in ["14", "121"] {
        office.type("Seconds in a turn", refused)
        office.click("Open the doors")
        expect office.is_visible("Choose from 15 to 120 seconds.")
      }

      if choice == "untick" {
        office.click(css("[name=takes_turns]"))
      } else {
        office.type("Seconds in a turn", choice)
      }
    }

    office.click("Open the doors")
    [listing] = fay.send(Server.workshops.list()) else panic("just one was opened")
    expect fay.send(Server.workshops.summary(listing.id)).turn_seconds_while_open == seconds
  })
}

test "a workshop has forecasts and no turns unless it's told otherwise, and a turn is 30 seconds"
    with scenarios {
  play(() => {
    fay = invited("Fay", :foreman).0
    plain = fay.send(Server.workshops.open("Monday", Allowance {}))
    in_turn = fay.send(Server.workshops.open("Tuesday", Allowance {}, takes_turns: true))
    summaries = [plain, in_turn].map(id => fay.send(Server.workshops.summary(id)))
    expect summaries.all(it => it.shows_forecast)
    expect summaries[0].turn_seconds_while_open is none
      and summaries[1].turn_seconds_while_open == 30
  })
}

test "whoever runs a workshop can't join it, but another foreman can" with scenarios {
  play(() => {
    game = new_game()
    joining = Server.workshops.join(game.id)
    for runner in [copy game.fay, signed_in("admin")] {
      expect runner.send(joining) fails e and e.message.contains("can't play in it")
    }

    invited("Gus", :foreman).0.send(joining)
  })
}

test "a demoted foreman can't join their own workshop, and runs it once they're a foreman again"
    with scenarios, test_tabs {
  play(() => {
    (game, admin) = (new_game(), signed_in("admin"))
    admin.send(Server.people.set_role(id_of(admin, "Fay"), :apprentice))
    expect game.floor(game.fay).count(css("main button")) == 0
    expect game.fay.send(Server.workshops.join(game.id)) fails e
      and e.message == "You opened this workshop, so you can't play in it."
    game.fay.send(Server.workshops.join(admin.send(Server.workshops.open("Other", Allowance {}))))

    admin.send(Server.people.set_role(id_of(admin, "Fay"), :foreman))
    game.set_up("Madder", :hot, Dye { red: 100 })
    expect game.floor(game.fay).is_visible("Close the workshop")
  })
}

test "an address that names no workshop says so" with scenarios, test_tabs {
  play(() => {
    expect joined("Ann").open_tab("/workshops/gone").is_visible("There's no such workshop.")
  })
}

test "a foreman raises the allowance for everyone, but can't lower it" with scenarios, test_tabs {
  play(() => {
    game = madder_game()
    ann = game.apprentice("Ann")
    game.top_up(ann, "Madder", Dye { red: 30 })
    _ = game.start(ann, "Rose")
    (office, tab) = (game.floor(game.fay), game.floor(ann))
    office.click("Raise the allowance")
    office.type("Units of each color", "200")
    office.type("Cloths", "5")
    office.click("Raise it")
    expect office.is_visible("The allowance is 120 units and 6 cloths, and can't be lowered.")
    office.type("Cloths", "8")
    office.click("Raise it")

    wait(5s)
    expect supplies_on(tab) == ["170", "200", "200", "7"]
      and not tab.is_visible("Raise the allowance")
    expect ann.send(Server.workshops.raise_allowance(game.id, Allowance {
      dye: 999,
      cloths: 9,
    })) fails e and e.kind is :forbidden
  })
}

test "a new role counts at once, but nobody comes to run a workshop that they play in"
    with scenarios {
  play(() => {
    ((gus, gus_id), (ann, ann_id)) = (invited("Gus", :foreman), invited("Ann"))
    id = gus.send(Server.workshops.open("Monday", Allowance {}))
    ann.send(Server.workshops.join(id))
    admin = signed_in("admin")
    admin.send(Server.people.set_role(gus_id, :apprentice))
    admin.send(Server.people.set_role(ann_id, :admin))
    for person in [gus, ann] {
      expect person.send(Server.workshops.close(id)) fails e and e.kind is :forbidden
    }
  })
}

test "a workshop has room for sixty apprentices" with test_tabs, scenarios {
  set_time_limit(2m)
  play(() => {
    game = new_game()
    _ = game.crowd(60)
    expect game.apprentice("Late") fails e and e.message.contains("This workshop is full")
  })
}

test "a newcomer follows README.md, from signing in to handing in a first cloth"
    with scenarios, test_tabs {
  play(() => {
    tab = open_tab("/")
    sign_in_by_form(tab, "admin", "a-password")
    tab.click("Open a workshop")
    tab.type("Name", "Monday")
    tab.click(css("[name=takes_turns]"))
    for label in ["Open the doors", "Load the starter set", "Sign out"] { tab.click(label) }

    join_by_form(tab, "Ann")
    for label in ["Monday", "Join this workshop", "Take a cloth for Rose pink"] { tab.click(label) }
    expect bath_on(tab, "Madder") == ["160", "0", "0"]
    dip_for(tab, 3)
    expect tab.texts(css(".red .reading")) == ["20 of 17–27"]
    tab.click("Hand in cloth 1")
    expect tab.is_visible("Rose pink was accepted. You've earned 2 coins.")
  })
}

test "a visitor and a player can both read how to play" with scenarios, test_tabs {
  play(() => {
    expect open_tab("/").count(css(".steps li")) == 4
    tab = joined("Ann").open_tab("/")
    tab.click("How to play")
    expect tab.count(css("dialog .steps li")) == 4
    expect tab.texts(css(".turn-rules b"))
      == ["Queue for a vat.", "Your cloth reserves room in its order,"]
    tab.click("Got it")
    expect tab.count(css(".steps")) == 0
  })
}

// ## Closing

test "once a workshop is closed, the page offers nothing, and lists it last"
    with scenarios, test_tabs {
  play(() => {
    game = madder_game()
    ann = game.apprentice("Ann")
    cloth = game.start(ann, "Rose")
    game.dip(ann, cloth, "Madder", 10)
    (office, bench) = (game.floor(game.fay), game.bench(ann, cloth))
    office.click("Close the workshop")
    office.click("Close it for good")

    wait(5s)
    expect bench.is_visible("This workshop has closed.")
    for tab in [bench, game.floor(ann), game.floor(game.fay), game.floor(joined("Bo"))] {
      expect tab.count(css("main button")) == 0
    }

    later_id = game.fay.send(Server.workshops.open("Tuesday", Allowance {}))
    _ = game.fay.send(Server.workshops.open("Wednesday", Allowance {}))
    latest_id = game.fay.send(Server.workshops.open("Thursday", Allowance {}))
    for id in [later_id, latest_id] { game.fay.send(Server.workshops.close(id)) }
    expect ann.open_tab("/").texts(css(".workshops h2"))
      == ["Wednesday", "Thursday", "Tuesday", "Monday"]
  })
}

const closed = "invalid: This workshop has closed."

test "only its foreman closes a workshop, and the server then refuses every move" with scenarios {
  play(() => {
    game = madder_game()
    (ann, bo) = (game.apprentice("Ann"), joined("Bo"))
    cloth = game.start(ann, "Rose")
    game.dip(ann, cloth, "Madder", 10)
    expect ann.send(Server.workshops.close(game.id)) fails e and e.kind is :forbidden
    game.fay.send(Server.workshops.close(game.id))

    expect refusal_of(() => bo.send(Server.workshops.join(game.id))) == closed
    expect refusal_of(() => game.top_up(ann, "Madder", Dye { red: 1 })) == closed
    expect refusal_of(() => { _ = game.start(ann, "Rose") }) == closed
    expect refusal_of(() => game.dip(ann, cloth, "Madder", 5)) == closed
    expect refusal_of(() => game.hand_in(ann, cloth)) == closed
    expect refusal_of(() => game.scrap(ann, cloth)) == closed
    expect refusal_of(() => game.post("Late", Dye { red: 30 })) == closed
    expect refusal_of(() => game.replace_bath("Madder", Dye {})) == closed
  })
}
