// Dipping through the page.
import test_tabs { BrowserTab, css, role, wait }
import server/scenarios
import ../share/dye { Dye }
import ./account { sign_in_by_form, signed_in }
import ./main { play }
import ./orders
import ./people { id_of, invited }
import ./scenes { Game, bath_on, cloth_id_on, cloth_on, madder_game, new_game, starter_game }
import ./workshops

with scenarios

fn verdict_on(tab: BrowserTab) -> Text { tab.texts(css(".cloth .verdict")).join(", ") }

fn dip_for(tab: BrowserTab, minutes: Int) {
  tab.type("Minutes in the vat", "{minutes}")
  tab.click("Dip for {minutes} minutes")
}

test "an apprentice dyes green from two vats, and then goes too far" with test_tabs {
  play(() => {
    game = new_game()
    game.set_up("Woad", :cool, Dye { red: 4, blue: 100 })
    game.set_up("Weld", :warm, Dye { yellow: 121 })
    game.post("Moss", Dye { yellow: 40, blue: 20 })
    tab = game.floor(game.apprentice("Ann"))
    tab.click("Take a cloth for Moss")

    expect tab.is_visible("10 min draws about 33% of the bath")
    expect tab.is_visible("This dip would add 40 yellow.")
    dip_for(tab, 10)
    expect cloth_on(tab) == ["0", "40", "0"] and bath_on(tab, "Weld") == ["0", "81", "0"]
    expect verdict_on(tab) == "Needs more dye"
      and tab.is_visible("It still needs at least 17 blue.")

    wait(1s)
    tab.click("Woad")
    expect tab.texts(css(".forecast .verdict")) == ["Matches"]
    expect tab.is_visible(role(:img, "After the dip: 40 yellow and 20 blue"))
    dip_for(tab, 10)
    expect tab.is_visible("Your cloth drew 20 blue.") and verdict_on(tab) == "Matches"

    wait(1s)
    dip_for(tab, 40)
    expect cloth_on(tab) == ["2", "40", "60"] and verdict_on(tab) == "Too dark"
    expect tab.is_visible("It's over by 37 blue, and no dip can lighten it.")
    expect not tab.is_visible("Minutes in the vat")
  })
}

test "the minutes go up and down by one, from 1 to 60, and the buttons make no dip" with test_tabs {
  play(() => {
    game = madder_game()
    ann = game.apprentice("Ann")
    tab = game.bench(ann, game.start(ann, "Rose"))
    tab.double_click("One minute more")
    expect tab.is_visible("Dip for 12 minutes") and tab.value("Minutes in the vat") == "12"

    tab.type("Minutes in the vat", "59")
    tab.click("One minute more")
    expect tab.is_visible("Dip for 60 minutes") and tab.is_disabled("One minute more")

    tab.type("Minutes in the vat", "2")
    tab.click("One minute less")
    expect tab.is_disabled("One minute less") and cloth_on(tab) == ["0", "0", "0"]
    tab.click("Dip for 1 minute")
    expect cloth_on(tab) == ["9", "0", "0"]
  })
}

const refusal = "Your dip was refused, because Madder changed after you looked. It had 100 red, and Bo has left it with 100 red and 6 blue. Your cloth is as it was."

test "a dip in a changed vat is refused and the new bath shown, whether or not the page had heard"
    with test_tabs {
  play(() => {
    game = madder_game()
    (ann, bo) = (game.apprentice("Ann"), game.apprentice("Bo"))
    tab = game.bench(ann, game.start(ann, "Rose"))
    tab.set_network(each(:ok, :offline))
    game.top_up(bo, "Madder", Dye { blue: 6 })
    wait(3s)
    tab.set_network(:ok)

    dip_for(tab, 10)
    expect tab.is_visible(refusal)
    expect bath_on(tab, "Madder") == ["100", "0", "6"] and cloth_on(tab) == ["0", "0", "0"]

    wait(1s)
    dip_for(tab, 10)
    expect cloth_on(tab) == ["50", "0", "3"] and not tab.is_visible(refusal)
  })
}

test "a dip that's overtaken on its way to the server is refused" with test_tabs {
  play(() => {
    game = madder_game()
    (ann, bo) = (game.apprentice("Ann"), game.apprentice("Bo"))
    tab = game.bench(ann, game.start(ann, "Rose"))
    tab.set_network(:late_request(2s))
    dip_for(tab, 10)
    game.top_up(bo, "Madder", Dye { blue: 6 })
    wait(5s)
    expect tab.is_visible(refusal) and cloth_on(tab) == ["0", "0", "0"]
  })
}

test "a dip is refused if the bench showed the old bath when I came Back to it" with test_tabs {
  play(() => {
    game = madder_game()
    (ann, bo) = (game.apprentice("Ann"), game.apprentice("Bo"))
    tab = game.bench(ann, game.start(ann, "Rose"))
    tab.click("Account")
    game.top_up(bo, "Madder", Dye { blue: 6 })

    tab.set_network(:late_request(1s), only: "/_calls/vats/list")
    tab.back()
    expect bath_on(tab, "Madder") == ["100", "0", "0"]
    wait(1100ms)
    dip_for(tab, 10)
    expect cloth_on(tab) == ["0", "0", "0"] and tab.is_visible(refusal)
  })
}

// The fresh baths come while the dip is on its way, and start the screen over.
test "a dip that's made just after Back gets its answer, which counts as a look" with test_tabs {
  poured_in = each("Weld", "Madder")
  play(() => {
    game = starter_game(takes_turns: false)
    (ann, bo) = (game.apprentice("Ann"), game.apprentice("Bo"))
    tab = game.bench_for(bo, "Bishop's purple")
    tab.click("Madder")
    tab.click("Account")
    game.top_up(ann, poured_in, Dye { yellow: 1 })
    tab.set_network(:late_reply(1s), only: "/_calls/vats/list")
    tab.back()
    tab.set_network(:late_reply(1s), only: "/_calls/live")
    wait(800ms)
    tab.click("Dip for 3 minutes")
    wait(1700ms)
    report = if poured_in == "Weld" {
      "Your cloth drew 20 red."
    } else {
      "Your dip was refused, because Madder changed after you looked. It had 160 red, and Ann has left it with 160 red and 1 yellow. Your cloth is as it was."
    }

    expect tab.texts(css(".report")) == [report] and tab.count(css(".changed")) == 0
    tab.click("Dip for 3 minutes")
    expect tab.is_visible("Your cloth drew {if poured_in == "Weld" { 18 } else { 20 }} red.")
  })
}

test "I'm told of a refusal even if the bench then has no vats to show it under" with test_tabs {
  play(() => {
    game = madder_game()
    (ann, bo) = (game.apprentice("Ann"), game.apprentice("Bo"))
    tab = game.bench(ann, game.start(ann, "Rose"))
    game.top_up(bo, "Madder", Dye { blue: 6 })
    wait(2s)
    tab.set_network(:late_reply(1s))
    dip_for(tab, 10)
    game.fay.send(Server.orders.withdraw(game.id, game.order("Rose").id))
    wait(4s)
    expect tab.is_visible(refusal) and not tab.is_visible("Minutes in the vat")
  })
}

test "opening the bench by its link is a fresh look" with test_tabs {
  play(() => {
    game = madder_game()
    (ann, bo) = (game.apprentice("Ann"), game.apprentice("Bo"))
    tab = game.bench(ann, game.start(ann, "Rose"))
    tab.click("Monday")
    game.top_up(bo, "Madder", Dye { blue: 6 })
    wait(3s)
    tab.click("Work on cloth 1")
    dip_for(tab, 10)
    expect cloth_on(tab) == ["50", "0", "3"]
  })
}

test "a slow answer doesn't undo the choice of the next vat" with test_tabs {
  play(() => {
    game = madder_game()
    game.set_up("Woad", :hot, Dye { blue: 40 })
    game.post("Plum", Dye { red: 50, blue: 20 })
    (ann, bo) = (game.apprentice("Ann"), game.apprentice("Bo"))
    tab = game.bench(ann, game.start(ann, "Plum"))
    is_refused = each(false, true)
    if is_refused { game.top_up(bo, "Madder", Dye { blue: 6 }) }
    wait(3s)

    tab.set_network(:late_reply(1500ms))
    tab.click("Dip for 10 minutes")
    tab.click("Woad")
    wait(3s)
    expect tab.is_visible(if is_refused { refusal } else { "Your cloth drew 50 red." })

    dip_for(tab, 10)
    expect cloth_on(tab) == [if is_refused { "0" } else { "50" }, "0", "20"]
  })
}

test "an apprentice is told of a change as it happens, and can take it in" with test_tabs {
  play(() => {
    game = madder_game()
    (ann, bo) = (game.apprentice("Ann"), game.apprentice("Bo"))
    tab = game.bench(ann, game.start(ann, "Rose"))
    game.dip(bo, game.start(bo, "Rose"), "Madder", 10)
    wait(3s)
    expect tab.has_text(css(".changed"), "It had 100 red, and Bo has left it with 50 red.")
    expect tab.is_visible("This dip would add 25 red.")
    tab.click("Use the new bath")
    dip_for(tab, 10)
    expect cloth_on(tab) == ["25", "0", "0"]
  })
}

test "my own top-up doesn't stop my dip, but nor does it hide someone else's" with test_tabs {
  play(() => {
    game = madder_game()
    (ann, bo) = (game.apprentice("Ann"), game.apprentice("Bo"))
    tab = game.bench(ann, game.start(ann, "Rose"))
    does_bo_pour = each(false, true)
    tab.click("Top up Madder")
    tab.type("Red", "4")
    if does_bo_pour { game.top_up(bo, "Madder", Dye { blue: 6 }) }
    wait(3s)
    tab.click("Pour it in")
    dip_for(tab, 10)
    expect cloth_on(tab) == [if does_bo_pour { "0" } else { "52" }, "0", "0"]
  })
}

// A call waits for the one before it, so the two answers come one just after the other.
test "a top-up that's sent behind a slow dip doesn't wipe that dip's refusal" with test_tabs {
  play(() => {
    game = madder_game()
    (ann, bo) = (game.apprentice("Ann"), game.apprentice("Bo"))
    tab = game.bench(ann, game.start(ann, "Rose"))
    game.top_up(bo, "Madder", Dye { blue: 6 })
    tab.set_network(:late_reply(1500ms), only: "/_calls/dips/make")
    dip_for(tab, 10)
    tab.click("Top up Madder")
    tab.type("Red", "4")
    tab.click("Pour it in")
    wait(5s)
    expect tab.is_visible(refusal) and bath_on(tab, "Madder") == ["104", "0", "6"]
  })
}

test "a cloth is dipped once, whatever the network does" with test_tabs {
  play(() => {
    game = madder_game()
    ann = game.apprentice("Ann")
    tab = game.bench(ann, game.start(ann, "Rose"))
    tab.set_network(each(:lost_request(1), :lost_reply(1), :repeat(5s)))
    dip_for(tab, 10)
    wait(45s)
    expect tab.is_visible("Your cloth drew 50 red.") and not tab.is_visible("Use the new bath")
    expect cloth_on(tab) == ["50", "0", "0"] and bath_on(tab, "Madder") == ["50", "0", "0"]
  })
}

// What's said beside Dip, and then the red, yellow and blue there.
fn beside_dip_on(tab: BrowserTab) -> List<Text> { tab.texts(css(".beside-dip :is(p, .number)")) }

test "an answer that I missed waits at its own cloth's bench, until that has shown it"
    with test_tabs {
  play(() => {
    game = starter_game(takes_turns: false)
    (_, bo) = (game.apprentice("Ann"), game.apprentice("Bo"))
    (purple, _) = (game.start(bo, "Bishop's purple"), game.start(bo, "Rose pink"))
    tab = game.bench(bo, purple)
    tab.click("Madder")
    tab.set_network(:late_reply(1s))
    dip_for(tab, 3)
    tab.click("Monday")
    wait(3s)

    tab.click("Work on cloth 2")
    expect beside_dip_on(tab) == ["In Madder", "140", "0", "0"]
    expect tab.value("Minutes in the vat") == "3" and tab.count(css(".report, .changed")) == 0

    for link in ["Monday", "Work on cloth 1"] { tab.click(link) }
    expect beside_dip_on(tab) == ["In Woad", "0", "0", "160"]
    expect tab.texts(css(".report")) == ["Your cloth drew 20 red."]

    wait(2s)
    for link in ["Monday", "Work on cloth 1"] { tab.click(link) }
    expect tab.is_visible("Your cloth 1") and tab.count(css(".report")) == 0
  })
}

test "I'm only warned of a change to the chosen vat, and choosing it afresh is a look"
    with test_tabs {
  play(() => {
    game = starter_game(takes_turns: false)
    (ann, bo) = (game.apprentice("Ann"), game.apprentice("Bo"))
    tab = game.bench_for(bo, "Bishop's purple")
    tab.click("Madder")
    expect beside_dip_on(tab) == ["In Madder", "160", "0", "0"]
    game.top_up(ann, "Weld", Dye { yellow: 1 })
    wait(3s)
    expect beside_dip_on(tab) == ["In Madder", "160", "0", "0"]
    game.top_up(ann, "Madder", Dye { blue: 6 })
    wait(3s)
    expect beside_dip_on(tab) == ["This bath has changed", "160", "0", "6"]

    tab.click("Weld")
    expect beside_dip_on(tab) == ["In Weld", "0", "161", "0"]
    tab.click("Madder")
    expect beside_dip_on(tab) == ["In Madder", "160", "0", "6"] and tab.count(css(".changed")) == 0
    tab.click("Dip for 3 minutes")
    expect tab.is_visible("Your cloth drew 20 red.")
  })
}

test "an answer that's shown late isn't a look at what has been poured since" with test_tabs {
  play(() => {
    game = starter_game(takes_turns: false)
    (ann, bo) = (game.apprentice("Ann"), game.apprentice("Bo"))
    tab = game.bench(bo, game.start(bo, "Rose pink"))
    dip_for(tab, 5)
    expect cloth_on(tab) == ["32", "0", "0"]
    expect tab.has_text(css(".bench"), "Dipping this cloth can't help now.")
    game.top_up(ann, "Madder", Dye { red: 10 })
    wait(3s)

    for label in ["Change order", "Dye it for Bishop's purple"] { tab.click(label) }
    expect tab.texts(css(".report")) == ["Your cloth drew 32 red."]
    expect tab.has_text(css(".changed"), "It had 128 red, and Ann has left it with 138 red.")

    wait(1s)
    dip_for(tab, 2)
    expect tab.has_text(css(".report"), "Your dip was refused")
    expect cloth_on(tab) == ["32", "0", "0"]
    wait(1s)
    dip_for(tab, 2)
    expect tab.is_visible("Your cloth drew 12 red.") and cloth_on(tab) == ["44", "0", "0"]
  })
}

test "signing in again brings back my bench as I left it, and isn't a look" with test_tabs {
  play(() => {
    (game, admin) = (starter_game(takes_turns: false), signed_in("admin"))
    (_, bo) = (game.apprentice("Ann"), game.apprentice("Bo"))
    tab = game.bench_for(bo, "Rose pink")
    cloth = cloth_id_on(tab)
    for is_disabled in [true, false] {
      admin.send(Server.people.set_disabled(id_of(admin, "Bo"), is_disabled))
    }

    wait(3s)
    expect tab.is_visible("Your session has ended.") and tab.count(css(".signed-out .bench")) == 1
    game.replace_bath("Madder", Dye { red: 260 })
    sign_in_by_form(tab, "Bo", "a-password")
    wait(3s)
    expect tab.count(css(".signed-out")) == 0 and tab.value("Minutes in the vat") == "3"
    expect tab.has_text(css(".changed"), "It had 160 red, and Fay has left it with 260 red.")

    tab.click("Dip for 3 minutes")
    expect tab.has_text(css(".report"), "Your dip was refused") and game.cloth(cloth).dye == Dye {}
  })
}

test "a workshop without forecasts gives only the share" with test_tabs {
  play(() => {
    fay = invited("Fay", :foreman).0
    office = fay.open_tab("/")
    office.click("Open a workshop")
    office.type("Name", "By eye")
    office.click(css("[name=shows_forecast]"))
    office.click(css("[name=takes_turns]"))
    office.click("Open the doors")
    game = Game { id: fay.send(Server.workshops.list())[0].id, fay }
    game.set_up("Madder", :hot, Dye { red: 100 })
    game.post("Rose", Dye { red: 50 })

    ann = game.apprentice("Ann")
    tab = game.bench(ann, game.start(ann, "Rose"))
    expect tab.is_visible("10 min draws about 50% of the bath") and tab.count(css(".forecast")) == 0
  })
}

test "a bench is only for its cloth's owner" with test_tabs {
  play(() => {
    game = madder_game()
    cloth = game.start(game.apprentice("Ann"), "Rose")
    expect game.bench(game.apprentice("Bo"), cloth).is_visible("That isn't your cloth.")
  })
}

test "a double click is one dip" with test_tabs {
  play(() => {
    game = madder_game()
    ann = game.apprentice("Ann")
    tab = game.bench(ann, game.start(ann, "Rose"))
    tab.double_click("Dip for 10 minutes")
    wait(2s)
    expect cloth_on(tab) == ["50", "0", "0"]
  })
}

test "an impatient second press isn't a second dip, even if the answer gets there just before it"
    with test_tabs {
  play(() => {
    game = madder_game()
    (ann, bo) = (game.apprentice("Ann"), game.apprentice("Bo"))
    tab = game.bench(ann, game.start(ann, "Rose"))
    is_refused = each(true, false)
    if is_refused { game.top_up(bo, "Madder", Dye { blue: 60 }) }
    wait(3s)

    tab.set_network(:late_reply(1s))
    tab.click("Dip for 10 minutes")
    wait(1100ms)
    expect tab.attribute(css("form"), "aria-busy") == "true"
    tab.click("Dip for 10 minutes")
    wait(3s)
    expect cloth_on(tab) == [if is_refused { "0" } else { "50" }, "0", "0"]
  })
}

test "the bench opens at the vat that has what the cloth still lacks" with test_tabs {
  play(() => {
    game = madder_game()
    game.set_up("Woad", :hot, Dye { blue: 40 })
    game.post("Plum", Dye { red: 50, blue: 20 })
    ann = game.apprentice("Ann")
    cloth = game.start(ann, "Plum")
    game.dip(ann, cloth, "Madder", 10)
    expect game.bench(ann, cloth).is_visible("This dip would add 20 blue.")
  })
}

test "a bench that was opened before there were any vats works once there's one" with test_tabs {
  play(() => {
    game = new_game()
    game.post("Rose", Dye { red: 50 })
    ann = game.apprentice("Ann")
    tab = game.bench(ann, game.start(ann, "Rose"))
    expect tab.is_visible("No vat has been set up yet.")
    game.set_up("Madder", :hot, Dye { red: 100 })
    wait(3s)
    dip_for(tab, 10)
    expect verdict_on(tab) == "Matches"
  })
}

fn style_of(tab: BrowserTab, target: Str) -> Text { tab.attribute(target, "style") else "" }

test "the swatches and gauges are drawn from the cloth, the forecast and the target"
    with test_tabs {
  play(() => {
    game = new_game()
    game.set_up("Madder", :hot, Dye { red: 120 })
    game.post("Crimson", Dye { red: 87 })
    ann = game.apprentice("Ann")
    tab = game.bench(ann, game.start(ann, "Crimson"))
    dip_for(tab, 10)
    tab.type("Minutes in the vat", "5")

    // The cloth has 60, and would get a third of the other 60. The gauges go up to 100.
    expect style_of(tab, css(".red .level")).contains("width: 60%")
    expect style_of(tab, css(".red .forecast")).contains("width: 80%")
    expect style_of(tab, role(:img, "Cloth: 60 red")).contains("rgb(210, 49, 75)")
    expect style_of(tab, role(:img, "After the dip: 80 red")).contains("rgb(198, 29, 51)")
    expect style_of(tab, role(:img, "Target: 87 red")).contains("rgb(194, 24, 45)")
    expect tab.texts(css(".forecast .verdict")) == ["Needs more dye"]
    expect tab.texts(css(".reading .success")) == ["0", "0"]
  })
}

test "pressing things at random breaks nothing" with test_tabs {
  set_time_limit(2m)
  play(() => {
    game = madder_game()
    ann = game.apprentice("Ann")
    tab = if each(true, false) {
      game.bench(ann, game.start(ann, "Rose"))
    } else {
      game.floor(game.fay)
    }

    tab.run_random_steps(80)
  })
}
