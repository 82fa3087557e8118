// Which bath a dip is sent with: what counts as a look at a vat, and what doesn't.
import test_tabs { BrowserTab, css, wait }
import server/scenarios
import ../share/dye { Dye }
import ./account { sign_in_by_form, signed_in }
import ./main { play }
import ./people { id_of }
import ./scenes {
  bath_on, cloth_id_on, cloth_on, dip_for, madder_game, new_class, queue_on, starter_game,
}

with scenarios, test_tabs

// What Ann is told in `madder_game`, if Bo has poured 6 blue since she looked.
pub const refusal = "Your dip was refused, because Madder changed after you looked. It had 100 red, and Bo has left it with 100 red and 6 blue. Your cloth is as it was."

// What's said beside Dip, and then the red, yellow and blue there.
pub fn beside_dip_on(tab: BrowserTab) -> List<Text> {
  tab.texts(css(".beside-dip :is(p, .number)"))
}

// ## Someone else changes the bath

test "a dip in a changed vat is refused and the new bath shown, whether or not the page had heard" {
  play(() => {
    game = madder_game()
    (ann, bo) = (game.apprentice("Ann"), game.apprentice("Bo"))
    tab = game.bench(ann, game.start(ann, "Rose"))
    tab.set_network(each(:ok, :offline))
    game.top_up(bo, "Madder", Dye { blue: 6 })
    wait(3s)
    tab.set_network(:ok)

    dip_for(tab, 10)
    expect tab.is_visible(refusal)
    expect bath_on(tab, "Madder") == ["100", "0", "6"] and cloth_on(tab) == ["0", "0", "0"]

    wait(1s)
    dip_for(tab, 10)
    expect cloth_on(tab) == ["50", "0", "3"] and not tab.is_visible(refusal)
  })
}

test "a dip that's overtaken on its way to the server is refused" {
  play(() => {
    game = madder_game()
    (ann, bo) = (game.apprentice("Ann"), game.apprentice("Bo"))
    tab = game.bench(ann, game.start(ann, "Rose"))
    tab.set_network(:late_request(2s))
    dip_for(tab, 10)
    game.top_up(bo, "Madder", Dye { blue: 6 })
    wait(5s)
    expect tab.is_visible(refusal) and cloth_on(tab) == ["0", "0", "0"]
  })
}

test "an apprentice is told of a change as it happens, and can take it in" {
  play(() => {
    game = madder_game()
    (ann, bo) = (game.apprentice("Ann"), game.apprentice("Bo"))
    tab = game.bench(ann, game.start(ann, "Rose"))
    game.dip(bo, game.start(bo, "Rose"), "Madder", 10)
    wait(3s)
    expect tab.has_text(css(".changed"), "It had 100 red, and Bo has left it with 50 red.")
    expect tab.is_visible("This dip would add 25 red.")
    tab.click("Use the new bath")
    dip_for(tab, 10)
    expect cloth_on(tab) == ["25", "0", "0"]
  })
}

test "I'm only warned of a change to the chosen vat, and choosing it afresh is a look" {
  play(() => {
    game = starter_game(takes_turns: false)
    (ann, bo) = (game.apprentice("Ann"), game.apprentice("Bo"))
    tab = game.bench_for(bo, "Bishop's purple")
    tab.click("Madder")
    expect beside_dip_on(tab) == ["In Madder", "160", "0", "0"]
    game.top_up(ann, "Weld", Dye { yellow: 1 })
    wait(3s)
    expect beside_dip_on(tab) == ["In Madder", "160", "0", "0"]
    game.top_up(ann, "Madder", Dye { blue: 6 })
    wait(3s)
    expect beside_dip_on(tab) == ["This bath has changed", "160", "0", "6"]

    tab.click("Weld")
    expect beside_dip_on(tab) == ["In Weld", "0", "161", "0"]
    tab.click("Madder")
    expect beside_dip_on(tab) == ["In Madder", "160", "0", "6"] and tab.count(css(".changed")) == 0
    tab.click("Dip for 3 minutes")
    expect tab.is_visible("Your cloth drew 20 red.")
  })
}

// ## Coming to the bench

test "opening the bench by its link is a fresh look" {
  play(() => {
    game = madder_game()
    (ann, bo) = (game.apprentice("Ann"), game.apprentice("Bo"))
    tab = game.bench(ann, game.start(ann, "Rose"))
    tab.click("Monday")
    game.top_up(bo, "Madder", Dye { blue: 6 })
    wait(3s)
    tab.click("Work on cloth 1")
    dip_for(tab, 10)
    expect cloth_on(tab) == ["50", "0", "3"]
  })
}

test "a dip is refused if the bench showed the old bath when I came Back to it" {
  play(() => {
    game = madder_game()
    (ann, bo) = (game.apprentice("Ann"), game.apprentice("Bo"))
    tab = game.bench(ann, game.start(ann, "Rose"))
    tab.click("Account")
    game.top_up(bo, "Madder", Dye { blue: 6 })

    tab.set_network(:late_request(1s), only: "/_calls/vats/list")
    tab.back()
    expect bath_on(tab, "Madder") == ["100", "0", "0"]
    wait(1100ms)
    dip_for(tab, 10)
    expect cloth_on(tab) == ["0", "0", "0"] and tab.is_visible(refusal)
  })
}

test "signing in again brings back my bench as I left it, and isn't a look" {
  play(() => {
    (game, admin) = (starter_game(takes_turns: false), signed_in("admin"))
    (_, bo) = (game.apprentice("Ann"), game.apprentice("Bo"))
    tab = game.bench_for(bo, "Rose pink")
    cloth = cloth_id_on(tab)
    for is_disabled in [true, false] {
      admin.send(Server.people.set_disabled(id_of(admin, "Bo"), is_disabled))
    }

    wait(3s)
    expect tab.is_visible("Your session has ended.") and tab.count(css(".signed-out .bench")) == 1
    game.replace_bath("Madder", Dye { red: 260 })
    sign_in_by_form(tab, "Bo", "a-password")
    wait(3s)
    expect tab.count(css(".signed-out")) == 0 and tab.value("Minutes in the vat") == "3"
    expect tab.has_text(css(".changed"), "It had 160 red, and Fay has left it with 260 red.")

    tab.click("Dip for 3 minutes")
    expect tab.has_text(css(".report"), "Your dip was refused") and game.cloth(cloth).dye == Dye {}
  })
}

// ## My own moves

test "my own top-up doesn't stop my dip, but nor does it hide someone else's" {
  play(() => {
    game = madder_game()
    (ann, bo) = (game.apprentice("Ann"), game.apprentice("Bo"))
    tab = game.bench(ann, game.start(ann, "Rose"))
    does_bo_pour = each(false, true)
    tab.click("Top up Madder")
    tab.type("Red", "4")
    if does_bo_pour { game.top_up(bo, "Madder", Dye { blue: 6 }) }
    wait(3s)
    tab.click("Pour it in")
    dip_for(tab, 10)
    expect cloth_on(tab) == [if does_bo_pour { "0" } else { "52" }, "0", "0"]
  })
}

test "a slow answer doesn't undo the choice of the next vat" {
  play(() => {
    game = madder_game()
    game.set_up("Woad", :hot, Dye { blue: 40 })
    game.post("Plum", Dye { red: 50, blue: 20 })
    (ann, bo) = (game.apprentice("Ann"), game.apprentice("Bo"))
    tab = game.bench(ann, game.start(ann, "Plum"))
    is_refused = each(false, true)
    if is_refused { game.top_up(bo, "Madder", Dye { blue: 6 }) }
    wait(3s)

    tab.set_network(:late_reply(1500ms))
    tab.click("Dip for 10 minutes")
    tab.click("Woad")
    wait(3s)
    expect tab.is_visible(if is_refused { refusal } else { "Your cloth drew 50 red." })

    dip_for(tab, 10)
    expect cloth_on(tab) == [if is_refused { "0" } else { "50" }, "0", "20"]
  })
}

test "an answer that's shown late isn't a look at what has been poured since" {
  play(() => {
    game = starter_game(takes_turns: false)
    (ann, bo) = (game.apprentice("Ann"), game.apprentice("Bo"))
    tab = game.bench(bo, game.start(bo, "Rose pink"))
    dip_for(tab, 5)
    expect cloth_on(tab) == ["32", "0", "0"]
    expect tab.has_text(css(".bench"), "Dipping this cloth can't help now.")
    game.top_up(ann, "Madder", Dye { red: 10 })
    wait(3s)

    for label in ["Change order", "Dye it for Bishop's purple"] { tab.click(label) }
    expect tab.texts(css(".report")) == ["Your cloth drew 32 red."]
    expect tab.has_text(css(".changed"), "It had 128 red, and Ann has left it with 138 red.")

    wait(1s)
    dip_for(tab, 2)
    expect tab.has_text(css(".report"), "Your dip was refused")
    expect cloth_on(tab) == ["32", "0", "0"]
    wait(1s)
    dip_for(tab, 2)
    expect tab.is_visible("Your cloth drew 12 red.") and cloth_on(tab) == ["44", "0", "0"]
  })
}

// ## The start of my turn

test "a turn that begins as the last runs out is a look too, but doesn't cover a later change" {
  is_replaced = each(false, true)
  play(() => {
    var class = new_class()
    tab = class.game.bench_for(class.bo, "Rose pink")
    class.queue_at_madder()
    class.game.top_up(class.ann, "Madder", Dye { red: 70 })
    class.wait_until(30)
    wait(600ms)
    expect tab.is_disabled("Dip for 3 minutes") and not tab.is_visible("Use the new bath")
    tab.press_in("Minutes in the vat", "enter")
    if is_replaced { class.game.replace_bath("Madder", Dye { red: 100 }) }

    class.wait_until(33)
    expect cloth_on(tab) == ["0", "0", "0"]
    tab.click("Dip for 3 minutes")
    expect cloth_on(tab) == [if is_replaced { "0" } else { "30" }, "0", "0"]
    if is_replaced {
      expect tab.has_text(css(".report"), "It had 230 red, and Fay has left it with 100 red.")
      expect queue_on(tab, "Madder").starts_with("Your turn")
    }
  })
}

test "a turn that began while I was away from the bench isn't a look when I come Back" {
  play(() => {
    var class = new_class()
    tab = class.game.bench_for(class.bo, "Rose pink")
    class.queue_at_madder()
    class.wait_until(4)
    tab.click("Account")
    class.game.top_up(class.ann, "Madder", Dye { red: 70 })
    class.game.leave(class.ann, "Madder")
    wait(1s)
    tab.set_network(each(:late_request(1s), :late_reply(500ms)), only: "/_calls/queues/list")
    tab.back()
    wait(3s)
    tab.click("Dip for 3 minutes")
    expect cloth_on(tab) == ["0", "0", "0"] and tab.has_text(css(".report"), "Your dip was refused")
  })
}
