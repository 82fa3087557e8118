// What the bench shows, and its controls. Its other tests are filed by what they ask:
// - bench_looks.tests: which bath a dip is sent with (site/src/looks.stet).
// - bench_dipping.tests: when Dip takes a press, and what comes of one (site/src/dipping.stet).
// - bench_sight.tests: what's in sight in a window of a given size.
// - bench_visits.tests: generated visits, which mix all the ways to reach the bench and act there.
import test_tabs { BrowserTab, css, role, wait }
import server/scenarios
import ../share/dye { Dye }
import ./main { play }
import ./people { invited }
import ./scenes { Game, bath_on, cloth_on, dip_for, madder_game, new_class, new_game, queue_on }
import ./workshops

with scenarios, test_tabs

fn verdict_on(tab: BrowserTab) -> Text { tab.texts(css(".cloth .verdict")).join(", ") }

test "an apprentice dyes green from two vats, and then goes too far" {
  play(() => {
    game = new_game()
    game.set_up("Woad", :cool, Dye { red: 4, blue: 100 })
    game.set_up("Weld", :warm, Dye { yellow: 121 })
    game.post("Moss", Dye { yellow: 40, blue: 20 })
    tab = game.floor(game.apprentice("Ann"))
    tab.click("Take a cloth for Moss")

    expect tab.is_visible("10 min draws about 33% of the bath")
    expect tab.is_visible("This dip would add 40 yellow.")
    dip_for(tab, 10)
    expect cloth_on(tab) == ["0", "40", "0"] and bath_on(tab, "Weld") == ["0", "81", "0"]
    expect verdict_on(tab) == "Needs more dye"
      and tab.is_visible("It still needs at least 17 blue.")

    wait(1s)
    tab.click("Woad")
    expect tab.texts(css(".forecast .verdict")) == ["Matches"]
    expect tab.is_visible(role(:img, "After the dip: 40 yellow and 20 blue"))
    dip_for(tab, 10)
    expect tab.is_visible("Your cloth drew 20 blue.") and verdict_on(tab) == "Matches"

    wait(1s)
    dip_for(tab, 40)
    expect cloth_on(tab) == ["2", "40", "60"] and verdict_on(tab) == "Too dark"
    expect tab.is_visible("It's over by 37 blue, and no dip can lighten it.")
    expect not tab.is_visible("Minutes in the vat")
  })
}

test "the minutes go up and down by one, from 1 to 60, and the buttons make no dip" {
  play(() => {
    game = madder_game()
    ann = game.apprentice("Ann")
    tab = game.bench(ann, game.start(ann, "Rose"))
    tab.double_click("One minute more")
    expect tab.is_visible("Dip for 12 minutes") and tab.value("Minutes in the vat") == "12"

    tab.type("Minutes in the vat", "59")
    tab.click("One minute more")
    expect tab.is_visible("Dip for 60 minutes") and tab.is_disabled("One minute more")

    tab.type("Minutes in the vat", "2")
    tab.click("One minute less")
    expect tab.is_disabled("One minute less") and cloth_on(tab) == ["0", "0", "0"]
    tab.click("Dip for 1 minute")
    expect cloth_on(tab) == ["9", "0", "0"]
  })
}

test "a workshop without forecasts gives only the share" {
  play(() => {
    fay = invited("Fay", :foreman).0
    office = fay.open_tab("/")
    office.click("Open a workshop")
    office.type("Name", "By eye")
    office.click(css("[name=shows_forecast]"))
    office.click(css("[name=takes_turns]"))
    office.click("Open the doors")
    game = Game { id: fay.send(Server.workshops.list())[0].id, fay }
    game.set_up("Madder", :hot, Dye { red: 100 })
    game.post("Rose", Dye { red: 50 })

    ann = game.apprentice("Ann")
    tab = game.bench(ann, game.start(ann, "Rose"))
    expect tab.is_visible("10 min draws about 50% of the bath") and tab.count(css(".forecast")) == 0
  })
}

test "the bench shows every vat's queue, and I join and leave there" {
  play(() => {
    var class = new_class()
    tab = class.game.bench_for(class.cy, "Rose pink")
    class.queue_at_madder()
    class.wait_until(5)
    wait(400ms)
    expect tab.texts(css(".glance > *"))
      == ["Ann", "25 s left", "2 waiting", "You're no. 2", "No queue", "No queue", "No queue"]

    tab.click("Weld")
    expect tab.is_disabled("Dip for 3 minutes")
    tab.click("Join the queue for Weld")
    expect tab.is_disabled("Dip for 3 minutes")
      and class.game.queues() == ["Madder 25: Ann, Bo", "Weld 30: Cy"]
    wait(1s)
    expect tab.is_enabled("Dip for 3 minutes")
    tab.click("Leave the queue for Weld")
    expect tab.is_disabled("Dip for 3 minutes") and queue_on(tab, "Weld") == "Nobody is queuing"
  })
}

test "a bench is only for its cloth's owner" {
  play(() => {
    game = madder_game()
    cloth = game.start(game.apprentice("Ann"), "Rose")
    expect game.bench(game.apprentice("Bo"), cloth).is_visible("That isn't your cloth.")
  })
}

test "the bench opens at the vat that has what the cloth still lacks" {
  play(() => {
    game = madder_game()
    game.set_up("Woad", :hot, Dye { blue: 40 })
    game.post("Plum", Dye { red: 50, blue: 20 })
    ann = game.apprentice("Ann")
    cloth = game.start(ann, "Plum")
    game.dip(ann, cloth, "Madder", 10)
    expect game.bench(ann, cloth).is_visible("This dip would add 20 blue.")
  })
}

test "a bench that was opened before there were any vats works once there's one" {
  play(() => {
    game = new_game()
    game.post("Rose", Dye { red: 50 })
    ann = game.apprentice("Ann")
    tab = game.bench(ann, game.start(ann, "Rose"))
    expect tab.is_visible("No vat has been set up yet.")
    game.set_up("Madder", :hot, Dye { red: 100 })
    wait(3s)
    dip_for(tab, 10)
    expect verdict_on(tab) == "Matches"
  })
}

fn style_of(tab: BrowserTab, target: Str) -> Text { tab.attribute(target, "style") else "" }

test "the swatches and gauges are drawn from the cloth, the forecast and the target" {
  play(() => {
    game = new_game()
    game.set_up("Madder", :hot, Dye { red: 120 })
    game.post("Crimson", Dye { red: 87 })
    ann = game.apprentice("Ann")
    tab = game.bench(ann, game.start(ann, "Crimson"))
    dip_for(tab, 10)
    tab.type("Minutes in the vat", "5")

    // The cloth has 60, and would get a third of the other 60. The gauges go up to 100.
    expect style_of(tab, css(".red .level")).contains("width: 60%")
    expect style_of(tab, css(".red .forecast")).contains("width: 80%")
    expect style_of(tab, role(:img, "Cloth: 60 red")).contains("rgb(210, 49, 75)")
    expect style_of(tab, role(:img, "After the dip: 80 red")).contains("rgb(198, 29, 51)")
    expect style_of(tab, role(:img, "Target: 87 red")).contains("rgb(194, 24, 45)")
    expect tab.texts(css(".forecast .verdict")) == ["Needs more dye"]
    expect tab.texts(css(".reading .success")) == ["0", "0"]
  })
}

test "pressing things at random on a bench or the floor breaks nothing" {
  set_time_limit(2m)
  play(() => {
    game = madder_game()
    ann = game.apprentice("Ann")
    tab = if each(true, false) {
      game.bench(ann, game.start(ann, "Rose"))
    } else {
      game.floor(game.fay)
    }

    tab.run_random_steps(80)
  })
}

test "pressing things at random breaks nothing where turns are taken" {
  set_time_limit(2m)
  is_at_bench = each(true, false)
  play(() => {
    var class = new_class()
    tab = if is_at_bench {
      class.game.bench_for(class.bo, "Rose pink")
    } else {
      class.game.floor(class.bo)
    }

    class.queue_at_madder()
    tab.run_random_steps(80)
  })
}
