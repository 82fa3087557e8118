// What's in sight at the bench. That means inside the window, and covered by no bar or notice.
import test_tabs { BoundingBox, BrowserTab, becomes_true, css, open_blank_tab, wait }
import server/scenarios { TestClient }
import ../share/dye { Color, Dye }
import ./account { sign_in_by_form }
import ./long_names { widest }
import ./main { play }
import ./orders
import ./people { invited }
import ./scenes { Game, cloth_id_on, starter_game }

with scenarios, test_tabs

type Width = Int where 360 <= it <= 1_400
type Height = Int where 640 <= it <= 1_000
data Device { width: Width, height: Height, has_touch: Bool = true }

const smallest_phone = Device { width: 360, height: 640 }
const short_phone = Device { width: 390, height: 664 }

// A tab on this device, in which Bo has signed in.
fn Device.open_tab(self) -> BrowserTab {
  tab = open_blank_tab("Bo's own")
  if @has_touch { tab.add_touch_screen() }
  tab.resize(@width, @height)
  tab.visit("/")
  sign_in_by_form(tab, "Bo", "a-password")
  tab
}

// Bo's bench for Rose pink, on his own device.
data Bench { game: Game, bo: TestClient, cloth: Text, tab: BrowserTab, device: Device }

fn Bench.new(device: Device, take game: Game) -> Bench {
  bo = game.apprentice("Bo")
  tab = game.bench_for(bo, "Rose pink", device.open_tab())
  Bench { game, bo, cloth: cloth_id_on(tab), tab, device }
}

fn dip() -> Text { css("[aria-label=Dip] button", showing: "Dip for") }

// Whether any match is wholly in sight.
fn Bench.shows(self, target: Str) -> Bool {
  if @tab.count(target) == 0 { return false }
  covers = @tab.bounding_boxes(css(".shell > header, .shell nav, .notice.mine, #notices, .toast"))
  @tab.bounding_boxes(target).any(box => @is_inside(box) and not covers.any(it => it.overlaps(box)))
}

fn Bench.is_inside(self, box: BoundingBox) -> Bool {
  0.0 <= box.x <= F64(@device.width) - box.width
    and 0.0 <= box.y <= F64(@device.height) - box.height
}

fn Bench.shows_bath(self, bath: Dye) -> Bool {
  Color.all.all(color => {
    @shows(css("[aria-label=Dip] .{color.name} .number", text: "{bath.units(color)}"))
  })
}

fn Bench.scroll(self, pixels: F64) { @tab.scroll_by(css("html"), 0.0, pixels) }

fn Bench.expect_drawn(self, red: Int) {
  cloth = @game.cloth(@cloth)
  expect cloth.dye == Dye { red } and cloth.verdict == :matches
}

// ## The bath

test "at the foot of a short phone's bench, I see the bath that my turn begins with" {
  (device, shows_forecast) = (each(short_phone, smallest_phone), each(false, true))
  play(() => {
    bench = Bench(device, starter_game(takes_turns: true, shows_forecast: shows_forecast))
    Bench { game, bo, tab, .. } = copy bench
    ann = game.apprentice("Ann")
    for person in [copy ann, bo] { game.queue(person, "Madder") }
    wait(1s)
    bench.scroll(5_000.0)
    game.dip(ann, game.start(ann, "Bishop's purple"), "Madder", 8)
    wait(2s)
    expect bench.shows_bath(Dye { red: 115 }) and bench.shows(dip())
    expect tab.has_text(css(".notice"), "It's your turn")
      and bench.is_inside(tab.bounding_box(css(".notice")))

    tab.type("Minutes in the vat", "4")
    tab.tap(dip())
    bench.expect_drawn(19)
  })
}

test "Go to the vat brings the bath and Dip into sight on a short phone" {
  device = each(short_phone, smallest_phone)
  play(() => {
    bench = Bench(device, starter_game(takes_turns: true))
    bench.scroll(-5_000.0)
    bench.game.queue(bench.bo, "Madder")
    wait(2s)
    bench.tab.tap("Go to the vat")
    wait(1s)
    expect bench.shows_bath(Dye { red: 160 }) and bench.shows(dip())
    bench.tab.tap(dip())
    bench.expect_drawn(20)
  })
}

// ## Warnings and refusals

fn warning() -> Text { css("[aria-label=Dip] p", showing: "has changed") }

type Reason = changed_bath | no_dye | out_of_turn | withdrawn_order

table words_for(reason: Reason) -> Str {
  :changed_bath    => "Your dip was refused"
  :no_dye          => "That dip would draw no dye"
  :out_of_turn     => "It isn't your turn"
  :withdrawn_order => "has been withdrawn"
}

// A notice at the window's foot is over all the rest.
fn Bench.shows_refusal(self, reason: Reason) -> Bool {
  @shows(css("[role=alert]", showing: words_for(reason)))
    or @tab.count(css("#notices"), showing: words_for(reason)) == 1
}

fn Bench.scroll_dip_to_bottom_bar(self) {
  (button, bar) = (@tab.bounding_box(dip()), @tab.bounding_box(css(".shell nav")))
  @scroll(button.y + button.height + 2.0 - bar.y)
  expect @shows(dip())
}

test "on a phone I see that the bath has changed, and then that my dip was refused" {
  device = each(Device { width: 390, height: 800 }, smallest_phone)
  takes_turns = each(true, false)
  play(() => {
    bench = Bench(device, starter_game(takes_turns, shows_forecast: takes_turns))
    Bench { game, bo, tab, .. } = copy bench
    if takes_turns {
      game.queue(bo, "Madder")
      wait(2s)
      tab.tap("Go to the vat")
      game.replace_bath("Madder", Dye { red: 260 })
    } else {
      bench.scroll_dip_to_bottom_bar()
      game.top_up(game.apprentice("Ann"), "Madder", Dye { red: 100 })
    }

    wait(2s)
    expect bench.shows(warning())
    tab.tap(dip())
    wait(1s)
    expect game.cloth(bench.cloth).dye == Dye {}
    expect bench.shows_refusal(:changed_bath) and bench.shows_bath(Dye { red: 260 })
    expect tab.count(warning()) == 0

    tab.type("Minutes in the vat", "2")
    tab.tap(dip())
    bench.expect_drawn(23)
  })
}

test "on a phone I see that a dip was refused for drawing no dye, each time" {
  play(() => {
    game = starter_game(takes_turns: false)
    game.replace_bath("Madder", Dye { red: 1 })
    bench = Bench(smallest_phone, game)
    bench.tab.tap("Madder")
    for _ in 0..2 {
      bench.scroll_dip_to_bottom_bar()
      bench.tab.tap(dip())
      wait(1s)
      expect bench.shows_refusal(:no_dye)
    }
  })
}

// The fresh baths come with the answer, and start the screen over.
test "on a phone I see the refusal of a dip that's made just after Back" {
  reason = each(Reason.changed_bath, :no_dye)
  play(() => {
    game = starter_game(takes_turns: false)
    game.replace_bath("Madder", Dye { red: 1 })
    bench = Bench(smallest_phone, game)
    tab = copy bench.tab
    tab.tap("Madder")
    tab.tap("Account")
    bench.game.replace_bath(if reason == :no_dye { "Weld" } else { "Madder" }, Dye { red: 260 })
    tab.set_network(:late_reply(1500ms), only: "/_calls/vats/list")
    tab.back()
    tab.set_network(:late_reply(1500ms), only: "/_calls/live")
    wait(800ms)
    bench.scroll_dip_to_bottom_bar()
    tab.tap(dip())
    wait(4s)
    expect bench.shows_refusal(reason)
  })
}

// ## Any window, scrolled anywhere

data Setting { device: Device, takes_turns: Bool, shows_forecast: Bool, has_long_names: Bool }

const mixed = Dye { red: 160, yellow: 24, blue: 300 }

// Bo has chosen a vat of three colors, whose forecast is the longest, and may dip there. Returns
// its name too. An admin stands in for Fay, so that whoever changes the bath can have any name.
fn Setting.bench(self) -> (Bench, Text) {
  name = if @has_long_names { widest(100) } else { Text("Cy") }
  admin = invited(name, :admin, login: "cy").0
  game = Game { ..starter_game(@takes_turns, @shows_forecast), fay: admin }
  vat = if @has_long_names { widest(40) } else { Text("Kermes") }
  game.set_up(vat, :warm, mixed)
  bench = Bench(@device, game)
  if @takes_turns { bench.game.queue(bench.bo, vat) }
  bench.tab.click(vat)
  wait(2s)
  (bench, vat)
}

// Scrolls from the top to the foot. The steps are finer than any line of text.
fn Bench.expect_whenever_dip_shows(self, holds: fn() -> Bool) {
  @scroll(-5_000.0)
  @scroll(max(0.0, @tab.bounding_box(dip()).y - F64(@device.height)))
  var times_shown = 0
  loop {
    if @shows(dip()) {
      expect holds()
      times_shown += 1
    }

    top = @tab.bounding_box(dip()).y
    @scroll(12.0)
    if @tab.bounding_box(dip()).y == top { break }
  }

  expect times_shown > 0
}

fn Setting.check_sight(self, has_changed: Bool) {
  play(() => {
    (bench, vat) = @bench()
    if has_changed {
      bench.game.replace_bath(vat, mixed)
      wait(2s)
    }

    bench.expect_whenever_dip_shows(() => {
      bench.shows_bath(mixed) and bench.shows(warning()) == has_changed
    })

    if @takes_turns {
      for pixels in [-5_000.0, 5_000.0] {
        bench.scroll(pixels)
        bench.tab.click("Go to the vat")
        wait(1s)
        expect bench.shows(dip()) and bench.shows_bath(mixed)
      }
    }
  })
}

test "in any window, the bath and any warning are in sight whenever Dip is" (
  setting: Setting,
  has_changed: Bool,
) {
  set_time_limit(20m)
  setting.check_sight(has_changed)
}

test "in the smallest windows, with the most to fit in, the bath is in sight whenever Dip is" {
  set_time_limit(5m)
  device = each(smallest_phone, Device { width: 900, height: 640, has_touch: false })
  Setting {
    device,
    takes_turns: true,
    shows_forecast: true,
    has_long_names: each(false, true),
  }.check_sight(each(false, true))
}

type Scroll = Int where -1_000 <= it <= 500

// Bo presses Dip, and scrolls while he waits for the answer.
fn Setting.check_refusal(self, reason: Reason, scroll: Scroll) {
  play(() => {
    (bench, vat) = Setting { ..self, takes_turns: @takes_turns or reason == :out_of_turn }.bench()
    Bench { game, bo, tab, .. } = copy bench
    if reason == :no_dye {
      game.replace_bath(vat, Dye { red: 1 })
      wait(2s)
      tab.click("Use the new bath")
      wait(1s)
    }

    tab.set_network(:late_request(1s))
    tab.click(dip())
    bench.scroll(F64(scroll))
    match reason {
      :changed_bath => game.replace_bath(vat, Dye { ..mixed, red: 260 })
      :no_dye => {}
      :out_of_turn => game.leave(bo, vat)
      :withdrawn_order => game.fay.send(Server.orders.withdraw(game.id, game.order("Rose pink").id))
    }

    wait(2s)
    expect game.cloth(bench.cloth).dye == Dye {}
    expect bench.shows_refusal(reason)
    if reason == :changed_bath { expect bench.shows_bath(Dye { ..mixed, red: 260 }) }
  })
}

test "in any window, a refusal comes into sight" (
  setting: Setting,
  reason: Reason,
  scroll: Scroll,
) {
  set_time_limit(20m)
  setting.check_refusal(reason, scroll)
}

test "on the smallest phone, with the longest names, each kind of refusal comes into sight" {
  set_time_limit(5m)
  setting = Setting {
    device: smallest_phone,
    takes_turns: true,
    shows_forecast: true,
    has_long_names: true,
  }

  setting.check_refusal(each(Reason.all), each(-1_000, 500))
}

test "a notice at the foot of a wide window doesn't hide the bath and leave Dip" {
  play(() => {
    device = Device { width: 1_280, height: 640, has_touch: false }
    bench = Bench(device, starter_game(takes_turns: false))
    bench.tab.set_network(:offline)
    expect becomes_true(1m, () => bench.tab.count(css("#notices")) == 1)
    bench.expect_whenever_dip_shows(() => bench.shows_bath(Dye { red: 160 }))
  })
}
