// What's in sight at the bench. That means inside the window, and covered by no bar or notice.
import test_tabs { BoundingBox, BrowserTab, css, open_blank_tab, wait }
import server/scenarios { TestClient }
import ../share/dye { Color, Dye }
import ./account { sign_in_by_form }
import ./main { play }
import ./scenes { Game, starter_game }

with scenarios, test_tabs

type Width = Int where 360 <= it <= 1_400
type Height = Int where 640 <= it <= 1_000
data Device { width: Width, height: Height, has_touch: Bool = true }

const smallest_phone = Device { width: 360, height: 640 }
const short_phone = Device { width: 390, height: 664 }

data Bench { game: Game, bo: TestClient, cloth: Text, tab: BrowserTab, device: Device }

// Bo takes a cloth for Rose pink, and opens its bench with the minutes at 3.
fn bench_on(device: Device, take game: Game) -> Bench {
  bo = game.apprentice("Bo")
  cloth = game.start(bo, "Rose pink")
  tab = open_blank_tab("Bo's own")
  if device.has_touch { tab.add_touch_screen() }
  tab.resize(device.width, device.height)
  tab.visit("/workshops/{game.id}/cloths/{cloth}")
  sign_in_by_form(tab, "Bo", "a-password")
  tab.type("Minutes in the vat", "3")
  Bench { game, bo, cloth, tab, device }
}

fn dip() -> Text { css("[aria-label=Dip] button", showing: "Dip for") }

// Whether any match is wholly in sight.
fn Bench.shows(self, target: Str) -> Bool {
  if @tab.count(target) == 0 { return false }
  covers = @tab.bounding_boxes(css(".shell > header, .shell nav, .notice.mine, #notices, .toast"))
  @tab.bounding_boxes(target).any(box => @is_inside(box) and not covers.any(it => it.overlaps(box)))
}

fn Bench.is_inside(self, box: BoundingBox) -> Bool {
  0.0 <= box.x <= F64(@device.width) - box.width
    and 0.0 <= box.y <= F64(@device.height) - box.height
}

fn Bench.shows_bath(self, bath: Dye) -> Bool {
  Color.all.all(color => {
    @shows(css("[aria-label=Dip] .{color.name} .number", text: "{bath.units(color)}"))
  })
}

fn Bench.scroll(self, pixels: F64) { @tab.scroll_by(css("html"), 0.0, pixels) }

fn Bench.expect_drawn(self, red: Int) {
  cloth = @game.cloth(@cloth)
  expect cloth.dye == Dye { red } and cloth.verdict == :matches
}

// ## The bath

test "at the foot of a short phone's bench, I see the bath that my turn begins with" {
  (device, shows_forecast) = (each(short_phone, smallest_phone), each(false, true))
  play(() => {
    bench = bench_on(device, starter_game(takes_turns: true, shows_forecast: shows_forecast))
    Bench { game, bo, tab, .. } = copy bench
    ann = game.apprentice("Ann")
    for person in [copy ann, bo] { game.queue(person, "Madder") }
    wait(1s)
    bench.scroll(5_000.0)
    game.dip(ann, game.start(ann, "Bishop's purple"), "Madder", 8)
    wait(2s)
    expect bench.shows_bath(Dye { red: 115 }) and bench.shows(dip())
    expect tab.has_text(css(".notice"), "It's your turn")
      and bench.is_inside(tab.bounding_box(css(".notice")))

    tab.type("Minutes in the vat", "4")
    tab.tap(dip())
    bench.expect_drawn(19)
  })
}

test "Go to the vat brings the bath and Dip into sight on a short phone" {
  device = each(short_phone, smallest_phone)
  play(() => {
    bench = bench_on(device, starter_game(takes_turns: true))
    bench.scroll(-5_000.0)
    bench.game.queue(bench.bo, "Madder")
    wait(2s)
    bench.tab.tap("Go to the vat")
    wait(1s)
    expect bench.shows_bath(Dye { red: 160 }) and bench.shows(dip())
    bench.tab.tap(dip())
    bench.expect_drawn(20)
  })
}
