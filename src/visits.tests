// Plays generated visits to the bench, on a connection that's sometimes slow. The server can only
// check the dip that it's sent. This checks that the page sends the one that Ann meant: in the vat
// and for the time that she last chose, and only in a bath that she has looked at.
import test_tabs { BrowserTab, css, wait }
import server/scenarios { TestClient }
import ../share/dye { Dye }
import ./logbook
import ./main { play }
import ./scenes { Game, new_game }

type VatName = madder | woad
type Soak = Int where 10 <= it <= 12
type Tenths = Int where 1 <= it <= 15
type Choice = vat(VatName) | minutes(Soak)

type Step =
  | choose(Choice)
  | bo_pours(VatName)
  | use_new_bath
  | dip
  | slow_dip(meanwhile: Choice)
  | impatient_dip(again_after: Tenths)
  | leave_and_come_back(bo_pours: VatName?, on_arrival: Choice?)
  | be_removed_and_let_back(bo_pours: VatName?)

// The fields after `tab` are what Ann has in mind. `is_seen` is about the vat that she has chosen.
data Visit {
  game: Game,
  bo: TestClient,
  tab: BrowserTab,
  vat: VatName = :madder,
  minutes: Int = 10,
  is_seen: Bool = true,
  dips: List<Text> = [],
}

// No visit of ten steps can make the cloth too dark, or leave a bath too weak to dip in.
fn new_visit() -> Visit {
  game = new_game()
  game.set_up("madder", :cool, Dye { red: 80 })
  game.set_up("woad", :cool, Dye { blue: 80 })
  game.post("Plum", Dye { red: 100, blue: 90 })
  (ann, bo) = (game.apprentice("Ann"), game.apprentice("Bo"))
  tab = game.bench(ann, game.start(ann, "Plum"))
  Visit { game, bo, tab }
}

fn Visit.play(edit self, step: Step) {
  match step {
    :choose(choice) => @choose(choice)
    :bo_pours(vat) => @have_bo_pour(vat)
    :use_new_bath => if not @is_seen {
      @tab.click("Use the new bath")
      @is_seen = true
    }
    :dip => @dip()
    :slow_dip(choice) => {
      @tab.set_network(:late_reply(1500ms))
      @dip()
      @choose(choice)
    }
    // Nobody can take in an answer in half a second, so the second press isn't meant as another
    // dip.
    :impatient_dip(tenths) => {
      @tab.set_network(:late_reply(1s))
      @dip()
      wait(100ms * tenths)
      @tab.click("Dip for {@minutes} minutes")
    }
    :leave_and_come_back(poured, choice) => @leave_and_come_back(poured, choice)
    :be_removed_and_let_back(poured) => @be_removed_and_let_back(poured)
  }

  wait(3s)
}

fn Visit.choose(edit self, choice: Choice) {
  match choice {
    :vat(vat) => {
      @tab.click(vat.name)
      if vat != @vat { @is_seen = true }
      @vat = vat
    }
    :minutes(minutes) => {
      @tab.type("Minutes in the vat", "{minutes}")
      @minutes = minutes
    }
  }
}

fn Visit.have_bo_pour(edit self, vat: VatName) {
  @game.top_up(@bo, vat.name, if vat == :madder { Dye { red: 1 } } else { Dye { blue: 1 } })
  if vat == @vat { @is_seen = false }
}

// Back shows the baths that she left, until the fresh ones come a second later.
fn Visit.leave_and_come_back(edit self, poured: VatName?, on_arrival: Choice?) {
  @tab.click("Account")
  if poured is some(vat) { @have_bo_pour(vat) }
  @tab.set_network(:late_request(1s), only: "/_calls/vats/list")
  @tab.back()
  if on_arrival is some(choice) { @choose(choice) }
  if poured == @vat { @is_seen = false }
}

// The bench shows no bath while she's out.
fn Visit.be_removed_and_let_back(edit self, poured: VatName?) {
  @game.remove("Ann")
  wait(3s)
  expect not @tab.is_visible("Dip for {@minutes} minutes")
  if poured is some(vat) { @have_bo_pour(vat) }
  @game.let_back("Ann")
}

// Whether it's made or refused, the answer shows her the bath.
fn Visit.dip(edit self) {
  @tab.click("Dip for {@minutes} minutes")
  if @is_seen { @dips.push("{@vat.name} for {@minutes}") }
  @is_seen = true
}

fn dips_made_in(game: Game) -> List<Text> {
  oldest_first = game.fay.send(Server.logbook.page(game.id, none)).entries.reversed()
  oldest_first.filter_map(entry => match entry.event {
    :changed_vat(vat, :dipped(minutes, _)) => some(Text("{vat.name} for {minutes}"))
    else => none
  })
}

fn Visit.expect_as_meant(self) {
  expect dips_made_in(@game) == @dips
  expect @tab.texts(css("[role=tab][aria-selected=true]")) == [@vat.name]
  expect @tab.is_visible("Dip for {@minutes} minutes")
  expect @tab.is_visible("Use the new bath") == not @is_seen
}

test "the bench makes just the dips that were meant" (steps: [Step; 10]) with scenarios, test_tabs {
  set_time_limit(5m)
  play(() => {
    var visit = new_visit()
    for step in steps {
      visit.play(step)
      visit.expect_as_meant()
    }
  })
}

// Stet enters a view's fields again after Back, which once put the earlier time over the later.
test "a time that's chosen just after Back isn't replaced by the one before"
    with scenarios, test_tabs {
  play(() => {
    var visit = new_visit()
    visit.play(:leave_and_come_back(none, some(:minutes(11))))
    visit.play(:leave_and_come_back(some(:madder), some(:minutes(10))))
    visit.expect_as_meant()
  })
}
