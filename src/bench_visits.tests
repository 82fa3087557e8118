// Plays generated visits to the bench, on a connection that's sometimes slow. The server can only
// check the dip that it's sent. This checks that the page sends the one that Ann meant: in the vat
// and for the time that she last chose, and only in a bath that she has looked at.
import test_tabs { BrowserTab, css, wait }
import server/scenarios { TestClient, checkpoint }
import ../share/dye { Dye }
import ./logbook
import ./main { play }
import ./scenes { Game, new_game }

with scenarios, test_tabs

type VatName = madder | woad
type Soak = Int where 10 <= it <= 12
type Tenths = Int where 1 <= it <= 15
type Choice = vat(VatName) | minutes(Soak)
type Haste = dip | dip_twice | top_up

type Step =
  | choose(Choice)
  | bo_pours(VatName)
  | use_new_bath
  | dip
  | slow_dip(meanwhile: Choice)
  | impatient_dip(again_after: Tenths)
  | leave_and_come_back(bo_pours: VatName?, on_arrival: Choice?)
  | come_back_in_haste(bo_pours: VatName?, lag: Tenths, after: Tenths, Haste)
  | dip_and_leave
  | be_removed_and_let_back(bo_pours: VatName?)
  | have_order_filled_and_raised(bo_pours: VatName?)

// The fields after `tab` are what Ann has in mind. `is_seen` is about the vat that she has chosen.
// `answer` is how the report of a dip in this step begins.
data Visit {
  game: Game,
  bo: TestClient,
  tab: BrowserTab,
  vat: VatName = :madder,
  minutes: Int = 10,
  is_seen: Bool = true,
  dips: List<Text> = [],
  answer: Text? = none,
}

// Bo has handed in one of the two cloths that Plum wants, so lowering it fills it.
fn new_visit() -> Visit {
  visit = visit_to(new_game()).1
  Visit { game, bo, .. } = copy visit
  game.replace_bath("woad", Dye { red: 200, blue: 180 })
  cloth = game.start(bo, "Plum")
  game.dip(bo, cloth, "woad", 40)
  game.hand_in(bo, cloth)
  game.replace_bath("woad", Dye { blue: 80 })
  wait(3s)
  Visit { ..visit, dips: ["woad for 40"] }
}

// Returns Ann too. No visit of ten steps can make the cloth too dark, or a bath too weak to dip in.
fn visit_to(take game: Game) -> (TestClient, Visit) {
  game.set_up("madder", :cool, Dye { red: 80 })
  game.set_up("woad", :cool, Dye { blue: 80 })
  game.post("Plum", Dye { red: 100, blue: 90 })
  (ann, bo) = (game.apprentice("Ann"), game.apprentice("Bo"))
  tab = game.bench(ann, game.start(ann, "Plum"))
  (ann, Visit { game, bo, tab })
}

fn Visit.play(edit self, step: Step) {
  @answer = none
  match step {
    :choose(choice) => @choose(choice)
    :bo_pours(vat) => @have_bo_pour(vat)
    :use_new_bath => if not @is_seen {
      @tab.click("Use the new bath")
      @is_seen = true
    }
    :dip => @dip()
    :slow_dip(choice) => {
      @tab.set_network(:late_reply(1500ms))
      @dip()
      @choose(choice)
    }
    // Nobody can take in an answer in half a second, so the second press isn't meant as another
    // dip.
    :impatient_dip(tenths) => {
      @tab.set_network(:late_reply(1s))
      @dip()
      wait(100ms * tenths)
      @tab.click("Dip for {@minutes} minutes")
    }
    :leave_and_come_back(poured, choice) => @leave_and_come_back(poured, choice)
    :come_back_in_haste(poured, lag, after, haste) => @come_back_in_haste(poured, lag, after, haste)
    :dip_and_leave => @dip_and_leave()
    :be_removed_and_let_back(poured) => @be_removed_and_let_back(poured)
    :have_order_filled_and_raised(poured) => @have_order_filled_and_raised(poured)
  }

  wait(3s)
}

fn Visit.choose(edit self, choice: Choice) {
  match choice {
    :vat(vat) => {
      @tab.click(vat.name)
      if vat != @vat { @is_seen = true }
      @vat = vat
    }
    :minutes(minutes) => {
      @tab.type("Minutes in the vat", "{minutes}")
      @minutes = minutes
    }
  }
}

fn Visit.have_bo_pour(edit self, vat: VatName) {
  @game.top_up(@bo, vat.name, if vat == :madder { Dye { red: 1 } } else { Dye { blue: 1 } })
  if vat == @vat { @is_seen = false }
}

// Back shows the baths that she left, until the fresh ones come a second later.
fn Visit.leave_and_come_back(edit self, poured: VatName?, on_arrival: Choice?) {
  @tab.click("Account")
  if poured is some(vat) { @have_bo_pour(vat) }
  @tab.set_network(:late_request(1s), only: "/_calls/vats/list")
  @tab.back()
  if on_arrival is some(choice) { @choose(choice) }
  if poured == @vat { @is_seen = false }
}

// She acts before, as or after the fresh baths start the screen over.
fn Visit.come_back_in_haste(edit self, poured: VatName?, lag: Tenths, after: Tenths, haste: Haste) {
  @tab.click("Account")
  if poured is some(vat) { @have_bo_pour(vat) }
  @tab.set_network(:late_reply(100ms * lag), only: "/_calls/vats/list")
  @tab.back()
  @tab.set_network(:late_reply(100ms * lag), only: "/_calls/live", optional: true)
  wait(100ms * after)
  match haste {
    :dip => @dip()
    // A step can go on after the answer has come, so this is timed from before the first press.
    :dip_twice => {
      again_at = checkpoint().at + 650
      @dip()
      wait(Duration.from_ms(again_at - checkpoint().at))
      @tab.click("Dip for {@minutes} minutes")
    }
    :top_up => {
      @tab.click("Top up {@vat.name}")
      @tab.type(if @vat == :madder { "Red" } else { "Blue" }, "1")
      @tab.click("Pour it in")
    }
  }
}

// She's told of a refusal wherever she is, and finds either answer when she comes Back.
fn Visit.dip_and_leave(edit self) {
  is_refused = not @is_seen
  @tab.set_network(:late_reply(1s))
  @dip()
  @tab.click("Account")
  wait(3s)
  expect @tab.is_visible("Change password")
  expect @tab.screen().contains("Your dip was refused") == is_refused
  wait(10s)
  @tab.back()
}

// The bench shows no bath while she's out.
fn Visit.be_removed_and_let_back(edit self, poured: VatName?) {
  @game.remove("Ann")
  wait(3s)
  expect not @tab.is_visible("Dip for {@minutes} minutes")
  if poured is some(vat) { @have_bo_pour(vat) }
  @game.let_back("Ann")
}

// Nor does it while her order is filled.
fn Visit.have_order_filled_and_raised(edit self, poured: VatName?) {
  @game.change_wanted("Plum", 1)
  wait(3s)
  expect not @tab.is_visible("Dip for {@minutes} minutes")
  if poured is some(vat) { @have_bo_pour(vat) }
  @game.change_wanted("Plum", 2)
}

// Whether it's made or refused, the answer shows her the bath.
fn Visit.dip(edit self) {
  @tab.click("Dip for {@minutes} minutes")
  if @is_seen { @dips.push("{@vat.name} for {@minutes}") }
  @answer = if @is_seen { "Your cloth drew" } else { "Your dip was refused" }
  @is_seen = true
}

fn dips_made_in(game: Game) -> List<Text> {
  oldest_first = game.fay.send(Server.logbook.page(game.id, none)).entries.reversed()
  oldest_first.filter_map(entry => match entry.event {
    :changed_vat(vat, :dipped(minutes, _)) => some(Text("{vat.name} for {minutes}"))
    else => none
  })
}

fn Visit.expect_as_meant(self) {
  expect dips_made_in(@game) == @dips
  expect @tab.name_of(css("[role=tab][aria-selected=true]")) == @vat.name
  expect @tab.is_visible("Dip for {@minutes} minutes")
  expect @tab.is_visible("Use the new bath") == not @is_seen
  if @answer is some(words) { expect @tab.count(css(".report"), showing: words) == 1 }
}

test "the bench makes just the dips that were meant" (steps: [Step; 10]) {
  set_time_limit(5m)
  play(() => {
    var visit = new_visit()
    for step in steps {
      visit.play(step)
      visit.expect_as_meant()
    }
  })
}

// Stet enters a view's fields again after Back, which once put the earlier time over the later.
test "a time that's chosen just after Back isn't replaced by the one before" {
  play(() => {
    var visit = new_visit()
    visit.play(:leave_and_come_back(none, some(:minutes(11))))
    visit.play(:leave_and_come_back(some(:madder), some(:minutes(10))))
    visit.expect_as_meant()
  })
}

test "an answer isn't lost, whatever I do just after Back, or if I leave before it comes" {
  poured = each(VatName.all)
  step: Step = match each(some(Haste.dip), some(:dip_twice), some(:top_up), none) {
    some(haste) => :come_back_in_haste(some(poured), 10, 8, haste)
    none => :dip_and_leave
  }

  play(() => {
    var visit = new_visit()
    for it in [:bo_pours(poured), step, :dip] {
      visit.play(it)
      visit.expect_as_meant()
    }
  })
}

// ## Where turns are taken

// Bo pours in a turn of his own, which he leaves or lets run out while Ann waits behind him.
type StepInTurn =
  | choose(Choice)
  | wait_behind_bo(VatName, runs_out: Bool, is_away: Bool)
  | fay_refills(VatName)
  | go_to_the_vat
  | dip

// `turn` is where Ann has the turn. One lasts 45 seconds, so hers outlasts the visit.
data VisitInTurn { visit: Visit, ann: TestClient, turn: VatName? = none }

fn new_visit_in_turn() -> VisitInTurn {
  (ann, visit) = visit_to(new_game(turn_seconds: 45))
  VisitInTurn { visit, ann }
}

fn VisitInTurn.play(edit self, step: StepInTurn) {
  @visit.answer = none
  match step {
    :choose(choice) => @visit.choose(choice)
    :wait_behind_bo(vat, runs_out, is_away) => @wait_behind_bo(vat, runs_out, is_away)
    :fay_refills(vat) => {
      @visit.game.replace_bath(vat.name, @visit.game.vat(vat.name).bath)
      if vat == @visit.vat { @visit.is_seen = false }
    }
    :go_to_the_vat => if @turn is some(vat) {
      @visit.tab.click("Go to the vat")
      if vat != @visit.vat { @visit.is_seen = true }
      @visit.vat = vat
    }
    :dip => if @turn == @visit.vat {
      if @visit.is_seen { @turn = none }
      @visit.dip()
    }
  }

  wait(3s)
}

fn VisitInTurn.wait_behind_bo(edit self, vat: VatName, runs_out: Bool, is_away: Bool) {
  Visit { game, bo, tab, .. } = copy @visit
  game.leave(@ann, vat.name)
  for person in [copy bo, copy @ann] { game.queue(person, vat.name) }
  wait(1s)
  if is_away { tab.click("Account") }
  @visit.have_bo_pour(vat)
  if runs_out { wait(45s) } else { game.leave(bo, vat.name) }
  wait(1s)
  if is_away { tab.back() } else if vat == @visit.vat { @visit.is_seen = true }
  @turn = vat
}

test "where turns are taken, the bench makes just the dips that were meant" (
  steps: [StepInTurn; 10],
) {
  set_time_limit(5m)
  play(() => {
    var playing = new_visit_in_turn()
    for step in steps {
      playing.play(step)
      visit = playing.visit
      visit.expect_as_meant()
      expect visit.tab.is_enabled("Dip for {visit.minutes} minutes") == (playing.turn == visit.vat)
    }
  })
}
