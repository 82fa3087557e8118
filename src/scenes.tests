// What the scenes share: a workshop to play in, and short ways to act in it.
import calls { CallError, Edit, ExportCall, Seen }
import test_tabs { BrowserTab, css }
import server/scenarios { TestClient, checkpoint, wait }
import ../share/dye { Dye, Heat }
import ../share/limits { Allowance }
import ../share/queue { TurnSeconds }
import ../share/shade { Shade }
import ./account { joined }
import ./cloths { ClothAsSeen, ShownCloth }
import ./dips { Dip, Outcome }
import ./orders { NewOrder, ShownOrder }
import ./people { id_of, invited }
import ./queues
import ./removals
import ./rows { ClothsWanted }
import ./starter_set
import ./vats { NewVat, ShownVat }
import ./workshops

// A workshop, the foreman who opened it, and the length of turn that they asked for.
pub data Game { id: Text, fay: TestClient, turn_seconds: TurnSeconds? = none }

// Opens an empty workshop. It's run by a new foreman called Fay, unless another is given.
pub fn new_game(
  allowance: Allowance = Allowance {},
  turn_seconds: TurnSeconds? = none,
  shows_forecast: Bool = true,
  name: Str = "Monday",
  foreman: TestClient? = none,
) -> Game {
  fay = copy foreman else invited("Fay", :foreman).0
  opening = match turn_seconds {
    some(seconds) => Server.workshops.open(name, allowance, shows_forecast, true, seconds)
    none => Server.workshops.open(name, allowance, shows_forecast)
  }

  Game { id: fay.send(opening), fay, turn_seconds }
}

// A game with a hot vat of 100 red, and an order for 50 red. A dip of ten minutes matches it.
pub fn madder_game() -> Game {
  game = new_game()
  game.set_up("Madder", :hot, Dye { red: 100 })
  game.post("Rose", Dye { red: 50 })
  game
}

// A game with one lot of the starter set. Any turns are of 30 seconds.
pub fn starter_game(takes_turns: Bool, shows_forecast: Bool = true) -> Game {
  game = new_game(turn_seconds: if takes_turns { 30 } else { none }, shows_forecast: shows_forecast)
  game.fay.send(Server.starter_set.load(game.id))
  game
}

pub fn Game.floor(self, person: TestClient) -> BrowserTab { person.open_tab("/workshops/{@id}") }

pub fn Game.bench(self, person: TestClient, cloth: Str) -> BrowserTab {
  person.open_tab("/workshops/{@id}/cloths/{cloth}")
}

// Takes a cloth for an order, and opens its bench with the minutes at 3. That's in a new tab,
// unless one is given in which they've signed in.
pub fn Game.bench_for(self, person: TestClient, order: Str, tab: BrowserTab? = none) -> BrowserTab {
  cloth = @start(person, order)
  if tab is some(given) { given.visit("/workshops/{@id}/cloths/{cloth}") }
  bench = copy tab else @bench(person, cloth)
  bench.type("Minutes in the vat", "3")
  bench
}

pub fn Game.set_up(self, name: Str, heat: Heat, bath: Dye) {
  @fay.send(Server.vats.set_up(@id, NewVat { name, heat, bath }))
}

pub fn Game.vat(self, name: Str) -> ShownVat {
  @fay.send(Server.vats.list(@id)).first_where(vat => vat.name == name) else panic("no such vat")
}

pub fn Game.replace_bath(self, name: Str, bath: Dye) {
  vat = @vat(name)
  @fay.send(Server.vats.replace_bath(@id, vat.id, Seen.of(vat.revision), bath))
}

// Returns someone who has an account, and has joined this workshop.
pub fn Game.apprentice(self, name: Str) -> TestClient {
  person = joined(name)
  person.send(Server.workshops.join(@id))
  person
}

// Has this many apprentices join, from Ann1 on.
pub fn Game.crowd(self, size: Int) -> List<TestClient> {
  var people = List<TestClient>()
  for number in 1..=size {
    people.push(@apprentice("Ann{number}"))
    wait(1m)  // The server limits how fast accounts are made.
  }

  people
}

pub fn Game.remove(self, name: Str) { @fay.send(Server.removals.remove(@id, id_of(@fay, name))) }

pub fn Game.let_back(self, name: Str) {
  @fay.send(Server.removals.let_back(@id, id_of(@fay, name)))
}

pub fn Game.top_up(self, person: TestClient, vat: Str, dye: Dye) {
  _ = person.send(Server.vats.top_up(@id, @vat(vat).id, dye))
}

pub fn Game.queue(self, person: TestClient, vat: Str) {
  person.send(Server.queues.join(@id, @vat(vat).id))
}

pub fn Game.leave(self, person: TestClient, vat: Str) {
  person.send(Server.queues.leave(@id, @vat(vat).id))
}

// Each queue that has anyone in it, with the time left to the nearest second, as in "Madder 25:
// Ann, Bo".
pub fn Game.queues(self) -> List<Text> {
  seconds = @turn_seconds else panic("nobody takes turns here")
  @fay.send(Server.queues.list(@id)).map(it => {
    left = seconds - (it.now - it.began_at + 500ms).ms().floor_div(1_000)
    "{it.vat.name} {left}: {it.names.join(", ")}"
  })
}

// Posts an order with a tolerance of 3.
pub fn Game.post(self, name: Str, target: Dye, wanted: Int = 2, pay: Int = 5) {
  order = NewOrder { name, shade: Shade { target, tolerance: 3 }, wanted, pay }
  @fay.send(Server.orders.post(@id, order))
}

pub fn Game.order(self, name: Str) -> ShownOrder {
  @fay.send(Server.orders.list(@id)).last_where(it => it.name == name) else panic("no such order")
}

// Looks at an order, and returns the call that would give it a new total.
pub fn Game.plan_total(self, order: Str, total: Int) -> ExportCall<ClothsWanted> {
  ShownOrder { id, wanted, .. } = @order(order)
  Server.orders.change_wanted(@id, id, Edit<ClothsWanted>.of(wanted, total))
}

pub fn Game.change_wanted(self, order: Str, total: Int) { _ = @fay.send(@plan_total(order, total)) }

// Takes a new cloth for an order, and returns its id.
pub fn Game.start(self, person: TestClient, order: Str) -> Text {
  person.send(Server.cloths.start(@id, @order(order).id))
}

pub fn Game.cloth(self, id: Str) -> ShownCloth {
  @fay.send(Server.cloths.all(@id)).first_where(cloth => cloth.id == id) else panic("no such cloth")
}

pub fn Game.seen(self, id: Str) -> Seen<ClothAsSeen> {
  cloth = @cloth(id)
  Seen.of(ClothAsSeen { id, order_id: cloth.order.id, dye: cloth.dye })
}

// Looks at a vat, and returns the call that would dip a cloth in the bath that was seen.
pub fn Game.plan_dip(self, cloth: Str, vat: Str, minutes: Int) -> ExportCall<Outcome> {
  looked = @vat(vat)
  Server.dips.make(@id, @seen(cloth), Dip { vat_id: looked.id, revision: looked.revision, minutes })
}

pub fn Game.dip(self, person: TestClient, cloth: Str, vat: Str, minutes: Int) {
  outcome = person.send(@plan_dip(cloth, vat, minutes))
  expect outcome is :dipped(_, _)
}

pub fn Game.hand_in(self, person: TestClient, cloth: Str) {
  person.send(Server.cloths.hand_in(@id, @seen(cloth)))
}

pub fn Game.change_order(self, person: TestClient, cloth: Str, order: Str) {
  person.send(Server.cloths.change_order(@id, @seen(cloth), @order(order).id))
}

pub fn Game.scrap(self, person: TestClient, cloth: Str) {
  person.send(Server.cloths.scrap(@id, @seen(cloth)))
}

// The kind and the message of a call's refusal, as in "invalid: Why.", or none if it's made.
pub fn refusal_of(call: fn() fails CallError) -> Text? {
  call() catch e { return "{e.kind.name}: {e.message}" }
  none
}

// A game of turns that Ann, Bo and Cy have joined. `began` is the server's time then, in ms.
pub data Class { game: Game, ann: TestClient, bo: TestClient, cy: TestClient, began: Int }

pub fn new_class() -> Class {
  game = starter_game(takes_turns: true)
  (ann, bo, cy) = (game.apprentice("Ann"), game.apprentice("Bo"), game.apprentice("Cy"))
  Class { game, ann, bo, cy, began: checkpoint().at }
}

pub fn Class.wait_until(self, second: Int) {
  wait(Duration.from_ms(@began + 1_000 * second - checkpoint().at))
}

// Ann queues at 0, Bo at 1 and Cy at 2. Calls take a moment, so 0 is when her turn really began.
pub fn Class.queue_at_madder(edit self) {
  @game.queue(@ann, "Madder")
  @began = @ann.send(Server.queues.list(@game.id))[0].began_at.ms()
  for i, person in [copy @bo, copy @cy] {
    @wait_until(i + 1)
    @game.queue(person, "Madder")
  }
}

pub fn dip_for(tab: BrowserTab, minutes: Int) {
  tab.type("Minutes in the vat", "{minutes}")
  tab.click("Dip for {minutes} minutes")
}

// ## Reading a screen

// The id of the cloth whose bench is open.
pub fn cloth_id_on(tab: BrowserTab) -> Text {
  Text(tab.address().cut('#').0.cut_text("/cloths/").1 else panic("this isn't a bench"))
}

// The red, yellow and blue that the bench shows in its cloth.
pub fn cloth_on(tab: BrowserTab) -> List<Text> { tab.texts(css(".cloth .reading b")) }

// The red, yellow and blue that the floor or the bench shows in a vat.
pub fn bath_on(tab: BrowserTab, vat: Str) -> List<Text> {
  tab.texts(css(".vat[aria-label='{vat}'] .number"))
}

// What the floor or the bench says of a vat's queue.
pub fn queue_on(tab: BrowserTab, vat: Str) -> Text {
  tab.texts(css(".vat[aria-label='{vat}'] .state > *")).join(". ")
}

// The red, yellow, blue and cloths that the page says are left of someone's allowance.
pub fn supplies_on(tab: BrowserTab) -> List<Text> { tab.texts(css(".supplies .number")) }

// How the floor counts an order's cloths, and who it says has reserved them.
pub fn order_on(tab: BrowserTab, order: Str) -> List<Text> {
  tab.texts(css(".order[aria-label=\"{order}\"] .tally"))
    + tab.texts(css(".order[aria-label=\"{order}\"] .holders"))
}

// Each row's cells, or just its first `columns`, with a bar between them.
pub fn rows_on(tab: BrowserTab, table: Str, columns: Int? = none) -> List<Text> {
  rows = tab.texts(css(".{table} tbody td")).chunks(tab.count(css(".{table} thead th")))
  rows.map(cells => cells[..columns else cells.size].join(" | "))
}
