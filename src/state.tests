// These tests break each rule on purpose. The mutations never do, so nothing else would notice if a
// rule were weakened or removed. They're in the same groups as the rules.
import ../share/dye { Dye }
import ../share/limits { Allowance }
import ../share/shade { Shade }
import ./rows { Event, Stage, VatChange }

const rose_key: (Text, Text) = ("w", "rose")

const rose = Order {
  name: "Rose",
  shade: Shade { target: Dye { red: 20 }, tolerance: 3 },
  wanted: 1,
  pay: 5,
}

const madder_key: (Text, Text) = ("w", "madder")
const madder = Vat { name: "Madder", heat: :hot, bath: Dye { red: 50 }, changed_by: "fay" }

// Fay runs the workshop "w", which Ann and Bo have joined. Ann has poured all that's in its vat.
fn sample_state() -> State {
  var sample = State {}
  sample.workshops.insert("w", workshop_of("fay"))
  sample.orders.insert(rose_key, rose)
  sample.vats.insert(madder_key, madder)
  sample.apprentices.insert(("w", "ann"), Apprentice { poured: Dye { red: 50 } })
  sample.apprentices.insert(("w", "bo"), Apprentice {})
  sample
}

fn workshop_of(foreman_id: Str) -> Workshop {
  Workshop { name: "Monday", foreman_id, opened_at: Moment.epoch(), allowance: Allowance {} }
}

table role_of(user_id: Str) -> Role {
  "admin"        => :admin
  "fay" or "gus" => :foreman
  else           => :apprentice
}

// Returns the name of the rule that stops `user_id` from making this edit, or "" if none does.
fn broken_by(user_id: Str, before: State = sample_state(), make_edit: fn(edit State)) -> Text {
  var after = copy before
  var tx = saved_state.fake_tx(user_id, Moment.epoch(), role_of(user_id).rank())
  make_edit(edit after)
  saved_state.run_rules(before, after, edit tx)
  Text(tx.broken_rule?.text() else "")
}

fn write_entry(edit db: State, person_id: Str, event: Event) {
  db.logbook.put(("w", "{db.logbook.size()}"), Entry { at: Moment.epoch(), person_id, event })
}

// Writes the entry for what was just done to the sample's vat.
fn log_change(edit db: State, change: VatChange) {
  vat = db.vats.get(madder_key) else panic("the sample has it")
  write_entry(edit db, vat.changed_by, vat.event(change))
}

fn set_up_woad(edit db: State, user_id: Str) {
  woad = Vat { name: "Woad", heat: :cool, bath: Dye {}, changed_by: user_id }
  db.vats.put(("w", "woad"), woad)
  write_entry(edit db, user_id, woad.event(:set_up))
}

fn set_bath(edit db: State, bath: Dye, user_id: Str = "fay") {
  vat = db.vats.get(madder_key) else panic("the sample has it")
  db.vats.put(madder_key, vat.with_bath(bath, user_id))
}

// Says that an apprentice has poured this much red in all, and puts the difference in the vat.
fn set_poured(edit db: State, user_id: Str, red: Int) {
  record = db.apprentices.get(("w", user_id)) else panic("they have joined")
  set_bath(edit db, Dye { red: 50 + red - record.poured.red }, user_id)
  db.apprentices.put(("w", user_id), Apprentice { poured: Dye { red } })
  log_change(edit db, :poured(Dye { red: (red - record.poured.red).abs() }))
}

// Sets the workshop's totals of red, and leaves in the vat whatever keeps the ledger balanced.
fn count_stock(edit db: State, stocked: Int, drained: Int) {
  counted = Workshop {
    ..workshop_of("fay"),
    stocked: Dye { red: stocked },
    drained: Dye { red: drained },
  }

  db.workshops.put("w", counted)
  set_bath(edit db, Dye { red: 50 + stocked - drained })
}

const cloth_key: (Text, Text) = ("w", "cloth")

fn cloth_of(owner_id: Str, red: Int = 0) -> Cloth {
  Cloth { owner_id, number: 1, order_id: "rose", dye: Dye { red } }
}

// The sample, after Ann's cloth has drawn this much red from the vat.
fn after_dip(red: Int) -> State {
  var db = sample_state()
  dip(edit db, red)
  db
}

// Leaves Ann's cloth with this much of the red, and the vat with the rest.
fn dip(edit db: State, red: Int) {
  vat = db.vats.get(madder_key) else panic("the sample has it")
  db.vats.put(madder_key, vat.with_bath(Dye { red: 50 - red }, "ann"))
  db.cloths.put(cloth_key, cloth_of("ann", red))
}

fn take_cloths(edit db: State, count: Int) {
  for number in 1..=count { db.cloths.put(("w", "{number}"), cloth_of("bo")) }
}

fn set_stage(edit db: State, stage: Stage) {
  _ = db.cloths.update(cloth_key, cloth => { cloth.stage = stage })
}

fn hand_in(edit db: State, told: Event) {
  set_stage(edit db, :accepted)
  write_entry(edit db, "ann", told)
}

fn set_removed(edit db: State, user_id: Str, is_removed: Bool) {
  _ = db.apprentices.update(("w", user_id), record => { record.is_removed = is_removed })
}

// The sample, with a cloth of Ann's that matches its order.
fn with_ann(is_removed: Bool) -> State {
  var db = after_dip(20)
  set_removed(edit db, "ann", is_removed)
  db
}

// The rules run at the epoch, and this is so many seconds before that.
fn ago(seconds: Int) -> Moment { Moment.from_seconds(-seconds) }

fn set_queue(edit db: State, people: List<Text>, age: Int) {
  db.queues.put(madder_key, Queue { people, began_at: ago(age) })
}

// The sample with turns of 30 seconds, and Cy and Di too. Ann, Bo and Cy began to queue `age`
// seconds ago.
fn with_turns(age: Int = 10) -> State {
  var db = sample_state()
  db.workshops.put("w", Workshop { ..workshop_of("fay"), turn_seconds: 30 })
  for id in ["cy", "di"] { db.apprentices.put(("w", id), Apprentice {}) }
  set_queue(edit db, ["ann", "bo", "cy"], age)
  db
}

fn reserve_rose(edit db: State, user_id: Str) {
  db.reservations.put(("w", user_id), Reservation { cloth_id: "cloth", order_id: "rose" })
}

// It's Ann's turn, and she has a cloth that matches Rose, which wants just one.
fn with_cloth(is_reserved: Bool) -> State {
  var db = with_turns()
  dip(edit db, 20)
  if is_reserved { reserve_rose(edit db, "ann") }
  db
}

fn set_wanted(edit db: State, wanted: Int) {
  _ = db.orders.update(rose_key, order => { order.wanted = wanted })
}

const kermes_key: (Text, Text) = ("w", "kermes")
const far_key: (Text, Text) = ("x", "kermes")

// The sample, with another vat of 50 red, and a third in the workshop "x" that Ann has also joined.
fn with_more_vats() -> State {
  var db = sample_state()
  db.workshops.put("x", workshop_of("fay"))
  db.apprentices.put(("x", "ann"), Apprentice {})
  for key in [kermes_key, far_key] { db.vats.put(key, Vat { ..madder, name: "Kermes" }) }
  db
}

fn add_red(edit db: State, key: (Text, Text), red: Int, user_id: Str = "ann") {
  vat = db.vats.get(key) else panic("the sample has it")
  db.vats.put(key, vat.with_bath(Dye { red: vat.bath.red + red }, user_id))
}

type Deed = top_up | dip | replacement

// Makes a fair change to the sample's vat, with no entry, and returns the one that it should have.
fn Deed.make(self, edit db: State) -> VatChange {
  match self {
    :top_up => {
      add_red(edit db, madder_key, 10)
      db.apprentices.put(("w", "ann"), Apprentice { poured: Dye { red: 60 } })
      :poured(Dye { red: 10 })
    }
    :dip => {
      dip(edit db, 25)
      :dipped(10, Dye { red: 25 })
    }
    :replacement => {
      count_stock(edit db, 60, 50)
      :replaced(Dye { red: 50 })
    }
  }
}

fn Deed.doer(self) -> Str {
  if self == :replacement { "fay" } else { "ann" }
}

// ## Names

test "only a foreman can set someone else's name" {
  expect broken_by(each("ann", "fay"), db => db.names.put("ann", "Ann")) == ""
  expect broken_by("bo", db => db.names.put("ann", "Ann")).contains("someone else's name")
}

// The sample, with two people who were both called Sam before names were compared.
fn with_two_sams() -> State {
  var db = sample_state()
  for id in ["ann", "bo"] { db.names.put(id, "Sam") }
  db.names.put("di", "Di")
  db
}

test "nobody is given a name that's taken, or that can't be seen" {
  (user, id) = each(("cy", "cy"), ("fay", "fay"), ("admin", "cy"), ("fay", "di"))
  expect broken_by(user, with_two_sams(), db => db.names.put(id, "Sam L")) == ""
  expect broken_by(user, with_two_sams(), db => db.names.put(id, each(" s AM", "\u{3164}")))
    .contains("name that's taken")
}

test "two people aren't given one new name at once" {
  expect broken_by("fay", db => {
    for id in ["cy", "di"] { db.names.put(id, "Kit") }
  }).contains("name that's taken")
}

test "a shared name can be kept, and only a new admin's own may be taken" {
  expect broken_by("fay", with_two_sams(), db => db.names.put("bo", "SAM")) == ""
  var before = with_two_sams()
  expect broken_by("admin", before, db => db.names.put("admin", "Sam")) == ""
  before.names.put("admin", "Admin")
  expect broken_by("admin", before, db => db.names.put("admin", "Sam")).contains("that's taken")
}

// ## Workshops

test "nothing changes in a closed workshop" {
  var closed = after_dip(10)
  closed.workshops.put("w", Workshop { ..workshop_of("fay"), is_closed: true })
  refusals = [
    broken_by("fay", closed, db => db.workshops.put("w", workshop_of("fay"))),
    broken_by("fay", closed, db => db.vats.put(("w", "new"), Vat { ..madder, bath: Dye {} })),
    broken_by("fay", closed, db => db.orders.put(("w", "new"), rose)),
    broken_by("cy", closed, db => db.apprentices.put(("w", "cy"), Apprentice {})),
    broken_by("ann", closed, db => set_stage(edit db, :scrapped)),
  ]

  expect refusals.all(refusal => refusal.contains("closed workshop"))
}

test "nothing is saved in a workshop that was never opened" {
  expect broken_by("cy", db => db.apprentices.put(("gone", "cy"), Apprentice {}))
    .contains("closed workshop")
}

test "someone who has been removed changes nothing there, and doesn't let themselves back" {
  out = with_ann(true)
  refusals = [
    broken_by("ann", out, db => set_removed(edit db, "ann", false)),
    broken_by("ann", out, db => set_stage(edit db, :scrapped)),
    broken_by("ann", out, db => add_red(edit db, madder_key, 0)),
    broken_by("ann", out, db => db.orders.put(("w", "new"), rose)),
    broken_by("ann", out, db => db.workshops.put("w", workshop_of("ann"))),
    broken_by("ann", out, db => write_entry(edit db, "ann", madder.event(:set_up))),
  ]

  expect refusals.all(refusal => refusal.contains("who has been removed"))

  var elsewhere = with_ann(true)
  elsewhere.workshops.put("x", workshop_of("fay"))
  expect broken_by("ann", elsewhere, db => db.apprentices.put(("x", "ann"), Apprentice {})) == ""
}

test "nobody queues or reserves without turns, once removed, or in a closed workshop" {
  (is_queuing, obstacle) = (each(true, false), each("no turns", "been removed", "closed workshop"))
  var before = with_turns(90)
  _ = before.workshops.update("w", workshop => {
    workshop.is_closed = obstacle == "closed workshop"
    if obstacle == "no turns" { workshop.turn_seconds = none }
  })

  set_removed(edit before, "ann", obstacle == "been removed")
  broken = broken_by("ann", before, db => {
    if is_queuing { set_queue(edit db, ["ann"], 0) } else { reserve_rose(edit db, "ann") }
  })

  own_rule = if is_queuing { "a queue only changes" } else { "an order has room" }
  expect broken.contains(if obstacle == "no turns" { own_rule } else { obstacle })
}

test "only a foreman opens a workshop, and in their own name" {
  expect broken_by("gus", db => db.workshops.put("new", workshop_of("gus"))) == ""
  (user, named) = each(("ann", "ann"), ("gus", "fay"))
  expect broken_by(user, db => db.workshops.put("new", workshop_of(named))).contains("opens")
}

test "only its foreman runs a workshop" {
  (runner, user) = (each("fay", "admin"), each("gus", "ann"))
  expect broken_by(runner, db => set_up_woad(edit db, runner)) == ""
  expect broken_by(user, db => set_up_woad(edit db, user)).contains("runs a workshop")
  expect broken_by("gus", db => db.workshops.put("w", workshop_of("gus"))).contains("runs a")
}

test "someone who hasn't joined can't touch a vat" {
  expect broken_by("cy", db => set_bath(edit db, madder.bath)).contains("runs a workshop")
}

test "an admin who has joined a workshop doesn't run it" {
  var joined = sample_state()
  joined.apprentices.put(("w", "admin"), Apprentice {})
  expect broken_by("admin", joined, db => db.orders.put(("w", "new"), rose)).contains("runs a")
}

test "only whoever runs an open workshop changes how many cloths its orders want" {
  expect broken_by(each("fay", "admin"), db => set_wanted(edit db, 2)) == ""
  expect broken_by(each("gus", "ann"), db => set_wanted(edit db, 2)).contains("runs a workshop")
  var closed = sample_state()
  closed.workshops.put("w", Workshop { ..workshop_of("fay"), is_closed: true })
  expect broken_by("fay", closed, db => set_wanted(edit db, 2)).contains("closed workshop")
}

test "not even an admin takes over a workshop" {
  expect broken_by("admin", db => db.workshops.put("w", workshop_of("admin")))
    .contains("keeps its foreman")
}

test "nobody changes whether turns are taken, or their length" {
  changed = Workshop { ..workshop_of("fay"), turn_seconds: each(none, some(31)) }
  expect broken_by("fay", with_turns(), db => db.workshops.put("w", changed)).contains("its turns")
}

// The sample, after Fay has put in and drained these amounts of red.
fn after_draining(stocked: Int, drained: Int) -> State {
  var db = sample_state()
  count_stock(edit db, stocked, drained)
  db
}

test "what was stocked or drained stays counted, even if the ledger would still balance" {
  (stocked, drained) = each((29, 10), (30, 9), (20, 0))
  expect broken_by("fay", after_draining(30, 10), db => count_stock(edit db, stocked, drained))
    .contains("stays counted")
}

test "a workshop has room for 6 vats, 40 orders and 60 apprentices" {
  // This leaves one place of each kind, or none.
  is_full = each(false, true)
  extra = if is_full { 1 } else { 0 }
  var crowded = sample_state()
  for number in 2..6 + extra { crowded.vats.put(("w", "{number}"), madder) }
  for number in 2..40 + extra { crowded.orders.put(("w", "{number}"), rose) }
  for number in 3..60 + extra { crowded.apprentices.put(("w", "{number}"), Apprentice {}) }
  refusals = [
    broken_by("fay", crowded, db => set_up_woad(edit db, "fay")),
    broken_by("fay", crowded, db => db.orders.put(("w", "new"), rose)),
    broken_by("cy", crowded, db => db.apprentices.put(("w", "cy"), Apprentice {})),
  ]

  expect refusals.all(it => if is_full { it.contains("only so many") } else { it == "" })
}

test "someone who has been removed has no place, and needs one to come back" {
  var crowded = with_ann(true)
  for number in 2..60 { crowded.apprentices.put(("w", "{number}"), Apprentice {}) }
  expect broken_by("cy", crowded, db => db.apprentices.put(("w", "cy"), Apprentice {})) == ""
  expect broken_by("fay", crowded, db => set_removed(edit db, "ann", false)) == ""
  crowded.apprentices.put(("w", "cy"), Apprentice {})
  expect broken_by("fay", crowded, db => set_removed(edit db, "ann", false)).contains("so many")
}

// ## Orders

test "an order's terms never change" {
  expect broken_by("fay", db => db.orders.put(rose_key, Order { ..rose, is_withdrawn: true })) == ""
  expect broken_by("gus", db => db.orders.put(("w", "new"), rose)).contains("runs a workshop")
  expect broken_by("fay", db => db.orders.remove(rose_key)).contains("terms never change")
  changed =
    each(Order { ..rose, pay: 1 }, Order { ..rose, shade: Shade { ..rose.shade, tolerance: 0 } })
  expect broken_by("fay", db => db.orders.put(rose_key, changed)).contains("terms never change")
}

test "no other term changes with the total, and a withdrawn order stays as it is" {
  raised = Order { ..rose, wanted: 2 }
  changed = each(
    Order { ..raised, name: "Pink" },
    Order { ..raised, shade: Shade { ..rose.shade, target: Dye { red: 21 } } },
    Order { ..raised, shade: Shade { ..rose.shade, tolerance: 4 } },
    Order { ..raised, pay: 6 },
  )

  expect broken_by("fay", db => db.orders.put(rose_key, changed)).contains("terms never change")

  var withdrawn = sample_state()
  withdrawn.orders.put(rose_key, Order { ..rose, is_withdrawn: true })
  expect broken_by("fay", withdrawn, db => set_wanted(edit db, 2)).contains("terms never change")
  expect broken_by("fay", withdrawn, db => db.orders.put(rose_key, rose))
    .contains("terms never change")
}

test "no order pays for undyed cloth" {
  ecru = Order { ..rose, shade: Shade { target: Dye { red: 3 }, tolerance: 3 } }
  expect broken_by("fay", db => db.orders.put(("w", "new"), ecru)).contains("undyed cloth")
}

test "an order isn't lowered below its accepted and reserved cloths" {
  takes_turns = each(true, false)
  var before = if takes_turns { with_cloth(true) } else { after_dip(20) }
  if not takes_turns { set_stage(edit before, :accepted) }
  before.cloths.put(("w", "first"), Cloth { ..cloth_of("bo", 20), stage: :accepted })
  set_wanted(edit before, 3)
  expect broken_by("fay", before, db => set_wanted(edit db, 2)) == ""
  expect broken_by("fay", before, db => set_wanted(edit db, 1)).contains("isn't lowered below")
}

test "changing how many an order wants changes no dye, coins or reservation" {
  extra = each("drained", "bath", "poured", "cloth", "reservation")
  expect broken_by("fay", with_cloth(true), db => {
    set_wanted(edit db, 2)
    match extra {
      "drained" => _ = db.workshops.update("w", workshop => { workshop.drained = Dye { red: 1 } })
      "bath" => set_bath(edit db, Dye {})
      "poured" => db.apprentices.put(("w", "ann"), Apprentice {})
      "cloth" => set_stage(edit db, :accepted)
      else => db.reservations.remove(("w", "ann"))
    }
  }).contains("changes no dye, coins")
}

// ## Apprentices

test "only I spend my allowance, and I don't get it back" {
  expect broken_by(each("ann", "fay"), db => set_poured(edit db, "bo", 10)).contains("only I spend")
  expect broken_by("ann", db => set_poured(edit db, "ann", 49)).contains("only I spend")
  expect broken_by("cy", db => db.apprentices.put(("w", "cy"), Apprentice {})) == ""
  expect broken_by("fay", db => db.apprentices.put(("w", "fay"), Apprentice {})).contains("only I")
}

test "nobody uses more than their allowance" {
  expect broken_by("bo", db => set_poured(edit db, "bo", 120)) == ""
  expect broken_by("bo", db => set_poured(edit db, "bo", 121)).contains("more than their allowance")
  lowered = Workshop { ..workshop_of("fay"), allowance: Allowance { dye: 10 } }
  expect broken_by("fay", db => db.workshops.put("w", lowered))
    .contains("more than their allowance")
}

test "nobody takes more cloth than their allowance" {
  expect broken_by("bo", db => take_cloths(edit db, 6)) == ""
  expect broken_by("bo", db => take_cloths(edit db, 7)).contains("more than their allowance")
}

test "whoever opened a workshop never joins it, but plays on if they already have" {
  var demoted = sample_state()
  demoted.workshops.put("w", workshop_of("cy"))
  expect broken_by("cy", demoted, db => db.apprentices.put(("w", "cy"), Apprentice {}))
    .contains("never joins it")

  demoted.apprentices.put(("w", "cy"), Apprentice {})
  expect broken_by("cy", demoted, db => set_poured(edit db, "cy", 10)) == ""
}

test "only whoever runs a workshop removes someone or lets them back" {
  is_removed = each(true, false)
  before = with_ann(not is_removed)
  expect broken_by(each("fay", "admin"), before, db => set_removed(edit db, "ann", is_removed))
    == ""
  expect broken_by("ann", with_ann(false), db => set_removed(edit db, "ann", true))
    .contains("removes someone")
  expect broken_by(each("bo", "gus"), before, db => set_removed(edit db, "ann", is_removed))
    .contains("removes someone")
}

test "removing someone or letting them back moves no dye, and gives nobody more allowance" {
  is_removed = each(true, false)
  before = with_ann(not is_removed)
  raised = Workshop { ..workshop_of("fay"), allowance: Allowance { dye: 121 } }
  (extra, refusal) = each(
    ("raise", "changes no allowance"),
    ("new vat", "changes no allowance"),
    ("cloth", "changes no allowance"),
    ("refund", "only I spend"),
  )

  expect broken_by("fay", before, db => {
    match extra {
      "raise" => db.workshops.put("w", raised)
      "new vat" => set_up_woad(edit db, "fay")
      "cloth" => db.cloths.remove(cloth_key)
      else => db.apprentices.put(("w", "ann"), Apprentice {})
    }

    set_removed(edit db, "ann", is_removed)
  }).contains(refusal)
}

// ## Cloths

test "only its owner touches a cloth" {
  expect broken_by("ann", after_dip(10), db => {
    dip(edit db, 30)
    log_change(edit db, :dipped(10, Dye { red: 20 }))
  }) == ""

  expect broken_by(each("bo", "fay"), after_dip(10), db => dip(edit db, 15)).contains("its owner")
  stolen = cloth_of("bo", 10)
  expect broken_by("bo", after_dip(10), db => db.cloths.put(cloth_key, stolen))
    .contains("its owner")
  expect broken_by("cy", db => db.cloths.put(cloth_key, cloth_of("cy"))).contains("its owner")
}

test "a cloth never gets lighter, even if the dye goes back into the vat" {
  expect broken_by("ann", after_dip(10), db => dip(edit db, 9)).contains("never gets lighter")
}

test "a cloth that's handed in or scrapped stays as it is" {
  var finished = after_dip(20)
  set_stage(edit finished, each(:accepted, :scrapped))
  expect broken_by("ann", finished, db => set_stage(edit db, :in_hand)).contains("stays as it is")
}

test "a cloth is only accepted if it matches" {
  red = each(17, 23)
  expect broken_by(
    "ann",
    after_dip(red),
    db => hand_in(edit db, :handed_in("Rose", Dye { red }, 5)),
  ) == ""
  off_shade = after_dip(each(16, 24))
  expect broken_by("ann", off_shade, db => set_stage(edit db, :accepted)).contains("only accepted")
}

test "a cloth isn't accepted for an order that's filled or withdrawn" {
  var unwanted = after_dip(20)
  if each(true, false) {
    unwanted.cloths.put(("w", "first"), Cloth { ..cloth_of("bo", 20), stage: :accepted })
  } else {
    unwanted.orders.put(rose_key, Order { ..rose, is_withdrawn: true })
  }

  expect broken_by("ann", unwanted, db => set_stage(edit db, :accepted)).contains("only accepted")
}

// ## Vats, and where their dye goes

test "a vat's revision goes up whenever it changes" {
  quietly = Vat { ..madder, bath: Dye {} }
  expect broken_by("ann", db => db.vats.put(madder_key, quietly)).contains("revision goes up")
  next = Vat { ..madder, revision: 2 }
  altered =
    each(Vat { ..next, revision: 3 }, Vat { ..next, name: "Rust" }, Vat { ..next, heat: :cool })
  expect broken_by("ann", db => db.vats.put(madder_key, altered)).contains("revision goes up")
  expect broken_by("fay", db => db.vats.put(("w", "new"), next)).contains("revision goes up")
}

test "a vat names whoever changed it last" {
  expect broken_by("ann", db => {
    change = Deed.top_up.make(edit db)
    log_change(edit db, change)
    _ = db.vats.update(madder_key, vat => { vat.changed_by = "bo" })
  }).contains("changed it last")
}

// Whether the edit passes the rule about totals, even if an earlier rule would have stopped it.
fn conserves_dye(make_edit: fn(edit State)) -> Bool {
  before = sample_state()
  var after = copy before
  make_edit(edit after)
  rules.dye_is_conserved(before, after)
}

test "a cloth gets no dye from nowhere" {
  expect broken_by("ann", db => db.cloths.put(cloth_key, cloth_of("ann", 1)))
    .contains("its vat loses")
  expect not conserves_dye(db => db.cloths.put(cloth_key, cloth_of("ann", 1)))
}

test "a bath doesn't change by itself" {
  bath =
    each(Dye { red: 49 }, Dye { red: 50, yellow: 1 }, Dye { red: 50, blue: 1 }, Dye { blue: 50 })
  expect broken_by("fay", db => set_bath(edit db, bath)).contains("one top-up, dip or")
  expect not conserves_dye(db => set_bath(edit db, bath))
}

// From here on, each edit in this group keeps the total over the whole server.
test "an allowance doesn't go straight into a cloth" {
  expect broken_by("ann", db => {
    db.apprentices.put(("w", "ann"), Apprentice { poured: Dye { red: 60 } })
    db.cloths.put(cloth_key, cloth_of("ann", 10))
    if each(false, true) { add_red(edit db, madder_key, 0) }
  }).contains("its vat loses")
}

// Has Ann's cloth gain 10 red, which these vats give equal parts of.
fn draw_from(edit db: State, keys: [(Text, Text)]) {
  db.cloths.put(cloth_key, cloth_of("ann", 10))
  for key in keys { add_red(edit db, key, -10 / keys.size) }
}

test "a cloth doesn't draw from another workshop's vat, or from two vats at once" {
  expect broken_by("ann", with_more_vats(), db => draw_from(edit db, [far_key]))
    .contains("its vat loses")
  expect broken_by("ann", with_more_vats(), db => draw_from(edit db, [madder_key, kermes_key]))
    .contains("its vat loses")
}

test "two cloths don't count the same loss" {
  expect broken_by("ann", db => {
    dip(edit db, 10)
    db.cloths.put(("w", "second"), cloth_of("ann", 10))
    db.apprentices.put(("w", "ann"), Apprentice { poured: Dye { red: 60 } })
  }).contains("its vat loses")
}

test "dye doesn't move between vats, in one workshop or across two" {
  (user, other_key) = (each("ann", "fay"), each(kermes_key, far_key))
  expect broken_by(user, with_more_vats(), db => {
    add_red(edit db, madder_key, -10, user)
    add_red(edit db, other_key, 10, user)
  }).contains("one top-up, dip or")
}

test "one workshop's allowance isn't poured into another's vat" {
  expect broken_by("ann", with_more_vats(), db => {
    db.apprentices.put(("w", "ann"), Apprentice { poured: Dye { red: 60 } })
    add_red(edit db, far_key, 10)
  }).contains("one top-up, dip or")
}

test "a foreman replaces a whole bath, and doesn't skim it or add to it" {
  expect broken_by("fay", db => {
    count_stock(edit db, 30, 50)
    log_change(edit db, :replaced(madder.bath))
  }) == ""

  (stocked, drained) = each((0, 10), (10, 0), (30, 40))
  expect broken_by("fay", db => count_stock(edit db, stocked, drained))
    .contains("one top-up, dip or")
}

test "dye that was never in a vat isn't counted as stocked and drained" {
  padded = Workshop { ..workshop_of("fay"), stocked: Dye { red: 9 }, drained: Dye { red: 9 } }
  expect broken_by("fay", db => db.workshops.put(each("w", "new"), padded))
    .contains("counts as drained")
}

// ## The logbook

test "the logbook is only added to, each in their own name" {
  entry = Entry { at: Moment.epoch(), person_id: "ann", event: madder.event(:set_up) }
  expect broken_by("fay", db => set_up_woad(edit db, "fay")) == ""
  expect broken_by("bo", db => db.logbook.put(("w", "1"), entry)).contains("logbook")

  var written = sample_state()
  written.logbook.put(("w", "1"), entry)
  rewritten = Entry { ..entry, event: madder.event(:poured(Dye {})) }
  expect broken_by("ann", written, db => db.logbook.put(("w", "1"), rewritten)).contains("logbook")
  expect broken_by("admin", written, db => db.logbook.remove(("w", "1"))).contains("logbook")
}

test "each change to a bath has one entry" {
  deed = each(Deed.top_up, :dip, :replacement)
  (entries, refusal) = each((0, "has its entry"), (1, ""), (2, "logged twice"))
  broken = broken_by(deed.doer(), db => {
    change = deed.make(edit db)
    for _ in 0..entries { log_change(edit db, change) }
  })

  expect broken.contains(refusal) and broken.is_empty() == refusal.is_empty()
}

test "a new vat and a cloth that's handed in each have an entry" {
  empty = Vat { ..madder, bath: Dye {} }
  expect broken_by("fay", db => db.vats.put(("w", "new"), empty)).contains("has its entry")
  expect broken_by("ann", after_dip(20), db => set_stage(edit db, :accepted))
    .contains("has its entry")
}

test "an entry doesn't give the wrong deed or amount" {
  (deed, told) = each(
    (Deed.top_up, VatChange.poured(Dye { red: 9 })),
    (Deed.top_up, VatChange.replaced(Dye { red: 50 })),
    (Deed.top_up, VatChange.set_up),
    (Deed.dip, VatChange.dipped(10, Dye { red: 24 })),
    (Deed.dip, VatChange.dipped(11, Dye { red: 26 })),
    (Deed.replacement, VatChange.replaced(Dye { red: 60 })),
    (Deed.replacement, VatChange.poured(Dye { red: 10 })),
  )

  expect broken_by(deed.doer(), db => {
    _ = deed.make(edit db)
    log_change(edit db, told)
  }).contains("has its entry")
}

test "an entry has the vat as it was left, and is in that workshop's logbook at that time" {
  left = Vat { ..madder, bath: Dye { red: 60 } }
  (id, at, vat, refusal) = each(
    ("w", Moment.epoch(), madder, "has its entry"),
    ("w", Moment.epoch(), Vat { ..left, name: "Kermes" }, "has its entry"),
    ("w", Moment.epoch(), Vat { ..left, heat: :cool }, "has its entry"),
    ("x", Moment.epoch(), left, "has its entry"),
    ("w", Moment.epoch() + 1s, left, "at that time"),
  )

  expect broken_by("ann", with_more_vats(), db => {
    event = vat.event(Deed.top_up.make(edit db))
    db.logbook.put((id, "1"), Entry { at, person_id: "ann", event })
  }).contains(refusal)
}

test "a cloth's entry has its own order, dye and pay" {
  (order, red, pay) = each(("Moss", 20, 5), ("Rose", 21, 5), ("Rose", 20, 6))
  expect broken_by(
    "ann",
    after_dip(20),
    db => hand_in(edit db, :handed_in(order, Dye { red }, pay)),
  ).contains("has its entry")
}

test "no entry is made up" {
  event = each(madder.event(:set_up), Event.handed_in("Rose", Dye { red: 20 }, 5))
  expect broken_by("ann", after_dip(20), db => write_entry(edit db, "ann", event))
    .contains("something that happened")
}

test "a dip draws the share for the minutes that its entry gives" {
  expect broken_by("ann", db => {
    dip(edit db, 25)
    log_change(edit db, :dipped(each(0, 9, 11, 61), Dye { red: 25 }))
  }).contains("draws its share")
}

// ## Turns

test "no apprentice changes a vat out of turn" {
  expect broken_by("bo", with_turns(each(30, 59)), db => set_poured(edit db, "bo", 10)) == ""
  expect broken_by("bo", with_turns(each(29, 60, 90)), db => set_poured(edit db, "bo", 10))
    .contains("out of turn")
}

test "I join a queue at the back, or leave it" {
  expect broken_by("di", with_turns(), db => set_queue(edit db, ["ann", "bo", "cy", "di"], 10))
    == ""
  expect broken_by("bo", with_turns(), db => set_queue(edit db, ["ann", "cy"], 10)) == ""
  expect broken_by("ann", with_turns(), db => set_queue(edit db, ["bo", "cy"], 0)) == ""
  expect broken_by("ann", with_turns(35), db => set_queue(edit db, ["bo", "cy", "ann"], 5)) == ""
}

test "nobody jumps a queue, pushes another out, or shortens or lengthens a turn" {
  edits: List<(Text, List<Text>, Int)> = [
    ("di", ["ann", "di", "bo", "cy"], 10),
    ("di", ["ann", "bo", "cy", "di"], 11),
    ("cy", ["ann", "cy", "bo"], 10),
    ("cy", ["ann", "cy"], 10),
    ("cy", ["ann", "bo", "cy", "di"], 10),
    ("bo", ["ann", "bo", "cy"], 30),
    ("bo", ["ann", "cy"], 0),
    ("ann", ["ann", "bo", "cy", "ann"], 10),
    ("ann", ["ann", "bo", "cy"], 0),
    ("ann", ["bo", "cy"], 10),
    ("gus", ["ann", "bo", "cy", "gus"], 10),
    ("fay", ["ann", "cy"], 10),
  ]

  (user, people, age) = edits[each(0..12)]
  expect broken_by(user, with_turns(), db => set_queue(edit db, people, age))
    .contains("a queue only changes")
}

test "a removal takes just that person out of the queue" {
  is_fair = each(true, false)
  broken = broken_by("fay", with_turns(), db => {
    set_removed(edit db, "bo", true)
    set_queue(edit db, if is_fair { ["ann", "cy"] } else { ["ann"] }, 10)
  })

  expect if is_fair { broken == "" } else { broken.contains("a queue only changes") }
}

// ## Reservations

test "only I change my reservation, unless I'm removed" {
  expect broken_by("ann", with_cloth(true), db => db.reservations.remove(("w", "ann"))) == ""
  expect broken_by(each("bo", "fay"), with_cloth(true), db => db.reservations.remove(("w", "ann")))
    .contains("only I change my reservation")
  expect broken_by("fay", with_cloth(true), db => {
    set_removed(edit db, "ann", true)
    db.reservations.remove(("w", "ann"))
  }) == ""
}

test "a reservation is only made where an order has room" {
  expect broken_by("ann", with_cloth(false), db => reserve_rose(edit db, "ann")) == ""
  var filled = with_cloth(false)
  set_stage(edit filled, :accepted)
  expect broken_by("bo", each(with_cloth(true), copy filled), db => reserve_rose(edit db, "bo"))
    .contains("an order has room")
}

test "where turns are taken, only a reserved cloth is dipped or handed in" {
  (is_reserved, is_dip) = (each(true, false), each(true, false))
  broken = broken_by("ann", with_cloth(is_reserved), db => {
    if is_dip {
      dip(edit db, 22)
      log_change(edit db, :dipped(1, Dye { red: 2 }))
    } else {
      hand_in(edit db, :handed_in("Rose", Dye { red: 20 }, 5))
    }
  })

  expect if is_reserved { broken == "" } else { broken.contains("only a reserved cloth") }
}

test "where turns are taken, I have one cloth in hand at most" {
  expect broken_by("bo", with_turns(), db => take_cloths(edit db, 1)) == ""
  expect broken_by("bo", with_turns(), db => take_cloths(edit db, 2)).contains("one cloth in hand")
}

// ## Invariants

test "no dye is lost or made" {
  expect broken_by("bo", db => set_poured(edit db, "bo", 10)) == ""
  unit = each(Dye { red: 1 }, Dye { yellow: 1 }, Dye { blue: 1 })
  expect broken_by("bo", db => db.apprentices.put(("w", "bo"), Apprentice { poured: unit }))
    .contains("no dye is lost")
  expect broken_by("fay", db => db.workshops.put("w", Workshop {
    ..workshop_of("fay"),
    stocked: unit,
  })).contains("no dye is lost")
}

test "a cloth's order is in its workshop" {
  var elsewhere = after_dip(10)
  elsewhere.orders.put(("x", "moss"), rose)
  strayed = Cloth { ..cloth_of("ann", 10), order_id: each("moss", "gone") }
  expect broken_by("ann", elsewhere, db => db.cloths.put(cloth_key, strayed))
    .contains("order is in its")
}
