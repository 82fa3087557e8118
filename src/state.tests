// These tests break each rule on purpose. The mutations never do, so nothing else would notice if a
// rule were weakened or removed.
import ../share/dye { Dye }
import ../share/shade { Shade }

const rose_key: (Text, Text) = ("w", "rose")

const rose = Order {
  name: "Rose",
  shade: Shade { target: Dye { red: 20 }, tolerance: 3 },
  wanted: 1,
  pay: 5,
}

// Fay runs the workshop "w".
fn sample_state() -> State {
  var sample = State {}
  sample.workshops.insert("w", workshop_of("fay"))
  sample.orders.insert(rose_key, rose)
  sample
}

fn workshop_of(foreman_id: Str) -> Workshop {
  Workshop { name: "Monday", foreman_id, opened_at: Moment.epoch() }
}

table role_of(user_id: Str) -> Role {
  "admin"        => :admin
  "fay" or "gus" => :foreman
  else           => :apprentice
}

// Returns the name of the rule that stops `user_id` from making this edit, or "" if none does.
fn broken_by(user_id: Str, before: State = sample_state(), make_edit: fn(edit State)) -> Text {
  var after = copy before
  var tx = saved_state.fake_tx(user_id, Moment.epoch(), role_of(user_id).rank())
  make_edit(edit after)
  saved_state.run_rules(before, after, edit tx)
  Text(tx.broken_rule?.text() else "")
}

test "only a foreman can set someone else's name" {
  expect broken_by(each("ann", "fay"), db => db.names.put("ann", "Ann")) == ""
  expect broken_by("bo", db => db.names.put("ann", "Ann")).contains("someone else's name")
}

test "only a foreman opens a workshop, and in their own name" {
  expect broken_by("gus", db => db.workshops.put("new", workshop_of("gus"))) == ""
  (user, named) = each(("ann", "ann"), ("gus", "fay"))
  expect broken_by(user, db => db.workshops.put("new", workshop_of(named))).contains("opens")
}

test "only its foreman runs a workshop" {
  vat = Vat { name: "Woad", heat: :cool, bath: Dye {}, changed_by: "fay" }
  expect broken_by(each("fay", "admin"), db => db.vats.put(("w", "woad"), vat)) == ""
  user = each("gus", "ann")
  expect broken_by(user, db => db.vats.put(("w", "woad"), vat)).contains("runs a workshop")
  expect broken_by("gus", db => db.workshops.put("w", workshop_of("gus"))).contains("runs a")
}

test "an order's terms never change" {
  expect broken_by("fay", db => db.orders.put(rose_key, Order { ..rose, is_withdrawn: true })) == ""
  expect broken_by("gus", db => db.orders.put(("w", "new"), rose)).contains("runs a workshop")
  expect broken_by("fay", db => db.orders.remove(rose_key)).contains("terms never change")
  changed =
    each(Order { ..rose, pay: 1 }, Order { ..rose, shade: Shade { ..rose.shade, tolerance: 0 } })
  expect broken_by("fay", db => db.orders.put(rose_key, changed)).contains("terms never change")
}
