// What it means for a workshop's ledger to balance. Only claims use this, so it can be slow.
import ../share/dye { Color }
import ./state { State }

// How much of a color was put into a workshop, and isn't in its vats, in its cloth or drained.
pub spec fn unaccounted(db: State, id: Str, color: Color) -> Int {
  stocked = db.workshops.row(id)?.stocked.units(color) else 0
  drained = db.workshops.row(id)?.drained.units(color) else 0
  stocked + poured(db, id, color) - in_vats(db, id, color) - in_cloth(db, id, color) - drained
}

pub spec fn poured(db: State, id: Str, color: Color) -> Int {
  db.apprentices.entries().sum(((key, it)) => if key.0 == id { it.poured.units(color) } else { 0 })
}

pub spec fn in_vats(db: State, id: Str, color: Color) -> Int {
  db.vats.entries().sum(((key, it)) => if key.0 == id { it.bath.units(color) } else { 0 })
}

pub spec fn in_cloth(db: State, id: Str, color: Color) -> Int {
  db.cloths.entries().sum(((key, it)) => if key.0 == id { it.dye.units(color) } else { 0 })
}

// No workshop has lost or gained any dye, so each ledger that balanced before still does.
pub spec fn is_kept(before: State, after: State) -> Bool {
  every id: Text {
    every color: Color {
      unaccounted(after, id, color) == unaccounted(before, id, color)
    }
  }
}

pub proof fn a_new_server_balances(id: Text, color: Color) {
  claim unaccounted(State {}, id, color) == 0
}
