// What it means for a workshop's ledger to balance. Only claims use this, so it can be slow.
import server/store
import ../share/dye { Color }
import ./rows { Apprentice, ApprenticeIndexes, Cloth, ClothIndexes, Vat }
import ./state { State }

pub type Apprentices = store.Table<(Text, Text), Apprentice, store.InMemory, ApprenticeIndexes>
pub type Vats = store.Table<(Text, Text), Vat>
pub type Cloths = store.Table<(Text, Text), Cloth, store.InMemory, ClothIndexes>

// How much of a color was put into a workshop, and isn't in its vats, in its cloth or drained.
pub spec fn unaccounted(db: State, id: Str, color: Color) -> Int {
  stocked = db.workshops.row(id)?.stocked.units(color) else 0
  drained = db.workshops.row(id)?.drained.units(color) else 0
  stocked
    + poured(db.apprentices, id, color)
    - in_vats(db.vats, id, color)
    - in_cloth(db.cloths, id, color)
    - drained
}

pub spec fn poured(apprentices: Apprentices, id: Str, color: Color) -> Int {
  apprentices.entries().sum(((key, it)) => if key.0 == id { it.poured.units(color) } else { 0 })
}

pub spec fn in_vats(vats: Vats, id: Str, color: Color) -> Int {
  vats.entries().sum(((key, it)) => if key.0 == id { it.bath.units(color) } else { 0 })
}

pub spec fn in_cloth(cloths: Cloths, id: Str, color: Color) -> Int {
  cloths.entries().sum(((key, it)) => if key.0 == id { it.dye.units(color) } else { 0 })
}

// No workshop has lost or gained any dye, so each ledger that balanced before still does.
pub spec fn is_kept(before: State, after: State) -> Bool {
  every id: Text {
    every color: Color {
      unaccounted(after, id, color) == unaccounted(before, id, color)
    }
  }
}

pub proof fn a_new_server_balances(id: Text, color: Color) {
  claim unaccounted(State {}, id, color) == 0
}
