// Where turns are taken, a cloth is only dyed for an order that's keeping room for it. Elsewhere
// these functions do nothing.
import calls
import ./orders
import ./promises
import ./rows { Cloth, Reservation }
import ./state { State }

// Reserves room in the cloth's order, in place of any that its owner had.
pub fn reserve(edit db: State, workshop_id: Str, cloth_id: Str, cloth: Cloth) {
  claim promises.recounts(old db, db, (workshop_id, cloth.owner_id))
  claim if promises.none_is_overbooked(old db) { promises.none_is_overbooked(db) }

  if not db.takes_turns(workshop_id) { return }
  Cloth { owner_id, order_id, .. } = cloth
  order = orders.find(db, workshop_id, order_id)
  if order.shade.judge(cloth.dye) == :too_dark {
    fail calls.invalid("That cloth is too dark for {order.name}.")
  }

  has_one = db.reservations.get((workshop_id, owner_id))?.order_id == order_id
  taken = db.cloths_accepted(workshop_id, order_id) + db.cloths_reserved(workshop_id, order_id)
  if not has_one and taken >= order.wanted {
    fail calls.invalid("Every cloth that {order.name} wants is accepted or reserved.")
  }

  db.reservations.put((workshop_id, owner_id), Reservation { cloth_id, order_id })
}

pub fn end(edit db: State, workshop_id: Str, person_id: Str) {
  claim promises.recounts(old db, db, (workshop_id, person_id))

  db.reservations.remove((workshop_id, person_id))
}

// Whether the cloth needs a reservation, and has none.
pub fn is_lacking(db: State, workshop_id: Str, cloth_id: Str, cloth: Cloth) -> Bool {
  if cloth.stage != :in_hand { return false }
  workshop = db.workshops.get(workshop_id) else return false
  if workshop.turn_seconds is none or workshop.is_closed { return false }
  held = db.reservations.get((workshop_id, cloth.owner_id))
  held != Reservation { cloth_id, order_id: cloth.order_id }
    or db.orders.get((workshop_id, cloth.order_id))?.is_withdrawn == true
}

pub fn check_has_one(db: State, workshop_id: Str, cloth_id: Str, cloth: Cloth) {
  if is_lacking(db, workshop_id, cloth_id, cloth) {
    fail calls.invalid("That cloth has no reservation. Move it to an order with room, or scrap it.")
  }
}

// This person is left with just this reservation, or none, and nobody else's has changed.
pub spec fn only_sets(before: State, after: State, key: (Text, Text), held: Reservation?) -> Bool {
  after.reservations.differs_only_at(before.reservations, key)
    and after.reservations.row(key) == held
}

// The same for a new one, which is only made where turns are taken.
pub spec fn only_makes(before: State, after: State, key: (Text, Text), made: Reservation) -> Bool {
  only_sets(
    before,
    after,
    key,
    if before.takes_turns(key.0) { made } else { before.reservations.row(key) },
  )
}
