// What a reservation promises its holder. Only claims use this, so it can be slow.
import server/backend { Tx }
import server/store
import ./balance { Cloths }
import ./cloths { ClothAsSeen }
import ./fair
import ./rows { Reservation, ReservationIndexes }
import ./state { State }

pub type Reservations = store.Table<(Text, Text), Reservation, store.InMemory, ReservationIndexes>

pub spec fn are_kept(db: State) -> Bool { none_is_overbooked(db) and each_has_its_cloth(db) }

// No order has more cloths accepted and reserved than it wants. That covers a workshop or an order
// that isn't there yet, so that each begins with none.
pub spec fn none_is_overbooked(db: State) -> Bool {
  every workshop_id: Text {
    every order_id: Text {
      wanted = db.orders.row((workshop_id, order_id))?.wanted else 0
      (db.workshops.row(workshop_id) is some(workshop) and workshop.turn_seconds is none)
        or accepted(db.cloths, workshop_id, order_id)
            + reserved(db.reservations, workshop_id, order_id)
          <= wanted
    }
  }
}

pub spec fn accepted(cloths: Cloths, workshop_id: Str, order_id: Str) -> Int {
  cloths.entries()
    .sum(
      ((key, it)) => if key.0 == workshop_id and it.order_id == order_id and it.stage == :accepted {
        1
      } else {
        0
      }
    )
}

pub spec fn reserved(reservations: Reservations, workshop_id: Str, order_id: Str) -> Int {
  reservations.entries()
    .sum(((key, it)) => if key.0 == workshop_id and it.order_id == order_id { 1 } else { 0 })
}

// An index is known to count a table's rows as a map, and a sum is easier to follow through edits.
pub proof fn counts_agree<V>(
  rows: SpecMap<(Text, Text), V>,
  listed: [((Text, Text), V)],
  test: fn((Text, Text), V) -> Bool,
) {
  require listed.size == rows.size()
  require every (key, value) in listed { identical(rows.get(key), some(value)) }
  require every j in 0..listed.size {
    every i in 0..j { listed[i].0 != listed[j].0 }
  }

  claim rows.filter(test).size()
    == listed.sum(((key, value)) => if test(key, value) { 1 } else { 0 })
  decreases listed.size

  if listed.size > 0 {
    first = listed[0].0
    counts_agree(rows.without(first), listed[1..], test)
    prove rows.filter(test).without(first).size() == rows.without(first).filter(test).size()
  }
}

pub spec fn accepts_none(before: State, after: State) -> Bool {
  every workshop_id: Text {
    every order_id: Text {
      accepted(after.cloths, workshop_id, order_id)
        == accepted(before.cloths, workshop_id, order_id)
    }
  }
}

pub spec fn accepts_one(before: State, after: State, order_key: (Text, Text)) -> Bool {
  every workshop_id: Text {
    every order_id: Text {
      accepted(after.cloths, workshop_id, order_id)
        == accepted(before.cloths, workshop_id, order_id)
          + (if workshop_id == order_key.0 and order_id == order_key.1 { 1 } else { 0 })
    }
  }
}

// Each order's count has followed the change to this one person's reservation.
pub spec fn recounts(before: State, after: State, key: (Text, Text)) -> Bool {
  every workshop_id: Text {
    every order_id: Text {
      had = workshop_id == key.0 and before.reservations.row(key)?.order_id == order_id
      has = workshop_id == key.0 and after.reservations.row(key)?.order_id == order_id
      reserved(after.reservations, workshop_id, order_id)
        == reserved(before.reservations, workshop_id, order_id)
          - (if had { 1 } else { 0 })
          + (if has { 1 } else { 0 })
    }
  }
}

// Each reservation is held by someone who is playing, for a cloth that they have in hand.
spec fn each_has_its_cloth(db: State) -> Bool {
  every key: (Text, Text) {
    if db.reservations.row(key) is some(held) {
      db.takes_turns(key.0)
        and db.apprentices.row(key)?.is_removed == false
        and db.cloths.row((key.0, held.cloth_id)) is some(cloth)
        and cloth.owner_id == key.1
        and cloth.order_id == held.order_id
        and cloth.stage == :in_hand
    }
  }
}

pub proof fn a_new_server_keeps_them() { claim are_kept(State {}) }

// `cloths.hand_in` succeeds just when this is fair. Withdrawing an order ends its reservations.
pub proof fn a_reserved_match_can_be_handed_in(
  db: State,
  tx: Tx,
  workshop_id: Text,
  seen: ClothAsSeen,
) {
  require are_kept(db) and fair.is_open(db, workshop_id)
  require db.reservations.row((workshop_id, tx.user_id)) is some(held)
    and held.cloth_id == seen.id
    and held.order_id == seen.order_id
  require db.cloths.row((workshop_id, seen.id))?.dye == seen.dye
  require db.orders.row((workshop_id, seen.order_id)) is some(order)
    and not order.is_withdrawn
    and order.shade.judge(seen.dye) == :matches
  claim fair.may_hand_in(db, tx, workshop_id, seen)
}
