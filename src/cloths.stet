// An apprentice's cloths, from when they're taken until they're handed in or scrapped.
import calls { Seen }
import server/backend { Tx, User }
import ../share/dye { Dye }
import ../share/shade { Verdict }
import ./access
import ./balance
import ./fair
import ./logbook
import ./names
import ./orders { OrderOfCloth }
import ./promises
import ./reservations
import ./rows { Cloth, Reservation, Stage }
import ./state { State }

pub data ShownCloth {
  key id: Text,
  owner: Text,
  number: Int,
  dye: Dye,
  stage: Stage,
  order: OrderOfCloth,
  verdict: Verdict,
  lacks_reservation: Bool,
}

// What a decision about a cloth rests on. Its owner may have changed it on another device.
pub data ClothAsSeen { id: Text, order_id: Text, dye: Dye }

// Returns the caller's cloth, if they're still working on it and it's as they saw it.
pub fn as_seen_in_hand(db: State, tx: Tx, workshop_id: Str, seen: Seen<ClothAsSeen>) -> Cloth {
  cloth = access.cloth_in_hand(db, tx, workshop_id, seen.value.id)
  current = ClothAsSeen { id: seen.value.id, order_id: cloth.order_id, dye: cloth.dye }
  seen.check_unchanged(
    current,
    message: "That cloth has changed since you saw it. Take another look.",
  )
  cloth
}

fn shown(db: State, workshop_id: Str, id: Str, cloth: Cloth) -> ShownCloth {
  order = orders.find(db, workshop_id, cloth.order_id)
  ShownCloth {
    id,
    owner: names.name_of(db, cloth.owner_id),
    number: cloth.number,
    dye: cloth.dye,
    stage: cloth.stage,
    order: orders.of_cloth(db, workshop_id, cloth.order_id, order),
    verdict: order.shade.judge(cloth.dye),
    lacks_reservation: reservations.is_lacking(db, workshop_id, id, cloth),
  }
}

// Everyone's cloths, newest first.
export query all(user: User, db: State, workshop_id: Text) -> List<ShownCloth> {
  newest_first = access.cloths(db, user, workshop_id).reversed()
  newest_first.map(((id, cloth)) => shown(db, workshop_id, id, cloth))
}

// The cloths that the caller is still working on.
export query mine(user: User, db: State, workshop_id: Text) -> List<ShownCloth> {
  in_hand = access.own_cloths(db, user, workshop_id).filter(((_, it)) => it.stage == :in_hand)
  in_hand.map(((id, cloth)) => shown(db, workshop_id, id, cloth))
}

export query one(user: User, db: State, workshop_id: Text, id: Text) -> ShownCloth {
  shown(db, workshop_id, id, access.own_cloth(db, user, workshop_id, id))
}

// Takes an undyed cloth for an order, and returns its id.
export mutation start(edit db: State, edit tx: Tx, workshop_id: Text, order_id: Text) -> Text {
  claim succeeds == fair.may_take_cloth(old db, old tx, workshop_id, order_id)
  claim if succeeds {
    (old db).cloths.row((workshop_id, result)) is none
      and db.cloths.row((workshop_id, result)) is some(cloth)
      and cloth == Cloth { owner_id: tx.user_id, number: cloth.number, order_id }
      and changes_only(old db, db, (workshop_id, result))
      and reservations.only_makes(old db, db, (workshop_id, tx.user_id), Reservation {
        cloth_id: result,
        order_id,
      })
  }

  (workshop, _) = access.apprentice(db, tx, workshop_id)
  _ = orders.find_wanted(db, workshop_id, order_id)
  taken = db.cloths_taken(workshop_id, tx.user_id)
  if taken >= workshop.allowance.cloths {
    fail calls.invalid("You've used all the cloth in your allowance.")
  }

  if db.takes_turns(workshop_id) and db.cloths_in_hand(workshop_id, tx.user_id) > 0 {
    fail calls.invalid("You already have a cloth in hand. Hand it in or scrap it first.")
  }

  id = tx.new_id()
  cloth = Cloth { owner_id: tx.user_id, number: taken + 1, order_id }
  add(edit db, workshop_id, id, cloth)
  reservations.reserve(edit db, workshop_id, id, cloth)
  id
}

fn add(edit db: State, workshop_id: Str, id: Str, cloth: Cloth) {
  require cloth.dye.is_empty() and cloth.stage == :in_hand
  claim balance.is_kept(old db, db)
  claim if promises.none_is_overbooked(old db) { promises.none_is_overbooked(db) }

  db.cloths.insert((workshop_id, id), cloth)
}

export mutation hand_in(edit db: State, edit tx: Tx, workshop_id: Text, seen: Seen<ClothAsSeen>) {
  claim succeeds == fair.may_hand_in(old db, old tx, workshop_id, seen.value)
  claim if succeeds {
    (old db).cloths.row((workshop_id, seen.value.id)) is some(cloth)
      and db.cloths.row((workshop_id, seen.value.id)) == Cloth { ..cloth, stage: :accepted }
      and changes_only(old db, db, (workshop_id, seen.value.id))
      and reservations.only_sets(old db, db, (workshop_id, tx.user_id), none)
  }

  cloth = as_seen_in_hand(db, tx, workshop_id, seen)
  order = orders.find_wanted(db, workshop_id, cloth.order_id)
  match order.shade.judge(cloth.dye) {
    :matches => {}
    :needs_more => fail calls.invalid("That cloth needs more dye before it matches {order.name}.")
    :too_dark => fail calls.invalid("That cloth is too dark for {order.name}.")
  }

  reservations.check_has_one(db, workshop_id, seen.value.id, cloth)
  reservations.end(edit db, workshop_id, tx.user_id)
  accept(edit db, workshop_id, seen.value.id, cloth)
  logbook.record(edit db, edit tx, workshop_id, :handed_in(order.name, cloth.dye, order.pay))
}

// This is apart from `hand_in` for its claim, which the proof that no order is overbooked needs.
fn accept(edit db: State, workshop_id: Str, id: Str, cloth: Cloth) {
  claim if (old db).cloths.row((workshop_id, id)) == cloth and cloth.stage == :in_hand {
    promises.accepts_one(old db, db, (workshop_id, cloth.order_id))
  }

  db.cloths.put((workshop_id, id), Cloth { ..cloth, stage: :accepted })
}

// A cloth that's too dark for one order may still suit a deeper shade.
export mutation change_order(
  edit db: State,
  edit tx: Tx,
  workshop_id: Text,
  seen: Seen<ClothAsSeen>,
  order_id: Text,
) {
  claim succeeds == fair.may_change_order(old db, old tx, workshop_id, seen.value, order_id)
  claim if succeeds {
    (old db).cloths.row((workshop_id, seen.value.id)) is some(cloth)
      and db.cloths.row((workshop_id, seen.value.id)) == Cloth { ..cloth, order_id }
      and changes_only(old db, db, (workshop_id, seen.value.id))
      and reservations.only_makes(old db, db, (workshop_id, tx.user_id), Reservation {
        cloth_id: seen.value.id,
        order_id,
      })
  }

  cloth = as_seen_in_hand(db, tx, workshop_id, seen)
  _ = orders.find_wanted(db, workshop_id, order_id)
  moved = Cloth { ..cloth, order_id }
  reservations.reserve(edit db, workshop_id, seen.value.id, moved)
  db.cloths.put((workshop_id, seen.value.id), moved)
}

// The cloth is kept, with its dye, so that the dye can still be accounted for.
export mutation scrap(edit db: State, edit tx: Tx, workshop_id: Text, seen: Seen<ClothAsSeen>) {
  claim succeeds == fair.holds(old db, old tx, workshop_id, seen.value)
  claim if succeeds {
    (old db).cloths.row((workshop_id, seen.value.id)) is some(cloth)
      and db.cloths.row((workshop_id, seen.value.id)) == Cloth { ..cloth, stage: :scrapped }
      and changes_only(old db, db, (workshop_id, seen.value.id))
      and reservations.only_sets(old db, db, (workshop_id, tx.user_id), none)
  }

  cloth = as_seen_in_hand(db, tx, workshop_id, seen)
  reservations.end(edit db, workshop_id, tx.user_id)
  db.cloths.put((workshop_id, seen.value.id), Cloth { ..cloth, stage: :scrapped })
}

// Apart from the logbook and the reservations, nothing differs but this cloth.
spec fn changes_only(before: State, after: State, key: (Text, Text)) -> Bool {
  after.cloths.differs_only_at(before.cloths, key) and identical(after, State {
    ..before,
    cloths: after.cloths,
    logbook: after.logbook,
    reservations: after.reservations,
  })
}
