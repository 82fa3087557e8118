// When each move is fair, as NOTES.md and README.md say. Each mutation claims that it's made just
// when it's fair, so one that refused too much wouldn't be proved. Only claims use this. It reads
// the rows itself, so that a mistake in access.stet can't be in both.
import calls { Edit }
import unicode
import server/backend { Tx }
import ../share/dye { Color, Dye }
import ../share/limits { max_apprentices, vat_capacity }
import ./cloths { ClothAsSeen }
import ./roles { Role }
import ./rows { ClothsWanted, Order, Reservation }
import ./state { State }

pub spec fn is_open(db: State, workshop_id: Str) -> Bool {
  db.workshops.row(workshop_id)?.is_closed == false
}

pub spec fn may_play(db: State, tx: Tx, workshop_id: Str) -> Bool {
  is_open(db, workshop_id) and db.apprentices.row((workshop_id, tx.user_id))?.is_removed == false
}

pub spec fn may_run(db: State, tx: Tx, workshop_id: Str) -> Bool {
  is_theirs = db.workshops.row(workshop_id)?.foreman_id == tx.user_id
  is_open(db, workshop_id)
    and db.apprentices.row((workshop_id, tx.user_id)) is none
    and (tx.role >= Role.admin.rank() or (is_theirs and tx.role >= Role.foreman.rank()))
}

pub spec fn may_join(db: State, tx: Tx, workshop_id: Str) -> Bool {
  is_new = db.apprentices.row((workshop_id, tx.user_id)) is none
  is_theirs = db.workshops.row(workshop_id)?.foreman_id == tx.user_id
  may_play(db, tx, workshop_id)
    or (is_open(db, workshop_id)
      and is_new
      and has_place(db, workshop_id)
      and not is_theirs
      and not may_run(db, tx, workshop_id))
}

spec fn has_place(db: State, workshop_id: Str) -> Bool {
  db.places_taken(workshop_id) < max_apprentices
}

pub spec fn may_remove(db: State, tx: Tx, workshop_id: Str, person_id: Str) -> Bool {
  may_run(db, tx, workshop_id) and db.apprentices.row((workshop_id, person_id)) is not none
}

pub spec fn may_let_back(db: State, tx: Tx, workshop_id: Str, person_id: Str) -> Bool {
  may_run(db, tx, workshop_id)
    and db.apprentices.row((workshop_id, person_id)) is some(apprentice)
    and (not apprentice.is_removed or has_place(db, workshop_id))
}

// The cloth is the caller's, isn't handed in or scrapped, and is as they saw it.
pub spec fn holds(db: State, tx: Tx, workshop_id: Str, seen: ClothAsSeen) -> Bool {
  may_play(db, tx, workshop_id)
    and db.cloths.row((workshop_id, seen.id)) is some(cloth)
    and cloth.owner_id == tx.user_id
    and cloth.stage == :in_hand
    and cloth.order_id == seen.order_id
    and cloth.dye == seen.dye
}

// The order, unless it's withdrawn or filled.
pub spec fn wanted_order(db: State, workshop_id: Str, id: Str) -> Order? {
  order = try db.orders.row((workshop_id, id))
  accepted = db.cloths_accepted(workshop_id, id)
  if not order.is_withdrawn and accepted < order.wanted { order } else { none }
}

pub spec fn may_change_wanted(
  db: State,
  tx: Tx,
  workshop_id: Str,
  id: Str,
  total: Edit<ClothsWanted>,
) -> Bool {
  order = db.orders.row((workshop_id, id)) else return false
  wanted = given_over(total, order.wanted) else return false
  taken = db.cloths_accepted(workshop_id, id) + db.cloths_reserved(workshop_id, id)
  is_filled = wanted_order(db, workshop_id, id) is none
  may_run(db, tx, workshop_id)
    and not order.is_withdrawn
    and (wanted == order.wanted
      or (wanted >= taken and not (is_filled and is_name_wanted(db, workshop_id, order.name))))
}

// The total that was given, unless its giver saw another than the one that's saved.
pub spec fn given_over(total: Edit<ClothsWanted>, saved: ClothsWanted) -> ClothsWanted? {
  some(total.over(saved)) catch _ { none }
}

pub spec fn is_name_wanted(db: State, workshop_id: Str, name: Str) -> Bool {
  any key, order in db.orders.contents() {
    key.0 == workshop_id
      and wanted_order(db, workshop_id, key.1) is not none
      and unicode.name_key(order.name) == unicode.name_key(name)
  }
}

// The cloth has its reservation, or needs none.
spec fn is_reserved(db: State, tx: Tx, workshop_id: Str, seen: ClothAsSeen) -> Bool {
  not db.takes_turns(workshop_id)
    or db.reservations.row((workshop_id, tx.user_id))
      == Reservation { cloth_id: seen.id, order_id: seen.order_id }
}

// The order would take a cloth of the caller's that has this much dye.
spec fn has_room(db: State, tx: Tx, workshop_id: Str, order_id: Str, dye: Dye) -> Bool {
  order = wanted_order(db, workshop_id, order_id) else return false
  is_theirs = db.reservations.row((workshop_id, tx.user_id))?.order_id == order_id
  free = order.wanted
    - db.cloths_accepted(workshop_id, order_id)
    - db.cloths_reserved(workshop_id, order_id)
  not db.takes_turns(workshop_id)
    or (order.shade.judge(dye) != :too_dark and (is_theirs or free > 0))
}

// This is about the cloth. The vat has to be theirs to use and unchanged, with some dye to give.
pub spec fn may_dip(db: State, tx: Tx, workshop_id: Str, seen: ClothAsSeen) -> Bool {
  holds(db, tx, workshop_id, seen)
    and wanted_order(db, workshop_id, seen.order_id) is some(order)
    and order.shade.judge(seen.dye) != :too_dark
    and is_reserved(db, tx, workshop_id, seen)
}

pub spec fn may_hand_in(db: State, tx: Tx, workshop_id: Str, seen: ClothAsSeen) -> Bool {
  holds(db, tx, workshop_id, seen)
    and wanted_order(db, workshop_id, seen.order_id) is some(order)
    and order.shade.judge(seen.dye) == :matches
    and is_reserved(db, tx, workshop_id, seen)
}

pub spec fn may_change_order(
  db: State,
  tx: Tx,
  workshop_id: Str,
  seen: ClothAsSeen,
  order_id: Str,
) -> Bool {
  holds(db, tx, workshop_id, seen) and has_room(db, tx, workshop_id, order_id, seen.dye)
}

pub spec fn may_take_cloth(db: State, tx: Tx, workshop_id: Str, order_id: Str) -> Bool {
  may_play(db, tx, workshop_id)
    and has_room(db, tx, workshop_id, order_id, Dye {})
    and (not db.takes_turns(workshop_id) or db.cloths_in_hand(workshop_id, tx.user_id) == 0)
    and db.workshops.row(workshop_id) is some(workshop)
    and db.cloths_taken(workshop_id, tx.user_id) < workshop.allowance.cloths
}

pub spec fn may_top_up(db: State, tx: Tx, workshop_id: Str, vat_id: Str, dye: Dye) -> Bool {
  may_play(db, tx, workshop_id)
    and db.workshops.row(workshop_id) is some(workshop)
    and db.apprentices.row((workshop_id, tx.user_id)) is some(apprentice)
    and db.vats.row((workshop_id, vat_id)) is some(vat)
    and may_use_vat(db, tx, workshop_id, vat_id)
    and dye != Dye {}
    and every color: Color {
      apprentice.poured.units(color) + dye.units(color) <= workshop.allowance.dye
        and vat.bath.units(color) + dye.units(color) <= vat_capacity.units(color)
    }
}

pub spec fn may_replace_bath(
  db: State,
  tx: Tx,
  workshop_id: Str,
  vat_id: Str,
  seen_revision: Int,
  bath: Dye,
) -> Bool {
  may_run(db, tx, workshop_id)
    and db.vats.row((workshop_id, vat_id))?.revision == seen_revision
    and bath.fits_in(vat_capacity)
}

// This is for leaving a queue too.
pub spec fn may_queue(db: State, tx: Tx, workshop_id: Str, vat_id: Str) -> Bool {
  may_play(db, tx, workshop_id)
    and db.takes_turns(workshop_id)
    and db.vats.row((workshop_id, vat_id)) is not none
}

pub spec fn may_use_vat(db: State, tx: Tx, workshop_id: Str, vat_id: Str) -> Bool {
  not db.takes_turns(workshop_id)
    or db.queue_at((workshop_id, vat_id), tx.now).people.first() == tx.user_id
}
