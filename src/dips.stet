// Dipping a cloth, which is the only way that dye gets from a vat into one.
import calls { Seen }
import server/backend { Tx }
import ../share/dye { Dye, Minutes, drawn_from }
import ./access
import ./balance
import ./cloths { ClothAsSeen }
import ./fair
import ./logbook
import ./orders
import ./promises
import ./queues
import ./reservations
import ./rows { Cloth, Vat }
import ./state { State }
import ./vats { ShownVat }

// `revision` is the vat's when the apprentice looked at it.
pub data Dip { vat_id: Text, revision: Int, minutes: Minutes }

// Each case has the vat as it is now. A changed vat is an answer and not a failure, so that the
// refusal can bring the new bath with it.
pub type Outcome = dipped(drawn: Dye, vat: ShownVat) | refused(vat: ShownVat)

export mutation make(
  edit db: State,
  edit tx: Tx,
  workshop_id: Text,
  seen: Seen<ClothAsSeen>,
  dip: Dip,
) -> Outcome {
  spec vat_key = (workshop_id, dip.vat_id)
  spec cloth_key = (workshop_id, seen.value.id)
  spec own_key = (workshop_id, (old tx).user_id)

  // A fair dip doesn't fail. One in a changed vat gets the new bath, even if that's empty.
  claim succeeds
    == (fair.may_dip(old db, old tx, workshop_id, seen.value)
      and fair.may_use_vat(old db, old tx, workshop_id, dip.vat_id)
      and (old db).vats.row(vat_key) is some(vat)
      and (vat.revision != dip.revision or drawn_from(vat.bath, vat.heat, dip.minutes) != Dye {}))

  // A dip is refused just when the vat has changed. Nothing moves then, and the new bath is sent.
  claim if succeeds {
    (old db).vats.row(vat_key) is some(vat)
      and (result is :refused(_)) == (vat.revision != dip.revision)
      and if result is :refused(shown) {
        identical(db, old db) and shown.bath == vat.bath and shown.revision == vat.revision
      }
  }

  // Otherwise the cloth gains its share, the vat loses just that, and no other is touched.
  claim if succeeds and result is :dipped(drawn, shown) {
    (old db).vats.row(vat_key) is some(vat)
      and (old db).cloths.row(cloth_key) is some(cloth)
      and db.vats.row(vat_key) is some(new_vat)
      and db.cloths.row(cloth_key) is some(new_cloth)
      and drawn == drawn_from(vat.bath, vat.heat, dip.minutes)
      and has_moved(drawn, vat, new_vat, cloth, new_cloth)
      and db.vats.differs_only_at((old db).vats, vat_key)
      and db.cloths.differs_only_at((old db).cloths, cloth_key)
      and identical(db, State {
        ..old db,
        vats: db.vats,
        cloths: db.cloths,
        logbook: db.logbook,
        queues: db.queues,
        reservations: db.reservations,
      })
      and shown.bath == new_vat.bath
      and shown.revision == new_vat.revision
  }

  // That ends the caller's turn, and nobody else's.
  claim if succeeds and result is :dipped(_, _) {
    queues.has_left(old db, db, vat_key, tx.user_id, tx.now)
      and db.queues.differs_only_at((old db).queues, vat_key)
  }

  // It ends their reservation just when it leaves the cloth too dark.
  claim if succeeds and result is :dipped(_, _) {
    db.cloths.row(cloth_key) is some(cloth)
      and db.orders.row((workshop_id, cloth.order_id)) is some(order)
      and reservations.only_sets(
        old db,
        db,
        own_key,
        if order.shade.judge(cloth.dye) == :too_dark {
          none
        } else {
          (old db).reservations.row(own_key)
        },
      )
  }

  cloth_id = seen.value.id
  in_hand = cloths.as_seen_in_hand(db, tx, workshop_id, seen)
  check_is_worth_dipping(db, workshop_id, in_hand)
  reservations.check_has_one(db, workshop_id, cloth_id, in_hand)

  found = vats.find(db, workshop_id, dip.vat_id)
  access.check_has_turn(db, tx, workshop_id, dip.vat_id)
  if found.revision != dip.revision { return :refused(vats.shown(db, dip.vat_id, found)) }

  share = drawn_from(found.bath, found.heat, dip.minutes)
  if share.is_empty() {
    fail calls.invalid("That dip would draw no dye. Leave it in longer, or top up the vat.")
  }

  weakened = move_dye(edit db, tx, workshop_id, dip.vat_id, cloth_id, share)
  logbook.record(edit db, edit tx, workshop_id, weakened.event(:dipped(dip.minutes, share)))
  queues.take_out(edit db, (workshop_id, dip.vat_id), tx.user_id, tx.now)
  shade = orders.find(db, workshop_id, in_hand.order_id).shade
  if shade.judge(in_hand.dye.plus(share)) == :too_dark {
    reservations.end(edit db, workshop_id, tx.user_id)
  }

  :dipped(share, vats.shown(db, dip.vat_id, weakened))
}

// Moves dye from a vat into a cloth, and returns the vat as that leaves it.
fn move_dye(
  edit db: State,
  tx: Tx,
  workshop_id: Str,
  vat_id: Str,
  cloth_id: Str,
  share: Dye,
) -> Vat {
  claim balance.is_kept(old db, db)
  claim promises.accepts_none(old db, db)

  vat = db.vats.get((workshop_id, vat_id)) else panic("the caller has found it")
  cloth = db.cloths.get((workshop_id, cloth_id)) else panic("the caller has found it")
  weakened = vat.with_bath(vat.bath.minus(share), tx.user_id)
  db.vats.put((workshop_id, vat_id), weakened)
  db.cloths.put((workshop_id, cloth_id), Cloth { ..cloth, dye: cloth.dye.plus(share) })
  weakened
}

spec fn has_moved(drawn: Dye, vat: Vat, new_vat: Vat, cloth: Cloth, new_cloth: Cloth) -> Bool {
  new_cloth == Cloth { ..cloth, dye: new_cloth.dye } and every color: dye.Color {
    new_vat.bath.units(color) == vat.bath.units(color) - drawn.units(color)
      and new_cloth.dye.units(color) == cloth.dye.units(color) + drawn.units(color)
  }
}

// The dye is everyone's, so it isn't spent on a cloth that can't be handed in.
fn check_is_worth_dipping(db: State, workshop_id: Str, cloth: Cloth) {
  order = orders.find_wanted(db, workshop_id, cloth.order_id)
  if order.shade.judge(cloth.dye) == :too_dark {
    fail calls.invalid(
      "That cloth is already too dark for {order.name}, and no dip can lighten it."
    )
  }
}
