// Who is ahead in a workshop, and where all of its dye has gone.
import fields
import server/backend { User }
import ../share/dye { Color, Dye }
import ./access
import ./balance
import ./names
import ./orders
import ./rows { Apprentice, Cloth }
import ./state { State }

// `poured` and `drawn` add up the three colors.
pub data Standing {
  key id: Text,
  place: Int,
  name: Text,
  is_mine: Bool,
  coins: Int,
  accepted: Int,
  scrapped: Int,
  poured: Int,
  drawn: Int,
}

pub Standing is fields.Fields

// The best come first. Apprentices with equal coins share a place.
export query list(user: User, db: State, workshop_id: Text) -> List<Standing> {
  cloths = access.cloths(db, user, workshop_id).map(((_, cloth)) => cloth)
  playing = access.apprentices(db, user, workshop_id).filter(((_, it)) => not it.is_removed)
  unplaced = playing.map(((id, apprentice)) => {
    theirs = cloths.filter(cloth => cloth.owner_id == id)
    Standing { ..tally(db, workshop_id, id, apprentice, theirs), is_mine: id == user.id }
  })

  placed =
    unplaced.map(one => Standing { ..one, place: 1 + unplaced.count(it => it.coins > one.coins) })
  placed.sorted_by(standing => (standing.place, standing.name[..]))
}

fn tally(
  db: State,
  workshop_id: Str,
  id: Str,
  apprentice: Apprentice,
  cloths: [Cloth],
) -> Standing {
  accepted = cloths.filter(cloth => cloth.stage == :accepted)
  Standing {
    id,
    place: 0,
    name: names.name_of(db, id),
    is_mine: false,
    coins: accepted.sum(cloth => orders.find(db, workshop_id, cloth.order_id).pay),
    accepted: accepted.size,
    scrapped: cloths.count(cloth => cloth.stage == :scrapped),
    poured: apprentice.poured.total(),
    drawn: cloths.sum(cloth => cloth.dye.total()),
  }
}

// The first two are what came in, and the rest are where it is now.
pub data Ledger { stocked: Dye, poured: Dye, in_vats: Dye, in_cloth: Dye, drained: Dye }

// Each figure is counted from its own rows, so that the two sides agree only if no dye was lost.
export query ledger(user: User, db: State, workshop_id: Text) -> Ledger {
  // These are the sums that are proved to balance. The prover can't add up a walk of one workshop.
  tested claim if succeeds {
    every color: Color {
      result.poured.units(color) == balance.poured(db.apprentices, workshop_id, color)
        and result.in_vats.units(color) == balance.in_vats(db.vats, workshop_id, color)
        and result.in_cloth.units(color) == balance.in_cloth(db.cloths, workshop_id, color)
    }
  }

  workshop = access.workshop(db, user, workshop_id)
  Ledger {
    stocked: workshop.stocked,
    poured: dye.sum(access.apprentices(db, user, workshop_id).map(((_, it)) => it.poured)),
    in_vats: dye.sum(access.vats(db, user, workshop_id).map(((_, vat)) => vat.bath)),
    in_cloth: dye.sum(access.cloths(db, user, workshop_id).map(((_, cloth)) => cloth.dye)),
    drained: workshop.drained,
  }
}
