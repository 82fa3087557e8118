// The vats, and what changes their baths apart from a dip.
import calls { Seen }
import unicode
import server/backend { Tx, User }
import ../share/dye { Color, Dye, Heat }
import ../share/limits { max_vats, vat_capacity }
import ./access
import ./balance
import ./fair
import ./logbook
import ./names
import ./rows { Apprentice, Title, Vat, Workshop }
import ./state { State }

pub data ShownVat {
  key id: Text,
  name: Text,
  heat: Heat,
  bath: Dye,
  revision: Int,
  changed_by: Text,
}

pub fn find(db: State, workshop_id: Str, id: Str) -> Vat {
  db.vats.get((workshop_id, id)) else fail calls.not_found("There's no such vat.")
}

pub fn shown(db: State, id: Str, vat: Vat) -> ShownVat {
  ShownVat {
    id,
    name: vat.name,
    heat: vat.heat,
    bath: vat.bath,
    revision: vat.revision,
    changed_by: names.name_of(db, vat.changed_by),
  }
}

export query list(user: User, db: State, workshop_id: Text) -> List<ShownVat> {
  access.vats(db, user, workshop_id).map(((id, vat)) => shown(db, id, vat))
}

pub data NewVat { name: Title, heat: Heat = :warm, bath: Dye = Dye {} }

export mutation set_up(edit db: State, edit tx: Tx, workshop_id: Text, vat: NewVat) {
  _ = access.workshop_to_run(db, tx, workshop_id)
  check_room_for(db, workshop_id, vat.name)
  check_fits(vat.bath)

  add(edit db, edit tx, workshop_id, vat)
}

// Adds a vat, and counts its bath as stocked. Its first entry shares its id, which lets a proof
// pair them up when a change adds several.
pub fn add(edit db: State, edit tx: Tx, workshop_id: Str, new_vat: NewVat) {
  claim balance.is_kept(old db, db)

  NewVat { name, heat, bath } = new_vat
  workshop = access.workshop_to_run(db, tx, workshop_id)
  db.workshops.put(workshop_id, Workshop { ..workshop, stocked: workshop.stocked.plus(bath) })
  vat = Vat { name, heat, bath, changed_by: tx.user_id }
  id = tx.new_id()
  db.vats.insert((workshop_id, id), vat)
  logbook.record_as(edit db, tx, workshop_id, id, vat.event(:set_up))
}

fn check_room_for(db: State, workshop_id: Str, name: Str) {
  others = db.vats.all().under(workshop_id).values()
  if others.size >= max_vats {
    fail calls.invalid("A workshop has room for {max_vats} vats.")
  }

  if others.any(other => unicode.name_key(other.name) == unicode.name_key(name)) {
    fail calls.invalid("Another vat has that name.", field: "name")
  }
}

fn check_fits(bath: Dye) {
  if not bath.fits_in(vat_capacity) {
    fail calls.invalid("A vat holds up to {vat_capacity.red} units of each color.")
  }
}

// Drains a vat and fills it afresh. `revision` keeps that from taking a top-up that the foreman
// hasn't seen.
export mutation replace_bath(
  edit db: State,
  edit tx: Tx,
  workshop_id: Text,
  id: Text,
  revision: Seen<Int>,
  bath: Dye,
) {
  claim succeeds == fair.may_replace_bath(old db, old tx, workshop_id, id, revision.value, bath)

  // The vat has the new bath, all of the old one is counted as drained, and nothing else changes.
  claim if succeeds {
    (old db).vats.row((workshop_id, id)) is some(vat)
      and (old db).workshops.row(workshop_id) is some(was)
      and db.vats.row((workshop_id, id))?.bath == bath
      and db.workshops.row(workshop_id) is some(now)
      and now == Workshop { ..was, stocked: now.stocked, drained: now.drained }
      and is_sum(now.drained, was.drained, vat.bath)
      and is_sum(now.stocked, was.stocked, bath)
      and db.vats.differs_only_at((old db).vats, (workshop_id, id))
      and db.workshops.differs_only_at((old db).workshops, workshop_id)
      and identical(db, State {
        ..old db,
        workshops: db.workshops,
        vats: db.vats,
        logbook: db.logbook,
      })
  }

  claim balance.is_kept(old db, db)

  var workshop = access.workshop_to_run(db, tx, workshop_id)
  vat = find(db, workshop_id, id)
  revision.check_unchanged(vat.revision, message: "{vat.name} has changed since you looked.")
  check_fits(bath)

  workshop.drained = workshop.drained.plus(vat.bath)
  workshop.stocked = workshop.stocked.plus(bath)
  db.workshops.put(workshop_id, workshop)

  refilled = vat.with_bath(bath, tx.user_id)
  db.vats.put((workshop_id, id), refilled)
  logbook.record(edit db, edit tx, workshop_id, refilled.event(:replaced(vat.bath)))
}

// Pours from the caller's allowance, and returns the vat as that leaves it.
export mutation top_up(
  edit db: State,
  edit tx: Tx,
  workshop_id: Text,
  id: Text,
  dye: Dye,
) -> ShownVat {
  spec vat_key = (workshop_id, id)
  spec own_key = (workshop_id, (old tx).user_id)
  claim succeeds == fair.may_top_up(old db, old tx, workshop_id, id, dye)

  // Just that dye goes from the caller's allowance into that vat, and nothing else changes.
  claim if succeeds {
    (old db).vats.row(vat_key) is some(vat)
      and (old db).apprentices.row(own_key) is some(record)
      and db.vats.row(vat_key) is some(new_vat)
      and db.apprentices.row(own_key) is some(new_record)
      and is_sum(new_vat.bath, vat.bath, dye)
      and new_record == Apprentice { ..record, poured: new_record.poured }
      and is_sum(new_record.poured, record.poured, dye)
      and result.bath == new_vat.bath
      and result.revision == new_vat.revision
      and db.vats.differs_only_at((old db).vats, vat_key)
      and db.apprentices.differs_only_at((old db).apprentices, own_key)
      and identical(db, State {
        ..old db,
        vats: db.vats,
        apprentices: db.apprentices,
        logbook: db.logbook,
      })
  }

  (workshop, apprentice) = access.apprentice(db, tx, workshop_id)
  vat = find(db, workshop_id, id)
  access.check_has_turn(db, tx, workshop_id, id)
  check_can_pour(dye, apprentice.dye_left(workshop.allowance), vat)

  topped_up = pour(edit db, tx, workshop_id, id, dye)
  logbook.record(edit db, edit tx, workshop_id, topped_up.event(:poured(dye)))
  shown(db, id, topped_up)
}

// Moves dye from the caller's allowance into a vat, and returns the vat as that leaves it.
fn pour(edit db: State, tx: Tx, workshop_id: Str, id: Str, dye: Dye) -> Vat {
  claim balance.is_kept(old db, db)

  vat = db.vats.get((workshop_id, id)) else panic("the caller has found it")
  record = db.apprentices.get((workshop_id, tx.user_id)) else panic("the caller has found it")
  topped_up = vat.with_bath(vat.bath.plus(dye), tx.user_id)
  db.vats.put((workshop_id, id), topped_up)
  db.apprentices.put((workshop_id, tx.user_id), Apprentice {
    ..record,
    poured: record.poured.plus(dye),
  })

  topped_up
}

fn check_can_pour(dye: Dye, left: Dye, vat: Vat) {
  claim succeeds
    == (dye != Dye {} and every color: Color {
      dye.units(color) <= left.units(color)
        and vat.bath.units(color) + dye.units(color) <= vat_capacity.units(color)
    })

  if dye.is_empty() { fail calls.invalid("Choose some dye to pour in.") }
  if not dye.fits_in(left) {
    fail calls.invalid("That's more than your allowance. You have {left.in_words()} left.")
  }

  room = vat_capacity.minus(vat.bath)
  if not dye.fits_in(room) {
    fail calls.invalid("That would overflow {vat.name}. It has room for {room.in_words()}.")
  }
}

spec fn is_sum(total: Dye, first: Dye, second: Dye) -> Bool {
  every color: Color {
    total.units(color) == first.units(color) + second.units(color)
  }
}
