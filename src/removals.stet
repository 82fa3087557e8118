// Putting an apprentice out of a workshop, and letting them back. Their row is only marked, so what
// they've poured stays in the ledger, and coming back doesn't renew their allowance.
import calls
import server/backend { Tx, User }
import ./access
import ./fair
import ./names
import ./queues
import ./reservations
import ./rows { Apprentice }
import ./state { State }
import ./workshops

pub data Removed { key id: Text, name: Text }

export query list(user: User, db: State, workshop_id: Text) -> List<Removed> {
  ids = access.removed_ids(db, user, workshop_id)
  ids.map(id => Removed { id, name: names.name_of(db, id) }).sorted_by(it => it.name[..])
}

// Removing someone twice does no harm, so two people who run a workshop can both press Remove.
export mutation remove(edit db: State, edit tx: Tx, workshop_id: Text, person_id: Text) {
  claim succeeds == fair.may_remove(old db, old tx, workshop_id, person_id)
  claim if succeeds {
    only_marks(old db, db, (workshop_id, person_id), true)
      and reservations.only_sets(old db, db, (workshop_id, person_id), none)
      and queues.has_left_all(old db, db, workshop_id, person_id, tx.now)
      and identical(db, State {
        ..old db,
        apprentices: db.apprentices,
        queues: db.queues,
        reservations: db.reservations,
      })
  }

  _ = access.workshop_to_run(db, tx, workshop_id)
  record = find(db, workshop_id, person_id)
  db.apprentices.put((workshop_id, person_id), Apprentice { ..record, is_removed: true })
  reservations.end(edit db, workshop_id, person_id)
  queues.take_out_of_all(edit db, workshop_id, person_id, tx.now)
}

export mutation let_back(edit db: State, edit tx: Tx, workshop_id: Text, person_id: Text) {
  claim succeeds == fair.may_let_back(old db, old tx, workshop_id, person_id)
  claim if succeeds {
    only_marks(old db, db, (workshop_id, person_id), false)
      and identical(db, State { ..old db, apprentices: db.apprentices })
  }

  _ = access.workshop_to_run(db, tx, workshop_id)
  record = find(db, workshop_id, person_id)
  if not record.is_removed { return }
  workshops.check_has_place(db, workshop_id)
  db.apprentices.put((workshop_id, person_id), Apprentice { ..record, is_removed: false })
}

fn find(db: State, workshop_id: Str, person_id: Str) -> Apprentice {
  db.apprentices.get((workshop_id, person_id))
    else fail calls.not_found("They haven't joined this workshop.")
}

// This apprentice is marked as removed or not, and no other differs.
spec fn only_marks(before: State, after: State, key: (Text, Text), is_removed: Bool) -> Bool {
  before.apprentices.row(key) is some(was)
    and after.apprentices.row(key) == Apprentice { ..was, is_removed }
    and after.apprentices.differs_only_at(before.apprentices, key)
}
