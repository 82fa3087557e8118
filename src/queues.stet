// Queuing for a vat, in a workshop where turns are taken.
import calls
import server/backend { Now, Tx, User }
import ./access
import ./fair
import ./names
import ./state { State }
import ./vats { ShownVat }

// This is as it was at `now`, and the page counts on from there. `position` is how many are ahead
// of the caller. It brings its vat, so that a page can't hear of a
// turn before it has the bath that the last one left.
pub data ShownQueue {
  vat: ShownVat,
  names: List<Text>,
  position: Int?,
  began_at: Moment,
  now: Moment,
}

// Empty queues are left out.
export query list(user: User, db: State, now: Now, workshop_id: Text) -> List<ShownQueue> {
  access.queues(db, user, workshop_id, now).map(((vat_id, queue)) => ShownQueue {
    vat: vats.shown(db, vat_id, vats.find(db, workshop_id, vat_id)),
    names: queue.people.map(id => names.name_of(db, id)),
    position: queue.people.find(user.id),
    began_at: queue.began_at,
    now,
  })
}

export mutation join(edit db: State, edit tx: Tx, workshop_id: Text, vat_id: Text) {
  claim succeeds == fair.may_queue(old db, old tx, workshop_id, vat_id)

  // They go to the back and leave any other queue, unless they're already in this one.
  claim if succeeds {
    if (old db).queue_at((workshop_id, vat_id), tx.now).people.has(tx.user_id) {
      identical(db, old db)
    } else {
      has_moved_to(old db, db, (workshop_id, vat_id), tx.user_id, tx.now)
        and identical(db, State { ..old db, queues: db.queues })
    }
  }

  check_may_queue(db, tx, workshop_id, vat_id)
  queue = db.queue_at((workshop_id, vat_id), tx.now)
  if queue.people.has(tx.user_id) { return }
  take_out_of_all(edit db, workshop_id, tx.user_id, tx.now)
  db.queues.put((workshop_id, vat_id), queue.joined_by(tx.user_id, tx.now))
}

// This names the vat, so that a press on a stale screen can't give up a place in another queue.
export mutation leave(edit db: State, edit tx: Tx, workshop_id: Text, vat_id: Text) {
  claim succeeds == fair.may_queue(old db, old tx, workshop_id, vat_id)
  claim if succeeds {
    has_left(old db, db, (workshop_id, vat_id), tx.user_id, tx.now)
      and db.queues.differs_only_at((old db).queues, (workshop_id, vat_id))
      and identical(db, State { ..old db, queues: db.queues })
  }

  check_may_queue(db, tx, workshop_id, vat_id)
  take_out(edit db, (workshop_id, vat_id), tx.user_id, tx.now)
}

fn check_may_queue(db: State, tx: Tx, workshop_id: Str, vat_id: Str) {
  _ = access.apprentice(db, tx, workshop_id)
  _ = vats.find(db, workshop_id, vat_id)
  if not db.takes_turns(workshop_id) { fail calls.invalid("Nobody takes turns in this workshop.") }
}

// It also drops someone whose time is already up, so that they can't be in two queues even if the
// clock is set back.
pub fn take_out(edit db: State, key: (Text, Text), person_id: Str, now: Moment) {
  claim has_left(old db, db, key, person_id, now)

  if db.takes_turns(key.0) and db.queues.get(key)?.people.has(person_id) == true {
    db.queues.put(key, db.queue_at(key, now).left_by(person_id, now))
  }
}

pub fn take_out_of_all(edit db: State, workshop_id: Str, person_id: Str, now: Moment) {
  claim has_left_all(old db, db, workshop_id, person_id, now)
  claim identical(db, State { ..old db, queues: db.queues })
  claim db.takes_turns(workshop_id) or identical(db, old db)

  keys = db.queues.all().under(workshop_id).keys()
  for done, key in keys {
    invariant identical(db, State { ..old db, queues: db.queues })
    invariant db.takes_turns(workshop_id) or identical(db, old db)
    invariant every other: (Text, Text) {
      if keys[..done].has(other) {
        has_left(old db, db, other, person_id, now)
      } else {
        identical(db.queues.row(other), (old db).queues.row(other))
      }
    }

    take_out(edit db, key, person_id, now)
  }
}

// Just this person has gone from the queue. If they had the turn, the next begins now.
pub spec fn has_left(
  before: State,
  after: State,
  key: (Text, Text),
  person_id: Str,
  now: Moment,
) -> Bool {
  (earlier, later) = (before.queue_at(key, now), after.queue_at(key, now))
  began_at = if earlier.people.first() == person_id { now } else { earlier.began_at }
  later.people == earlier.people.filter(it => it != person_id)
    and (later.people.is_empty() or later.began_at == began_at)
}

// They've left each of this workshop's queues, and no other workshop's has changed.
pub spec fn has_left_all(
  before: State,
  after: State,
  workshop_id: Str,
  person_id: Str,
  now: Moment,
) -> Bool {
  every key: (Text, Text) {
    if key.0 == workshop_id {
      has_left(before, after, key, person_id, now)
    } else {
      identical(after.queues.row(key), before.queues.row(key))
    }
  }
}

// They're at the back of this queue, and have left the workshop's others.
spec fn has_moved_to(
  before: State,
  after: State,
  key: (Text, Text),
  person_id: Str,
  now: Moment,
) -> Bool {
  (earlier, later) = (before.queue_at(key, now), after.queue_at(key, now))
  later.people == earlier.people + [Text(person_id)]
    and later.began_at == (if earlier.people.is_empty() { now } else { earlier.began_at })
    and every other: (Text, Text) {
      if other.0 != key.0 {
        identical(after.queues.row(other), before.queues.row(other))
      } else {
        other == key or has_left(before, after, other, person_id, now)
      }
    }
}
