// Queuing for a vat, in a workshop where turns are taken.
import calls
import server/backend { Now, Tx, User }
import ./access
import ./account
import ./fair
import ./state { State }
import ./vats
import ./vats { ShownVat }

// This is as it was at `now`, and the page counts on from there. `position` is how many are ahead
// of the caller. It brings its vat, so that a page can't hear of a
// turn before it has the bath that the last one left.
pub data ShownQueue {
  vat: ShownVat,
  names: List<Text>,
  position: Int?,
  began_at: Moment,
  now: Moment,
}

// Empty queues are left out.
export query list(user: User, db: State, now: Now, workshop_id: Text) -> List<ShownQueue> {
  access.queues(db, user, workshop_id, now).map(((vat_id, queue)) => ShownQueue {
    vat: vats.shown(db, vat_id, vats.find(db, workshop_id, vat_id)),
    names: queue.people.map(id => account.name_of(db, id)),
    position: queue.people.find(user.id),
    began_at: queue.began_at,
    now,
  })
}

export mutation join(edit db: State, edit tx: Tx, workshop_id: Text, vat_id: Text) {
  claim succeeds == fair.may_queue(old db, old tx, workshop_id, vat_id)

  check_may_queue(db, tx, workshop_id, vat_id)
  queue = db.queue_at((workshop_id, vat_id), tx.now)
  if queue.people.has(tx.user_id) { return }
  take_out_of_all(edit db, workshop_id, tx.user_id, tx.now)
  db.queues.put((workshop_id, vat_id), queue.joined_by(tx.user_id, tx.now))
}

// This names the vat, so that a press on a stale screen can't give up a place in another queue.
export mutation leave(edit db: State, edit tx: Tx, workshop_id: Text, vat_id: Text) {
  claim succeeds == fair.may_queue(old db, old tx, workshop_id, vat_id)

  check_may_queue(db, tx, workshop_id, vat_id)
  take_out(edit db, (workshop_id, vat_id), tx.user_id, tx.now)
}

fn check_may_queue(db: State, tx: Tx, workshop_id: Str, vat_id: Str) {
  _ = access.apprentice(db, tx, workshop_id)
  _ = vats.find(db, workshop_id, vat_id)
  if not db.takes_turns(workshop_id) { fail calls.invalid("Nobody takes turns in this workshop.") }
}

// It also drops someone whose time is already up, so that they can't be in two queues even if the
// clock is set back.
pub fn take_out(edit db: State, key: (Text, Text), person_id: Str, now: Moment) {
  if db.takes_turns(key.0) and db.queues.get(key)?.people.has(person_id) == true {
    db.queues.put(key, db.queue_at(key, now).left_by(person_id, now))
  }
}

pub fn take_out_of_all(edit db: State, workshop_id: Str, person_id: Str, now: Moment) {
  for key in db.queues.all().under(workshop_id).keys() { take_out(edit db, key, person_id, now) }
}

// Just this person has gone from the queue. If they had the turn, the next begins now.
pub spec fn has_left(
  before: State,
  after: State,
  key: (Text, Text),
  person_id: Str,
  now: Moment,
) -> Bool {
  (earlier, later) = (before.queue_at(key, now), after.queue_at(key, now))
  began_at = if earlier.people.first() == person_id { now } else { earlier.began_at }
  later.people == earlier.people.filter(it => it != person_id)
    and (later.people.is_empty() or later.began_at == began_at)
}

// They've left each of this workshop's queues, and no other workshop's has changed.
pub spec fn has_left_all(
  before: State,
  after: State,
  workshop_id: Str,
  person_id: Str,
  now: Moment,
) -> Bool {
  every key: (Text, Text) {
    if key.0 == workshop_id {
      has_left(before, after, key, person_id, now)
    } else {
      identical(after.queues.row(key), before.queues.row(key))
    }
  }
}
