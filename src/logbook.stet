// The record of who did what in a workshop, so that anyone can see how a bath came to be.
import server/backend { Tx, User }
import ./access
import ./names
import ./rows { Entry, Event }
import ./state { State }

pub fn record(edit db: State, edit tx: Tx, workshop_id: Str, event: Event) {
  id = tx.new_id()
  record_as(edit db, tx, workshop_id, id, event)
}

// Entries are read in the order of their ids, so `id` has to be one that this change has just made.
pub fn record_as(edit db: State, tx: Tx, workshop_id: Str, id: Str, event: Event) {
  db.logbook.insert((workshop_id, id), Entry { at: tx.now, person_id: tx.user_id, event })
}

pub data ShownEntry { key id: Text, at: Moment, person: Text, event: Event }

// `next` is what to pass as `before` for the older entries, if there are any.
pub data Page { entries: List<ShownEntry>, next: Text? }

// Gives the newest entries first.
export query page(user: User, db: State, workshop_id: Text, before: Text?) -> Page {
  found = access.logbook(db, user, workshop_id, before else "")
  entries = found.items.map(((id, entry)) => ShownEntry {
    id,
    at: entry.at,
    person: names.name_of(db, entry.person_id),
    event: entry.event,
  })

  Page { entries, next: found.next }
}
