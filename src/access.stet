// Who may see and do what. Queries and mutations get their rows from these functions, and don't
// test the user themselves.
import calls
import server/backend { Tx, User }
import server/store
import ../share/queue { Queue }
import ./roles { Role }
import ./rows { Apprentice, Cloth, Entry, Order, Vat, Workshop }
import ./state { State }

// What someone is in one workshop. A former foreman opened it, and has since been demoted.
type Seat = foreman | former_foreman | apprentice | removed | onlooker

// The page offers just what this allows.
pub data Rights { may_run: Bool, may_play: Bool, may_join: Bool, is_removed: Bool }

pub fn rights(db: State, user: User, workshop_id: Str) -> Rights {
  is_open = not find_workshop(db, workshop_id).is_closed
  seat = seat_of(db, user.id, user.role, workshop_id)
  Rights {
    may_run: is_open and seat == :foreman,
    may_play: is_open and seat == :apprentice,
    may_join: is_open and seat == :onlooker,
    is_removed: seat == :removed,
  }
}

// Someone who has joined never runs that workshop, even if they're removed and made an admin.
fn seat_of(db: State, user_id: Str, rank: Int, workshop_id: Str) -> Seat {
  if db.apprentices.get((workshop_id, user_id)) is some(record) {
    return if record.is_removed { :removed } else { :apprentice }
  }

  if find_workshop(db, workshop_id).foreman_id == user_id {
    return if rank >= Role.foreman.rank() { :foreman } else { :former_foreman }
  }

  if rank >= Role.admin.rank() { :foreman } else { :onlooker }
}

fn find_workshop(db: State, id: Str) -> Workshop {
  db.workshops.get(id) else fail calls.not_found("There's no such workshop.")
}

fn find_open_workshop(db: State, id: Str) -> Workshop {
  found = find_workshop(db, id)
  if found.is_closed { fail calls.invalid("This workshop has closed.") }
  found
}

fn find_cloth_of(db: State, owner_id: Str, workshop_id: Str, id: Str) -> Cloth {
  cloth = db.cloths.get((workshop_id, id)) else fail calls.not_found("There's no such cloth.")
  if cloth.owner_id != owner_id { fail calls.forbidden("That isn't your cloth.") }
  cloth
}

// ## Watching
// Everyone who is signed in may watch every workshop. Rows come with their ids, oldest first.

pub fn workshops(db: State, _user: User) -> List<(Text, Workshop)> { db.workshops.all().to_list() }

pub fn workshop(db: State, _user: User, id: Str) -> Workshop { find_workshop(db, id) }

pub fn vats(db: State, _user: User, workshop_id: Str) -> List<(Text, Vat)> {
  db.vats.all().under(workshop_id).map(row => (row.key().1, row.value()))
}

pub fn orders(db: State, _user: User, workshop_id: Str) -> List<(Text, Order)> {
  db.orders.all().under(workshop_id).map(row => (row.key().1, row.value()))
}

// This includes those who have been removed.
pub fn apprentices(db: State, _user: User, workshop_id: Str) -> List<(Text, Apprentice)> {
  db.apprentices.all().under(workshop_id).map(row => (row.key().1, row.value()))
}

pub fn cloths(db: State, _user: User, workshop_id: Str) -> List<(Text, Cloth)> {
  db.cloths.all().under(workshop_id).map(row => (row.key().1, row.value()))
}

// Each queue that has anyone in it, with its vat's id. A closed workshop has none.
pub fn queues(db: State, _user: User, workshop_id: Str, now: Moment) -> List<(Text, Queue)> {
  if find_workshop(db, workshop_id).is_closed { return [] }
  keys = db.queues.all().under(workshop_id).keys()
  keys.map(key => (key.1, db.queue_at(key, now))).filter(((_, it)) => not it.people.is_empty())
}

// Who holds an order's reservations. Nobody does once it's withdrawn, or its workshop has closed.
pub fn reserver_ids(db: State, _user: User, workshop_id: Str, order_id: Str) -> List<Text> {
  is_withdrawn = db.orders.get((workshop_id, order_id))?.is_withdrawn == true
  if is_withdrawn or find_workshop(db, workshop_id).is_closed { return [] }
  db.reservations.all_with_key(it => it.order, (workshop_id, order_id)).map(row => row.key().1)
}

// Unlike the rest, this is newest first, and comes a page at a time.
pub fn logbook(db: State, _user: User, workshop_id: Str, cursor: Str) -> store.Page<(Text, Entry)> {
  newest_first = db.logbook.all().under(workshop_id).reversed()
  newest_first.page(cursor, 50, (key, entry) => some((key.1, entry)))
}

pub fn own_cloths(db: State, user: User, workshop_id: Str) -> List<(Text, Cloth)> {
  theirs = db.cloths.all_with_key(it => it.owner, (workshop_id, user.id))
  theirs.map(row => (row.key().1, row.value()))
}

pub fn own_cloth(db: State, user: User, workshop_id: Str, id: Str) -> Cloth {
  find_cloth_of(db, user.id, workshop_id, id)
}

// Returns none if the user hasn't joined.
pub fn own_record(db: State, user: User, workshop_id: Str) -> Apprentice? {
  db.apprentices.get((workshop_id, user.id))
}

// ## Running a workshop

pub fn check_may_open(tx: Tx) {
  if tx.role < Role.foreman.rank() { fail calls.forbidden("Only a foreman can open a workshop.") }
}

// The ids of those who have been removed. It's empty unless the user runs the workshop, or ran it
// until it closed.
pub fn removed_ids(db: State, user: User, workshop_id: Str) -> List<Text> {
  if seat_of(db, user.id, user.role, workshop_id) != :foreman { return [] }
  apprentices(db, user, workshop_id).filter(((_, it)) => it.is_removed).map(((id, _)) => id)
}

pub fn workshop_to_run(db: State, tx: Tx, id: Str) -> Workshop {
  if seat_of(db, tx.user_id, tx.role, id) != :foreman {
    fail calls.forbidden("Only this workshop's foreman can do that.")
  }

  find_open_workshop(db, id)
}

// ## Playing

const removed_message = "You've been removed from this workshop."

pub fn check_may_join(db: State, tx: Tx, workshop_id: Str) {
  match seat_of(db, tx.user_id, tx.role, workshop_id) {
    :foreman => fail calls.forbidden("You run this workshop, so you can't play in it.")
    :former_foreman => fail calls.forbidden("You opened this workshop, so you can't play in it.")
    :removed => fail calls.forbidden(removed_message)
    :apprentice | :onlooker => {}
  }

  _ = find_open_workshop(db, workshop_id)
}

pub fn apprentice(db: State, tx: Tx, workshop_id: Str) -> (Workshop, Apprentice) {
  found = find_open_workshop(db, workshop_id)
  record = db.apprentices.get((workshop_id, tx.user_id))
    else fail calls.forbidden("Only an apprentice who has joined this workshop can do that.")

  if record.is_removed { fail calls.forbidden(removed_message) }
  (found, record)
}

pub fn check_has_turn(db: State, tx: Tx, workshop_id: Str, vat_id: Str) {
  if db.takes_turns(workshop_id)
      and db.queue_at((workshop_id, vat_id), tx.now).holder() != tx.user_id {
    fail calls.invalid("It isn't your turn at that vat.")
  }
}

pub fn cloth_in_hand(db: State, tx: Tx, workshop_id: Str, id: Str) -> Cloth {
  _ = apprentice(db, tx, workshop_id)
  cloth = find_cloth_of(db, tx.user_id, workshop_id, id)
  match cloth.stage {
    :in_hand => cloth
    :accepted => fail calls.invalid("You've already handed that cloth in.")
    :scrapped => fail calls.invalid("You've scrapped that cloth.")
  }
}
