// The workshops themselves, apart from what is in them.
import server/backend { Tx, User }
import ./access { Seat }
import ./account
import ./rows { Title, Workshop }
import ./state { State }

pub data Listing { key id: Text, name: Text, foreman: Text, opened_at: Moment }

export query list(user: User, db: State) -> List<Listing> {
  access.workshops(db, user).reversed().map(((id, workshop)) => Listing {
    id,
    name: workshop.name,
    foreman: account.name_of(db, workshop.foreman_id),
    opened_at: workshop.opened_at,
  })
}

// What every screen of a workshop shows at its top.
pub data Summary { id: Text, name: Text, foreman: Text, seat: Seat }

export query summary(user: User, db: State, id: Text) -> Summary {
  workshop = access.workshop(db, user, id)
  Summary {
    id,
    name: workshop.name,
    foreman: account.name_of(db, workshop.foreman_id),
    seat: access.seat(db, user, id),
  }
}

// Returns the new workshop's id.
export mutation open(edit db: State, edit tx: Tx, name: Title) -> Text {
  access.check_may_open(tx)
  id = tx.new_id()
  db.workshops.insert(id, Workshop { name, foreman_id: tx.user_id, opened_at: tx.now })
  id
}
