// Listing the workshops, and opening one.
import server/backend { Tx, User }
import ./access
import ./account
import ./state { State, Title, Workshop }

pub data Listing { key id: Text, name: Text, foreman: Text, opened_at: Moment }

export query list(user: User, db: State) -> List<Listing> {
  access.workshops(db, user).map(((id, workshop)) => Listing {
    id,
    name: workshop.name,
    foreman: account.name_of(db, workshop.foreman_id),
    opened_at: workshop.opened_at,
  })
}

// Returns the new workshop's id.
export mutation open(edit db: State, edit tx: Tx, name: Title) -> Text {
  access.check_may_open(tx)
  id = tx.new_id()
  db.workshops.insert(id, Workshop { name, foreman_id: tx.user_id, opened_at: tx.now })
  id
}
