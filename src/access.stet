// Who may see and do what. Queries and mutations get their rows from these functions, and don't
// test the user themselves.
import calls
import server/backend { Tx, User }
import ./roles { Role }
import ./state { State, Workshop }

// Everyone who is signed in may watch every workshop. The newest comes first.
pub fn workshops(db: State, _user: User) -> List<(Text, Workshop)> {
  db.workshops.all().reversed().to_list()
}

pub fn check_may_open(tx: Tx) {
  if tx.role < Role.foreman.rank() { fail calls.forbidden("Only a foreman can open a workshop.") }
}
