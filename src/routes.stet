// The server's routes.
import server/backend
import server/http
import ./account
import ./account_mail
import ./cloths
import ./dips
import ./logbook
import ./orders
import ./people
import ./queues
import ./removals
import ./reset
import ./standings
import ./starter_set
import ./state { database }
import ./vats
import ./workshops

// To keep one user from filling the server, add `calls_per_tenant` (`stet doc OVERLOAD`).
pub fn config() -> http.Config {
  http.Config {
    logged_params: ["id"],  // The log shows each mutation's id, so it mustn't be a secret.
  }
}

// A file's add_routes serves its queries and mutations.
pub fn add(edit router: backend.Router) {
  account.add_routes(edit router)
  cloths.add_routes(edit router)
  dips.add_routes(edit router)
  logbook.add_routes(edit router)
  orders.add_routes(edit router)
  people.add_routes(edit router)
  queues.add_routes(edit router)
  removals.add_routes(edit router)
  reset.add_routes(edit router)
  standings.add_routes(edit router)
  starter_set.add_routes(edit router)
  vats.add_routes(edit router)
  workshops.add_routes(edit router)
  backend.add_sign_out(edit router, database)
  router.background(() => account_mail.send_codes(database))
  router.background(() => account_mail.send_links(database))
}

// Says who sent each request.
pub fn identify(request: backend.Credentials) -> backend.Identity {
  backend.identify(request, database.members())
}
