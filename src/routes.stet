// The server's routes.
import server/backend
import server/http
import ./account
import ./account_mail
import ./board
import ./crews
import ./errands
import ./farm_fields
import ./farm_zone
import ./order
import ./people
import ./rain_log
import ./rains
import ./reports
import ./reset
import ./sample
import ./state { database }

// To keep one user from filling the server, add `calls_per_tenant` (`stet doc OVERLOAD`).
pub fn config() -> http.Config {
  http.Config {
    logged_params: ["id"],  // The log shows each mutation's id, so it mustn't be a secret.
  }
}

// A file's add_routes serves its queries and mutations.
pub fn add(edit router: backend.Router) {
  account.add_routes(edit router)
  board.add_routes(edit router)
  crews.add_routes(edit router)
  errands.add_routes(edit router)
  farm_fields.add_routes(edit router)
  farm_zone.add_routes(edit router)
  order.add_routes(edit router)
  people.add_routes(edit router)
  rain_log.add_routes(edit router)
  rains.add_routes(edit router)
  reports.add_routes(edit router)
  reset.add_routes(edit router)
  sample.add_routes(edit router)
  backend.add_sign_out(edit router, database)
  router.background(() => account_mail.send_links(database))
}

// Says who sent each request.
pub fn identify(request: backend.Credentials) -> backend.Identity {
  backend.identify(request, database.members())
}
