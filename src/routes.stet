// The server's routes.
import server/backend
import server/http
import ./account
import ./account_mail
import ./evenings
import ./fence
import ./households
import ./knock_mail
import ./knocks
import ./people
import ./puzzles
import ./reset
import ./sitting_out
import ./state { database }
import ./streets
import ./switches

// To keep one user from filling the server, add `calls_per_tenant` (`stet doc OVERLOAD`).
pub fn config() -> http.Config {
  http.Config {
    logged_params: ["id"],  // The log shows each mutation's id, so it mustn't be a secret.
  }
}

// A file's add_routes serves its queries and mutations.
pub fn add(edit router: backend.Router) {
  account.add_routes(edit router)
  evenings.add_routes(edit router)
  fence.add_routes(edit router)
  households.add_routes(edit router)
  knocks.add_routes(edit router)
  people.add_routes(edit router)
  puzzles.add_routes(edit router)
  reset.add_routes(edit router)
  sitting_out.add_routes(edit router)
  streets.add_routes(edit router)
  switches.add_routes(edit router)
  backend.add_sign_out(edit router, database)
  router.background(() => account_mail.send_codes(database))
  router.background(() => account_mail.send_links(database))
  router.background(() => knock_mail.send_queued())
}

// Says who sent each request.
pub fn identify(request: backend.Credentials) -> backend.Identity {
  backend.identify(request, database.members())
}
