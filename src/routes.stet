// The server's routes.
import server/backend
import server/http
import ./account
import ./account_mail
import ./cheers
import ./entries
import ./following
import ./offers
import ./passes
import ./people
import ./preview
import ./races
import ./reset
import ./sample
import ./server_time
import ./state { database }
import ./stretches

// To keep one user from filling the server, add `calls_per_tenant` (`stet doc OVERLOAD`).
pub fn config() -> http.Config {
  http.Config {
    logged_params: ["id"],  // The log shows each mutation's id, so it mustn't be a secret.
  }
}

// A file's add_routes serves its queries and mutations.
pub fn add(edit router: backend.Router) {
  account.add_routes(edit router)
  cheers.add_routes(edit router)
  entries.add_routes(edit router)
  following.add_routes(edit router)
  offers.add_routes(edit router)
  passes.add_routes(edit router)
  people.add_routes(edit router)
  preview.add_routes(edit router)
  races.add_routes(edit router)
  reset.add_routes(edit router)
  sample.add_routes(edit router)
  server_time.add_routes(edit router)
  stretches.add_routes(edit router)
  backend.add_sign_out(edit router, database)
  router.background(() => account_mail.send_codes(database))
  router.background(() => account_mail.send_links(database))
}

// Says who sent each request.
pub fn identify(request: backend.Credentials) -> backend.Identity {
  backend.identify(request, database.members())
}
