// The server's routes.
import server/backend
import server/http
import ./account
import ./account_mail
import ./board
import ./catalog
import ./estimates
import ./kinds
import ./leftovers
import ./lots
import ./people
import ./progress
import ./reset
import ./roster
import ./sales
import ./scale
import ./sign_off
import ./state { database }

pub fn config() -> http.Config {
  http.Config {
    logged_params: ["id"],  // The log shows each mutation's id, so it mustn't be a secret.
    max_body: 4_000_000,    // Confirming the largest catalog sends more than the usual 2 MB.
  }
}

// A file's add_routes serves its queries and mutations.
pub fn add(edit router: backend.Router) {
  account.add_routes(edit router)
  board.add_routes(edit router)
  catalog.add_routes(edit router)
  estimates.add_routes(edit router)
  kinds.add_routes(edit router)
  leftovers.add_routes(edit router)
  lots.add_routes(edit router)
  people.add_routes(edit router)
  progress.add_routes(edit router)
  reset.add_routes(edit router)
  roster.add_routes(edit router)
  sales.add_routes(edit router)
  scale.add_routes(edit router)
  sign_off.add_routes(edit router)
  backend.add_sign_out(edit router, database)
  router.background(() => account_mail.send_codes(database))
  router.background(() => account_mail.send_links(database))
}

// Says who sent each request.
pub fn identify(request: backend.Credentials) -> backend.Identity {
  backend.identify(request, database.members())
}
