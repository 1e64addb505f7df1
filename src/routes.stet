// The server's routes.
import server/backend
import server/http
import ./account
import ./account_mail
import ./games
import ./house
import ./people
import ./playing
import ./reset
import ./seats
import ./state { database }
import ./tables

pub fn config() -> http.Config {
  http.Config {
    logged_params: ["id"],  // The log shows each mutation's id, so it mustn't be a secret.

    // Anyone can make an account, so none may flood the log or search for invitations.
    calls_per_tenant: 32,
    calls_per_tenant_per_second: 50,
  }
}

// A file's add_routes serves its queries and mutations.
pub fn add(edit router: backend.Router) {
  account.add_routes(edit router)
  games.add_routes(edit router)
  people.add_routes(edit router)
  playing.add_routes(edit router)
  reset.add_routes(edit router)
  seats.add_routes(edit router)
  tables.add_routes(edit router)
  backend.add_sign_out(edit router, database)
  router.background(() => house.take_turns())
  router.background(() => account_mail.send_codes(database))
  router.background(() => account_mail.send_links(database))
}

// Says who sent each request.
pub fn identify(request: backend.Credentials) -> backend.Identity {
  backend.identify(request, database.members())
}
