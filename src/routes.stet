// The server's routes.
import server/backend
import server/http
import ./accepting
import ./account
import ./account_mail
import ./buyers
import ./notices
import ./offers
import ./people
import ./places
import ./preparing
import ./relatives
import ./reset
import ./state { database }
import ./stays

pub fn config() -> http.Config {
  http.Config {
    logged_params: ["id"],  // The log shows each mutation's id, so it mustn't be a secret.
  }
}

// A file's add_routes serves its queries and mutations.
pub fn add(edit router: backend.Router) {
  accepting.add_routes(edit router)
  account.add_routes(edit router)
  buyers.add_routes(edit router)
  offers.add_routes(edit router)
  people.add_routes(edit router)
  places.add_routes(edit router)
  preparing.add_routes(edit router)
  relatives.add_routes(edit router)
  reset.add_routes(edit router)
  stays.add_routes(edit router)
  backend.add_sign_out(edit router, database)
  router.background(() => account_mail.send_links(database))
  router.background(() => notices.send_all())
}

// Says who sent each request.
pub fn identify(request: backend.Credentials) -> backend.Identity {
  backend.identify(request, database.members())
}
