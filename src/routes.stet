// The server's routes.
import server/backend
import server/http
import ./account
import ./account_mail
import ./answers
import ./crew
import ./follow_ups
import ./history
import ./office
import ./outlook
import ./people
import ./quote_list
import ./quotes
import ./reset
import ./state { database }
import ./worth

// To keep one user from filling the server, add `calls_per_tenant` (`stet doc OVERLOAD`).
pub fn config() -> http.Config {
  http.Config {
    logged_params: ["id"],  // The log shows each mutation's id, so it mustn't be a secret.
  }
}

// A file's add_routes serves its queries and mutations.
pub fn add(edit router: backend.Router) {
  account.add_routes(edit router)
  answers.add_routes(edit router)
  crew.add_routes(edit router)
  follow_ups.add_routes(edit router)
  history.add_routes(edit router)
  office.add_routes(edit router)
  outlook.add_routes(edit router)
  people.add_routes(edit router)
  quote_list.add_routes(edit router)
  quotes.add_routes(edit router)
  reset.add_routes(edit router)
  worth.add_routes(edit router)
  backend.add_sign_out(edit router, database)
  router.background(() => account_mail.send_links(database))
}

// Says who sent each request.
pub fn identify(request: backend.Credentials) -> backend.Identity {
  backend.identify(request, database.members())
}
