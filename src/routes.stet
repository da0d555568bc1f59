// The server's routes.
import server/backend
import server/http
import ./account
import ./account_mail
import ./classes
import ./contacts
import ./follow_up
import ./people
import ./public_page
import ./publishing
import ./reset
import ./roster
import ./state { database }
import ./students
import ./timeline
import ./workload
import ./year_publishing
import ./years

// To keep one user from filling the server, add `calls_per_tenant` (`stet doc OVERLOAD`).
pub fn config() -> http.Config {
  http.Config {
    logged_params: ["id"],  // The log shows each mutation's id, so it mustn't be a secret.
  }
}

// A file's add_routes serves its queries and mutations.
pub fn add(edit router: backend.Router) {
  account.add_routes(edit router)
  classes.add_routes(edit router)
  contacts.add_routes(edit router)
  follow_up.add_routes(edit router)
  people.add_routes(edit router)
  public_page.add_routes(edit router)
  publishing.add_routes(edit router)
  reset.add_routes(edit router)
  roster.add_routes(edit router)
  students.add_routes(edit router)
  timeline.add_routes(edit router)
  workload.add_routes(edit router)
  year_publishing.add_routes(edit router)
  years.add_routes(edit router)
  backend.add_sign_out(edit router, database)
  router.background(() => account_mail.send_links(database))
}

// Says who sent each request.
pub fn identify(request: backend.Credentials) -> backend.Identity {
  backend.identify(request, database.members())
}
