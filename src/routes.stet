// The server's routes.
import server/backend
import server/http
import server/verbs { Verbs }
import ./account
import ./account_mail
import ./calendar
import ./crops
import ./endings
import ./examples
import ./extensions
import ./garden
import ./people
import ./plot
import ./reports
import ./reset
import ./reviews
import ./roster
import ./sowings
import ./state { database }
import ./tasks

// To keep one user from filling the server, add `calls_per_tenant` (`stet doc OVERLOAD`).
pub fn config() -> http.Config {
  http.Config {
    logged_params: ["id"],  // The log shows each mutation's id, so it mustn't be a secret.
  }
}

// A file's add_routes serves its queries and mutations.
pub fn add(edit router: backend.Router) {
  account.add_routes(edit router)
  calendar.add_routes(edit router)
  crops.add_routes(edit router)
  endings.add_routes(edit router)
  examples.add_routes(edit router)
  extensions.add_routes(edit router)
  garden.add_routes(edit router)
  people.add_routes(edit router)
  plot.add_routes(edit router)
  reports.add_routes(edit router)
  reset.add_routes(edit router)
  reviews.add_routes(edit router)
  roster.add_routes(edit router)
  sowings.add_routes(edit router)
  tasks.add_routes(edit router)
  router.stream("GET /photos/:id/:task_id/:position", reports.send_photo)
  backend.add_sign_out(edit router, database)
  router.background(() => account_mail.send_codes(database))
  router.background(() => account_mail.send_links(database))
}

// Says who sent each request.
pub fn identify(request: backend.Credentials) -> backend.Identity {
  backend.identify(request, database.members())
}
