// The server's routes.
import server/backend
import server/http
import server/verbs { Verbs }
import ./absences
import ./account
import ./account_mail
import ./batches
import ./bouncing
import ./desk_limit
import ./dossier
import ./download
import ./files
import ./moves
import ./officers
import ./overview
import ./people
import ./register
import ./reset
import ./roster
import ./state { database }
import ./trays

// To keep one user from filling the server, add `calls_per_tenant` (`stet doc OVERLOAD`).
pub fn config() -> http.Config {
  http.Config {
    logged_params: ["id"],  // The log shows each mutation's id, so it mustn't be a secret.
  }
}

// A file's add_routes serves its queries and mutations.
pub fn add(edit router: backend.Router) {
  absences.add_routes(edit router)
  account.add_routes(edit router)
  batches.add_routes(edit router)
  bouncing.add_routes(edit router)
  desk_limit.add_routes(edit router)
  dossier.add_routes(edit router)
  files.add_routes(edit router)
  moves.add_routes(edit router)
  officers.add_routes(edit router)
  overview.add_routes(edit router)
  people.add_routes(edit router)
  register.add_routes(edit router)
  reset.add_routes(edit router)
  roster.add_routes(edit router)
  trays.add_routes(edit router)
  router.read("GET /register.csv", download.register_sheet)
  backend.add_sign_out(edit router, database)
  router.background(() => account_mail.send_links(database))
}

// Says who sent each request.
pub fn identify(request: backend.Credentials) -> backend.Identity {
  backend.identify(request, database.members())
}
