// The server's routes.
import server/backend
import server/http
import ../share/limits { max_text_length }
import ./account
import ./account_mail
import ./assignments
import ./clients
import ./handover
import ./jobs
import ./memory
import ./people
import ./reset
import ./state { database }
import ./work

// To keep one user from filling the server, add `calls_per_tenant` (`stet doc OVERLOAD`).
pub fn config() -> http.Config {
  http.Config {
    logged_params: ["id"],  // The log shows each mutation's id, so it mustn't be a secret.
  }
}

// JSON can take 12 bytes for a character, and the last megabyte is for the call's other fields. A
// paste of blank rows needs the most memory. Only managers can call the routes that have this.
const room_for_long_texts = http.Options {
  max_body: 12 * max_text_length + 1_000_000,
  memory: 512 << 20,
}

// A file's add_routes serves its queries and mutations.
pub fn add(edit router: backend.Router) {
  account.add_routes(edit router)
  assignments.add_routes(edit router)
  clients.add_routes(edit router)
  handover.add_routes(edit router)
  router.with(room_for_long_texts, group => {
    jobs.add_routes(edit group)
    memory.add_routes(edit group)
  })

  people.add_routes(edit router)
  reset.add_routes(edit router)
  work.add_routes(edit router)
  backend.add_sign_out(edit router, database)
  router.background(() => account_mail.send_codes(database))
  router.background(() => account_mail.send_links(database))
}

// Says who sent each request.
pub fn identify(request: backend.Credentials) -> backend.Identity {
  backend.identify(request, database.members())
}
