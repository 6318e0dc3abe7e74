// The server's routes.
import error
import server/backend
import server/http
import ../share/limits { job_too_long, max_text_length, paste_too_long, translation_too_long }
import ./account
import ./account_mail
import ./assignments
import ./clients
import ./handover
import ./jobs
import ./memory
import ./people
import ./quotes
import ./reset
import ./reversing
import ./state { database }
import ./work

// To keep one user from filling the server, add `calls_per_tenant` (`stet doc OVERLOAD`).
pub fn config() -> http.Config {
  http.Config {
    logged_params: ["id"],  // The log shows each mutation's id, so it mustn't be a secret.
  }
}

// JSON can take 12 bytes for a character, and the last megabyte is for the call's other fields. A
// paste of blank rows needs the most memory. Only managers can call the routes that have this.
const room_for_long_texts = http.Options {
  max_body: 12 * max_text_length + 1_000_000,
  memory: 512 << 20,
}

// Finding a job's matches and reversing a client's pairs may each read every pair, which may take
// all the time that a request has.
const time_for_a_large_memory = http.Options { cpu: 30s }

// A file's add_routes serves its queries and mutations.
pub fn add(edit router: backend.Router) {
  account.add_routes(edit router)
  assignments.add_routes(edit router)
  clients.add_routes(edit router)
  handover.add_routes(edit router)
  router.with(room_for_long_texts, group => {
    jobs.add_routes(edit group)
    memory.add_routes(edit group)
  })

  people.add_routes(edit router)
  reset.add_routes(edit router)
  router.with(time_for_a_large_memory, group => {
    quotes.add_routes(edit group)
    reversing.add_routes(edit group)
    work.add_routes(edit group)
  })

  backend.add_sign_out(edit router, database)
  router.background(() => account_mail.send_links(database))
}

// A request that's too large to read never reaches its export, so its limit is named here.
pub fn error_response(request: http.Request, e: error.Error) -> http.Response {
  is_unread = e.status == 413 and e.cause is :request_check and e.server_kind() is :other
  if not is_unread { return backend.error_response(request, e) }
  backend.error_response(request, error.new(413, size_refusal(request.path)))
}

fn size_refusal(path: Str) -> error.Sentence {
  match path {
    "/_calls/memory/add_batch" => paste_too_long
    "/_calls/jobs/create" => job_too_long
    "/_calls/work/write" => translation_too_long
    _ if path.starts_with("/_calls/jobs/") or path.starts_with("/_calls/memory/") =>
      "Send up to 31 MB at a time."
    else => "Send up to 2 MB at a time."
  }
}

// Says who sent each request.
pub fn identify(request: backend.Credentials) -> backend.Identity {
  backend.identify(request, database.members())
}
