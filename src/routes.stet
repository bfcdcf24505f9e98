// The server's routes.
import server/backend
import server/http
import ./account
import ./account_mail
import ./answer_sheets
import ./answers
import ./catalog
import ./departures
import ./discards
import ./history
import ./letters
import ./libraries
import ./loads
import ./missing_sets
import ./overview
import ./people
import ./requests
import ./reset
import ./shortfalls
import ./spreadsheets
import ./state { database }
import ./titles
import ./undo
import ./years

// To keep one user from filling the server, add `calls_per_tenant` (`stet doc OVERLOAD`).
pub fn config() -> http.Config {
  http.Config {
    logged_params: ["id"],  // The log shows each mutation's id, so it mustn't be a secret.

    // Several queries read every library's answer to every title, and outgrow the usual 256 MiB.
    memory: 1 << 30,
  }
}

// An answer to a selection sends back each question that was shown, and so does a sheet's save.
// That's some 40 MB for 20,000 titles with the longest names.
const whole_questionnaire = http.Options { max_body: 64_000_000 }

// A file's add_routes serves its queries and mutations.
pub fn add(edit router: backend.Router) {
  account.add_routes(edit router)
  answer_sheets.add_routes(edit router)
  router.with(whole_questionnaire, group => answers.add_routes(edit group))
  catalog.add_routes(edit router)
  departures.add_routes(edit router)
  discards.add_routes(edit router)
  history.add_routes(edit router)
  libraries.add_routes(edit router)
  router.with(whole_questionnaire, group => loads.add_routes(edit group))
  missing_sets.add_routes(edit router)
  overview.add_routes(edit router)
  people.add_routes(edit router)
  requests.add_routes(edit router)
  reset.add_routes(edit router)
  shortfalls.add_routes(edit router)
  spreadsheets.add_routes(edit router)
  titles.add_routes(edit router)
  undo.add_routes(edit router)
  years.add_routes(edit router)
  backend.add_sign_out(edit router, database)
  router.background(() => account_mail.send_codes(database))
  router.background(() => account_mail.send_links(database))
  router.background(() => letters.send_all())
}

// Says who sent each request.
pub fn identify(request: backend.Credentials) -> backend.Identity {
  backend.identify(request, database.members())
}
