// The server's routes.
import server/backend
import server/http
import ./account
import ./account_mail
import ./chute
import ./cow_record
import ./cows
import ./examinations
import ./farmers
import ./farms
import ./kinds
import ./move_import
import ./move_log
import ./moves
import ./pen_changes
import ./pen_report
import ./pens
import ./people
import ./report
import ./reset
import ./same_cow
import ./sample_farm
import ./spreadsheet
import ./state { database }
import ./visit_sheet
import ./visits

// To keep one user from filling the server, add `calls_per_tenant` (`stet doc OVERLOAD`).
pub fn config() -> http.Config {
  http.Config {
    logged_params: ["id"],  // The log shows each mutation's id, so it mustn't be a secret.
  }
}

// For the routes that read or erase all of a farm's rows. The usual 256 MiB and 10 seconds leave
// little to spare for a farm that's at its limits, and are too little for one that's over them.
const for_whole_farm = http.Options { memory: 1 << 30, cpu: 30s }

// A file's add_routes serves its queries and mutations.
pub fn add(edit router: backend.Router) {
  account.add_routes(edit router)
  chute.add_routes(edit router)
  cow_record.add_routes(edit router)
  examinations.add_routes(edit router)
  farmers.add_routes(edit router)
  kinds.add_routes(edit router)
  move_import.add_routes(edit router)
  moves.add_routes(edit router)
  pen_changes.add_routes(edit router)
  pens.add_routes(edit router)
  people.add_routes(edit router)
  reset.add_routes(edit router)
  same_cow.add_routes(edit router)
  sample_farm.add_routes(edit router)
  router.with(for_whole_farm, group => {
    cows.add_routes(edit group)
    farms.add_routes(edit group)
    move_log.add_routes(edit group)
    pen_report.add_routes(edit group)
    report.add_routes(edit group)
    spreadsheet.add_routes(edit group)
    visit_sheet.add_routes(edit group)
    visits.add_routes(edit group)
  })

  backend.add_sign_out(edit router, database)
  router.background(() => account_mail.send_codes(database))
  router.background(() => account_mail.send_links(database))
}

// Says who sent each request.
pub fn identify(request: backend.Credentials) -> backend.Identity {
  backend.identify(request, database.members())
}
