// A service that works out how many submissions a literary agency can accept in each genre, from
// its readers' pace and the pages that are already waiting. NOTES.md lists its rules.

import cores
import settings
import system
import server/auth
import server/config
import server/http
import server/members
import server/saved_state
import ./accounts
import ./agency
import ./backlog
import ./moving
import ./privacy
import ./readers
import ./reading
import ./reports
import ./serving
import ./state { database, staff_role }
import ./waitlist_routes
import ./writers

fn add_routes(edit router: http.Router<Text>) {
  accounts.add_routes(edit router)
  agency.add_routes(edit router)
  backlog.add_routes(edit router)
  moving.add_routes(edit router)
  readers.add_routes(edit router)
  reading.add_routes(edit router)
  reports.add_routes(edit router)
  waitlist_routes.add_routes(edit router)
  writers.add_routes(edit router)
  router.background(() => serving.run())
  router.health("/healthz", () => true)
}

fn sign_in(request: http.SignInRequest) -> auth.SignIn<Text> {
  members.identify_caller(request, database.members())
}

// HOSTS lists the names that the server answers to, and DATA is the folder for its data.
fn main() {
  system.private_file_modes()  // so that this machine's other users can't read what it saves
  host = settings.host("HOST") else "127.0.0.1"
  port = settings.port("PORT") else 8080
  http_config = http.Config { max_body: 65_536, staff_role, logged_params: ["id"] }

  // Check the settings first, since opening the data may upgrade it, and that can't be undone.
  http_config.validate(host)
  with saved_state.Store = database.open() {
    members.add_admin_from_env("ADMIN_NAME", "ADMIN_PASSWORD", database, staff_role)
    cores.each(config.core_count(port), _ => {
      http.serve(
        host,
        port,
        http_config,
        sign_in,
        http.coded_errors,
        add_routes,
        store: database.upkeep(),
      )
    })
  }
}
