// Who Has That Issue: a queue of article requests among partner libraries.

import cores
import settings
import system
import server/auth
import server/config
import server/http
import server/members
import server/saved_state
import ./accounts
import ./borrowing
import ./catalog
import ./corrections
import ./gaps
import ./journals
import ./lending
import ./libraries
import ./queue
import ./staff
import ./state { consortium_role, database }

fn add_routes(edit router: http.Router<Text>) {
  accounts.add_routes(edit router)
  libraries.add_routes(edit router)
  staff.add_routes(edit router)
  catalog.add_routes(edit router)
  journals.add_routes(edit router)
  borrowing.add_routes(edit router)
  lending.add_routes(edit router)
  gaps.add_routes(edit router)
  corrections.add_routes(edit router)
  router.health("/healthz", () => true)
}

fn sign_in(request: http.SignInRequest) -> auth.SignIn<Text> {
  members.identify_caller(request, database.members())
}

pub fn main() {
  system.private_file_modes()  // so that this machine's other users can't read what it saves
  host = settings.host("HOST") else "127.0.0.1"
  port = settings.port("PORT") else 8080
  http_config = http.Config { max_body: 65_536, staff_role: consortium_role }

  // Check the settings first, since opening the data may upgrade it, and that can't be undone.
  http_config.validate(host)
  with saved_state.Store = database.open() {
    members.add_admin_from_env("ADMIN_NAME", "ADMIN_PASSWORD", database, role: consortium_role)
    queue.route_saved_requests()
    cores.each(config.core_count(port), _ => {
      http.serve(
        host,
        port,
        http_config,
        sign_in,
        http.coded_errors,
        add_routes,
        store: database.upkeep(),
      )
    })
  }
}
