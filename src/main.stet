// A service that folds subscriber lists into one consent history, and explains who may be contacted
// about each topic. NOTES.md lists what must never happen.

import cores
import settings
import system
import server/auth
import server/config
import server/http
import server/members
import server/saved_state
import ./access
import ./accounts
import ./audience_routes
import ./batch_routes
import ./history_routes
import ./review_routes
import ./state { database }
import ./topic_routes

fn add_routes(edit router: http.Router<Text>) {
  accounts.add_routes(edit router)
  topic_routes.add_routes(edit router)
  batch_routes.add_routes(edit router)
  review_routes.add_routes(edit router)
  history_routes.add_routes(edit router)
  audience_routes.add_routes(edit router)
  router.health("/healthz", () => true)
}

fn sign_in(request: http.SignInRequest) -> auth.SignIn<Text> {
  members.identify_caller(request, database.members())
}

fn main() {
  system.private_file_modes()  // so that this machine's other users can't read what it saves
  host = settings.host("HOST") else "127.0.0.1"
  port = settings.port("PORT") else 8080

  // The log shows each write's :id, and never an address.
  http_config = http.Config { max_body: 65_536, logged_params: ["id"], staff_role: access.admin }

  // Check the settings first, since opening the data may upgrade it, and that can't be undone.
  http_config.validate(host)
  with saved_state.Store = database.open() {
    state.respell_saved_rows()
    members.add_admin_from_env("ADMIN_NAME", "ADMIN_PASSWORD", database, role: access.admin)
    cores.each(config.core_count(port), _ => {
      http.serve(
        host,
        port,
        http_config,
        sign_in,
        http.coded_errors,
        add_routes,
        store: database.upkeep(),
      )
    })
  }
}
