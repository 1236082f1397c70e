// A service that merges field corrections to a gas gathering diagram, and rechecks valve isolation
// plans against it. NOTES.md has the rules that must always hold.

import cores
import settings
import system
import server/auth
import server/config
import server/http
import server/members
import server/saved_state
import ./accounts
import ./diagram_routes
import ./markup_routes
import ./plan_routes
import ./roles { Role }
import ./state { clear_stale_blame, database }

fn add_routes(edit router: http.Router<Text>) {
  accounts.add_routes(edit router)
  diagram_routes.add_routes(edit router)
  markup_routes.add_routes(edit router)
  plan_routes.add_routes(edit router)
  router.health("/healthz", () => true)
}

fn sign_in(request: http.SignInRequest) -> auth.SignIn<Text> {
  members.identify_caller(request, database.members())
}

fn main() {
  system.private_file_modes()  // so that this machine's other users can't read what it saves
  host = settings.host("HOST") else "127.0.0.1"
  port = settings.port("PORT") else 8080
  http_config = http.Config { max_body: 65_536, staff_role: Int(Role.admin), logged_params: ["id"] }

  // Check the settings first, since opening the data may upgrade it, and that can't be undone.
  http_config.validate(host)
  with saved_state.Store = database.open() {
    members.add_admin_from_env("ADMIN_NAME", "ADMIN_PASSWORD", database, Int(Role.admin))
    clear_stale_blame()
    cores.each(config.core_count(port), _ => {
      http.serve(
        host,
        port,
        http_config,
        sign_in,
        http.coded_errors,
        add_routes,
        store: database.upkeep(),
      )
    })
  }
}
