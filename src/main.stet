// A service that clears a spacecraft's command plans for release. NOTES.md lists the rules that
// must always hold, and README.md says how each is checked.
import cores
import settings
import system
import server/auth
import server/config
import server/http
import server/members
import server/rules
import server/saved_state
import ./accounts
import ./clearance_routes
import ./crew_routes
import ./plan_routes
import ./state { admin_role, database }
import ./telemetry_routes

fn add_routes(edit router: http.Router<Text>) {
  accounts.add_routes(edit router)
  crew_routes.add_routes(edit router)
  plan_routes.add_routes(edit router)
  clearance_routes.add_routes(edit router)
  telemetry_routes.add_routes(edit router)
  router.health("/healthz", () => true)
}

fn sign_in(request: http.SignInRequest) -> auth.SignIn<Text> {
  members.identify_caller(request, database.members())
}

fn main() {
  system.private_file_modes()  // so that this machine's other users can't read what it saves
  host = settings.host("HOST") else "127.0.0.1"
  port = settings.port("PORT") else 8080
  http_config = http.Config {
    max_body: 65_536,
    staff_role: admin_role,
    logged_params: ["id", "number"],
  }

  // Check the settings first, since opening the data may upgrade it, and that can't be undone.
  http_config.validate(host)
  with saved_state.Store = database.open() {
    database.change(rules.no_caller(), (state, _) => state.recheck_unreleased())
    accounts.set_admin_from_env()

    // This spares the first release from flying the whole mission.
    database.change(rules.no_caller(), (state, _) => state.remember_flights()) catch e {
      Log.line("the released plans' flights weren't kept, so releases may be slow: {e}")
    }

    cores.each(config.core_count(port), _ => {
      http.serve(
        host,
        port,
        http_config,
        sign_in,
        http.coded_errors,
        add_routes,
        store: database.upkeep(),
      )
    })
  }
}
