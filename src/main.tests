// These tests run the real server on a simulated network, disk and clock.
import error
import json
import server/scenarios
import server/verbs { Verbs }
import ./access
import ./findings { Findings }
import ./plan { Plan, with_findings }
import ./script { Commands, Script }
import ./sunnier
import ./scenes/setup { early_camera }

pub const admin_settings: List<Text> = ["ADMIN_NAME=admin", "ADMIN_PASSWORD=admin password"]

pub fn with_server(scene: fn()) { scenarios.run(main, settings: admin_settings, scene) }

// This stands in for an earlier build, which had no rule against a cold camera. It's today's
// server, with a route that saves `early_camera` as that build would have.
fn older_main() {
  with saved_state.Store = database.open() {
    members.add_admin_from_env("ADMIN_NAME", "ADMIN_PASSWORD", database, admin_role)
    http_config = http.Config { staff_role: admin_role }
    http.serve(
      "127.0.0.1",
      scenarios.port,
      http_config,
      sign_in,
      http.coded_errors,
      add_older_routes,
      store: database.upkeep(),
    )
  }
}

fn add_older_routes(edit router: http.Router<Text>) {
  add_routes(edit router)
  router.write("POST /early-camera", create_unflagged)
}

fn create_unflagged(caller: http.SignedIn<Text>, request: http.Request) -> http.Response {
  script = Script { duration: 1_200, commands: json.decode<Commands>(early_camera) }
  database.write(request, caller, (state, tx) => {
    tx.skip_proof()  // These aren't today's findings, as they're proved to be in the real routes.
    begins = state.start_of(state.last_number + 1)
    plan = Plan("Survey", script, begins, access.signature(state, tx)) catch _ {
      fail error.forbidden()
    }

    _ = state.add_plan(with_findings(plan, Findings { ..plan.findings, violations: [] }))
    http.empty(201)
  })
}

pub fn either_build() -> u8 {
  if Env.get("BUILD") == "old" {
    older_main() catch _ { return 1 }
    0
  } else if Env.get("BUILD") == "sunnier" {
    sunnier.serve() catch _ { return 1 }
    0
  } else {
    main()
  }
}
