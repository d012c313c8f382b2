// The builds that the scenes in scenes/ run, on a simulated network, disk and clock: this one, and
// stand-ins for three earlier ones.
import error
import json
import server/scenarios
import server/verbs { Verbs }
import ./access
import ./findings { Findings }
import ./plan { Plan, with_findings }
import ./script { Commands, Script }
import ./sunnier
import ./scenes/setup { early_camera }

const admin_settings: List<Text> = ["ADMIN_NAME=admin", "ADMIN_PASSWORD=admin password"]

pub fn with_server(scene: fn()) { scenarios.run(main, settings: admin_settings, scene) }

pub type Build =
  | current
  | several_admins  // It added the admin that a start named, and demoted nobody.
  | no_cold_rule    // It had no rule against a cold camera.
  | sunnier         // Its Sun supplied 250 W. This one is in sunnier.tests.

// Pass this to `start`, to switch to the build.
pub fn Build.setting(self) -> Text { "BUILD={@name}" }

// Plays a scene that begins on one build, and may switch to others.
pub fn with_builds(first: Build, scene: fn()) {
  scenarios.run(run_chosen_build, settings: admin_settings + [first.setting()], scene)
}

fn run_chosen_build() -> u8 {
  name = Env.get("BUILD") else panic("BUILD isn't set")
  match Build.from_name(name) else panic("there's no such build") {
    :current => return main()
    :several_admins => serve_as_earlier_build(has_cold_rule: true) catch _ { return 1 }
    :no_cold_rule => serve_as_earlier_build(has_cold_rule: false) catch _ { return 1 }
    :sunnier => sunnier.serve() catch _ { return 1 }
  }

  0
}

// This has today's routes, but its start rechecks no plan and demotes no admin.
fn serve_as_earlier_build(has_cold_rule: Bool) {
  with saved_state.Store = database.open() {
    members.add_admin_from_env("ADMIN_NAME", "ADMIN_PASSWORD", database, admin_role)
    http.serve(
      "127.0.0.1",
      scenarios.port,
      http.Config { staff_role: admin_role },
      sign_in,
      http.coded_errors,
      router => {
        add_routes(edit router)
        if not has_cold_rule { router.write("POST /early-camera", create_unflagged) }
      },
      store: database.upkeep(),
    )
  }
}

// Saves `early_camera` as a build without the cold camera rule would have.
fn create_unflagged(caller: http.SignedIn<Text>, request: http.Request) -> http.Response {
  script = Script { duration: 1_200, commands: json.decode<Commands>(early_camera) }
  database.write(request, caller, (state, tx) => {
    tx.skip_proof()  // These aren't today's findings, as they're proved to be in the real routes.
    begins = state.start_of(state.last_number + 1)
    plan = Plan("Survey", script, begins, access.signature(state, tx)) catch _ {
      fail error.forbidden()
    }

    _ = state.add_plan(with_findings(plan, Findings { ..plan.findings, violations: [] }))
    http.empty(201)
  })
}
