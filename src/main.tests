// These tests run the real server on a simulated network, disk and clock.
import error
import json
import runtime
import server/scenarios { anonymous, as_user, kill, set_disk_fault, start, TestClient }
import server/verbs { Verbs }
import ./access
import ./craft { Craft }
import ./findings { Findings, Violation }
import ./forecast { model_forecast }
import ./plan { Plan, Snapshot, with_findings }
import ./position { Position }
import ./script { Commands, Script }
import ./sunnier { Cleared, Reported }
import ./views { PlanView, ReportView }
import ./scenes/calls {
  acknowledge, answer, assign, bodies, create, enter, join, log_in, open_poll, refusal, release,
  report, retract, revise, waive, warnings,
}
import ./scenes/setup {
  basis, clear_idle, Crew, early_camera, radio_pass, release_idle, seat_crew, weak_battery,
  with_crew, with_pass,
}

pub const admin_settings: List<Text> = ["ADMIN_NAME=admin", "ADMIN_PASSWORD=admin password"]

pub fn with_server(scene: fn()) { scenarios.run(main, settings: admin_settings, scene) }

// This stands in for an earlier build, which had no rule against a cold camera. It's today's
// server, with a route that saves `early_camera` as that build would have.
fn older_main() {
  with saved_state.Store = database.open() {
    members.add_admin_from_env("ADMIN_NAME", "ADMIN_PASSWORD", database, admin_role)
    http_config = http.Config { staff_role: admin_role }
    http.serve(
      "127.0.0.1",
      scenarios.port,
      http_config,
      sign_in,
      http.coded_errors,
      add_older_routes,
      store: database.upkeep(),
    )
  }
}

fn add_older_routes(edit router: http.Router<Text>) {
  add_routes(edit router)
  router.write("POST /early-camera", create_unflagged)
}

fn create_unflagged(caller: http.SignedIn<Text>, request: http.Request) -> http.Response {
  script = Script { duration: 1_200, commands: json.decode<Commands>(early_camera) }
  database.write(request, caller, (state, tx) => {
    tx.skip_proof()  // These aren't today's findings, as they're proved to be in the real routes.
    begins = state.start_of(state.last_number + 1)
    plan = Plan("Survey", script, begins, access.signature(state, tx)) catch _ {
      fail error.forbidden()
    }

    _ = state.add_plan(with_findings(plan, Findings { ..plan.findings, violations: [] }))
    http.empty(201)
  })
}

pub fn either_build() -> u8 {
  if Env.get("BUILD") == "old" {
    older_main() catch _ { return 1 }
    0
  } else if Env.get("BUILD") == "sunnier" {
    sunnier.serve() catch _ { return 1 }
    0
  } else {
    main()
  }
}

test "a plan that was cleared before a rule was added isn't released in breach of it"
    with scenarios {
  scenarios.run(either_build, settings: admin_settings + ["BUILD=old"], () => {
    crew = seat_crew()
    expect crew.controller.post("/early-camera", "").status() == 201
    expect open_poll(crew.director, 1, 1).status() == 200
    for specialist in [crew.power, crew.thermal, crew.guidance, crew.payload] {
      expect answer(specialist, 1, 1).status() == 200
    }

    kill()
    start(["BUILD=new"])
    reply = release(crew.director, 1, 1)
    expect reply.status() == 409 and reply.text_at("error") == "stale_revision"
    expect crew.thermal.get("/inbox").text_at("plans.0.violations.0.rule") == "cold_camera"
  })
}

test "a start with nothing to recheck keeps a plan cleared, even on a full disk" with scenarios {
  with_crew(crew => {
    _ = create(crew.controller, "[]")
    clear_idle(crew, 1)
    cleared = crew.power.get("/plans/1").body

    kill()
    set_disk_fault(:full, optional: true)
    start([])
    expect crew.power.get("/plans/1").body == cleared
  })
}

// Restarts the server with this ADMIN_NAME, and the password that `enter` uses for it.
fn start_naming(name: Str, build: Str = "new") {
  start(["BUILD={build}", "ADMIN_NAME={name}", "ADMIN_PASSWORD={name} password"])
}

test "a replaced admin keeps their position, and can't seat or relieve anyone" with scenarios {
  scenarios.run(either_build, settings: admin_settings, () => {
    crew = seat_crew()
    (first, pia) = (enter("/login", "admin"), enter("/login", "pia"))
    expect assign(crew.admin, first, "controller").status() == 200
    written = create(crew.admin, "[]")

    // An earlier build would have saved them both as admins.
    if each(false, true) { start_naming("second", "old") }
    start_naming("second")
    for replaced in [crew.admin, log_in("admin")] {
      expect refusal(assign(replaced, pia, "comms")) == "403 forbidden"
      expect refusal(replaced.delete("/crew/{pia.id}")) == "403 forbidden"
      expect create(replaced, "[]").status() == 201
    }

    expect log_in("second").delete("/crew/{first.id}").status() == 204
    expect refusal(crew.admin.get("/crew")) == "403 no_position"
    expect crew.power.get("/plans/1").body == written.body
  })
}

// Only an admin gets as far as being told that there's no such member.
fn is_admin(client: TestClient) -> Bool {
  status = client.delete("/crew/nobody").status()
  expect status is 403 | 404
  status == 404
}

test "a start that neither adds nor names an admin leaves the admin alone" with scenarios {
  with_crew(crew => {
    start_naming("second")
    for (name, password) in [
      ("", "second password"),
      ("admin", "admin password"),
      ("theo", "theo password"),
      ("third", "short"),
      ("second", "another password"),
    ] {
      start(["ADMIN_NAME={name}", "ADMIN_PASSWORD={password}"])
      expect [log_in("second"), crew.admin, crew.thermal].map(is_admin) == [true, false, false]
    }
  })
}

table AdminName | text: Str {
  unset         | ""
  first         | "admin"
  second        | "second"
  capitals      | "SECOND"
  address       | "ops@example.com"
  ordinary      | "ann"
  invalid       | "a/b"
}

data Restart { name: AdminName, has_good_password: Bool, is_old_build: Bool }
type Restarts = List<Restart> where it.size <= 6

test "after any starts, the admins are just those whom the starts have left" (restarts: Restarts)
    with scenarios {
  set_time_limit(2m)
  scenarios.run(either_build, settings: admin_settings, () => {
    var sessions = Map<Text, TestClient>(), admins: List<Text> = ["admin"]
    sessions["admin"] = log_in("admin")
    sessions["ann"] = join("ann").client
    for Restart { name, has_good_password, is_old_build } in restarts {
      account = name.text.lower_ascii()
      start([
        "BUILD={if is_old_build { "old" } else { "new" }}",
        "ADMIN_NAME={name.text}",
        "ADMIN_PASSWORD={if has_good_password { "{account} password" } else { "short" }}",
      ])

      if has_good_password and name is not :unset | :invalid and not sessions.has(account) {
        sessions[account] = log_in(account)
        admins.push(account)
      }

      if admins.has(account) and not is_old_build { admins = [account] }
      expect sessions.any((_, session) => is_admin(session))
      for member, session in sessions { expect is_admin(session) == admins.has(member) }
    }
  })
}

test "whatever fails as an admin is replaced, there's exactly one" with scenarios {
  set_time_limit(2m)
  with_server(() => {
    first = log_in("admin")
    simulate(() => start_naming("second"))
    start(["ADMIN_NAME="])
    reply = anonymous().post("/login", "name=second&password=second+password", :form)
    is_added = reply.status() == 200
    expect is_admin(first) != is_added
    if is_added { expect is_admin(as_user("second").with_login(reply)) }
  })
}

test "a report that can't fit even in the reserve is refused whole" with scenarios {
  with_pass(crew => {
    everything = ["/plans/2", "/plans/3", "/telemetry", "/inbox"]
    before = bodies(crew.power, everything)
    runtime.simulate_memory_shortage(true)
    expect refusal(report(crew.controller, 4_000, weak_battery)) == "507 memory"
    expect bodies(crew.power, everything) == before
  })
}

test "a full server refuses a plan, but still answers a repeat, and gives other refusals first"
    with scenarios {
  with_crew(crew => {
    controller = crew.controller.with_header("idempotency-key", "a")
    created = create(controller, early_camera)
    runtime.simulate_memory_shortage(true)
    refused = report(crew.controller, 0)
    for reply in [create(crew.controller, "[]"), waive(crew.thermal, 1, 1, 0)] {
      expect reply.status() == 507 and reply.body == refused.body
    }

    expect create(controller, early_camera).body == created.body
    expect refusal(create(crew.admin, "[]")) == "403 no_position"
    expect refusal(waive(crew.power, 1, 1, 0)) == "403 wrong_position"
  })
}

// Plays the scene on this build, after the one in sunnier.tests has saved these plans.
fn after_upgrade(plans: [Cleared], scene: fn(Crew)) {
  scenarios.run(either_build, settings: admin_settings + ["BUILD=sunnier"], () => {
    for at, name in ["cora", "dina", "pia", "theo", "gus", "paul", "cleo"] {
      _ = join(name).client.post("/seat", json.object().put("position", Position.all[at]).finish())
    }

    sender = join("sam").client
    for plan in plans {
      expect sender.post("/cleared", json.encode(plan)).status() == 201
    }

    start(["BUILD=new"])
    scene(Crew {
      admin: log_in("admin"),
      controller: log_in("cora"),
      director: log_in("dina"),
      power: log_in("pia"),
      thermal: log_in("theo"),
      guidance: log_in("gus"),
      payload: log_in("paul"),
    })
  })
}

const two_passes = `
  [{"at":0,"action":"point_earth"},{"at":120,"action":"radio_on"},{"at":3120,"action":"radio_off"},
   {"at":3121,"action":"point_sun"},{"at":4241,"action":"point_earth"},
   {"at":4361,"action":"radio_on"},{"at":7000,"action":"radio_off"}]
  `

test "a plan isn't released from an earlier build's prediction, until there's a report"
    with scenarios {
  commands = json.decode<Commands>(two_passes)
  plans = [
    Cleared { duration: 7_320, commands, end_joules: 218_880, is_released: true },
    Cleared { duration: 60, end_joules: 216_480 },
  ]
  after_upgrade(plans, crew => {
    for _ in 0..2 {
      expect refusal(release(crew.director, 2, 1)) == "409 report_needed"
      start([])
    }

    reply = report(crew.controller, 0)
    expect reply.json_at("rechecked") == "[2]"
      and warnings(reply) == ["1 low_battery power 1 6714 606"]
    expect retract(crew.controller, 1).status() == 200
    clear_idle(crew, 2, 3)
    expect refusal(release(crew.director, 2, 3)) == "409 not_ready"
    _ = answer(crew.guidance, 2, 3)
    expect refusal(release(crew.director, 2, 3)) == "409 report_needed"

    _ = report(crew.controller, 0)
    expect acknowledge(crew.power, 2, "low_battery").status() == 200
    expect basis(crew, 2) == (4, "rechecked", 168_880)
    expect waive(crew.power, 2, 4, 0).text_at("rule") == "low_battery"
    clear_idle(crew, 2, 4)
    _ = answer(crew.guidance, 2, 4)
    expect release(crew.director, 2, 4).status() == 200
  })
}

test "an upgrade that moves no plan's start needs no report" with scenarios {
  pass = Cleared { duration: 6_000, commands: json.decode<Commands>(radio_pass), is_released: true }
  after_upgrade([pass, Cleared { duration: 600 }, Cleared { duration: 600 }], crew => {
    expect release(crew.director, 2, 1).status() == 200
  })
}

// In this build, an idle minute takes the battery up by two of these steps.
type Steps = Int where 0 <= it <= 6

fn short_by(steps: Steps) -> Int { 720_000 - 4_800 * steps }

// How an earlier build ended an idle minute, and any report on it and that report's forecast.
data OlderMinute { end: Steps, report: (Steps, Steps)? }

fn OlderMinute.cleared(self) -> Cleared {
  Cleared {
    duration: 60,
    end_joules: short_by(@end),
    is_released: true,
    report: @report.map(((steps, end)) => Reported {
      joules: short_by(steps),
      end_joules: short_by(end),
    }),
  }
}

// Lives through every second of the plans before this one, from the latest report.
fn lived_start(crew: Crew, number: Int) -> Snapshot {
  latest = json.decode<List<ReportView>>(crew.power.get("/telemetry").json_at("reports"))
    .first_where(it => it.retraction is none)
    .map(it => Snapshot { mission_time: it.mission_time, craft: it.craft })
  plans = List.filled_by(number - 1, at => {
    plan = json.decode<PlanView>(crew.power.get("/plans/{at + 1}").body)
    (plan.number, Script { duration: plan.duration, commands: plan.commands }, List<Violation>())
  })

  model_forecast(plans, latest else Snapshot {}).end
}

// A report is some thirds of the way through the released plans.
type Thirds = Int where 0 <= it <= 3
type Event = release | report(Thirds, Steps) | retract | restart
type Events = List<Event> where it.size <= 10

test "after any upgrade, a plan is released just if the commands lead to its start" (
  older: [OlderMinute; 3],
  events: Events,
) with scenarios {
  set_time_limit(5m)
  after_upgrade(older.map(it => it.cleared()) + [Cleared { duration: 60 }], crew => {
    var number = 4
    for event in events + [:release] {
      match event {
        :release => {
          plan = crew.power.get("/plans/{number}")
          revision = plan.int_at("revision")
          _ = open_poll(crew.director, number, revision)
          _ = answer(crew.power, number, revision)
          reply = release(crew.director, number, revision)
          if plan.json_at("start") == json.encode(lived_start(crew, number)) {
            expect reply.status() == 200
            number = create(crew.controller, "[]", 60).int_at("number")
          } else {
            expect reply.status() == 409 and reply.text_at("error") == "report_needed"
          }
        }
        :report(thirds, steps) => _ = report(crew.controller, (number - 1) * 20 * thirds, Craft {
          battery_joules: short_by(steps),
        })
        :retract => for report_number in 1..=crew.power.get("/telemetry").int_at("reports.size") {
          _ = retract(crew.controller, report_number)
        }
        :restart => start([])
      }
    }
  })
}

test "a plan that was saved with a blank title keeps it, and can be revised and released"
    with scenarios {
  after_upgrade([Cleared { title: "   ", duration: 60 }], crew => {
    expect revise(crew.controller, 1, 1, "[]").int_at("revision") == 2
    release_idle(crew, 1)
    expect crew.power.get("/plans/1").text_at("title") == "   "
  })
}

test "a cleared plan needs no room to be released" with scenarios {
  with_pass(crew => {
    runtime.simulate_memory_shortage(true)
    expect release(crew.director, 2, 1).status() == 200
  })
}
