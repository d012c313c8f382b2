// These tests run the real server on a simulated network, disk and clock.
import error
import json
import runtime
import server/access_test { Customer }
import server/request_search
import server/scenarios { anonymous, as_user, kill, set_disk_fault, start, stored_rows, TestClient }
import server/two_worlds
import server/verbs { Verbs }
import ./access
import ./craft { Craft }
import ./findings { Findings, Violation }
import ./forecast { model_forecast, Warning }
import ./model { Act, Model, ModelPlan }
import ./plan { Plan, Snapshot, with_findings }
import ./position { Position }
import ./script { Command, Commands, Script }
import ./sunnier { Cleared, Reported }
import ./views { CommandList, PlanView, ReportView, Task }
import ./scenes/calls {
  acknowledge, answer, assign, bodies, create, enter, join, log_in, open_poll, Person, preview,
  refusal, release, report, retract, revise, waive, warnings,
}
import ./scenes/setup {
  basis, clear_idle, Crew, early_camera, radio_pass, release_idle, seat, seat_crew, weak_battery,
  with_crew, with_pass,
}

pub const admin_settings: List<Text> = ["ADMIN_NAME=admin", "ADMIN_PASSWORD=admin password"]

pub fn with_server(scene: fn()) { scenarios.run(main, settings: admin_settings, scene) }

// This stands in for an earlier build, which had no rule against a cold camera. It's today's
// server, with a route that saves `early_camera` as that build would have.
fn older_main() {
  with saved_state.Store = database.open() {
    members.add_admin_from_env("ADMIN_NAME", "ADMIN_PASSWORD", database, admin_role)
    http_config = http.Config { staff_role: admin_role }
    http.serve(
      "127.0.0.1",
      scenarios.port,
      http_config,
      sign_in,
      http.coded_errors,
      add_older_routes,
      store: database.upkeep(),
    )
  }
}

fn add_older_routes(edit router: http.Router<Text>) {
  add_routes(edit router)
  router.write("POST /early-camera", create_unflagged)
}

fn create_unflagged(caller: http.SignedIn<Text>, request: http.Request) -> http.Response {
  script = Script { duration: 1_200, commands: json.decode<Commands>(early_camera) }
  database.write(request, caller, (state, tx) => {
    tx.skip_proof()  // These aren't today's findings, as they're proved to be in the real routes.
    begins = state.start_of(state.last_number + 1)
    plan = Plan("Survey", script, begins, access.signature(state, tx)) catch _ {
      fail error.forbidden()
    }

    _ = state.add_plan(with_findings(plan, Findings { ..plan.findings, violations: [] }))
    http.empty(201)
  })
}

pub fn either_build() -> u8 {
  if Env.get("BUILD") == "old" {
    older_main() catch _ { return 1 }
    0
  } else if Env.get("BUILD") == "sunnier" {
    sunnier.serve() catch _ { return 1 }
    0
  } else {
    main()
  }
}

test "a plan that was cleared before a rule was added isn't released in breach of it"
    with scenarios {
  scenarios.run(either_build, settings: admin_settings + ["BUILD=old"], () => {
    crew = seat_crew()
    expect crew.controller.post("/early-camera", "").status() == 201
    expect open_poll(crew.director, 1, 1).status() == 200
    for specialist in [crew.power, crew.thermal, crew.guidance, crew.payload] {
      expect answer(specialist, 1, 1).status() == 200
    }

    kill()
    start(["BUILD=new"])
    reply = release(crew.director, 1, 1)
    expect reply.status() == 409 and reply.text_at("error") == "stale_revision"
    expect crew.thermal.get("/inbox").text_at("plans.0.violations.0.rule") == "cold_camera"
  })
}

test "a start with nothing to recheck keeps a plan cleared, even on a full disk" with scenarios {
  with_crew(crew => {
    _ = create(crew.controller, "[]")
    clear_idle(crew, 1)
    cleared = crew.power.get("/plans/1").body

    kill()
    set_disk_fault(:full, optional: true)
    start([])
    expect crew.power.get("/plans/1").body == cleared
  })
}

// The whole crew shares everything, so a "customer" here is a controller with the rest of the crew.
// The set-up takes one plan through every stage, reports on it, and discards another.
fn set_up_customer(name: Str) -> Customer {
  admin = log_in("admin")
  controller = seat(admin, name, "controller")
  (stranger, leaver) = (join("{name}_stranger"), join("{name}_leaver"))
  _ = assign(admin, leaver, "controller")
  _ = admin.delete("/crew/{leaver.id}")

  (director, power, guidance, payload) =
    (log_in("dina"), log_in("pia"), log_in("gus"), log_in("paul"))
  image = `[{"at":0,"action":"take_image"}]`
  number = create(controller, "[]").int_at("number")
  _ = revise(controller, number, 1, image)
  _ = waive(guidance, number, 2, 0)
  _ = guidance.delete("/plans/{number}/waivers/0?revision=2")
  _ = waive(guidance, number, 2, 0)
  _ = waive(payload, number, 2, 1)
  _ = open_poll(director, number, 2)
  for specialist in [power, guidance, payload] {
    expect answer(specialist, number, 2).status() == 200
  }

  // This is rightly refused if the access test has added a plan of its own ahead of this one.
  _ = release(director, number, 2)
  reported = report(controller, 0, Craft { battery_joules: 100_000 })
  _ = acknowledge(power, reported.int_at("number"), "low_battery")
  _ = retract(controller, reported.int_at("number"))
  _ = report(controller, 0)  // This gives the next customer's plan a full battery again.
  _ = controller.delete("/plans/{create(controller, image).int_at("number")}?revision=1")

  Customer {
    people: [controller, director, power, guidance, payload, admin],
    refused: [stranger, leaver].map(it => (it.client, "/* except /join /login /logout /healthz")),
  }
}

fn with_seated_crew(scene: fn()) { with_crew(_ => scene()) }

// With a position free, the access test would assign it, and then couldn't repeat that request.
fn with_every_seat_taken(scene: fn()) {
  with_crew(crew => {
    _ = seat(crew.admin, "cleo", "comms")
    scene()
  })
}

test "every route refuses someone who has no position" with scenarios {
  set_time_limit(5m)
  access_test.run(with_every_seat_taken, set_up_customer, [:shared("/*")])
}

// This sends thousands of generated requests, and fails if one breaks a rule in state.stet, causes
// a panic or gets a 500.
test "no sequence of requests breaks a rule" (seed: request_search.Seed) with scenarios {
  set_time_limit(5m)
  request_search.run(with_seated_crew, seed, set_up_customer)
}

// This plays the scene with and without them, and compares all that the outsiders are sent. It
// leaves out the route by which the admin could take a position, and so stop being an outsider.
test "someone who has no position can't tell that there's a plan or a report" with scenarios {
  set_time_limit(5m)
  two_worlds.run(
    with_seated_crew,
    worlds => {
      (admin, controller, stranger, leaver) =
        (log_in("admin"), log_in("cora"), join("sam"), join("lee"))
      _ = assign(admin, leaver, "comms")
      _ = admin.delete("/crew/{leaver.id}")
      outsiders = [stranger.client, leaver.client, admin, anonymous()]
      _ = worlds.secretly(owner: controller, outsiders, () => {
        _ = report(controller, 0, weak_battery)
        create(controller, early_camera)
      })

      for outsider in outsiders {
        _ = revise(outsider, 1, 1, "[]")
        _ = waive(outsider, 1, 1, 0)
        _ = outsider.delete("/plans/1/waivers/0?revision=1")
        _ = open_poll(outsider, 1, 1)
        _ = answer(outsider, 1, 1)
        _ = release(outsider, 1, 1)
        _ = outsider.delete("/plans/1?revision=1")
        _ = report(outsider, 0)
        _ = preview(outsider, 0)
        _ = acknowledge(outsider, 1, "low_battery")
        _ = retract(outsider, 1)
      }
    },
    except: ["PUT /crew/:id"],
  )
}

test "someone who has left can't see a plan again by repeating a write" with scenarios {
  with_crew(crew => {
    draft = "\"duration\":1200,\"commands\":{early_camera}"
    writes: List<(TestClient, Text, Text, Text)> = [
      (crew.controller, "POST", "/plans", "\{\"title\":\"Survey\",{draft}}"),
      (crew.thermal, "PUT", "/plans/1", "\{\"revision\":1,{draft}}"),
      (crew.thermal, "POST", "/plans/1/waivers", `{"revision":1,"violation":0,"reason":"Brief."}`),
      (crew.director, "POST", "/plans/1/poll", `{"revision":1}`),
      (crew.power, "POST", "/plans/1/answers", `{"revision":1,"vote":"yes"}`),
    ]

    calls = writes.map(((by, method, path, body)) => {
      by.with_header("idempotency-key", path).new_request(method, path, body)
    })

    for call in calls {
      first = call.send()
      expect first.status() / 100 == 2 and call.send().body == first.body
    }

    for name in ["cora", "theo", "dina", "pia"] {
      expect crew.admin.delete("/crew/{enter("/login", name).id}").status() == 204
    }

    kill()
    start([])
    for call in calls {
      again = call.send()
      expect again.status() == 409 and again.text_at("error") == "already_done"
    }
  })
}

// `idle` and `images` end alike, `heater` changes every later start, and `cooling` ends in the same
// state wherever it starts. All but `short` take the same time, so a recheck often stops partway.
type Draft = idle | images | heater | cooling | short

fn Draft.script(self) -> Script {
  commands: List<Command> = match self {
    :idle | :short => []
    :images => [Command { at: 3, action: :take_image }, Command { at: 4, action: :take_image }]
    :heater => [Command { at: 8_999, action: :heater_on }]
    :cooling => [Command { at: 0, action: :heater_off }]
  }

  Script { duration: if self is :short { 60 } else { 9_000 }, commands }
}

type Seated = Position where it is not :comms

// Sends one request to both the server and the model, which have to agree on whether it's allowed.
fn act_on_both(crew: Crew, edit model: Model, at: Int, revision: Int, by: Position, act: Act) {
  (client, number) = (crew.holder(by), model.plans[at].number)
  reply = match act {
    :revise(script) =>
      revise(client, number, revision, json.encode(script.commands), script.duration)
    :discard => client.delete("/plans/{number}?revision={revision}")
    :waive(id) => waive(client, number, revision, id, "{number} {revision} {id}")
    :withdraw(id) => client.delete("/plans/{number}/waivers/{id}?revision={revision}")
    :poll => open_poll(client, number, revision)
    :answer(is_yes) => answer(client, number, revision, if is_yes { "yes" } else { "no" })
    :release => release(client, number, revision)
  }

  expect reply.status() / 100 == if model.apply(at, revision, by, act) { 2 } else { 4 }
}

fn expect_same_plan(crew: Crew, plan: ModelPlan) {
  shown = json.decode<PlanView>(crew.power.get("/plans/{plan.number}").body)
  findings = plan.findings()
  expect (shown.revision, shown.commands) == (plan.revision, plan.script.commands)
  expect (shown.start.mission_time, shown.start.craft) == (plan.start_time, plan.start)
  expect shown.affected == findings.affected
  expect shown.violations.map(it => (it.rule, it.owner, it.from, it.until))
    == findings.violations.map(it => (it.rule, it.owner, Int(it.from), Int(it.until)))
  for id, violation in shown.violations {
    expect violation.waiver?.reason
      == if plan.waived.has(id) { some("{plan.number} {plan.revision} {id}") } else { none }
  }

  expect shown.poll?.positions.map(it => (it.position, it.answer.map(given => given.vote is :yes)))
    == if plan.is_polled {
      some(findings.affected.map(it => (it, plan.said_yes.get(it))))
    } else {
      none
    }

  sent = crew.power.get("/plans/{plan.number}/release")
  expect sent.status() == if plan.is_released { 200 } else { 409 }
  if plan.is_released {
    expect json.decode<CommandList>(sent.body).commands.map(it => (it.mission_time, it.action))
      == plan.script.commands.map(it => (plan.start_time + it.at, it.action))
  }
}

fn expect_same_inbox(crew: Crew, model: Model, position: Position) {
  reply = crew.holder(position).get("/inbox")
  expect warnings(reply) == worded(model, model.open_warnings().filter(it => it.owner == position))

  inbox = json.decode<List<Task>>(reply.json_at("plans"))
  expect inbox.map(task => (task.number, task.violations.map(it => it.id), task.needs_answer))
    == model.plans.filter_map(plan => {
      findings = plan.findings()
      open = List
        .filled_by(findings.violations.size, id => Int(id))
        .filter(id => plan.owner_of(id) == position and not plan.waived.has(id))
      is_asked =
        plan.is_polled and findings.affected.has(position) and not plan.said_yes.has(position)
      if open.is_empty() and not is_asked { return none }
      (plan.number, open, is_asked)
    })
}

type Few = Int where 0 <= it <= 3
type Attempt = revise(Draft) | discard | waive(Few) | withdraw(Few) | poll | answer(Bool) | release

fn Attempt.act(self) -> Act {
  match self {
    :revise(draft) => :revise(draft.script())
    :discard => :discard
    :waive(id) => :waive(id)
    :withdraw(id) => :withdraw(id)
    :poll => :poll
    :answer(is_yes) => :answer(is_yes)
    :release => :release
  }
}

// A flat battery is soon full again, and a camera that's on stays so in every later plan. A slew
// breaks no rule and leaves no trace, but affects guidance.
table Reading | craft: Craft {
  nominal     | Craft {}
  flat        | Craft { battery_joules: 0 }
  heating     | Craft { heater_on: true }
  exposed     | Craft { camera_on: true }
  slewing     | Craft { slew_seconds_left: 100 }
}

// A `Few` picks a plan. `attempt` is made by each position in turn, beginning with the one that's
// given, and `clear` does all that a release needs of the plan. A report is some thirds of the way
// through the released plans, and `acknowledge` leaves out the first few warnings. `retract` tries
// each report from the oldest, and so retracts one at most.
type Move =
  | create(Draft)
  | attempt(Few, Attempt, Seated)
  | attempt_stale(Few, Attempt)
  | clear(Few)
  | release_next
  | hand_over(Seated)
  | report(Few, Reading)
  | acknowledge(Few)
  | retract
  | crash

fn make_move(crew: Crew, edit model: Model, move: Move) {
  seated = Position.all.filter(position => position is not :comms)
  match move {
    :create(draft) => create_in_both(crew, edit model, draft)
    :attempt(pick, attempt, first) => attempt_in_turn(
      crew,
      edit model,
      pick,
      0,
      attempt,
      seated[Int(first)..] + seated[..Int(first)],
    )
    :attempt_stale(pick, attempt) => attempt_in_turn(crew, edit model, pick, 1, attempt, seated)
    :clear(pick) => if not model.plans.is_empty() {
      clear(crew, edit model, pick % model.plans.size)
    }
    :release_next => if model.plans.find_where(plan => not plan.is_released) is some(at) {
      clear(crew, edit model, at)
      act_on_both(crew, edit model, at, model.plans[at].revision, :director, :release)
    }
    :hand_over(position) => {
      seats = crew.admin.get("/crew")
      for at in 0..seats.int_at("crew.size") {
        if seats.text_at("crew.{at}.position") != position.name { continue }
        holder = Person { id: seats.text_at("crew.{at}.id"), client: crew.holder(position) }
        expect crew.admin.delete("/crew/{holder.id}").status() == 204
        expect assign(crew.admin, holder, position.name).status() == 200
      }

      model.vacate(position)
    }
    :report(thirds, reading) =>
      report_to_both(crew, edit model, model.released_until() * thirds / 3, reading.craft)
    :acknowledge(skipped) => for at, warning in model.latest().forecast.warnings {
      if at < skipped { continue }
      for number in Set.of([model.latest().number, model.reports.size - 1, model.reports.size]) {
        for by in seated {
          expect acknowledge(crew.holder(by), number, warning.rule.name).status() / 100
            == if model.acknowledge(number, warning.rule, by) { 2 } else { 4 }
        }
      }
    }
    :retract => for number in 0..=model.reports.size + 1 {
      for by in seated.reversed() { retract_in_both(crew, edit model, number, by) }
    }
    :crash => {
      kill()
      start([])
    }
  }
}

// The model's warnings, in the form that `warnings` gives a reply's.
fn worded(model: Model, expected: [Warning]) -> List<Text> {
  expected.map(
    it => "{model.latest().number} {it.rule} {it.owner} {it.plan} {it.mission_time} {it.seconds}"
  )
}

fn report_to_both(crew: Crew, edit model: Model, mission_time: Int, craft: Craft) {
  rechecked = model.report(Snapshot { mission_time, craft })
  for reply in [
    preview(crew.payload, mission_time, craft),
    report(crew.controller, mission_time, craft),
  ] {
    if rechecked is some(numbers) {
      expect reply.json_at("rechecked") == json.encode(numbers)
      expect reply.json_at("end") == json.encode(model.latest().forecast.end)
      expect warnings(reply) == worded(model, model.latest().forecast.warnings)
    } else {
      expect refusal(reply) == "409 too_old"
    }
  }
}

fn retract_in_both(crew: Crew, edit model: Model, number: Int, by: Position) {
  reply = retract(crew.holder(by), number)
  if model.retract(number, by) is some(rechecked) {
    expect reply.json_at("retraction.rechecked") == json.encode(rechecked)
  } else {
    expect reply.status() / 100 == 4
  }
}

fn create_in_both(crew: Crew, edit model: Model, draft: Draft) {
  script = draft.script()
  model.create(script)
  expect create(crew.controller, json.encode(script.commands), script.duration).int_at("number")
    == model.written
}

// It stops once the plan has changed, so that the rest don't undo or repeat that.
fn attempt_in_turn(
  crew: Crew,
  edit model: Model,
  pick: Few,
  age: Int,
  attempt: Attempt,
  positions: [Position],
) {
  if model.plans.is_empty() { return }
  at = pick % model.plans.size
  plan = copy model.plans[at]
  for position in positions {
    act_on_both(crew, edit model, at, plan.revision - age, position, attempt.act())
    if model.plans.get(at) != plan { return }
  }
}

fn clear(crew: Crew, edit model: Model, at: Int) {
  (revision, findings) = (model.plans[at].revision, model.plans[at].findings())
  for id, violation in findings.violations {
    act_on_both(crew, edit model, at, revision, violation.owner, :waive(id))
  }

  act_on_both(crew, edit model, at, revision, :director, :poll)
  for position in findings.affected {
    act_on_both(crew, edit model, at, revision, position, :answer(true))
  }
}

type Moves = List<Move> where it.size <= 16

// The proofs would allow routes that refused too much, or that passed on the wrong violation or
// vote, or showed the wrong thing. This starts with plans that are all ready for release.
test "the server agrees with a plain model" (drafts: [Draft; 3], moves: Moves) with scenarios {
  set_time_limit(5m)
  with_crew(crew => expect_agreement(crew, drafts, moves))
}

test "a recheck stops at the first plan whose start is the same, which stays cleared"
    with scenarios {
  with_crew(crew => {
    moves: List<Move> = [
      :attempt(0, :revise(:heater), :controller),
      :release_next,
      :release_next,
      :attempt(2, :release, :director),
    ]
    expect_agreement(crew, [:idle, :cooling, :images], moves)
    plans = crew.power.get("/plans")
    expect List.filled_by(3, at => plans.int_at("plans.{at}.revision")) == [1, 2, 2]
    expect plans.text_at("plans.0.status") == "released"
  })
}

test "however a waiver ends, its reason goes with it, and the others stay" with scenarios {
  with_crew(crew => {
    attempt = each(Attempt.discard, :revise(:idle), :revise(:heater), :withdraw(0))
    moves: List<Move> = [:release_next, :attempt(1, attempt, :controller)]
    expect_agreement(crew, [:images, :images, :images], moves)
  })
}

test "the server agrees with the model as reports, releases and discards follow each other"
    with scenarios {
  with_crew(crew => {
    moves: List<Move> = [
      :release_next,
      :report(1, each(Reading.all)),
      :attempt(1, :discard, :director),
      :release_next,
      :acknowledge(0),
      :create(:short),
      :release_next,
      :create(:images),
      :report(each(0, 1, 3), :nominal),
      :crash,
      :release_next,
      :create(:idle),
    ]
    expect_agreement(crew, [:images, :idle, :cooling], moves)
  })
}

test "the server agrees with the model as reports are retracted, before and after releases"
    with scenarios {
  with_crew(crew => {
    moves: List<Move> = [
      :release_next,
      :report(1, each(Reading.nominal, :heating)),
      :acknowledge(0),
      :report(3, each(Reading.all)),
      :report(3, :flat),
      :retract,
      :release_next,
      :retract,
      :release_next,
      :create(:idle),
      :retract,
      :crash,
      :retract,
      :report(0, :flat),
    ]
    expect_agreement(crew, [:images, :idle, :cooling], moves)
  })
}

test "the server agrees with the model on retracting a report that plans were released from" (
  drafts: [Draft; 2],
  truth: Reading,
  mistake: Reading,
) with scenarios {
  set_time_limit(5m)
  with_crew(crew => {
    moves: List<Move> = [
      :report(0, truth),
      :report(0, mistake),
      :release_next,
      :release_next,
      :retract,
      :retract,
    ]
    expect_agreement(crew, drafts, moves)
  })
}

fn expect_agreement(crew: Crew, drafts: [Draft], moves: [Move]) {
  var model = Model {}
  for at, draft in drafts {
    create_in_both(crew, edit model, draft)
    clear(crew, edit model, at)
  }

  for move in moves {
    make_move(crew, edit model, move)
    expect crew.power.get("/plans").int_at("plans.size") == model.plans.size
    for plan in model.plans { expect_same_plan(crew, plan) }
    expect stored_rows("reasons").size == model.plans.sum(plan => plan.waived.size)
    for position in [Position.power, :thermal, :guidance, :payload] {
      expect_same_inbox(crew, model, position)
    }
  }
}

test "someone who has no position is refused, whether or not there's a report" with scenarios {
  with_crew(crew => {
    if each(true, false) { expect report(crew.controller, 0).status() == 201 }
    for outsider in [crew.admin, join("sam").client] {
      for reply in [
        report(outsider, 0),
        report(outsider, 1),
        preview(outsider, 0),
        preview(outsider, 1),
        outsider.get("/telemetry"),
        outsider.get("/telemetry/1"),
        acknowledge(outsider, 1, "low_battery"),
        retract(outsider, 1),
      ] {
        expect refusal(reply) == "403 no_position"
      }
    }
  })
}

test "someone who has left can't see a report again by repeating a request" with scenarios {
  with_pass(crew => {
    (controller, power, thermal) = (
      crew.controller.with_header("idempotency-key", "a"),
      crew.power.with_header("idempotency-key", "b"),
      crew.thermal.with_header("idempotency-key", "c"),
    )
    expect report(controller, 1_000, weak_battery).status() == 201
    expect acknowledge(power, 1, "low_battery").status() == 200
    expect preview(thermal, 1_000).status() == 200
    for name in ["cora", "pia", "theo"] {
      _ = crew.admin.delete("/crew/{enter("/login", name).id}")
    }

    expect refusal(report(controller, 1_000, weak_battery)) == "409 already_done"
    expect refusal(acknowledge(power, 1, "low_battery")) == "409 already_done"
    expect refusal(preview(thermal, 1_000)) == "403 no_position"
  })
}

// Restarts the server with this ADMIN_NAME, and the password that `enter` uses for it.
fn start_naming(name: Str, build: Str = "new") {
  start(["BUILD={build}", "ADMIN_NAME={name}", "ADMIN_PASSWORD={name} password"])
}

test "a replaced admin keeps their position, and can't seat or relieve anyone" with scenarios {
  scenarios.run(either_build, settings: admin_settings, () => {
    crew = seat_crew()
    (first, pia) = (enter("/login", "admin"), enter("/login", "pia"))
    expect assign(crew.admin, first, "controller").status() == 200
    written = create(crew.admin, "[]")

    // An earlier build would have saved them both as admins.
    if each(false, true) { start_naming("second", "old") }
    start_naming("second")
    for replaced in [crew.admin, log_in("admin")] {
      expect refusal(assign(replaced, pia, "comms")) == "403 forbidden"
      expect refusal(replaced.delete("/crew/{pia.id}")) == "403 forbidden"
      expect create(replaced, "[]").status() == 201
    }

    expect log_in("second").delete("/crew/{first.id}").status() == 204
    expect refusal(crew.admin.get("/crew")) == "403 no_position"
    expect crew.power.get("/plans/1").body == written.body
  })
}

// Only an admin gets as far as being told that there's no such member.
fn is_admin(client: TestClient) -> Bool {
  status = client.delete("/crew/nobody").status()
  expect status is 403 | 404
  status == 404
}

test "a start that neither adds nor names an admin leaves the admin alone" with scenarios {
  with_crew(crew => {
    start_naming("second")
    for (name, password) in [
      ("", "second password"),
      ("admin", "admin password"),
      ("theo", "theo password"),
      ("third", "short"),
      ("second", "another password"),
    ] {
      start(["ADMIN_NAME={name}", "ADMIN_PASSWORD={password}"])
      expect [log_in("second"), crew.admin, crew.thermal].map(is_admin) == [true, false, false]
    }
  })
}

table AdminName | text: Str {
  unset         | ""
  first         | "admin"
  second        | "second"
  capitals      | "SECOND"
  address       | "ops@example.com"
  ordinary      | "ann"
  invalid       | "a/b"
}

data Restart { name: AdminName, has_good_password: Bool, is_old_build: Bool }
type Restarts = List<Restart> where it.size <= 6

test "after any starts, the admins are just those whom the starts have left" (restarts: Restarts)
    with scenarios {
  set_time_limit(2m)
  scenarios.run(either_build, settings: admin_settings, () => {
    var sessions = Map<Text, TestClient>(), admins: List<Text> = ["admin"]
    sessions["admin"] = log_in("admin")
    sessions["ann"] = join("ann").client
    for Restart { name, has_good_password, is_old_build } in restarts {
      account = name.text.lower_ascii()
      start([
        "BUILD={if is_old_build { "old" } else { "new" }}",
        "ADMIN_NAME={name.text}",
        "ADMIN_PASSWORD={if has_good_password { "{account} password" } else { "short" }}",
      ])

      if has_good_password and name is not :unset | :invalid and not sessions.has(account) {
        sessions[account] = log_in(account)
        admins.push(account)
      }

      if admins.has(account) and not is_old_build { admins = [account] }
      expect sessions.any((_, session) => is_admin(session))
      for member, session in sessions { expect is_admin(session) == admins.has(member) }
    }
  })
}

test "whatever fails as an admin is replaced, there's exactly one" with scenarios {
  set_time_limit(2m)
  with_server(() => {
    first = log_in("admin")
    simulate(() => start_naming("second"))
    start(["ADMIN_NAME="])
    reply = anonymous().post("/login", "name=second&password=second+password", :form)
    is_added = reply.status() == 200
    expect is_admin(first) != is_added
    if is_added { expect is_admin(as_user("second").with_login(reply)) }
  })
}

test "a report that can't fit even in the reserve is refused whole" with scenarios {
  with_pass(crew => {
    everything = ["/plans/2", "/plans/3", "/telemetry", "/inbox"]
    before = bodies(crew.power, everything)
    runtime.simulate_memory_shortage(true)
    expect refusal(report(crew.controller, 4_000, weak_battery)) == "507 memory"
    expect bodies(crew.power, everything) == before
  })
}

test "a full server refuses a plan, but still answers a repeat, and gives other refusals first"
    with scenarios {
  with_crew(crew => {
    controller = crew.controller.with_header("idempotency-key", "a")
    created = create(controller, early_camera)
    runtime.simulate_memory_shortage(true)
    refused = report(crew.controller, 0)
    for reply in [create(crew.controller, "[]"), waive(crew.thermal, 1, 1, 0)] {
      expect reply.status() == 507 and reply.body == refused.body
    }

    expect create(controller, early_camera).body == created.body
    expect refusal(create(crew.admin, "[]")) == "403 no_position"
    expect refusal(waive(crew.power, 1, 1, 0)) == "403 wrong_position"
  })
}

// Plays the scene on this build, after the one in sunnier.tests has saved these plans.
fn after_upgrade(plans: [Cleared], scene: fn(Crew)) {
  scenarios.run(either_build, settings: admin_settings + ["BUILD=sunnier"], () => {
    for at, name in ["cora", "dina", "pia", "theo", "gus", "paul", "cleo"] {
      _ = join(name).client.post("/seat", json.object().put("position", Position.all[at]).finish())
    }

    sender = join("sam").client
    for plan in plans {
      expect sender.post("/cleared", json.encode(plan)).status() == 201
    }

    start(["BUILD=new"])
    scene(Crew {
      admin: log_in("admin"),
      controller: log_in("cora"),
      director: log_in("dina"),
      power: log_in("pia"),
      thermal: log_in("theo"),
      guidance: log_in("gus"),
      payload: log_in("paul"),
    })
  })
}

const two_passes = `
  [{"at":0,"action":"point_earth"},{"at":120,"action":"radio_on"},{"at":3120,"action":"radio_off"},
   {"at":3121,"action":"point_sun"},{"at":4241,"action":"point_earth"},
   {"at":4361,"action":"radio_on"},{"at":7000,"action":"radio_off"}]
  `

test "a plan isn't released from an earlier build's prediction, until there's a report"
    with scenarios {
  commands = json.decode<Commands>(two_passes)
  plans = [
    Cleared { duration: 7_320, commands, end_joules: 218_880, is_released: true },
    Cleared { duration: 60, end_joules: 216_480 },
  ]
  after_upgrade(plans, crew => {
    for _ in 0..2 {
      expect refusal(release(crew.director, 2, 1)) == "409 report_needed"
      start([])
    }

    reply = report(crew.controller, 0)
    expect reply.json_at("rechecked") == "[2]"
      and warnings(reply) == ["1 low_battery power 1 6714 606"]
    expect retract(crew.controller, 1).status() == 200
    clear_idle(crew, 2, 3)
    expect refusal(release(crew.director, 2, 3)) == "409 not_ready"
    _ = answer(crew.guidance, 2, 3)
    expect refusal(release(crew.director, 2, 3)) == "409 report_needed"

    _ = report(crew.controller, 0)
    expect acknowledge(crew.power, 2, "low_battery").status() == 200
    expect basis(crew, 2) == (4, "rechecked", 168_880)
    expect waive(crew.power, 2, 4, 0).text_at("rule") == "low_battery"
    clear_idle(crew, 2, 4)
    _ = answer(crew.guidance, 2, 4)
    expect release(crew.director, 2, 4).status() == 200
  })
}

test "an upgrade that moves no plan's start needs no report" with scenarios {
  pass = Cleared { duration: 6_000, commands: json.decode<Commands>(radio_pass), is_released: true }
  after_upgrade([pass, Cleared { duration: 600 }, Cleared { duration: 600 }], crew => {
    expect release(crew.director, 2, 1).status() == 200
  })
}

// In this build, an idle minute takes the battery up by two of these steps.
type Steps = Int where 0 <= it <= 6

fn short_by(steps: Steps) -> Int { 720_000 - 4_800 * steps }

// How an earlier build ended an idle minute, and any report on it and that report's forecast.
data OlderMinute { end: Steps, report: (Steps, Steps)? }

fn OlderMinute.cleared(self) -> Cleared {
  Cleared {
    duration: 60,
    end_joules: short_by(@end),
    is_released: true,
    report: @report.map(((steps, end)) => Reported {
      joules: short_by(steps),
      end_joules: short_by(end),
    }),
  }
}

// Lives through every second of the plans before this one, from the latest report.
fn lived_start(crew: Crew, number: Int) -> Snapshot {
  latest = json.decode<List<ReportView>>(crew.power.get("/telemetry").json_at("reports"))
    .first_where(it => it.retraction is none)
    .map(it => Snapshot { mission_time: it.mission_time, craft: it.craft })
  plans = List.filled_by(number - 1, at => {
    plan = json.decode<PlanView>(crew.power.get("/plans/{at + 1}").body)
    (plan.number, Script { duration: plan.duration, commands: plan.commands }, List<Violation>())
  })

  model_forecast(plans, latest else Snapshot {}).end
}

// A report is some thirds of the way through the released plans.
type Event = release | report(Few, Steps) | retract | restart
type Events = List<Event> where it.size <= 10

test "after any upgrade, a plan is released just if the commands lead to its start" (
  older: [OlderMinute; 3],
  events: Events,
) with scenarios {
  set_time_limit(5m)
  after_upgrade(older.map(it => it.cleared()) + [Cleared { duration: 60 }], crew => {
    var number = 4
    for event in events + [:release] {
      match event {
        :release => {
          plan = crew.power.get("/plans/{number}")
          revision = plan.int_at("revision")
          _ = open_poll(crew.director, number, revision)
          _ = answer(crew.power, number, revision)
          reply = release(crew.director, number, revision)
          if plan.json_at("start") == json.encode(lived_start(crew, number)) {
            expect reply.status() == 200
            number = create(crew.controller, "[]", 60).int_at("number")
          } else {
            expect reply.status() == 409 and reply.text_at("error") == "report_needed"
          }
        }
        :report(thirds, steps) => _ = report(crew.controller, (number - 1) * 20 * thirds, Craft {
          battery_joules: short_by(steps),
        })
        :retract => for report_number in 1..=crew.power.get("/telemetry").int_at("reports.size") {
          _ = retract(crew.controller, report_number)
        }
        :restart => start([])
      }
    }
  })
}

test "a plan that was saved with a blank title keeps it, and can be revised and released"
    with scenarios {
  after_upgrade([Cleared { title: "   ", duration: 60 }], crew => {
    expect revise(crew.controller, 1, 1, "[]").int_at("revision") == 2
    release_idle(crew, 1)
    expect crew.power.get("/plans/1").text_at("title") == "   "
  })
}

test "a cleared plan needs no room to be released" with scenarios {
  with_pass(crew => {
    runtime.simulate_memory_shortage(true)
    expect release(crew.director, 2, 1).status() == 200
  })
}
