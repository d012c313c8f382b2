// Makes the same moves on the server and on the plain model in model.tests, and compares the two.
import json
import server/scenarios { kill, start, stored_rows }
import ../craft { Craft, Snapshot }
import ../forecast { Warning }
import ../model { Act, Model, ModelPlan }
import ../position { Position }
import ../script { Command, Script }
import ../views { CommandList, PlanView, Task }
import ./calls {
  acknowledge, answer, assign, create, open_poll, Person, preview, refusal, release, report,
  retract, revise, waive, warnings,
}
import ./setup { Crew, with_crew }

// `idle` and `images` end alike, `heater` changes every later start, and `cooling` ends in the same
// state wherever it starts. All but `short` take the same time, so a recheck often stops partway.
type Draft = idle | images | heater | cooling | short

fn Draft.script(self) -> Script {
  commands: List<Command> = match self {
    :idle | :short => []
    :images => [Command { at: 3, action: :take_image }, Command { at: 4, action: :take_image }]
    :heater => [Command { at: 8_999, action: :heater_on }]
    :cooling => [Command { at: 0, action: :heater_off }]
  }

  Script { duration: if self is :short { 60 } else { 9_000 }, commands }
}

type Few = Int where 0 <= it <= 3
type Attempt = revise(Draft) | discard | waive(Few) | withdraw(Few) | poll | answer(Bool) | release

fn Attempt.act(self) -> Act {
  match self {
    :revise(draft) => :revise(draft.script())
    :discard => :discard
    :waive(id) => :waive(id)
    :withdraw(id) => :withdraw(id)
    :poll => :poll
    :answer(is_yes) => :answer(is_yes)
    :release => :release
  }
}

// A flat battery is soon full again, and a camera that's on stays so in every later plan. A slew
// breaks no rule and leaves no trace, but affects guidance.
table Reading | craft: Craft {
  nominal     | Craft {}
  flat        | Craft { battery_joules: 0 }
  heating     | Craft { heater_on: true }
  exposed     | Craft { camera_on: true }
  slewing     | Craft { slew_seconds_left: 100 }
}

// A `Few` picks a plan. `attempt` is made by each position in turn, beginning with the one that's
// given, and `clear` does all that a release needs of the plan. A report is some thirds of the way
// through the released plans, and `acknowledge` leaves out the first few warnings. `retract` tries
// each report from the oldest, and so retracts one at most.
type Move =
  | create(Draft)
  | attempt(Few, Attempt, Position)
  | attempt_stale(Few, Attempt)
  | clear(Few)
  | release_next
  | hand_over(Position)
  | report(Few, Reading)
  | acknowledge(Few)
  | retract
  | crash

type Moves = List<Move> where it.size <= 16

// Sends one request to both the server and the model, which have to agree on whether it's allowed.
fn act_on_both(crew: Crew, edit model: Model, at: Int, revision: Int, by: Position, act: Act) {
  (client, number) = (crew.holder(by), model.plans[at].number)
  reply = match act {
    :revise(script) =>
      revise(client, number, revision, json.encode(script.commands), script.duration)
    :discard => client.delete("/plans/{number}?revision={revision}")
    :waive(id) => waive(client, number, revision, id, "{number} {revision} {id}")
    :withdraw(id) => client.delete("/plans/{number}/waivers/{id}?revision={revision}")
    :poll => open_poll(client, number, revision)
    :answer(is_yes) => answer(client, number, revision, if is_yes { "yes" } else { "no" })
    :release => release(client, number, revision)
  }

  expect reply.status() / 100 == if model.apply(at, revision, by, act) { 2 } else { 4 }
}

fn create_in_both(crew: Crew, edit model: Model, draft: Draft) {
  script = draft.script()
  model.create(script)
  expect create(crew.controller, json.encode(script.commands), script.duration).int_at("number")
    == model.written
}

// It stops once the plan has changed, so that the rest don't undo or repeat that.
fn attempt_in_turn(
  crew: Crew,
  edit model: Model,
  pick: Few,
  age: Int,
  attempt: Attempt,
  positions: [Position],
) {
  if model.plans.is_empty() { return }
  at = pick % model.plans.size
  plan = copy model.plans[at]
  for position in positions {
    act_on_both(crew, edit model, at, plan.revision - age, position, attempt.act())
    if model.plans.get(at) != plan { return }
  }
}

fn clear(crew: Crew, edit model: Model, at: Int) {
  (revision, findings) = (model.plans[at].revision, model.plans[at].findings())
  for id, violation in findings.violations {
    act_on_both(crew, edit model, at, revision, violation.owner, :waive(id))
  }

  act_on_both(crew, edit model, at, revision, :director, :poll)
  for position in findings.affected {
    act_on_both(crew, edit model, at, revision, position, :answer(true))
  }
}

// The model's warnings, in the form that `warnings` gives a reply's.
fn worded(model: Model, expected: [Warning]) -> List<Text> {
  expected.map(
    it => "{model.latest().number} {it.rule} {it.owner} {it.plan} {it.mission_time} {it.seconds}"
  )
}

fn report_to_both(crew: Crew, edit model: Model, mission_time: Int, craft: Craft) {
  rechecked = model.report(Snapshot { mission_time, craft })
  for reply in [
    preview(crew.payload, mission_time, craft),
    report(crew.controller, mission_time, craft),
  ] {
    if rechecked is some(numbers) {
      expect reply.json_at("rechecked") == json.encode(numbers)
      expect reply.json_at("end") == json.encode(model.latest().forecast.end)
      expect warnings(reply) == worded(model, model.latest().forecast.warnings)
    } else {
      expect refusal(reply) == "409 too_old"
    }
  }
}

fn retract_in_both(crew: Crew, edit model: Model, number: Int, by: Position) {
  reply = retract(crew.holder(by), number)
  if model.retract(number, by) is some(rechecked) {
    expect reply.json_at("retraction.rechecked") == json.encode(rechecked)
  } else {
    expect reply.status() / 100 == 4
  }
}

fn make_move(crew: Crew, edit model: Model, move: Move) {
  match move {
    :create(draft) => create_in_both(crew, edit model, draft)
    :attempt(pick, attempt, first) => attempt_in_turn(
      crew,
      edit model,
      pick,
      0,
      attempt,
      Position.all[Int(first)..] + Position.all[..Int(first)],
    )
    :attempt_stale(pick, attempt) =>
      attempt_in_turn(crew, edit model, pick, 1, attempt, Position.all)
    :clear(pick) => if not model.plans.is_empty() {
      clear(crew, edit model, pick % model.plans.size)
    }
    :release_next => if model.plans.find_where(plan => not plan.is_released) is some(at) {
      clear(crew, edit model, at)
      act_on_both(crew, edit model, at, model.plans[at].revision, :director, :release)
    }
    :hand_over(position) => {
      seats = crew.admin.get("/crew")
      for at in 0..seats.int_at("crew.size") {
        if seats.text_at("crew.{at}.position") != position.name { continue }
        holder = Person { id: seats.text_at("crew.{at}.id"), client: crew.holder(position) }
        expect crew.admin.delete("/crew/{holder.id}").status() == 204
        expect assign(crew.admin, holder, position.name).status() == 200
      }

      model.vacate(position)
    }
    :report(thirds, reading) =>
      report_to_both(crew, edit model, model.released_until() * thirds / 3, reading.craft)
    :acknowledge(skipped) => for at, warning in model.latest().forecast.warnings {
      if at < skipped { continue }
      for number in Set.of([model.latest().number, model.reports.size - 1, model.reports.size]) {
        for by in Position.all {
          expect acknowledge(crew.holder(by), number, warning.rule.name).status() / 100
            == if model.acknowledge(number, warning.rule, by) { 2 } else { 4 }
        }
      }
    }
    :retract => for number in 0..=model.reports.size + 1 {
      for by in Position.all.reversed() { retract_in_both(crew, edit model, number, by) }
    }
    :crash => {
      kill()
      start([])
    }
  }
}

fn expect_same_plan(crew: Crew, plan: ModelPlan) {
  shown = json.decode<PlanView>(crew.power.get("/plans/{plan.number}").body)
  findings = plan.findings()
  expect (shown.revision, shown.commands) == (plan.revision, plan.script.commands)
  expect (shown.start.mission_time, shown.start.craft) == (plan.start_time, plan.start)
  expect shown.affected == findings.affected
  expect shown.violations.map(it => (it.rule, it.owner, it.from, it.until))
    == findings.violations.map(it => (it.rule, it.owner, Int(it.from), Int(it.until)))
  for id, violation in shown.violations {
    expect violation.waiver?.reason
      == if plan.waived.has(id) { some("{plan.number} {plan.revision} {id}") } else { none }
  }

  expect shown.poll?.positions.map(it => (it.position, it.answer.map(given => given.vote is :yes)))
    == if plan.is_polled {
      some(findings.affected.map(it => (it, plan.said_yes.get(it))))
    } else {
      none
    }

  sent = crew.power.get("/plans/{plan.number}/release")
  expect sent.status() == if plan.is_released { 200 } else { 409 }
  if plan.is_released {
    expect json.decode<CommandList>(sent.body).commands.map(it => (it.mission_time, it.action))
      == plan.script.commands.map(it => (plan.start_time + it.at, it.action))
  }
}

fn expect_same_inbox(crew: Crew, model: Model, position: Position) {
  reply = crew.holder(position).get("/inbox")
  expect warnings(reply) == worded(model, model.open_warnings().filter(it => it.owner == position))

  inbox = json.decode<List<Task>>(reply.json_at("plans"))
  expect inbox.map(task => (task.number, task.violations.map(it => it.id), task.needs_answer))
    == model.plans.filter_map(plan => {
      findings = plan.findings()
      open = List
        .filled_by(findings.violations.size, id => Int(id))
        .filter(id => plan.owner_of(id) == position and not plan.waived.has(id))
      is_asked =
        plan.is_polled and findings.affected.has(position) and not plan.said_yes.has(position)
      if open.is_empty() and not is_asked { return none }
      (plan.number, open, is_asked)
    })
}

fn expect_agreement(crew: Crew, drafts: [Draft], moves: [Move]) {
  var model = Model {}
  for at, draft in drafts {
    create_in_both(crew, edit model, draft)
    clear(crew, edit model, at)
  }

  for move in moves {
    make_move(crew, edit model, move)
    expect crew.power.get("/plans").int_at("plans.size") == model.plans.size
    for plan in model.plans { expect_same_plan(crew, plan) }
    expect stored_rows("reasons").size == model.plans.sum(plan => plan.waived.size)
    for position in [Position.power, :thermal, :guidance, :payload, :comms] {
      expect_same_inbox(crew, model, position)
    }
  }
}

// The proofs would allow routes that refused too much, or that passed on the wrong violation or
// vote, or showed the wrong thing. This starts with plans that are all ready for release.
test "the server agrees with a plain model" (drafts: [Draft; 3], moves: Moves) with scenarios {
  set_time_limit(5m)
  with_crew(crew => expect_agreement(crew, drafts, moves))
}

test "a recheck stops at the first plan whose start is the same, which stays cleared"
    with scenarios {
  with_crew(crew => {
    moves: List<Move> = [
      :attempt(0, :revise(:heater), :controller),
      :release_next,
      :release_next,
      :attempt(2, :release, :director),
    ]
    expect_agreement(crew, [:idle, :cooling, :images], moves)
    plans = crew.power.get("/plans")
    expect List.filled_by(3, at => plans.int_at("plans.{at}.revision")) == [1, 2, 2]
    expect plans.text_at("plans.0.status") == "released"
  })
}

test "however a waiver ends, its reason goes with it, and the others stay" with scenarios {
  with_crew(crew => {
    attempt = each(Attempt.discard, :revise(:idle), :revise(:heater), :withdraw(0))
    moves: List<Move> = [:release_next, :attempt(1, attempt, :controller)]
    expect_agreement(crew, [:images, :images, :images], moves)
  })
}

test "the server agrees with the model as reports, releases and discards follow each other"
    with scenarios {
  with_crew(crew => {
    moves: List<Move> = [
      :release_next,
      :report(1, each(Reading.all)),
      :attempt(1, :discard, :director),
      :release_next,
      :acknowledge(0),
      :create(:short),
      :release_next,
      :create(:images),
      :report(each(0, 1, 3), :nominal),
      :crash,
      :release_next,
      :create(:idle),
    ]
    expect_agreement(crew, [:images, :idle, :cooling], moves)
  })
}

test "the server agrees with the model as reports are retracted, before and after releases"
    with scenarios {
  with_crew(crew => {
    moves: List<Move> = [
      :release_next,
      :report(1, each(Reading.nominal, :heating)),
      :acknowledge(0),
      :report(3, each(Reading.all)),
      :report(3, :flat),
      :retract,
      :release_next,
      :retract,
      :release_next,
      :create(:idle),
      :retract,
      :crash,
      :retract,
      :report(0, :flat),
    ]
    expect_agreement(crew, [:images, :idle, :cooling], moves)
  })
}

test "the server agrees with the model on retracting a report that plans were released from" (
  drafts: [Draft; 2],
  truth: Reading,
  mistake: Reading,
) with scenarios {
  set_time_limit(5m)
  with_crew(crew => {
    moves: List<Move> = [
      :report(0, truth),
      :report(0, mistake),
      :release_next,
      :release_next,
      :retract,
      :retract,
    ]
    expect_agreement(crew, drafts, moves)
  })
}
