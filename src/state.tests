// These tests break each rule in `State.rules` on purpose. The routes never do, so nothing else
// would notice if a rule were weakened or removed.
import ./craft { Craft, Snapshot }
import ./findings { Findings, Violation }
import ./fixtures { signed }
import ./forecast { Acknowledgement }
import ./plan { all_clear_for, with_findings }
import ./refusals { Refusal }
import ./script { Command, Script }

// Returns the name of the rule that stops this member from making this edit, if one does.
fn broken_rule(before: State, member_id: Str, make_edit: fn(edit State), role: Int = 0) -> Text? {
  var after = copy before, tx = saved_state.fake_tx(member_id, Moment.epoch(), role)
  make_edit(edit after)
  saved_state.run_rules(before, after, edit tx)
  tx.broken_rule.map(rule => "{rule.text()}")
}

test "only an admin assigns positions" {
  seat = Seat { name: "ann", position: :director }
  expect broken_rule(State {}, "root", state => state.crew.put("ann", seat), admin_role) is none
  expect broken_rule(State {}, "ann", state => state.crew.put("ann", seat))
    == "only an admin assigns positions"
}

fn idle_plan(start: Snapshot, duration: Int = 60) -> Plan {
  Plan("idle", Script { duration, commands: [] }, start, signed(:controller))
}

// Each position is held by a member whose id is its name, and there are two plans of a minute.
fn mission() -> State {
  var state = State { last_number: 2 }
  for position in Position.all {
    state.crew.put(position.name, Seat { name: position.name, position })
  }

  for number in 1..=2 { state.plans.put(number, idle_plan(state.start_of(number))) }
  state
}

fn add_plan(edit state: State, plan: Plan) { _ = state.add_plan(plan) }

test "a plan starts where the preceding one ends" {
  rule = "a plan starts where the preceding one ends"
  expect broken_rule(mission(), "controller", state => add_plan(edit state, idle_plan(Snapshot {
    mission_time: 120,
  }))) is none

  expect broken_rule(mission(), "controller", state => add_plan(edit state, idle_plan(Snapshot {})))
    == rule
  expect broken_rule(
    mission(),
    "controller",
    state => state.plans.put(1, idle_plan(Snapshot {}, 61)),
  ) == rule
  expect broken_rule(mission(), "controller", state => state.plans.remove(1)) == rule
}

const own_signature = "people sign only for themselves, in a position that they hold"

fn edit_plan(edit state: State, number: Int, change: fn(edit Plan) fails Refusal) {
  expect state.plans.update(number, change)
  _ = state.recheck_after(number)
}

test "people sign only for themselves, in a position that they hold" {
  var state = mission()
  radio = Script { duration: 60, commands: [Command { at: 0, action: :radio_on }] }
  edit_plan(edit state, 1, plan => plan.revise(1, radio, signed(:controller)))

  for (member_id, signer, expected) in [
    ("comms", "comms", none),
    ("power", "comms", some(own_signature)),
    ("power", "power", some(own_signature)),
  ] {
    signature = Signature { ..signed(:comms), member_id: signer }
    expect broken_rule(state, member_id, after => {
      edit_plan(edit after, 1, plan => plan.waive(2, 0, signature))
      after.reasons.put((1, 2, 0), "brief")
    }) == expected
  }

  expect broken_rule(state, "power", after => add_plan(edit after, idle_plan(after.start_of(3))))
    == own_signature
}

test "a reason comes and goes only with its waiver" {
  var state = mission()
  radio = Script { duration: 60, commands: [Command { at: 0, action: :radio_on }] }
  edit_plan(edit state, 1, plan => plan.revise(1, radio, signed(:controller)))
  rule = "a reason comes and goes only with its waiver"
  expect broken_rule(state, "comms", after => after.reasons.put((1, 2, 0), "early")) == rule

  edit_plan(edit state, 1, plan => plan.waive(2, 0, signed(:comms)))
  state.reasons.put((1, 2, 0), "brief")
  expect broken_rule(state, "comms", after => after.reasons.put((1, 2, 0), "reworded")) == rule
  expect broken_rule(state, "comms", after => after.reasons.remove((1, 2, 0))) == rule
  for key in [(1, 1, 0), (1, 3, 0), (3, 2, 0)] {
    expect broken_rule(state, "comms", after => after.reasons.put(key, "elsewhere")) == rule
  }
}

test "nobody opens a poll or answers one in another's name" {
  var state = mission()
  expect broken_rule(
    state,
    "power",
    after => edit_plan(edit after, 1, plan => plan.open_poll(1, signed(:director))),
  ) == own_signature

  edit_plan(edit state, 1, plan => plan.open_poll(1, signed(:director)))
  for (member_id, expected) in [("power", none), ("director", some(own_signature))] {
    expect broken_rule(
      state,
      member_id,
      after => edit_plan(edit after, 1, plan => plan.answer(1, :yes, none, signed(:power))),
    ) == expected
  }
}

// A mission in which both plans have been polled, and power has said yes.
fn polled_mission() -> State {
  var state = mission()
  for number in 1..=2 {
    edit_plan(edit state, number, plan => {
      plan.open_poll(1, signed(:director))
      plan.answer(1, :yes, none, signed(:power))
    })
  }

  state
}

fn release(edit state: State, number: Int) {
  edit_plan(
    edit state,
    number,
    plan => plan.release(plan.revision, all_clear_for(plan), signed(:director)),
  )
}

test "plans are released in order, by the director, and then never change" {
  var state = polled_mission()
  expect broken_rule(state, "director", after => release(edit after, 1)) is none
  expect broken_rule(state, "power", after => release(edit after, 1)) == own_signature
  expect broken_rule(state, "director", after => release(edit after, 2))
    == "plans are released in order"

  for number in 1..=2 { release(edit state, number) }
  rule = "a released plan never changes"
  expect broken_rule(state, "director", after => after.plans.remove(2)) == rule
  expect broken_rule(state, "controller", after => after.plans.put(2, idle_plan(after.start_of(2))))
    == rule
}

test "a yes from someone who has left the position releases nothing" {
  var state = polled_mission()
  state.crew.remove("power")
  expect broken_rule(state, "director", after => release(edit after, 1))
    == "a release has a yes from whoever now holds each affected position"
}

test "a release rests on today's operating rules" {
  var state = mission()
  image = Script { duration: 60, commands: [Command { at: 0, action: :take_image }] }
  edit_plan(edit state, 1, plan => {
    plan.revise(1, image, signed(:controller))
    plan = with_findings(plan, Findings { ..plan.findings, violations: [], affected: [:power] })
    plan.open_poll(2, signed(:director))
    plan.answer(2, :yes, none, signed(:power))
  })

  expect broken_rule(state, "director", after => release(edit after, 1))
    == "a release rests on today's operating rules"
}

test "a plan's number is never used again" {
  rule = "a plan's number is never used again"
  var state = mission()
  state.plans.remove(2)
  next = idle_plan(state.start_of(2))
  expect broken_rule(state, "controller", after => add_plan(edit after, next)) is none
  expect broken_rule(state, "controller", after => after.plans.put(2, next)) == rule

  // Either of these would let a later plan take a number that has been used.
  expect broken_rule(state, "controller", after => after.last_number = 1) == rule
  expect broken_rule(state, "controller", after => after.plans.put(3, next)) == rule
}

// The last plan of `mission`, after it has been revised to each of these durations in turn.
fn revised_plan(durations: [Int]) -> Plan {
  var plan = idle_plan(Snapshot { mission_time: 60 })
  for duration in durations {
    plan.revise(plan.revision, Script { duration, commands: [] }, signed(:controller))
  }

  plan
}

test "a revision stands for one exact plan" {
  rule = "a revision stands for one exact plan"
  var state = mission()
  state.plans.put(2, revised_plan([61]))
  expect broken_rule(state, "controller", after => after.plans.put(2, revised_plan([61, 62])))
    is none

  var renamed =
    Plan("other", Script { duration: 1, commands: [] }, state.start_of(2), signed(:controller))
  renamed.revise(1, Script { duration: 61, commands: [] }, signed(:controller))
  for plan in [
    revised_plan([62]),          // another script, at the same revision
    revised_plan([]),            // another script, at an earlier one
    revised_plan([61, 62, 61]),  // the same script, at a later one
    renamed,
  ] {
    expect broken_rule(state, "controller", after => after.plans.put(2, plan)) == rule
  }

  // Another start, at the same revision.
  expect broken_rule(mission(), "controller", after => {
    after.plans.remove(1)
    after.plans.put(2, idle_plan(Snapshot {}))
  }) == rule
}

test "a plan that's checked again has no waiver and no poll" {
  rule = "a revision stands for one exact plan"
  image = Script { duration: 60, commands: [Command { at: 0, action: :take_image }] }
  var state = mission()
  expect broken_rule(state, "director", after => {
    after.remove_plan(1)
    edit_plan(edit after, 2, plan => plan.open_poll(2, signed(:director)))
  }) == rule

  edit_plan(edit state, 2, plan => plan.revise(1, image, signed(:controller)))
  expect broken_rule(state, "guidance", after => {
    after.remove_plan(1)
    edit_plan(edit after, 2, plan => plan.waive(3, 0, signed(:guidance)))
    after.reasons.put((2, 3, 0), "as before")
  }) == rule
}

test "nobody passes off a revision under the last author's signature" {
  longer = Script { duration: 61, commands: [] }
  for (member_id, expected) in [("controller", none), ("power", some(own_signature))] {
    expect broken_rule(
      mission(),
      member_id,
      after => edit_plan(edit after, 1, plan => plan.revise(1, longer, plan.written)),
    ) == expected
  }
}

test "a waiver comes and goes only with its reason" {
  var state = mission()
  radio = Script { duration: 60, commands: [Command { at: 0, action: :radio_on }] }
  edit_plan(edit state, 1, plan => plan.revise(1, radio, signed(:controller)))
  rule = "a waiver comes and goes only with its reason"
  expect broken_rule(
    state,
    "comms",
    after => edit_plan(edit after, 1, plan => plan.waive(2, 0, signed(:comms))),
  ) == rule

  edit_plan(edit state, 1, plan => plan.waive(2, 0, signed(:comms)))
  state.reasons.put((1, 2, 0), "brief")
  expect broken_rule(
    state,
    "comms",
    after => edit_plan(edit after, 1, plan => plan.withdraw_waiver(2, 0, signed(:comms))),
  ) == rule
}

// How an earlier build's findings for a plan differ from today's.
type Drift = same | violations | affected | end

fn Drift.applied_to(self, plan: Plan) -> Plan {
  var findings = plan.findings
  match self {
    :same => {}
    :violations =>
      findings.violations.push(Violation { rule: :low_battery, owner: :power, from: 0, until: 1 })
    :affected => findings.affected.push(:comms)
    :end => findings.end.battery_joules -= 10_000  // This takes two plans to make up.
  }

  with_findings(plan, findings)
}

// A mission whose plans an earlier build has cleared, and of which it has released the first few.
fn older_mission(drifts: [Drift], released: Int) -> State {
  var state = State { crew: mission().crew }
  for at, drift in drifts {
    var plan = drift.applied_to(idle_plan(state.start_of(at + 1)))
    for id in 0..plan.findings.violations.size { plan.waive(1, id, signed(:power)) }
    plan.open_poll(1, signed(:director))
    for position in copy plan.findings.affected { plan.answer(1, :yes, none, signed(position)) }
    if at < released { plan.release(1, all_clear_for(plan), signed(:director)) }

    add_plan(edit state, plan)
  }

  state
}

type Released = Int where 0 <= it <= 5

test "an upgrade rechecks just the waiting plans whose findings or start it changes" (
  drifts: [Drift; 5],
  released: Released,
) {
  before = older_mission(drifts, released)
  expect broken_rule(before, "", after => after.recheck_unreleased()) is none

  var state = copy before, start = Snapshot {}
  state.recheck_unreleased()
  for at, drift in drifts {
    (was, plan) = (before.plans.all().values()[at], state.plans.all().values()[at])
    if at < released or (drift is :same and was.start == start) {
      expect plan == was
    } else {
      expect (plan.revision, plan.start, plan.findings) == (2, start, idle_plan(start).findings)
      expect plan.cause is :rechecked and plan.waivers.is_empty() and plan.poll is none
    }

    start = plan.end()
  }
}

test "findings change only with the revision, and only to the checker's" {
  rule = "a revision stands for one exact plan"
  for plan in [revised_plan([]), revised_plan([61, 60])] {
    wrong = Drift.affected.applied_to(plan)
    expect broken_rule(mission(), "controller", after => after.plans.put(2, wrong)) == rule
  }

  older = older_mission([:same, :affected], 0)
  expect broken_rule(older, "controller", after => after.plans.put(2, revised_plan([]))) == rule
}

// Reports a battery that's 10,000 J short, which takes two plans to make up.
fn report_drain(edit state: State, mission_time: Int = 0) {
  reported = Snapshot { mission_time, craft: Craft { battery_joules: 710_000 } }
  _ = state.add_report(reported, signed(:controller))
}

fn reported_mission() -> State {
  var state = mission()
  report_drain(edit state)
  state
}

test "nobody reports in a controller's name" {
  expect broken_rule(mission(), "controller", after => report_drain(edit after)) is none
  expect broken_rule(mission(), "power", after => report_drain(edit after)) == own_signature
}

test "the waiting plans follow on from the latest report" {
  expect broken_rule(mission(), "controller", after => {
    report_drain(edit after)
    for number in 1..=2 {
      after.plans.put(number, idle_plan(mission().start_of(number)))
    }
  }) == "the waiting plans follow on from the latest report"

  // A plan that's written later can't ignore the report either.
  var state = reported_mission()
  for number in 1..=2 { state.remove_plan(number) }
  expect broken_rule(state, "controller", after => add_plan(edit after, idle_plan(Snapshot {})))
    == "a plan starts where the preceding one ends"
}

const reports_are_kept = "reports are numbered in order, and kept as they were made"

test "reports are numbered in order, and kept as they were made" {
  var state = State { crew: mission().crew }
  for _ in 0..2 { report_drain(edit state) }
  report = state.latest_report() else panic("it was just made")
  expect broken_rule(state, "controller", after => match each(0..6) {
    0 => after.reports.remove(1)
    1 => after.reports.put(2, Report { ..report, end: Snapshot {} })
    2 => after.reports.put(2, Report { ..report, rechecked: [1] })
    3 => after.reports.put(3, report)
    4 => after.last_report = 1
    else => after.last_report = 3
  }) == reports_are_kept
}

test "an upgrade keeps a report's forecast, and the next plan still starts there" {
  var state = older_mission([:end], 1)
  report_drain(edit state)
  expect state.reports.update(1, report => { report.end.craft.battery_joules = 123_456 })
  add_plan(edit state, Drift.affected.applied_to(idle_plan(state.start_of(2))))
  saved = state.latest_report()

  state.recheck_unreleased()
  expect state.latest_report() == saved
  expect state.plans.get(2) is some(plan)
    and plan.revision == 2
    and plan.start.craft.battery_joules == 123_456
}

// The first plan is released, and then a report warns power of a low battery.
fn warned_mission() -> State {
  var state = polled_mission()
  release(edit state, 1)
  _ = state.add_report(Snapshot { craft: Craft { battery_joules: 100_000 } }, signed(:controller))
  state
}

fn acknowledge(edit state: State) {
  expect state.reports.update(1, report => {
    _ = report.acknowledge(:low_battery, "Seen.", signed(:power))
  })
}

test "an acknowledgement is its signer's own, and is never changed or carried over" {
  var state = warned_mission()
  expect broken_rule(state, "power", after => acknowledge(edit after)) is none
  expect broken_rule(state, "director", after => acknowledge(edit after)) == own_signature

  acknowledge(edit state)
  for given in [none, some(Acknowledgement { note: "Reworded.", signed: signed(:power) })] {
    expect broken_rule(state, "power", after => {
      _ = after.reports.update(1, report => { report.warnings[0].acknowledgement = given })
    }) == reports_are_kept
  }

  expect broken_rule(state, "controller", after => {
    after.reports.put(2, state.latest_report() else panic("there's a report"))
    after.last_report = 2
  }) == own_signature
}

test "nothing is released while a warning is open" {
  var state = warned_mission()
  edit_plan(edit state, 2, plan => {
    plan.waive(2, 0, signed(:power))
    plan.open_poll(2, signed(:director))
    plan.answer(2, :yes, none, signed(:power))
  })

  expect broken_rule(state, "director", after => release(edit after, 2))
    == "nothing is released while a warning is open"
  acknowledge(edit state)
  expect broken_rule(state, "director", after => release(edit after, 2)) is none
}

fn retract(edit state: State) {
  _ = state.retract_report(state.latest_number(), "Mistyped.", signed(:controller))
}

test "a retraction is its signer's own, and then the report never changes" {
  var state = warned_mission()
  expect broken_rule(state, "controller", after => retract(edit after)) is none
  expect broken_rule(state, "power", after => retract(edit after)) == own_signature
  expect broken_rule(state, "controller", after => {
    retract(edit after)
    _ = after.reports.update(1, report => report.warnings.clear())
  }) == reports_are_kept

  retract(edit state)
  reworded = Retraction { reason: "Reworded.", signed: signed(:controller), rechecked: [2] }
  for retraction in [none, some(reworded)] {
    expect broken_rule(state, "controller", after => {
      _ = after.reports.update(1, report => { report.retraction = retraction })
    }) == reports_are_kept
  }

  expect broken_rule(state, "power", after => acknowledge(edit after)) == reports_are_kept
}

test "the waiting plans don't go on following a retracted report" {
  expect broken_rule(reported_mission(), "controller", after => {
    plans = copy after.plans
    retract(edit after)
    after.plans = plans
  }) == "the waiting plans follow on from the latest report"
}

test "a retraction after an upgrade keeps the end that a plan was released with" {
  var state = older_mission([:end, :same], 1)
  start = state.start_of(2)
  report_drain(edit state)
  expect state.start_of(2) != start
  retract(edit state)
  expect state.plans.get(2)?.start == start
}

test "a release starts where this build predicts" {
  var state = older_mission([:end, :same], 1)
  if each(true, false) { state.remember_flights() }
  expect broken_rule(state, "director", after => release(edit after, 2))
    == "a release starts where this build predicts"
}

fn add_released(edit state: State, take plan: Plan) {
  plan.open_poll(1, signed(:director))
  for position in copy plan.findings.affected { plan.answer(1, :yes, none, signed(position)) }
  number = state.add_plan(plan)
  release(edit state, number)
}

test "after an upgrade, a retraction goes by whom this build would have polled" {
  // The earlier build's slews took under ten seconds.
  commands: List<Command> = [
    Command { at: 0, action: :point_earth },
    Command { at: 590, action: :point_sun },
  ]
  turns = Plan("turns", Script { duration: 600, commands }, Snapshot {}, signed(:controller))
  var state = State {}
  add_released(edit state, with_findings(turns, Findings { ..turns.findings, end: Craft {} }))
  _ = state.add_report(Snapshot { mission_time: 600 }, signed(:controller))
  add_released(edit state, idle_plan(state.start_of(2), 600))
  expect retract(edit state) fails :released_since
}

test "only a plan that was released since a report can lack a yes because of it" {
  var state = State {}
  for craft in [Craft { slew_seconds_left: 100 }, Craft {}] {
    _ = state.add_report(Snapshot { craft }, signed(:controller))
  }

  add_released(edit state, idle_plan(Snapshot {}, 600))
  expect retract(edit state) fails :released_since

  // An earlier build would have allowed that.
  retraction = Retraction { reason: "Mistyped.", signed: signed(:controller), rechecked: [] }
  expect state.reports.update(2, report => { report.retraction = retraction })
  state.fallback = Fallback { report: 1, next_plan: 2 }
  report_drain(edit state, 600)
  add_released(edit state, idle_plan(state.start_of(2), 600))
  retract(edit state)
  expect state.latest_number() == 1
}

test "from another start, a plan needs a yes from the owner of a rule that it would break" {
  // Only payload's equipment is used, but the camera would be too cold for thermal.
  script = Script { duration: 9, commands: [Command { at: 1, action: :camera_on }] }
  warm = Craft { pointing: :target, camera_millicelsius: 20_000 }
  var state = State {}
  add_released(edit state, Plan("look", script, Snapshot { craft: warm }, signed(:controller)))
  for (camera_millicelsius, expected) in [(10_000, true), (-10_000, false)] {
    expect state.plans.get(1)?.has_every_yes_from(Craft { ..warm, camera_millicelsius }) == expected
  }
}
