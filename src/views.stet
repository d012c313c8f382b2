// What clients are shown of a plan or a report.
import json { Json }
import ./craft { Action, Craft, Snapshot }
import ./findings { Violation }
import ./flight_rules { Rule }
import ./forecast { Acknowledgement, Warning }
import ./plan { Answer, Cause, Plan, Status }
import ./position { Position, Signature }
import ./report { Report, Retraction }
import ./script { Command }
import ./state { State }

pub data WaiverView is Json { reason: Text, signed: Signature }

pub data ViolationView is Json {
  id: Int,
  rule: Rule,
  wording: Text,
  owner: Position,
  from: Int,
  until: Int,
  waiver: WaiverView?,
}

// A position that's silent has no answer.
pub data PolledView is Json { position: Position, answer: Answer? }

pub data PollView is Json {
  opened: Signature,
  positions: List<PolledView>,
  holdouts: List<Position>,
}

pub data PlanView is Json {
  number: Int,
  title: Text,
  revision: Int,
  status: Status,
  cause: Cause,
  written: Signature,
  duration: Int,
  commands: List<Command>,
  start: Snapshot,
  end: Snapshot,
  violations: List<ViolationView>,
  affected: List<Position>,
  poll: PollView?,
}

pub fn of_plan(state: State, number: Int, plan: Plan) -> PlanView {
  PlanView {
    number,
    title: plan.title,
    revision: plan.revision,
    status: plan.status(),
    cause: plan.cause,
    written: plan.written,
    duration: plan.script.duration,
    commands: plan.script.commands,
    start: plan.start,
    end: plan.end(),
    violations: List.filled_by(
      plan.findings.violations.size,
      id => of_violation(state, number, plan, id),
    ),
    affected: plan.findings.affected,
    poll: of_poll(plan),
  }
}

pub fn of_poll(plan: Plan) -> PollView? {
  opened = (try plan.poll).opened
  positions = plan.findings.affected.map(position => PolledView {
    position,
    answer: plan.answer_of(position),
  })

  PollView { opened, positions, holdouts: plan.holdouts() }
}

pub fn of_violation(state: State, number: Int, plan: Plan, id: Int) -> ViolationView {
  Violation { rule, owner, from, until } = plan.findings.violations[id]
  waiver = plan.waivers.get(id).map(signed => {
    reason =
      state.reasons.get((number, plan.revision, id)) else panic("a waiver is saved with its reason")
    WaiverView { reason, signed }
  })

  ViolationView { id, rule, wording: rule.wording, owner, from, until, waiver }
}

pub data PlanSummary is Json {
  number: Int,
  title: Text,
  revision: Int,
  status: Status,
  violations: Int,
  waived: Int,
}

pub fn summary(number: Int, plan: Plan) -> PlanSummary {
  PlanSummary {
    number,
    title: plan.title,
    revision: plan.revision,
    status: plan.status(),
    violations: plan.findings.violations.size,
    waived: plan.waivers.size,
  }
}

// A command, and the craft just after it has obeyed.
pub data StepView is Json { at: Int, action: Action, craft: Craft }

pub fn of_steps(plan: Plan) -> List<StepView> {
  plan.script.step_through(plan.start.craft).steps.filter_map(step => {
    action = try step.action
    StepView { at: step.from, action, craft: step.before.obey(action) }
  })
}

pub data TimedAction is Json { mission_time: Int, action: Action }

// What's sent to the spacecraft.
pub data CommandList is Json {
  number: Int,
  revision: Int,
  released: Signature,
  commands: List<TimedAction>,
}

pub fn command_list(number: Int, plan: Plan) -> CommandList? {
  claim result?.released == plan.released
  claim if result is some(list) {
    list.number == number
      and list.revision == plan.revision
      and list.commands.size == plan.script.commands.size
      and every i, command in plan.script.commands {
        list.commands[i].action == command.action
          and list.commands[i].mission_time == plan.start.mission_time + command.at
      }
  }

  released = try plan.released
  commands = plan.script.commands.map(command => {
    TimedAction { mission_time: plan.start.mission_time + command.at, action: command.action }
  })

  CommandList { number, revision: plan.revision, released, commands }
}

// The spacecraft is sent nothing that the checker didn't step through in that very second, and no
// command falls in another plan's time or comes out of order.
pub proof fn only_checked_commands_are_sent(number: Int, plan: Plan) {
  claim if command_list(number, plan) returns some(list) {
    every i, sent in list.commands {
      0 <= sent.mission_time - plan.start.mission_time < plan.script.duration
        and plan.script.action_at(sent.mission_time - plan.start.mission_time) == sent.action
        and (i == 0 or list.commands[i - 1].mission_time < sent.mission_time)
    }
  }
}

// What one plan needs from one specialist.
pub data Task is Json {
  number: Int,
  title: Text,
  revision: Int,
  violations: List<ViolationView>,
  needs_answer: Bool,
}

pub fn task(state: State, number: Int, plan: Plan, position: Position) -> Task? {
  var violations = List<ViolationView>()
  for id, violation in plan.findings.violations {
    if violation.owner == position and not plan.waivers.has(id) {
      violations.push(of_violation(state, number, plan, id))
    }
  }

  needs_answer = plan.poll is not none
    and plan.findings.affected.has(position)
    and plan.answer_of(position) is none
  if violations.is_empty() and not needs_answer { return none }
  Task { number, title: plan.title, revision: plan.revision, violations, needs_answer }
}

pub data WarningView is Json {
  report: Int,
  rule: Rule,
  owner: Position,
  plan: Int,
  mission_time: Int,
  seconds: Int,
  acknowledgement: Acknowledgement?,
}

pub fn of_warning(report: Int, warning: Warning) -> WarningView {
  Warning { rule, owner, plan, mission_time, seconds, acknowledgement } = warning
  WarningView { report, rule, owner, plan, mission_time, seconds, acknowledgement }
}

pub data ReportView is Json {
  number: Int,
  mission_time: Int,
  craft: Craft,
  signed: Signature,
  end: Snapshot,
  warnings: List<WarningView>,
  rechecked: List<Int>,
  retraction: Retraction?,
}

pub fn of_report(number: Int, report: Report) -> ReportView {
  ReportView {
    number,
    mission_time: report.reported.mission_time,
    craft: report.reported.craft,
    signed: report.signed,
    end: report.end,
    warnings: report.warnings.map(warning => of_warning(number, warning)),
    rechecked: report.rechecked,
    retraction: report.retraction,
  }
}
