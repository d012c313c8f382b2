// A plain model of clearance, written from NOTES.md and README.md, which scenes/agreement.tests
// compares the server with. It shares only the checker, which findings.tests compares with a model
// of its own.
import ./craft { Craft, Snapshot }
import ./findings { examine, Findings }
import ./flight_rules { Rule }
import ./forecast { Forecast, model_forecast, Warning }
import ./position { Position }
import ./script { Script }

pub data ModelPlan {
  number: Int,
  revision: Int = 1,
  script: Script,
  start_time: Int,
  start: Craft,
  waived: Set<Int> = Set(),
  is_polled: Bool = false,
  said_yes: Map<Position, Bool> = Map(),
  is_released: Bool = false,
}

pub fn ModelPlan.findings(self) -> Findings { examine(@script, @start) }

pub fn ModelPlan.owner_of(self, id: Int) -> Position? { @findings().violations.get(id)?.owner }

pub type Act = revise(Script) | discard | waive(Int) | withdraw(Int) | poll | answer(Bool) | release

pub data ModelReport {
  number: Int = 0,
  reported: Snapshot = Snapshot {},
  forecast: Forecast = Forecast { end: Snapshot {}, warnings: [] },
  acknowledged: Set<Rule> = Set(),
  is_retracted: Bool = false,
}

pub data Model { plans: List<ModelPlan> = [], written: Int = 0, reports: List<ModelReport> = [] }

// If no report counts, it's as if the mission's first state had been reported.
pub fn Model.latest(self) -> ModelReport {
  @reports.last_where(report => not report.is_retracted) else ModelReport {}
}

pub fn Model.create(edit self, script: Script) {
  @written += 1
  (start_time, start) = @end_of(@plans.size)
  @plans.push(ModelPlan { number: @written, script, start_time, start })
}

// Where the first `count` plans end. It flies those that come after the forecast.
fn Model.end_of(self, count: Int) -> (Int, Craft) {
  forecast_end = @latest().forecast.end
  var time = 0, craft = forecast_end.craft
  for plan in @plans[..count] {
    time += plan.script.duration
    if time > forecast_end.mission_time { craft = examine(plan.script, craft).end }
  }

  (time, craft)
}

// Returns whether the act is allowed. One that isn't changes nothing.
pub fn Model.apply(edit self, at: Int, revision: Int, by: Position, act: Act) -> Bool {
  plan = copy @plans[at]
  findings = plan.findings()
  is_allowed = match act {
    :revise(_) => by is :controller or findings.violations.any(it => it.owner == by)
    :discard => by is :controller | :director
    :waive(id) => plan.owner_of(id) == by and not plan.waived.has(id)
    :withdraw(id) => plan.owner_of(id) == by and plan.waived.has(id)
    :poll => by is :director and not plan.is_polled and plan.waived.size == findings.violations.size
    :answer(_) => plan.is_polled and findings.affected.has(by)
    :release => by is :director
      and findings.affected.all(position => plan.said_yes.get(position) == true)
      and @plans[..at].all(earlier => earlier.is_released)
      and @open_warnings().is_empty()
  }

  if plan.is_released or revision != plan.revision or not is_allowed { return false }
  match act {
    :revise(script) => @settle(at, script)
    :discard => _ = @plans.remove(at)
    :waive(id) => _ = @plans[at].waived.add(id)
    :withdraw(id) => {
      _ = @plans[at].waived.swap_remove(id)
      @plans[at].is_polled = false
      @plans[at].said_yes.clear()
    }
    :poll => @plans[at].is_polled = true
    :answer(is_yes) => @plans[at].said_yes[by] = is_yes
    :release => @plans[at].is_released = true
  }

  for each_at in 0..@plans.size { @settle(each_at, copy @plans[each_at].script) }
  true
}

// Starts the plan afresh if this isn't its script, or if the flight no longer leads to its start.
fn Model.settle(edit self, at: Int, script: Script) {
  plan = copy @plans[at]
  if plan.is_released { return }
  (start_time, start) = @end_of(at)
  if (script, start_time, start) == (plan.script, plan.start_time, plan.start) { return }
  @plans[at] = ModelPlan {
    number: plan.number,
    revision: plan.revision + 1,
    script,
    start_time,
    start,
  }
}

pub fn Model.vacate(edit self, position: Position) {
  for edit plan in @plans {
    if not plan.is_released { _ = plan.said_yes.swap_remove(position) }
  }
}

pub fn Model.released_until(self) -> Int {
  @plans.filter(plan => plan.is_released).sum(plan => plan.script.duration)
}

fn Model.forecast_from(self, reported: Snapshot) -> Forecast {
  released = @plans.filter(plan => plan.is_released)
  model_forecast(released.map(it => (it.number, it.script, it.findings().violations)), reported)
}

// Returns the plans that get a new revision.
fn Model.settle_all(edit self) -> List<Int> {
  before = copy @plans
  for at, plan in before { @settle(at, plan.script) }
  @plans.filter(plan => not before.has(plan)).map(plan => plan.number)
}

// Returns the plans that get a new revision, or none if the report is refused.
pub fn Model.report(edit self, reported: Snapshot) -> List<Int>? {
  if not (@latest().reported.mission_time <= reported.mission_time <= @released_until()) {
    return none
  }

  @reports.push(ModelReport {
    number: @reports.size + 1,
    reported,
    forecast: @forecast_from(reported),
  })

  @settle_all()
}

// The same for a retraction.
pub fn Model.retract(edit self, number: Int, by: Position) -> List<Int>? {
  if by is not :controller or number < 1 or number != @latest().number { return none }
  @reports[number - 1].is_retracted = true
  if @agrees_with_released_plans() and @has_every_yes_since(@reports[number - 1]) {
    return @settle_all()
  }

  @reports[number - 1].is_retracted = false
  none
}

// If the latest report were sent again now, it would warn of nothing more, and would start the next
// plan where rule 5 does.
fn Model.agrees_with_released_plans(self) -> Bool {
  latest = @latest()
  var expected = latest.forecast
  if @plans.last_where(plan => plan.is_released) is some(last)
      and @released_until() > expected.end.mission_time {
    expected.end = Snapshot { mission_time: @released_until(), craft: last.findings().end }
  }

  @forecast_from(latest.reported) == expected
}

// As they'd now be flown, the plans released since this report affect only those who said yes.
fn Model.has_every_yes_since(self, report: ModelReport) -> Bool {
  for at, plan in @plans {
    if not plan.is_released or plan.start_time < report.forecast.end.mission_time { continue }
    (_, start) = @end_of(at)
    if examine(plan.script, start).affected.any(it => plan.said_yes.get(it) != true) {
      return false
    }
  }

  true
}

pub fn Model.open_warnings(self) -> List<Warning> {
  latest = @latest()
  latest.forecast.warnings.filter(warning => not latest.acknowledged.has(warning.rule))
}

pub fn Model.acknowledge(edit self, number: Int, rule: Rule, by: Position) -> Bool {
  is_allowed =
    number == @latest().number and @open_warnings().any(it => it.rule == rule and it.owner == by)
  if is_allowed { _ = @reports[number - 1].acknowledged.add(rule) }
  is_allowed
}
