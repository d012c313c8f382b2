// How a report, or its retraction, corrects the plans that haven't been released.
part of state

// How many released plans may end after a report. One change has to fly all of them.
const max_legs = 100

// The latest report is the newest that isn't retracted. This is 0 if there's none.
pub fn State.latest_number(self) -> Int { @fallback?.report else @last_report }

pub fn State.latest_report(self) -> Report? { @reports.get(@latest_number()) }

// The latest report's warnings that haven't been acknowledged.
pub fn State.open_warnings(self) -> List<Warning> {
  // So none is from a retracted report.
  claim if @is_valid() {
    every warning in result {
      @reports.row(@latest_number()) is some(report)
        and report.retraction is none
        and report.warnings.has(warning)
    }
  }

  (@latest_report() else return []).warnings.filter(warning => warning.acknowledgement is none)
}

// Every plan with a lower number has been released.
fn State.next_to_release(self) -> Int {
  claim @plans.row(result)?.is_released() == false or result == @last_number + 1
  claim every number: Int {
    number >= result or @plans.row(number)?.is_released() != false
  }

  @unreleased().min() else (@last_number + 1)
}

proof fn ends_are_in_order(state: State, earlier: Int, number: Int, mission_time: Int) {
  require state.is_chained() and earlier < number and state.is_time_for(number, mission_time)
  claim if state.plans.row(earlier) is some(plan) {
    plan.start.mission_time + plan.script.duration <= mission_time
  }

  decreases number - earlier

  if earlier < number - 1 {
    ends_are_in_order(
      state,
      earlier,
      number - 1,
      state.plans.row(number - 1)?.start.mission_time else mission_time,
    )
  }
}

// What's left at this time of the plans before `next_plan`, in order.
fn State.legs_from(self, mission_time: Int, next_plan: Int) -> List<Leg> {
  claim if succeeds {
    every at, leg in result {
      leg.plan < next_plan
        and @plans.row(leg.plan) is some(plan)
        and leg.is_rest_of(plan, mission_time)
        and every earlier in 0..at { result[earlier].plan < leg.plan }
    }
  }

  claim if succeeds and @is_chained() {
    every number: Int {
      if number < next_plan
          and @plans.row(number) is some(plan)
          and plan.start.mission_time + plan.script.duration > mission_time {
        any leg in result { leg.plan == number }
      }
    }
  }

  var legs = List<Leg>()
  for row in @plans.all().before(next_plan).reversed() {
    invariant every leg in legs {
      leg.plan < next_plan
        and @plans.row(leg.plan) is some(plan)
        and leg.is_rest_of(plan, mission_time)
    }

    invariant every at, leg in legs {
      every earlier in 0..at { legs[earlier].plan > leg.plan }
    }

    invariant every leg in legs {
      every number: Int {
        if _rest.rows_left().has(number) { number < leg.plan }
      }
    }

    invariant every number: Int {
      if number < next_plan and @plans.row(number) is not none {
        legs.any(leg => leg.plan == number) or _rest.rows_left().has(number)
      }
    }

    prove identical(@plans.row(row.key()), some(row.value()))
    if row.value().end().mission_time <= mission_time {
      prove every number: Int {
        if @is_chained() and number < row.key() and @plans.row(number) is some(plan) {
          plan.start.mission_time + plan.script.duration <= mission_time
        }
      } by {
        prove @starts_right(row.key())
        ends_are_in_order(self, number, row.key(), row.value().start.mission_time)
      }

      break
    }

    if legs.size == max_legs { fail Refusal.too_old }
    legs.push(Leg(row.key(), row.value(), mission_time))
  }

  legs.reverse()
  legs
}

// Saves a report with its forecast, rechecks the plans whose start that changes, and returns it.
pub fn State.add_report(edit self, reported: Snapshot, by: Signature) -> Report {
  claim if fails { identical(self, old self) }
  claim if succeeds {
    @last_report == old @last_report + 1
      and @reports.row(@last_report) == result
      and (old @reports).row(@last_report) is none
      and @reports.differs_only_at(old @reports, @last_report)
  }

  claim if succeeds {
    result.reported == reported
      and result.signed == by
      and result.next_plan == (old self).next_to_release()
      and every warning in result.warnings { warning.acknowledgement is none }
  }

  claim if succeeds {
    forecast.fly((old self).legs_from(reported.mission_time, result.next_plan), reported)
      == Forecast { end: result.end, warnings: result.warnings }
  }

  // Just the plans whose start changes get a new revision, and those are the ones that it lists.
  claim every number: Int {
    is_kept_or_rechecked((old @plans).row(number), @plans.row(number))
  }

  claim if succeeds {
    every number: Int {
      result.rechecked.has(number)
        == (@plans.row(number)?.revision != (old @plans).row(number)?.revision)
    }
  }

  claim if (old self).is_valid() { @is_valid() }

  if by.position is not :controller { fail Refusal.wrong_position }
  next_plan = @next_to_release()
  if reported.mission_time > @start_of(next_plan).mission_time { fail Refusal.too_new }
  if @latest_report() is some(latest) and reported.mission_time < latest.reported.mission_time {
    fail Refusal.too_old
  }

  Forecast { end, warnings } = forecast.fly(@legs_from(reported.mission_time, next_plan), reported)
  var report = Report { reported, signed: by, next_plan, end, warnings, rechecked: [] }

  // The plans take their start from the stored report, so it has to be there first.
  @last_report += 1
  @fallback = none
  @reports.insert(@last_report, report)
  report.rechecked = @recheck_after(next_plan - 1)
  @reports.put(@last_report, report)
  report
}

// The number of the newest report before this one that isn't retracted, or 0 if there's none.
fn State.standing_before(self, number: Int) -> Int {
  claim result == 0
    or (result < number and @reports.row(result) is some(report) and report.retraction is none)
  claim every other in result + 1..number {
    if @reports.row(other) is some(report) { report.retraction is not none }
  }

  for row in @reports.all().before(number).reversed() {
    invariant every other: Int {
      if other < number and @reports.row(other) is some(report) {
        report.retraction is not none or _rest.rows_left().has(other)
      }
    }

    prove identical(@reports.row(row.key()), some(row.value()))
    if row.value().retraction is none { return row.key() }
  }

  0
}

// The first plan from `next_plan` on starts with `craft`.
data Origin { next_plan: Int, craft: Craft }

// Where this report's forecast ends, or where the mission begins if there's no such report.
fn State.origin_of(self, number: Int) -> Origin {
  claim result.next_plan == (@reports.row(number)?.next_plan else 1)
  claim result.craft == (@reports.row(number)?.end.craft else Craft {})

  report = @reports.get(number) else return Origin { next_plan: 1, craft: Craft {} }
  Origin { next_plan: report.next_plan, craft: report.end.craft }
}

type Plans = store.Table<Int, Plan, store.InMemory, PlanIndexes>

// Where the plans from here up to `number` lead. One that was cleared from the right start keeps
// its saved end, even after an upgrade.
spec fn Origin.leads_to(self, plans: Plans, number: Int) -> Craft {
  decreases number - @next_plan

  if number <= @next_plan { return @craft }
  craft = @leads_to(plans, number - 1)
  plan = plans.row(number - 1) else return craft
  if plan.start.craft == craft {
    plan.findings.end
  } else {
    plan.script.craft_at(craft, plan.script.duration)
  }
}

proof fn leads_past_a_gap(origin: Origin, plans: Plans, from: Int, until: Int) {
  require origin.next_plan <= from and every number in from..until { plans.row(number) is none }
  claim until < from or origin.leads_to(plans, until) == origin.leads_to(plans, from)
  decreases until - from

  if from < until { leads_past_a_gap(origin, plans, from, until - 1) }
}

proof fn leads_alike(origin: Origin, was: Plans, plans: Plans, until: Int) {
  require every number: Int {
    number >= until or identical(plans.row(number), was.row(number))
  }

  claim origin.leads_to(plans, until) == origin.leads_to(was, until)
  decreases until - origin.next_plan

  if origin.next_plan < until { leads_alike(origin, was, plans, until - 1) }
}

// No retracted report has left its mark on the state that later plans start from.
spec fn State.has_sound_history(self) -> Bool {
  @is_craft_for(@history_end(), @origin_of(@latest_number()).leads_to(@plans, @history_end()))
}

spec fn State.has_reports_of(self, was: State) -> Bool {
  identical(@reports, was.reports) and @last_report == was.last_report and @fallback == was.fallback
}

proof fn history_stays_sound(was: State, state: State) {
  require state.has_reports_of(was)

  spec is_kept = every number: Int {
    if was.is_history(number) { identical(state.plans.row(number), was.plans.row(number)) }
  }

  claim if was.has_sound_history() and is_kept { state.has_sound_history() }

  if is_kept {
    leads_alike(was.origin_of(was.latest_number()), was.plans, state.plans, was.history_end())
  }
}

spec fn State.is_waived_from(self, origin: Origin, next_plan: Int) -> Bool {
  every number in origin.next_plan..next_plan {
    if @plans.row(number) is some(plan) {
      forecast.is_waived_from(plan, origin.leads_to(@plans, number))
        or plan.start.craft == origin.leads_to(@plans, number)
    }
  }
}

// How the released plans from the origin up to `next_plan` leave the craft, or none if they'd break
// a rule without a waiver. Only those that were cleared from another start are flown again.
fn State.safe_end_from(self, origin: Origin, next_plan: Int) -> Craft? {
  claim (result is not none) == @is_waived_from(origin, next_plan)
  claim if result is some(end) { end == origin.leads_to(@plans, next_plan) }

  var craft = origin.craft
  spec var reached = origin.next_plan
  for row in @plans.all().from(origin.next_plan).before(next_plan) {
    invariant origin.next_plan <= reached <= max(origin.next_plan, next_plan)
    invariant craft == origin.leads_to(@plans, reached) and @is_waived_from(origin, reached)
    invariant every number: Int {
      _rest.rows_left().has(number)
        == (reached <= number < next_plan and @plans.row(number) is not none)
    }

    proof leads_past_a_gap(origin, @plans, reached, row.key())
    spec reached = row.key() + 1
    plan = row.value()
    craft = if plan.start.craft == craft {
      plan.findings.end
    } else {
      try forecast.safe_end(row.key(), plan, craft)
    }
  }

  proof leads_past_a_gap(origin, @plans, reached, next_plan)
  craft
}

// A plan that was released from a mistaken forecast can't be checked again, and the next one has to
// start where it ends. So that has to be where the origin leads too, with no rule broken unawares.
fn State.can_fall_back_to(self, origin: Origin, next_plan: Int) -> Bool {
  claim result
    == (@has_none_between(origin.next_plan - 1, next_plan)
      or (@is_waived_from(origin, next_plan)
        and @is_predicted_for(next_plan, origin.leads_to(@plans, next_plan))))

  since = @plans.all().from(origin.next_plan).before(next_plan).keys()
  prove if since.first() is some(first) {
    origin.next_plan <= first < next_plan and @plans.row(first) is not none
  }

  since.is_empty() or @safe_end_from(origin, next_plan) == @end_before(next_plan).craft
}

// Flown from this report, the plans from `first` up to `next_plan` affect only those who said yes.
fn State.has_every_yes_from(self, report: Int, first: Int, next_plan: Int) -> Bool {
  claim if @has_right_flights() {
    result == every number in first..next_plan {
      if @plans.row(number) is some(plan) {
        plan.is_agreed_from(predicted(@plans, @reported_in(report), number))
      }
    }
  }

  if first >= next_plan { return true }
  reported = @reported_in(report)
  var craft = @predict(report, first)
  spec var reached = first
  for row in @plans.all().from(first).before(next_plan) {
    invariant first <= reached
    invariant if @has_right_flights() {
      craft == predicted(@plans, reported, reached) and every number in first..reached {
        if @plans.row(number) is some(plan) {
          plan.is_agreed_from(predicted(@plans, reported, number))
        }
      }
    }

    invariant every number: Int {
      _rest.rows_left().has(number)
        == (reached <= number < next_plan and @plans.row(number) is not none)
    }

    proof predicted_past_a_gap(@plans, reported, reached, row.key())
    spec reached = row.key() + 1
    if not row.value().has_every_yes_from(craft) { return false }
    craft = @fly_plan(row.key(), row.value(), reported, craft)
  }

  true
}

// Retracts the latest report, rechecks the plans whose start that changes, and returns the report.
pub fn State.retract_report(edit self, number: Int, reason: Reason, by: Signature) -> Report {
  claim if fails { identical(self, old self) }
  claim succeeds
    == (by.position is :controller
      and number == (old self).latest_number()
      and (old @reports).row(number)?.retraction is none
      and (old self).can_fall_back_to(
        (old self).origin_of((old self).standing_before(number)),
        (old self).next_to_release(),
      )
      and (old self).has_every_yes_from(
        (old self).standing_before(number),
        (old self).origin_of(number).next_plan,
        (old self).next_to_release(),
      ))

  // Nobody is left with a plan that affects them, which the mistake kept them from being asked
  // about.
  claim if succeeds and (old self).has_right_flights() {
    every since in result.next_plan..(old self).next_to_release() {
      if (old @plans).row(since) is some(plan) {
        plan.is_agreed_from(predicted(old @plans, @reported_in(@latest_number()), since))
      }
    }
  }

  claim if succeeds {
    @reports.row(number) == result
      and (old @reports).row(number) == Report { ..result, retraction: none }
      and @reports.differs_only_at(old @reports, number)
  }

  claim every plan: Int {
    is_kept_or_rechecked((old @plans).row(plan), @plans.row(plan))
  }

  claim if succeeds {
    result.retraction is some(given)
      and given.reason == reason
      and given.signed == by
      and every plan: Int {
        given.rechecked.has(plan)
          == (@plans.row(plan)?.revision != (old @plans).row(plan)?.revision)
      }
  }

  claim if (old self).is_valid() { @is_valid() }

  var report = @reports.get(number) else panic("the caller has found the report")
  if by.position is not :controller { fail Refusal.wrong_position }
  if report.retraction is not none { fail Refusal.already_retracted }
  if number != @latest_number() { fail Refusal.stale_report }

  (earlier, next_plan) = (@standing_before(number), @next_to_release())
  if not @can_fall_back_to(@origin_of(earlier), next_plan) { fail Refusal.released_since }
  if not @has_every_yes_from(earlier, report.next_plan, next_plan) { fail Refusal.released_since }

  @fallback = Fallback { report: earlier, next_plan }
  report.retraction = Retraction { reason, signed: by, rechecked: @recheck_after(next_plan - 1) }
  @reports.put(number, report)
  proof leads_alike(@origin_of(earlier), old @plans, @plans, next_plan)
  prove if @has_none_between(@origin_of(earlier).next_plan - 1, next_plan) {
    @origin_of(earlier).leads_to(@plans, next_plan) == @origin_of(earlier).craft
  } by {
    leads_past_a_gap(@origin_of(earlier), @plans, @origin_of(earlier).next_plan, next_plan)
  }

  report
}

// Lives through every second of the plans from the origin up to `number`.
spec fn State.craft_since(self, origin: Origin, number: Int) -> Craft {
  decreases number - origin.next_plan

  if number <= origin.next_plan { return origin.craft }
  craft = @craft_since(origin, number - 1)
  plan = @plans.row(number - 1) else return craft
  plan.script.craft_at(craft, plan.script.duration)
}

// The harm that reports are there to stop, stated without any plan's saved start or end: nothing is
// cleared against a state other than the one that the forecast and the later commands lead to. With
// no report that counts, they lead from the mission's start.
pub proof fn plans_follow_from_the_latest_report(state: State, number: Int) {
  require state.is_valid()

  // A plan that has been released since keeps its end, even if an upgrade changes the spacecraft.
  require every since: Int {
    since < state.origin_of(state.latest_number()).next_plan
      or state.plans.row(since)?.is_checked() != false
  }

  spec origin = state.origin_of(state.latest_number())
  claim if state.plans.row(number) is some(plan) and not plan.is_released() {
    plan.findings == findings.examine(plan.script, state.craft_since(origin, number))
  }

  if state.plans.row(number) is some(plan) and not plan.is_released() {
    start_follows_from(state, number, plan.start)
    saved_ends_are_flown(state, origin, number)
  }
}

proof fn start_follows_from(state: State, number: Int, start: Snapshot) {
  require state.is_valid() and not state.is_history(number) and state.is_start_for(number, start)
  claim start.craft == state.origin_of(state.latest_number()).leads_to(state.plans, number)
  decreases number - state.history_end()

  if number > state.history_end() {
    prove state.starts_right(number - 1)

    start_follows_from(state, number - 1, state.plans.row(number - 1)?.start else start)
  } else {
    one_prediction(
      state,
      number,
      start.craft,
      state.origin_of(state.latest_number()).leads_to(state.plans, number),
    )
  }
}

proof fn one_prediction(state: State, number: Int, craft: Craft, other: Craft) {
  require every earlier: Int { earlier >= 1 or state.plans.row(earlier) is none }
  claim if state.is_predicted_for(number, craft) and state.is_predicted_for(number, other) {
    craft == other
  }

  decreases number

  if number > 1 and state.plans.row(number - 1) is none {
    one_prediction(state, number - 1, craft, other)
  }
}

proof fn saved_ends_are_flown(state: State, origin: Origin, number: Int) {
  require every since: Int {
    since < origin.next_plan or state.plans.row(since)?.is_checked() != false
  }

  claim origin.leads_to(state.plans, number) == state.craft_since(origin, number)
  decreases number - origin.next_plan

  if number > origin.next_plan { saved_ends_are_flown(state, origin, number - 1) }
}
