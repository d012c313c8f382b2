// Making a report, which corrects the plans that haven't been released.
part of state

// How many released plans may end after a report. One change has to fly all of them.
const max_legs = 100

// The latest report is the newest that isn't retracted. This is 0 if there's none.
pub fn State.latest_number(self) -> Int { @fallback?.report else @last_report }

pub fn State.latest_report(self) -> Report? { @reports.get(@latest_number()) }

// The latest report's warnings that haven't been acknowledged.
pub fn State.open_warnings(self) -> List<Warning> {
  // So none is from a retracted report.
  claim if @is_valid() {
    every warning in result {
      @reports.row(@latest_number()) is some(report)
        and report.retraction is none
        and report.warnings.has(warning)
    }
  }

  (@latest_report() else return []).warnings.filter(warning => warning.acknowledgement is none)
}

proof fn ends_are_in_order(state: State, earlier: Int, number: Int, mission_time: Int) {
  require state.is_chained() and earlier < number and state.is_time_for(number, mission_time)
  claim if state.plans.row(earlier) is some(plan) {
    plan.start.mission_time + plan.script.duration <= mission_time
  }

  decreases number - earlier

  if earlier < number - 1 {
    ends_are_in_order(
      state,
      earlier,
      number - 1,
      state.plans.row(number - 1)?.start.mission_time else mission_time,
    )
  }
}

// What's left at this time of the plans before `next_plan`, in order.
fn State.legs_from(self, mission_time: Int, next_plan: Int) -> List<Leg> {
  claim if succeeds {
    every at, leg in result {
      leg.plan < next_plan
        and @plans.row(leg.plan) is some(plan)
        and leg.is_rest_of(plan, mission_time)
        and every earlier in 0..at { result[earlier].plan < leg.plan }
    }
  }

  claim if succeeds and @is_chained() {
    every number: Int {
      if number < next_plan
          and @plans.row(number) is some(plan)
          and plan.start.mission_time + plan.script.duration > mission_time {
        any leg in result { leg.plan == number }
      }
    }
  }

  var legs = List<Leg>()
  for row in @plans.all().before(next_plan).reversed() {
    invariant every leg in legs {
      leg.plan < next_plan
        and @plans.row(leg.plan) is some(plan)
        and leg.is_rest_of(plan, mission_time)
    }

    invariant every at, leg in legs {
      every earlier in 0..at { legs[earlier].plan > leg.plan }
    }

    invariant every leg in legs {
      every number: Int {
        if _rest.rows_left().has(number) { number < leg.plan }
      }
    }

    invariant every number: Int {
      if number < next_plan and @plans.row(number) is not none {
        legs.any(leg => leg.plan == number) or _rest.rows_left().has(number)
      }
    }

    prove identical(@plans.row(row.key()), some(row.value()))
    if row.value().end().mission_time <= mission_time {
      prove every number: Int {
        if @is_chained() and number < row.key() and @plans.row(number) is some(plan) {
          plan.start.mission_time + plan.script.duration <= mission_time
        }
      } by {
        prove @starts_right(row.key())
        ends_are_in_order(self, number, row.key(), row.value().start.mission_time)
      }

      break
    }

    if legs.size == max_legs { fail Refusal.too_old }
    legs.push(Leg(row.key(), row.value(), mission_time))
  }

  legs.reverse()
  legs
}

// Saves a report with its forecast, rechecks the plans whose start that changes, and returns it.
pub fn State.add_report(edit self, reported: Snapshot, by: Signature) -> Report {
  claim if fails { identical(self, old self) }
  claim if succeeds {
    @last_report == old @last_report + 1
      and @reports.row(@last_report) == result
      and (old @reports).row(@last_report) is none
      and @reports.differs_only_at(old @reports, @last_report)
  }

  claim if succeeds {
    result.reported == reported
      and result.signed == by
      and result.next_plan == (old self).next_to_release()
      and every warning in result.warnings { warning.acknowledgement is none }
  }

  claim if succeeds {
    forecast.fly((old self).legs_from(reported.mission_time, result.next_plan), reported)
      == Forecast { end: result.end, warnings: result.warnings }
  }

  // Just the plans whose start changes get a new revision, and those are the ones that it lists.
  claim every number: Int {
    is_kept_or_rechecked((old @plans).row(number), @plans.row(number))
  }

  claim if succeeds {
    every number: Int {
      result.rechecked.has(number)
        == (@plans.row(number)?.revision != (old @plans).row(number)?.revision)
    }
  }

  claim if (old self).is_valid() { @is_valid() }

  if by.position is not :controller { fail Refusal.wrong_position }
  next_plan = @next_to_release()
  if reported.mission_time > @start_of(next_plan).mission_time { fail Refusal.too_new }
  if @latest_report() is some(latest) and reported.mission_time < latest.reported.mission_time {
    fail Refusal.too_old
  }

  Forecast { end, warnings } = forecast.fly(@legs_from(reported.mission_time, next_plan), reported)
  var report = Report { reported, signed: by, next_plan, end, warnings, rechecked: [] }

  // The plans take their start from the stored report, so it has to be there first.
  @last_report += 1
  @fallback = none
  @reports.insert(@last_report, report)
  report.rechecked = @recheck_after(next_plan - 1)
  @reports.put(@last_report, report)
  report
}
