// Retracting a report, which is only allowed if no released plan depends on it.
part of state

// The number of the newest report before this one that isn't retracted, or 0 if there's none.
fn State.standing_before(self, number: Int) -> Int {
  claim result == 0
    or (result < number and @reports.row(result) is some(report) and report.retraction is none)
  claim every other in result + 1..number {
    if @reports.row(other) is some(report) { report.retraction is not none }
  }

  for row in @reports.all().before(number).reversed() {
    invariant every other: Int {
      if other < number and @reports.row(other) is some(report) {
        report.retraction is not none or _rest.rows_left().has(other)
      }
    }

    prove identical(@reports.row(row.key()), some(row.value()))
    if row.value().retraction is none { return row.key() }
  }

  0
}

spec fn State.is_waived_by_saved_ends(self, origin: Origin, next_plan: Int) -> Bool {
  every number in origin.next_plan..next_plan {
    if @plans.row(number) is some(plan) {
      forecast.is_waived_from(plan, origin.leads_to(@plans, number))
        or plan.start.craft == origin.leads_to(@plans, number)
    }
  }
}

// How the released plans from the origin up to `next_plan` leave the craft, or none if they'd break
// a rule without a waiver. Only those that were cleared from another start are flown again.
fn State.safe_end_by_saved_ends(self, origin: Origin, next_plan: Int) -> Craft? {
  claim (result is not none) == @is_waived_by_saved_ends(origin, next_plan)
  claim if result is some(end) { end == origin.leads_to(@plans, next_plan) }

  walk(@plans, origin, next_plan, proof_only(Course.saved_ends(origin)), (number, plan, start) => {
    if plan.start.craft == start { return plan.findings.end }
    forecast.safe_end(number, plan, start)
  })
}

// A plan that was released from a mistaken forecast can't be checked again, and the next one has to
// start where it ends. So that has to be where the origin leads too, with no rule broken unawares.
fn State.can_fall_back_to(self, origin: Origin, next_plan: Int) -> Bool {
  claim result
    == (@has_none_between(origin.next_plan - 1, next_plan)
      or (@is_waived_by_saved_ends(origin, next_plan)
        and @is_saved_end_before(next_plan, origin.leads_to(@plans, next_plan))))

  since = @plans.all().from(origin.next_plan).before(next_plan).keys()
  prove if since.first() is some(first) {
    origin.next_plan <= first < next_plan and @plans.row(first) is not none
  }

  since.is_empty()
    or @safe_end_by_saved_ends(origin, next_plan) == @saved_end_before(next_plan).craft
}

// Flown from this report, the plans from `first` up to `next_plan` affect only those who said yes.
fn State.has_every_yes_by_prediction(self, report: Int, first: Int, next_plan: Int) -> Bool {
  claim if @has_right_flights() {
    result == every number in first..next_plan {
      if @plans.row(number) is some(plan) {
        plan.is_agreed_from(predicted(@plans, @reported_in(report), number))
      }
    }
  }

  if first >= next_plan { return true }
  reported = @reported_in(report)
  origin = Origin { next_plan: first, craft: @predict(report, first) }
  end = walk(
    @plans,
    origin,
    next_plan,
    proof_only(Course.prediction(reported)),
    (number, plan, start) => {
      if not plan.has_every_yes_from(start) { return none }
      @fly_plan(number, plan, reported, start)
    },
  )

  end is not none
}

// Retracts the latest report, rechecks the plans whose start that changes, and returns the report.
pub fn State.retract_report(edit self, number: Int, reason: Reason, by: Signature) -> Report {
  claim if fails { identical(self, old self) }
  claim succeeds
    == (by.position is :controller
      and number == (old self).latest_number()
      and (old @reports).row(number)?.retraction is none
      and (old self).can_fall_back_to(
        (old self).origin_of((old self).standing_before(number)),
        (old self).next_to_release(),
      )
      and (old self).has_every_yes_by_prediction(
        (old self).standing_before(number),
        (old self).origin_of(number).next_plan,
        (old self).next_to_release(),
      ))

  // Nobody is left with a plan that affects them, which the mistake kept them from being asked
  // about.
  claim if succeeds and (old self).has_right_flights() {
    every since in result.next_plan..(old self).next_to_release() {
      if (old @plans).row(since) is some(plan) {
        plan.is_agreed_from(predicted(old @plans, @reported_in(@latest_number()), since))
      }
    }
  }

  claim if succeeds {
    @reports.row(number) == result
      and (old @reports).row(number) == Report { ..result, retraction: none }
      and @reports.differs_only_at(old @reports, number)
  }

  claim every plan: Int {
    is_kept_or_rechecked((old @plans).row(plan), @plans.row(plan))
  }

  claim if succeeds {
    result.retraction is some(given)
      and given.reason == reason
      and given.signed == by
      and every plan: Int {
        given.rechecked.has(plan)
          == (@plans.row(plan)?.revision != (old @plans).row(plan)?.revision)
      }
  }

  claim if (old self).is_valid() { @is_valid() }

  var report = @reports.get(number) else panic("the caller has found the report")
  if by.position is not :controller { fail Refusal.wrong_position }
  if report.retraction is not none { fail Refusal.already_retracted }
  if number != @latest_number() { fail Refusal.stale_report }

  (earlier, next_plan) = (@standing_before(number), @next_to_release())
  origin = @origin_of(earlier)
  if not @can_fall_back_to(origin, next_plan) { fail Refusal.released_since }
  if not @has_every_yes_by_prediction(earlier, report.next_plan, next_plan) {
    fail Refusal.released_since
  }

  @fallback = Fallback { report: earlier, next_plan }
  report.retraction = Retraction { reason, signed: by, rechecked: @recheck_after(next_plan - 1) }
  @reports.put(number, report)
  proof leads_alike(origin, old @plans, @plans, next_plan)
  prove if @has_none_between(origin.next_plan - 1, next_plan) {
    origin.leads_to(@plans, next_plan) == origin.craft
  } by {
    gaps_change_nothing(:saved_ends(origin), @plans, origin.next_plan, next_plan)
  }

  report
}
