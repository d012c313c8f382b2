// Retracting a report, which is only allowed if no released plan depends on it.
part of state

// The number of the newest report before this one that isn't retracted, or 0 if there's none.
fn State.standing_before(self, number: Int) -> Int {
  claim result == 0
    or (result < number and @reports.row(result) is some(report) and report.retraction is none)
  claim every other in result + 1..number {
    if @reports.row(other) is some(report) { report.retraction is not none }
  }

  for row in @reports.all().before(number).reversed() {
    invariant every other: Int {
      if other < number and @reports.row(other) is some(report) {
        report.retraction is not none or _rest.rows_left().has(other)
      }
    }

    prove identical(@reports.row(row.key()), some(row.value()))
    if row.value().retraction is none { return row.key() }
  }

  0
}

spec fn State.is_waived_by_saved_ends(self, origin: Origin, next_plan: Int) -> Bool {
  every number in origin.next_plan..next_plan {
    if @plans.row(number) is some(plan) {
      forecast.is_waived_from(plan, origin.leads_to(@plans, number))
        or plan.start.craft == origin.leads_to(@plans, number)
    }
  }
}

// How the released plans from the origin up to `next_plan` leave the craft, or none if they'd break
// a rule without a waiver. Only those that were cleared from another start are flown again.
fn State.safe_end_by_saved_ends(self, origin: Origin, next_plan: Int) -> Craft? {
  claim (result is not none) == @is_waived_by_saved_ends(origin, next_plan)
  claim if result is some(end) { end == origin.leads_to(@plans, next_plan) }

  var craft = origin.craft
  spec var reached = origin.next_plan
  for row in @plans.all().from(origin.next_plan).before(next_plan) {
    invariant origin.next_plan <= reached <= max(origin.next_plan, next_plan)
    invariant craft == origin.leads_to(@plans, reached)
      and @is_waived_by_saved_ends(origin, reached)
    invariant every number: Int {
      _rest.rows_left().has(number)
        == (reached <= number < next_plan and @plans.row(number) is not none)
    }

    proof leads_past_a_gap(origin, @plans, reached, row.key())
    spec reached = row.key() + 1
    plan = row.value()
    craft = if plan.start.craft == craft {
      plan.findings.end
    } else {
      try forecast.safe_end(row.key(), plan, craft)
    }
  }

  proof leads_past_a_gap(origin, @plans, reached, next_plan)
  craft
}

// A plan that was released from a mistaken forecast can't be checked again, and the next one has to
// start where it ends. So that has to be where the origin leads too, with no rule broken unawares.
fn State.can_fall_back_to(self, origin: Origin, next_plan: Int) -> Bool {
  claim result
    == (@has_none_between(origin.next_plan - 1, next_plan)
      or (@is_waived_by_saved_ends(origin, next_plan)
        and @is_saved_end_before(next_plan, origin.leads_to(@plans, next_plan))))

  since = @plans.all().from(origin.next_plan).before(next_plan).keys()
  prove if since.first() is some(first) {
    origin.next_plan <= first < next_plan and @plans.row(first) is not none
  }

  since.is_empty()
    or @safe_end_by_saved_ends(origin, next_plan) == @saved_end_before(next_plan).craft
}

// Flown from this report, the plans from `first` up to `next_plan` affect only those who said yes.
fn State.has_every_yes_by_prediction(self, report: Int, first: Int, next_plan: Int) -> Bool {
  claim if @has_right_flights() {
    result == every number in first..next_plan {
      if @plans.row(number) is some(plan) {
        plan.is_agreed_from(predicted(@plans, @reported_in(report), number))
      }
    }
  }

  if first >= next_plan { return true }
  reported = @reported_in(report)
  var craft = @predict(report, first)
  spec var reached = first
  for row in @plans.all().from(first).before(next_plan) {
    invariant first <= reached
    invariant if @has_right_flights() {
      craft == predicted(@plans, reported, reached) and every number in first..reached {
        if @plans.row(number) is some(plan) {
          plan.is_agreed_from(predicted(@plans, reported, number))
        }
      }
    }

    invariant every number: Int {
      _rest.rows_left().has(number)
        == (reached <= number < next_plan and @plans.row(number) is not none)
    }

    proof predicted_past_a_gap(@plans, reported, reached, row.key())
    spec reached = row.key() + 1
    if not row.value().has_every_yes_from(craft) { return false }
    craft = @fly_plan(row.key(), row.value(), reported, craft)
  }

  true
}

// Retracts the latest report, rechecks the plans whose start that changes, and returns the report.
pub fn State.retract_report(edit self, number: Int, reason: Reason, by: Signature) -> Report {
  claim if fails { identical(self, old self) }
  claim succeeds
    == (by.position is :controller
      and number == (old self).latest_number()
      and (old @reports).row(number)?.retraction is none
      and (old self).can_fall_back_to(
        (old self).origin_of((old self).standing_before(number)),
        (old self).next_to_release(),
      )
      and (old self).has_every_yes_by_prediction(
        (old self).standing_before(number),
        (old self).origin_of(number).next_plan,
        (old self).next_to_release(),
      ))

  // Nobody is left with a plan that affects them, which the mistake kept them from being asked
  // about.
  claim if succeeds and (old self).has_right_flights() {
    every since in result.next_plan..(old self).next_to_release() {
      if (old @plans).row(since) is some(plan) {
        plan.is_agreed_from(predicted(old @plans, @reported_in(@latest_number()), since))
      }
    }
  }

  claim if succeeds {
    @reports.row(number) == result
      and (old @reports).row(number) == Report { ..result, retraction: none }
      and @reports.differs_only_at(old @reports, number)
  }

  claim every plan: Int {
    is_kept_or_rechecked((old @plans).row(plan), @plans.row(plan))
  }

  claim if succeeds {
    result.retraction is some(given)
      and given.reason == reason
      and given.signed == by
      and every plan: Int {
        given.rechecked.has(plan)
          == (@plans.row(plan)?.revision != (old @plans).row(plan)?.revision)
      }
  }

  claim if (old self).is_valid() { @is_valid() }

  var report = @reports.get(number) else panic("the caller has found the report")
  if by.position is not :controller { fail Refusal.wrong_position }
  if report.retraction is not none { fail Refusal.already_retracted }
  if number != @latest_number() { fail Refusal.stale_report }

  (earlier, next_plan) = (@standing_before(number), @next_to_release())
  if not @can_fall_back_to(@origin_of(earlier), next_plan) { fail Refusal.released_since }
  if not @has_every_yes_by_prediction(earlier, report.next_plan, next_plan) {
    fail Refusal.released_since
  }

  @fallback = Fallback { report: earlier, next_plan }
  report.retraction = Retraction { reason, signed: by, rechecked: @recheck_after(next_plan - 1) }
  @reports.put(number, report)
  proof leads_alike(@origin_of(earlier), old @plans, @plans, next_plan)
  prove if @has_none_between(@origin_of(earlier).next_plan - 1, next_plan) {
    @origin_of(earlier).leads_to(@plans, next_plan) == @origin_of(earlier).craft
  } by {
    leads_past_a_gap(@origin_of(earlier), @plans, @origin_of(earlier).next_plan, next_plan)
  }

  report
}
