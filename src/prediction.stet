// Where this build says that the released commands lead. Saved ends and forecasts may be those of a
// build with another spacecraft, so nothing here reads them.
part of state

// How far this build has flown the plans from `reported`.
data Prediction { reported: Snapshot, reached: Origin }

// Lives through every second from the report up to this plan.
spec fn predicted(plans: Plans, reported: Snapshot, number: Int) -> Craft {
  if number <= 1 { return reported.craft }
  craft = predicted(plans, reported, number - 1)
  plan = plans.row(number - 1) else return craft
  after_plan(plan, reported, craft)
}

spec fn after_plan(plan: Plan, reported: Snapshot, craft: Craft) -> Craft {
  flown = max(reported.mission_time - plan.start.mission_time, 0)
  if flown >= plan.script.duration { return reported.craft }
  plan.script.craft_between(craft, flown, plan.script.duration)
}

// The unsaved tables are right about these plans, and only cover those that can't change.
spec fn State.has_flights_of(self, plans: Plans, last_number: Int) -> Bool {
  last_number >= 0
    and (every number: Int { 1 <= number <= last_number or plans.row(number) is none })
    and (every number: Int {
      if @flown_ends.row(number) is some(end) {
        plans.row(number) is some(plan)
          and plan.is_released()
          and end == plan.script.craft_at(plan.start.craft, plan.script.duration)
      }
    })
    and every report: Int {
      if @predictions.row(report) is some(known) {
        known.reached.next_plan <= last_number + 1
          and known.reached.craft == predicted(plans, known.reported, known.reached.next_plan)
          and every number in 1..known.reached.next_plan {
            plans.row(number)?.is_released() != false
          }
      }
    }
}

// Unlike `is_valid`, this is true after an upgrade too, since those tables are empty at each start.
spec fn State.has_right_flights(self) -> Bool { @has_flights_of(@plans, @last_number) }

proof fn flights_stay_right(was: State, state: State) {
  spec is_kept = state.last_number >= was.last_number and every number: Int {
    identical(state.plans.row(number), was.plans.row(number))
      or was.plans.row(number)?.is_released() == false
      or (was.plans.row(number) is none and was.last_number < number <= state.last_number)
  }

  claim if state.has_flights_of(was.plans, was.last_number) and is_kept {
    state.has_right_flights()
  }
}

// What this report says, or how the mission begins if there's no such report.
fn State.reported_in(self, report: Int) -> Snapshot {
  claim result == (@reports.row(report)?.reported else Snapshot {})

  @reports.read(report, it => it.reported) else Snapshot {}
}

// Flies what's left of a released plan after the report.
fn State.fly_plan(self, number: Int, plan: Plan, reported: Snapshot, craft: Craft) -> Craft {
  claim if @has_right_flights() and identical(@plans.row(number), some(plan)) {
    result == after_plan(plan, reported, craft)
  }

  flown = reported.mission_time - plan.start.mission_time
  if flown >= plan.script.duration { return reported.craft }
  if flown > 0 {
    rest = plan.script.rest_from(flown)
    proof script.rest_flies_alike(plan.script, rest, craft, flown, rest.duration)
    return rest.step_through(craft).end
  }

  if craft == plan.start.craft and @flown_ends.get(number) is some(end) { return end }
  plan.script.step_through(craft).end
}

// How far towards this plan the flight from a report is known already.
fn State.known_prediction(self, report: Int, number: Int) -> Prediction {
  claim result.reported == @reported_in(report) and result.reached.next_plan <= max(number, 1)
  claim if @has_right_flights() {
    result.reached.craft == predicted(@plans, result.reported, result.reached.next_plan)
  }

  reported = @reported_in(report)
  if @predictions.get(report) is some(known)
      and known.reported == reported
      and known.reached.next_plan <= number {
    return known
  }

  for row in @plans.all().before(number).reversed() {
    prove identical(@plans.row(row.key()), some(row.value()))
    if row.value().end().mission_time <= reported.mission_time {
      return Prediction {
        reported,
        reached: Origin { next_plan: row.key() + 1, craft: reported.craft },
      }
    }
  }

  Prediction { reported, reached: Origin { next_plan: 1, craft: reported.craft } }
}

// The state that this build reaches by flying from this report, or from the mission's start if it's
// 0, through the plans before `number`.
fn State.predict(self, report: Int, number: Int) -> Craft {
  claim if @has_right_flights() { result == predicted(@plans, @reported_in(report), number) }

  Prediction { reported, reached } = @known_prediction(report, number)
  walk(@plans, reached, number, proof_only(Course.prediction(reported)), (earlier, plan, start) => {
    @fly_plan(earlier, plan, reported, start)
  }) else panic("nothing stops this walk")
}

// The only state that the next plan may be released from.
pub fn State.predict_next(self) -> Craft {
  claim if @has_right_flights() {
    result == predicted(@plans, @reported_in(@latest_number()), @next_to_release())
  }

  @predict(@latest_number(), @next_to_release())
}

// Flies the plans that have been released since the last call, so that `predict` needn't.
pub fn State.remember_flights(edit self) {
  claim identical(self, State { ..old self, flown_ends: @flown_ends, predictions: @predictions })
  claim if (old self).has_right_flights() { @has_right_flights() }

  next_plan = @next_to_release()
  last_flown = @flown_ends.all().reversed().limit(1).keys().first() else 0
  for row in @plans.all().after(last_flown).before(next_plan) {
    invariant if (old self).has_right_flights() { @has_right_flights() }

    plan = row.value()
    @flown_ends.put(row.key(), plan.script.step_through(plan.start.craft).end)
  }

  latest = @latest_number()
  reached = Origin { next_plan, craft: @predict(latest, next_plan) }
  @predictions.put(latest, Prediction { reported: @reported_in(latest), reached })
}
