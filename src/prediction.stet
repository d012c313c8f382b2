// Where this build says that the released commands lead. Saved ends and forecasts may be those of a
// build with another spacecraft, so nothing here reads them.
part of state

// Flown from `reported`, the plans before `next_plan` leave the craft like this.
data Prediction { reported: Snapshot, next_plan: Int, craft: Craft }

// What this report says, or how the mission begins if there's no such report.
fn State.reported_in(self, report: Int) -> Snapshot {
  claim result == (@reports.row(report)?.reported else Snapshot {})

  @reports.read(report, it => it.reported) else Snapshot {}
}

// Flies what's left of a released plan after the report.
fn State.fly_plan(self, number: Int, plan: Plan, reported: Snapshot, craft: Craft) -> Craft {
  flown = reported.mission_time - plan.start.mission_time
  if flown >= plan.script.duration { return reported.craft }
  if flown > 0 { return plan.script.rest_from(flown).step_through(craft).end }
  if craft == plan.start.craft and @flown_ends.get(number) is some(end) { return end }
  plan.script.step_through(craft).end
}

// How far towards this plan the flight from a report is known already.
fn State.known_prediction(self, report: Int, number: Int) -> Prediction {
  reported = @reported_in(report)
  if @predictions.get(report) is some(known)
      and known.reported == reported
      and known.next_plan <= number {
    return known
  }

  for row in @plans.all().from(1).before(number).reversed() {
    if row.value().end().mission_time <= reported.mission_time {
      return Prediction { reported, next_plan: row.key() + 1, craft: reported.craft }
    }
  }

  Prediction { reported, next_plan: 1, craft: reported.craft }
}

// The state that this build reaches by flying from this report, or from the mission's start if it's
// 0, through the plans before `number`.
fn State.predict(self, report: Int, number: Int) -> Craft {
  known = @known_prediction(report, number)
  var craft = known.craft
  for row in @plans.all().from(known.next_plan).before(number) {
    craft = @fly_plan(row.key(), row.value(), known.reported, craft)
  }

  craft
}

// The only state that the next plan may be released from. This keeps what it works out, so that it
// only has to fly the plans that have been released since the last call.
pub fn State.predict_next(edit self) -> Craft {
  next_plan = @next_to_release()
  last_flown = @flown_ends.all().reversed().limit(1).keys().first() else 0
  for row in @plans.all().after(last_flown).before(next_plan) {
    plan = row.value()
    @flown_ends.put(row.key(), plan.script.step_through(plan.start.craft).end)
  }

  latest = @latest_number()
  craft = @predict(latest, next_plan)
  @predictions.put(latest, Prediction { reported: @reported_in(latest), next_plan, craft })
  craft
}
