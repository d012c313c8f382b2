// How a report corrects the plans that haven't been released.
part of state

// One change has to fly all of them.
const max_legs = 100

pub fn State.latest_report(self) -> Report? { @reports.get(@last_report) }

// The latest report's warnings that haven't been acknowledged.
pub fn State.open_warnings(self) -> List<Warning> {
  (@latest_report() else return []).warnings.filter(warning => warning.acknowledgement is none)
}

// Every plan with a lower number has been released.
fn State.next_to_release(self) -> Int { @unreleased().min() else (@last_number + 1) }

// What's left at this time of the plans before `next_plan`, in order.
fn State.legs_from(self, mission_time: Int, next_plan: Int) -> List<Leg> {
  var legs = List<Leg>()
  for row in @plans.all().before(next_plan).reversed() {
    if row.value().end().mission_time <= mission_time { break }
    if legs.size == max_legs { fail Refusal.too_old }
    legs.push(Leg(row.key(), row.value(), mission_time))
  }

  legs.reverse()
  legs
}

// Saves a report with its forecast, rechecks the plans whose start that changes, and returns it.
pub fn State.add_report(edit self, reported: Snapshot, by: Signature) -> Report {
  if by.position is not :controller { fail Refusal.wrong_position }
  next_plan = @next_to_release()
  if reported.mission_time > @start_of(next_plan).mission_time { fail Refusal.too_new }
  if @latest_report() is some(latest) and reported.mission_time < latest.reported.mission_time {
    fail Refusal.too_old
  }

  Forecast { end, warnings } = forecast.fly(@legs_from(reported.mission_time, next_plan), reported)
  var report = Report { reported, signed: by, next_plan, end, warnings, rechecked: [] }

  // The plans take their start from the stored report, so it has to be there first.
  @last_report += 1
  @reports.insert(@last_report, report)
  report.rechecked = @recheck_after(next_plan - 1)
  @reports.put(@last_report, report)
  report
}
