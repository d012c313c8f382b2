// The routes that take, preview, show and retract telemetry reports, and acknowledge their
// warnings.
import error
import json { Json }
import server/http { Request, Response, SignedIn }
import server/verbs { Verbs }
import ./access
import ./craft { Craft, Joules, Pointing, SlewSeconds, Snapshot, Temperature }
import ./flight_rules { Rule }
import ./position { Signature }
import ./queries { Wanted }
import ./reason { Reason }
import ./refusals
import ./state { database }
import ./views { ReportView, WarningView }

pub fn add_routes(edit router: http.Router<Text>) {
  router.read("GET /telemetry", list)
  router.read("GET /telemetry/:number", show)
  router.read("POST /telemetry/preview", preview)
  router.write("POST /telemetry", create)
  router.write("POST /telemetry/:number/acknowledgements", acknowledge)
  router.write("POST /telemetry/:number/retraction", retract)
}

data ReportList is Json { reports: List<ReportView>, next: Text? }

// The newest report comes first.
fn list(caller: SignedIn<Text>, request: Request, wanted: Wanted) -> ReportList {
  access.read_as_crew(request, caller, (state, _) => {
    page = state.reports.all()
      .reversed()
      .page(wanted.from, wanted.limit, (number, report) => views.of_report(number, report))
    ReportList { reports: page.items, next: page.next }
  })
}

fn show(caller: SignedIn<Text>, request: Request, number: Int) -> ReportView {
  access.read_as_crew(request, caller, (state, _) => {
    views.of_report(number, error.found(state.reports.get(number)))
  })
}

// A Craft without its defaults, so that a field that's left out is refused and never made up.
data WholeCraft {
  battery_joules: Joules,
  camera_millicelsius: Temperature,
  pointing: Pointing,
  slew_seconds_left: SlewSeconds,
  heater_on: Bool,
  camera_on: Bool,
  radio_on: Bool,
}

type MissionTime = Int where it >= 0

data NewReport is Json { mission_time: MissionTime, craft: WholeCraft }

fn NewReport.snapshot(self) -> Snapshot {
  WholeCraft {
    battery_joules,
    camera_millicelsius,
    pointing,
    slew_seconds_left,
    heater_on,
    camera_on,
    radio_on,
  } = @craft

  craft = Craft {
    battery_joules,
    camera_millicelsius,
    pointing,
    slew_seconds_left,
    heater_on,
    camera_on,
    radio_on,
  }

  Snapshot { mission_time: @mission_time, craft }
}

fn create(caller: SignedIn<Text>, request: Request, body: NewReport) -> Response {
  database.write(request, caller, (state, tx) => {
    tx.allow_when_full()
    by = access.signature(state, tx)
    report = state.add_report(body.snapshot(), by) catch e { fail refusals.to_error(e) }
    http.json_of(201, views.of_report(state.last_report, report))
  })
}

data Preview is Json { end: Snapshot, warnings: List<WarningView>, rechecked: List<Int> }

// This makes the report in a copy of the state, which is then dropped, so the two can't disagree.
fn preview(caller: SignedIn<Text>, request: Request, body: NewReport) -> Preview {
  any_controller = Signature { member_id: "", name: "", position: :controller, at: Moment.epoch() }
  access.read_as_crew(request, caller, (state, _) => {
    var trial = copy state

    // allow(lost-edit): a preview is a dry run.
    report = trial.add_report(body.snapshot(), any_controller) catch e { fail refusals.to_error(e) }
    ReportView { end, warnings, rechecked, .. } = views.of_report(trial.last_report, report)
    Preview { end, warnings, rechecked }
  })
}

data NewAcknowledgement is Json { rule: Rule, note: Reason }

fn acknowledge(
  caller: SignedIn<Text>,
  request: Request,
  number: Int,
  body: NewAcknowledgement,
) -> Response {
  database.write(request, caller, (state, tx) => {
    by = access.signature(state, tx)
    var report = error.found(state.reports.get(number))
    if report.retraction is not none or number != state.latest_number() {
      fail refusals.to_error(:stale_report)
    }

    warning = report.acknowledge(body.rule, body.note, by) catch e { fail refusals.to_error(e) }
    state.reports.put(number, report)
    http.json_of(200, views.of_warning(number, warning))
  })
}

data NewRetraction is Json { reason: Reason }

fn retract(caller: SignedIn<Text>, request: Request, number: Int, body: NewRetraction) -> Response {
  database.write(request, caller, (state, tx) => {
    tx.allow_when_full()
    by = access.signature(state, tx)
    if not state.reports.has(number) { fail error.not_found() }
    report = state.retract_report(number, body.reason, by) catch e { fail refusals.to_error(e) }
    http.json_of(200, views.of_report(number, report))
  })
}
