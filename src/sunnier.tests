// This stands in for an earlier build whose Sun supplied 250 W. Today's rules would refuse its
// releases, so it has a store of its own, with the same tables and no rules.
import error
import json { Json }
import server/http
import server/members
import server/saved_state
import server/scenarios
import server/store
import server/verbs { Verbs }
import ./craft { Craft, Joules, Snapshot }
import ./findings { Findings }
import ./plan { all_clear_for, Plan, Title, with_findings, with_title }
import ./position { Position, Signature }
import ./reason { Reason }
import ./report { Report }
import ./script { Commands, Length, Script }
import ./state { Fallback, PlanIndexes, Seat, SeatIndexes }

data State {
  crew: store.Table<Text, Seat, store.InMemory, SeatIndexes> = store.Table(),
  plans: store.Table<Int, Plan, store.InMemory, PlanIndexes> = store.Table(),
  reasons: store.Table<(Int, Int, Int), Reason> = store.Table(),
  last_number: Int = 0,
  reports: store.Table<Int, Report> = store.Table(),
  last_report: Int = 0,
  fallback: Fallback? = none,
}

State is store.Tables

State is saved_state.Stored {
  keeps_members = true
  fn rules(_before: State, _after: State, edit _tx: saved_state.Tx) {}
}

const database = saved_state.Database<State>.new()

fn State.signed(self, position: Position) -> Signature {
  (member_id, seat) = @crew.all().to_list().first_where(((_, it)) => it.position == position)
    else panic("nobody holds that position")
  Signature { member_id, name: seat.name, position, at: Moment.epoch() }
}

// The charge halfway through a plan, and the one that that build forecast for its end.
pub data Reported { joules: Joules, end_joules: Joules }

// A plan in which that build found no violation, and that has every yes.
pub data Cleared {
  title: Title = "Survey",
  duration: Length,
  commands: Commands = [],
  end_joules: Joules = 720_000,
  is_released: Bool = false,
  report: Reported? = none,  // This was made just after the release.
}

pub Cleared is Json

fn charged(mission_time: Int, battery_joules: Joules) -> Snapshot {
  Snapshot { mission_time, craft: Craft { battery_joules } }
}

fn add_cleared(caller: http.SignedIn<Text>, request: http.Request, body: Cleared) -> http.Response {
  script = Script { duration: body.duration, commands: body.commands }
  database.write(request, caller, (state, _) => {
    start = if state.reports.get(state.last_report) is some(report)
        and report.next_plan > state.last_number {
      report.end
    } else {
      state.plans.get(state.last_number)?.end() else Snapshot {}
    }

    {
      var plan = with_title(Plan("Survey", script, start, state.signed(:controller)), body.title)
      var findings = Findings { ..plan.findings, violations: [] }
      findings.end.battery_joules = body.end_joules
      plan = with_findings(plan, findings)
      plan.open_poll(1, state.signed(:director))
      for position in findings.affected { plan.answer(1, :yes, none, state.signed(position)) }
      if body.is_released {
        plan.release(1, all_clear_for(plan), state.signed(:director))
      }

      state.last_number += 1
      state.plans.insert(state.last_number, plan)
    } catch _ {
      panic("the plan was refused")
    }

    if body.report is some(Reported { joules, end_joules }) {
      state.last_report += 1
      state.reports.insert(state.last_report, Report {
        reported: charged(start.mission_time + body.duration / 2, joules),
        signed: state.signed(:controller),
        next_plan: state.last_number + 1,
        end: charged(start.mission_time + body.duration, end_joules),
        warnings: [],
        rechecked: [],
      })
    }

    http.empty(201)
  })
}

fn add_routes(edit router: http.Router<Text>) {
  router.with(members.slow, group => group.write("POST /join", join))
  router.write("POST /seat", take_seat)
  router.write("POST /cleared", add_cleared)
}

fn join(_: http.Anyone<http.NoLimit>, request: http.Request) -> http.Response {
  members.sign_up_by_name(request, database)
}

data NewSeat is Json { position: Position }

fn take_seat(caller: http.SignedIn<Text>, request: http.Request, body: NewSeat) -> http.Response {
  database.write(request, caller, (state, tx) => {
    name = error.found(tx.members.get(tx.user_id)).name
    state.crew.put(tx.user_id, Seat { name, position: body.position })
    http.empty(204)
  })
}

pub fn serve() {
  with saved_state.Store = database.open() {
    http.serve(
      "127.0.0.1",
      scenarios.port,
      http.Config {},
      request => members.identify_caller(request, database.members()),
      http.coded_errors,
      add_routes,
      store: database.upkeep(),
    )
  }
}
