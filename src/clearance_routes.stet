// The routes that clear a plan for release.
import error
import json { Json }
import server/http { Request, Response, SignedIn }
import server/verbs { Verbs }
import ./access
import ./changes { change_plan }
import ./plan { MissionStatus, Vote }
import ./queries { Seen, Wanted }
import ./reason { Reason }
import ./reserve
import ./state { database }
import ./views { CommandList, Task, WarningView }

pub fn add_routes(edit router: http.Router<Text>) {
  router.read("GET /inbox", inbox)
  router.write("POST /plans/:number/waivers", waive)
  router.write("DELETE /plans/:number/waivers/:violation", withdraw_waiver)
  router.write("POST /plans/:number/poll", open_poll)
  router.write("POST /plans/:number/answers", answer)
  router.write("POST /plans/:number/release", release)
  router.read("GET /plans/:number/release", show_release)
}

data Inbox is Json { plans: List<Task>, warnings: List<WarningView>, next: Text? }

fn inbox(caller: SignedIn<Text>, request: Request, wanted: Wanted) -> Inbox {
  access.read_as_crew(request, caller, (state, position) => {
    unreleased = state.plans.all_by(it => it.unreleased)
    page = unreleased.page(
      wanted.from,
      wanted.limit,
      (number, plan) => views.task(state, number, plan, position),
    )
    warnings = state.open_warnings()
      .filter(warning => warning.owner == position)
      .map(warning => views.of_warning(state.latest_number(), warning))
    Inbox { plans: page.items, warnings, next: page.next }
  })
}

data NewWaiver is Json { revision: Int, violation: Int, reason: Reason }

fn waive(caller: SignedIn<Text>, request: Request, number: Int, body: NewWaiver) -> Response {
  reserve.write_if_room(
    request,
    caller,
    needs_room: _ => true,
    change: (state, tx) => {
      waived = change_plan(edit state, tx, number, (plan, by) => {
        plan.waive(body.revision, body.violation, by)
      })

      state.reasons.insert((number, body.revision, body.violation), body.reason)
      waived
    },
    respond: (state, waived) => {
      http.json_of(200, views.of_violation(state, number, waived, body.violation))
    },
  )
}

fn withdraw_waiver(
  caller: SignedIn<Text>,
  request: Request,
  number: Int,
  violation: Int,
  seen: Seen,
) -> Response {
  database.write(request, caller, (state, tx) => {
    tx.allow_when_full()
    _ = change_plan(edit state, tx, number, (plan, by) => {
      plan.withdraw_waiver(seen.revision, violation, by)
    })

    state.reasons.remove((number, seen.revision, violation))
    http.empty(204)
  })
}

data Named is Json { revision: Int }

fn open_poll(caller: SignedIn<Text>, request: Request, number: Int, body: Named) -> Response {
  database.write(request, caller, (state, tx) => {
    polled = change_plan(edit state, tx, number, (plan, by) => plan.open_poll(body.revision, by))
    http.json_of(200, views.of_poll(polled) else panic("the poll was just opened"))
  })
}

data NewAnswer is Json { revision: Int, vote: Vote, note: Reason? }

fn answer(caller: SignedIn<Text>, request: Request, number: Int, body: NewAnswer) -> Response {
  reserve.write_if_room(
    request,
    caller,
    needs_room: _ => body.vote is :yes and body.note is not none,
    change: (state, tx) => {
      if body.vote is :no { tx.allow_when_full() }
      change_plan(edit state, tx, number, (plan, by) => {
        plan.answer(body.revision, body.vote, body.note, by)
      })
    },
    respond: (_, polled) => {
      http.json_of(200, views.of_poll(polled) else panic("the poll was just answered"))
    },
  )
}

fn release(caller: SignedIn<Text>, request: Request, number: Int, body: Named) -> Response {
  // Remembered flights only make later releases quick, but the store counts them as new data. On a
  // full server they'd get this release a 507, though it needs no room itself.
  has_room_for_flights = not reserve.is_reached()
  database.write(request, caller, (state, tx) => {
    spec had_no_lapsed_answer = state.has_no_lapsed_answer()
    if has_room_for_flights { state.remember_flights() }
    mission = MissionStatus {
      is_preceding_released: state.unreleased().all(other => other >= number),
      has_open_warnings: not state.open_warnings().is_empty(),
      predicted_start: state.predict_next(),
    }

    released =
      change_plan(edit state, tx, number, (plan, by) => plan.release(body.revision, mission, by))

    // This helps to prove the rule in state.stet that each yes is from the position's holder.
    prove if had_no_lapsed_answer {
      every position in released.findings.affected {
        released.answer_of(position) is some(given)
          and given.vote is :yes
          and state.crew.get(given.signed.member_id)?.position == position
      }
    }

    http.json_of(200, views.command_list(number, released) else panic("it was just released"))
  })
}

fn show_release(caller: SignedIn<Text>, request: Request, number: Int) -> CommandList {
  access.read_as_crew(request, caller, (state, _) => {
    views.command_list(number, error.found(state.plans.get(number)))
      else fail error.conflict("This plan hasn't been released.", code: "not_released")
  })
}
