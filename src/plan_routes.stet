// The routes that write and show plans.
import error
import json { Json }
import server/http { Request, Response, SignedIn }
import server/verbs { Verbs }
import ./access
import ./changes { change_plan }
import ./plan { NewTitle, Plan }
import ./queries { Seen, Wanted }
import ./refusals
import ./reserve
import ./script { Commands, Length, Script }
import ./state { database }
import ./views { PlanSummary, PlanView, StepView }

// One change may have to recheck all of them.
const max_unreleased = 100

pub fn add_routes(edit router: http.Router<Text>) {
  router.read("GET /plans", list)
  router.read("GET /plans/:number", show)
  router.read("GET /plans/:number/steps", show_steps)
  router.write("DELETE /plans/:number", discard)
  router.with(http.Options { max_body: 1 << 20 }, group => {
    group.write("POST /plans", create)
    group.write("PUT /plans/:number", revise)
  })
}

data PlanList is Json { plans: List<PlanSummary>, next: Text? }

// The last plan comes first.
fn list(caller: SignedIn<Text>, request: Request, wanted: Wanted) -> PlanList {
  access.read_as_crew(request, caller, (state, _) => {
    page = state.plans.all()
      .reversed()
      .page(wanted.from, wanted.limit, (number, plan) => views.summary(number, plan))
    PlanList { plans: page.items, next: page.next }
  })
}

fn show(caller: SignedIn<Text>, request: Request, number: Int) -> PlanView {
  access.read_as_crew(request, caller, (state, _) => {
    views.of_plan(state, number, error.found(state.plans.get(number)))
  })
}

data StepList is Json { steps: List<StepView> }

fn show_steps(caller: SignedIn<Text>, request: Request, number: Int) -> StepList {
  access.read_as_crew(request, caller, (state, _) => StepList {
    steps: views.of_steps(error.found(state.plans.get(number))),
  })
}

fn script_of(duration: Length, commands: Commands) -> Script {
  if commands.any(command => command.at >= duration) {
    fail error.with_field(error.bad_request("must all come before the plan ends"), "commands")
  }

  Script { duration, commands }
}

data NewPlan is Json { title: NewTitle, duration: Length, commands: Commands }

fn create(caller: SignedIn<Text>, request: Request, body: NewPlan) -> Response {
  script = script_of(body.duration, body.commands)
  reserve.write_if_room(
    request,
    caller,
    needs_room: _ => true,
    change: (state, tx) => {
      by = access.signature(state, tx)
      if state.unreleased().size >= max_unreleased {
        fail error.conflict(
          "{max_unreleased} plans are already waiting for release.",
          code: "too_many_plans",
        )
      }

      start = state.start_of(state.last_number + 1)
      plan = Plan(body.title, script, start, by) catch e { fail refusals.to_error(e) }
      (state.add_plan(plan), plan)
    },
    respond: (state, (number, plan)) => http.json_of(201, views.of_plan(state, number, plan)),
  )
}

data Revised is Json { revision: Int, duration: Length, commands: Commands }

fn revise(caller: SignedIn<Text>, request: Request, number: Int, body: Revised) -> Response {
  script = script_of(body.duration, body.commands)
  reserve.write_if_room(
    request,
    caller,
    needs_room: state => {
      state.plans.read(number, plan => plan.script.commands.size < script.commands.size) == true
    },
    change: (state, tx) => {
      change_plan(edit state, tx, number, (plan, by) => plan.revise(body.revision, script, by))
    },
    respond: (state, revised) => http.json_of(200, views.of_plan(state, number, revised)),
  )
}

fn discard(caller: SignedIn<Text>, request: Request, number: Int, seen: Seen) -> Response {
  database.write(request, caller, (state, tx) => {
    by = access.signature(state, tx)
    plan = error.found(state.plans.get(number))
    plan.check_discard(seen.revision, by) catch e { fail refusals.to_error(e) }
    state.remove_plan(number)
    http.empty(204)
  })
}
