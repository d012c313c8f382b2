// The one way in which routes change a plan that already exists.
import error
import server/saved_state { Tx }
import ./access
import ./plan { Plan }
import ./position { Signature }
import ./refusals { Refusal }
import ./state { State }

// Makes the change in the caller's name, rechecks the plans that follow, and returns the plan.
pub fn change_plan(
  edit state: State,
  tx: Tx,
  number: Int,
  change: fn(edit Plan, Signature) fails Refusal,
) -> Plan {
  by = access.signature(state, tx)
  var plan = error.found(state.plans.get(number))
  change(edit plan, by) catch e { fail refusals.to_error(e) }
  state.replace_plan(number, plan)
  plan
}
