// Who may use the service. The whole crew sees every plan, and nobody else sees any.
import error
import server/saved_state { Tx }
import ./plan { Plan }
import ./position { Signature }
import ./state { Seat, State }

// Fails with 403 unless the member holds a position.
pub fn seat_of(state: State, member_id: Str) -> Seat {
  state.crew.get(member_id)
    else fail error.forbidden("You don't hold a position.", code: "no_position")
}

pub fn plan(state: State, member_id: Str, number: Int) -> Plan {
  _ = seat_of(state, member_id)
  error.found(state.plans.get(number))
}

// Signs for the member who is making this change, in the position that they hold as it's made.
pub fn signature(state: State, tx: Tx) -> Signature {
  seat = seat_of(state, tx.user_id)
  Signature { member_id: tx.user_id, name: seat.name, position: seat.position, at: tx.now }
}
