// Who may use the service. The whole crew sees every plan, and nobody else sees any.
import error
import ./state { Seat, State }

// Fails with 403 unless the member holds a position.
pub fn seat_of(state: State, member_id: Str) -> Seat {
  state.crew.get(member_id)
    else fail error.forbidden("You don't hold a position.", code: "no_position")
}
