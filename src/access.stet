// Who may use the service. The whole crew sees every plan and report, and nobody else sees any.
import error
import server/http { Request, SignedIn }
import server/saved_state { Tx }
import ./position { Position, Signature }
import ./state { database, Seat, State }

fn no_position() -> error.Error {
  error.forbidden("You don't hold a position.", code: "no_position")
}

// Fails with 403 unless the member holds a position.
pub fn seat_of(state: State, member_id: Str) -> Seat {
  state.crew.get(member_id) else fail no_position()
}

// The one way in which routes read plans and reports. `show` is given the caller's position.
pub fn read_as_crew<T: Copy + Owned>(
  request: Request,
  caller: SignedIn<Text>,
  show: pure fn(State, Position) -> T fails error.Error,
) -> T {
  database.read(request, state => show_to_crew(state, caller.id, show))
}

fn show_to_crew<T: Copy + Owned>(
  state: State,
  member_id: Str,
  show: pure fn(State, Position) -> T fails error.Error,
) -> T {
  // Someone without a position is refused, and the refusal says nothing of what's stored.
  claim if state.crew.row(member_id) is none {
    fails error.Error(refusal) and identical(refusal, no_position())
  }

  show(state, seat_of(state, member_id).position)
}

// Signs for the member who is making this change, in the position that they hold as it's made.
pub fn signature(state: State, tx: Tx) -> Signature {
  seat = seat_of(state, tx.user_id)
  Signature { member_id: tx.user_id, name: seat.name, position: seat.position, at: tx.now }
}
