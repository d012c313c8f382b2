// Helpers that several test files share.
import ./position { Position, Signature }

// The signature of a member whose id and name are those of their position.
pub fn signed(position: Position) -> Signature {
  Signature { member_id: position.name, name: position.name, position, at: Moment.epoch() }
}
