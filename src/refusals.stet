// What a client is told when a plan refuses a change.
import error
import ./plan { Refusal }

pub fn to_error(refusal: Refusal) -> error.Error {
  (status, message) = answer_to(refusal)
  error.new(status, message, code: "{refusal}")
}

table answer_to(refusal: Refusal) -> (u16, error.Sentence) {
  :wrong_position    => (403, "Your position can't do that.")
  :stale_revision    => (409, "That isn't the plan's current revision. Read it again.")
  :no_such_violation => (404, "This revision has no such violation.")
  :already_waived    => (409, "That violation is already waived.")
  :not_waived        => (409, "That violation has no waiver.")
}
