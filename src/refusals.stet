// What a client is told when a plan refuses a change.
import error
import ./plan { Refusal }

pub fn to_error(refusal: Refusal) -> error.Error {
  error.new(if refusal is :wrong_position { 403 } else { 409 }, message(refusal), code: "{refusal}")
}

table message(refusal: Refusal) -> error.Sentence {
  :wrong_position => "Your position can't do that."
  :stale_revision => "That isn't the plan's current revision. Read it again."
}
