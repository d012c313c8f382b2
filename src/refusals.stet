// What a client is told when a plan refuses a change.
import error
import ./plan { Refusal }

pub fn to_error(refusal: Refusal) -> error.Error {
  match refusal {
    :wrong_position => error.forbidden("Your position can't do that.", code: "{refusal}")
  }
}
