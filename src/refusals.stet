// Why a change to a plan or a report is refused, and what the client is then told.
import error

pub type Refusal =
  | wrong_position
  | stale_revision
  | no_such_violation
  | already_waived
  | not_waived
  | open_violations
  | poll_open
  | no_poll
  | not_polled
  | not_ready
  | out_of_order
  | open_warnings
  | report_needed
  | released
  | too_new
  | too_old
  | stale_report
  | no_such_warning
  | already_acknowledged
  | already_retracted
  | released_since

pub fn to_error(refusal: Refusal) -> error.Error {
  (status, message) = answer_to(refusal)
  error.new(status, message, code: "{refusal}")
}

table answer_to(refusal: Refusal) -> (u16, error.Sentence) {
  :wrong_position       => (403, "Your position can't do that.")
  :stale_revision       => (409, "That isn't the plan's current revision. Read it again.")
  :no_such_violation    => (404, "This revision has no such violation.")
  :already_waived       => (409, "That violation is already waived.")
  :not_waived           => (409, "That violation has no waiver.")
  :open_violations      => (409, "Each violation has to be corrected or waived first.")
  :poll_open            => (409, "This revision is already being polled.")
  :no_poll              => (409, "The flight director hasn't opened a poll on this revision.")
  :not_polled           => (403, "This plan doesn't affect your position.")
  :not_ready            => (409, "An affected position hasn't said yes.")
  :out_of_order         => (409, "The preceding plan has to be released first.")
  :open_warnings        => (409, "Each warning in the latest report has to be acknowledged first.")
  :report_needed        => (409, "This build wouldn't predict the state that the plan starts from. Send a new report.")
  :released             => (409, "This plan has been released, and can't change.")
  :too_new              => (409, "That time is after the released plans end.")
  :too_old              => (409, "That time is before the latest report's, or over 100 released plans back.")
  :stale_report         => (409, "Only the latest report counts, which is the newest that isn't retracted.")
  :no_such_warning      => (404, "This report has no warning for that rule.")
  :already_acknowledged => (409, "That warning is already acknowledged.")
  :already_retracted    => (409, "That report is already retracted.")
  :released_since       => (409, "A plan that has been released depends on this report. Send another report instead.")
}
