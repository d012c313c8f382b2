// One telemetry report: what the spacecraft really did, and what was made of that at the time.
import json { Json }
import ./craft { Snapshot }
import ./flight_rules { Rule }
import ./forecast { Acknowledgement, Warning }
import ./position { Signature }
import ./reason { Reason }
import ./refusals { Refusal }

pub data Retraction { reason: Reason, signed: Signature, rechecked: List<Int> }
  where signed.position is :controller

pub Retraction is Json

pub data Report {
  reported: Snapshot,
  signed: Signature,
  // The plans with lower numbers had been released, and the first from this one on starts at `end`.
  next_plan: Int,
  end: Snapshot,
  warnings: List<Warning>,
  rechecked: List<Int>,
  retraction: Retraction? = none,
} where signed.position is :controller

// Returns the warning, with its acknowledgement.
pub fn Report.acknowledge(edit self, rule: Rule, note: Reason, by: Signature) -> Warning {
  spec found = (old @warnings).first_where(warning => warning.rule == rule)
  claim succeeds
    == (found is some(warning) and warning.owner == by.position and warning.acknowledgement is none)
  claim if succeeds {
    @warnings.has(result)
      and result.rule == rule
      and result.acknowledgement == Acknowledgement { note, signed: by }
  }

  claim @only_acknowledges(old self)
  claim every at, warning in @warnings {
    warning == (old @warnings)[at] or (succeeds and warning == result)
  }

  at = @warnings.find_where(warning => warning.rule == rule) else fail Refusal.no_such_warning
  if @warnings[at].owner != by.position { fail Refusal.wrong_position }
  if @warnings[at].acknowledgement is not none { fail Refusal.already_acknowledged }
  @warnings[at].acknowledgement = Acknowledgement { note, signed: by }
  @warnings[at]
}

// This is the report `was`, except perhaps for acknowledgements of warnings that had none.
pub fn Report.only_acknowledges(self, was: Report) -> Bool {
  Report { ..self, warnings: was.warnings } == was
    and @warnings.size == was.warnings.size
    and every at, warning in @warnings {
      warning == was.warnings[at]
        or Warning { ..warning, acknowledgement: none } == was.warnings[at]
    }
}

// A report may gain acknowledgements, or a retraction, after which it never changes.
pub fn Report.may_replace(self, was: Report) -> Bool {
  if was.retraction is not none { return self == was }
  @only_acknowledges(was) or Report { ..self, retraction: none } == was
}
