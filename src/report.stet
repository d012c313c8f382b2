// One telemetry report: what the spacecraft really did, and what was made of that at the time.
import ./forecast { Warning }
import ./plan { Snapshot }
import ./position { Signature }

pub data Report {
  reported: Snapshot,
  signed: Signature,
  // The plans with lower numbers had been released, and the first from this one on starts at `end`.
  next_plan: Int,
  end: Snapshot,
  warnings: List<Warning>,
  rechecked: List<Int>,
} where signed.position is :controller
