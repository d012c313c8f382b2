// One plan, on its way to release. Only this module can change one.
import json { Json }
import server/store
import ./craft { Craft }
import ./findings { examine, Findings }
import ./position { Signature }
import ./script { Script }

pub type Title = Text where 1 <= it.size <= 200

// The spacecraft at one time, in seconds since the mission began.
pub data Snapshot { mission_time: Int = 0, craft: Craft = Craft {} }
pub Snapshot is Json

pub type Refusal = wrong_position

pub type Plan {
  pub readonly title: Title,
  pub readonly revision: Int = 1,
  pub readonly script: Script,
  pub readonly written: Signature,
  pub readonly start: Snapshot,
  pub readonly findings: Findings,
}

pub Plan is store.Row
pub Plan is Equal

pub fn Plan.new(title: Title, script: Script, start: Snapshot, by: Signature) -> Plan {
  if by.position is not :controller { fail Refusal.wrong_position }
  Plan { title, script, written: by, start, findings: examine(script, start.craft) }
}

// Where the next plan starts.
pub fn Plan.end(self) -> Snapshot {
  Snapshot { mission_time: @start.mission_time + @script.duration, craft: @findings.end }
}
