// What the released commands will do to the spacecraft, from a state that telemetry has reported.
import json { Json }
import ./craft { Seconds }
import ./findings { Violation }
import ./flight_rules { Rule }
import ./plan { Plan, Reason, Snapshot }
import ./position { Position, Signature }
import ./script { Script, Step }

pub data Acknowledgement { note: Reason, signed: Signature }
pub Acknowledgement is Json

// A rule is broken in `seconds` seconds that no released plan expected. `plan` and `mission_time`
// are those of the first.
pub data Warning {
  rule: Rule,
  owner: Position,
  plan: Int,
  mission_time: Int,
  seconds: Int,
  acknowledgement: Acknowledgement? = none,
} where acknowledgement is none or acknowledgement?.signed.position == owner

pub data Forecast { end: Snapshot, warnings: List<Warning> }

// What's left of a released plan once `flown` seconds of it have passed. The times in `script`
// count from then, and those in `waived` from the plan's start.
pub data Leg { plan: Int, flown: Seconds, script: Script, waived: List<Violation> }

pub fn Leg.new(number: Int, plan: Plan, mission_time: Int) -> Leg {
  require mission_time < plan.end().mission_time

  flown = max(mission_time - plan.start.mission_time, 0)
  Leg {
    plan: number,
    flown,
    script: plan.script.rest_from(flown),
    waived: plan.findings.violations,
  }
}

// Flies the legs back to back.
pub fn fly(legs: [Leg], start: Snapshot) -> Forecast {
  var now = start, warnings = List<Warning>()
  for leg in legs {
    timeline = leg.script.step_through(now.craft)
    for rule in Rule.all {
      Tally { first, seconds } = leg.tally(rule, timeline.steps)
      mission_time = now.mission_time + (first else continue)
      match warnings.find_where(warning => warning.rule == rule) {
        some(at) => warnings[at].seconds += seconds
        none =>
          warnings.push(Warning { rule, owner: rule.owner, plan: leg.plan, mission_time, seconds })
      }
    }

    now = Snapshot { mission_time: now.mission_time + leg.script.duration, craft: timeline.end }
  }

  warnings.sort_by(warning => (warning.mission_time, Int(warning.rule)))
  Forecast { end: now, warnings }
}

data Tally { first: Int? = none, seconds: Int = 0 }

// Counts the seconds in which the steps break the rule without a waiver. There may be thousands of
// steps and of waivers, so it goes through both just once.
fn Leg.tally(self, rule: Rule, steps: [Step]) -> Tally {
  waived =
    @waived.filter(violation => violation.rule == rule).sorted_by(violation => violation.from)
  var tally = Tally {}, next: Size = 0
  for step in steps {
    if not rule.is_broken(step.before, step.action) { continue }
    var now: Int = step.from
    while now < step.until {
      while next < waived.size and waived[next].until - @flown <= now { next += 1 }
      until = if next < waived.size {
        min(waived[next].from - @flown, step.until)
      } else {
        step.until
      }

      if now < until {
        tally = Tally { first: tally.first else now, seconds: tally.seconds + until - now }
        now = until
      } else {
        now = min(waived[next].until - @flown, step.until)
      }
    }
  }

  tally
}
