// What the released commands will do to the spacecraft, from a state that telemetry has reported.
import json { Json }
import ./craft { Craft, Seconds, Snapshot }
import ./findings { covers, Violation }
import ./flight_rules { Rule }
import ./plan { Plan }
import ./position { Position, Signature }
import ./reason { Reason }
import ./script { are_in_order, fills, Script, Step }

pub data Acknowledgement { note: Reason, signed: Signature }
pub Acknowledgement is Json

// A rule is broken in `seconds` seconds that no released plan expected. `plan` and `mission_time`
// are those of the first.
pub data Warning {
  rule: Rule,
  owner: Position,
  plan: Int,
  mission_time: Int,
  seconds: Int,
  acknowledgement: Acknowledgement? = none,
} where acknowledgement is none or acknowledgement?.signed.position == owner

pub data Forecast { end: Snapshot, warnings: List<Warning> }

// What's left of a released plan once `flown` seconds of it have passed. The times in `script`
// count from then, and those in `waived` from the plan's start.
pub data Leg { plan: Int, flown: Seconds, script: Script, waived: List<Violation> }

// The leg is all that the plan still has to do at this time.
pub spec fn Leg.is_rest_of(self, plan: Plan, mission_time: Int) -> Bool {
  @flown == max(mission_time - plan.start.mission_time, 0)
    and @flown + @script.duration == plan.script.duration
    and @waived == plan.findings.violations
    and every second: Seconds {
      @script.action_at(second) == plan.script.action_at(@flown + second)
    }
}

pub fn Leg.new(number: Int, plan: Plan, mission_time: Int) -> Leg {
  require mission_time < plan.end().mission_time
  claim result.plan == number and result.is_rest_of(plan, mission_time)

  flown = max(mission_time - plan.start.mission_time, 0)
  Leg {
    plan: number,
    flown,
    script: plan.script.rest_from(flown),
    waived: plan.findings.violations,
  }
}

// The leg breaks the rule in this second, and its plan wasn't released with that violation.
spec fn Leg.is_unexpected(self, start: Craft, rule: Rule, second: Int) -> Bool {
  0 <= second < @script.duration
    and @script.breaks(start, rule, second)
    and not covers(@waived, rule, @flown + second)
}

spec fn Leg.unexpected_before(self, start: Craft, rule: Rule, until: Int) -> Int {
  if until <= 0 { return 0 }
  @unexpected_before(start, rule, until - 1)
    + if @is_unexpected(start, rule, until - 1) { 1 } else { 0 }
}

// These three live through every second of the first `count` legs.
spec fn craft_after(legs: [Leg], start: Craft, count: Int) -> Craft {
  leg = legs.get(count - 1) else return start
  leg.script.craft_at(craft_after(legs, start, count - 1), leg.script.duration)
}

spec fn time_after(legs: [Leg], start: Int, count: Int) -> Int {
  leg = legs.get(count - 1) else return start
  time_after(legs, start, count - 1) + leg.script.duration
}

spec fn unexpected_in(legs: [Leg], start: Craft, rule: Rule, count: Int) -> Int {
  leg = legs.get(count - 1) else return 0
  unexpected_in(legs, start, rule, count - 1)
    + leg.unexpected_before(craft_after(legs, start, count - 1), rule, leg.script.duration)
}

spec fn Warning.is_at_unexpected_second(self, legs: [Leg], start: Snapshot) -> Bool {
  any at, leg in legs {
    leg.plan == @plan
      and leg.is_unexpected(
        craft_after(legs, start.craft, at),
        @rule,
        @mission_time - time_after(legs, start.mission_time, at),
      )
  }
}

spec fn warns_by(warnings: [Warning], rule: Rule, mission_time: Int) -> Bool {
  any warning in warnings {
    warning.rule == rule and warning.mission_time <= mission_time
  }
}

// Each unexpected second in the first `count` legs has a warning for then or earlier.
spec fn misses_nothing(
  warnings: [Warning],
  legs: [Leg],
  start: Snapshot,
  rule: Rule,
  count: Int,
) -> Bool {
  every at, leg in legs {
    every second: Int {
      if at < count and leg.is_unexpected(craft_after(legs, start.craft, at), rule, second) {
        warns_by(warnings, rule, time_after(legs, start.mission_time, at) + second)
      }
    }
  }
}

// Flies the legs back to back.
pub fn fly(legs: [Leg], start: Snapshot) -> Forecast {
  claim result.end.mission_time == time_after(legs, start.mission_time, legs.size)
  claim result.end.craft == craft_after(legs, start.craft, legs.size)

  // Nothing is missed, and nothing is made up.
  claim every rule: Rule {
    misses_nothing(result.warnings, legs, start, rule, legs.size)
  }

  claim every warning in result.warnings {
    warning.is_at_unexpected_second(legs, start)
      and warning.seconds == unexpected_in(legs, start.craft, warning.rule, legs.size)
  }

  claim every warning in result.warnings {
    warning.owner == warning.rule.owner and warning.acknowledgement is none
  }

  claim result.warnings.all_distinct(warning => warning.rule)
  claim every at in 1..result.warnings.size {
    result.warnings[at - 1].mission_time <= result.warnings[at].mission_time
  }

  var now = start, warnings = List<Warning>()
  for done, leg in legs {
    invariant now.mission_time == time_after(legs, start.mission_time, done)
    invariant now.craft == craft_after(legs, start.craft, done)

    // A rule keeps one warning across all the legs.
    invariant warnings.all_distinct(warning => warning.rule)
    invariant every warning in warnings {
      warning.owner == warning.rule.owner and warning.acknowledgement is none
    }

    timeline = leg.script.step_through(now.craft)
    for tallied, rule in Rule.all {
      invariant warnings.all_distinct(warning => warning.rule)
      invariant every warning in warnings {
        warning.owner == warning.rule.owner and warning.acknowledgement is none
      }

      invariant every warning in warnings { warning.is_at_unexpected_second(legs, start) }
      invariant every warning in warnings {
        warning.mission_time
          < now.mission_time + if Int(warning.rule) < tallied { leg.script.duration } else { 0 }
      }

      invariant every warning in warnings {
        warning.seconds == unexpected_in(
          legs,
          start.craft,
          warning.rule,
          if Int(warning.rule) < tallied { done + 1 } else { done },
        )
      }

      invariant every other: Rule {
        misses_nothing(
          warnings,
          legs,
          start,
          other,
          if Int(other) < tallied { done + 1 } else { done },
        )
      }

      invariant every other: Rule {
        warnings.any(it => it.rule == other)
          or unexpected_in(
            legs,
            start.craft,
            other,
            if Int(other) < tallied { done + 1 } else { done },
          ) == 0
      }

      Tally { first, seconds } = leg.tally(rule, timeline.steps, proof_only(now.craft))
      mission_time = now.mission_time + (first else continue)
      match warnings.find_where(warning => warning.rule == rule) {
        some(at) => warnings[at].seconds += seconds
        none =>
          warnings.push(Warning { rule, owner: rule.owner, plan: leg.plan, mission_time, seconds })
      }
    }

    now = Snapshot { mission_time: now.mission_time + leg.script.duration, craft: timeline.end }
  }

  warnings.sort_by(warning => (warning.mission_time, Int(warning.rule)))
  Forecast { end: now, warnings }
}

// From this start, the plan breaks a rule only in seconds that it has a violation of it for.
pub spec fn is_waived_from(plan: Plan, start: Craft) -> Bool {
  every rule: Rule {
    every second in 0..plan.script.duration {
      if plan.script.breaks(start, rule, second) { covers(plan.findings.violations, rule, second) }
    }
  }
}

// How a released plan leaves the craft if it's flown from another start. This is none if it would
// then break a rule in a second that it has no waiver for.
pub fn safe_end(number: Int, plan: Plan, start: Craft) -> Craft? {
  claim (result is not none) == is_waived_from(plan, start)
  claim if result is some(craft) { craft == plan.script.craft_at(start, plan.script.duration) }

  leg = Leg { plan: number, flown: 0, script: plan.script, waived: plan.findings.violations }
  Forecast { end, warnings } = fly([leg], Snapshot { ..plan.start, craft: start })
  if warnings.is_empty() { end.craft } else { none }
}

data Tally { first: Int? = none, seconds: Int = 0 }

// It's the tally of the seconds before `until`.
spec fn Leg.has_tally(self, start: Craft, rule: Rule, until: Int, tally: Tally) -> Bool {
  tally.seconds == @unexpected_before(start, rule, until)
    and (every second in 0..(tally.first else until) { not @is_unexpected(start, rule, second) })
    and if tally.first is some(first) {
      @is_unexpected(start, rule, first)
    } else {
      tally.seconds == 0
    }
}

proof fn counts_a_stretch(
  leg: Leg,
  start: Craft,
  rule: Rule,
  from: Int,
  until: Int,
  is_unexpected: Bool,
) {
  require 0 <= from <= until
  require every second in from..until { leg.is_unexpected(start, rule, second) == is_unexpected }
  claim leg.unexpected_before(start, rule, until)
    == leg.unexpected_before(start, rule, from) + if is_unexpected { until - from } else { 0 }

  if from < until {
    counts_a_stretch(leg, start, rule, from, until - 1, is_unexpected)
  }
}

// Counts the seconds in which the steps break the rule without a waiver. There may be thousands of
// steps and of waivers, so it goes through both just once.
fn Leg.tally(self, rule: Rule, steps: [Step], start: ProofOnly<Craft>) -> Tally {
  proved require fills(steps, @script.duration) and are_in_order(steps)
  proved require every step in steps { @script.has_step(start, step) }
  claim @has_tally(start, rule, @script.duration, result)

  waived =
    @waived.filter(violation => violation.rule == rule).sorted_by(violation => violation.from)
  var tally = Tally {}, next: Size = 0
  prove every second: Int {
    covers(@waived, rule, second) == covers(waived, rule, second)
  }

  for done, step in steps {
    invariant @has_tally(start, rule, if done == 0 { 0 } else { steps[done - 1].until }, tally)
    invariant next <= waived.size and every i in 0..next {
      done > 0 and waived[i].until - @flown <= steps[done - 1].until
    }

    if not rule.is_broken(step.before, step.action) {
      proof counts_a_stretch(self, start, rule, step.from, step.until, false)
      continue
    }

    var now: Int = step.from
    while now < step.until {
      invariant step.from <= now <= step.until and @has_tally(start, rule, now, tally)
      invariant next <= waived.size and every i in 0..next { waived[i].until - @flown <= now }

      while next < waived.size and waived[next].until - @flown <= now { next += 1 }
      until = if next < waived.size {
        min(waived[next].from - @flown, step.until)
      } else {
        step.until
      }

      if now < until {
        proof counts_a_stretch(self, start, rule, now, until, true)
        tally = Tally { first: tally.first else now, seconds: tally.seconds + until - now }
        now = until
      } else {
        now = min(waived[next].until - @flown, step.until)
      }
    }
  }

  proof steps_are_adjacent(steps, @script.duration, steps.size)
  tally
}

proof fn steps_are_adjacent(steps: [Step], end: Int, at: Int) {
  require 0 <= end and 0 <= at <= steps.size and fills(steps, end) and are_in_order(steps)

  spec reached = if at == 0 { 0 } else { steps[at - 1].until }
  claim reached == if at < steps.size { steps[at].from } else { end }

  prove reached >= end or any step in steps { step.from <= reached < step.until }
}
