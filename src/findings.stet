// What a check of a script finds: the broken rules, and the positions that have to be polled.
import ./craft { Action, battery_capacity, Craft, Seconds }
import ./flight_rules { Rule }
import ./position { Position }
import ./script { are_in_order, Script, Step }

// The rule is broken in each second from `from` up to `until`. Its owner is recorded, so that a
// saved waiver stays valid if the rule is ever given to another position.
pub data Violation { rule: Rule, owner: Position, from: Seconds, until: Seconds }

pub data Findings { violations: List<Violation>, affected: List<Position>, end: Craft }

pub spec fn covers(violations: [Violation], rule: Rule, second: Int) -> Bool {
  any violation in violations {
    violation.rule == rule and violation.from <= second < violation.until
  }
}

// Two violations of one rule share no second. If the rule is about a condition, there's also a
// second between them in which it didn't hold.
spec fn are_apart(a: Violation, b: Violation) -> Bool {
  gap = if a.rule.is_on_command { 0 } else { 1 }
  a.rule != b.rule or a.until + gap <= b.from or b.until + gap <= a.from
}

spec fn are_all_apart(violations: [Violation]) -> Bool {
  every j in 0..violations.size {
    every i in 0..j { are_apart(violations[i], violations[j]) }
  }
}

// It lasts at least a second, and just one if it's a command's.
spec fn Violation.has_right_length(self) -> Bool {
  if @rule.is_on_command { @until == @from + 1 } else { @from < @until }
}

spec fn commands_any(script: Script, actions: [Action]) -> Bool {
  any command in script.commands { actions.has(command.action) }
}

// The plan commands this position's equipment, or starts with it in use. This is written from
// README.md, and mustn't call `operator_of` or `is_in_use`, since it's what checks them.
spec fn has_equipment_in(position: Position, script: Script, start: Craft) -> Bool {
  match position {
    :power => true
    :thermal => start.heater_on or commands_any(script, [:heater_on, :heater_off])
    :payload => start.camera_on or commands_any(script, [:camera_on, :camera_off, :take_image])
    :comms => start.radio_on or commands_any(script, [:radio_on, :radio_off])
    :guidance => start.pointing is not :sun
      or start.slew_seconds_left > 0
      or commands_any(script, [:point_sun, :point_earth, :point_target])
    :controller | :director => false
  }
}

pub fn examine(script: Script, start: Craft) -> Findings {
  // Nothing is missed, and nothing is made up.
  claim every second in 0..script.duration {
    every rule: Rule {
      covers(result.violations, rule, second) == script.breaks(start, rule, second)
    }
  }

  // Each bad command is one violation, and so is each unbroken stretch of a bad condition.
  claim are_all_apart(result.violations)
  claim every violation in result.violations {
    violation.has_right_length() and violation.until <= script.duration
  }

  claim every violation in result.violations { violation.owner == violation.rule.owner }

  // A position is polled once if it has a stake in the plan, and otherwise not at all.
  claim result.affected.all_distinct(position => position)
  claim every position: Position {
    result.affected.has(position)
      == (has_equipment_in(position, script, start)
        or any violation in result.violations { violation.owner == position })
  }

  claim result.end == script.craft_at(start, script.duration)

  timeline = script.step_through(start)
  violations = violations_in(timeline.steps)
  prove every second in 0..script.duration {
    every rule: Rule {
      is_broken_in(timeline.steps, rule, second) == script.breaks(start, rule, second)
    }
  }

  prove every violation in violations { violation.until <= script.duration } by {
    prove covers(violations, violation.rule, violation.until - 1)
    prove is_broken_in(timeline.steps, violation.rule, violation.until - 1)
  }

  affected = Position.all.filter(position => {
    is_in_use(position, start)
      or script.commands.any(command => operator_of(command.action) == position)
      or violations.any(violation => violation.owner == position)
  })

  Findings { violations, affected, end: timeline.end }
}

// This is quicker than `examine`, since it only tests the rules of the other positions.
pub fn affects_only(script: Script, start: Craft, positions: [Position]) -> Bool {
  claim result == every position in examine(script, start).affected { positions.has(position) }

  steps = script.step_through(start).steps
  spec violations = examine(script, start).violations
  prove every violation in violations {
    any step in steps { violation.rule.is_broken(step.before, step.action) }
  } by {
    prove covers(violations, violation.rule, violation.from)
  }

  prove every step in steps {
    every rule: Rule {
      if rule.is_broken(step.before, step.action) { covers(violations, rule, step.from) }
    }
  }

  prove every position: Position {
    has_equipment_in(position, script, start)
      == (is_in_use(position, start)
        or any command in script.commands { operator_of(command.action) == position })
  }

  Position.all.all(position => positions.has(position) or not is_in_use(position, start))
    and script.commands.all(command => positions.has(operator_of(command.action)))
    and Rule.all.all(rule => {
      positions.has(rule.owner) or not steps.any(step => rule.is_broken(step.before, step.action))
    })
}

spec fn is_broken_in(steps: [Step], rule: Rule, second: Int) -> Bool {
  any step in steps {
    step.from <= second < step.until and rule.is_broken(step.before, step.action)
  }
}

// They're in the order that they begin.
fn violations_in(steps: [Step]) -> List<Violation> {
  proved require are_in_order(steps) and every step in steps { step.from < step.until }
  claim every violation in result {
    violation.owner == violation.rule.owner and violation.has_right_length()
  }

  claim are_all_apart(result)
  claim every second: Int {
    every rule: Rule {
      covers(result, rule, second) == is_broken_in(steps, rule, second)
    }
  }

  var found = List<Violation>()
  for done, rule in Rule.all {
    invariant every violation in found {
      Int(violation.rule) < done and violation.has_right_length()
    }

    invariant every second: Int {
      every other: Rule {
        covers(found, other, second)
          == (Rule.all[..done].has(other) and is_broken_in(steps, other, second))
      }
    }

    found.append(violations_of(rule, steps))
  }

  found.sorted_by(violation => violation.from)
}

fn violations_of(rule: Rule, steps: [Step]) -> List<Violation> {
  proved require are_in_order(steps) and every step in steps { step.from < step.until }
  claim every violation in result {
    violation.rule == rule and violation.owner == rule.owner and violation.has_right_length()
  }

  claim are_all_apart(result)
  claim every second: Int {
    covers(result, rule, second) == is_broken_in(steps, rule, second)
  }

  var found = List<Violation>()
  for done, step in steps {
    invariant every violation in found {
      violation.rule == rule and violation.owner == rule.owner and violation.has_right_length()
    }

    invariant every violation in found { done > 0 and violation.until <= steps[done - 1].until }
    invariant every j in 0..found.size {
      every i in 0..j {
        found[i].until + (if rule.is_on_command { 0 } else { 1 }) <= found[j].from
      }
    }

    // Lengthening the last violation covers the same seconds as adding another would.
    invariant every second: Int {
      covers(found, rule, second) == is_broken_in(steps[..done], rule, second)
    }

    if not rule.is_broken(step.before, step.action) { continue }
    if not rule.is_on_command and found.last()?.until == step.from {
      found[found.size - 1].until = step.until
    } else {
      found.push(Violation { rule, owner: rule.owner, from: step.from, until: step.until })
    }
  }

  found
}

// The specialist whose equipment a command operates.
table operator_of(action: Action) -> Position {
  :heater_on or :heater_off                   => :thermal
  :camera_on or :camera_off or :take_image    => :payload
  :radio_on or :radio_off                     => :comms
  :point_sun or :point_earth or :point_target => :guidance
}

// A plan affects equipment that the preceding one left running, even if it never commands it.
fn is_in_use(position: Position, craft: Craft) -> Bool {
  match position {
    :power => true
    :thermal => craft.heater_on
    :guidance => not craft.is_settled_on(:sun)
    :payload => craft.camera_on
    :comms => craft.radio_on
    :controller | :director => false
  }
}

// The harm that the rules are there to stop, stated without them. In a second that no violation
// covers, nothing is drained, frozen, overheated or blinded, and no image or signal is lost.
pub proof fn unflagged_seconds_are_safe(script: Script, start: Craft, second: Seconds) {
  require second < script.duration
  require every violation in examine(script, start).violations {
    second < violation.from or second >= violation.until
  }

  spec before = script.craft_at(start, second)
  spec after = script.craft_at(start, second + 1)
  claim after.battery_joules * 100 >= battery_capacity * 30
  claim after.camera_millicelsius <= 40_000

  // `pointing` is only where a slew will end, and it may sweep past the Sun on its way.
  spec is_still = before.slew_seconds_left == 0 and after.pointing == before.pointing
  claim if after.camera_on {
    after.camera_millicelsius >= 0 and is_still and after.pointing is not :sun
  }

  claim if after.radio_on { is_still and after.pointing is :earth }
  claim if script.action_at(second) == :take_image {
    after.camera_on and is_still and after.pointing is :target
  }

  claim if before.slew_seconds_left > 0 { after.pointing == before.pointing }
}

// Nobody waives an image that they haven't seen. If a violation is about an image or a slew, it
// covers no command but the one at which it begins.
pub proof fn one_waiver_covers_one_bad_command(script: Script, start: Craft) {
  claim every violation in examine(script, start).violations {
    if violation.rule is :image_camera_off | :image_off_target | :slew_interrupted {
      script.action_at(violation.from) is not none and violation.until == violation.from + 1
    }
  }
}

// Nothing runs behind its specialist's back. If equipment is in use at any time in a plan, its
// specialist is polled, whichever plan switched it on.
pub proof fn running_equipment_is_polled(script: Script, start: Craft, second: Seconds) {
  spec craft = script.craft_at(start, second)
  spec affected = examine(script, start).affected
  claim if craft.heater_on { affected.has(:thermal) }
  claim if craft.camera_on { affected.has(:payload) }
  claim if craft.radio_on { affected.has(:comms) }
  claim if craft.pointing is not :sun or craft.slew_seconds_left > 0 { affected.has(:guidance) }

  if second > 0 { running_equipment_is_polled(script, start, second - 1) }
}
