// What a check of a script finds: the broken rules, and the positions that have to be polled.
import ./craft { Action, Craft, Seconds }
import ./flight_rules { Rule }
import ./position { Position }
import ./script { Script, Step }

// The rule is broken in each second from `from` up to `until`. Its owner is recorded, so that a
// saved waiver stays valid if the rule is ever given to another position.
pub data Violation { rule: Rule, owner: Position, from: Seconds, until: Seconds }

pub data Findings { violations: List<Violation>, affected: List<Position>, end: Craft }

pub fn examine(script: Script, start: Craft) -> Findings {
  timeline = script.step_through(start)
  var violations = Rule.all.flat_map(rule => violations_of(rule, timeline.steps))
  violations.sort_by_int(violation => violation.from)
  affected = Position.all.filter(position => {
    is_in_use(position, start)
      or script.commands.any(command => operator_of(command.action) == position)
      or violations.any(violation => violation.owner == position)
  })

  Findings { violations, affected, end: timeline.end }
}

fn violations_of(rule: Rule, steps: [Step]) -> List<Violation> {
  var found = List<Violation>()
  for step in steps {
    if not rule.is_broken(step.before, step.action) { continue }
    if not rule.is_on_command and found.last()?.until == step.from {
      found[found.size - 1].until = step.until
    } else {
      found.push(Violation { rule, owner: rule.owner, from: step.from, until: step.until })
    }
  }

  found
}

// The specialist whose equipment a command operates.
table operator_of(action: Action) -> Position {
  :heater_on or :heater_off                   => :thermal
  :camera_on or :camera_off or :take_image    => :payload
  :radio_on or :radio_off                     => :comms
  :point_sun or :point_earth or :point_target => :guidance
}

// A plan affects equipment that the preceding one left running, even if it never commands it.
fn is_in_use(position: Position, craft: Craft) -> Bool {
  match position {
    :power => true
    :thermal => craft.heater_on
    :guidance => not craft.is_settled_on(:sun)
    :payload => craft.camera_on
    :comms => craft.radio_on
    :controller | :director => false
  }
}
