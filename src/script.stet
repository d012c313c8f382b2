// What a controller writes, and what the spacecraft does when it follows that.
import json { Json }
import ./craft { Action, Craft, Seconds }
import ./flight_rules { Rule }

pub const max_commands = 1_000

// `at` is the seconds since the plan began.
pub data Command { at: Seconds, action: Action }
pub Command is Json

// With one command a second at most, there's never any doubt about their order.
pub type Commands = List<Command>
  where it.size <= max_commands and every i in 1..it.size { it[i - 1].at < it[i].at },
    "must be at most 1,000 commands, each later than the one before"

pub type Length = Seconds where it >= 1

pub data Script { duration: Length, commands: Commands }
  where every command in commands { command.at < duration }

// What's left as this second begins, with its times counted from then.
pub fn Script.rest_from(self, second: Seconds) -> Script {
  require second < @duration
  claim result.duration == @duration - second
  claim every later: Seconds { result.action_at(later) == @action_at(second + later) }

  first = @commands.find_where(command => command.at >= second) else @commands.size
  Script {
    duration: @duration - second,
    commands: @commands[first..].map(command => Command { ..command, at: command.at - second }),
  }
}

// The seconds from `from` up to `until`, all of which break the same rules. A command has a step of
// one second to itself. `before` is the craft as the step begins, ahead of that command.
pub data Step { from: Seconds, until: Seconds, before: Craft, action: Action? }

pub data Timeline { steps: List<Step>, end: Craft }

// What the checker has to agree with: the script, lived through one second at a time.
pub spec fn Script.action_at(self, second: Int) -> Action? {
  @commands.first_where(command => command.at == second)?.action
}

// The craft as `second` begins, if it was like `start` as second `from` began.
pub spec fn Script.craft_between(self, start: Craft, from: Int, second: Int) -> Craft {
  decreases second - from

  if second <= from { return start }
  before = @craft_between(start, from, second - 1)
  if @action_at(second - 1) is some(action) {
    before.obey(action).coast(1)
  } else {
    before.coast(1)
  }
}

pub spec fn Script.craft_at(self, start: Craft, second: Int) -> Craft {
  @craft_between(start, 0, second)
}

pub proof fn rest_flies_alike(
  script: Script,
  rest: Script,
  start: Craft,
  from: Int,
  seconds: Seconds,
) {
  require every later: Seconds { rest.action_at(later) == script.action_at(from + later) }
  claim rest.craft_at(start, seconds) == script.craft_between(start, from, from + seconds)

  if seconds > 0 { rest_flies_alike(script, rest, start, from, seconds - 1) }
}

pub spec fn Script.breaks(self, start: Craft, rule: Rule, second: Int) -> Bool {
  rule.is_broken(@craft_at(start, second), @action_at(second))
}

// Every second of the step breaks just the rules that its first one does.
pub spec fn Script.has_step(self, start: Craft, step: Step) -> Bool {
  every second in step.from..step.until {
    every rule: Rule {
      @breaks(start, rule, second) == rule.is_broken(step.before, step.action)
    }
  }
}

// The steps hold every second from 0 up to `end`, and no other.
pub spec fn fills(steps: [Step], end: Int) -> Bool {
  (every step in steps { step.from < step.until <= end }) and every second in 0..end {
    any step in steps { step.from <= second < step.until }
  }
}

// Each step begins after the earlier ones have ended, and one with a command lasts a second.
pub spec fn are_in_order(steps: [Step]) -> Bool {
  every j, step in steps {
    (step.action is none or step.until == step.from + 1)
      and every i in 0..j { steps[i].until <= step.from }
  }
}

proof fn coasts_between_commands(script: Script, start: Craft, from: Seconds, seconds: Seconds) {
  require every command in script.commands { command.at < from or command.at >= from + seconds }
  require not script.craft_at(start, from).is_slewing()
    or seconds <= script.craft_at(start, from).slew_seconds_left
  claim script.craft_at(start, from + seconds) == script.craft_at(start, from).coast(seconds)

  if seconds > 0 { coasts_between_commands(script, start, from, seconds - 1) }
}

pub fn Script.step_through(self, start: Craft) -> Timeline {
  claim result.end == @craft_at(start, @duration)
  claim fills(result.steps, @duration) and are_in_order(result.steps)
  claim every step in result.steps { @has_step(start, step) }

  var steps = List<Step>(), craft = start, now: Seconds = 0, next: Size = 0
  while now < @duration {
    invariant now <= @duration and next <= @commands.size
    invariant every i in 0..@commands.size { (i < next) == (@commands[i].at < now) }
    invariant craft == @craft_at(start, now)

    // The next step begins at `now`, so it comes after all of these.
    invariant are_in_order(steps) and every step in steps { step.until <= now }

    due = if next < @commands.size { @commands[next].at } else { @duration }
    if due == now {
      action = @commands[next].action
      steps.push(Step { from: now, until: now + 1, before: craft, action })
      craft = craft.obey(action).coast(1)
      now += 1
      next += 1
    } else {
      seconds = flight_rules.steady_seconds(craft, due - now)
      proof coasts_between_commands(self, start, now, seconds)
      prove every second in now..now + seconds {
        @craft_at(start, second) == craft.coast(second - now)
      } by {
        coasts_between_commands(self, start, now, second - now)
      }

      steps.push(Step { from: now, until: now + seconds, before: craft, action: none })
      craft = craft.coast(seconds)
      now += seconds
    }
  }

  Timeline { steps, end: craft }
}
