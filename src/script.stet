// What a controller writes, and what the spacecraft does when it follows that.
import json { Json }
import ./craft { Action, Craft, Seconds }
import ./flight_rules

pub const max_commands = 1_000

// `at` is the seconds since the plan began.
pub data Command { at: Seconds, action: Action }
pub Command is Json

// With one command a second at most, there's never any doubt about their order.
pub type Commands = List<Command>
  where it.size <= max_commands and every i in 1..it.size { it[i - 1].at < it[i].at },
    "must be at most 1,000 commands, each later than the one before"

pub type Length = Seconds where it >= 1

pub data Script { duration: Length, commands: Commands }
  where every command in commands { command.at < duration }

// The seconds from `from` up to `until`, all of which break the same rules. A command has a step of
// one second to itself. `before` is the craft as the step begins, ahead of that command.
pub data Step { from: Seconds, until: Seconds, before: Craft, action: Action? }

pub data Timeline { steps: List<Step>, end: Craft }

pub fn Script.step_through(self, start: Craft) -> Timeline {
  var steps = List<Step>(), craft = start, now: Seconds = 0, next: Size = 0
  while now < @duration {
    due = if next < @commands.size { @commands[next].at } else { @duration }
    if due == now {
      action = @commands[next].action
      steps.push(Step { from: now, until: now + 1, before: craft, action })
      craft = craft.obey(action).coast(1)
      now += 1
      next += 1
    } else {
      seconds = flight_rules.steady_seconds(craft, due - now)
      steps.push(Step { from: now, until: now + seconds, before: craft, action: none })
      craft = craft.coast(seconds)
      now += seconds
    }
  }

  Timeline { steps, end: craft }
}
