import ./craft { Action, Craft }
import ./findings { Gap, model_second, script_of }
import ./fixtures { signed }

// A slow model, written from README.md and NOTES.md. It lives through every second of the released
// plans from the reported one on, and calls none of the code that it checks.
pub fn model_forecast(plans: [(Int, Script, List<Violation>)], reported: Snapshot) -> Forecast {
  var craft = reported.craft, time = 0, warnings = List<Warning>()
  for (plan, script, violations) in plans {
    actions = Map.of(script.commands, command => (Int(command.at), command.action))
    for second in max(reported.mission_time - time, 0)..script.duration {
      for rule in model_second(edit craft, actions.get(second)).sorted_by(it => Int(it)) {
        if violations.any(it => it.rule == rule and it.from <= second < it.until) { continue }
        if not warnings.any(it => it.rule == rule) {
          warnings.push(Warning {
            rule,
            owner: rule.owner,
            plan,
            mission_time: time + second,
            seconds: 0,
          })
        }

        for edit warning in warnings {
          if warning.rule == rule { warning.seconds += 1 }
        }
      }
    }

    time += script.duration
  }

  Forecast { end: Snapshot { mission_time: time, craft }, warnings }
}

fn summary(forecast: Forecast) -> List<(Rule, Int, Int)> {
  forecast.warnings.map(it => (it.rule, it.mission_time, it.seconds))
}

test "the command in the reported second is still to come, and earlier ones aren't" {
  script = script_of(9, [(3, :radio_on), (4, :take_image)])
  plan =
    Plan("Survey", script, Snapshot { craft: Craft { pointing: :target } }, signed(:controller))
  forecast = fly([Leg(1, plan, 4)], Snapshot { mission_time: 4 })
  expect summary(forecast) == [(:image_off_target, 4, 1)]
  expect forecast.end == Snapshot { mission_time: 9 }
}

test "warnings are in order of time, and then of the rules" {
  leg = Leg { plan: 1, flown: 0, script: script_of(9, [(2, :take_image)]), waived: [] }
  expect summary(fly([leg], Snapshot { craft: Craft { camera_on: true, radio_on: true } })) == [
    (:cold_camera, 0, 9),
    (:sun_in_camera, 0, 9),
    (:radio_off_earth, 0, 9),
    (:image_off_target, 2, 1),
  ]
}

test "only a violation of the same rule makes a second expected, however they were saved" {
  spans = [
    (Rule.radio_off_earth, 20, 25),
    (:radio_off_earth, 0, 13),
    (:radio_off_earth, 21, 22),
    (:low_battery, 0, 30),
  ]
  waived = spans.map(((rule, from, until)) => Violation { rule, owner: rule.owner, from, until })
  leg = Leg { plan: 1, flown: 10, script: script_of(20, []), waived }
  expect summary(fly([leg], Snapshot { mission_time: 10, craft: Craft { radio_on: true } }))
    == [(:radio_off_earth, 13, 12)]
}

type Moves = List<(Action, Gap)> where 1 <= it.size <= 6

test "the forecast agrees with living through every second" (
  planned: Craft,
  drafts: [Moves; 3],
  craft: Craft,
  gaps: [Gap; 2],
) {
  reported = Snapshot { mission_time: gaps.sum(gap => gap.seconds) - 2, craft }
  var start = Snapshot { craft: planned }, legs = List<Leg>()
  var plans = List<(Int, Script, List<Violation>)>()
  for at, moves in drafts {
    var commands = List<(Int, Action)>(), duration = 0
    for (action, gap) in moves {
      commands.push((duration, action))
      duration += gap.seconds
    }

    // The last plan lasts at least until the report.
    if at == 2 {
      duration = max(duration, reported.mission_time - start.mission_time)
    }

    plan = Plan("Survey", script_of(duration, commands), start, signed(:controller))
    plans.push((at + 1, plan.script, plan.findings.violations))
    start = plan.end()
    if reported.mission_time < start.mission_time {
      legs.push(Leg(at + 1, plan, reported.mission_time))
    }
  }

  expect fly(legs, reported) == model_forecast(plans, reported)
}
