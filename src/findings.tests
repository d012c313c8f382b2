import ./script { Command }

pub fn script_of(duration: Int, commands: [(Int, Action)]) -> Script {
  Script { duration, commands: commands.map(((at, action)) => Command { at, action }) }
}

fn spans(findings: Findings) -> List<(Rule, Int, Int)> {
  findings.violations.map(it => (it.rule, Int(it.from), Int(it.until)))
}

test "a camera that's switched on early is in violation until it has warmed up" {
  script =
    script_of(1_200, [(0, :heater_on), (1, :point_target), (400, :camera_on), (500, :take_image)])
  findings = examine(script, Craft {})
  expect spans(findings) == [(:cold_camera, 400, 1_000)]
  expect findings.affected == [:power, :thermal, :guidance, :payload]
}

test "each bad command is a violation of its own, and so is each return of a condition" {
  images = script_of(9, [(3, :take_image), (4, :take_image)])
  expect spans(examine(images, Craft { pointing: :target }))
    == [(:image_camera_off, 3, 4), (:image_camera_off, 4, 5)]

  radio = script_of(9, [(0, :radio_on), (3, :radio_off), (4, :radio_on)])
  expect spans(examine(radio, Craft {})) == [(:radio_off_earth, 0, 3), (:radio_off_earth, 4, 9)]
}

test "a plan without commands can break rules, and affects what was left running" {
  idle = script_of(20_000, [])
  expect examine(idle, Craft {}) == Findings { violations: [], affected: [:power], end: Craft {} }

  findings = examine(idle, Craft { pointing: :earth, radio_on: true })
  expect spans(findings) == [(:low_battery, 4_200, 20_000), (:flat_battery, 5_999, 20_000)]
  expect findings.affected == [:power, :guidance, :comms]
}

test "a rule's owner is affected even if their equipment is never touched" {
  findings = examine(script_of(9, [(0, :camera_on)]), Craft {})
  expect findings.affected == [:power, :thermal, :payload]
}

test "each command, and each thing that's left running, affects its own specialist" {
  for (action, position) in [
    (Action.heater_off, Position.thermal),
    (:camera_off, :payload),
    (:radio_off, :comms),
    (:point_sun, :guidance),
  ] {
    expect examine(script_of(9, [(0, action)]), Craft {}).affected == [:power, position]
  }

  busy = Craft { pointing: :target, camera_millicelsius: 0, heater_on: true, camera_on: true }
  findings = examine(script_of(9, []), busy)
  expect findings.violations == [] and findings.affected == [:power, :thermal, :guidance, :payload]
}

// A slow model, written from README.md's description of the spacecraft. It lives through every
// second, and calls none of the code that it checks.
pub fn model_second(edit craft: Craft, action: Action?) -> List<Rule> {
  var broken = List<Rule>(), wanted = craft.pointing
  match action {
    some(:heater_on) => craft.heater_on = true
    some(:heater_off) => craft.heater_on = false
    some(:camera_on) => craft.camera_on = true
    some(:camera_off) => craft.camera_on = false
    some(:radio_on) => craft.radio_on = true
    some(:radio_off) => craft.radio_on = false
    some(:point_sun) => wanted = :sun
    some(:point_earth) => wanted = :earth
    some(:point_target) => wanted = :target
    some(:take_image) | none => {}
  }

  if wanted != craft.pointing {
    if craft.slew_seconds_left > 0 { broken.push(:slew_interrupted) }
    craft.pointing = wanted
    craft.slew_seconds_left = 120
  }

  facing: Text = if craft.slew_seconds_left > 0 { "nothing" } else { craft.pointing.name }
  if action is some(:take_image) and facing != "target" { broken.push(:image_off_target) }
  if action is some(:take_image) and not craft.camera_on { broken.push(:image_camera_off) }
  if craft.camera_on and facing != "earth" and facing != "target" { broken.push(:sun_in_camera) }
  if craft.radio_on and facing != "earth" { broken.push(:radio_off_earth) }

  loads = [
    (true, 40),
    (craft.heater_on, 60),
    (craft.camera_on, 30),
    (craft.radio_on, 80),
    (facing == "nothing", 20),
  ]
  drawn = loads.sum(((is_on, watts)) => if is_on { watts } else { 0 })
  charge = craft.battery_joules - drawn + (if facing == "sun" { 200 } else { 0 })
  charges = [Int(craft.battery_joules), charge]
  if charges.any(joules => joules * 10 < 720_000 * 3) { broken.push(:low_battery) }
  if charges.any(joules => joules <= 0) { broken.push(:flat_battery) }

  temperature = craft.camera_millicelsius + (if craft.heater_on { 20 } else { -10 })
  temperatures = [Int(craft.camera_millicelsius), temperature]
  if craft.camera_on and temperatures.any(it => it < 0) { broken.push(:cold_camera) }
  if temperatures.any(it => it > 40_000) { broken.push(:hot_camera) }

  craft.battery_joules = charge.clamp(0, 720_000)
  craft.camera_millicelsius = temperature.clamp(-20_000, 60_000)
  if craft.slew_seconds_left > 0 { craft.slew_seconds_left -= 1 }
  broken
}

fn model(script: Script, start: Craft) -> (List<Violation>, Craft) {
  var craft = start, found = List<Violation>()
  actions = Map.of(script.commands, command => (Int(command.at), command.action))
  for second in 0..script.duration {
    for rule in model_second(edit craft, actions.get(second)) {
      lasts = rule is not :slew_interrupted | :image_off_target | :image_camera_off
      match found.find_last_where(it => lasts and it.rule == rule and it.until == second) {
        some(index) => found[index].until = second + 1
        none => found.push(Violation { rule, owner: rule.owner, from: second, until: second + 1 })
      }
    }
  }

  (found.sorted_by(it => (it.from, Int(it.rule))), craft)
}

// Gaps that fall on either side of a slew's end, and that are long enough to cross each limit.
pub table Gap | seconds: Int {
  next_second | 1
  slewing     | 119
  settled     | 120
  warm        | 1_000
  long        | 3_001
}

type Moves = List<(Action, Gap)> where it.size <= 12

test "the checker agrees with living through every second" (
  start: Craft,
  first: Gap,
  moves: Moves,
) {
  var commands = List<(Int, Action)>(), now = first.seconds - 1
  for (action, gap) in moves {
    commands.push((now, action))
    now += gap.seconds
  }

  script = script_of(max(now, 1), commands)
  findings = examine(script, start)
  expect (findings.violations, findings.end) == model(script, start)
}
