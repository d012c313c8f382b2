import json

test "each command has a step of its own, in the state that the earlier ones left" {
  commands = [Command { at: 0, action: :heater_on }, Command { at: 500, action: :heater_off }]
  timeline = Script { duration: 600, commands }.step_through(Craft {})
  expect timeline.steps.map(step => (step.from, step.until))
    == [(0, 1), (1, 500), (500, 501), (501, 600)]
  expect timeline.steps[2].before.camera_millicelsius == -10_000
  expect timeline.end == Craft { camera_millicelsius: -11_000 }
}

test "a quiet month takes a few steps" {
  timeline = Script { duration: 2_592_000, commands: [] }.step_through(Craft { pointing: :earth })
  expect timeline.steps.size == 3 and timeline.end.battery_joules == 0
}

test "commands that tie or are out of order can't be read" {
  expect json.try_decode<Commands>(`[{"at":1,"action":"radio_on"},{"at":2,"action":"radio_off"}]`)
    is not none
  expect json.try_decode<Commands>(`[{"at":1,"action":"radio_on"},{"at":1,"action":"radio_off"}]`)
    is none
  expect json.try_decode<Commands>(`[{"at":2,"action":"radio_on"},{"at":1,"action":"radio_off"}]`)
    is none
}
