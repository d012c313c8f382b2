fn broken(craft: Craft, action: Action? = none) -> List<Rule> {
  Rule.all.filter(rule => rule.is_broken(craft, action))
}

const ready = Craft { pointing: :target, camera_millicelsius: 10_000, camera_on: true }

test "a quiet craft and a well prepared image break nothing" {
  expect broken(Craft {}) == []
  expect broken(ready, :take_image) == []
  expect broken(Craft { pointing: :earth }, :radio_on) == []
}

test "the battery may touch its reserve, but not zero" {
  expect broken(Craft { pointing: :earth, battery_joules: 216_040 }) == []
  expect broken(Craft { pointing: :earth, battery_joules: 216_039 }) == [:low_battery]
  expect broken(Craft { battery_joules: 215_999 }) == [:low_battery]
  expect broken(Craft { pointing: :earth, battery_joules: 41 }) == [:low_battery]
  expect broken(Craft { pointing: :earth, battery_joules: 40 }) == [:low_battery, :flat_battery]
}

test "the camera is warmed before use, and not overheated" {
  warming = Craft { pointing: :target, heater_on: true }
  expect broken(warming.coast(999), :camera_on) == [:cold_camera]
  expect broken(warming.coast(1_000), :camera_on) == []
  expect broken(warming.coast(1_000).obey(:camera_on), :heater_off) == [:cold_camera]
  expect broken(warming.coast(2_999)) == []
  expect broken(warming.coast(3_000)) == [:hot_camera]
  expect broken(warming.coast(3_000), :heater_off) == []
}

test "pointing limits images, the camera, the radio and the next slew" {
  turning = Craft { pointing: :earth, slew_seconds_left: 1 }
  expect broken(turning, :point_sun) == [:slew_interrupted]
  expect broken(turning, :point_earth) == []
  expect broken(turning, :radio_on) == [:radio_off_earth]
  expect broken(Craft {}, :radio_on) == [:radio_off_earth]
  expect broken(Craft { ..ready, pointing: :earth }, :take_image) == [:image_off_target]
  expect broken(Craft { ..ready, camera_on: false }, :take_image) == [:image_camera_off]
  expect broken(Craft { ..ready, pointing: :sun }) == [:sun_in_camera]
  expect broken(ready, :point_earth) == [:sun_in_camera]
}

test "a steady stretch ends just as a limit is crossed" {
  expect steady_seconds(Craft {}, 100_000) == 100_000
  expect steady_seconds(Craft { heater_on: true }, 100_000) == 1_000
  expect steady_seconds(Craft { pointing: :earth }, 100_000) == 12_600
  expect steady_seconds(Craft {}.obey(:point_earth), 100_000) == 120
}

test "each rule belongs to its specialist" {
  for (owner, rules) in [
    (Position.power, "low_battery flat_battery"),
    (:thermal, "cold_camera hot_camera"),
    (:guidance, "slew_interrupted image_off_target"),
    (:payload, "sun_in_camera image_camera_off"),
    (:comms, "radio_off_earth"),
  ] {
    expect Rule.all.filter(rule => rule.owner == owner).map(rule => rule.name).join(" ") == rules
  }
}
