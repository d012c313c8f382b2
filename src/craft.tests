test "the heater takes 1,000 seconds to bring the camera up to freezing" {
  warm = Craft {}.obey(:heater_on).coast(1_000)
  expect warm.camera_millicelsius == 0
  expect warm.coast(10_000).camera_millicelsius == 60_000
  expect warm.obey(:heater_off).coast(100).camera_millicelsius == -1_000
}

test "the battery only charges once the craft has settled on the Sun" {
  away = Craft {}.obey(:point_earth).coast(120).obey(:radio_on).coast(100)
  expect away.battery_joules == 720_000 - 60 * 120 - 120 * 100

  back = away.obey(:radio_off).obey(:point_sun).coast(120)
  expect back.battery_joules == away.battery_joules - 60 * 120
  expect back.coast(10).battery_joules == back.battery_joules + 160 * 10
}

test "the battery holds no more than its capacity, and no less than nothing" {
  expect Craft {}.coast(100_000).battery_joules == 720_000
  expect Craft { pointing: :earth }.coast(100_000).battery_joules == 0
}

test "a command to point the same way doesn't start the slew again" {
  turning = Craft {}.obey(:point_target).coast(50)
  expect turning.obey(:point_target).slew_seconds_left == 70
  expect turning.obey(:point_earth).slew_seconds_left == 120
}
