// The operating rules, and who owns each.
import json { Json }
import ./craft { Action, Craft, Seconds }
import ./position { Position }

// A rule on a command is broken once by each such command. Any other is about a condition, and is
// broken once for as long as that lasts.
pub table Rule     | owner: Position | is_on_command: Bool | wording: Str {
  low_battery      | :power          | false               | "The battery keeps a reserve of 30%."
  flat_battery     | :power          | false               | "The battery never runs out."
  cold_camera      | :thermal        | false               | "The camera is warmed to 0 °C whenever it's on."
  hot_camera       | :thermal        | false               | "The camera is never over 40 °C."
  slew_interrupted | :guidance       | true                | "A slew finishes before the next one begins."
  image_off_target | :guidance       | true                | "An image is only taken when settled on the target."
  sun_in_camera    | :payload        | false               | "The camera is off when facing the Sun or slewing."
  image_camera_off | :payload        | true                | "An image is only taken with the camera on."
  radio_off_earth  | :comms          | false               | "The radio is only on when settled on the Earth."
}

pub Rule is Json

const battery_reserve = 216_000
const camera_minimum = 0
const camera_maximum = 40_000

// Whether the rule is broken at any moment of one second. The second begins with the craft as
// `before`, and with the action, if there is one. It's inline for speed, since a retraction may
// ask this of every rule in every step of thousands of plans.
pub inline fn Rule.is_broken(self, before: Craft, action: Action?) -> Bool {
  craft = if action is some(given) { before.obey(given) } else { before }
  match self {
    :low_battery => lowest_charge(craft) < battery_reserve
    :flat_battery => lowest_charge(craft) <= 0
    :cold_camera => craft.camera_on and lowest_temperature(craft) < camera_minimum
    :hot_camera => highest_temperature(craft) > camera_maximum
    :slew_interrupted => before.is_slewing() and craft.pointing != before.pointing
    :image_off_target => action == :take_image and not craft.is_settled_on(:target)
    :sun_in_camera => craft.camera_on and (craft.pointing is :sun or craft.is_slewing())
    :image_camera_off => action == :take_image and not craft.camera_on
    :radio_off_earth => craft.radio_on and not craft.is_settled_on(:earth)
  }
}

// These three are the extremes over the coming second.
fn lowest_charge(craft: Craft) -> Int { craft.battery_joules + min(craft.net_watts(), 0) }

fn lowest_temperature(craft: Craft) -> Int {
  craft.camera_millicelsius + min(craft.warming_rate(), 0)
}

fn highest_temperature(craft: Craft) -> Int {
  craft.camera_millicelsius + max(craft.warming_rate(), 0)
}

// How long the craft can coast, up to `limit`, with the same rules broken in every second. That
// lets the checker cross a quiet week in a few steps.
pub fn steady_seconds(craft: Craft, limit: Seconds) -> Seconds {
  require limit >= 1
  claim 1 <= result <= limit
  claim not craft.is_slewing() or result <= craft.slew_seconds_left
  claim every second in 0..result {
    every rule: Rule {
      rule.is_broken(craft.coast(second), none) == rule.is_broken(craft, none)
    }
  }

  (watts, warming) = (craft.net_watts(), craft.warming_rate())
  var seconds = if craft.is_slewing() { min(limit, craft.slew_seconds_left) } else { limit }
  seconds = until_crossing(lowest_charge(craft), watts, battery_reserve, seconds)
  seconds = until_crossing(lowest_charge(craft), watts, 1, seconds)
  seconds = until_crossing(lowest_temperature(craft), warming, camera_minimum, seconds)
  until_crossing(highest_temperature(craft), warming, camera_maximum + 1, seconds)
}

// The seconds, up to `limit`, until `value < threshold` changes, as the value moves at this rate.
fn until_crossing(value: Int, rate: Int, threshold: Int, limit: Seconds) -> Seconds {
  require limit >= 1
  claim 1 <= result <= limit
  claim every second in 0..result { (value + rate * second < threshold) == (value < threshold) }

  if value < threshold and rate > 0 { return min((threshold - value).ceil_div(rate), limit) }
  if value >= threshold and rate < 0 { return min((value - threshold) / -rate + 1, limit) }
  limit
}
