// The made-up spacecraft: its state, what each command does, and what happens as time passes.
import json { Json }

pub const battery_capacity = 720_000  // joules, which is 200 Wh
pub const coldest = -20_000           // thousandths of a degree Celsius, as are all temperatures
pub const hottest = 60_000
pub const slew_seconds = 120
pub const max_seconds = 30 * 24 * 3_600  // A plan lasts at most 30 days.

pub type Joules = Int where 0 <= it <= battery_capacity
pub type Temperature = Int where coldest <= it <= hottest
pub type SlewSeconds = Int where 0 <= it <= slew_seconds
pub type Seconds = Int where 0 <= it <= max_seconds

pub type Pointing = sun | earth | target

// The defaults are the state in which the mission begins.
pub data Craft {
  battery_joules: Joules = battery_capacity,
  camera_millicelsius: Temperature = coldest,
  pointing: Pointing = :sun,  // During a slew, this is where it's turning to.
  slew_seconds_left: SlewSeconds = 0,
  heater_on: Bool = false,
  camera_on: Bool = false,
  radio_on: Bool = false,
}

pub Craft is Json

// The spacecraft at one time, in seconds since the mission began.
pub data Snapshot { mission_time: Int = 0, craft: Craft = Craft {} }
pub Snapshot is Json

pub type Action =
  | heater_on
  | heater_off
  | camera_on
  | camera_off
  | take_image
  | radio_on
  | radio_off
  | point_sun
  | point_earth
  | point_target

pub Action is Json

pub fn Craft.is_slewing(self) -> Bool { @slew_seconds_left > 0 }

pub fn Craft.is_settled_on(self, pointing: Pointing) -> Bool {
  @pointing == pointing and not @is_slewing()
}

// The spacecraft obeys every command, even one that breaks a rule, since that may be waived.
pub fn Craft.obey(self, action: Action) -> Craft {
  match action {
    :heater_on => Craft { ..self, heater_on: true }
    :heater_off => Craft { ..self, heater_on: false }
    :camera_on => Craft { ..self, camera_on: true }
    :camera_off => Craft { ..self, camera_on: false }
    :take_image => self
    :radio_on => Craft { ..self, radio_on: true }
    :radio_off => Craft { ..self, radio_on: false }
    :point_sun => @turn_to(:sun)
    :point_earth => @turn_to(:earth)
    :point_target => @turn_to(:target)
  }
}

fn Craft.turn_to(self, pointing: Pointing) -> Craft {
  if pointing == @pointing {
    self
  } else {
    Craft { ..self, pointing, slew_seconds_left: slew_seconds }
  }
}

// The joules that the battery gains each second, or loses if this is negative.
pub fn Craft.net_watts(self) -> Int {
  var watts = -40
  if @is_settled_on(:sun) { watts += 200 }
  if @is_slewing() { watts -= 20 }
  if @heater_on { watts -= 60 }
  if @camera_on { watts -= 30 }
  if @radio_on { watts -= 80 }
  watts
}

// How much the camera's temperature changes each second.
pub fn Craft.warming_rate(self) -> Int {
  if @heater_on { 20 } else { -10 }
}

// The state after some seconds without a command. The end of a slew changes the battery's rate, so
// one call can't go past it.
pub fn Craft.coast(self, seconds: Seconds) -> Craft {
  require not @is_slewing() or seconds <= @slew_seconds_left

  Craft {
    ..self,
    battery_joules: (@battery_joules + @net_watts() * seconds).clamp(0, battery_capacity),
    camera_millicelsius: (@camera_millicelsius + @warming_rate() * seconds).clamp(coldest, hottest),
    slew_seconds_left: max(@slew_seconds_left - seconds, 0),
  }
}
