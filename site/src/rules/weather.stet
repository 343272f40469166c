// When the gusts come, and from where. Times are counted in the wire's steps, on the bout's clock,
// so that no frame rate can shift them.
import math { tau }

import ./vector { Vector, vector }
import ./wire { step_seconds }

pub table Weather | title: Str {
  calm            | "Calm"
  breezy          | "Breezy"
  gale            | "Gale"
}

pub fn Weather.next_up(self) -> Weather? { Weather.all.get(Int(self) + 1) }

pub const second = 1440
const first_gust = 3 * second
const gust_period = 6 * second
const gust_length = 2 * second
const warning_length = 3 * second / 2

// A gust takes this many seconds to rise, and as long to die away.
const rise_seconds = 0.25

// The wind can blow toward any of eight points, evenly spaced round the pitch.
pub type Bearing = Int where 0 <= it < 8

// The age is in steps. It's negative during the warning.
pub data Gust { weather: Weather, bearing: Bearing, age: Int }

// The gust that's blowing at this time, or that has been announced.
pub fn gust_at(weather: Weather, clock: Int) -> Gust? {
  since_first_warning = clock - (first_gust - warning_length)
  if weather == :calm or since_first_warning < 0 { return none }
  age = since_first_warning % gust_period - warning_length
  if age >= gust_length { return none }
  Gust { weather, bearing: since_first_warning / gust_period * 3 % 8, age }
}

// The same gust, unless it has only been announced.
pub fn blowing(forecast: Gust?) -> Gust? {
  if forecast is some(gust) and gust.is_blowing() { gust } else { none }
}

pub fn Gust.is_blowing(self) -> Bool { @age >= 0 }
pub fn Gust.seconds(self) -> F64 { F64(@age) * step_seconds }
pub fn Gust.seconds_left(self) -> F64 { F64(gust_length - @age) * step_seconds }

// The level direction that it blows toward.
pub fn Gust.heading(self) -> Vector {
  angle = tau * F64(@bearing) / 8.0
  vector(angle.cos(), 0.0, angle.sin())
}

// How much of its full strength it has now, from 0 to 1.
pub fn Gust.swell(self) -> F64 {
  (F64(min(@age, gust_length - @age)) * step_seconds / rise_seconds).clamp(0.0, 1.0)
}

// What's left of it is as good as this many seconds at full strength, or about that.
pub fn Gust.force_to_come(self) -> F64 {
  (@seconds_left() - rise_seconds / 2.0).clamp(0.0, F64(gust_length) * step_seconds - rise_seconds)
}

// How strong it looks and sounds, from 0 to 1.
pub fn Gust.fury(self) -> F64 {
  @swell() * if @weather == :gale { 1.0 } else { 0.6 }
}

// At 1,440 steps a second, a gust blows from 3 s to 5 s, and again every 6 s.
pub proof fn gusts_keep_to_the_timetable(weather: Weather, clock: Size) {
  claim (gust_at(weather, clock) is some(gust) and gust.is_blowing())
    == (weather != :calm and 3 * 1440 <= clock % (6 * 1440) < 5 * 1440)
}

// At every step of the 1.5 s before a gust, there was a warning of just when and which way.
pub proof fn no_gust_is_unannounced(weather: Weather, clock: Size, lead: Size) {
  require 1 <= lead <= 2160
  claim if gust_at(weather, clock) is some(gust) and gust.is_blowing() {
    clock - gust.age - lead > 0
      and gust_at(weather, clock - gust.age - lead) == Gust { ..gust, age: -lead }
  }
}

// No warning is a false alarm.
pub proof fn every_warning_comes_true(weather: Weather, clock: Size) {
  claim if gust_at(weather, clock) is some(gust) and not gust.is_blowing() {
    gust_at(weather, clock - gust.age) == Gust { ..gust, age: 0 }
  }
}

pub proof fn each_gust_comes_from_a_new_side(weather: Weather, clock: Size) {
  claim if gust_at(weather, clock) is some(gust) {
    gust_at(weather, clock + 6 * 1440) is some(following) and following.bearing != gust.bearing
  }
}
