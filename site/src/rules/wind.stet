// What a gust does to the tent: it shoves the wire, and wears down the grip.
import math { tau }

import ./clamps { Clamps }
import ./hoop { Hoop, segment_count }
import ./reach { working_height }
import ./strain { hold_of, tightness_at }
import ./vector { across, up, zero }
import ./weather { Gust, Weather, blowing }
import ./wire { Push, Wire, step_seconds }

// The wear is the share of the grip that three coils lose each second, with every defense in use.
// A whole gust counts as 1.75 s. So with one defense too few they'd lose 1.7 grips, and otherwise
// less than 0.6.
table wear_in(weather: Weather) -> F64 {
  :calm   => 0.0
  :breezy => 0.036
  :gale   => 0.108
}

// In newtons on each segment.
table shove_in(weather: Weather) -> F64 {
  :calm   => 0.0
  :breezy => 0.16
  :gale   => 0.26
}

// The pitch is in a hollow. A gust has no more push for a loose tent that's this far downwind.
const furthest_blown = 0.8

// Holding the tent any lower than this is no more help, and could crush it against the ground.
pub const sheltered_height = 0.25

// How the tent is held. The speed is over the ground, in meters a second.
pub data Stance { speed: F64, clamp_count: Int, height: F64 }

pub fn stance_of(clamps: Clamps) -> Stance {
  claim result.clamp_count == clamps.on_wire.size

  clamp_count = clamps.on_wire.size
  var travel = zero, height = 0.0
  for _, clamp in clamps.on_wire {
    travel += across(clamp.travel(), up) / F64(clamp_count)
    height += clamp.pose.position.y / F64(clamp_count)
  }

  Stance { speed: travel.length() / step_seconds, clamp_count, height }
}

pub type Defense = stand_still | hold_low | four_clamps

// It's 0 if the defense is in full use, and 1 at 1 m/s, at the working height or in two clamps.
pub fn Stance.lack_of(self, defense: Defense) -> F64 {
  claim if defense == :four_clamps and @clamp_count == 4 { result == 0.0 }

  match defense {
    :stand_still => @speed
    :hold_low => max(0.0, @height - sheltered_height) / (working_height - sheltered_height)
    :four_clamps => F64(4 - @clamp_count) / 2.0
  }
}

// The share of the grip that's lost each second, at the height of a gust. Each defense that's
// lacking triples it. The tightness is 0 for a slack tent, and 1 for three coils.
pub fn wear_rate(weather: Weather, tightness: F64, stance: Stance) -> F64 {
  var rate = wear_in(weather) * tightness
  for defense in Defense.all { rate *= 1.0 + 2.0 * stance.lack_of(defense) }
  rate
}

// What the wind does just now, to the grip and to the wire. The wear is in grips a second.
pub data Buffeting { wear: F64 = 0.0, shoves: List<Push> = [] }

pub fn buffeting(forecast: Gust?, wire: Wire, clamps: Clamps, energy: F64) -> Buffeting {
  proved require identical(energy, wire.stored_energy())
  claim if not (forecast is some(gust) and gust.is_blowing()) {
    result.wear == 0.0 and result.shoves.is_empty()
  }

  claim if wire.stored_energy() <= 20.0 { result.wear == 0.0 }

  gust = blowing(forecast) else return Buffeting {}
  shoves = shoves_of(gust, wire.hoop, clamps.on_wire.size)
  if hold_of(clamps, energy) != :wound_up { return Buffeting { shoves } }
  wear = wear_rate(gust.weather, tightness_at(energy), stance_of(clamps)) * gust.swell()
  Buffeting { wear, shoves }
}

// The wire is pushed downwind, and flaps in waves that run along it.
fn shoves_of(gust: Gust, hoop: Hoop, clamp_count: Int) -> List<Push> {
  downwind = across(hoop.center(), up).dot(gust.heading())
  shelter = if clamp_count < 2 { (downwind / furthest_blown).clamp(0.0, 1.0) } else { 0.0 }

  // Extra clamps hold the wire so stiffly that it takes a harder shove to be seen.
  newtons = shove_in(gust.weather) * gust.swell() * F64(max(1, clamp_count - 1))
  List.filled_by(segment_count, spot => {
    wave = (tau * (2.0 * F64(spot) / F64(segment_count) - 2.5 * gust.seconds())).sin()
    Push { spot, force: (gust.heading() * (1.0 - shelter) + up * wave) * newtons }
  })
}
