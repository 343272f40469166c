// All the helpers that the rules' tests share. They take meters, degrees and seconds.
//
// Some tests keep seeds that once found a bug, and the wire is chaotic. So those seeds only reach
// their bugs while these helpers make the very same moves, for the very same number of steps.
import math { tau }
import random

import ./bag { Bag }
import ./bout { Bout }
import ./clamp { Pose }
import ./clamps { Color }
import ./hoop { Spot, segment_count, share_a_joint, spots }
import ./segment { closest_shares }
import ./spring { segment_length }
import ./tent { Tent }
import ./vector { Vector, vector, zero }
import ./weather { Weather }
import ./wire { Wire }

pub const one_frame = 1.0 / 60.0

fn steps_in(seconds: F64) -> Int { (seconds * 1440.0).to_int_clamped() }

pub fn posed(position: Vector, twist: F64 = 0.0, roll: F64 = 0.0) -> Pose {
  Pose { position, twist: twist / 360.0 * tau, roll: roll / 360.0 * tau }
}

// The blue clamp's pose in a fold. The red one stays at x = -0.9. By default it's the coils.
pub fn blue_pose(gap: F64 = 0.66, twist: F64 = 360.0, roll: F64 = 0.0) -> Pose {
  posed(vector(gap - 0.9, 0.6, 0.0), twist: twist, roll: roll)
}

// Lets time pass, all in one frame. Returns the clamps that slipped off.
pub fn wait(edit bout: Bout, seconds: F64) -> ignorable List<Color> {
  bout.advance(steps_in(seconds))
}

// Lets frames pass until the bout's clock reads this. The velocity is a carry's.
pub fn run_until(edit bout: Bout, seconds: F64, velocity: Vector = zero) {
  while bout.seconds() < seconds - 1e-9 and not bout.is_packed {
    bout.play(:carry(velocity / 60.0))
    wait(edit bout, one_frame)
  }
}

// Red and blue have just gone on, and are opposite unless blue is given another spot.
pub fn clamped_bout(bag: Bag = :original, weather: Weather = :calm, blue_spot: Spot = 0) -> Bout {
  var bout = Bout(bag, weather: weather)
  for spot in [24, blue_spot] { bout.play(:clamp(spot)) }
  bout
}

// The blue clamp comes in, and is twisted once the first gust is over. The fold is ready at 8 s,
// and the next gust is due at 9.
pub fn fold(edit bout: Bout, pose: Pose) {
  bout.play(:aim(:blue, Pose { ..pose, twist: 0.0 }))
  expect wait(edit bout, 5.0) == []
  bout.play(:aim(:blue, pose))
  expect wait(edit bout, 3.0) == []
}

pub fn folded_bout(
  bag: Bag = :original,
  weather: Weather = :calm,
  gap: F64 = 0.66,
  twist: F64 = 360.0,
) -> Bout {
  var bout = clamped_bout(bag: bag, weather: weather)
  fold(edit bout, blue_pose(gap: gap, twist: twist))
  bout
}

// Each goes on where the white ring would be.
pub fn add_clamps(edit bout: Bout, count: Int) {
  for _ in 0..count { bout.play(:clamp(bout.tent.suggested_spot())) }
}

pub fn release_all(edit bout: Bout) {
  for color in Color.all { bout.play(:release(color)) }
}

// Lets time pass, and looks at the wire after every step. Returns the clamps that slipped off.
pub fn watch(edit tent: Tent, seconds: F64, most_bend: F64 = 90.0) -> ignorable List<Color> {
  var slipped = List<Color>()
  for _ in 0..steps_in(seconds) {
    slipped += tent.advance(1)
    expect_no_stretch_or_kink(tent.wire.hoop.joints, most_bend)
  }

  slipped
}

// A fold without a bout, so that the wire can be watched all the way. It has no gust to wait for.
pub fn folded_tent(gap: F64 = 0.66, twist: F64 = 360.0, roll: F64 = 0.0) -> Tent {
  var tent = Tent()
  expect tent.clamp(24) == :red and tent.clamp(0) == :blue
  tent.aim(:blue, blue_pose(gap: gap, twist: 0.0))
  watch(edit tent, 1.0)
  tent.aim(:blue, blue_pose(gap: gap, twist: twist, roll: roll))
  expect watch(edit tent, 4.0) == []
  tent
}

// Wrenching can wind the wire between two clamps into a tight curl. At this bend, the far ends of a
// joint's two segments are still 6 cm apart.
pub const tightest_curl = 150.0

pub fn wrench(edit tent: Tent, edit dice: random.Rng) {
  color = tent.clamp(dice.below(segment_count)) else :red
  position = vector(dice.float() - 0.5, dice.float(), dice.float() - 0.5) * 1.4
  tent.aim(color, turned_anyhow(position, edit dice))
}

// The roll and the twist are each up to a turn and a half, either way.
pub fn turned_anyhow(position: Vector, edit dice: random.Rng) -> Pose {
  Pose { position, roll: (dice.float() - 0.5) * 3.0 * tau, twist: (dice.float() - 0.5) * 3.0 * tau }
}

// The bend is at any one joint.
pub fn expect_no_stretch_or_kink(joints: [Vector], most_bend: F64) {
  for i, joint in joints {
    (behind, ahead) = (joint - joints[(i + 47) % 48], joints[(i + 1) % 48] - joint)
    expect ahead.length().is_near(segment_length, 0.1 * segment_length)
    expect behind.cross(ahead).length().atan2(behind.dot(ahead)).to_degrees() < most_bend
  }
}

// How many times the stripe winds round the wire, as twist plus writhe. It starts at 0, and would
// jump by 2 if the wire ever passed through itself.
pub fn linking_number(wire: Wire) -> F64 {
  pieces = spots.flat_map(spot => {
    whole = wire.hoop.segment(spot)
    List.filled_by(6, i => (whole.at((F64(i) + 0.5) / 6.0), whole.span() / 6.0))
  })

  var angle = spots.sum(spot => spring.twist(wire.frames[spot], wire.frames[hoop.next(spot)]))
  for i, (a, along_a) in pieces {
    for (b, along_b) in pieces[..i] {
      angle += along_a.cross(along_b).dot(a - b) / (a - b).length().powi(3)
    }
  }

  angle / tau
}

pub fn expect_sound(tent: Tent) {
  expect linking_number(tent.wire).abs() < 0.1
  for spot in 0..segment_count {
    expect tent.wire.frames[spot].tangent.dot(tent.wire.frames[hoop.next(spot)].tangent) > 0.0
    a = tent.wire.hoop.segment(spot)
    expect a.span().length().is_near(segment_length, 0.1 * segment_length)
    for other in 0..spot {
      b = tent.wire.hoop.segment(other)
      (along_a, along_b) = closest_shares(a, b)
      expect share_a_joint(spot, other) or (a.at(along_a) - b.at(along_b)).length() > 0.01
    }
  }
}
