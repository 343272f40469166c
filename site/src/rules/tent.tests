import math { tau }
import random

import ./hoop { share_a_joint }
import ./segment { closest_shares }
import ./spring { segment_length }
import ./vector { vector }

// Lets time pass, and looks at the wire after every step. The bend is in degrees, at any one joint.
pub fn wait(edit tent: Tent, seconds: F64, most_bend: F64 = 90.0) -> ignorable List<Color> {
  var slipped = List<Color>()
  for _ in 0..(seconds * 1440.0).to_int_clamped() {
    slipped += tent.advance(1)
    expect_no_stretch_or_kink(tent.wire.hoop.joints, most_bend)
  }

  slipped
}

pub fn expect_no_stretch_or_kink(joints: [Vector], most_bend: F64) {
  for i, joint in joints {
    (behind, ahead) = (joint - joints[(i + 47) % 48], joints[(i + 1) % 48] - joint)
    expect ahead.length().is_near(segment_length, 0.1 * segment_length)
    expect behind.cross(ahead).length().atan2(behind.dot(ahead)).to_degrees() < most_bend
  }
}

// The red clamp stays at x = -0.9. The blue one comes in from the far side, and then turns.
pub fn folded(gap: F64, twist: F64 = 0.0, roll: F64 = 0.0) -> Tent {
  var tent = Tent()
  expect tent.clamp(24) == :red and tent.clamp(0) == :blue
  position = vector(gap - 0.9, 0.6, 0.0)
  tent.aim(:blue, Pose { position })
  wait(edit tent, 1.0)
  tent.aim(:blue, Pose { position, twist: twist * tau, roll: roll * tau })
  expect wait(edit tent, 4.0) == []
  tent
}

pub fn coiled() -> Tent { folded(0.66, twist: 1.0) }

test "a point takes one clamp, and there are four" {
  var tent = Tent()
  expect [3, 3, 9, 20, 30, 40].map(spot => tent.clamp(spot))
    == [some(:red), none, some(:blue), some(:violet), some(:white), none]
  tent.release(:blue)
  expect tent.clamp(40) == :blue
}

test "the suggested spots are opposite each other, and then in between" {
  var tent = Tent()
  for spot in [24, 0] {
    expect tent.marked_spot() == spot
    _ = tent.clamp(spot)
  }

  expect tent.marked_spot() is none and tent.suggested_spot() % 24 == 12
}

test "the mark can be moved to every free point, and is forgotten once a clamp goes on" {
  var tent = Tent(), visited = List<Spot>()
  for spot in [0, 1, 47] { _ = tent.clamp(spot) }
  way = each(Way.onward, Way.back)
  for _ in 0..45 {
    tent.move_mark(way)
    visited.push(tent.marked_spot() else panic("it has been moved"))
  }

  expect visited.sorted() == spots[2..47]
  expect tent.clamp(tent.suggested_spot()) == :white and tent.marked_spot() is none
}

test "a released point springs away, and the other clamp's point stays put" {
  var tent = folded(0.5)
  (red, blue) = (tent.wire.hoop.point(24), tent.wire.hoop.point(0))
  tent.release(:blue)
  expect wait(edit tent, 2.0) == []
  expect (tent.wire.hoop.point(24) - red).length() < 0.01
  expect (tent.wire.hoop.point(0) - blue).length() > 1.0
}

test "coils leap open within half a second, and end as the flat hoop" {
  var tent = coiled()
  expect tent.wire.stored_energy() > 50.0
  tent.release(:red)
  tent.release(:blue)
  wait(edit tent, 0.5)
  expect tent.wire.stored_energy() < 25.0
  wait(edit tent, 4.0)
  expect tent.wire.stored_energy() < 0.2
}

test "coils that were wound with the clamps close together don't sit shut" {
  var tent = folded(0.35, twist: 1.0)
  for color in Color.all { tent.release(color) }
  wait(edit tent, 2.0)
  expect tent.wire.stored_energy() < 10.0
}

test "whatever two clamps have folded springs open within two seconds of their release" {
  set_time_limit(5m)
  var dice = random.new(each(0..24))
  (gap, twist) = (0.2 + 0.6 * dice.float(), 0.65 + 0.6 * dice.float())
  var tent = folded(gap, twist: twist, roll: 0.4 * dice.float() - 0.2)
  for color in Color.all { tent.release(color) }
  wait(edit tent, 2.0)
  expect tent.wire.stored_energy() < 10.0
}

test "a burst leaves the wire sound, whatever its shape and whichever clamp goes first" {
  set_time_limit(5m)
  (gap, twist, roll) = each((0.66, 1.0, 0.0), (1.2, 0.7, 0.0), (1.8, 0.0, 1.25))
  var tent = folded(gap, twist: twist, roll: roll)
  for color in each([Color.red, :blue], [Color.blue, :red]) {
    tent.release(color)
    for _ in 0..10 {
      wait(edit tent, 0.05)
      expect_sound(tent)
    }
  }

  wait(edit tent, 4.0)
  expect tent.wire.stored_energy() < 1.0
}

test "coils can be carried gently, but a jerk shakes them loose" {
  var tent = coiled()
  for _ in 0..10 {
    tent.carry(vector(0.08, 0.0, 0.0))
    expect wait(edit tent, 0.1) == []
  }

  tent.carry(vector(2.0, 0.0, 0.0))
  expect wait(edit tent, 1.0) != []
}

test "a clamp that's pulled further than the wire reaches slips off" {
  var tent = folded(1.8)
  tent.aim(:blue, Pose { position: vector(3.0, 0.6, 0.0) })
  expect wait(edit tent, 2.0) != []
}

test "when one of four clamps slips or is released, only its point gets away" {
  var tent = folded(1.7)
  expect tent.clamp(12) == :violet and tent.clamp(36) == :white
  tent.aim(:violet, Pose { position: vector(0.0, 0.6, 0.7) })
  tent.aim(:white, Pose { position: vector(0.0, 0.6, -0.7) })
  expect wait(edit tent, 2.0) == []

  before = copy tent.wire.hoop
  is_released = each(true, false)
  if is_released {
    tent.release(:violet)
  } else {
    tent.aim(:violet, Pose { position: vector(0.0, 0.6, 0.7), twist: most_turn })
  }

  expect wait(edit tent, 5.0, most_bend: tightest_curl) == if is_released { [] } else { [:violet] }
  expect (tent.wire.hoop.point(12) - before.point(12)).length() > 0.1
  for spot in [0, 24, 36] {
    expect (tent.wire.hoop.point(spot) - before.point(spot)).length() < 0.01
  }
}

test "a hand drags the tent, which slides back to its pitch afterward" {
  var tent = Tent()
  tent.pull(0, vector(2.5, 0.3, 0.0))
  wait(edit tent, 2.0)
  expect (tent.wire.hoop.point(0) - vector(2.5, 0.3, 0.0)).length() < 0.05
  tent.let_go()
  wait(edit tent, 4.0)
  expect tent.wire.hoop.center().length() < 0.4
}

// Wrenching can wind the wire between two clamps into a tight curl. At this bend, the far ends of a
// joint's two segments are still 6 cm apart.
pub const tightest_curl = 150.0

pub fn wrench(edit tent: Tent, edit dice: random.Rng) {
  color = tent.clamp(dice.below(segment_count)) else :red
  position = vector(dice.float() - 0.5, dice.float(), dice.float() - 0.5) * 1.4
  tent.aim(color, turned_anyhow(position, edit dice))
}

pub fn turned_anyhow(position: Vector, edit dice: random.Rng) -> Pose {
  Pose { position, roll: (dice.float() - 0.5) * 3.0 * tau, twist: (dice.float() - 0.5) * 3.0 * tau }
}

// Clamps that are side by side all bear on the same few segments.
fn wrench_side_by_side(edit tent: Tent, edit dice: random.Rng) {
  for spot in 0..4 { _ = tent.clamp(spot) }
  for color in Color.all {
    position = vector(dice.float(), dice.float(), dice.float()) * 0.1 + vector(0.8, 0.6, 0.1)
    tent.aim(color, turned_anyhow(position, edit dice))
  }
}

// How many times the stripe winds round the wire, as twist plus writhe. It starts at 0, and would
// jump by 2 if the wire ever passed through itself.
fn linking_number(wire: Wire) -> F64 {
  pieces = spots.flat_map(spot => {
    whole = wire.hoop.segment(spot)
    List.filled_by(6, i => (whole.at((F64(i) + 0.5) / 6.0), whole.span() / 6.0))
  })

  var angle = spots.sum(spot => spring.twist(wire.frames[spot], wire.frames[hoop.next(spot)]))
  for i, (a, along_a) in pieces {
    for (b, along_b) in pieces[..i] {
      angle += along_a.cross(along_b).dot(a - b) / (a - b).length().powi(3)
    }
  }

  angle / tau
}

pub fn expect_sound(tent: Tent) {
  expect linking_number(tent.wire).abs() < 0.1
  for spot in 0..segment_count {
    expect tent.wire.frames[spot].tangent.dot(tent.wire.frames[hoop.next(spot)].tangent) > 0.0
    a = tent.wire.hoop.segment(spot)
    expect a.span().length().is_near(segment_length, 0.1 * segment_length)
    for other in 0..spot {
      b = tent.wire.hoop.segment(other)
      (along_a, along_b) = closest_shares(a, b)
      expect share_a_joint(spot, other) or (a.at(along_a) - b.at(along_b)).length() > 0.01
    }
  }
}

// A run takes seconds, which is too long for thousands of generated inputs.
test "however it's wrenched, the wire stays sound, and opens when it's let go" {
  set_time_limit(5m)
  var tent = Tent(), dice = random.new(each(0..12))
  for _ in 0..5 {
    wrench(edit tent, edit dice)
    wait(edit tent, 1.5, most_bend: tightest_curl)
    expect_sound(tent)
  }

  for color in Color.all { tent.release(color) }
  wait(edit tent, 4.0)
  expect tent.wire.stored_energy() < 1.0
}

fn wrenched_coils(seed: Int) -> Tent {
  var tent = coiled(), dice = random.new(seed)
  for _ in 0..5 {
    wrench(edit tent, edit dice)
    wait(edit tent, 1.5, most_bend: tightest_curl)
  }

  tent
}

test "a curl that pinches itself doesn't freeze the wire" {
  set_time_limit(2m)
  var tent = wrenched_coils(364)
  for color in Color.all { tent.release(color) }
  pinched = copy tent.wire.hoop
  wait(edit tent, 0.5, most_bend: tightest_curl)
  expect spots.any(spot => (tent.wire.hoop.point(spot) - pinched.point(spot)).length() > 0.1)
}

test "a tangle that holds itself shut still opens when it's let go" {
  set_time_limit(5m)
  var tent = wrenched_coils(each(76, 104, 346, 361, 412, 555, 602, 979))
  for color in Color.all { tent.release(color) }
  wait(edit tent, 8.0, most_bend: tightest_curl)
  expect tent.wire.stored_energy() < 1.0
  expect_sound(tent)
}

test "segments keep their length when a kink snaps through between clamps" {
  set_time_limit(2m)
  var tent = Tent(), dice = random.new(each(7, 33, 285, 954))
  for _ in 0..5 {
    wrench_side_by_side(edit tent, edit dice)
    wait(edit tent, 1.5, most_bend: tightest_curl)
  }

  expect linking_number(tent.wire).abs() < 0.1
}
