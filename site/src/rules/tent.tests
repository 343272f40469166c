import random

import ./helpers {
  expect_sound, folded_tent, linking_number, posed, tightest_curl, turned_anyhow, watch, wrench,
}
import ./hoop { spots }
import ./vector { vector }

test "a point takes one clamp, and there are four" {
  var tent = Tent()
  expect [3, 3, 9, 20, 30, 40].map(spot => tent.clamp(spot))
    == [some(:red), none, some(:blue), some(:violet), some(:white), none]
  tent.release(:blue)
  expect tent.clamp(40) == :blue
}

test "a released point springs away, and the other clamp's point stays put" {
  var tent = folded_tent(gap: 0.5, twist: 0.0)
  (red, blue) = (tent.wire.hoop.point(24), tent.wire.hoop.point(0))
  tent.release(:blue)
  expect watch(edit tent, 2.0) == []
  expect (tent.wire.hoop.point(24) - red).length() < 0.01
  expect (tent.wire.hoop.point(0) - blue).length() > 1.0
}

test "coils leap open within half a second, and end as the flat hoop" {
  var tent = folded_tent()
  expect tent.wire.stored_energy() > 50.0
  tent.release(:red)
  tent.release(:blue)
  watch(edit tent, 0.5)
  expect tent.wire.stored_energy() < 25.0
  watch(edit tent, 4.0)
  expect tent.wire.stored_energy() < 0.2
}

test "coils that were wound with the clamps close together don't sit shut" {
  var tent = folded_tent(gap: 0.35)
  for color in Color.all { tent.release(color) }
  watch(edit tent, 2.0)
  expect tent.wire.stored_energy() < 10.0
}

test "whatever two clamps have folded springs open within two seconds of their release" {
  set_time_limit(5m)
  var dice = random.new(each(0..24))
  (gap, twist) = (0.2 + 0.6 * dice.float(), 360.0 * (0.65 + 0.6 * dice.float()))
  var tent = folded_tent(gap: gap, twist: twist, roll: 360.0 * (0.4 * dice.float() - 0.2))
  for color in Color.all { tent.release(color) }
  watch(edit tent, 2.0)
  expect tent.wire.stored_energy() < 10.0
}

test "a burst leaves the wire sound, whatever its shape and whichever clamp goes first" {
  set_time_limit(5m)
  (gap, twist, roll) = each((0.66, 360.0, 0.0), (1.2, 252.0, 0.0), (1.8, 0.0, 450.0))
  var tent = folded_tent(gap: gap, twist: twist, roll: roll)
  for color in each([Color.red, :blue], [Color.blue, :red]) {
    tent.release(color)
    for _ in 0..10 {
      watch(edit tent, 0.05)
      expect_sound(tent)
    }
  }

  watch(edit tent, 4.0)
  expect tent.wire.stored_energy() < 1.0
}

test "coils can be carried gently, but a jerk shakes them loose" {
  var tent = folded_tent()
  for _ in 0..10 {
    tent.carry(vector(0.08, 0.0, 0.0))
    expect watch(edit tent, 0.1) == []
  }

  tent.carry(vector(2.0, 0.0, 0.0))
  expect watch(edit tent, 1.0) != []
}

test "a clamp that's pulled further than the wire reaches slips off" {
  var tent = folded_tent(gap: 1.8, twist: 0.0)
  tent.aim(:blue, Pose { position: vector(3.0, 0.6, 0.0) })
  expect watch(edit tent, 2.0) != []
}

test "when one of four clamps slips or is released, only its point gets away" {
  var tent = folded_tent(gap: 1.7, twist: 0.0)
  expect tent.clamp(12) == :violet and tent.clamp(36) == :white
  tent.aim(:violet, Pose { position: vector(0.0, 0.6, 0.7) })
  tent.aim(:white, Pose { position: vector(0.0, 0.6, -0.7) })
  expect watch(edit tent, 2.0) == []

  before = copy tent.wire.hoop
  is_released = each(true, false)
  if is_released {
    tent.release(:violet)
  } else {
    tent.aim(:violet, posed(vector(0.0, 0.6, 0.7), twist: 450.0))
  }

  expect watch(edit tent, 5.0, most_bend: tightest_curl) == if is_released { [] } else { [:violet] }
  expect (tent.wire.hoop.point(12) - before.point(12)).length() > 0.1
  for spot in [0, 24, 36] {
    expect (tent.wire.hoop.point(spot) - before.point(spot)).length() < 0.01
  }
}

test "a hand drags the tent, which slides back to its pitch afterward" {
  var tent = Tent()
  tent.pull(0, vector(2.5, 0.3, 0.0))
  watch(edit tent, 2.0)
  expect (tent.wire.hoop.point(0) - vector(2.5, 0.3, 0.0)).length() < 0.05
  tent.let_go()
  watch(edit tent, 4.0)
  expect tent.wire.hoop.center().length() < 0.4
}

// Clamps that are side by side all bear on the same few segments.
fn wrench_side_by_side(edit tent: Tent, edit dice: random.Rng) {
  for spot in 0..4 { _ = tent.clamp(spot) }
  for color in Color.all {
    position = vector(dice.float(), dice.float(), dice.float()) * 0.1 + vector(0.8, 0.6, 0.1)
    tent.aim(color, turned_anyhow(position, edit dice))
  }
}

// A run takes seconds, which is too long for thousands of generated inputs.
test "however it's wrenched, the wire stays sound, and opens when it's let go" {
  set_time_limit(5m)
  var tent = Tent(), dice = random.new(each(0..12))
  for _ in 0..5 {
    wrench(edit tent, edit dice)
    watch(edit tent, 1.5, most_bend: tightest_curl)
    expect_sound(tent)
  }

  for color in Color.all { tent.release(color) }
  watch(edit tent, 4.0)
  expect tent.wire.stored_energy() < 1.0
}

fn wrenched_coils(seed: Int) -> Tent {
  var tent = folded_tent(), dice = random.new(seed)
  for _ in 0..5 {
    wrench(edit tent, edit dice)
    watch(edit tent, 1.5, most_bend: tightest_curl)
  }

  tent
}

test "a curl that pinches itself doesn't freeze the wire" {
  set_time_limit(2m)
  var tent = wrenched_coils(364)
  for color in Color.all { tent.release(color) }
  pinched = copy tent.wire.hoop
  watch(edit tent, 0.5, most_bend: tightest_curl)
  expect spots.any(spot => (tent.wire.hoop.point(spot) - pinched.point(spot)).length() > 0.1)
}

test "a tangle that holds itself shut still opens when it's let go" {
  set_time_limit(5m)
  var tent = wrenched_coils(each(76, 104, 346, 361, 412, 555, 602, 979))
  for color in Color.all { tent.release(color) }
  watch(edit tent, 8.0, most_bend: tightest_curl)
  expect tent.wire.stored_energy() < 1.0
  expect_sound(tent)
}

test "segments keep their length when a kink snaps through between clamps" {
  set_time_limit(2m)
  var tent = Tent(), dice = random.new(each(7, 33, 285, 954))
  for _ in 0..5 {
    wrench_side_by_side(edit tent, edit dice)
    watch(edit tent, 1.5, most_bend: tightest_curl)
  }

  expect linking_number(tent.wire).abs() < 0.1
}
