import random

import ./bout { Bout }
import ./clamps { Color }
import ./helpers {
  add_clamps, expect_no_stretch_or_kink, expect_sound, folded_bout, one_frame, release_all,
  run_until, tightest_curl, turned_anyhow, wait,
}
import ./vector { Vector, vector }

// Takes the coils through the gust from 9 to 11 s. They're carried past the bag, and not to it.
fn ride_out(edit bout: Bout, stance: Stance) {
  add_clamps(edit bout, stance.clamp_count - 2)
  bout.play(:hoist(stance.height - 0.6))
  run_until(edit bout, 9.0)
  expect bout.tent.clamps.grip() == 1.0
  run_until(edit bout, 11.0, velocity: vector(0.0, 0.0, stance.speed))
}

test "three coils need one defense when it's breezy, and two in a gale" {
  set_time_limit(5m)
  (weather, needed) = each((Weather.breezy, 1), (Weather.gale, 2))
  (speed, clamp_count, height) = (each(0.0, 1.0), each(4, 2), each(0.25, 0.6))
  var bout = folded_bout(weather: weather)
  ride_out(edit bout, Stance { speed, clamp_count, height })
  if [speed == 0.0, clamp_count == 4, height == 0.25].count(is_used => is_used) < needed {
    expect bout.tent.is_loose()
    return
  }

  expect bout.tent.clamps.on_wire.size == clamp_count and bout.tent.clamps.grip() < 0.95
  run_until(edit bout, 13.0)
  expect bout.tent.clamps.on_wire.size == clamp_count and bout.tent.clamps.grip() == 1.0
  expect bout.extent.width <= 75 and bout.extent.thickness <= 25
}

test "half a defense saves some of the grip, and so does a looser fold" {
  set_time_limit(5m)
  defended = Stance { speed: 0.0, clamp_count: 4, height: 0.25 }
  coils = folded_bout(weather: :gale)
  grips = each(
    [0.0, 0.5, 1.0].map(speed => Stance { ..defended, speed }),
    [4, 3, 2].map(clamp_count => Stance { ..defended, clamp_count }),
    [0.25, 0.425, 0.6].map(height => Stance { ..defended, height }),
  )
    .map(stance => {
      var bout = copy coils
      ride_out(edit bout, stance)
      bout.tent.clamps.grip()
    })

  expect grips[0] - grips[1] > 0.1 and grips[1] - grips[2] > 0.1

  var looser = folded_bout(weather: :gale, twist: 200.0)
  ride_out(edit looser, Stance { ..defended, clamp_count: 2 })
  expect grips[2] + 0.1 < looser.tent.clamps.grip() < 1.0
}

test "in the calm, coils keep their grip, and can be carried at 1.6 m/s but not at 2" {
  set_time_limit(5m)
  var coils = folded_bout()
  for second in 9..=28 {
    run_until(edit coils, F64(second))
    expect coils.gust() is none and coils.tent.clamps.grip() == 1.0
  }

  for speed in [1.6, 2.0] {
    var bout = copy coils
    run_until(edit bout, 29.5, velocity: vector(speed, 0.0, 0.0))
    expect bout.is_packed == (speed == 1.6) and bout.tent.is_loose() == (speed == 2.0)
  }
}

test "until a gust blows, a gale is just like the calm" {
  set_time_limit(2m)
  var calm = Bout(:hamper), gale = Bout(:hamper, weather: :gale)
  for seconds in [5.0, 3.0] {
    expect wait(edit calm, seconds) == []
      and wait(edit gale, seconds) == []
      and calm.tent == gale.tent
    calm.play(:clamp(24))
    gale.play(:clamp(24))
  }
}

test "a gust does the same to the tent, however time is cut into frames" {
  set_time_limit(2m)
  coils = folded_bout(weather: :gale)
  outcomes = [640, 80, 2].map(frames => {
    var bout = copy coils
    for _ in 0..frames { wait(edit bout, 4.0 / F64(frames)) }
    bout
  })

  expect outcomes[0].tent.is_loose() and outcomes.all(bout => bout == outcomes[0])
}

test "a gust shoves the wire by centimeters, whether or not it's folded" {
  set_time_limit(2m)
  var bout = folded_bout(weather: each(Weather.breezy, Weather.gale), twist: each(0.0, 360.0))
  run_until(edit bout, 9.0)
  before = copy bout.tent.wire.hoop.joints
  var furthest = 0.0
  for _ in 0..10 {
    wait(edit bout, 0.1)
    for i, joint in bout.tent.wire.hoop.joints {
      furthest = max(furthest, (joint - before[i]).length())
    }
  }

  expect furthest > 0.03 and not bout.tent.is_loose()
}

test "a slack tent keeps its clamps and their grip in a gale, however it's held" {
  set_time_limit(5m)
  var bout = Bout(:hamper, weather: :gale)
  (count, apart) = each((2, 24), (1, 0), (2, 1), (2, 6), (4, 12), (4, 1))

  // The first two clamps lift the tent. One that went on meanwhile would be torn off in any
  // weather.
  for i in 0..count {
    bout.play(:clamp((24 + i * apart) % segment_count))
    wait(edit bout, 0.5)
  }

  run_until(edit bout, bout.seconds() + 1.0, velocity: up * each(0.0, 0.85))
  for tenth in 31..=170 {
    run_until(edit bout, F64(tenth) / 10.0)
    expect bout.tent.clamps.on_wire.size == count and bout.tent.clamps.grip() == 1.0
  }
}

test "a tent that's only just slack keeps its clamps in a gale, even when it's held high" {
  set_time_limit(2m)
  var bout = folded_bout(weather: :gale, twist: 90.0)
  expect 15.0 < bout.tent.wire.stored_energy() < 20.0
  count = each(2, 3, 4)
  add_clamps(edit bout, count - 2)
  run_until(edit bout, 9.0, velocity: up * 0.85)
  run_until(edit bout, 17.0)
  expect bout.tent.clamps.on_wire.size == count
}

fn stray_of(bout: Bout) -> Vector { across(bout.tent.wire.hoop.center(), up) }

test "coils that are let go in a gust open, are blown about, and drift back" {
  set_time_limit(2m)
  var bout = folded_bout(weather: :gale)
  run_until(edit bout, 9.8)
  release_all(edit bout)
  run_until(edit bout, 11.8)
  expect bout.tent.wire.stored_energy() < 10.0
  run_until(edit bout, 15.0)
  expect stray_of(bout).length() < 0.3
  run_until(edit bout, 16.5)
  expect bout.gust() is some(gust) and 0.5 < stray_of(bout).dot(gust.heading()) < 1.0

  add_clamps(edit bout, 2)
  run_until(edit bout, 20.0)
  expect bout.tent.clamps.on_wire.size == 2
}

test "a tent that's let go beside its bag in a gust isn't packed" {
  set_time_limit(2m)
  var bout = folded_bout(weather: :breezy)
  run_until(edit bout, 9.0, velocity: vector(1.5, 0.0, 0.0))
  run_until(edit bout, 9.5)
  bout.play(:carry(vector(0.25, 0.0, 0.0)))
  release_all(edit bout)
  run_until(edit bout, 14.0)
  expect not bout.is_packed
}

test "in a gust, the bag goes by the readings of the moment, and then the wind drops" {
  set_time_limit(2m)
  var bout = folded_bout(weather: :breezy)
  add_clamps(edit bout, 2)
  run_until(edit bout, 11.0, velocity: vector(1.0, 0.0, 0.0))
  expect bout.is_packed and 9.0 < bout.seconds() < 11.0 and bout.gust() is none
}

test "however it's wrenched in a gale, the wire stays sound, opens, and stays within reach" {
  set_time_limit(5m)
  var bout = folded_bout(weather: :gale), dice = random.new(each(0..6))
  for _ in 0..5 {
    bout.play(:clamp(dice.below(segment_count)))
    position = vector(dice.float() - 0.5, dice.float(), dice.float() - 0.5) * 1.4
    bout.play(:aim(Color.all[dice.below(4)], turned_anyhow(position, edit dice)))
    for _ in 0..90 {
      wait(edit bout, one_frame)
      expect_no_stretch_or_kink(bout.tent.wire.hoop.joints, tightest_curl)
    }

    expect_sound(bout.tent)
  }

  release_all(edit bout)
  for second in 16..=20 {
    run_until(edit bout, F64(second))
    expect stray_of(bout).length() < 2.0
  }

  expect bout.tent.wire.stored_energy() < 1.0
}
