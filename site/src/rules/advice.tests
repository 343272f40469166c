import ./bout { Move }
import ./clamp { Pose }
import ./clamps { Color }
import ./vector { vector }

fn advice_after(edit bout: Bout, gap: F64, twist: F64) -> Advice {
  bout.play(:aim(:blue, Pose { position: vector(gap - 0.9, 0.6, 0.0), twist: twist.to_radians() }))
  _ = bout.advance(4000)
  advice_for(bout)
}

test "following the advice folds the tent small enough for the smallest bag" {
  var bout = Bout(:original)
  for advice in [Advice.first_clamp, :second_clamp] {
    expect advice_for(bout) == advice
    bout.play(:clamp(bout.tent.suggested_spot()))
  }

  expect advice_for(bout) == :bring_closer
  expect advice_after(edit bout, 0.8, 0.0) == :keep_twisting
  expect advice_after(edit bout, 0.8, 360.0) == :fine_tune
  expect advice_after(edit bout, 0.66, 360.0) == :carry

  bout.play(:carry(vector(0.4, 0.0, 0.0)))
  expect bout.advance(250) == [] and advice_for(bout) == :slipping
}

test "half a turn of each clamp does as well as a full turn of one" {
  var bout = Bout(:original)
  bout.play(:clamp(24))
  bout.play(:clamp(0))
  _ = advice_after(edit bout, 0.66, 0.0)
  bout.play(:aim(:red, Pose { position: vector(-0.9, 0.6, 0.0), twist: 180.0.to_radians() }))
  expect advice_after(edit bout, 0.66, 180.0) == :carry
}

test "after a burst, the same fold works again without starting over" {
  set_time_limit(2m)
  var bout = Bout(:holdall)
  bout.play(:clamp(24))
  bout.play(:clamp(0))
  for twist in [0.0, 360.0] { _ = advice_after(edit bout, 0.66, twist) }
  (keeps_red, keeps_blue) = each((false, false), (true, false), (false, true))
  if not keeps_red { bout.play(:release(:red)) }
  if not keeps_blue { bout.play(:release(:blue)) }
  _ = bout.advance(5000)

  while bout.tent.marked_spot() is some(spot) { bout.play(:clamp(spot)) }
  red = copy bout.tent.clamps.on_wire.get(:red)?.goal.position else panic("red is on")
  blue = copy bout.tent.clamps.on_wire.get(:blue)?.goal.position else panic("blue is on")
  position = red + (blue - red).normalize_or_zero() * 0.66
  for (degrees, advice) in [(0.0, Advice.keep_twisting), (360.0, :carry)] {
    bout.play(:aim(:blue, Pose { position, twist: degrees.to_radians() }))
    expect bout.advance(5000) == []
    expect advice_for(bout) == advice
  }
}

test "squeezing the tent toward the bag doesn't count as offering it" {
  var bout = Bout(:hamper)
  bout.play(:clamp(24))
  bout.play(:clamp(0))
  bout.play(:aim(:red, Pose { position: vector(0.3, 0.6, 0.0) }))
  expect bout.advance(2000) == [] and advice_for(bout) == :keep_twisting
}

// The red clamp stays put. The blue one goes on at this spot, comes in, and then takes this pose.
fn folded_with(spot: Int, pose: Pose) -> Bout {
  var bout = Bout(:original)
  bout.play(:clamp(24))
  bout.play(:clamp(spot))
  for goal in [Pose { ..pose, twist: 0.0 }, pose] {
    bout.play(:aim(:blue, goal))
    expect bout.advance(5000) == []
  }

  bout
}

const recipe = Pose { position: vector(-0.24, 0.6, 0.0), twist: 360.0.to_radians() }

test "coils that a second twist has unwound have too much twist, and aren't nearly there" {
  set_time_limit(2m)
  var bout = folded_with(0, recipe)
  bout.play(:aim(:red, Pose { ..recipe, position: vector(-0.9, 0.6, 0.0) }))
  expect bout.advance(7000) == []
  expect bout.extent.width > 230 and advice_for(bout) == :too_much_twist
}

test "a fold that misses is told what's off, and never told the recipe that it has" {
  set_time_limit(5m)
  (spot, pose, advice) = each(
    (6, recipe, Advice.not_opposite),
    (42, recipe, Advice.not_opposite),
    (0, Pose { ..recipe, roll: 0.5 }, Advice.rolled),
    (0, Pose { ..recipe, position: vector(-0.27, 0.8, 0.0) }, Advice.not_level),
    (0, Pose { ..recipe, position: vector(-0.3, 0.6, 0.28) }, Advice.out_of_line),
    (0, Pose { ..recipe, position: vector(-0.01, 0.6, 0.0) }, Advice.bring_closer),
    (0, Pose { ..recipe, position: vector(-0.35, 0.6, 0.0) }, Advice.ease_apart),
    (0, Pose { ..recipe, twist: 400.0.to_radians() }, Advice.fine_tune),
    (0, Pose { ..recipe, twist: 450.0.to_radians() }, Advice.too_much_twist),
  )

  expect advice_for(folded_with(spot, pose)) == advice
}

test "the recipe is given time to work, and extra clamps that stop it are pointed out" {
  set_time_limit(2m)
  var bout = folded_with(0, Pose { ..recipe, twist: 320.0.to_radians() })
  for spot in [12, 36] { bout.play(:clamp(spot)) }
  bout.play(:aim(:blue, recipe))
  expect advice_for(bout) == :winding
  expect bout.advance(3000) == [] and advice_for(bout) == :extra_clamps
  for color in [Color.violet, :white] { bout.play(:release(color)) }
  expect advice_for(bout) == :unsettled
  expect bout.advance(3000) == [] and advice_for(bout) == :carry
}

test "coils that are pulled too wide are to come closer, though red has been off and on again" {
  set_time_limit(2m)
  var bout = folded_with(0, recipe)
  for move in [Move.clamp(12), :clamp(36), :release(:red), :clamp(24)] {
    bout.play(move)
    expect bout.advance(1440) == []
  }

  red = copy bout.tent.clamps.on_wire.get(:red)?.goal else panic("red is on")
  bout.play(:aim(:red, Pose { ..red, position: red.position - vector(0.09, 0.0, 0.0) }))
  expect bout.advance(2000) == [] and bout.extent.width > 75
  expect advice_for(bout) == :fine_tune
}
