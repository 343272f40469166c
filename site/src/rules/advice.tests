import ./bout { Move }
import ./clamp { Pose }
import ./clamps { Color }
import ./helpers { blue_pose, clamped_bout, fold, folded_bout, posed, wait }
import ./vector { vector }

const red_place = vector(-0.9, 0.6, 0.0)

test "following the advice folds the tent small enough for the smallest bag" {
  var bout = Bout(:original)
  for advice in [Advice.first_clamp, :second_clamp] {
    expect advice_for(bout) == advice
    bout.play(:clamp(bout.tent.suggested_spot()))
  }

  expect advice_for(bout) == :bring_closer
  for (gap, twist, advice) in [
    (0.8, 0.0, Advice.keep_twisting),
    (0.8, 360.0, :fine_tune),
    (0.66, 360.0, :carry),
  ] {
    bout.play(:aim(:blue, blue_pose(gap: gap, twist: twist)))
    wait(edit bout, 2.75)
    expect advice_for(bout) == advice
  }

  bout.play(:carry(vector(0.4, 0.0, 0.0)))
  expect wait(edit bout, 0.174) == [] and advice_for(bout) == :slipping
}

test "half a turn of each clamp does as well as a full turn of one" {
  var bout = folded_bout(twist: 0.0)
  bout.play(:aim(:red, posed(red_place, twist: 180.0)))
  bout.play(:aim(:blue, blue_pose(twist: 180.0)))
  wait(edit bout, 2.75)
  expect advice_for(bout) == :carry
}

test "after a burst, the same fold works again without starting over" {
  set_time_limit(2m)
  var bout = folded_bout(bag: :holdall)
  (keeps_red, keeps_blue) = each((false, false), (true, false), (false, true))
  if not keeps_red { bout.play(:release(:red)) }
  if not keeps_blue { bout.play(:release(:blue)) }
  wait(edit bout, 3.5)

  while bout.tent.marked_spot() is some(spot) { bout.play(:clamp(spot)) }
  red = copy bout.tent.clamps.on_wire.get(:red)?.goal.position else panic("red is on")
  blue = copy bout.tent.clamps.on_wire.get(:blue)?.goal.position else panic("blue is on")
  position = red + (blue - red).normalize_or_zero() * 0.66
  for (twist, advice) in [(0.0, Advice.keep_twisting), (360.0, :carry)] {
    bout.play(:aim(:blue, posed(position, twist: twist)))
    expect wait(edit bout, 3.5) == []
    expect advice_for(bout) == advice
  }
}

test "squeezing the tent toward the bag doesn't count as offering it" {
  var bout = clamped_bout(bag: :hamper)
  bout.play(:aim(:red, Pose { position: vector(0.3, 0.6, 0.0) }))
  expect wait(edit bout, 1.4) == [] and advice_for(bout) == :keep_twisting
}

test "coils that a second twist has unwound have too much twist, and aren't nearly there" {
  set_time_limit(2m)
  var bout = folded_bout()
  bout.play(:aim(:red, posed(red_place, twist: 360.0)))
  expect wait(edit bout, 4.9) == []
  expect bout.extent.width > 230 and advice_for(bout) == :too_much_twist
}

test "a fold that misses is told what's off, and never told the recipe that it has" {
  set_time_limit(5m)
  (spot, pose, advice) = each(
    (6, blue_pose(), Advice.not_opposite),
    (42, blue_pose(), Advice.not_opposite),
    (0, blue_pose(roll: 28.6), Advice.rolled),
    (0, posed(vector(-0.27, 0.8, 0.0), twist: 360.0), Advice.not_level),
    (0, posed(vector(-0.3, 0.6, 0.28), twist: 360.0), Advice.out_of_line),
    (0, blue_pose(gap: 0.89), Advice.bring_closer),
    (0, blue_pose(gap: 0.55), Advice.ease_apart),
    (0, blue_pose(twist: 400.0), Advice.fine_tune),
    (0, blue_pose(twist: 450.0), Advice.too_much_twist),
  )

  var bout = clamped_bout(blue_spot: spot)
  fold(edit bout, pose)

  // Overwound coils still fit at 8 s, and take a moment more to grow too thick.
  expect wait(edit bout, 0.5) == [] and advice_for(bout) == advice
}

test "the recipe is given time to work, and extra clamps that stop it are pointed out" {
  set_time_limit(2m)
  var bout = folded_bout(twist: 320.0)
  for spot in [12, 36] { bout.play(:clamp(spot)) }
  bout.play(:aim(:blue, blue_pose()))
  expect advice_for(bout) == :winding
  expect wait(edit bout, 2.1) == [] and advice_for(bout) == :extras_skew_coils
  for color in [Color.violet, :white] { bout.play(:release(color)) }
  expect advice_for(bout) == :unsettled
  expect wait(edit bout, 2.1) == [] and advice_for(bout) == :carry
}

test "coils that are pulled too wide are to come closer, though red has been off and on again" {
  set_time_limit(2m)
  var bout = folded_bout()
  for move in [Move.clamp(12), :clamp(36), :release(:red), :clamp(24)] {
    bout.play(move)
    expect wait(edit bout, 1.0) == []
  }

  red = copy bout.tent.clamps.on_wire.get(:red)?.goal else panic("red is on")
  bout.play(:aim(:red, Pose { ..red, position: red.position - vector(0.09, 0.0, 0.0) }))
  expect wait(edit bout, 1.4) == [] and bout.extent.width > 75
  expect advice_for(bout) == :fine_tune
}
