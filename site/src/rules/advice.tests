import ./clamp { Pose }
import ./vector { vector }

fn advice_after(edit bout: Bout, gap: F64, twist: F64) -> Advice {
  bout.play(:aim(:blue, Pose { position: vector(gap - 0.9, 0.6, 0.0), twist: twist.to_radians() }))
  _ = bout.advance(4000)
  advice_for(bout)
}

test "following the advice folds the tent small enough for the smallest bag" {
  var bout = Bout(:original)
  for advice in [Advice.first_clamp, :second_clamp] {
    expect advice_for(bout) == advice
    bout.play(:clamp(bout.tent.suggested_spot()))
  }

  expect advice_for(bout) == :bring_closer
  expect advice_after(edit bout, 0.8, 0.0) == :keep_twisting
  expect advice_after(edit bout, 0.8, 360.0) == :fine_tune
  expect advice_after(edit bout, 0.66, 360.0) == :carry

  bout.play(:carry(vector(0.4, 0.0, 0.0)))
  expect bout.advance(250) == [] and advice_for(bout) == :slipping
}

test "half a turn of each clamp does as well as a full turn of one" {
  var bout = Bout(:original)
  bout.play(:clamp(24))
  bout.play(:clamp(0))
  _ = advice_after(edit bout, 0.66, 0.0)
  bout.play(:aim(:red, Pose { position: vector(-0.9, 0.6, 0.0), twist: 180.0.to_radians() }))
  expect advice_after(edit bout, 0.66, 180.0) == :carry
}

test "after a burst, the same fold works again without starting over" {
  set_time_limit(2m)
  var bout = Bout(:holdall)
  bout.play(:clamp(24))
  bout.play(:clamp(0))
  for twist in [0.0, 360.0] { _ = advice_after(edit bout, 0.66, twist) }
  (keeps_red, keeps_blue) = each((false, false), (true, false), (false, true))
  if not keeps_red { bout.play(:release(:red)) }
  if not keeps_blue { bout.play(:release(:blue)) }
  _ = bout.advance(5000)

  while bout.tent.marked_spot() is some(spot) { bout.play(:clamp(spot)) }
  red = copy bout.tent.clamps.on_wire.get(:red)?.goal.position else panic("red is on")
  blue = copy bout.tent.clamps.on_wire.get(:blue)?.goal.position else panic("blue is on")
  position = red + (blue - red).normalize_or_zero() * 0.66
  for (degrees, advice) in [(0.0, Advice.keep_twisting), (360.0, :carry)] {
    bout.play(:aim(:blue, Pose { position, twist: degrees.to_radians() }))
    expect bout.advance(5000) == []
    expect advice_for(bout) == advice
  }
}

test "squeezing the tent toward the bag doesn't count as offering it" {
  var bout = Bout(:hamper)
  bout.play(:clamp(24))
  bout.play(:clamp(0))
  bout.play(:aim(:red, Pose { position: vector(0.3, 0.6, 0.0) }))
  expect bout.advance(2000) == [] and advice_for(bout) == :keep_twisting
}
