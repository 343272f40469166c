import ./helpers { add_clamps, folded_bout, one_frame, posed, run_until, wait, watch }
import ./scorecard { Scorecard }
import ./vector { vector }
import ./wind { stance_of }

fn ease_to_bag(edit bout: Bout) {
  for _ in 0..40 {
    bout.play(:carry(vector(0.08, 0.0, 0.0)))
    expect wait(edit bout, 0.1) == []
  }
}

test "a bag takes a tent of exactly its size, and not a centimeter more either way" {
  expect Bag.original.accepts(Extent { width: 75, thickness: 25 })
  expect not Bag.original.accepts(Extent { width: 76, thickness: 25 })
  expect not Bag.original.accepts(Extent { width: 75, thickness: 26 })
}

test "tight coils are packed once they reach the bag, and then stay packed" {
  var bout = folded_bout(bag: :original)
  expect Bag.original.accepts(bout.extent) and not bout.is_packed
  ease_to_bag(edit bout)
  expect bout.is_packed

  packed = copy bout
  bout.play(:release(:red))
  expect wait(edit bout, 0.1) == [] and bout == packed
}

test "loose coils go in the holdall, but stop at the rim of the smallest bag" {
  chosen = each(Bag.holdall, Bag.original)
  var bout = folded_bout(bag: chosen, gap: 0.8)
  ease_to_bag(edit bout)
  expect bout.is_at_bag() and bout.is_packed == (chosen == :holdall)
  expect across(bout.tent.wire.hoop.center() - bag.position, up).length() > 0.7
}

test "coils that fit aren't packed if they reach the bag in only one clamp" {
  var bout = folded_bout(bag: :hamper), a_moment_before = copy bout
  while not bout.is_packed {
    expect bout.seconds() < 15.0
    bout.play(:carry(vector(0.012, 0.0, 0.0)))
    a_moment_before = copy bout
    wait(edit bout, one_frame)
  }

  a_moment_before.play(:release(:red))
  wait(edit a_moment_before, 2.0 * one_frame)
  from_bag = across(a_moment_before.tent.wire.hoop.center() - bag.position, up).length()
  expect from_bag <= a_moment_before.rim_distance() + 0.1
  expect Bag.hamper.accepts(a_moment_before.extent) and not a_moment_before.is_packed
}

test "an unzipped tent leaps out of its bag, and opens with no stretch or kink on the way" {
  set_time_limit(2m)
  var bout = folded_bout(bag: each(Bag.hamper, Bag.holdall, Bag.original))
  ease_to_bag(edit bout)
  expect bout.is_packed

  rematch = bout.unzipped()
  expect not rematch.is_packed and rematch.bag == bout.bag and rematch.seconds() == 0.0
  var thrown = copy rematch.tent
  expect thrown.clamps.on_wire.size == 0
  expect across(thrown.wire.hoop.center() - bag.position, up).length() < 0.001
  watch(edit thrown, 5.0)
  expect thrown.wire.stored_energy() < 1.0
}

test "however soon it's grabbed, a bout's tent has been open by the time that its clock starts" {
  set_time_limit(2m)
  var won = folded_bout(bag: :hamper, gap: each(0.35, 0.66))
  ease_to_bag(edit won)
  expect won.is_packed

  for fresh in [Bout(:hamper), won.unzipped()] {
    for first_try in [0, 3, 12, 40] {
      var bout = copy fresh, least_energy = fresh.tent.wire.stored_energy(), frame = 0
      while bout.seconds() == 0.0 {
        expect frame < 3 * 60
        least_energy = min(least_energy, bout.tent.wire.stored_energy())
        if frame >= first_try { bout.play(:clamp(24)) }
        wait(edit bout, one_frame)
        frame += 1
      }

      expect least_energy < 2.0
    }
  }
}

test "the clock starts with the first clamp, and runs on without it" {
  var bout = Bout(:hamper)
  wait(edit bout, 0.1)
  bout.play(:clamp(0))
  wait(edit bout, 0.1)
  bout.play(:release(:red))
  wait(edit bout, 0.1)
  expect bout.seconds().is_near(0.2, 1e-9)
}

test "coils that are carried against the edge of the pitch still fit their bag" {
  set_time_limit(2m)
  var bout = folded_bout(bag: :original)
  for _ in 0..40 {
    bout.play(:carry(vector(-0.08, 0.0, 0.0)))
    expect wait(edit bout, 0.1) == []
  }

  expect bout.tent.wire.hoop.point(24).x.is_near(-3.2, 0.02)
  expect bout.extent.width <= 75 and bout.extent.thickness <= 25
}

type Decimeters = Int where -40 <= it <= 40
data Stride { x: Decimeters, y: Decimeters, z: Decimeters }

fn Stride.meters(self) -> Vector { vector(F64(@x), F64(@y) / 4.0, F64(@z)) / 10.0 }

fn goals(bout: Bout) -> List<Vector> {
  bout.tent.clamps.on_wire.values().map(clamp => clamp.goal.position)
}

fn aimed_at(places: [Stride]) -> Bout {
  var bout = Bout(:hamper)
  for spot in [24, 0, 12] { bout.play(:clamp(spot)) }
  for i, place in places {
    bout.play(:aim(Color.all[i % 3], Pose { position: place.meters() + up * 0.6 }))
  }

  bout
}

test "carrying moves every clamp alike" (places: List<Stride>, carries: List<Stride>) {
  var bout = aimed_at(places)
  before = goals(bout)
  for stride in carries { bout.play(:carry(stride.meters())) }
  after = goals(bout)
  for i in 1..3 {
    expect ((after[i] - after[0]) - (before[i] - before[0])).length() < 1e-6
  }
}

test "carrying moves no clamp further than the hand went" (x: Decimeters, z: Decimeters) {
  var bout = aimed_at(List.filled(3, Stride { x, y: 0, z }))
  before = goals(bout)
  bout.play(:carry(each(up, vector(1.0, 0.0, 0.0), vector(-0.6, 0.0, 0.8)) * 0.03))
  for i, goal in goals(bout) { expect (goal - before[i]).length() < 0.03 + 1e-6 }
}

test "turning a clamp leaves it where it is, wherever on the wire it went on" {
  set_time_limit(2m)
  var bout = Bout(:hamper)
  bout.play(:clamp(24))
  pose = each(posed(vector(0.0, 1.5, 0.0), roll: -90.0), posed(vector(2.0, 0.6, 2.4)))

  bout.play(:aim(:red, pose))
  expect wait(edit bout, 1.75) == []
  bout.play(:clamp(0))
  bout.play(:aim(:blue, posed(goals(bout)[1], twist: 6.0)))

  // A second clamp lifts its point to 60 cm, if it's lower.
  point = bout.tent.wire.hoop.point(0)
  expect (goals(bout)[1] - vector(point.x, max(point.y, 0.6), point.z)).length() < 1e-6
}

fn report_of(bout: Bout) -> Text {
  gust = bout.gust() else return "still"
  "{if gust.is_blowing() { "gust" } else { "warning" }} {gust.bearing}"
}

test "gusts wait for the first clamp, and then keep their times at any frame rate" {
  set_time_limit(5m)
  var bout = Bout(:hamper, weather: :gale)
  for _ in 0..30 {
    wait(edit bout, 1.0)
    expect bout.seconds() == 0.0 and bout.gust() is none
  }

  bout.play(:clamp(24))
  frame_rate = each(20.0, 160.0)
  var changes = List<Text>()
  while bout.seconds() < 18.0 {
    before = report_of(bout)
    expect wait(edit bout, 1.0 / frame_rate) == []
    if report_of(bout) != before {
      changes.push("{bout.seconds().to_fixed(2)} {report_of(bout)}")
    }
  }

  expect changes.chunks(3).map(three => three.join(", ")) == [
    "1.50 warning 0, 3.00 gust 0, 5.00 still",
    "7.50 warning 3, 9.00 gust 3, 11.00 still",
    "13.50 warning 6, 15.00 gust 6, 17.00 still",
  ]
}

// Returns the heights at which the clamps end up.
fn hoisted(edit bout: Bout, meters: F64) -> List<F64> {
  bout.play(:hoist(meters))
  for _ in 0..40 {
    expect wait(edit bout, 0.1) == [] and bout.tent.clamps.grip() == 1.0
  }

  bout.tent.clamps.on_wire.values().map(clamp => clamp.pose.position.y)
}

test "a fold is hoisted all the way up and down with no loss of grip, and is then as it was" {
  set_time_limit(5m)
  var bout = folded_bout(twist: each(360.0, 300.0, 260.0))
  add_clamps(edit bout, each(0, 2))
  (before, height) = (bout.extent, bout.tent.height())
  expect hoisted(edit bout, 9.0).any(top => top.is_near(1.5, 1e-6))

  // A deep fold may have a clamp so low that it meets the ground first.
  lowest = hoisted(edit bout, -9.0)
  expect bout.tent.height().is_near(0.25, 1e-6) or lowest.any(foot => foot.is_near(0.015, 1e-6))
  _ = hoisted(edit bout, height - bout.tent.height())
  expect (bout.extent.width - before.width).abs() <= 1
  expect (bout.extent.thickness - before.thickness).abs() <= 1
}

test "clamps that go on during a hoist go along with it" {
  set_time_limit(2m)
  var bout = folded_bout()
  bout.play(:hoist(-0.35))
  for _ in 0..2 {
    wait(edit bout, each(0.0, 0.174))
    bout.play(:clamp(bout.tent.suggested_spot()))
  }

  run_until(edit bout, 10.0)
  expect bout.tent.clamps.on_wire.size == 4 and bout.extent.thickness <= 20
  expect stance_of(bout.tent.clamps).height.is_near(0.25, 0.02)
}

test "a hoist moves every clamp alike, and only the way that it's asked" (
  places: List<Stride>,
  asked: Decimeters,
) {
  var bout = aimed_at(places)
  before = goals(bout)
  bout.play(:hoist(F64(asked) / 10.0))
  rise = goals(bout)[0].y - before[0].y
  expect min(0.0, F64(asked) / 10.0) - 1e-9 <= rise <= max(0.0, F64(asked) / 10.0) + 1e-9
  for i, goal in goals(bout) {
    expect (goal - before[i] - up * rise).length() < 1e-9 and 0.0 < goal.y <= 1.5 + 1e-9
  }
}

test "a tent at the bag is packed by a swap to one that it fits, and then keeps that bag" {
  set_time_limit(2m)
  var bout = folded_bout(bag: :original, gap: 0.8)
  ease_to_bag(edit bout)
  expect bout.is_at_bag() and not bout.is_packed
  bout.swap_bag(:holdall)
  expect wait(edit bout, one_frame) == [] and bout.is_packed and bout.bag == :holdall

  packed = copy bout
  bout.swap_bag(each(Bag.hamper, Bag.original))
  expect bout == packed
}

test "a bag that's swapped in over a tent too large for it neither takes it nor moves it" {
  set_time_limit(2m)
  var bout = folded_bout(bag: :original, gap: 1.2)
  ease_to_bag(edit bout)
  var unswapped = copy bout
  bout.swap_bag(:holdall)
  expect wait(edit bout, 1.0) == [] and wait(edit unswapped, 1.0) == []
  expect bout.is_at_bag() and not bout.is_packed and bout.tent == unswapped.tent
}

test "swapping on every frame changes nothing about a gust, or the burst that it brings" {
  set_time_limit(2m)
  var steady = folded_bout(weather: :gale), swapped = copy steady
  for frame in 0..4 * 60 {
    swapped.swap_bag(Bag.all[frame % 3])
    expect wait(edit swapped, one_frame) == wait(edit steady, one_frame)
    expect swapped.tent == steady.tent and swapped.gust() == steady.gust()
  }

  expect swapped.tent.bursts.count == 1 and swapped.seconds().is_near(12.0, 1e-9)
}

test "an unzipped tent leaps on through a swap, which comes before its bout has begun" {
  set_time_limit(2m)
  var won = folded_bout(bag: :hamper)
  won.swap_bag(:holdall)
  ease_to_bag(edit won)
  expect won.is_packed and won.was_swapped

  var bout = won.unzipped()
  bout.swap_bag(:original)
  expect wait(edit bout, one_frame) == [] and bout.is_leaping
  expect bout.bag == :original and not bout.was_swapped
}

test "a bout's bag counts as swapped from the first clamp on, even if that has come off again" {
  (seconds, is_released) = each((0.0, false), (one_frame, true))
  var bout = Bout(:hamper)
  wait(edit bout, 0.1)
  bout.swap_bag(:holdall)
  expect not bout.was_swapped
  bout.play(:clamp(24))
  wait(edit bout, seconds)
  if is_released { bout.play(:release(:red)) }
  bout.swap_bag(:original)
  expect bout.was_swapped
}

test "a win sets a best time only if the whole bout was fought for its bag" {
  set_time_limit(2m)
  coils = folded_bout(bag: :holdall)
  cases: List<(List<Bag>, List<Bag>)> = [
    ([:holdall], [:holdall]),
    ([:hamper], []),
    ([:original], []),
    ([:original, :holdall], []),
  ]

  for (choices, recorded) in cases {
    var bout = copy coils, card = Scorecard {}
    for chosen in choices { bout.swap_bag(chosen) }
    ease_to_bag(edit bout)
    card.add_win(bout)
    expect bout.is_packed
    expect Bag.all.filter(chosen => card.best_for(chosen, :calm) is not none) == recorded
  }
}
