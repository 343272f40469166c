import ./bag { Bag }
import ./helpers { one_frame, wait }
import ./shape { Shape, shape_of }
import ./weather { Weather }
import ./wind { stance_of }

test "the lesson makes each shape that it names, and packs every bag" {
  set_time_limit(2m)
  var bout = Bout(each(Bag.hamper, Bag.holdall, Bag.original)), lesson = Lesson()
  var ends_as = Map<Part, Shape>()
  for _ in 0..20 * 60 {
    if lesson.next_move(bout, one_frame) is some(move) { bout.play(move) }
    expect wait(edit bout, one_frame) == []
    ends_as[lesson.part] = shape_of(bout.tent.wire, bout.extent)
  }

  expect ends_as.values() == [:ring, :ring, :bent, :saddle, :eight, :coils, :coils]
  expect bout.is_packed
}

test "in the wind, the lesson uses and names each defense, and packs every bag" {
  set_time_limit(10m)
  weather = each(Weather.breezy, Weather.gale)
  (chosen, frame_rate) =
    each((Bag.hamper, 60.0), (Bag.holdall, 30.0), (Bag.original, 20.0), (Bag.original, 160.0))
  frame = 1.0 / frame_rate
  var bout = Bout(chosen, weather: weather), lesson = Lesson()
  var ends_as = Map<Part, Shape>(), captions = Set<Text>()
  while not bout.is_packed {
    if lesson.next_move(bout, frame) is some(move) { bout.play(move) }
    expect wait(edit bout, frame) == [] and bout.seconds() < 30.0 and bout.tent.clamps.grip() > 0.3
    ends_as[lesson.part] = shape_of(bout.tent.wire, bout.extent)
    captions.add(lesson.caption())
    if bout.gust() is some(gust) and gust.swell() == 1.0 and bout.tent.tightness() > 0.5 {
      expect stance_of(bout.tent.clamps).speed < 0.05
    }
  }

  expect ends_as.values() == [:ring, :ring, :ring, :bent, :saddle, :eight, :coils, :coils, :coils]
  expect bout.tent.clamps.on_wire.size == 4 and bout.tent.height().is_near(0.25, 0.02)
  for defense in ["Stand still", "four clamps", "25 cm"] {
    expect captions.any(caption => caption.contains(defense))
  }
}

test "the lesson packs the tent though its bag is swapped twice a second" {
  set_time_limit(5m)
  var bout = Bout(:hamper, weather: each(Weather.calm, Weather.gale)), lesson = Lesson(), frame = 0
  while not bout.is_packed {
    bout.swap_bag(Bag.all[frame / 30 % 3])
    if lesson.next_move(bout, one_frame) is some(move) { bout.play(move) }
    expect wait(edit bout, one_frame) == [] and bout.seconds() < 30.0
    frame += 1
  }

  expect lesson.part == :carry
}
