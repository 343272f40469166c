import ./bag { Bag }
import ./shape { Shape, shape_of }

test "the lesson makes each shape that it names, and packs every bag" {
  set_time_limit(2m)
  var bout = Bout(each(Bag.hamper, Bag.holdall, Bag.original)), lesson = Lesson()
  var ends_as = Map<Part, Shape>()
  for _ in 0..20 * 60 {
    if lesson.next_move(bout, 1.0 / 60.0) is some(move) { bout.play(move) }
    expect bout.advance(24) == []
    ends_as[lesson.part] = shape_of(bout.tent.wire, bout.extent)
  }

  expect ends_as.values() == [:ring, :ring, :bent, :saddle, :eight, :coils, :coils]
  expect bout.is_packed
}
