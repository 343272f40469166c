import ./tent { Tent }

test "the suggested spots are opposite each other, and then in between" {
  var tent = Tent()
  for spot in [24, 0] {
    expect tent.marked_spot() == spot
    _ = tent.clamp(spot)
  }

  expect tent.marked_spot() is none and tent.suggested_spot() % 24 == 12
}

test "the mark can be moved to every free point, and is forgotten once a clamp goes on" {
  var tent = Tent(), visited = List<Spot>()
  for spot in [0, 1, 47] { _ = tent.clamp(spot) }
  way = each(Way.onward, Way.back)
  for _ in 0..45 {
    tent.move_mark(way)
    visited.push(tent.marked_spot() else panic("it has been moved"))
  }

  expect visited.sorted() == spots[2..47]
  expect tent.clamp(tent.suggested_spot()) == :white and tent.marked_spot() is none
}
