// What the player has managed, which is kept between visits.
import json { Json }

import ./bag { Bag }
import ./shape { Shape }

// Bags and shapes are saved by their names.
pub data Scorecard { best_seconds: Map<Text, F64> = Map(), shapes: List<Text> = [] }
pub Scorecard is Json

pub fn Scorecard.best_for(self, bag: Bag) -> F64? { @best_seconds.get(bag.name) }
pub fn Scorecard.has_made(self, shape: Shape) -> Bool { @shapes.has(shape.name) }

pub fn Scorecard.add_time(edit self, bag: Bag, seconds: F64) {
  @best_seconds[bag.name] = min(seconds, @best_for(bag) else seconds)
}

pub fn Scorecard.add_shape(edit self, shape: Shape) {
  if not @has_made(shape) { @shapes.push(shape.name) }
}

test "each bag keeps its own shortest time" {
  var card = Scorecard {}
  for seconds in [30.0, 20.0, 25.0] { card.add_time(:hamper, seconds) }
  card.add_time(:original, 90.0)
  expect Bag.all.map(bag => card.best_for(bag)) == [some(20.0), none, some(90.0)]
}
