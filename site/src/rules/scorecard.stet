// What the player has managed, which is kept between visits.
import json { Json }

import ./bag { Bag }
import ./bout { Bout }
import ./shape { Shape }
import ./weather { Weather }

// Bags and shapes are saved by their names.
pub data Scorecard { best_seconds: Map<Text, F64> = Map(), shapes: List<Text> = [] }
pub Scorecard is Json

// A time in the calm goes by its bag alone, as it did before there was weather.
fn key_of(bag: Bag, weather: Weather) -> Text {
  if weather == :calm { bag.name } else { "{weather.name} {bag.name}" }
}

pub fn Scorecard.best_for(self, bag: Bag, weather: Weather) -> F64? {
  @best_seconds.get(key_of(bag, weather))
}

pub fn Scorecard.has_made(self, shape: Shape) -> Bool { @shapes.has(shape.name) }

// A time goes under the bag and weather in which the whole bout was fought. A bout whose bag was
// swapped has no such bag.
pub fn Scorecard.add_win(edit self, bout: Bout) {
  claim if bout.is_packed and not bout.was_swapped { @best_for(bout.bag, bout.weather) is not none }
  claim if bout.was_swapped { identical(self, old self) }
  claim every bag: Bag {
    every weather: Weather {
      (bout.is_packed and bag == bout.bag and weather == bout.weather)
        or identical(@best_for(bag, weather), old @best_for(bag, weather))
    }
  }

  claim identical(@shapes, old @shapes)

  if bout.is_packed and not bout.was_swapped { @add_time(bout.bag, bout.weather, bout.seconds()) }
}

fn Scorecard.add_time(edit self, bag: Bag, weather: Weather, seconds: F64) {
  @best_seconds[key_of(bag, weather)] = min(seconds, @best_for(bag, weather) else seconds)
}

pub fn Scorecard.add_shape(edit self, shape: Shape) {
  if not @has_made(shape) { @shapes.push(shape.name) }
}

test "each bag keeps its own shortest time in each weather" {
  var card = Scorecard {}
  for seconds in [30.0, 20.0, 25.0] { card.add_time(:hamper, :calm, seconds) }
  card.add_time(:original, :calm, 90.0)
  card.add_time(:hamper, :gale, 40.0)
  expect Bag.all.map(bag => card.best_for(bag, :calm)) == [some(20.0), none, some(90.0)]
  expect Weather.all.map(weather => card.best_for(:hamper, weather))
    == [some(20.0), none, some(40.0)]
}
