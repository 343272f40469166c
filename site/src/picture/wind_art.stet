// How a gust looks: what bends before it, and what it carries across the pitch.
import browser
import math { pi, tau }
import random

import ../rules/vector { Vector, across, up, zero }
import ../rules/weather { Gust }
import ./brush { Brush, on_circle }
import ./camera { focus }
import ./flurry { leaves }

// How far something at this place is bent, where 1 is the most. Waves of it run downwind.
pub fn bend_at(blowing: Gust?, place: Vector) -> Vector {
  gust = blowing else return zero
  wave = (tau * (2.0 * gust.seconds() - 0.8 * place.dot(gust.heading()))).sin()
  gust.heading() * (gust.fury() * (0.75 + 0.25 * wave))
}

// The seed is fixed, so each streak and leaf keeps to its own path from one frame to the next.
pub fn paint_streaks(brush: Brush, gust: Gust) {
  var dice = random.new(5)
  heading = gust.heading()
  for i in 0..48 {
    side = heading.cross(up) * (5.0 * dice.float() - 2.5) + up * (0.05 + 1.1 * dice.float())
    laps = dice.float() + gust.seconds() * (0.6 + 0.5 * dice.float())
    share = laps - laps.floor()
    place = across(focus, up) + side + heading * (6.0 * share - 3.0)
    brush.pen.global_alpha = gust.fury() * (pi * share).sin()
    if i % 2 == 0 {
      brush.line([place - heading * 0.7, place], "#ffffffd0", 0.012)
    } else {
      half = on_circle(up * 0.01, 0.025, 14.0 * gust.seconds() + F64(i))
      brush.line([place - half, place + half], leaves[i % leaves.size], 0.024)
    }
  }

  brush.pen.global_alpha = 1
}
