// Paints one frame of everything that moves.
import browser

import ./fanfare
import ./picture/bag_art { packing_end, paint_bag_back, paint_bag_front, stowed }
import ./picture/brush { Brush, circle }
import ./picture/clamp_art { paint_clamp, paint_gap, paint_hand, paint_mark, paint_post }
import ./picture/flurry { paint_flurry }
import ./picture/tent_art { paint_shadow, paint_tent }
import ./picture/wind_art { paint_streaks }
import ./pointer
import ./rules/bag
import ./rules/bout { Bout }
import ./rules/tent { Tent }
import ./rules/vector { Vector, across, up }
import ./session

// The time is in seconds, and only sets the beat of things that pulse.
pub fn paint(brush: Brush, time: F64) {
  bout = session.bout
  web = session.skin.web(bout.tent.wire.hoop)
  if bout.is_packed {
    paint_packing(brush, bout, web, session.seconds_packed)
  } else {
    paint_ground_marks(brush, bout, web)
    paint_tent_and_bag(brush, bout, web)
    if not bout.is_leaping { paint_grips(brush, bout.tent, time) }
  }

  if session.blowing is some(gust) and not is_motion_reduced() { paint_streaks(brush, gust) }
  if fanfare.showing is some(flurry) { paint_flurry(brush, flurry, is_motion_reduced()) }
}

pub fn is_motion_reduced() -> Bool { window.match_media("(prefers-reduced-motion)").matches }

fn paint_packing(brush: Brush, bout: Bout, web: [Vector], seconds: F64) {
  paint_bag_back(brush, bout.bag)
  if seconds < packing_end {
    paint_tent(brush, stowed(web, bout.tent.wire.hoop, bout.bag, seconds), bout.tent.wire)
  }

  paint_bag_front(brush, bout.bag, seconds)
}

fn paint_ground_marks(brush: Brush, bout: Bout, web: [Vector]) {
  paint_shadow(brush, web)
  for _, clamp in bout.tent.clamps.on_wire { paint_post(brush, clamp) }
  if bout.bag.accepts(bout.extent) and not bout.tent.is_loose() {
    brush.outline(circle(bag.position, bout.bag.radius() + 0.1), "#fffbe0", 0.04)
  }
}

fn paint_tent_and_bag(brush: Brush, bout: Bout, web: [Vector]) {
  from_bag = bout.tent.wire.hoop.center() - bag.position
  is_behind_bag =
    from_bag.y < bout.bag.height() and across(from_bag, up).dot(brush.camera.forward) > 0.0
  if is_behind_bag { paint_tent(brush, web, bout.tent.wire) }
  paint_bag_back(brush, bout.bag)
  paint_bag_front(brush, bout.bag, 0.0)
  if not is_behind_bag { paint_tent(brush, web, bout.tent.wire) }
}

// These go on top of everything, so that they can always be reached.
fn paint_grips(brush: Brush, tent: Tent, time: F64) {
  hoop = tent.wire.hoop
  if tent.clamps.on_wire.values() is [a, b] { paint_gap(brush, a, b) }
  if tent.hand is some(hand) {
    paint_hand(brush, hoop.point(hand.spot), hand.goal)
  } else if tent.marked_spot() is some(spot) {
    paint_mark(brush, hoop.point(spot), 15.0 + 2.5 * (time * 4.0).sin())
  }

  if pointer.hovered is some(:wire(spot)) { paint_mark(brush, hoop.point(spot), 7.0) }
  for color, clamp in tent.clamps.on_wire {
    paint_clamp(brush, clamp, color, session.selected == color)
  }
}
