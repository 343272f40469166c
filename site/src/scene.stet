// Paints one frame of everything that moves.
import ./picture/brush { Brush }
import ./picture/clamp_art { paint_clamp, paint_hand, paint_mark, paint_post }
import ./picture/tent_art { paint_shadow, paint_tent }
import ./pointer
import ./rules/tent { Tent }
import ./session

// The time is in seconds, and only sets the beat of things that pulse.
pub fn paint(brush: Brush, time: F64) {
  tent = session.bout.tent
  web = session.skin.web(tent.wire.hoop)
  paint_shadow(brush, web)
  for _, clamp in tent.clamps.on_wire { paint_post(brush, clamp) }
  paint_tent(brush, web, tent.wire)
  paint_grips(brush, tent, time)
}

// These go on top of everything, so that they can always be reached.
fn paint_grips(brush: Brush, tent: Tent, time: F64) {
  hoop = tent.wire.hoop
  if tent.hand is some(hand) {
    paint_hand(brush, hoop.point(hand.spot), hand.goal)
  } else if tent.marked_spot() is some(spot) {
    paint_mark(brush, hoop.point(spot), 15.0 + 2.5 * (time * 4.0).sin())
  }

  if pointer.hovered is some(:wire(spot)) { paint_mark(brush, hoop.point(spot), 7.0) }
  for color, clamp in tent.clamps.on_wire {
    paint_clamp(brush, clamp, color, session.selected == color)
  }
}
