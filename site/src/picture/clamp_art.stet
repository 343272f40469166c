// Paints the clamps, the hand, and the marks that show where to press.
import browser
import math { pi, tau }

import ../rules/clamp { Clamp }
import ../rules/clamps { Color }
import ../rules/vector { Vector, across, up }
import ./brush { Brush, circle }

pub table paint_of(color: Color) -> Literal {
  :red    => "#e0322f"
  :blue   => "#2468e0"
  :violet => "#9440d0"
  :white  => "#f1eee6"
}

const ink = "#102832"

// A post under each clamp shows how high it is, and what it's above.
pub fn paint_post(brush: Brush, clamp: Clamp) {
  foot = across(clamp.pose.position, up)
  brush.fill(circle(foot, 0.05), "#10283266")
  brush.line([foot, clamp.pose.position], "#10283266", 0.012)
}

pub fn handle_of(clamp: Clamp) -> Vector { clamp.pose.position + clamp.turn(clamp.outward) * 0.17 }

// The handle is a T, whose stem shows the roll and whose bar shows the twist.
pub fn paint_clamp(brush: Brush, clamp: Clamp, color: Color, is_selected: Bool) {
  jaw = clamp.pose.position
  top = handle_of(clamp)
  bar = clamp.turn(clamp.first_frame.tangent) * 0.085
  radius = max(8.0, 0.052 * brush.camera.project(jaw).scale)
  if is_selected { brush.dot(jaw, radius + 11.0, "#ffffff80") }

  brush.line([jaw, top, top - bar, top + bar], ink, 0.052)
  brush.dot(jaw, radius + 2.0, ink)
  brush.line([jaw, top, top - bar, top + bar], paint_of(color), 0.034)
  brush.dot(jaw, radius, paint_of(color))
  if clamp.slip > 0.0 {
    paint_arc(brush, jaw, radius + 9.0, min(clamp.slip, 1.0), "#ff2d2d")
  }
}

pub fn paint_hand(brush: Brush, held: Vector, goal: Vector) {
  brush.line([held, goal], "#ffffffc0", 0.012)
  paint_mark(brush, held, 9.0)
}

// The radius is in pixels.
pub fn paint_mark(brush: Brush, point: Vector, radius: F64) {
  brush.dot(point, radius, "#ffffff55")
  paint_arc(brush, point, radius, 1.0, "#ffffff")
}

fn paint_arc(brush: Brush, center: Vector, radius: F64, share: F64, color: Str) {
  pixel = brush.camera.project(center)
  brush.pen.begin_path()
  brush.pen.arc(pixel.x, pixel.y, radius, -pi / 2.0, tau * share - pi / 2.0)
  brush.pen.stroke_style = color
  brush.pen.line_width = 3.5
  brush.pen.stroke()
}

// A tape on the ground between two clamps' posts, which reads how far apart the clamps are.
pub fn paint_gap(brush: Brush, a: Clamp, b: Clamp) {
  (from, to) = (across(a.pose.position, up), across(b.pose.position, up))
  brush.line([from, to], "#ffffffb0", 0.008)
  centimeters = ((a.pose.position - b.pose.position).length() * 100.0).to_fixed(0)
  label = brush.camera.project((from + to) / 2.0)
  brush.pen.begin_path()
  brush.pen.round_rect(label.x - 30.0, label.y - 9.0, 60.0, 18.0, 9.0)
  brush.pen.fill_style = "#fffaf0e0"
  brush.pen.fill()
  brush.pen.font = "600 12px system-ui, sans-serif"
  brush.pen.fill_style = ink
  brush.pen.fill_text("{centimeters} cm", label.x, label.y + 1.0)
}
