// Paints the skin and the wire, in small pieces from the back to the front.
import browser

import ../rules/hoop { Spot, next, previous, segment_count, wire_radius }
import ../rules/vector { Vector, between }
import ../rules/wire { Wire }
import ./brush { Brush, Dye, dye, shadow_of }
import ./skin { index_of, openness, ring_count }

const relaxed_wire = dye(23.0, 57.0, 74.0)
const strained_wire = dye(226.0, 38.0, 72.0)

// Ring 0 is the crown. The door faces the camera at first.
table panel_dye(ring: Int, spot: Spot) -> Dye {
  0     | _                            => dye(255.0, 246.0, 222.0)
  2..=4 | 9..=12                       => dye(30.0, 88.0, 108.0)
  3..=4 | 8 or 13                      => dye(255.0, 246.0, 222.0)
  4     | _                            => dye(36.0, 160.0, 168.0)
  _     | 7..=14 or 23..=30 or 39..=46 => dye(255.0, 204.0, 64.0)
  _     | _                            => dye(255.0, 134.0, 52.0)
}

type Piece = panel(ring: Int, spot: Spot) | bend(joint: Spot)

// The web has the places of the skin's knots and the wire's joints.
pub fn paint_tent(brush: Brush, web: [Vector], wire: Wire) {
  // The skin gets sheerer as it folds, so that the coils show through it.
  opacity = (0.3 + 0.66 * openness(wire.hoop)).clamp(0.5, 0.95)
  for (_, piece) in back_to_front(brush, web) {
    match piece {
      :panel(ring, spot) => paint_panel(brush, web, ring, spot, opacity)
      :bend(joint) => paint_bend(brush, web, wire, joint)
    }
  }

  // Wire that's behind the skin can still be clamped, so it shows faintly.
  brush.pen.global_alpha = 1
  brush.outline(web[index_of(ring_count, 0)..], "#17394a38", wire_radius)
}

pub fn paint_shadow(brush: Brush, web: [Vector]) {
  brush.pen.begin_path()
  for ring in 1..=ring_count {
    start = index_of(ring, 0)
    brush.trace(web[start..start + segment_count].map(shadow_of))
  }

  brush.pen.fill_style = "#1d4a3848"
  brush.pen.fill()
}

fn back_to_front(brush: Brush, web: [Vector]) -> List<(F64, Piece)> {
  forward = brush.camera.forward
  var pieces = List<(F64, Piece)>()
  for spot in 0..segment_count {
    // The wire counts as a little nearer than it is, so that it covers the hem that it runs in.
    pieces.push((web[index_of(ring_count, spot)].dot(forward) - 0.1, :bend(spot)))
    for ring in 0..ring_count {
      middle = between(web[index_of(ring, spot)], web[index_of(ring + 1, next(spot))], 0.5)
      pieces.push((middle.dot(forward), :panel(ring, spot)))
    }
  }

  pieces.sort_with((a, b) => a.0 > b.0)
  pieces
}

fn paint_panel(brush: Brush, web: [Vector], ring: Int, spot: Spot, opacity: F64) {
  corners = [
    web[index_of(ring, spot)],
    web[index_of(ring, next(spot))],
    web[index_of(ring + 1, next(spot))],
    web[index_of(ring + 1, spot)],
  ]
  normal = (corners[2] - corners[0]).cross(corners[3] - corners[1]).normalize_or_zero()
  seen_side = if normal.dot(brush.camera.forward) > 0.0 { -normal } else { normal }
  brush.pen.global_alpha = opacity
  color = panel_dye(ring, spot).lit(seen_side).css()
  brush.fill(corners, color)

  // The crown's panels are such slivers that the hairline gaps between them would turn it gray.
  if ring == 0 { brush.outline(corners, color, 0.005) }
}

// The wire round one joint, as a smooth curve that's redder the more it's strained.
fn paint_bend(brush: Brush, web: [Vector], wire: Wire, joint: Spot) {
  (pen, camera) = (brush.pen, brush.camera)
  joints = web[index_of(ring_count, 0)..]
  from = camera.project(between(joints[previous(joint)], joints[joint], 0.5))
  corner = camera.project(joints[joint])
  to = camera.project(between(joints[joint], joints[next(joint)], 0.5))
  strain = ((wire.energy_at(joint) - 0.3) / 2.0).clamp(0.0, 1.0)

  pen.global_alpha = 1
  pen.begin_path()
  pen.move_to(from.x, from.y)
  pen.quadratic_curve_to(corner.x, corner.y, to.x, to.y)
  pen.stroke_style = (relaxed_wire + (strained_wire - relaxed_wire) * strain).css()
  pen.line_width = 2.0 * wire_radius * corner.scale
  pen.stroke()

  // A row of stitches along the stripe shows how the wire is twisted.
  stripe = wire.frames[joint].stripe
  if stripe.dot(camera.forward) < 0.0 {
    brush.dot(joints[joint] + stripe * (0.7 * wire_radius), 0.006 * corner.scale, "#fff6de")
  }
}
