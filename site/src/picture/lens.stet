// The close-up of a folded tent. It looks at coils from a little above their own plane, however
// they're tipped, since that's where their turns can be counted. Other folds are seen upright.
import browser

import ../rules/hoop { Hoop, next, previous, segment_count, spots, wire_radius }
import ../rules/shape { face_on, turn_count }
import ../rules/tent { Tent }
import ../rules/vector { Vector, across, between, up, vector }
import ../rules/wire { Wire }
import ./brush { Brush, dye }
import ./camera { Camera }
import ./clamp_art { paint_of }

const pitch = 0.36

// The pixels that are left free at each edge.
const margin = 6.0

// The lens closes this share of the way to its goal in a second, so that it doesn't shake.
const eagerness = 6.0

// The axis is square to the coils.
pub type Lens { axis: Vector = up, right: Vector = vector(1.0, 0.0, 0.0) }

pub fn Lens.new() -> Lens { Lens {} }

// It keeps to the side that the player is looking from.
pub fn Lens.follow(edit self, wire: Wire, view: Camera, seconds: F64) {
  found = if turn_count(wire) > 1 { face_on(wire.hoop) } else { up }
  share = min(1.0, eagerness * seconds)
  @axis =
    between(@axis, if found.dot(@axis) < 0.0 { -found } else { found }, share).normalize() else up
  if @axis.y < -0.5 { @axis = -@axis }
  @right = across(between(@right, view.right, share), @axis).normalize() else view.right
}

// A camera whose picture the hoop fills.
pub fn Lens.camera(self, hoop: Hoop, width: F64, height: F64) -> Camera {
  forward = @axis.cross(@right) * pitch.cos() - @axis * pitch.sin()
  upward = @right.cross(forward)
  (left, right) = span_along(hoop, @right)
  (bottom, top) = span_along(hoop, upward)
  center = @right * ((left + right) / 2.0)
    + upward * ((bottom + top) / 2.0)
    + forward * hoop.center().dot(forward)
  scale = min((width - 2.0 * margin) / (right - left), (height - 2.0 * margin) / (top - bottom))
  Camera.centered_on(center, @right, forward, scale, width, height)
}

fn span_along(hoop: Hoop, direction: Vector) -> (F64, F64) {
  var low = hoop.joints[0].dot(direction), high = low
  for joint in hoop.joints {
    low = min(low, joint.dot(direction))
    high = max(high, joint.dot(direction))
  }

  (low - wire_radius, high + wire_radius)
}

const turn_dyes = [dye(23.0, 57.0, 74.0), dye(240.0, 110.0, 20.0), dye(20.0, 160.0, 150.0)]
const paper = dye(255.0, 250.0, 240.0)

// The skin is left out, since it would hide the turns. Each has a color of its own, which is paler
// the further back it is.
pub fn paint_close_up(brush: Brush, tent: Tent) {
  (pen, camera, hoop) = (brush.pen, brush.camera, tent.wire.hoop)
  (nearest, furthest) = span_along(hoop, camera.forward)
  turns = turn_count(tent.wire)
  for joint in spots.sorted_by(joint => -hoop.joints[joint].dot(camera.forward)) {
    from = camera.project(hoop.point(previous(joint)))
    corner = camera.project(hoop.joints[joint])
    to = camera.project(hoop.point(joint))
    pen.begin_path()
    pen.move_to(from.x, from.y)
    pen.quadratic_curve_to(corner.x, corner.y, to.x, to.y)

    // A pale edge sets each turn off from those behind it.
    pen.line_cap = :butt
    pen.stroke_style = paper.css()
    pen.line_width = 1.6 * wire_radius * corner.scale + 3.0
    pen.stroke()
    farness = (hoop.joints[joint].dot(camera.forward) - nearest) / (furthest - nearest)
    pen.line_cap = :round
    color = turn_dyes[joint * turns / segment_count % turn_dyes.size]
    pen.stroke_style = (color + (paper - color) * (0.4 * farness)).css()
    pen.line_width = 1.6 * wire_radius * corner.scale
    pen.stroke()
  }

  for color, clamp in tent.clamps.on_wire {
    brush.dot(clamp.pose.position, 6.0, "#102832")
    brush.dot(clamp.pose.position, 4.5, paint_of(color))
  }
}
