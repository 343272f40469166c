// Puts a name to the way that the hoop has buckled, by looking at it face on.
import math { tau }

import ./hoop { Hoop, Spot, next, segment_count }
import ./measure { Extent }
import ./vector { Vector, across, up, zero }
import ./wire { Wire }

pub table Shape | title: Str {
  ring          | "Open hoop"
  bent          | "Bent hoop"
  saddle        | "Saddle"
  eight         | "Figure eight"
  coils         | "Stacked coils"
  tangle        | "Tangle"
}

pub fn shape_of(wire: Wire, extent: Extent) -> Shape {
  (axis, center) = (face_on(wire.hoop), wire.hoop.center())
  laps = turns_about(axis, spot => wire.hoop.point(spot) - center)
  classify(turn_count(wire), laps, wire.stored_energy().to_int_clamped(), extent.thickness > 35)
}

pub fn turn_count(wire: Wire) -> Int {
  turns_about(face_on(wire.hoop), spot => wire.frames[spot].tangent)
}

// Going once along the wire, its heading makes some full turns, and it makes some laps of its
// center.
table classify(turns: Int, laps: Int, joules: Int, is_deep: Bool) -> Shape {
  0     | _     | _      | _     => :eight
  1     | 1     | 0..=1  | _     => :ring
  1     | 1     | 2..=50 | true  => :saddle
  1     | 1     | 2..=50 | false => :bent
  2..=9 | 2..=9 | _      | _     => :coils
  _     | _     | _      | _     => :tangle
}

fn turns_about(axis: Vector, direction_at: fn(Spot) -> Vector) -> Int {
  var angle = 0.0
  for spot in 0..segment_count {
    (from, to) = (across(direction_at(spot), axis), across(direction_at(next(spot)), axis))
    angle += from.cross(to).dot(axis).atan2(from.dot(to))
  }

  (angle / tau).abs().round().to_int_clamped(0, segment_count)
}

// The unit direction in which the joints spread least.
pub fn face_on(hoop: Hoop) -> Vector {
  center = hoop.center()
  var x = zero, y = zero, z = zero
  for joint in hoop.joints {
    offset = joint - center
    x += offset * offset.x
    y += offset * offset.y
    z += offset * offset.z
  }

  // These are the columns of the spread's inverse, up to a factor. Applying that again and again
  // swings a vector round to the direction of least spread.
  columns = [y.cross(z), z.cross(x), x.cross(y)]
  var axis = columns.max_by(column => column.length_squared()) else up
  for _ in 0..16 {
    axis = (columns[0] * axis.x + columns[1] * axis.y + columns[2] * axis.z).normalize() else up
  }

  axis
}
