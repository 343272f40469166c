// Puts a name to the way that the hoop has buckled, by looking along its thinnest axis.
import math { tau }

import ./hoop { Spot, next, segment_count }
import ./measure { Extent, thinnest_axis }
import ./vector { Vector, across }
import ./wire { Wire }

pub table Shape | title: Str {
  ring          | "Open hoop"
  bent          | "Bent hoop"
  saddle        | "Saddle"
  eight         | "Figure eight"
  coils         | "Stacked coils"
  tangle        | "Tangle"
}

pub fn shape_of(wire: Wire, extent: Extent) -> Shape {
  (axis, center) = (thinnest_axis(wire.hoop), wire.hoop.center())
  turns = turns_about(axis, spot => wire.frames[spot].tangent)
  laps = turns_about(axis, spot => wire.hoop.point(spot) - center)
  classify(turns, laps, wire.stored_energy().to_int_clamped(), extent.thickness > 35)
}

// Going once along the wire, its heading makes some full turns, and it makes some laps of its
// center.
table classify(turns: Int, laps: Int, joules: Int, is_deep: Bool) -> Shape {
  0     | _     | _      | _     => :eight
  1     | 1     | 0..=1  | _     => :ring
  1     | 1     | 2..=50 | true  => :saddle
  1     | 1     | 2..=50 | false => :bent
  2..=9 | 2..=9 | _      | _     => :coils
  _     | _     | _      | _     => :tangle
}

fn turns_about(axis: Vector, direction_at: fn(Spot) -> Vector) -> Int {
  var angle = 0.0
  for spot in 0..segment_count {
    (from, to) = (across(direction_at(spot), axis), across(direction_at(next(spot)), axis))
    angle += from.cross(to).dot(axis).atan2(from.dot(to))
  }

  (angle / tau).abs().round().to_int_clamped(0, segment_count)
}
