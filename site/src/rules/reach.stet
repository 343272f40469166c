// Where the tent can be held, in meters.
import ./hoop { wire_radius }
import ./vector { Vector, across, limited, up }

// Clamps lift the tent to this height, where it has room to buckle.
pub const working_height = 0.6

// Nothing can be taken higher than this, or further from the middle of the pitch.
pub const highest_reach = 1.5
const furthest_reach = 3.2

// A clamp can go on wire that's out of reach. It may then stay that far out, but go no further.
pub fn within_reach(point: Vector, from: Vector = up) -> Vector {
  limited(across(point, up), max(furthest_reach, across(from, up).length()))
    + up * point.y.clamp(min(wire_radius, from.y), max(highest_reach, from.y))
}
