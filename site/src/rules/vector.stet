import vectors { Vec3 }

// Lengths are in meters. The ground is at y = 0, and y points up.
pub type Vector = Vec3<F64>

pub const zero = vector(0.0, 0.0, 0.0)
pub const up = vector(0.0, 1.0, 0.0)

pub fn vector(x: F64, y: F64, z: F64) -> Vector { Vec3 { x, y, z } }

// The point that's a share of the way from one point to another.
pub fn between(from: Vector, to: Vector, share: F64) -> Vector { from + (to - from) * share }

// Whether every coordinate is within the limit, which also rules out NaN.
pub fn is_within(point: Vector, limit: F64) -> Bool {
  point.x.abs() <= limit and point.y.abs() <= limit and point.z.abs() <= limit
}

pub fn limited(v: Vector, longest: F64) -> Vector {
  length = v.length()
  if length > longest { v * (longest / length) } else { v }
}

// What's left of `v` once its part along a unit axis is taken away.
pub fn across(v: Vector, axis: Vector) -> Vector { v - axis * v.dot(axis) }

// Turns `v` about a unit axis, by the right-hand rule.
pub fn turned(v: Vector, axis: Vector, angle: F64) -> Vector {
  axis * v.dot(axis) + across(v, axis) * angle.cos() + axis.cross(v) * angle.sin()
}
