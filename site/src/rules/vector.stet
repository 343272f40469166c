import vectors { Vec3 }

// Lengths are in meters. The ground is at y = 0, and y points up.
pub type Vector = Vec3<F64>

pub const zero = vector(0.0, 0.0, 0.0)
pub const up = vector(0.0, 1.0, 0.0)

pub fn vector(x: F64, y: F64, z: F64) -> Vector { Vec3 { x, y, z } }

// The point that's a share of the way from one point to another.
pub fn between(from: Vector, to: Vector, share: F64) -> Vector { from + (to - from) * share }

// Whether every coordinate is within the limit, which also rules out NaN.
pub fn is_within(point: Vector, limit: F64) -> Bool {
  point.x.abs() <= limit and point.y.abs() <= limit and point.z.abs() <= limit
}
