import ./vector { Vector, between }

// A straight piece of wire.
pub data Segment { start: Vector, end: Vector }

pub fn Segment.at(self, share: F64) -> Vector { between(@start, @end, share) }
pub fn Segment.middle(self) -> Vector { @at(0.5) }
pub fn Segment.span(self) -> Vector { @end - @start }

// How far along each segment the two come closest, from 0 to 1.
pub fn closest_shares(a: Segment, b: Segment) -> (F64, F64) {
  (u, v, offset) = (a.span(), b.span(), a.start - b.start)
  (uu, uv, vv) = (u.dot(u), u.dot(v), v.dot(v))
  guess = share_of(uv * v.dot(offset) - vv * u.dot(offset), uu * vv - uv * uv)
  along_b = share_of(uv * guess + v.dot(offset), vv)
  (share_of(uv * along_b - u.dot(offset), uu), along_b)
}

// Parallel segments give a whole of zero, and then any share will do.
fn share_of(part: F64, whole: F64) -> F64 {
  if whole > 1e-14 { (part / whole).clamp(0.0, 1.0) } else { 0.0 }
}
