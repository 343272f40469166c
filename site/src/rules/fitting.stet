// Searches for the way to lay some points in a bag. These only propose, and measure.stet decides.
import ./vector { Vector, across, between, up, vector }

// Where a drum-shaped bag would be, if it were put round the points.
pub data Fitting { center: Vector, axis: Vector }

pub fn snuggest_fitting(points: [Vector]) -> Fitting {
  proved require not points.is_empty()

  axis = thinnest_axis(points)
  depths = points.map(point => point.dot(axis))
  halfway = ((depths.min() else 0.0) + (depths.max() else 0.0)) / 2.0
  circle = smallest_circle(points.map(point => across(point, axis)))
  Fitting { center: circle.center + axis * halfway, axis }
}

// The search stops once no direction could be thinner by this many meters.
const thickness_tolerance = 0.001

// By this many divisions, a patch is too small to hide that much, even in a hoop 200 m across.
const most_divisions = 24

// The directions from the center of a cube to a square on its surface.
data Patch { middle: Vector, half_width: Vector, half_height: Vector }

const east = vector(1.0, 0.0, 0.0)
const south = vector(0.0, 0.0, 1.0)

// The other three faces have the same axes, pointing the other way.
const cube_faces: List<Patch> = [
  Patch { middle: up, half_width: east, half_height: south },
  Patch { middle: east, half_width: south, half_height: up },
  Patch { middle: south, half_width: up, half_height: east },
]

// The unit direction along which the points are thinnest. A buckled hoop is thin in several
// unrelated directions, so this goes on dividing every patch that might hold a better one.
fn thinnest_axis(points: [Vector]) -> Vector {
  proved require not points.is_empty()

  var best = up, least = deepest_chord(points, up).dot(up)
  var patches = cube_faces
  for _ in 0..most_divisions {
    var smaller = List<Patch>()
    for patch in patches {
      axis = patch.middle.normalize_or_zero()
      chord = deepest_chord(points, axis)
      if chord.dot(axis) < least {
        best = axis
        least = chord.dot(axis)
      }

      if patch.least_depth(chord) < least - thickness_tolerance { smaller += patch.quarters() }
    }

    patches = smaller
  }

  best
}

// From the point that's furthest back along the axis, to the one that's furthest on.
fn deepest_chord(points: [Vector], axis: Vector) -> Vector {
  proved require not points.is_empty()

  var back = points[0], front = points[0]
  for point in points {
    if point.dot(axis) < back.dot(axis) { back = point }
    if point.dot(axis) > front.dot(axis) { front = point }
  }

  front - back
}

// Along every direction in the patch, the chord's ends are at least this far apart.
fn Patch.least_depth(self, chord: Vector) -> F64 {
  var least = chord.length()
  for corner in @corners() { least = min(least, chord.dot(corner) / corner.length()) }
  max(0.0, least)
}

fn Patch.corners(self) -> List<Vector> {
  (left, right) = (@middle - @half_width, @middle + @half_width)
  [left - @half_height, left + @half_height, right - @half_height, right + @half_height]
}

fn Patch.quarters(self) -> List<Patch> {
  @corners().map(corner => Patch {
    middle: (@middle + corner) / 2.0,
    half_width: @half_width / 2.0,
    half_height: @half_height / 2.0,
  })
}

data Circle { center: Vector, radius: F64 }

fn Circle.holds(self, point: Vector) -> Bool { (point - @center).length() <= @radius + 1e-6 }

// The points lie in one plane. One that's outside the smallest circle round the earlier ones has to
// be on the rim of the next, and three such points settle it.
fn smallest_circle(points: [Vector]) -> Circle {
  proved require not points.is_empty()

  var circle = Circle { center: points[0], radius: 0.0 }
  for i, a in points {
    if circle.holds(a) { continue }
    circle = Circle { center: a, radius: 0.0 }
    for j, b in points[..i] {
      if circle.holds(b) { continue }
      circle = Circle { center: between(a, b, 0.5), radius: (b - a).length() / 2.0 }
      for c in points[..j] {
        if not circle.holds(c) { circle = circle_through(a, b, c) }
      }
    }
  }

  circle
}

fn circle_through(a: Vector, b: Vector, c: Vector) -> Circle {
  (to_b, to_c) = (b - a, c - a)
  normal = to_b.cross(to_c)
  lean = to_c * to_b.length_squared() - to_b * to_c.length_squared()
  to_center = lean.cross(normal) / (2.0 * normal.length_squared())
  Circle { center: a + to_center, radius: to_center.length() }
}
