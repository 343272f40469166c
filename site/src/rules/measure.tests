import random

import ./helpers { folded_tent, tightest_curl, watch, wrench }
import ./vector { Vector, between, turned, vector }

// The open hoop, eased into the shape that `place` gives each joint.
fn reshaped(place: fn(Vector) -> Vector) -> Hoop {
  var hoop = Hoop.open()
  for step in 1..=40 {
    expect hoop.move_to(
      Hoop.open().joints.map(joint => between(joint, place(joint), F64(step) / 40.0))
    )
  }

  hoop
}

test "a ring measures the same however it's tilted, and wherever it is" {
  tilt = each(0.0, 0.6, 1.5)
  ring =
    reshaped(joint => turned(joint * 0.503, vector(0.6, 0.0, 0.8), tilt) + vector(1.0, 2.0, 0.0))

  // It's 90.5 cm across, and the wire adds 3.
  expect measure(ring).width == 94
  expect 3 <= measure(ring).thickness <= 4
}

test "a saddle's thickness is from its dips to its peaks" {
  saddle = reshaped(joint => vector(joint.x, joint.x * joint.z / 2.0, joint.z))

  // The highest joints are at 0.81 / 4 × sin 82.5°, which is 20.08 cm.
  expect measure(saddle).thickness == 44
}

test "an oval's width is its long way across" {
  // The furthest joints are about 2 × 1.2 × 0.9 × cos 3.75° apart, which is 215.6 cm.
  expect measure(reshaped(joint => vector(joint.x * 0.3, 0.0, joint.z * 1.2))).width == 219
}

// Three joints are its corners, and its sides are 71.5 cm long.
fn triangle() -> Hoop {
  corners = [0, 16, 32].map(i => across(Hoop.open().joints[i], up).normalize_or_zero())
  reshaped(joint => {
    toward_side = corners.map(corner => -corner.dot(joint)).max() else panic("it has corners")
    across(joint, up) * (0.715 / 12.0.sqrt() / toward_side)
  })
}

test "a triangle needs a wider bag than its longest way across" {
  // That way is 74.5 cm, with the wire's girth. But its corners are on a circle of 71.5 / sin 60°,
  // which is 82.6 cm.
  expect measure(triangle()) == Extent { width: 86, thickness: 3 }
}

// In centimeters, with the wire's girth. The closest boards that hold some points are parallel to
// two of the lines that join them, so this tries every two.
fn least_thickness(joints: [Vector]) -> F64 {
  var lines = List<Vector>(), least = 1000.0
  for i, joint in joints { lines += joints[..i].map(other => other - joint) }
  for i, line in lines {
    for other in lines[..i] {
      facing = line.cross(other).normalize() else continue
      var low = 1000.0, high = -1000.0
      for joint in joints {
        low = min(low, joint.dot(facing))
        high = max(high, joint.dot(facing))
        if high - low > least { break }
      }

      least = min(least, high - low)
    }
  }

  least * 100.0 + 3.0
}

// Likewise. The smallest circle round some points is the largest that any three of them need, and
// three need more than their longest side only if all their angles are acute.
fn least_width(joints: [Vector], axis: Vector) -> F64 {
  var widest = 0.0
  for i, a in joints {
    for j, b in joints[..i] {
      widest = max(widest, (b - a).length())
      for c in joints[..j] {
        (ab, bc, ca) = ((b - a).cross(axis), (c - b).cross(axis), (a - c).cross(axis))
        if ab.dot(bc) < 0.0 and bc.dot(ca) < 0.0 and ca.dot(ab) < 0.0 {
          widest = max(widest, ab.length() * bc.length() * ca.length() / ab.cross(bc).length())
        }
      }
    }
  }

  widest * 100.0 + 3.0
}

// A reading is rounded up, and may be a millimeter over before that.
fn expect_snug(hoop: Hoop) {
  extent = measure(hoop)
  expect -1e-6 <= F64(extent.thickness) - least_thickness(hoop.joints) < 1.1
  expect -1e-6 <= F64(extent.width) - least_width(hoop.joints, fitting_of(hoop).axis) < 1.1
}

test "a lopsided figure eight is measured between the closest boards that hold it" {
  hoop = folded_tent(gap: 0.8, twist: 260.0).wire.hoop
  expect_snug(hoop)

  // Along the direction in which its joints spread least, it's 84 cm, and too thick for the hamper.
  expect measure(hoop).thickness <= 75
}

test "a tent is measured snugly, however it's folded and then wrenched" {
  set_time_limit(5m)
  var dice = random.new(each(0..8))
  var tent = folded_tent(gap: 0.7 + 0.6 * dice.float(), twist: 360.0 * dice.float())
  for _ in 0..4 {
    expect_snug(tent.wire.hoop)
    wrench(edit tent, edit dice)
    watch(edit tent, 0.695, most_bend: tightest_curl)
  }
}

// So few places make ties, repeats and points in a line common.
type Notch = Int where 0 <= it <= 3
type Places = List<(Notch, Notch, Notch)> where 1 <= it.size <= 9

test "the search finds a snug drum round any points at all" (places: Places) {
  points = places.map(((x, y, z)) => vector(F64(x), F64(y), F64(z)) * 0.3)
  Fitting { center, axis } = snuggest_fitting(points)
  expect axis.length().is_near(1.0, 1e-12)
  (thickness, width) = (least_thickness(points), least_width(points, axis))
  for point in points {
    expect 200.0 * (point - center).dot(axis).abs() + 3.0 <= thickness + 0.1
    expect 200.0 * (point - center).cross(axis).length() + 3.0 <= width + 0.1
  }
}
