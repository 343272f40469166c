// What it means for a tent to be in its bag, and the proof that measuring it is enough.
//
// The measure looks only at the joints. But a drum has no hollows, so it holds the straight wire
// between any two points that it holds.
import ./bag { Bag }
import ./fitting { Fitting }
import ./hoop { Hoop, Spot, wire_radius }
import ./measure { Extent, centimeters, fitting_of, is_inside, is_sound }
import ./sweep { Share, blend, depth_is_between, world_limit }
import ./vector { Vector, across, between, is_within }

// Laid as it's measured, no point of the wire, girth and all, is out of the bag by even 0.1 mm.
pub spec fn nothing_sticks_out(hoop: Hoop, bag: Bag) -> Bool {
  opaque

  laid = fitting_of(hoop)
  (laid.axis.length_squared() - 1.0).abs() <= 1e-9 and every spot: Spot {
    every along: Share { is_in_bag(hoop.segment(spot).at(along), bag, laid, 1e-4) }
  }
}

spec fn is_in_bag(point: Vector, bag: Bag, laid: Fitting, slack: F64) -> Bool {
  depth = (point - laid.center).dot(laid.axis)
  depth.abs() + wire_radius <= bag.height() / 2.0 + slack
    and (point - laid.center - laid.axis * depth).length() + wire_radius <= bag.radius() + slack
}

pub proof fn measuring_is_enough(hoop: Hoop, bag: Bag) {
  spec size = Extent { width: bag.width, thickness: bag.thickness }
  claim if is_inside(hoop, size) { nothing_sticks_out(hoop, bag) }

  if not is_inside(hoop, size) { return }
  laid = fitting_of(hoop)
  prove every joint in hoop.joints { is_in_bag(joint, bag, laid, 1e-6) } by {
    measured_point_is_in(joint, bag, laid)
  }

  prove every spot: Spot {
    every along: Share { is_in_bag(hoop.segment(spot).at(along), bag, laid, 1e-4) }
  } by {
    bag_has_no_hollows(hoop.segment(spot).start, hoop.segment(spot).end, along, bag, laid)
  }
}

// From whole centimeters to meters.
proof fn measured_point_is_in(point: Vector, bag: Bag, laid: Fitting) {
  require is_within(point, world_limit), is_sound(laid)
  require centimeters(2.0 * (point - laid.center).dot(laid.axis).abs()) <= bag.thickness
  require centimeters(2.0 * across(point - laid.center, laid.axis).length()) <= bag.width
  claim is_in_bag(point, bag, laid, 1e-6)

  reading_leaves_room((point - laid.center).dot(laid.axis).abs(), bag.thickness)
  reading_leaves_room(across(point - laid.center, laid.axis).length(), bag.width)
}

proof fn reading_leaves_room(reach: F64, limit: Int) {
  require 0.0 <= reach <= 4500.0, centimeters(2.0 * reach) <= limit, 0 <= limit <= 1000
  claim reach + wire_radius <= F64(limit) / 200.0 + 1e-7
}

// A drum is the part of a tube between two boards. Each lemma gives up a little slack to rounding.
proof fn bag_has_no_hollows(from: Vector, to: Vector, share: Share, bag: Bag, laid: Fitting) {
  require is_within(from, world_limit), is_within(to, world_limit), is_sound(laid)
  require is_in_bag(from, bag, laid, 1e-6), is_in_bag(to, bag, laid, 1e-6)
  claim is_in_bag(between(from, to, share), bag, laid, 1e-4)

  prove 0.1 <= bag.radius() <= 1.0 and 0.1 <= bag.height() <= 1.0

  stays_between_boards(from, to, share, laid, bag.height() / 2.0 - wire_radius + 2e-6)
  stays_in_tube(from, to, share, laid, bag.radius() - wire_radius + 2e-6)
}

proof fn stays_between_boards(from: Vector, to: Vector, share: Share, laid: Fitting, reach: F64) {
  require is_within(from, world_limit), is_within(to, world_limit), is_sound(laid)
  require 0.0 <= reach <= 1.0
  require (from - laid.center).dot(laid.axis).abs() <= reach
  require (to - laid.center).dot(laid.axis).abs() <= reach
  claim (between(from, to, share) - laid.center).dot(laid.axis).abs() <= reach + 1e-5

  depth_is_between(from, to, laid.axis, share)
}

proof fn stays_in_tube(from: Vector, to: Vector, share: Share, laid: Fitting, reach: F64) {
  require is_within(from, world_limit), is_within(to, world_limit), is_sound(laid)
  require 0.05 <= reach <= 1.0
  require across(from - laid.center, laid.axis).length() <= reach
  require across(to - laid.center, laid.axis).length() <= reach
  claim across(between(from, to, share) - laid.center, laid.axis).length() <= reach + 1e-5

  (a, b) = (across(from - laid.center, laid.axis), across(to - laid.center, laid.axis))
  point = across(between(from, to, share) - laid.center, laid.axis)
  across_is_linear(from, to, share, laid)
  stays_in_ball(a, b, point, share, reach)
}

// Seen along the axis, a straight segment is still straight.
proof fn across_is_linear(from: Vector, to: Vector, share: Share, laid: Fitting) {
  require is_within(from, world_limit), is_within(to, world_limit), is_sound(laid)

  spec a = across(from - laid.center, laid.axis)
  spec b = across(to - laid.center, laid.axis)
  claim is_within(a, 3000.0) and is_within(b, 3000.0)
  claim is_within(
    across(between(from, to, share) - laid.center, laid.axis) - between(a, b, share),
    1e-9,
  )
}

// A point between two others is no further out than the further of the two.
proof fn stays_in_ball(a: Vector, b: Vector, point: Vector, share: Share, reach: F64) {
  require is_within(a, 3000.0), is_within(b, 3000.0), is_within(point, 1e4)
  require 0.05 <= reach <= 1.0, a.length() <= reach, b.length() <= reach
  require is_within(point - between(a, b, share), 1e-9)
  claim point.length() <= reach + 1e-5

  length_to_square(a, reach)
  length_to_square(b, reach)
  square_sags(a.x, b.x, point.x, share)
  square_sags(a.y, b.y, point.y, share)
  square_sags(a.z, b.z, point.z, share)
  prove point.dot(point) <= blend(a.dot(a), b.dot(b), share) + 1e-7
  sweep.blend_is_between(a.dot(a), b.dot(b), share)
  square_to_length(point.dot(point), reach)
}

proof fn length_to_square(v: Vector, reach: F64) {
  require is_within(v, 3000.0), 0.05 <= reach <= 1.0, v.length() <= reach
  claim v.dot(v) <= reach * reach + 1e-7
  claim is_within(v, 2.0)
}

proof fn square_to_length(square: F64, reach: F64) {
  require 0.05 <= reach <= 1.0, 0.0 <= square <= reach * reach + 3e-7
  claim square.sqrt() <= reach + 1e-5
}

// A parabola hangs below the line between any two of its points.
proof fn square_sags(a: F64, b: F64, x: F64, share: Share) {
  require a.abs() <= 2.0, b.abs() <= 2.0, x.abs() <= 1e4, (x - blend(a, b, share)).abs() <= 1e-9
  claim x.abs() <= 7.0
  claim x * x <= blend(a * a, b * b, share) + 2e-8

  sag_of_square(a, b, share)
  near_squares(x, blend(a, b, share))
}

proof fn sag_of_square(a: F64, b: F64, share: Share) {
  require a.abs() <= 2.0, b.abs() <= 2.0

  spec x = blend(a, b, share)
  claim x.abs() <= 6.5
  claim x * x <= blend(a * a, b * b, share) + 1e-9

  spec sag = share * (1.0 - share) * ((b - a) * (b - a))
  prove sag >= 0.0
  prove (x * x + sag - blend(a * a, b * b, share)).abs() <= 1e-10
}

proof fn near_squares(x: F64, y: F64) {
  require x.abs() <= 1e4, y.abs() <= 6.5, (x - y).abs() <= 1e-9
  claim x.abs() <= 7.0
  claim x * x <= y * y + 1.6e-8
}
