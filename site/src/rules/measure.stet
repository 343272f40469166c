// The tape measure.
import ./fitting { Fitting, snuggest_fitting }
import ./hoop { Hoop, wire_radius }
import ./vector { Vector, across, is_within, up, zero }

// In whole centimeters, so that the bag goes by the very numbers that the player is shown.
pub data Extent { width: Int, thickness: Int }

// The thickness is the gap between the closest two boards that hold the hoop. The width is that of
// the smallest circle round it as it lies on them, and is never less than its longest way across.
pub fn measure(hoop: Hoop) -> Extent {
  claim is_inside(hoop, result)
  claim terminates
  claim never panics

  Fitting { center, axis } = fitting_of(hoop)
  var width = 0, thickness = 0
  for joint in hoop.joints {
    thickness = max(thickness, centimeters(2.0 * (joint - center).dot(axis).abs()))
    width = max(width, centimeters(2.0 * across(joint - center, axis).length()))
  }

  Extent { width: max(width, longest_way_across(hoop)), thickness }
}

fn longest_way_across(hoop: Hoop) -> Int {
  claim every a in hoop.joints {
    every b in hoop.joints { centimeters((b - a).length()) <= result }
  }

  var longest = 0
  for a in hoop.joints {
    for b in hoop.joints { longest = max(longest, centimeters((b - a).length())) }
  }

  longest
}

// How the hoop is measured, and how it's laid in its bag. If the search ever went wrong, the hoop
// would measure too large, and never too small.
pub fn fitting_of(hoop: Hoop) -> Fitting {
  claim is_sound(result)

  found = snuggest_fitting(hoop.joints)
  if is_sound(found) { found } else { Fitting { center: zero, axis: up } }
}

pub fn is_sound(found: Fitting) -> Bool {
  is_within(found.center, 400.0)
    and is_within(found.axis, 1.01)
    and (found.axis.length_squared() - 1.0).abs() <= 1e-9
}

// Every joint is in a drum of this size, and no two are further apart than its width.
pub spec fn is_inside(hoop: Hoop, extent: Extent) -> Bool {
  Fitting { center, axis } = fitting_of(hoop)
  every joint in hoop.joints {
    centimeters(2.0 * (joint - center).dot(axis).abs()) <= extent.thickness
      and centimeters(2.0 * across(joint - center, axis).length()) <= extent.width
      and every other in hoop.joints { centimeters((other - joint).length()) <= extent.width }
  }
}

// A distance between center lines, with the wire's own girth added, and rounded up.
pub fn centimeters(meters: F64) -> Int {
  claim if 0.0 <= meters <= 9000.0 { 2.99999 <= F64(result) - meters * 100.0 <= 4.001 }

  // The open hoop is exactly 180 cm across, and a float's last digit mustn't add a centimeter.
  ((meters + 2.0 * wire_radius) * 100.0 - 1e-7).ceil().to_int_clamped(0, 1_000_000)
}
