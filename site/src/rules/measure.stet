// The tape measure.
import ./fitting { thinnest_axis }
import ./hoop { Hoop, wire_radius }

// In whole centimeters, so that the bag goes by the very numbers that the player is shown.
pub data Extent { width: Int, thickness: Int }

// The width is the longest distance across the hoop. The thickness is the gap between two boards
// that hold it, with their faces square to its thinnest axis.
pub fn measure(hoop: Hoop) -> Extent {
  claim is_inside(hoop, result)

  axis = thinnest_axis(hoop.joints)
  var width = 0, thickness = 0
  for a in hoop.joints {
    for b in hoop.joints {
      width = max(width, centimeters((b - a).length()))
      thickness = max(thickness, centimeters((b - a).dot(axis)))
    }
  }

  Extent { width, thickness }
}

// No two joints are further apart than the width, or further along the axis than the thickness.
pub spec fn is_inside(hoop: Hoop, extent: Extent) -> Bool {
  every a in hoop.joints {
    every b in hoop.joints {
      centimeters((b - a).length()) <= extent.width
        and centimeters((b - a).dot(thinnest_axis(hoop.joints))) <= extent.thickness
    }
  }
}

// A distance between center lines, with the wire's own girth added, and rounded up.
fn centimeters(meters: F64) -> Int {
  claim if 0.0 <= meters <= 1000.0 { 2.999 <= F64(result) - meters * 100.0 <= 4.001 }

  ((meters + 2.0 * wire_radius) * 100.0).ceil().to_int_clamped(0, 1_000_000)
}
