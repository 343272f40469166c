// Finds what's under the pointer.
import ../rules/clamps { Color }
import ../rules/hoop { Spot, spots }
import ../rules/tent { Tent }
import ../rules/vector { Vector }
import ./camera { Camera }
import ./clamp_art { handle_of }

pub type Target = clamp(Color) | wire(Spot) | skin

// In pixels.
const clamp_reach = 22.0

// In meters.
const tent_reach = 0.13

pub fn target_at(tent: Tent, web: [Vector], camera: Camera, x: F64, y: F64) -> Target? {
  if clamp_at(tent, camera, x, y) is some(color) { return :clamp(color) }

  // A press near the marked spot snaps to it, so that the first two clamps end up exactly opposite.
  if tent.marked_spot() is some(spot)
      and camera.project(tent.wire.hoop.point(spot)).distance_to(x, y) < clamp_reach {
    return :wire(spot)
  }

  closest = try spots.min_by(spot => miss(camera, tent.wire.hoop.point(spot), x, y))
  if miss(camera, tent.wire.hoop.point(closest), x, y) < tent_reach { return :wire(closest) }
  if web.any(knot => miss(camera, knot, x, y) < tent_reach) { :skin } else { none }
}

fn clamp_at(tent: Tent, camera: Camera, x: F64, y: F64) -> Color? {
  var nearest: Color? = none, least = clamp_reach
  for color, clamp in tent.clamps.on_wire {
    for part in [clamp.pose.position, handle_of(clamp)] {
      pixels = camera.project(part).distance_to(x, y)
      if pixels < least {
        nearest = color
        least = pixels
      }
    }
  }

  nearest
}

// How many meters to the side of a point the pointer is.
fn miss(camera: Camera, point: Vector, x: F64, y: F64) -> F64 {
  pixel = camera.project(point)
  pixel.distance_to(x, y) / pixel.scale
}
