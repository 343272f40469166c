// Finds what's under the pointer.
import ../rules/clamps { Color }
import ../rules/hoop { Spot, spots }
import ../rules/tent { Tent }
import ../rules/vector { Vector }
import ./camera { Camera }
import ./clamp_art { handle_of }

pub type Target = clamp(Color) | wire(Spot) | skin

// In pixels.
const clamp_reach = 22.0

// In meters.
const tent_reach = 0.13

pub fn target_at(tent: Tent, web: [Vector], camera: Camera, x: F64, y: F64) -> Target? {
  var nearest: Target? = none, least = clamp_reach
  for color, clamp in tent.clamps.on_wire {
    to_jaw = camera.project(clamp.pose.position).distance_to(x, y)
    to_handle = camera.project(handle_of(clamp)).distance_to(x, y)
    if min(to_jaw, to_handle) < least {
      nearest = :clamp(color)
      least = min(to_jaw, to_handle)
    }
  }

  if nearest is not none { return nearest }
  if tent.marked_spot() is some(spot)
      and camera.project(tent.wire.hoop.point(spot)).distance_to(x, y) < clamp_reach {
    return :wire(spot)
  }

  closest = try spots.min_by(spot => miss(camera, tent.wire.hoop.point(spot), x, y))
  if miss(camera, tent.wire.hoop.point(closest), x, y) < tent_reach { return :wire(closest) }
  if web.any(knot => miss(camera, knot, x, y) < tent_reach) { :skin } else { none }
}

// How many meters to the side of a point the pointer is.
fn miss(camera: Camera, point: Vector, x: F64, y: F64) -> F64 {
  pixel = camera.project(point)
  pixel.distance_to(x, y) / pixel.scale
}
