// Finds what's under the pointer.
import ../rules/clamps { Color }
import ../rules/hoop { Spot, spots }
import ../rules/tent { Tent }
import ../rules/vector { Vector }
import ./camera { Camera }
import ./clamp_art { handle_of }

pub type Target = clamp(Color) | wire(Spot) | skin

// In pixels.
const clamp_reach = 22.0
const jaw_reach = 9.0

// In meters.
const tent_reach = 0.13
const middle_reach = 0.22

pub fn target_at(tent: Tent, web: [Vector], camera: Camera, x: F64, y: F64) -> Target? {
  if is_crowded_middle(tent, camera, x, y) { return :skin }
  if clamp_at(tent, camera, x, y) is some(color) { return :clamp(color) }

  // A press near the marked spot snaps to it, so that the first two clamps end up exactly opposite.
  if tent.marked_spot() is some(spot)
      and camera.project(tent.wire.hoop.point(spot)).distance_to(x, y) < clamp_reach {
    return :wire(spot)
  }

  closest = try spots.min_by(spot => miss(camera, tent.wire.hoop.point(spot), x, y))
  if miss(camera, tent.wire.hoop.point(closest), x, y) < tent_reach { return :wire(closest) }
  if web.any(knot => miss(camera, knot, x, y) < tent_reach) { :skin } else { none }
}

// Three or four clamps on coils would leave nothing to carry them by. So near the middle, only a
// press right on a clamp's jaw takes that clamp.
fn is_crowded_middle(tent: Tent, camera: Camera, x: F64, y: F64) -> Bool {
  tent.clamps.on_wire.size > 2
    and tent.is_wound_up()
    and miss(camera, tent.wire.hoop.center(), x, y) < middle_reach
    and tent.clamps.on_wire.all((_, clamp) => {
      camera.project(clamp.pose.position).distance_to(x, y) > jaw_reach
    })
}

fn clamp_at(tent: Tent, camera: Camera, x: F64, y: F64) -> Color? {
  var nearest: Color? = none, least = clamp_reach
  for color, clamp in tent.clamps.on_wire {
    for part in [clamp.pose.position, handle_of(clamp)] {
      pixels = camera.project(part).distance_to(x, y)
      if pixels < least {
        nearest = color
        least = pixels
      }
    }
  }

  nearest
}

// How many meters to the side of a point the pointer is.
fn miss(camera: Camera, point: Vector, x: F64, y: F64) -> F64 {
  pixel = camera.project(point)
  pixel.distance_to(x, y) / pixel.scale
}
