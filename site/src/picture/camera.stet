// Perspective: from the world to the canvas, and back.
import ../rules/vector { Vector, up, vector }

// The camera circles this point, which is between the tent and its bag.
pub const focus = vector(0.8, 0.3, 0.0)
const distance = 7.0

// How far down the canvas the focus is drawn.
const focus_line = 0.6

// A place on the canvas, with how far away it is, and how many pixels a meter takes there.
pub data Pixel { x: F64, y: F64, depth: F64, scale: F64 }

pub fn Pixel.distance_to(self, x: F64, y: F64) -> F64 { (@x - x).hypot(@y - y) }

// Where the player has chosen to look from.
pub data Orbit { yaw: F64 = 0.0, pitch: F64 = 0.56, zoom: F64 = 1.0 }

pub fn Orbit.follow(edit self, dx: F64, dy: F64, scale: F64) {
  @yaw -= dx * 0.006
  @pitch = (@pitch + dy * 0.004).clamp(0.35, 1.3)
  @zoom = (@zoom * scale).clamp(0.75, 1.6)
}

pub type Camera {
  pub readonly width: F64,
  pub readonly height: F64,
  pub readonly yaw: F64,
  pub readonly right: Vector,
  pub readonly forward: Vector,
  pub readonly eye: Vector,
  upward: Vector,
  focal_length: F64,
}

pub fn Camera.new(orbit: Orbit, width: F64, height: F64) -> Camera {
  // A narrow canvas has no room for the bag beside the tent, so there it's seen from a corner.
  is_narrow = width < 600.0
  yaw = orbit.yaw - if is_narrow { 0.65 } else { 0.0 }
  meters_across = if is_narrow { 4.1 } else { 4.6 }

  right = vector(yaw.cos(), 0.0, -yaw.sin())
  forward = up.cross(right) * orbit.pitch.cos() - up * orbit.pitch.sin()
  Camera {
    width,
    height,
    yaw,
    right,
    forward,
    upward: right.cross(forward),
    eye: focus - forward * distance,
    focal_length: min(width / meters_across, height / 3.3) * orbit.zoom * distance,
  }
}

// A camera with this point in the middle of its picture, where a meter takes `scale` pixels.
pub fn Camera.centered_on(
  center: Vector,
  right: Vector,
  forward: Vector,
  scale: F64,
  width: F64,
  height: F64,
) -> Camera {
  upward = right.cross(forward)
  Camera {
    width,
    height,
    yaw: (-right.z).atan2(right.x),
    right,
    forward,
    upward,
    eye: center - forward * distance - upward * ((focus_line - 0.5) * height / scale),
    focal_length: scale * distance,
  }
}

pub fn Camera.project(self, point: Vector) -> Pixel {
  offset = point - @eye
  depth = max(offset.dot(@forward), 0.5)
  scale = @focal_length / depth
  x = @width / 2.0 + offset.dot(@right) * scale
  Pixel { x, y: @height * focus_line - offset.dot(@upward) * scale, depth, scale }
}

// The point at this height that's drawn at a pixel.
pub fn Camera.point_under(self, x: F64, y: F64, height: F64) -> Vector {
  ray = @forward * @focal_length
    + @right * (x - @width / 2.0)
    + @upward * (@height * focus_line - y)

  // A ray above the horizon would never come down, so it counts as one just below.
  reach = (height - @eye.y) / min(ray.y, -0.05 * @focal_length)
  vector(@eye.x + ray.x * reach, height, @eye.z + ray.z * reach)
}
