// Draws shapes that are given in the world's coordinates.
import browser
import math { tau }

import ../rules/vector { Vector, vector }
import ./camera { Camera }

const toward_sun = vector(-0.48, 0.8, 0.36)

pub data Dye { red: F64, green: F64, blue: F64 }
pub Dye is vector

pub fn dye(red: F64, green: F64, blue: F64) -> Dye { Dye { red, green, blue } }

pub fn Dye.css(self) -> Text { "rgb({level(@red)},{level(@green)},{level(@blue)})" }

fn level(amount: F64) -> Int { amount.to_int_clamped(0, 255) }

// The color of a surface that faces this way. Shade takes less from the red, which keeps it warm.
pub fn Dye.lit(self, normal: Vector) -> Dye {
  shade = 1.0 - max(0.0, normal.dot(toward_sun))
  dye(@red * (1.04 - 0.26 * shade), @green * (1.04 - 0.38 * shade), @blue * (1.04 - 0.36 * shade))
}

pub fn shadow_of(point: Vector) -> Vector { point - toward_sun * (point.y / toward_sun.y) }

pub fn on_circle(center: Vector, radius: F64, angle: F64) -> Vector {
  center + vector(angle.cos(), 0.0, angle.sin()) * radius
}

// A level circle, as a polygon.
pub fn circle(center: Vector, radius: F64) -> List<Vector> {
  List.filled_by(48, i => on_circle(center, radius, tau * F64(i) / 48.0))
}

pub data Brush { pen: CanvasRenderingContext2D, camera: Camera }

// Wipes the canvas, and gives it as many pixels as the screen has there.
pub fn Brush.on(canvas: HTMLCanvasElement, camera: Camera) -> Brush? {
  pen = try canvas.get_context("2d")
  ratio = min(window.device_pixel_ratio, 2.0)
  (width, height) =
    ((camera.width * ratio).to_int_clamped(), (camera.height * ratio).to_int_clamped())
  if canvas.width != width { canvas.width = width }
  if canvas.height != height { canvas.height = height }
  pen.set_transform(ratio, 0, 0, ratio, 0, 0)
  pen.clear_rect(0, 0, camera.width, camera.height)
  pen.line_cap = :round
  pen.line_join = :round
  pen.text_align = :center
  pen.text_baseline = :middle
  Brush { pen, camera }
}

// Adds a line through the points to the pen's path.
pub fn Brush.trace(self, points: [Vector]) {
  for i, point in points {
    pixel = @camera.project(point)
    if i == 0 { @pen.move_to(pixel.x, pixel.y) } else { @pen.line_to(pixel.x, pixel.y) }
  }
}

pub fn Brush.fill(self, corners: [Vector], color: Str) {
  @pen.begin_path()
  @trace(corners)
  @pen.fill_style = color
  @pen.fill()
}

// The width is in meters.
pub fn Brush.line(self, points: [Vector], color: Str, width: F64) {
  @pen.begin_path()
  @trace(points)
  @pen.stroke_style = color
  @pen.line_width = width * @camera.project(points[0]).scale
  @pen.stroke()
}

pub fn Brush.outline(self, corners: [Vector], color: Str, width: F64) {
  @line(corners + [corners[0]], color, width)
}

// The radius is in pixels.
pub fn Brush.dot(self, center: Vector, radius: F64, color: Str) {
  pixel = @camera.project(center)
  @pen.begin_path()
  @pen.arc(pixel.x, pixel.y, radius, 0, tau)
  @pen.fill_style = color
  @pen.fill()
}
