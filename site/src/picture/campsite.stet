// The backdrop: an island in a mountain lake, on the morning that it's time to go home.
import browser
import math { tau }
import random

import ../rules/vector { Vector, across, up, vector }
import ../rules/weather { Gust }
import ./brush { Brush, circle, on_circle }
import ./camera { focus }
import ./wind_art { bend_at }

const middle = across(focus, up)
const island_radius = 3.5

pub fn paint_campsite(brush: Brush, blowing: Gust?) {
  horizon = brush.camera.project(middle + up.cross(brush.camera.right) * 5.2).y
  paint_band(brush, 0.0, horizon, "#bfdde6", "#ffe6c0")
  paint_ridge(brush, horizon, 0.17, 1.0, "#c3c3d6")
  paint_ridge(brush, horizon, 0.10, 4.0, "#9db1c6")
  paint_ridge(brush, horizon, 0.04, 9.0, "#6f97a5")
  paint_band(brush, horizon, brush.camera.height, "#bfdfdb", "#2f7f95")

  brush.fill(shore(island_radius + 0.32), "#ffffff40")
  brush.fill(shore(island_radius + 0.18), "#ecd9a8")
  brush.fill(shore(island_radius), "#6fa356")
  for ring in 0..14 { brush.fill(shore(3.2 - 0.16 * F64(ring)), "#d9e87f0c") }

  // The seed is fixed, so that the plants stay where they are as the camera moves.
  var dice = random.new(7)
  for _ in 0..420 {
    root = on_circle(middle, 3.25 * dice.float().sqrt(), tau * dice.float())
    paint_tuft(brush, root, 0.03 + 0.04 * dice.float(), dice.below(9) == 0, bend_at(blowing, root))
  }

  pines = List.filled_by(
    34,
    _ => (
      on_circle(middle, 2.9 + 0.4 * dice.float(), tau * dice.float()),
      0.6 + 0.55 * dice.float(),
    ),
  )
  for (root, height) in pines.sorted_by(pine => -brush.camera.project(pine.0).depth) {
    paint_pine(brush, root, height, bend_at(blowing, root))
  }
}

fn paint_band(brush: Brush, top: F64, bottom: F64, top_color: Str, bottom_color: Str) {
  gradient = brush.pen.create_linear_gradient(0, top, 0, bottom)
  gradient.add_color_stop(0, top_color)
  gradient.add_color_stop(1, bottom_color)
  brush.pen.fill_style = gradient
  brush.pen.fill_rect(0, top, brush.camera.width, bottom - top)
}

// The height is a share of the canvas's.
fn paint_ridge(brush: Brush, horizon: F64, height: F64, phase: F64, color: Str) {
  (pen, camera) = (brush.pen, brush.camera)
  pen.begin_path()
  pen.move_to(0, horizon + 1.0)
  for step in 0..=90 {
    x = camera.width * F64(step) / 90.0
    bearing = x / camera.height - camera.yaw + phase
    peak = 1.0 - 0.6 * (bearing * 3.0).sin().abs() - 0.3 * (bearing * 8.0).sin().abs()
    pen.line_to(x, horizon - camera.height * height * (peak + 0.03 * (bearing * 47.0).sin()))
  }

  pen.line_to(camera.width, horizon + 1.0)
  pen.fill_style = color
  pen.fill()
}

fn shore(radius: F64) -> List<Vector> {
  List.filled_by(120, i => {
    angle = tau * F64(i) / 120.0
    on_circle(
      middle,
      radius * (1.0 + 0.03 * (angle * 5.0).sin() + 0.015 * (angle * 11.0).cos()),
      angle,
    )
  })
}

fn paint_tuft(brush: Brush, root: Vector, height: F64, has_flower: Bool, bend: Vector) {
  (top, lean) = (root + (up + bend * 1.2) * height, brush.camera.right * (height / 2.0))
  brush.line([top - lean, root, top + up * 0.015, root, top + lean], "#4d864870", 0.008)
  if has_flower {
    brush.dot(top, 0.014 * brush.camera.project(top).scale, "#fff8dc")
  }
}

fn paint_pine(brush: Brush, root: Vector, height: F64, bend: Vector) {
  // Trees fade out as they come round to the near side, where they'd hide the tent.
  farness = (root - middle).dot(up.cross(brush.camera.right))
  brush.pen.global_alpha = ((farness - 0.9) * 8.0).clamp(0.0, 1.0)
  brush.fill(circle(root + vector(0.12, 0.0, -0.06), 0.26 * height), "#1d4a3830")
  brush.line([root, root + up * (0.3 * height)], "#6b4a36", 0.06 * height)
  for tier in 0..4 {
    base = root + up * (height * (0.2 + 0.19 * F64(tier))) + bend * (0.05 * height * F64(tier))
    (tip, hem) = (base + (up + bend * 0.4) * (0.42 * height), base - up * (0.05 * height))
    side = brush.camera.right * (height * (0.27 - 0.05 * F64(tier)))
    brush.fill([tip, base - side, hem, base + side], "#2b6350")
    brush.fill([tip, base - side, hem], "#43825a")
  }

  brush.pen.global_alpha = 1
}
