// The fuss that's made when the tent bursts or is packed: flying scraps, a ring, and a big word.
import browser
import math { tau }
import random

import ../rules/vector { Vector, across, up, zero }
import ./brush { Brush, circle, on_circle }

pub const flurry_seconds = 1.5

pub table Occasion | word: Str | scrap_count: Int {
  burst            | "FWOOMP!" | 70
  slip             | "ping!"   | 8
  packed           | "zzzip!"  | 90
}

pub data Flurry { occasion: Occasion, center: Vector, age: F64 = 0.0 }

pub const leaves = ["#3f7d46", "#d9e87f", "#fff8dc"]
const confetti = ["#ff8634", "#ffcc40", "#24a0a8"]

pub fn paint_flurry(brush: Brush, flurry: Flurry, is_motion_reduced: Bool) {
  brush.pen.global_alpha = ((flurry_seconds - flurry.age) * 2.5).clamp(0.0, 1.0)
  if not is_motion_reduced {
    if flurry.occasion == :burst { paint_burst_ring(brush, flurry) }
    paint_scraps(brush, flurry)
  }

  paint_word(brush, flurry)
  brush.pen.global_alpha = 1
}

// The air slows everything, so this rises quickly at first, and levels off at 1.
fn spread(age: F64) -> F64 { 1.0 - (-4.0 * age).exp() }

fn paint_burst_ring(brush: Brush, flurry: Flurry) {
  reach = spread(flurry.age)
  ring = circle(across(flurry.center, up), 0.8 + 1.4 * reach)
  brush.outline(ring, "rgb(255 255 255 / {(0.7 * (1.0 - reach)).to_fixed(2)})", 0.05)
}

// The seed is fixed, so each scrap keeps to its own path from one frame to the next.
fn paint_scraps(brush: Brush, flurry: Flurry) {
  var dice = random.new(3)
  colors = if flurry.occasion == :packed { confetti } else { leaves }
  for i in 0..flurry.occasion.scrap_count {
    throw = on_circle(up * (1.4 * dice.float()), 0.3 + 1.6 * dice.float(), tau * dice.float())
    place = flurry.center + throw * spread(flurry.age) - up * (0.5 * flurry.age * flurry.age)
    half = on_circle(zero, 0.02, 9.0 * flurry.age + F64(i))
    brush.line([place - half, place + half], colors[i % colors.size], 0.02)
  }
}

fn paint_word(brush: Brush, flurry: Flurry) {
  (pen, word) = (brush.pen, flurry.occasion.word)
  pixel = brush.camera.project(flurry.center + up * (0.6 + 0.3 * spread(flurry.age)))
  size = pixel.scale * (0.1 + 0.2 * spread(3.0 * flurry.age))
  pen.font = "italic 900 {size}px system-ui, sans-serif"
  pen.line_width = pixel.scale * 0.05
  pen.stroke_style = "#17394a"

  // The word is kept on the canvas, wherever the tent is.
  margin = 0.55 * pen.measure_text(word).width
  (x, y) = (
    max(margin, min(pixel.x, brush.camera.width - margin)),
    max(pixel.y, 0.25 * brush.camera.height),
  )
  pen.stroke_text(word, x, y)
  pen.fill_style = "#fff6de"
  pen.fill_text(word, x, y)
}
