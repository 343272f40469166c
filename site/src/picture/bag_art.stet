// Paints the bag at its true size, and works out the tent's flight into it.
import browser
import math { pi, tau }

import ../rules/bag { Bag, position }
import ../rules/fitting { Fitting }
import ../rules/hoop { Hoop }
import ../rules/measure { fitting_of }
import ../rules/vector { Vector, across, between, turned, up }
import ./brush { Brush, Dye, circle, dye, on_circle, shadow_of }

const stave_count = 48
const trim = "#fff6de"

// The tent flies to the bag's mouth, drops in, and is zipped up. These are in seconds.
const flight_end = 0.6
pub const drop_end = 1.0
pub const packing_end = 1.6

table cloth_of(bag: Bag) -> Dye {
  :hamper   => dye(226.0, 184.0, 124.0)
  :holdall  => dye(196.0, 72.0, 88.0)
  :original => dye(36.0, 160.0, 168.0)
}

// The shadow and the inside, which a tent in the bag is drawn over.
pub fn paint_bag_back(brush: Brush, bag: Bag) {
  brush.pen.begin_path()
  for level in 0..=8 {
    brush.trace(circle(shadow_of(between(position, mouth_of(bag), F64(level) / 8.0)), bag.radius()))
  }

  brush.pen.fill_style = "#1d4a3848"
  brush.pen.fill()
  brush.fill(circle(position, bag.radius()), (cloth_of(bag) * 0.35).css())
  paint_staves(brush, bag, is_near: false)
  brush.outline(circle(mouth_of(bag), bag.radius()), trim, 0.022)
}

// The seconds are since the bag took the tent, and are 0 until then.
pub fn paint_bag_front(brush: Brush, bag: Bag, seconds: F64) {
  paint_staves(brush, bag, is_near: true)
  paint_lid(brush, bag, progress(seconds, drop_end, packing_end))
  paint_label(brush, bag)
}

fn paint_label(brush: Brush, bag: Bag) {
  toward_eye = across(brush.camera.eye - position, up).normalize_or_zero()
  label = brush.camera.project(position + toward_eye * bag.radius() + up * (bag.height() / 2.0))
  brush.pen.font = "700 {max(8.0, label.scale * bag.radius() * 0.19)}px sans-serif"
  brush.pen.fill_style = if bag == :hamper { "#5a3a1c" } else { trim }
  brush.pen.fill_text("{bag.width} × {bag.thickness} cm", label.x, label.y)
}

fn mouth_of(bag: Bag) -> Vector { position + up * bag.height() }

fn paint_staves(brush: Brush, bag: Bag, is_near: Bool) {
  rise = up * bag.height()
  for stave in 0..stave_count {
    // Each one overlaps the next a little, so that no grass shows between them.
    left = on_circle(position, bag.radius(), tau * F64(stave) / F64(stave_count))
    right = on_circle(position, bag.radius(), tau * (F64(stave) + 1.1) / F64(stave_count))
    if (brush.camera.project(right).x < brush.camera.project(left).x) != is_near { continue }

    outward = (left - position).normalize_or_zero()
    cloth = cloth_of(bag) * if stave % 2 == 0 { 1.0 } else { 0.96 }
    color = if is_near { cloth.lit(outward) } else { cloth.lit(-outward) * 0.62 }
    brush.fill([left, right, right + rise, left + rise], color.css())
    for level in [0.12, 0.84] {
      brush.line(
        [left + rise * level, right + rise * level],
        (color * 0.78).css(),
        0.03 * bag.height(),
      )
    }

    if is_near { brush.line([left + rise, right + rise], trim, 0.022) }
  }
}

// The lid sweeps round as the zip closes.
fn paint_lid(brush: Brush, bag: Bag, closed: F64) {
  if closed == 0.0 { return }
  zip = List.filled_by(
    49,
    i => on_circle(mouth_of(bag), bag.radius(), closed * tau * F64(i) / 48.0),
  )
  brush.fill(zip + [mouth_of(bag)], cloth_of(bag).lit(up).css())
  brush.line(zip, "#17394a", 0.026)
}

// Lays the tent flat and lowers it into the bag, without changing its shape.
pub fn stowed(web: [Vector], hoop: Hoop, bag: Bag, seconds: F64) -> List<Vector> {
  Fitting { center, axis } = fitting_of(hoop)
  topside = if axis.y < 0.0 { -axis } else { axis }
  hinge = topside.cross(up).normalize() else up
  flown = progress(seconds, 0.0, flight_end)
  tilt = min(topside.y, 1.0).acos() * flown

  inside = position + up * (bag.height() / 2.0)
  above =
    between(center, inside + up * (bag.height() + 0.2), flown) + up * (0.4 * (pi * flown).sin())
  place = between(above, inside, progress(seconds, flight_end, drop_end))
  web.map(point => place + turned(point - center, hinge, tilt))
}

// Eases from 0 to 1 between two times.
fn progress(seconds: F64, start: F64, end: F64) -> F64 {
  share = ((seconds - start) / (end - start)).clamp(0.0, 1.0)
  share * share * (3.0 - 2.0 * share)
}
