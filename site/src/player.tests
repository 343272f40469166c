// Helpers for the page tests, which point at things by their places in the world.
import test_tabs { BrowserTab, TestColor, css, open_tab, wait }

import ./picture/camera { Camera, Orbit, Pixel }
import ./rules/vector { Vector, between, vector }

pub fn open_page() -> BrowserTab {
  tab = open_tab("/")
  tab.resize(1100, 760)
  tab.set_frame_rate(20)
  wait(200ms)
  tab
}

pub fn pixel_of(tab: BrowserTab, point: Vector) -> Pixel {
  box = tab.bounding_box(css("#scene"))
  Camera(Orbit {}, box.width, box.height).project(point)
}

pub fn color_of(tab: BrowserTab, point: Vector) -> TestColor {
  pixel = pixel_of(tab, point)
  tab.color_at(css("#scene"), pixel.x, pixel.y)
}

pub fn point_at(tab: BrowserTab, point: Vector) {
  pixel = pixel_of(tab, point)
  tab.point_at(css("#scene"), pixel.x, pixel.y)
}

pub fn click_at(tab: BrowserTab, point: Vector) {
  point_at(tab, point)
  tab.pointer_down()
  tab.pointer_up()
}

// Each step takes a tenth of a second. The button is left down.
pub fn hold_and_move(tab: BrowserTab, from: Vector, to: Vector, steps: Int) {
  point_at(tab, from)
  tab.pointer_down()
  for step in 1..=steps {
    point_at(tab, between(from, to, F64(step) / F64(steps)))
    wait(100ms)
  }
}

pub const red_place = vector(-0.9, 0.6, 0.0)
pub const blue_place = vector(0.9, 0.6, 0.0)

pub fn clamp_both_sides(tab: BrowserTab) {
  click_at(tab, vector(-0.9, 0.0, 0.0))
  click_at(tab, vector(0.9, 0.0, 0.0))
  wait(700ms)
}

pub fn shows_red_clamp(tab: BrowserTab, point: Vector) -> Bool {
  color_of(tab, point) == TestColor { r: 224, g: 50, b: 47, a: 255 }
}

pub fn shows_blue_clamp(tab: BrowserTab, point: Vector) -> Bool {
  color_of(tab, point) == TestColor { r: 36, g: 104, b: 224, a: 255 }
}
