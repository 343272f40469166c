// Helpers for the page tests, which point at things by their places in the world.
import test_tabs { BrowserTab, TestColor, css, open_tab, wait }

import ./picture/camera { Camera, Orbit, Pixel }
import ./rules/vector { Vector }

pub fn open_page() -> BrowserTab {
  tab = open_tab("/")
  tab.resize(1100, 760)
  tab.set_frame_rate(20)
  wait(200ms)
  tab
}

pub fn pixel_of(tab: BrowserTab, point: Vector) -> Pixel {
  box = tab.bounding_box(css("#scene"))
  Camera(Orbit {}, box.width, box.height).project(point)
}

pub fn color_of(tab: BrowserTab, point: Vector) -> TestColor {
  pixel = pixel_of(tab, point)
  tab.color_at(css("#scene"), pixel.x, pixel.y)
}
