import test_tabs { css, wait }

import ./player { clamp_both_sides, open_page }

with test_tabs

test "on a phone, the tent and the sliders are in view together" {
  tab = open_page()
  tab.resize(390, 760)
  wait(200ms)
  clamp_both_sides(tab)
  slider = tab.bounding_box(css("input[aria-label=Height]"))
  expect slider.y + slider.height < 760.0 and not slider.overlaps(tab.bounding_box(css("#scene")))
  expect not tab.overflows_horizontally(css("html"))
    and not tab.overflows_horizontally(css("aside"))
  expect not tab.bounding_box(css("h1")).overlaps(tab.bounding_box(css(".gauges")))
}

test "the page stands up to random presses" {
  set_time_limit(5m)
  open_page().run_random_steps(30)
}
