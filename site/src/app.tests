import test_tabs { css, wait }

import ./player { Screen, clamp_both_sides, open_page, phone, turn_to }

with test_tabs

test "on a phone, the tent and the sliders are in view together" {
  tab = open_page()
  turn_to(tab, Screen { ..phone, height: 760 })
  clamp_both_sides(tab)
  slider = tab.bounding_box(css("input[aria-label=Height]"))
  expect slider.y + slider.height < 760.0 and not slider.overlaps(tab.bounding_box(css("#scene")))
  expect not tab.overflows_horizontally(css("html"))
    and not tab.overflows_horizontally(css("aside"))
  expect not tab.bounding_box(css("h1")).overlaps(tab.bounding_box(css(".gauges")))
}

test "on a small screen, the help opens at its top" {
  set_time_limit(2m)
  tab = open_page()
  turn_to(tab, each(Screen { width: 390, height: 720 }, Screen { width: 720, height: 390 }))
  tab.click("How to play")
  wait(500ms)
  expect tab.bounding_boxes(css(".help h3"))[0].y > 0.0
}

test "the page stands up to random presses" {
  set_time_limit(5m)
  open_page().run_random_steps(30)
}
