import test_tabs { css, wait }

import ./player { color_of, open_page }
import ./rules/vector { vector }

with test_tabs

test "the wire and its skin are drawn where the hoop lies" {
  tab = open_page()
  wire = color_of(tab, vector(0.06, 0.008, 0.9))
  expect wire.a == 255 and wire.r < 70
  crown = color_of(tab, vector(0.1, 0.62, 0.0))
  expect crown.a > 200 and crown.r > 200 and crown.b > 160
  expect color_of(tab, vector(0.0, 0.0, 1.1)).a == 0
}

test "the clock keeps time at any frame rate" {
  set_time_limit(5m)
  tab = open_page()
  tab.set_frame_rate(each(30, 60, 100, 165))
  wait(100ms)
  tab.press("c")
  wait(2s)
  expect tab.texts(css(".tally dd"))[0] == "2.0 s"
}
