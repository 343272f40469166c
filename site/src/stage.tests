import test_tabs { BrowserTab, TestColor, css, wait }

import ./player { clock_of, color_of, open_page }
import ./rules/vector { vector }

with test_tabs

test "the wire and its skin are drawn where the hoop lies" {
  tab = open_page()
  wire = color_of(tab, vector(0.06, 0.008, 0.9))
  expect wire.a == 255 and wire.r < 70
  crown = color_of(tab, vector(0.1, 0.62, 0.0))
  expect crown.a > 200 and crown.r > 200 and crown.b > 160
  expect color_of(tab, vector(0.0, 0.0, 1.1)).a == 0
}

test "the clock keeps time at any frame rate" {
  set_time_limit(5m)
  tab = open_page()
  tab.set_frame_rate(each(30, 60, 100, 165))
  wait(100ms)
  tab.press("c")
  wait(2s)
  expect clock_of(tab) == "2.0 s"
}

fn treetops(tab: BrowserTab) -> List<TestColor> {
  List.filled_by(30, i => tab.color_at(css("#backdrop"), 190.0 + 8.0 * F64(i), 200.0))
}

test "a gust bends the trees until it's over, unless motion is reduced" {
  set_time_limit(2m)
  tab = open_page()
  is_reduced = each(false, true)
  tab.set_reduced_motion(is_reduced)
  tab.click("Breezy")
  upright = treetops(tab)
  tab.press("c")
  wait(4s)
  expect (treetops(tab) == upright) == is_reduced
  wait(1200ms)
  expect treetops(tab) == upright
}
