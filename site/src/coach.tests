import test_tabs { css, wait }

import ./player { open_page }

with test_tabs

test "any move takes over from the lesson, and so does starting over" {
  set_time_limit(2m)
  tab = open_page()
  for _ in 0..2 { tab.click("Show me") }
  wait(2s)
  expect tab.is_visible("…and then the other.") and tab.count(css(".clamp-chip")) == 2
  tab.type("Roll", "10")
  wait(2s)
  expect tab.is_visible("Drag one clamp slowly toward the other.")

  tab.click("Show me")
  tab.click("Start over")
  wait(500ms)
  expect tab.count(css(".clamp-chip")) == 0
}
