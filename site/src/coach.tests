import test_tabs { css, wait }

import ./player { bundle_place, fold, hold_and_move, open_page }
import ./rules/vector { vector }

with test_tabs

test "any move takes over from the lesson, and so does starting over" {
  set_time_limit(2m)
  tab = open_page()
  for _ in 0..2 { tab.click("Show me") }
  wait(2s)
  expect tab.is_visible("…and then the other.") and tab.count(css(".clamp-chip")) == 2
  tab.type("Roll", "10")
  wait(2s)
  expect tab.is_visible("Drag one clamp slowly toward the other.")

  tab.click("Show me")
  tab.click("Start over")
  wait(500ms)
  expect tab.count(css(".clamp-chip")) == 0
}

test "coils that are carried through a gust burst, after a warning, and the coach says why" {
  set_time_limit(5m)
  tab = open_page()
  tab.click("Breezy")
  fold(tab, "360")
  wait(3500ms)
  expect tab.texts(css(".coach p"))
    == ["A gust is coming!", "It fits! Take it by the middle, and ease it over to the bag. Slowly…"]

  // The clock reads 8.2 s. This goes at 1 m/s, toward the near shore and then back.
  shore = bundle_place + vector(0.0, 0.0, 1.4)
  hold_and_move(tab, bundle_place, shore, 14)
  expect tab.texts(css(".coach p")) == ["A gust is blowing! Stand still."]
  expect 0 < (tab.attribute(css(".grip"), "aria-valuenow")?.to_int() else 0) < 90
  tab.pointer_up()
  hold_and_move(tab, shore, bundle_place, 14)
  wait(1s)
  expect tab.texts(css(".bursts dd")) == ["1"]
  expect tab.texts(css(".coach p"))
    == ["It burst while a gust was blowing. Clamp it again at the white ring."]
}
