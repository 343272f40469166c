import test_tabs { css, wait }

import ./player {
  bag_and_weather, best_times, clock_of, color_of, colors_on, ease_to_bag, fold, gauges,
  green_gauges, open_page, size_of, victory_title,
}
import ./rules/vector { vector }

with test_tabs

test "the open tent is measured against the chosen bag, which is drawn at its size" {
  tab = open_page()

  // The hoop is 180 cm across, and the wire adds 3.
  expect gauges(tab) == ["183 / 130 cm", "3 / 75 cm"]
  expect green_gauges(tab) == ["3 / 75 cm"]
  expect color_of(tab, vector(2.1, 0.0, 0.4)).a == 255
  tab.click("Holdall")
  wait(100ms)
  expect gauges(tab) == ["183 / 95 cm", "3 / 45 cm"]
  expect color_of(tab, vector(2.1, 0.0, 0.4)).a == 0
  expect color_of(tab, vector(2.1, 0.0, 0.22)).a == 255
}

test "three coils are eased into the smallest bag, and burst out when it's unzipped" {
  set_time_limit(5m)
  tab = open_page()
  tab.click("Original bag")
  fold(tab, "360")
  expect green_gauges(tab).size == 2 and not tab.is_visible("Zipped!")
  ease_to_bag(tab)
  expect tab.is_visible("Zipped!") and not tab.is_visible("Try a smaller bag")
  expect tab.is_disabled("Add a clamp")

  (width, thickness) = size_of(tab)
  expect tab.has_text(css(".victory"), "{width} cm wide and {thickness} cm thick, in 6.")
  expect victory_title(tab) == "Original bag · Calm" and tab.is_visible("Try Breezy")
  tab.click("Unzip it")
  expect tab.is_visible("Stand back!") and tab.is_disabled("Add a clamp")
  wait(4s)
  expect not tab.is_visible("Stand back!") and tab.is_enabled("Add a clamp")
  expect not tab.is_visible("Zipped!") and colors_on(tab) == []
  expect 180 <= size_of(tab).0 <= 195
}

test "a figure eight is refused by the holdall, but will do for the hamper" {
  set_time_limit(5m)
  tab = open_page()
  for title in ["Holdall", "Hamper"] {
    for button in ["Start over", title] { tab.click(button) }
    fold(tab, "300")
    ease_to_bag(tab)
    expect tab.is_visible("Zipped!") == (title == "Hamper")
    expect tab.is_visible("The bag won't take it. It's too thick.") == (title == "Holdall")
  }

  expect not tab.is_visible("Try Breezy")
  tab.click("Try a smaller bag")
  wait(100ms)
  expect gauges(tab) == ["183 / 95 cm", "3 / 45 cm"]
}

test "a gauge's bar and its mark are measured out to the same scale" {
  tab = open_page()
  bar = tab.bounding_boxes(css(".gauge .bar"))[0]
  centimeter = bar.width / 250.0
  expect (tab.bounding_boxes(css(".gauge .bar div"))[0].width / centimeter).is_near(183.0, 2.5)
  expect ((tab.bounding_boxes(css(".gauge .bar i"))[0].x - bar.x) / centimeter).is_near(130.0, 2.5)
}

test "another weather starts a new bout, and nothing else changes the weather" {
  set_time_limit(2m)
  tab = open_page()
  expect bag_and_weather(tab) == ["Hamper", "Calm"]
  tab.click("Holdall")
  tab.press("c")
  tab.click("Calm")
  wait(500ms)
  expect colors_on(tab).size == 1
  tab.click("Gale")
  expect colors_on(tab) == [] and clock_of(tab) == "0.0 s"
  expect bag_and_weather(tab) == ["Holdall", "Gale"]
  for button in ["Original bag", "Start over", "Show me"] {
    tab.click(button)
    expect bag_and_weather(tab) == ["Original bag", "Gale"]
  }
}

test "once the tent is packed, choosing the same weather starts a new bout, and keeps the time" {
  set_time_limit(5m)
  tab = open_page()
  tab.click("Original bag")
  fold(tab, "360")
  ease_to_bag(tab)
  records = ["No best time", "No best time", "Best {clock_of(tab)}"]
  tab.click("Calm")
  wait(500ms)
  expect bag_and_weather(tab) == ["Original bag", "Calm"] and best_times(tab) == records
  expect size_of(tab) == (183, 3) and clock_of(tab) == "0.0 s"
}
