import test_tabs { BrowserTab, css, wait }

import ./player { color_of, ease_to_bag, fold, open_page, pack_between_gusts }
import ./rules/vector { vector }

with test_tabs

test "the open tent is measured against the chosen bag, which is drawn at its size" {
  tab = open_page()

  // The hoop is 180 cm across, and the wire adds 3.
  expect tab.texts(css(".reading")) == ["183 / 130 cm", "3 / 75 cm"]
  expect tab.texts(css(".fits .reading")) == ["3 / 75 cm"]
  expect color_of(tab, vector(2.1, 0.0, 0.4)).a == 255
  tab.click("Holdall")
  wait(100ms)
  expect tab.texts(css(".reading")) == ["183 / 95 cm", "3 / 45 cm"]
  expect color_of(tab, vector(2.1, 0.0, 0.4)).a == 0
  expect color_of(tab, vector(2.1, 0.0, 0.22)).a == 255
}

test "three coils are eased into the smallest bag, and burst out when it's unzipped" {
  set_time_limit(5m)
  tab = open_page()
  tab.click("Original bag")
  fold(tab, "360")
  expect tab.count(css(".fits")) == 2 and not tab.is_visible("Zipped!")
  ease_to_bag(tab)
  expect tab.is_visible("Zipped!") and not tab.is_visible("Try a smaller bag")
  expect tab.is_disabled("Add a clamp")

  [width, thickness] = tab.texts(css(".reading b")) else panic("there are two gauges")
  expect tab.has_text(css(".victory"), "{width} cm wide and {thickness} cm thick, in 6.")
  expect tab.texts(css(".victory b")) == ["Original bag · Calm"] and tab.is_visible("Try Breezy")
  tab.click("Unzip it")
  expect tab.is_visible("Stand back!") and tab.is_disabled("Add a clamp")
  wait(4s)
  expect not tab.is_visible("Stand back!") and tab.is_enabled("Add a clamp")
  expect not tab.is_visible("Zipped!") and tab.count(css(".clamp-chip")) == 0
  expect 180 <= (tab.texts(css(".reading b"))[0].to_int() else 0) <= 195
}

test "a figure eight is refused by the holdall, but will do for the hamper" {
  set_time_limit(5m)
  tab = open_page()
  for title in ["Holdall", "Hamper"] {
    for button in ["Start over", title] { tab.click(button) }
    fold(tab, "300")
    ease_to_bag(tab)
    expect tab.is_visible("Zipped!") == (title == "Hamper")
    expect tab.is_visible("The bag won't take it. It's too thick.") == (title == "Holdall")
  }

  expect not tab.is_visible("Try Breezy")
  tab.click("Try a smaller bag")
  wait(100ms)
  expect tab.texts(css(".reading")) == ["183 / 95 cm", "3 / 45 cm"]
}

test "a gauge's bar and its mark are measured out to the same scale" {
  tab = open_page()
  bar = tab.bounding_boxes(css(".gauge .bar"))[0]
  centimeter = bar.width / 250.0
  expect (tab.bounding_boxes(css(".gauge .bar div"))[0].width / centimeter).is_near(183.0, 2.5)
  expect ((tab.bounding_boxes(css(".gauge .bar i"))[0].x - bar.x) / centimeter).is_near(130.0, 2.5)
}

fn chosen(tab: BrowserTab) -> List<Text> {
  tab.texts(css(":is(.bags, .weathers) [aria-pressed=true] b"))
}

test "another weather starts a new bout, and nothing else changes the weather" {
  set_time_limit(2m)
  tab = open_page()
  expect chosen(tab) == ["Hamper", "Calm"]
  tab.click("Holdall")
  tab.press("c")
  tab.click("Calm")
  wait(500ms)
  expect tab.count(css(".clamp-chip")) == 1
  tab.click("Gale")
  expect tab.count(css(".clamp-chip")) == 0 and tab.texts(css(".tally dd"))[0] == "0.0 s"
  expect chosen(tab) == ["Holdall", "Gale"]
  for button in ["Original bag", "Start over", "Show me"] {
    tab.click(button)
    expect chosen(tab) == ["Original bag", "Gale"]
  }
}

test "the victory card names the weather, and after the smallest bag offers the next one up" {
  set_time_limit(5m)
  tab = open_page()
  (weather, buttons) = each(("Breezy", "Try Gale, Unzip it"), ("Gale", "Unzip it"))
  for button in ["Original bag", weather] { tab.click(button) }
  pack_between_gusts(tab)
  expect tab.texts(css(".victory b")) == ["Original bag · {weather}"]
  expect tab.texts(css(".victory button")).join(", ") == buttons
  tab.click(if weather == "Breezy" { "Try Gale" } else { "Unzip it" })
  expect chosen(tab) == ["Original bag", "Gale"] and not tab.is_visible("Zipped!")
}
