import test_tabs { wait }

import ./player {
  bag_and_weather, coach_says, colors_on, open_page, pack_between_gusts, victory_buttons,
  victory_title,
}

with test_tabs

test "the victory card names the weather, and after the smallest bag offers the next one up" {
  set_time_limit(5m)
  tab = open_page()
  (weather, buttons) = each(("Breezy", "Try Gale, Unzip it"), ("Gale", "Unzip it"))
  for button in ["Original bag", weather] { tab.click(button) }
  pack_between_gusts(tab)
  expect victory_title(tab) == "Original bag · {weather}"
  expect victory_buttons(tab).join(", ") == buttons
  tab.click(if weather == "Breezy" { "Try Gale" } else { "Unzip it" })
  expect bag_and_weather(tab) == ["Original bag", "Gale"] and not tab.is_visible("Zipped!")
}

test "after the lesson, the card offers a turn first, and the next weather has no lesson" {
  set_time_limit(5m)
  tab = open_page()
  for button in ["Original bag", "Show me"] { tab.click(button) }
  wait(19s)
  expect victory_buttons(tab) == ["Your turn", "Try Breezy", "Unzip it"]
  tab.click("Try Breezy")
  wait(1s)
  expect bag_and_weather(tab) == ["Original bag", "Breezy"]
  expect colors_on(tab) == [] and coach_says(tab, "Tap the wire")
}
