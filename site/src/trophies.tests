import test_tabs { css, wait }

import ./player {
  best_times, clock_of, coach_lines, ease_to_bag, fold, no_best_times, open_page,
  pack_between_gusts, shapes_made, size_of,
}

with test_tabs

test "a packing time and a shape are still there after a reload" {
  set_time_limit(5m)
  tab = open_page()
  expect tab.is_visible("Now: Open hoop") and shapes_made(tab) == []
  tab.click("Holdall")
  fold(tab, "360")
  expect tab.is_visible("Now: Stacked coils")
  ease_to_bag(tab)
  time = clock_of(tab)
  tab.reload()
  expect best_times(tab) == ["No best time", "Best {time}", "No best time"]
  expect shapes_made(tab).has("Stacked coils")
}

test "a saddle and a figure eight are named and kept, and the coils are still to be made" {
  set_time_limit(5m)
  tab = open_page()
  fold(tab, "90", gap: 0.9)
  expect size_of(tab) == (215, 56) and tab.is_visible("Now: Saddle")
  tab.click("Start over")
  fold(tab, "240", gap: 1.2)
  expect size_of(tab) == (124, 77) and tab.is_visible("Now: Figure eight")
  tab.reload()
  expect shapes_made(tab) == ["Saddle", "Figure eight"]
  expect tab.texts(css(".shapes small")) == ["Made", "Made", "Not yet"]
}

test "the lesson packs the tent, and earns nothing" {
  set_time_limit(5m)
  tab = open_page()
  tab.click("Show me")
  wait(19s)
  expect tab.is_visible("Zipped!") and shapes_made(tab) == []
  expect best_times(tab) == no_best_times
  tab.click("Your turn")
  expect tab.attribute("Hamper", "aria-pressed") == "true" and tab.is_visible("Now: Open hoop")
}

test "the lesson packs the tent in a gale too, and changes no record" {
  set_time_limit(5m)
  tab = open_page()
  records = `{"best_seconds":{"original":99.0,"gale original":99.0},"shapes":[]}`
  tab.store(:local, "scorecard", records)
  for button in ["Original bag", "Gale", "Show me"] { tab.click(button) }
  wait(10s)
  expect coach_lines(tab) == ["A gust! Stand still until it has blown over."]
  wait(21s)
  expect tab.is_visible("Zipped!") and tab.is_visible("Your turn")
  expect tab.is_visible("Best 99.0 s") and tab.stored(:local, "scorecard") == records
}

test "catching the lesson's tent as it's unzipped earns nothing" {
  set_time_limit(5m)
  tab = open_page()
  tab.click("Show me")
  wait(19s)
  tab.click("Unzip it")
  wait(50ms)
  for _ in 0..2 { tab.press("c") }
  wait(2s)
  expect best_times(tab) == no_best_times
  expect shapes_made(tab) == []
}

test "times from before there was weather are the calm's, and each weather keeps its own" {
  set_time_limit(5m)
  tab = open_page()
  tab.store(:local, "scorecard", `{"best_seconds":{"hamper":12.3},"shapes":["saddle"]}`)
  tab.reload()
  expect best_times(tab) == ["Best 12.3 s", "No best time", "No best time"]
  expect shapes_made(tab) == ["Saddle"]
  for weather in ["Gale", "Breezy"] {
    tab.click(weather)
    expect best_times(tab) == no_best_times
  }

  pack_between_gusts(tab)
  time = clock_of(tab)

  // The weather that's chosen while the tent lies packed mustn't get its time.
  tab.click("Gale")
  tab.reload()
  expect tab.attribute("Calm", "aria-pressed") == "true"
  expect shapes_made(tab).has("Saddle")
  for (weather, best) in [
    ("Calm", "Best 12.3 s"),
    ("Breezy", "Best {time}"),
    ("Gale", "No best time"),
  ] {
    tab.click(weather)
    expect best_times(tab) == [best[..], "No best time", "No best time"]
  }
}
