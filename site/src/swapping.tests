import test_tabs { css, wait }

import ./player {
  above_bag, best_times, clock_of, coach_says, colors_on, colors_selected, ease_to_bag, fold,
  gauges, green_gauges, hold_and_move, it_fits, no_best_times, open_page, shapes_made,
  victory_title, windsock_words,
}
import ./rules/vector { vector }

with test_tabs

const swap_notice = "The bag was swapped, so this sets no best time."

test "coils are kept through a swap and packed in the new bag, but set no best time" {
  set_time_limit(5m)
  tab = open_page()
  expect best_times(tab) == no_best_times
  fold(tab, "360")
  expect clock_of(tab) == "4.7 s"
  tab.click("Original bag")
  wait(500ms)
  expect colors_on(tab).size == 2 and clock_of(tab) == "5.2 s"
  expect colors_selected(tab) == ["blue"]
  expect gauges(tab) == ["70 / 75 cm", "18 / 25 cm"] and tab.is_visible(it_fits)

  ease_to_bag(tab)
  expect victory_title(tab) == "Original bag · Calm" and tab.is_visible(swap_notice)
  expect best_times(tab) == no_best_times
  expect shapes_made(tab).has("Stacked coils")

  tab.click("Hamper")
  fold(tab, "360")
  ease_to_bag(tab)
  expect best_times(tab) == ["Best {clock_of(tab)}", "No best time", "No best time"]
}

test "the gauges and the coach go by whichever bag is chosen" {
  set_time_limit(5m)
  tab = open_page()
  tab.click("Original bag")
  fold(tab, "360", gap: 0.8)
  expect coach_says(tab, "Nearly!")
  tab.click("Holdall")
  expect gauges(tab) == ["84 / 95 cm", "18 / 45 cm"] and tab.is_visible(it_fits)
  tab.click("Original bag")
  expect coach_says(tab, "Nearly!")
}

test "a fold that fitted the old bag is refused by the new one, until it's swapped back" {
  set_time_limit(5m)
  tab = open_page()
  fold(tab, "360", gap: 1.2)
  expect green_gauges(tab) == ["123 / 130 cm", "61 / 75 cm"]
  tab.click("Original bag")

  // This goes at 0.5 m/s.
  hold_and_move(tab, vector(-0.3, 0.6, 0.0), above_bag, 46)
  tab.pointer_up()
  wait(2s)
  expect tab.is_visible("The bag won't take it. It's too wide.") and not tab.is_visible("Zipped!")

  tab.click("Hamper")
  wait(2s)
  expect victory_title(tab) == "Hamper · Calm" and best_times(tab) == no_best_times
}

test "swaps during a warning and a gust leave the timetable and the clamps alone" {
  set_time_limit(5m)
  tab = open_page()
  tab.click("Gale")
  for _ in 0..2 { tab.press("c") }
  var now = 0ms
  for (time, button, words) in [
    (2000ms, "Holdall", "Gust in 1.0 s from the left"),
    (2900ms, "", "Gust in 0.1 s from the left"),
    (3100ms, "", "Gust! 1.9 s from the left"),
    (4000ms, "Original bag", "Gust! 1.0 s from the left"),
    (4900ms, "", "Gust! 0.1 s from the left"),
    (5100ms, "", ""),
    (8900ms, "", "Gust in 0.1 s from the back right"),
    (9100ms, "", "Gust! 1.9 s from the back right"),
    (10900ms, "", "Gust! 0.1 s from the back right"),
    (11100ms, "", ""),
  ] {
    wait(time - now)
    now = time
    if button != "" { tab.click(button) }
    expect windsock_words(tab) == words[..] and colors_on(tab).size == 2
  }

  expect tab.attribute("Original bag", "aria-pressed") == "true"
}

test "the lesson goes on to a new bag and earns nothing, and its unzipped tent leaps on" {
  set_time_limit(5m)
  tab = open_page()
  tab.click("Show me")
  wait(5s)
  tab.click("Original bag")
  wait(14s)
  expect victory_title(tab) == "Original bag · Calm" and tab.is_visible("Your turn")
  expect best_times(tab) == no_best_times and shapes_made(tab) == []
  expect not tab.is_visible(swap_notice)

  for button in ["Unzip it", "Holdall"] { tab.click(button) }
  expect tab.is_visible("Stand back!") and tab.is_disabled("Add a clamp")
  expect tab.attribute("Holdall", "aria-pressed") == "true"
}

test "a bag that's chosen before the first clamp gets its time, and a later one starts afresh" {
  set_time_limit(5m)
  tab = open_page()
  tab.click("Holdall")
  fold(tab, "360")
  ease_to_bag(tab)
  records = ["No best time", "Best {clock_of(tab)}", "No best time"]
  expect best_times(tab) == records and not tab.is_visible(swap_notice)

  tab.click("Hamper")
  wait(500ms)
  expect gauges(tab) == ["183 / 130 cm", "3 / 75 cm"]
  expect colors_on(tab) == [] and clock_of(tab) == "0.0 s"
  expect best_times(tab) == records
}

test "the help explains swapping, and what it costs" {
  tab = open_page()
  tab.click("How to play")
  expect tab.is_visible("Swapping the bag") and tab.has_text(css(".help"), "sets no best time")
}
