import test_tabs { BrowserTab, css, wait }

import ./coach { it_fits }
import ./player { above_bag, ease_to_bag, fold, hold_and_move, open_page }
import ./rules/vector { vector }
import ./windsock { warning }

with test_tabs

const no_best_time = "The bag was swapped, so this sets no best time."
const no_records: List<Text> = ["No best time", "No best time", "No best time"]

fn clock_of(tab: BrowserTab) -> Text { tab.texts(css(".tally dd"))[0] }

test "coils are kept through a swap and packed in the new bag, but set no best time" {
  set_time_limit(5m)
  tab = open_page()
  expect tab.texts(css(".best")) == no_records
  fold(tab, "360")
  expect clock_of(tab) == "4.7 s"
  tab.click("Original bag")
  wait(500ms)
  expect tab.count(css(".clamp-chip")) == 2 and clock_of(tab) == "5.2 s"
  expect tab.texts(css(".clamp-chip [aria-pressed=true]")) == ["blue"]
  expect tab.texts(css(".reading")) == ["70 / 75 cm", "18 / 25 cm"] and tab.is_visible(it_fits)

  ease_to_bag(tab)
  expect tab.texts(css(".victory b")) == ["Original bag · Calm"] and tab.is_visible(no_best_time)
  expect tab.texts(css(".best")) == no_records
  expect tab.texts(css(".made b")).has("Stacked coils")

  tab.click("Hamper")
  fold(tab, "360")
  ease_to_bag(tab)
  expect tab.texts(css(".best")) == ["Best {clock_of(tab)}", "No best time", "No best time"]
}

test "the gauges and the coach go by whichever bag is chosen" {
  set_time_limit(5m)
  tab = open_page()
  tab.click("Original bag")
  fold(tab, "360", gap: 0.8)
  expect tab.has_text(css(".coach"), "Nearly!")
  tab.click("Holdall")
  expect tab.texts(css(".reading")) == ["84 / 95 cm", "18 / 45 cm"] and tab.is_visible(it_fits)
  tab.click("Original bag")
  expect tab.has_text(css(".coach"), "Nearly!")
}

test "a fold that fitted the old bag is refused by the new one, until it's swapped back" {
  set_time_limit(5m)
  tab = open_page()
  fold(tab, "360", gap: 1.2)
  expect tab.texts(css(".fits .reading")) == ["123 / 130 cm", "61 / 75 cm"]
  tab.click("Original bag")

  // This goes at 0.5 m/s.
  hold_and_move(tab, vector(-0.3, 0.6, 0.0), above_bag, 46)
  tab.pointer_up()
  wait(2s)
  expect tab.is_visible("The bag won't take it. It's too wide.") and not tab.is_visible("Zipped!")

  tab.click("Hamper")
  wait(2s)
  expect tab.texts(css(".victory b")) == ["Hamper · Calm"] and tab.texts(css(".best")) == no_records
}

test "swaps during a warning and a gust leave the timetable and the clamps alone" {
  set_time_limit(5m)
  tab = open_page()
  tab.click("Gale")
  for _ in 0..2 { tab.press("c") }
  var now = 0ms
  for (time, button, words) in [
    (2000ms, "Holdall", "Gust in 1.0 s from the left"),
    (2900ms, "", "Gust in 0.1 s from the left"),
    (3100ms, "", "Gust! 1.9 s from the left"),
    (4000ms, "Original bag", "Gust! 1.0 s from the left"),
    (4900ms, "", "Gust! 0.1 s from the left"),
    (5100ms, "", ""),
    (8900ms, "", "Gust in 0.1 s from the back right"),
    (9100ms, "", "Gust! 1.9 s from the back right"),
    (10900ms, "", "Gust! 0.1 s from the back right"),
    (11100ms, "", ""),
  ] {
    wait(time - now)
    now = time
    if button != "" { tab.click(button) }
    expect warning(tab) == words[..] and tab.count(css(".clamp-chip")) == 2
  }

  expect tab.attribute("Original bag", "aria-pressed") == "true"
}

test "the lesson goes on to a new bag and earns nothing, and its unzipped tent leaps on" {
  set_time_limit(5m)
  tab = open_page()
  tab.click("Show me")
  wait(5s)
  tab.click("Original bag")
  wait(14s)
  expect tab.texts(css(".victory b")) == ["Original bag · Calm"] and tab.is_visible("Your turn")
  expect tab.texts(css(".best")) == no_records and tab.count(css(".made")) == 0
  expect not tab.is_visible(no_best_time)

  for button in ["Unzip it", "Holdall"] { tab.click(button) }
  expect tab.is_visible("Stand back!") and tab.is_disabled("Add a clamp")
  expect tab.attribute("Holdall", "aria-pressed") == "true"
}

test "a bag that's chosen before the first clamp gets its time, and a later one starts afresh" {
  set_time_limit(5m)
  tab = open_page()
  tab.click("Holdall")
  fold(tab, "360")
  ease_to_bag(tab)
  records = ["No best time", "Best {clock_of(tab)}", "No best time"]
  expect tab.texts(css(".best")) == records and not tab.is_visible(no_best_time)

  tab.click("Hamper")
  wait(500ms)
  expect tab.texts(css(".reading")) == ["183 / 130 cm", "3 / 75 cm"]
  expect tab.count(css(".clamp-chip")) == 0 and clock_of(tab) == "0.0 s"
  expect tab.texts(css(".best")) == records
}

test "the help explains swapping, and what it costs" {
  tab = open_page()
  tab.click("How to play")
  expect tab.is_visible("Swapping the bag") and tab.has_text(css(".help"), "sets no best time")
}
