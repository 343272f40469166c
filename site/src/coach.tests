import test_tabs { BrowserTab, becomes_true, css, wait }

import ./player {
  bundle_place, bursts_of, clamp_both_sides, clock_of, coach_lines, coach_says, coil_between_gusts,
  colors_on, fold, green_gauges, grip_of, hold_and_move, it_fits, open_page, size_of,
}
import ./rules/vector { vector }

with test_tabs

const keep_twisting = "Twist a clamp, with the slider or the wheel. A full turn makes coils."
const too_low = "It's too low to coil. Raise the tent to 60 cm before you twist."
const keep_still = "It fits, but keep still until the gust has passed."

test "any move takes over from the lesson, and so does starting over" {
  set_time_limit(2m)
  tab = open_page()
  for _ in 0..2 { tab.click("Show me") }
  wait(2s)
  expect tab.is_visible("…and then the other.") and colors_on(tab).size == 2
  tab.type("Roll", "10")
  wait(2s)
  expect tab.is_visible("Drag one clamp slowly toward the other.")

  tab.click("Show me")
  tab.click("Start over")
  wait(500ms)
  expect colors_on(tab) == []
}

test "coils that are carried through a gust burst, after a warning, and the coach says why" {
  set_time_limit(5m)
  tab = open_page()
  tab.click("Breezy")
  fold(tab, "360")
  wait(3500ms)
  expect coach_lines(tab) == ["A gust is coming!", keep_still]

  // The clock reads 8.2 s. This goes at 1 m/s, toward the near shore and then back.
  shore = bundle_place + vector(0.0, 0.0, 1.4)
  hold_and_move(tab, bundle_place, shore, 14)
  expect coach_lines(tab) == ["A gust is blowing! Stand still."]
  expect 0 < grip_of(tab) < 90
  tab.pointer_up()
  hold_and_move(tab, shore, bundle_place, 14)
  wait(1s)
  expect bursts_of(tab) == 1
  expect coach_lines(tab)
    == ["It burst while a gust was blowing. Clamp it again at the white ring."]
}

test "in a gale at 25 cm, coils in two clamps wait out a gust, and those in four are sent on" {
  set_time_limit(5m)
  tab = open_page()
  clamp_count = each(2, 4)
  for button in ["Original bag", "Gale"] { tab.click(button) }
  coil_between_gusts(tab)
  for _ in 2..clamp_count { tab.click("Add a clamp") }
  tab.type("Tent height", "25")
  wait(1300ms)
  expect clock_of(tab) == "8.5 s"
  expect grip_of(tab) == 100

  // At 9.5 s, the gust has flapped coils in two clamps to more than 25 cm thick.
  blown = "The gust is blowing the coils out of shape. Keep still until the gust has passed."
  for (news, if_two, pause) in [
    ("A gust is coming!", keep_still, 700ms),
    ("A gust is blowing!", keep_still, 300ms),
    ("A gust is blowing!", blown, 2s),
  ] {
    expect coach_lines(tab) == [news, if clamp_count == 2 { if_two } else { it_fits }]
    expect tab.count(css(".coach.pleased")) == if clamp_count == 2 { 0 } else { 1 }
    wait(pause)
  }

  expect tab.texts(css(".coach.pleased p")) == [it_fits]
}

test "a tent is too low to coil at 49 cm, and not at 50" {
  set_time_limit(2m)
  tab = open_page()
  tab.click("Original bag")
  fold(tab, "0")
  for (height, words) in [
    ("51", keep_twisting),
    ("50", keep_twisting),
    ("49", too_low),
    ("55", keep_twisting),
  ] {
    tab.type("Tent height", height)
    wait(500ms)
    expect coach_lines(tab) == [words[..]]
  }
}

test "coils fit from 350° to 385°, and the coach says what's off on either side of that" {
  set_time_limit(5m)
  tab = open_page()
  tab.click("Original bag")
  fold(tab, "360")
  for (twist, size, words) in [
    ("345", some((70, 30)), keep_twisting),
    ("350", some((70, 23)), it_fits),
    ("385", some((71, 20)), it_fits),
    ("390", some((71, 29)), "Nearly!"),
    ("450", none, "There's too much twist."),
    ("360", some((70, 18)), it_fits),
  ] {
    tab.type("Twist", twist)
    wait(4s)
    expect coach_says(tab, words)
    if size is some(expected) { expect size_of(tab) == expected }
  }
}

test "low coils that a breeze flaps too thick are only told to let it pass" {
  set_time_limit(5m)
  tab = open_page()
  for button in ["Original bag", "Breezy"] { tab.click(button) }
  coil_between_gusts(tab, twist: "355")
  expect clock_of(tab) == "7.2 s"
  tab.type("Tent height", "25")
  wait(2s)
  expect coach_lines(tab) == ["A gust is blowing!", it_fits]
  wait(300ms)
  expect size_of(tab) == (70, 27)
  expect coach_lines(tab)
    == ["A gust is blowing!", "The gust is blowing the coils out of shape. Let it pass."]
}

test "a tent that was twisted low is untwisted and raised, as the coach says, and then coils" {
  set_time_limit(5m)
  tab = open_page()
  tab.click("Original bag")
  fold(tab, "0")
  tab.type("Tent height", each("25", "40"))
  wait(1s)
  tab.type("Twist", "360")
  wait(3500ms)
  expect size_of(tab) == (148, 15)
  for (words, slider, setting) in [
    ("It's too low to coil. Untwist it, raise the tent to 60 cm, and wind it again.", "Twist", "0"),
    (too_low, "Tent height", "60"),
  ] {
    expect coach_lines(tab) == [words[..]]
    tab.type(slider, setting)
  }

  expect tab.is_visible("Give it a moment to unwind.")
  expect becomes_true(3s, () => coach_says(tab, "Twist a clamp"))
  tab.type("Twist", "360")
  wait(3500ms)
  expect size_of(tab) == (70, 18) and tab.is_visible(it_fits)

  // Once they're made, the coils can be held low.
  tab.type("Tent height", "25")
  for _ in 0..10 {
    wait(200ms)
    expect coach_lines(tab) == [it_fits]
  }
}

const fold_afresh =
  "This fold is off. If it won't settle, release all the clamps, let it open, and fold afresh."

fn refold(tab: BrowserTab, presses: Int) {
  for _ in 0..presses { tab.press("left") }
  wait(1s)
  tab.type("Twist", "360")
  wait(3500ms)
}

test "coils that come out skewed after a burst are folded afresh, as the coach says, and fit" {
  set_time_limit(5m)
  tab = open_page()
  tab.click("Original bag")
  fold(tab, "360")
  tab.click("Release blue")
  wait(5s)
  tab.click("Add a clamp")
  refold(tab, 35)
  wait(2s)
  expect size_of(tab) == (75, 37)
  expect coach_lines(tab) == [fold_afresh]

  tab.click("Release all")
  wait(3s)
  for _ in 0..2 { tab.click("Add a clamp") }
  refold(tab, 38)
  expect green_gauges(tab).size == 2 and tab.is_visible(it_fits)
}

test "extra clamps are to come off before the fold, and can go back on after it" {
  set_time_limit(5m)
  tab = open_page()
  tab.click("Original bag")
  clamp_both_sides(tab)
  wait(2300ms)
  for _ in 0..2 { tab.click("Add a clamp") }
  for color in ["violet", "white"] {
    expect coach_lines(tab)
      == ["Release the extra clamps, and fold it with two that are opposite. Add more afterward."]
    tab.click("Release {color}")
  }

  expect tab.is_visible("Drag one clamp slowly toward the other.")
  refold(tab, 38)
  expect size_of(tab) == (70, 18)
  for _ in 0..2 {
    tab.click("Add a clamp")
    wait(500ms)
    expect coach_lines(tab) == [it_fits]
  }
}

test "the help says to fold before lowering the tent or adding clamps" {
  tab = open_page()
  tab.click("How to play")
  expect tab.has_text(css(".help"), "Fold the tent before lowering it")
  expect tab.has_text(css(".help"), "add the extra clamps after folding")
}
