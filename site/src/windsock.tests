import test_tabs { css, wait }

import ./player { clock_of, open_page, windsock_words }

with test_tabs

test "each gust is counted down, with the same times and sides at any frame rate" {
  set_time_limit(10m)
  tab = open_page()
  tab.click("Gale")
  for rate in [20, 165] {
    tab.click("Start over")
    tab.set_frame_rate(rate)
    wait(if rate == 20 { 4s } else { 100ms })
    expect windsock_words(tab) == "" and clock_of(tab) == "0.0 s"
    tab.press("c")

    // The slower page is watched through three gusts, and the faster one until the second.
    var now = 0ms
    for (time, words) in [
      (1400ms, ""),
      (1600ms, "Gust in 1.4 s from the left"),
      (2900ms, "Gust in 0.1 s from the left"),
      (3100ms, "Gust! 1.9 s from the left"),
      (4900ms, "Gust! 0.1 s from the left"),
      (5100ms, ""),
      (7600ms, "Gust in 1.4 s from the back right"),
      (9500ms, "Gust! 1.5 s from the back right"),
      (13400ms, ""),
      (13600ms, "Gust in 1.4 s from the front"),
      (16900ms, "Gust! 0.1 s from the front"),
      (17100ms, ""),
    ] {
      if rate == 165 and time > 8s { break }
      wait(time - now)
      now = time
      expect windsock_words(tab) == words[..]
    }
  }
}

test "with no sound or motion, the sock and its words still follow the view round" {
  set_time_limit(2m)
  tab = open_page()
  tab.set_reduced_motion(true)
  for button in ["Sound", "Breezy"] { tab.click(button) }
  tab.press("c")
  wait(2s)
  expect windsock_words(tab) == "Gust in 1.0 s from the left"
  expect tab.attribute(css(".windsock g"), "transform") == "rotate(0)"

  // A quarter of the way round to the left, the wind is at the player's back.
  for _ in 0..26 { tab.press("j") }
  expect windsock_words(tab) == "Gust in 1.0 s from the front"
  expect tab.attribute(css(".windsock g"), "transform") == "rotate(-89)"
}

test "the calm has no warnings" {
  set_time_limit(2m)
  tab = open_page()
  tab.press("c")
  for _ in 0..4 {
    wait(1s)
    expect windsock_words(tab) == ""
  }
}

test "no gust comes while the help hides its warning, though the calm's clock runs on" {
  set_time_limit(2m)
  tab = open_page()
  (weather, clock) = each(("Gale", "1.0 s"), ("Calm", "4.0 s"))
  tab.click(weather)
  tab.press("c")
  wait(500ms)
  tab.click("How to play")
  wait(3s)
  tab.click("Back to the tent")
  wait(500ms)
  expect clock_of(tab) == clock[..] and windsock_words(tab) == ""
}
