import test_tabs { wait }

import ./player {
  above_bag, bundle_place, bursts_of, clamp_both_sides, clock_of, energy_of, fold, grip_of,
  hold_and_move, open_page, size_of,
}

with test_tabs

test "snatching the coils bursts them open" {
  set_time_limit(5m)
  tab = open_page()
  tab.click(each("Hamper", "Original bag"))
  fold(tab, "360")
  expect grip_of(tab) == 100
  hold_and_move(tab, bundle_place, above_bag, 2)
  expect tab.is_visible("It's slipping! Ease off.")
  wait(3s)
  expect bursts_of(tab) == 1 and not tab.is_visible("Zipped!")
  expect size_of(tab).0 > 170
}

test "letting go of a slack tent isn't a burst, and letting go of coils is one" {
  set_time_limit(5m)
  tab = open_page()
  clamp_both_sides(tab)
  tab.click("Release all")
  wait(200ms)
  expect bursts_of(tab) == 0

  tab.click("Start over")
  fold(tab, "360")

  // Three coils bend the wire three times as tightly, and so add eight times the open hoop's 7 J.
  expect energy_of(tab) is "56 J" | "57 J" | "58 J"
  tab.click("Release all")
  wait(500ms)
  expect bursts_of(tab) == 1
  tab.click("Start over")
  expect (clock_of(tab), energy_of(tab), bursts_of(tab)) == ("0.0 s", "0 J", 0)
}

test "the sound stays off from one bout to the next, and is on again after a reload" {
  tab = open_page()
  expect tab.attribute("Sound", "aria-pressed") == "true"
  for button in ["Sound", "Start over", "Breezy"] {
    tab.click(button)
    expect tab.attribute("Sound", "aria-pressed") == "false"
  }

  tab.reload()
  expect tab.attribute("Sound", "aria-pressed") == "true"
}
