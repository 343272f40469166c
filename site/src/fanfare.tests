import test_tabs { css, wait }

import ./player { above_bag, bundle_place, clamp_both_sides, fold, hold_and_move, open_page }

with test_tabs

test "snatching the coils bursts them open" {
  set_time_limit(5m)
  tab = open_page()
  tab.click(each("Hamper", "Original bag"))
  fold(tab, "360")
  expect tab.attribute(css(".grip"), "aria-valuenow") == "100"
  hold_and_move(tab, bundle_place, above_bag, 2)
  expect tab.is_visible("It's slipping! Ease off.")
  wait(3s)
  expect tab.texts(css(".bursts dd")) == ["1"] and not tab.is_visible("Zipped!")
  expect (tab.texts(css(".reading b"))[0].to_int() else 0) > 170
}

test "letting go of a slack tent isn't a burst, and letting go of coils is one" {
  set_time_limit(5m)
  tab = open_page()
  clamp_both_sides(tab)
  tab.click("Release all")
  wait(200ms)
  expect tab.texts(css(".bursts dd")) == ["0"]

  tab.click("Start over")
  fold(tab, "360")

  // Three coils bend the wire three times as tightly, and so add eight times the open hoop's 7 J.
  expect tab.texts(css(".tally dd"))[1] is "56 J" | "57 J" | "58 J"
  tab.click("Release all")
  wait(500ms)
  expect tab.texts(css(".bursts dd")) == ["1"]
  tab.click("Start over")
  expect tab.texts(css(".tally dd")) == ["0.0 s", "0 J", "0"]
}
