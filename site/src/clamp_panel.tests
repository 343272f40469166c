import test_tabs { BoundingBox, BrowserTab, css, wait }

import ./player {
  blue_place, bursts_of, clamp_both_sides, clamp_settings, colors_on, colors_selected, desk, fold,
  green_gauges, open_page, phone, pixel_of, red_place, shows_blue_clamp, shows_red_clamp, size_of,
  tent_height, turn_to,
}

with test_tabs

test "clamps are added until they run out, and released one at a time or all together" {
  set_time_limit(2m)
  tab = open_page()
  expect tab.is_disabled("Release all")
  for _ in 0..4 { tab.click("Add a clamp") }
  expect tab.is_disabled("Add a clamp")
  tab.click("Release blue")
  expect colors_on(tab) == ["red", "violet", "white"]
  tab.click("Release white")
  expect colors_selected(tab) == ["violet"]
  tab.click("Release all")
  expect colors_on(tab) == []
}

test "the sliders work the selected clamp, and no other" {
  set_time_limit(2m)
  tab = open_page()
  clamp_both_sides(tab)
  tab.type("Roll", "90")
  tab.type("Height", "80")
  wait(1s)
  expect clamp_settings(tab) == ["0°", "90°", "80 cm"]

  // The handle pointed outward, and a quarter roll has stood it up.
  expect shows_blue_clamp(tab, vector(0.9, 0.96, 0.0)) and not shows_blue_clamp(tab, blue_place)
  expect shows_red_clamp(tab, red_place)
  tab.click("red")
  tab.type("Twist", "-45")
  expect clamp_settings(tab) == ["-45°", "0°", "60 cm"]
}

test "the wheel twists the selected clamp, as far as its stop" {
  set_time_limit(2m)
  tab = open_page()
  clamp_both_sides(tab)
  tab.scroll_by(css("#scene"), 0.0, 200.0)
  expect tab.value("Twist") == "30"
  tab.scroll_by(css("#scene"), 0.0, 9000.0)
  expect clamp_settings(tab) == ["450°", "0°", "60 cm"]
}

// The white one is selected.
fn clamp_four_sides(tab: BrowserTab) {
  clamp_both_sides(tab)
  for _ in 0..2 { tab.press("c") }
}

// Points at where the slider was, since it may have gone.
fn slide(tab: BrowserTab, slider: BoundingBox, share: F64) {
  tab.point_at(css("main"), slider.x + slider.width * share, slider.y + slider.height / 2.0)
}

fn expect_others_unturned(tab: BrowserTab) {
  expect colors_on(tab) == ["red", "blue", "violet"]
  for color in ["red", "blue", "violet"] {
    tab.click(color)
    expect [tab.value("Twist"), tab.value("Roll")] == ["0", "0"]
  }
}

test "a slider that twists one clamp off the wire doesn't go on to twist another" {
  set_time_limit(2m)
  tab = open_page()
  clamp_four_sides(tab)
  slider = tab.bounding_box(css("input[aria-label=Twist]"))
  slide(tab, slider, 0.5)
  tab.pointer_down()
  slide(tab, slider, 0.99)
  wait(4s)
  slide(tab, slider, 0.9)
  tab.pointer_up()
  expect_others_unturned(tab)
}

test "a held key or a spinning wheel that outlasts its clamp leaves the others alone" {
  set_time_limit(5m)
  tab = open_page()
  clamp_four_sides(tab)
  tab.type("Twist", "450")
  is_key = each(true, false)
  if is_key { tab.key_down("d") }
  for _ in 0..4 {
    wait(1s)
    if is_key { tab.key_repeat("d") } else { tab.scroll_by(css("#scene"), 0.0, 100.0) }
  }

  if is_key { tab.key_up("d") }
  expect_others_unturned(tab)
}

test "a finger on a slider doesn't turn the clamp that another finger takes hold of" {
  set_time_limit(2m)
  tab = open_page()
  clamp_both_sides(tab)
  slider = css("input[aria-label=Roll]")
  (box, red) = (tab.bounding_box(slider), pixel_of(tab, red_place))
  tab.finger_down(slider, box.width * 0.5, box.height / 2.0)
  tab.finger_move(slider, box.width * 0.65, box.height / 2.0)
  expect tab.value("Roll") != "0"
  tab.finger_down(css("#scene"), red.x, red.y, finger: 2)
  tab.finger_up(finger: 2)
  tab.finger_move(slider, box.width * 0.7, box.height / 2.0)
  tab.finger_up()
  expect colors_selected(tab) == ["red"] and tab.value("Roll") == "0"
}

test "the mouse lowers the coils by their slider, and the arrows on it move no one clamp" {
  set_time_limit(5m)
  tab = open_page()
  tab.click("Original bag")
  fold(tab, "360")
  slide(tab, tab.bounding_box(css(".hoist input")), 0.01)
  tab.pointer_down()
  tab.pointer_up()
  for _ in 0..5 { tab.press_in("Tent height", "right") }
  wait(1500ms)
  expect tent_height(tab) == "30 cm" and green_gauges(tab).size == 2
  expect shows_red_clamp(tab, vector(-0.9, 0.3, 0.0))
  expect shows_blue_clamp(tab, vector(-0.24, 0.3, 0.0))
}

test "the sliders stay where they are as clamps come and go" {
  set_time_limit(2m)
  tab = open_page()
  turn_to(tab, each(desk, phone))
  clamp_four_sides(tab)
  with_four = tab.bounding_boxes(css("input[type=range]"))
  for color in ["red", "blue"] { tab.click("Release {color}") }
  expect tab.bounding_boxes(css("input[type=range]")) == with_four
}

// The mouse stays where it is, whatever is under it by the second click.
fn click_twice(tab: BrowserTab, target: Str) {
  tab.hover(target)
  for pause in [0ms, 120ms] {
    wait(pause)
    tab.pointer_down()
    tab.pointer_up()
  }
}

test "a double click on red's cross leaves the coils in blue and violet" {
  set_time_limit(5m)
  tab = open_page()
  tab.click("Original bag")
  fold(tab, "360")
  tab.click("Add a clamp")
  wait(2s)
  click_twice(tab, "Release red")
  expect size_of(tab) == (69, 21)
  wait(3s)
  expect colors_on(tab) == ["blue", "violet"] and bursts_of(tab) == 0
}

test "clicking twice on any cross releases just its clamp, whichever others are on" {
  set_time_limit(5m)
  tab = open_page()
  turn_to(tab, each(desk, phone))
  for first in 0..4 {
    tab.click("Start over")
    for _ in 0..4 { tab.click("Add a clamp") }
    var left = colors_on(tab)
    while not left.is_empty() {
      color = left.remove(first % left.size)
      click_twice(tab, "Release {color}")
      expect colors_on(tab) == left
    }
  }
}

test "after a double click on violet's cross, a single click releases white" {
  set_time_limit(5m)
  tab = open_page()
  fold(tab, "360")
  for _ in 0..2 { tab.click("Add a clamp") }
  tab.double_click("Release violet")
  wait(1s)
  expect colors_on(tab) == ["red", "blue", "white"]
  tab.click("Release white")
  expect colors_on(tab) == ["red", "blue"]
}
