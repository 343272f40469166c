import test_tabs { BrowserTab, css, wait }

import ./picture/camera { Orbit }
import ./player {
  blue_place, bundle_place, clamp_both_sides, clamp_settings, click_at, color_of, colors_on,
  colors_selected, fold, hold_and_move, open_page, phone, pixel_of, red_place, shows_blue_clamp,
  shows_red_clamp, shows_red_clamp_from, turn_to,
}
import ./rules/vector { vector }

with test_tabs

test "two clicks clamp the tent and lift it, and a drag moves just one clamp" {
  set_time_limit(2m)
  tab = open_page()
  clamp_both_sides(tab)
  expect shows_red_clamp(tab, red_place) and shows_blue_clamp(tab, blue_place)
  hold_and_move(tab, blue_place, vector(0.2, 0.6, 0.3), 3)
  tab.pointer_up()
  wait(500ms)
  expect shows_red_clamp(tab, red_place) and shows_blue_clamp(tab, vector(0.2, 0.6, 0.3))
}

test "a double click releases that clamp alone" {
  set_time_limit(2m)
  tab = open_page()
  clamp_both_sides(tab)
  click_at(tab, red_place)
  wait(1s)
  expect shows_red_clamp(tab, red_place)
  for _ in 0..2 { click_at(tab, red_place) }
  wait(200ms)
  expect not shows_red_clamp(tab, red_place) and shows_blue_clamp(tab, blue_place)
}

const beside_red = vector(-0.78, 0.6, 0.0)

fn with_clamps_side_by_side() -> BrowserTab {
  tab = open_page()
  clamp_both_sides(tab)
  hold_and_move(tab, blue_place, beside_red, 10)
  tab.pointer_up()
  wait(500ms)
  tab
}

test "a tap on each of two clamps that are side by side releases neither" {
  set_time_limit(2m)
  tab = with_clamps_side_by_side()
  for place in [red_place, beside_red] { click_at(tab, place) }
  expect colors_on(tab).size == 2
}

test "of any quick taps, only two in a row on one clamp release it" {
  set_time_limit(5m)
  tab = with_clamps_side_by_side()
  var last_tapped = ""
  for color in [each("red", "blue"), each("red", "blue"), each("red", "blue")] {
    click_at(tab, if color == "red" { red_place } else { beside_red })
    still_on = colors_on(tab)
    if color == last_tapped {
      expect still_on.size == 1 and not still_on.has(color)
      return
    }

    expect still_on == ["red", "blue"]
    last_tapped = color
  }
}

test "a finger pulls the bare wire, which springs back if the touch is canceled" {
  set_time_limit(2m)
  tab = open_page()
  click_at(tab, vector(-0.9, 0.0, 0.0))
  near_rim = vector(0.8, 0.0, 0.2)
  (from, to) = (pixel_of(tab, vector(0.9, 0.0, 0.0)), pixel_of(tab, vector(0.0, 0.0, 0.0)))
  tab.finger_down(css("#scene"), from.x, from.y)
  tab.finger_move(css("#scene"), to.x, to.y)
  wait(1s)
  expect color_of(tab, near_rim).a == 0
  tab.cancel_touch()
  wait(2s)
  expect color_of(tab, near_rim).a > 200 and not shows_blue_clamp(tab, blue_place)
}

test "a drag on the grass turns the view" {
  set_time_limit(2m)
  tab = open_page()
  clamp_both_sides(tab)
  tab.point_at(css("#scene"), 100.0, 300.0)
  tab.pointer_down()
  tab.point_at(css("#scene"), 350.0, 300.0)
  wait(200ms)
  expect shows_red_clamp_from(tab, Orbit { yaw: -1.5 }, red_place)
  expect not shows_red_clamp(tab, red_place)
}

test "a second finger neither steals a drag nor ends it" {
  set_time_limit(2m)
  tab = open_page()
  clamp_both_sides(tab)
  (red, blue) = (pixel_of(tab, red_place), pixel_of(tab, blue_place))
  goal = pixel_of(tab, vector(0.3, 0.6, 0.0))
  tab.finger_down(css("#scene"), blue.x, blue.y)
  tab.finger_down(css("#scene"), red.x, red.y, finger: 2)
  tab.finger_move(css("#scene"), red.x, red.y + 80.0, finger: 2)
  tab.finger_up(finger: 2)
  tab.finger_move(css("#scene"), goal.x, goal.y)
  wait(700ms)
  expect shows_red_clamp(tab, red_place) and shows_blue_clamp(tab, vector(0.3, 0.6, 0.0))
}

test "a drag with Shift raises a clamp, and a sideways scroll rolls it" {
  set_time_limit(2m)
  tab = open_page()
  clamp_both_sides(tab)
  tab.key_down("shift")
  hold_and_move(tab, blue_place, vector(0.9, 0.9, 0.0), 3)
  tab.pointer_up()
  tab.scroll_by(css("#scene"), 200.0, 0.0)
  expect clamp_settings(tab) == ["0°", "30°", "90 cm"]
}

// A test tab's wheel carries no Shift or Ctrl, even while the key is held. So these two tests make
// their own events.
test "the wheel rolls with Shift, whether or not the browser turns it sideways" {
  angle = 30.0.to_radians()
  expect turn_of(PointerEvent { dy: 200.0, shift: true }) == :roll(angle)
  expect turn_of(PointerEvent { dx: 200.0, shift: true }) == :roll(angle)
  expect turn_of(PointerEvent { dy: -200.0, shift: true }) == :roll(-angle)
  expect turn_of(PointerEvent { dy: 200.0 }) == :twist(angle)
  expect turn_of(PointerEvent { dx: 50.0, dy: 150.0 }) == :twist(angle)
}

test "a pinch on a trackpad zooms in and out, and turns no clamp" {
  shift = each(false, true)
  expect turn_of(PointerEvent { dy: -10.0, ctrl: true, shift }) is :zoom(closer) and closer > 1.0
  expect turn_of(PointerEvent { dy: 10.0, ctrl: true, shift }) is :zoom(wider) and wider < 1.0
}

// Two fingers on the grass start 200 pixels apart, and end this far apart.
fn pinch(tab: BrowserTab, gap: F64) {
  tab.finger_down(css("#scene"), 280.0, 620.0)
  tab.finger_down(css("#scene"), 480.0, 620.0, finger: 2)
  tab.finger_move(css("#scene"), 380.0 - gap / 2.0, 620.0)
  tab.finger_move(css("#scene"), 380.0 + gap / 2.0, 620.0, finger: 2)
  tab.finger_up()
  tab.finger_up(finger: 2)
  wait(200ms)
}

fn is_zoomed_to(tab: BrowserTab, zoom: F64) -> Bool {
  shows_red_clamp_from(tab, Orbit { zoom }, red_place)
}

test "two fingers zoom by as much as they spread, as far as the limit, and move no clamp" {
  set_time_limit(2m)
  tab = open_page()
  clamp_both_sides(tab)
  expect is_zoomed_to(tab, 1.0) and not is_zoomed_to(tab, 1.2)
  pinch(tab, 240.0)
  expect is_zoomed_to(tab, 1.2) and not is_zoomed_to(tab, 1.0)
  pinch(tab, 150.0)
  expect is_zoomed_to(tab, 0.9)
  pinch(tab, 60.0)
  expect is_zoomed_to(tab, 0.75)
  expect colors_on(tab).size == 2 and clamp_settings(tab) == ["0°", "0°", "60 cm"]
}

test "a finger can carry coils by their middle, though four clamps crowd round it" {
  set_time_limit(5m)
  tab = open_page()
  turn_to(tab, phone)
  fold(tab, "360")
  for _ in 0..2 { tab.click("Add a clamp") }
  offset = vector(0.25, 0.0, 0.0)
  (from, to) = (pixel_of(tab, bundle_place), pixel_of(tab, bundle_place + offset))
  tab.finger_down(css("#scene"), from.x, from.y)
  tab.finger_move(css("#scene"), to.x, to.y)
  tab.finger_up()
  wait(1s)
  expect shows_red_clamp(tab, red_place + offset) and colors_on(tab).size == 4

  // Each clamp can still be taken hold of.
  click_at(tab, red_place + offset)
  expect colors_selected(tab) == ["red"]
}
