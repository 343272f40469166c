import test_tabs { BrowserTab, wait }

import ./picture/camera { Orbit }
import ./player {
  blue_place, clamp_settings, coach_lines, colors_on, colors_selected, it_fits, open_page,
  shows_blue_clamp, shows_red_clamp, shows_red_clamp_from, size_of, tent_height,
}
import ./rules/hoop { Hoop }
import ./rules/vector { vector }

with test_tabs

fn hold(tab: BrowserTab, key: Str, presses: Int) {
  if key.strip_prefix("shift+") is some(shifted) {
    tab.key_down("shift")
    hold(tab, shifted, presses)
    tab.key_up("shift")
    return
  }

  tab.key_down(key)
  for _ in 1..presses {
    tab.key_repeat(key)
    wait(33ms)
  }

  tab.key_up(key)
}

test "the tent can be packed with the keys alone" {
  set_time_limit(5m)
  tab = open_page()
  tab.click("Original bag")
  for _ in 0..2 { tab.press("c") }
  hold(tab, "left", 38)
  hold(tab, "d", 24)
  wait(3s)
  expect tab.value("Twist") == "360"
  tab.key_down("shift")
  hold(tab, "right", 70)
  wait(2s)
  expect tab.is_visible("Zipped!")
}

test "the example in the README packs the tent, just as it's written" {
  set_time_limit(5m)
  tab = open_page()
  for button in ["Original bag", "Add a clamp", "Add a clamp"] { tab.click(button) }
  wait(1s)
  for _ in 0..38 { tab.press("left") }
  for _ in 0..24 { tab.press("d") }
  wait(4s)
  expect size_of(tab) == (70, 18) and coach_lines(tab) == [it_fits]

  tab.key_down("shift")
  for _ in 0..70 {
    tab.press("right")
    wait(50ms)
  }

  wait(2s)
  expect tab.is_visible("Zipped!")
}

test "each key works on the selected clamp, and does nothing if there's none" {
  tab = open_page()
  for key in ["x", "n", "left", "d", "c", "c", "n", "a", "e", "e", "e", "q", "w", "w", "s"] {
    tab.press(key)
  }

  expect clamp_settings(tab) == ["-15°", "30°", "63 cm"]
  tab.press("x")
  expect colors_on(tab) == ["blue"]
  expect clamp_settings(tab) == ["0°", "0°", "60 cm"]
}

test "a slider keeps the arrows to itself, and the help keeps every key" {
  tab = open_page()
  for _ in 0..2 { tab.press("c") }
  for _ in 0..4 { tab.press_in("Roll", "left") }
  wait(700ms)
  expect tab.value("Roll") == "-20" and shows_blue_clamp(tab, blue_place)
  tab.click("How to play")
  tab.press("x")
  tab.click("Back to the tent")
  expect colors_on(tab).size == 2
}

test "a long press on X releases just the selected clamp" {
  set_time_limit(2m)
  tab = open_page()
  for _ in 0..4 { tab.press("c") }
  hold(tab, "x", 4)
  expect colors_on(tab) == ["red", "blue", "violet"]
}

fn start_with_clamps(tab: BrowserTab, count: Int) {
  tab.click("Start over")
  for _ in 0..count { tab.press("c") }
}

test "any key adds, selects and releases the same clamps, however long it's held" {
  set_time_limit(5m)
  tab = open_page()
  var runaways = List<Text>()
  for command in clamp_commands + view_commands {
    outcomes = [1, 2].map(presses => {
      start_with_clamps(tab, 2)
      hold(tab, command.keys.replace("plus", "+"), presses)
      (colors_on(tab), colors_selected(tab))
    })

    if outcomes[0] != outcomes[1] { runaways.push(command.keys) }
  }

  expect runaways == []
}

test "after the selected clamp slips off, N selects another" {
  set_time_limit(2m)
  tab = open_page()
  start_with_clamps(tab, 2)
  wait(700ms)
  for _ in 0..2 { tab.press("c") }
  tab.type("Twist", "450")
  wait(4s)
  expect tab.is_visible("That clamp slipped off. Choose another, or add one.")
  tab.press("n")
  expect colors_on(tab) == ["red", "blue", "violet"] and colors_selected(tab) == ["red"]
}

test "the keys choose where a clamp goes" {
  set_time_limit(2m)
  tab = open_page()
  hold(tab, ",", 13)
  tab.press(".")
  tab.press("c")
  wait(100ms)
  expect shows_red_clamp(tab, Hoop.open().point(12))
}

test "the keys look around and zoom" {
  set_time_limit(2m)
  tab = open_page()
  tab.press("c")
  hold(tab, "down", 30)
  wait(700ms)
  place = Hoop.open().point(24) + vector(0.0, 0.0, 0.9)
  for (key, opposite, orbit) in [
    ("l", "j", Orbit { yaw: 0.3 }),
    ("i", "k", Orbit { pitch: 0.76 }),
    ("-", "+", Orbit { zoom: 1.0 / 1.05.powi(5) }),
  ] {
    hold(tab, key, 5)
    wait(100ms)
    expect shows_red_clamp_from(tab, orbit, place)
    expect not shows_red_clamp(tab, place)
    hold(tab, opposite, 5)
    wait(100ms)
    expect shows_red_clamp(tab, place)
  }

  hold(tab, "-", 5)
  tab.key_down("shift")
  hold(tab, "+", 5)
  wait(100ms)
  expect shows_red_clamp(tab, place)
}

test "with Shift, W and S raise and lower the whole tent" {
  set_time_limit(2m)
  tab = open_page()
  for key in ["shift+s", "c", "c", "shift+w", "shift+w"] { tab.press(key) }
  expect tent_height(tab) == "70 cm"
  hold(tab, "shift+s", 12)
  wait(1s)
  expect tent_height(tab) == "25 cm"
  expect shows_red_clamp(tab, vector(-0.9, 0.25, 0.0))
  expect shows_blue_clamp(tab, vector(0.9, 0.25, 0.0))
}
