import test_tabs { BrowserTab, css, wait }

import ./player {
  clamp_settings, coach_lines, fold, grip_of, open_page, phone, size_of, tent_height, turn_to,
}

with test_tabs

fn panel_top(tab: BrowserTab) -> F64 { tab.bounding_box(css(".clamps")).y }

fn scroll_back(tab: BrowserTab) {
  tab.scroll_by(css("aside"), 0.0, -1000.0)
  wait(200ms)
}

// The sliders' numbers, and where their thumbs are.
fn settings(tab: BrowserTab) -> List<Text> {
  thumbs = ["Tent height", "Twist", "Roll", "Height"].map(label => tab.value(label))
  [tent_height(tab)] + clamp_settings(tab) + thumbs
}

test "a swipe up from the middle of a slider scrolls the panel, and leaves the coils alone" {
  set_time_limit(5m)
  tab = open_page()
  tab.click("Original bag")
  fold(tab, "360")
  turn_to(tab, phone)
  top = panel_top(tab)
  for label in ["Twist", "Roll", "Height", "Tent height"] {
    box = tab.bounding_box(label)
    tab.finger_down(label, box.width / 2.0, box.height / 2.0)
    wait(200ms)
    expect settings(tab) == ["60 cm", "360°", "0°", "60 cm", "60", "360", "0", "60"]
    tab.finger_move(label, box.width / 2.0, box.height / 2.0 - 120.0)
    tab.finger_up()
    wait(if label == "Twist" { 3s } else { 500ms })
    expect panel_top(tab) < top - 90.0
    expect settings(tab) == ["60 cm", "360°", "0°", "60 cm", "60", "360", "0", "60"]
    expect size_of(tab) == (70, 18)
    expect grip_of(tab) == 100
    scroll_back(tab)
  }
}

// Any move would end the lesson, so this notices even one that's undone before the finger lifts.
test "no swipe that scrolls the panel makes a move, whichever control it starts on" {
  set_time_limit(5m)
  tab = open_page()
  turn_to(tab, phone)
  tab.click("Show me")
  wait(1500ms)
  (share, across, down) = each((0.1, 0.0, -60.0), (0.5, 50.0, -60.0), (0.9, -30.0, 60.0))
  controls = css("aside section :is(input, button)")
  for index in 0..tab.count(controls) {
    // This brings the control into view, and leaves room for the swipe to scroll.
    tab.scroll_by(css("aside"), 0.0, tab.bounding_boxes(controls)[index].y - 500.0)
    tab.scroll_by(css("aside"), 0.0, down / 6.0)
    (box, panel) = (tab.bounding_boxes(controls)[index], tab.bounding_box(css("aside")))
    (x, y) = (box.x + share * box.width - panel.x, box.y + box.height / 2.0 - panel.y)
    top = panel_top(tab)
    tab.finger_down(css("aside"), x, y)
    tab.finger_move(css("aside"), x + across, y + down)
    tab.finger_up()
    expect panel_top(tab) != top
    expect coach_lines(tab) == ["…and then the other."]
    expect settings(tab) == ["60 cm", "0°", "0°", "60 cm", "60", "0", "0", "60"]
  }
}

test "a finger sets any slider by a drag sideways or a tap, and so does a key after a swipe" {
  set_time_limit(5m)
  tab = open_page()
  turn_to(tab, phone)
  for _ in 0..2 { tab.click("Add a clamp") }
  for (label, least, most, above_least) in [
    ("Tent height", "25", "150", "26"),
    ("Twist", "-450", "450", "-445"),
    ("Roll", "-450", "450", "-445"),
    ("Height", "2", "150", "3"),
  ] {
    box = tab.bounding_box(label)
    (x, y) = (box.width / 2.0, box.height / 2.0)
    tab.finger_down(label, x, y)
    tab.finger_move(label, box.width, y - 20.0)
    expect tab.value(label) == most
    tab.finger_up()

    tab.finger_down(label, 1.0, y)
    tab.finger_up()
    expect tab.value(label) == least

    tab.finger_down(label, x, y)
    tab.finger_move(label, x, y - 60.0)
    tab.finger_up()
    scroll_back(tab)
    tab.press_in(label, "right")
    expect tab.value(label) == above_least
  }

  expect clamp_settings(tab) == ["-445°", "-445°", "3 cm"]
}

test "a tap that stops the panel moving doesn't set the slider that it lands on" {
  set_time_limit(2m)
  tab = open_page()
  turn_to(tab, phone)
  for _ in 0..2 { tab.click("Add a clamp") }
  tab.scroll_by(css("aside"), 0.0, 30.0)
  for (pause, twist) in [(50ms, "0"), (200ms, "-450")] {
    wait(pause)
    tab.finger_down("Twist", 1.0, 8.0)
    tab.finger_up()
    expect tab.value("Twist") == twist
  }
}

test "the wheel over a slider that has the focus scrolls the panel, and sets nothing" {
  set_time_limit(2m)
  tab = open_page()
  turn_to(tab, phone)
  for _ in 0..2 { tab.click("Add a clamp") }
  top = panel_top(tab)
  tab.focus("Twist")
  tab.scroll_by("Twist", 0.0, 100.0)
  expect panel_top(tab) < top
  expect settings(tab) == ["60 cm", "0°", "0°", "60 cm", "60", "0", "0", "60"]
}
