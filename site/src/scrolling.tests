import test_tabs { BrowserTab, css, wait }

import ./player { fold, open_page }

with test_tabs

fn turn_to_phone(tab: BrowserTab) {
  tab.resize(390, 800)
  wait(200ms)
}

fn panel_top(tab: BrowserTab) -> F64 { tab.bounding_box(css(".clamps")).y }

fn scroll_back(tab: BrowserTab) { tab.scroll_by(css("aside"), 0.0, -1000.0) }

// The sliders' numbers, and where their thumbs are.
fn settings(tab: BrowserTab) -> List<Text> {
  tab.texts(css(".hoist b, .slider b"))
    + ["Tent height", "Twist", "Roll", "Height"].map(label => tab.value(label))
}

test "a swipe up from the middle of a slider scrolls the panel, and leaves the coils alone" {
  set_time_limit(5m)
  tab = open_page()
  tab.click("Original bag")
  fold(tab, "360")
  turn_to_phone(tab)
  top = panel_top(tab)
  for label in ["Twist", "Roll", "Height", "Tent height"] {
    box = tab.bounding_box(label)
    tab.finger_down(label, box.width / 2.0, box.height / 2.0)
    wait(200ms)
    expect settings(tab) == ["60 cm", "360°", "0°", "60 cm", "60", "360", "0", "60"]
    tab.finger_move(label, box.width / 2.0, box.height / 2.0 - 120.0)
    tab.finger_up()
    wait(if label == "Twist" { 3s } else { 500ms })
    expect panel_top(tab) < top - 90.0
    expect settings(tab) == ["60 cm", "360°", "0°", "60 cm", "60", "360", "0", "60"]
    expect tab.texts(css(".reading b")) == ["70", "18"]
    expect tab.attribute(css(".grip"), "aria-valuenow") == "100"
    scroll_back(tab)
  }
}
