import test_tabs { BoundingBox, BrowserTab, TestColor, css, wait }

import ./picture/camera { Camera, Orbit }
import ./player {
  blue_place, bundle_place, clamp_both_sides, coil_between_gusts, colors_on, desk_camera, fold,
  green_gauges, hold_and_move, open_page, phone, pixel_of, point_at, red_place, shows_blue_clamp,
  shows_red_clamp, tent_height, turn_to,
}
import ./rules/vector { vector }

with test_tabs

const close_up = css(".close-up")

// What's painted down one column of the close-up.
fn column(tab: BrowserTab, x: F64) -> List<TestColor> {
  height = tab.bounding_box(close_up).height.to_int_clamped()
  List
    .filled_by(height / 2, y => tab.color_at(close_up, x, 2.0 * F64(y)))
    .filter(color => color.a == 255)
}

fn expect_three_turns(tab: BrowserTab, least_width: F64) {
  middle = tab.bounding_box(close_up).width / 2.0
  for side in [-0.5, 0.5] {
    expect not column(tab, middle + side * least_width).is_empty()
  }

  // The turns are ink, orange and teal.
  colors = column(tab, middle)
  expect colors.any(color => color.r < 60 and color.g < 90)
  expect colors.any(color => color.r > 220 and color.b < 70)
  expect colors.any(color => color.r < 70 and color.g > 150)
}

fn bag_box(camera: Camera) -> BoundingBox {
  pixel = camera.project(bag.position + up * 0.12)
  reach = 0.375 * pixel.scale
  BoundingBox { x: pixel.x - reach, y: pixel.y - reach, width: 2.0 * reach, height: 2.0 * reach }
}

test "coils are shown close up, and nothing moves under the pointer that folds them" {
  set_time_limit(5m)
  tab = open_page()
  clamp_both_sides(tab)
  expect tab.count(close_up) == 0
  tab.type("Twist", "135")
  hold_and_move(tab, blue_place, vector(-0.24, 0.6, 0.0), 8)
  for _ in 0..15 { tab.press("d") }
  wait(3500ms)
  expect_three_turns(tab, 220.0)
  expect shows_red_clamp(tab, red_place) and shows_blue_clamp(tab, vector(-0.24, 0.6, 0.0))
  point_at(tab, vector(-0.2, 0.6, 0.1))
  wait(500ms)
  expect shows_blue_clamp(tab, vector(-0.2, 0.6, 0.1))

  tab.pointer_up()
  tab.click("Release all")
  expect tab.count(close_up) == 0
}

test "the close-up gets out of the way of the bag" {
  set_time_limit(5m)
  tab = open_page()
  tab.click("Original bag")
  fold(tab, "360")
  upper = tab.bounding_box(close_up)
  for (key, presses) in [("i", 15), ("j", 38), ("+", 8)] {
    for _ in 0..presses { tab.press(key) }
  }

  wait(200ms)
  seen = bag_box(desk_camera(Orbit { yaw: -2.28, pitch: 1.16, zoom: 1.05.powi(8) }))
  expect upper.overlaps(seen) and not tab.bounding_box(close_up).overlaps(seen)
}

test "on a phone, all that a gust calls for is in view, and one finger lowers the coils" {
  set_time_limit(5m)
  tab = open_page()
  turn_to(tab, phone)
  for button in ["Original bag", "Gale"] { tab.click(button) }
  coil_between_gusts(tab)
  wait(500ms)
  expect_three_turns(tab, 160.0)

  stage = tab.bounding_box(css("#scene"))
  tent = pixel_of(tab, bundle_place)
  boxes = [".close-up", ".gauges", ".windsock", ".coach", "h1"].map(
    name => tab.bounding_box(css(name))
  )
    + [
      bag_box(Camera(Orbit {}, stage.width, stage.height)),
      BoundingBox { x: tent.x - 40.0, y: tent.y - 30.0, width: 80.0, height: 60.0 },
    ]
  for i, box in boxes {
    expect box.x >= 0.0
      and box.x + box.width <= F64(phone.width)
      and box.y + box.height <= stage.height
    expect not boxes[..i].any(other => other.overlaps(box))
  }

  sliders = tab.bounding_boxes(css("input[type=range]"))
  foot = tab.bounding_box(css("aside footer")).y
  expect sliders.size == 4
    and sliders.all(box => box.y >= stage.height and box.y + box.height <= foot)

  (hoist, track) = (css(".hoist input"), sliders[0])
  tab.finger_down(hoist, 0.3 * track.width, track.height / 2.0)
  tab.finger_move(hoist, 0.0, track.height / 2.0)
  wait(1s)
  expect tab.bounding_box(hoist) == track
  tab.finger_up()
  wait(4s)
  expect tent_height(tab) == "25 cm" and green_gauges(tab).size == 2
  expect shows_red_clamp(tab, vector(-0.9, 0.25, 0.0)) and colors_on(tab).size == 2
}
