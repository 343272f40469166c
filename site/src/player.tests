// All the helpers that the page tests share. Some play, pointing at things by their places in the
// world, and the rest read the page.
import test_tabs { BrowserTab, TestColor, css, open_tab, wait }

import ./picture/camera { Camera, Orbit, Pixel }
import ./rules/vector { Vector, between, vector }

// In pixels.
pub data Screen { width: Int, height: Int }

pub const desk = Screen { width: 1100, height: 760 }
pub const phone = Screen { width: 390, height: 800 }

pub fn open_page() -> BrowserTab {
  tab = open_tab("/")
  tab.set_frame_rate(20)
  turn_to(tab, desk)
  tab
}

// The wait lets the scene be painted at its new size.
pub fn turn_to(tab: BrowserTab, screen: Screen) {
  tab.resize(screen.width, screen.height)
  wait(200ms)
}

// On the desk, the stage has all of the screen but the panel.
pub fn desk_camera(orbit: Orbit) -> Camera { Camera(orbit, 764.0, 760.0) }

pub fn pixel_of(tab: BrowserTab, point: Vector) -> Pixel {
  box = tab.bounding_box(css("#scene"))
  Camera(Orbit {}, box.width, box.height).project(point)
}

pub fn color_of(tab: BrowserTab, point: Vector) -> TestColor {
  pixel = pixel_of(tab, point)
  tab.color_at(css("#scene"), pixel.x, pixel.y)
}

pub fn point_at(tab: BrowserTab, point: Vector) {
  pixel = pixel_of(tab, point)
  tab.point_at(css("#scene"), pixel.x, pixel.y)
}

pub fn click_at(tab: BrowserTab, point: Vector) {
  point_at(tab, point)
  tab.pointer_down()
  tab.pointer_up()
}

// Each step takes a tenth of a second. The button is left down.
pub fn hold_and_move(tab: BrowserTab, from: Vector, to: Vector, steps: Int) {
  point_at(tab, from)
  tab.pointer_down()
  for step in 1..=steps {
    point_at(tab, between(from, to, F64(step) / F64(steps)))
    wait(100ms)
  }
}

pub const red_place = vector(-0.9, 0.6, 0.0)
pub const blue_place = vector(0.9, 0.6, 0.0)

pub fn clamp_both_sides(tab: BrowserTab) {
  click_at(tab, vector(-0.9, 0.0, 0.0))
  click_at(tab, vector(0.9, 0.0, 0.0))
  wait(700ms)
}

const red_paint = TestColor { r: 224, g: 50, b: 47, a: 255 }

pub fn shows_red_clamp(tab: BrowserTab, point: Vector) -> Bool { color_of(tab, point) == red_paint }

// The same, on the desk, once the view has been turned or zoomed.
pub fn shows_red_clamp_from(tab: BrowserTab, orbit: Orbit, point: Vector) -> Bool {
  pixel = desk_camera(orbit).project(point)
  tab.color_at(css("#scene"), pixel.x, pixel.y) == red_paint
}

pub fn shows_blue_clamp(tab: BrowserTab, point: Vector) -> Bool {
  color_of(tab, point) == TestColor { r: 36, g: 104, b: 224, a: 255 }
}

// Brings the clamps together, and twists the blue one. At 66 cm apart, the tent ends up round
// `bundle_place`.
pub fn fold(tab: BrowserTab, twist: Str, gap: F64 = 0.66) {
  clamp_both_sides(tab)
  hold_and_move(tab, blue_place, red_place + vector(gap, 0.0, 0.0), 5)
  tab.pointer_up()
  tab.type("Twist", twist)
  wait(3500ms)
}

pub const bundle_place = vector(-0.57, 0.6, 0.0)
pub const above_bag = vector(2.0, 0.6, -0.2)

pub fn ease_to_bag(tab: BrowserTab) {
  hold_and_move(tab, bundle_place, above_bag, 26)
  tab.pointer_up()
  wait(2s)
}

// The tent is slack until 4.7 s, when the first gust is nearly over. The coils are ready at 7.2 s.
pub fn coil_between_gusts(tab: BrowserTab, twist: Str = "360") {
  fold(tab, "0")
  tab.type("Twist", twist)
  wait(2500ms)
}

// The tent is at the bag just as the second gust begins.
pub fn pack_between_gusts(tab: BrowserTab) {
  coil_between_gusts(tab)
  hold_and_move(tab, bundle_place, above_bag, 20)
  tab.pointer_up()
  wait(2s)
}

// The one piece of text that a selector finds.
fn only_text(tab: BrowserTab, selector: Literal) -> Text {
  [text] = tab.texts(css(selector)) else panic("there should be just one {selector}")
  text
}

fn number_in(text: Str) -> Int { text.to_int() else panic("{text} should be a number") }

// The width and the thickness, in centimeters.
pub fn size_of(tab: BrowserTab) -> (Int, Int) {
  [width, thickness] = tab.texts(css(".reading b")) else panic("there are two gauges")
  (number_in(width), number_in(thickness))
}

// Each reading comes with the bag's limit, as in "183 / 130 cm".
pub fn gauges(tab: BrowserTab) -> List<Text> { tab.texts(css(".reading")) }
pub fn green_gauges(tab: BrowserTab) -> List<Text> { tab.texts(css(".fits .reading")) }

pub const it_fits = "It fits! Take it by the middle, and ease it over to the bag. Slowly…"

pub fn coach_lines(tab: BrowserTab) -> List<Text> { tab.texts(css(".coach p")) }

pub fn coach_says(tab: BrowserTab, words: Str) -> Bool {
  coach_lines(tab).any(line => line.contains(words))
}

// As a percentage.
pub fn grip_of(tab: BrowserTab) -> Int {
  number_in(tab.attribute(css(".grip"), "aria-valuenow") else panic("the meter has a value"))
}

// These are empty while there's no windsock.
pub fn windsock_words(tab: BrowserTab) -> Text {
  tab.texts(css(".windsock :is(b, span)")).join(" ")
}

pub fn victory_title(tab: BrowserTab) -> Text { only_text(tab, ".victory b") }
pub fn victory_buttons(tab: BrowserTab) -> List<Text> { tab.texts(css(".victory button")) }

pub fn bag_and_weather(tab: BrowserTab) -> List<Text> {
  tab.texts(css(":is(.bags, .weathers) [aria-pressed=true] b"))
}

pub const no_best_times: List<Text> = ["No best time", "No best time", "No best time"]

// These go from the largest bag to the smallest.
pub fn best_times(tab: BrowserTab) -> List<Text> { tab.texts(css(".best")) }

pub fn colors_on(tab: BrowserTab) -> List<Text> { tab.texts(css(".clamp-chip [aria-pressed]")) }

pub fn colors_selected(tab: BrowserTab) -> List<Text> {
  tab.texts(css(".clamp-chip [aria-pressed=true]"))
}

pub fn tent_height(tab: BrowserTab) -> Text { only_text(tab, ".hoist b") }

// The selected clamp's twist, roll and height.
pub fn clamp_settings(tab: BrowserTab) -> List<Text> { tab.texts(css(".slider b")) }

pub fn shapes_made(tab: BrowserTab) -> List<Text> { tab.texts(css(".made b")) }

pub fn clock_of(tab: BrowserTab) -> Text { tab.texts(css(".tally dd"))[0] }
pub fn energy_of(tab: BrowserTab) -> Text { tab.texts(css(".tally dd"))[1] }
pub fn bursts_of(tab: BrowserTab) -> Int { number_in(only_text(tab, ".bursts dd")) }
