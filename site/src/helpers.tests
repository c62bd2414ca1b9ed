// Ways for a page test to play, and to look at the canvas.
//
// A run of a test gets 30 s, which is plenty for a night. One that takes about 10 s or more asks
// for longer, in case the machine is slow, and says why. Stet takes `set_time_limit` only in the
// test itself, so no helper can do that for it.
import test_tabs { BrowserTab, TestColor, becomes_true, css, open_tab, wait }
import ./rules/geometry { Point }
import ./rules/layout { field_width }

pub const canvas = "#field"

pub fn open_at(address: Str) -> BrowserTab {
  tab = open_tab(address)
  tab.set_frame_rate(10)
  tab
}

// This returns within 20 ms of the frame in which the beam comes on.
pub fn wait_for_the_beam(tab: BrowserTab) {
  while not tab.has_text(css(".caption"), "Remember the ropes") { wait(20ms) }
}

pub fn wait_for_the_dark(tab: BrowserTab) {
  expect becomes_true(10s, () => tab.is_enabled("Step high"))
}

// Opens the campsite that a link names, and waits for its light to go out.
pub fn open_in_the_dark(address: Str) -> BrowserTab {
  tab = open_at(address)
  tab.click("Switch on the flashlight")
  wait_for_the_dark(tab)
  tab
}

pub fn wait_for_the_questions(tab: BrowserTab) {
  expect becomes_true(10s, () => tab.is_visible("Skip to morning"))
}

pub fn skip_the_questions(tab: BrowserTab) {
  wait_for_the_questions(tab)
  tab.click("Skip to morning")
}

pub fn give_up(tab: BrowserTab) {
  tab.click("Give up and sleep on the grass")
  wait_for_the_questions(tab)
}

pub fn sleep_until_morning(tab: BrowserTab) {
  give_up(tab)
  skip_the_questions(tab)
}

// Moves the mark by the keys, so the distance has to be a multiple of 10 cm.
pub fn mark(tab: BrowserTab, distance: Int) {
  for _ in 0..=(distance - 400).abs() / 10 {
    tab.press(if distance < 400 { "left" } else { "right" })
  }
}

pub fn answer(tab: BrowserTab, distances: [Int]) {
  for distance in distances {
    mark(tab, distance)
    tab.press("enter")
  }
}

// Taps a key for each stride, and waits long enough for a high one.
pub fn walk(tab: BrowserTab, key: Str, strides: Int) {
  for _ in 0..strides {
    tab.press(key)
    wait(500ms)
  }
}

// This waits long enough for a stumble after each stride.
pub fn stagger(tab: BrowserTab, key: Str, strides: Int) {
  for _ in 0..strides {
    tab.press(key)
    wait(1100ms)
  }
}

// How many of the screen's pixels there are to a centimeter of the field.
pub fn scale_of(tab: BrowserTab) -> F64 { tab.bounding_box(css(canvas)).width / F64(field_width) }

pub fn point_at(tab: BrowserTab, x: Int, y: Int) {
  scale = scale_of(tab)
  tab.point_at(css(canvas), F64(x) * scale, F64(y) * scale)
}

pub fn color_at(tab: BrowserTab, point: Point) -> TestColor { colors_at(tab, [point])[0] }

pub fn colors_at(tab: BrowserTab, points: [Point]) -> List<TestColor> {
  scale = scale_of(tab)
  points.map(point => tab.color_at(css(canvas), F64(point.x) * scale, F64(point.y) * scale))
}

pub fn is_over_the_field(tab: BrowserTab, target: Str) -> Bool {
  field = tab.bounding_box(css(canvas))
  tab.is_visible(target) and tab.bounding_boxes(target).any(box => box.overlaps(field))
}

pub fn is_black(color: TestColor) -> Bool { (color.r, color.g, color.b) == (6, 8, 18) }

// A rope is almost white, and the grass has far less blue in it, by any light.
pub fn is_rope_colored(color: TestColor) -> Bool { color.b > 170 }

// These read a row of stars as a screen reader does, as in "2 of 3 stars".
pub fn stars_earned(tab: BrowserTab) -> Text? { stars_in(tab, ".verdict") }
pub fn stars_on_monday(tab: BrowserTab) -> Text? { stars_in(tab, "[aria-label=Monday]") }

fn stars_in(tab: BrowserTab, holder: Str) -> Text? {
  tab.attribute(css("{holder} .stars"), "aria-label")
}

// On this campsite the camper starts at (120, 732), and bed is 41 strides due east. Tomasz's rope
// crosses that line at x = 652.8, in the 18th stride, and Wanjiru's at x = 692.2, in the 20th.
pub const monday = "/?night=monday&pitch=3"

// On this one the camper starts at (120, 841), and the truths are 341.6, 409.7 and 140.2 cm.
pub const saturday = "/?night=saturday&pitch=77"

pub fn open_at_the_questions(address: Str) -> BrowserTab {
  tab = open_in_the_dark(address)
  give_up(tab)
  tab
}

// A walk across Monday's campsite with one of everything in it:
// - a needless high step whose middle is at x = 540, which is 113 cm short of Tomasz's rope
// - a trip on that rope
// - a high step whose middle is at x = 720, which clears Wanjiru's rope but is 28 cm beyond it
// - a near miss of the peg at (1257, 605), from (1230, 612)
pub fn blunder_home(tab: BrowserTab) {
  walk(tab, "right", 12)
  tab.press("space")
  walk(tab, "right", 6)
  tab.press("space")
  wait(500ms)
  walk(tab, "right", 19)
  walk(tab, "up", 4)
  walk(tab, "down", 4)
  walk(tab, "right", 4)
  skip_the_questions(tab)
  wait(4s)
}
