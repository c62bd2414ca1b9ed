import test_tabs { BrowserTab, css, wait }
import ../helpers {
  blunder_home, color_at, colors_at, is_rope_colored, monday, open_in_the_dark, saturday,
  sleep_until_morning, stagger, walk,
}
import ../rules/geometry { Point }

with test_tabs

fn is_painted(tab: BrowserTab, x: Int, y: Int, color: (Int, Int, Int)) -> Bool {
  found = color_at(tab, Point { x, y })
  (found.r, found.g, found.b) == color
}

test "the morning's map shows each thing where it happened" {
  set_time_limit(120s)  // It walks 49 strides, and replays them.
  tab = open_in_the_dark(monday)
  blunder_home(tab)
  footprint = (39, 64, 31)
  expect is_painted(tab, 154, 744, footprint) and not is_painted(tab, 154, 800, footprint)

  // These are the trip, the needless high step, the good one and the near miss.
  expect is_painted(tab, 653, 732, (224, 49, 39))
  expect is_painted(tab, 490, 758, (185, 138, 245))
  expect is_painted(tab, 770, 706, (255, 224, 102))
  expect is_painted(tab, 1244, 576, (255, 140, 26))

  // The early high step's dashed line crosses the path at x = 540, and is tied to the rope.
  expect is_painted(tab, 575, 732, (22, 89, 201))
  expect color_at(tab, Point { x: 540, y: 732 }).b > 190

  // Tomasz has a red tag, and Wanjiru slept through it.
  expect is_painted(tab, 810, 402, (179, 36, 28))
    and color_at(tab, Point { x: 789, y: 1001 }).g > 200

  // The ropes are where the flashlight showed them.
  expect is_rope_colored(color_at(tab, Point { x: 750, y: 577 }))
    and is_rope_colored(color_at(tab, Point { x: 775, y: 872 }))
}

fn sleep_here(tab: BrowserTab) {
  sleep_until_morning(tab)
  wait(3s)
}

test "a trip is on the map even if the camper lay down right after it" {
  tab = open_in_the_dark(monday)
  walk(tab, "right", 18)
  sleep_here(tab)
  expect is_painted(tab, 653, 732, (224, 49, 39))
}

test "no other kind of symbol is hidden by the camper who lay down on it" {
  // These end at a near miss, a needless high step, a good one, and a dashed line's tie.
  (low, high, x, color) = each(
    (17, 0, 608, (255, 140, 26)),
    (4, 4, 380, (185, 138, 245)),
    (16, 4, 740, (255, 224, 102)),
    (16, 3, 653, (22, 89, 201)),
  )
  tab = open_in_the_dark(monday)
  walk(tab, "right", low)
  if high > 0 { tab.press("space") }
  walk(tab, "right", high)
  sleep_here(tab)
  expect is_painted(tab, x, 732, color)
}

// Whether there's white writing across a point. This is true of any digit, in any font.
fn has_number_at(tab: BrowserTab, x: Int, y: Int) -> Bool {
  across = List.filled_by(11, n => Point { x: x - 10 + 2 * n, y })
  colors_at(tab, across).any(color => color.r > 230 and color.g > 230 and color.b > 240)
}

test "two trips at one knot have a larger burst with a number on it, and a lone trip doesn't" {
  tab = open_in_the_dark(saturday)
  stagger(tab, "right", 30)
  sleep_here(tab)
  expect tab.texts(css(".tally .trip")) == ["5 trips"]
  expect [537, 646, 989].map(x => has_number_at(tab, x, 841)) == [true, true, false]
  expect [537, 646, 989].map(x => is_painted(tab, x, 875, (224, 49, 39))) == [true, true, false]
  expect is_painted(tab, 989, 841, (224, 49, 39))
}

test "each high step of the clean route has a number, and two that are end to end are parted" {
  tab = open_in_the_dark(saturday)
  sleep_here(tab)
  tab.click("Show a clean route")
  wait(200ms)

  // They run from x = 480 to 600, from there to 720, and from 960 to 1080.
  expect [540, 600, 660, 1020].map(x => has_number_at(tab, x, 841)) == [true, false, true, true]
  expect [578, 587, 600].map(x => color_at(tab, Point { x, y: 841 }).g > 200) == [true, false, true]
}
