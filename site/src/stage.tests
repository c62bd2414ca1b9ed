import test_tabs { BrowserTab, css, wait }
import ./helpers {
  blunder_home, canvas, color_at, colors_at, is_black, is_rope_colored, monday, open_at,
  open_in_the_dark, saturday, scale_of, sleep_until_morning, stagger_east, wait_for_the_dark, walk,
}

with test_tabs

// The leading foot is on the line that the camper walks along, just to one side or the other.
fn has_foot_at(tab: BrowserTab, x: Int, y: Int) -> Bool {
  [-12, 12].any(aside => color_at(tab, Point { x: x + 4, y: y + aside }).r > 150)
}

test "the first screen shows a campsite, but not the one that's about to be played" {
  tab = open_at(monday)
  wait(200ms)
  middles = showpiece.ropes.map(rope => rope.line.at(0.5))
  in_the_beam =
    middles.min_by(it => it.distance_to(Point { x: 900, y: 700 })) else panic("it has ropes")
  expect is_rope_colored(color_at(tab, in_the_beam))
  expect not is_rope_colored(color_at(tab, Point { x: 692, y: 732 }))
}

test "the canvas is the 16 m by 12.8 m that the ropes are proved to be inside" {
  tab = open_at(monday)
  expect tab.attribute(css(canvas), "width") == "1600"
  expect tab.attribute(css(canvas), "height") == "1280"
}

test "the fastest sweep shows every rope from end to end, and then the dark hides them all" {
  set_time_limit(120s)
  ropes = pitch(:sunday, 5).solution.layout.ropes
  points = ropes.flat_map(rope => [0.1, 0.5, 1.0].map(share => rope.line.at(share)))
  tab = open_at("/?night=sunday&pitch=5")
  tab.click("Switch on the flashlight")
  wait(700ms)
  var unseen = copy points
  for _ in 0..16 {
    wait(300ms)
    unseen.retain(point => not is_rope_colored(color_at(tab, point)))
  }

  expect unseen == []
  wait_for_the_dark(tab)
  expect points.all(point => is_black(color_at(tab, point)))
}

test "the sweep waits while the tab is hidden" {
  set_time_limit(120s)
  tab = open_at(monday)
  tab.click("Switch on the flashlight")
  wait(4300ms)
  tab.hide()
  wait(1m)
  tab.show()
  wait(100ms)
  expect is_rope_colored(color_at(tab, Point { x: 692, y: 732 }))

  // The ropes to the hedge are outside the beam just now.
  expect is_black(color_at(tab, Point { x: 712, y: 38 }))
    and is_black(color_at(tab, Point { x: 649, y: 1242 }))
}

test "the feet go where the keys send them, and leave no trail in the dark" {
  set_time_limit(120s)
  tab = open_in_the_dark(monday)
  expect has_foot_at(tab, 120, 732)
  walk(tab, "w", 3)
  walk(tab, "right", 5)
  expect has_foot_at(tab, 270, 642)
  expect not has_foot_at(tab, 120, 732) and not has_foot_at(tab, 330, 642)
}

test "the camper walks to a pointer that's held down, and stops when the touch is interrupted" {
  set_time_limit(120s)
  tab = open_in_the_dark(monday)
  scale = scale_of(tab)
  tab.point_at(css(canvas), 420.0 * scale, 732.0 * scale)
  tab.pointer_down()
  wait(4s)
  tab.pointer_up()
  tab.point_at(css(canvas), 420.0 * scale, 200.0 * scale)
  wait(1s)
  expect has_foot_at(tab, 420, 732)

  tab.finger_down(css(canvas), 1400.0 * scale, 732.0 * scale)
  wait(100ms)
  tab.cancel_touch()
  wait(3s)
  expect has_foot_at(tab, 450, 732) and not has_foot_at(tab, 480, 732)
}

test "a second finger that brushes the field doesn't stop the camper" {
  set_time_limit(120s)
  tab = open_in_the_dark(monday)
  scale = scale_of(tab)
  tab.finger_down(css(canvas), 420.0 * scale, 732.0 * scale)
  wait(500ms)
  tab.finger_down(css(canvas), 900.0 * scale, 732.0 * scale, finger: 2)
  tab.finger_up(finger: 2)
  wait(3s)
  expect has_foot_at(tab, 420, 732)
}

test "whichever of two fingers moves or lifts, the camper heads for the latest that's still down" {
  set_time_limit(120s)
  (moved, lifted, goal) = each(
    (1, none, 300),
    (2, none, 360),
    (1, some(1), 300),
    (2, some(1), 360),
    (1, some(2), 360),
    (2, some(2), 240),
  )
  tab = open_in_the_dark(monday)
  scale = scale_of(tab)
  tab.finger_down(css(canvas), 240.0 * scale, 732.0 * scale, finger: 1)
  tab.finger_down(css(canvas), 300.0 * scale, 732.0 * scale, finger: 2)
  tab.finger_move(css(canvas), 360.0 * scale, 732.0 * scale, finger: moved)
  if lifted is some(finger) { tab.finger_up(finger: finger) }
  wait(3s)
  expect has_foot_at(tab, goal, 732) and not has_foot_at(tab, goal + 30, 732)
}

test "a key that's held when the window is left doesn't keep the camper walking" {
  set_time_limit(120s)
  tab = open_in_the_dark(monday)
  tab.key_down("right")
  wait(200ms)
  tab.hide()
  tab.show()
  wait(3s)
  expect has_foot_at(tab, 150, 732) and not has_foot_at(tab, 180, 732)
}

fn is_painted(tab: BrowserTab, x: Int, y: Int, color: (Int, Int, Int)) -> Bool {
  found = color_at(tab, Point { x, y })
  (found.r, found.g, found.b) == color
}

test "the morning's map marks each thing where it happened" {
  set_time_limit(120s)
  tab = open_in_the_dark(monday)
  blunder_home(tab)
  footprint = (39, 64, 31)
  expect is_painted(tab, 154, 744, footprint) and not is_painted(tab, 154, 800, footprint)

  // These are the trip, the needless high step, the good one and the near miss.
  expect is_painted(tab, 653, 732, (224, 49, 39))
  expect is_painted(tab, 490, 758, (185, 138, 245))
  expect is_painted(tab, 770, 706, (255, 224, 102))
  expect is_painted(tab, 1244, 576, (255, 140, 26))

  // The remembered rope crosses the path at x = 540, and is tied to the real one.
  expect is_painted(tab, 575, 732, (22, 89, 201))
  expect color_at(tab, Point { x: 540, y: 732 }).b > 190

  // Tomasz has a red tag, and Wanjiru slept through it.
  expect is_painted(tab, 810, 402, (179, 36, 28))
    and color_at(tab, Point { x: 789, y: 1001 }).g > 200

  // The ropes are where the flashlight showed them.
  expect is_rope_colored(color_at(tab, Point { x: 750, y: 577 }))
    and is_rope_colored(color_at(tab, Point { x: 775, y: 872 }))
}

fn sleep_here(tab: BrowserTab) {
  sleep_until_morning(tab)
  wait(3s)
}

test "a trip is on the map even if the camper lay down right after it" {
  set_time_limit(120s)
  tab = open_in_the_dark(monday)
  walk(tab, "right", 18)
  sleep_here(tab)
  expect is_painted(tab, 653, 732, (224, 49, 39))
}

test "no other kind of mark is hidden by the camper who lay down on it" {
  set_time_limit(120s)

  // These end at a near miss, a needless high step, a good one, and a remembered rope's tie.
  (low, high, x, color) = each(
    (17, 0, 608, (255, 140, 26)),
    (4, 4, 380, (185, 138, 245)),
    (16, 4, 740, (255, 224, 102)),
    (16, 3, 653, (22, 89, 201)),
  )
  tab = open_in_the_dark(monday)
  walk(tab, "right", low)
  if high > 0 { tab.press("space") }
  walk(tab, "right", high)
  sleep_here(tab)
  expect is_painted(tab, x, 732, color)
}

// Whether there's white writing across a point. This is true of any digit, in any font.
fn has_number_at(tab: BrowserTab, x: Int, y: Int) -> Bool {
  across = List.filled_by(11, n => Point { x: x - 10 + 2 * n, y })
  colors_at(tab, across).any(color => color.r > 230 and color.g > 230 and color.b > 240)
}

test "two trips at one knot have a larger burst with a number on it, and a lone trip doesn't" {
  set_time_limit(120s)
  tab = open_in_the_dark(saturday)
  stagger_east(tab, 30)
  sleep_here(tab)
  expect tab.texts(css(".tally .trip")) == ["5 trips"]
  expect [537, 646, 989].map(x => has_number_at(tab, x, 841)) == [true, true, false]
  expect [537, 646, 989].map(x => is_painted(tab, x, 875, (224, 49, 39))) == [true, true, false]
  expect is_painted(tab, 989, 841, (224, 49, 39))
}

test "each high step of the clean route has a number, and two that are end to end are parted" {
  set_time_limit(120s)
  tab = open_in_the_dark(saturday)
  sleep_here(tab)
  tab.click("Show a clean route")
  wait(200ms)

  // They run from x = 480 to 600, from there to 720, and from 960 to 1080.
  expect [540, 600, 660, 1020].map(x => has_number_at(tab, x, 841)) == [true, false, true, true]
  expect [578, 587, 600].map(x => color_at(tab, Point { x, y: 841 }).g > 200) == [true, false, true]
}
