import test_tabs { BrowserTab, css, wait }
import ./helpers {
  canvas, color_at, is_black, is_rope_colored, monday, open_at, open_in_the_dark, scale_of,
  wait_for_the_dark, walk,
}

with test_tabs

// The leading foot is on the line that the camper walks along, just to one side or the other.
fn has_foot_at(tab: BrowserTab, x: Int, y: Int) -> Bool {
  [-12, 12].any(aside => color_at(tab, Point { x: x + 4, y: y + aside }).r > 150)
}

test "the first screen shows a campsite, but not the one that's about to be played" {
  tab = open_at(monday)
  wait(200ms)
  middles = showpiece.ropes.map(rope => rope.line.at(0.5))
  in_the_beam =
    middles.min_by(it => it.distance_to(Point { x: 900, y: 700 })) else panic("it has ropes")
  expect is_rope_colored(color_at(tab, in_the_beam))
  expect not is_rope_colored(color_at(tab, Point { x: 692, y: 732 }))
}

test "the first screen's beam swings to and fro, unless the browser asks for reduced motion" {
  is_reduced = each(false, true)
  tab = open_at("/")
  tab.set_reduced_motion(is_reduced)
  expect tab.texts(css(".caption"))
    == ["That’s somebody else’s field. Yours is waiting in the dark."]

  // A swing there and back takes about 14 s.
  (north, south) =
    (Point { x: 400, y: showpiece.start.y - 200 }, Point { x: 400, y: showpiece.start.y + 200 })
  var sides = ""
  for _ in 0..18 {
    wait(1s)
    (above, below) = (color_at(tab, north).g, color_at(tab, south).g)
    side = if above > 2 * below { "N" } else if below > 2 * above { "S" } else { "" }
    if not sides.ends_with(side) { sides.add(side) }
  }

  expect sides == if is_reduced { "" } else { "SNS" }
}

test "the canvas is the 16 m by 12.8 m that the ropes are proved to be inside" {
  tab = open_at(monday)
  expect tab.attribute(css(canvas), "width") == "1600"
  expect tab.attribute(css(canvas), "height") == "1280"
}

test "the fastest sweep shows every rope from end to end, and then the dark hides them all" {
  set_time_limit(120s)  // It reads every rope all through a sweep.
  ropes = pitch(:sunday, 5).solution.layout.ropes
  points = ropes.flat_map(rope => [0.1, 0.5, 1.0].map(share => rope.line.at(share)))
  tab = open_at("/?night=sunday&pitch=5")
  tab.click("Switch on the flashlight")
  wait(700ms)
  var unseen = copy points
  for _ in 0..16 {
    wait(300ms)
    unseen.retain(point => not is_rope_colored(color_at(tab, point)))
  }

  expect unseen == []
  wait_for_the_dark(tab)
  expect points.all(point => is_black(color_at(tab, point)))
}

test "the sweep waits while the tab is hidden" {
  tab = open_at(monday)
  tab.click("Switch on the flashlight")
  wait(4300ms)
  tab.hide()
  wait(1m)
  tab.show()
  wait(100ms)
  expect is_rope_colored(color_at(tab, Point { x: 692, y: 732 }))

  // The ropes to the hedge are outside the beam just now.
  expect is_black(color_at(tab, Point { x: 712, y: 38 }))
    and is_black(color_at(tab, Point { x: 649, y: 1242 }))
}

test "the feet go where the keys send them, and leave no trail in the dark" {
  tab = open_in_the_dark(monday)
  expect has_foot_at(tab, 120, 732)
  walk(tab, "w", 3)
  walk(tab, "right", 5)
  expect has_foot_at(tab, 270, 642)
  expect not has_foot_at(tab, 120, 732) and not has_foot_at(tab, 330, 642)
}

test "the camper walks to a pointer that's held down, and stops when the touch is interrupted" {
  tab = open_in_the_dark(monday)
  scale = scale_of(tab)
  tab.point_at(css(canvas), 420.0 * scale, 732.0 * scale)
  tab.pointer_down()
  wait(4s)
  tab.pointer_up()
  tab.point_at(css(canvas), 420.0 * scale, 200.0 * scale)
  wait(1s)
  expect has_foot_at(tab, 420, 732)

  tab.finger_down(css(canvas), 1400.0 * scale, 732.0 * scale)
  wait(100ms)
  tab.cancel_touch()
  wait(3s)
  expect has_foot_at(tab, 450, 732) and not has_foot_at(tab, 480, 732)
}

test "a second finger that brushes the field doesn't stop the camper" {
  tab = open_in_the_dark(monday)
  scale = scale_of(tab)
  tab.finger_down(css(canvas), 420.0 * scale, 732.0 * scale)
  wait(500ms)
  tab.finger_down(css(canvas), 900.0 * scale, 732.0 * scale, finger: 2)
  tab.finger_up(finger: 2)
  wait(3s)
  expect has_foot_at(tab, 420, 732)
}

test "whichever of two fingers moves or lifts, the camper heads for the latest that's still down" {
  (moved, lifted, goal) = each(
    (1, none, 300),
    (2, none, 360),
    (1, some(1), 300),
    (2, some(1), 360),
    (1, some(2), 360),
    (2, some(2), 240),
  )
  tab = open_in_the_dark(monday)
  scale = scale_of(tab)
  tab.finger_down(css(canvas), 240.0 * scale, 732.0 * scale, finger: 1)
  tab.finger_down(css(canvas), 300.0 * scale, 732.0 * scale, finger: 2)
  tab.finger_move(css(canvas), 360.0 * scale, 732.0 * scale, finger: moved)
  if lifted is some(finger) { tab.finger_up(finger: finger) }
  wait(3s)
  expect has_foot_at(tab, goal, 732) and not has_foot_at(tab, goal + 30, 732)
}

test "a key that's held when the window is left doesn't keep the camper walking" {
  tab = open_in_the_dark(monday)
  tab.key_down("right")
  wait(200ms)
  tab.hide()
  tab.show()
  wait(3s)
  expect has_foot_at(tab, 150, 732) and not has_foot_at(tab, 180, 732)
}
