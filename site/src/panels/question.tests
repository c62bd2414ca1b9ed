import test_tabs { BrowserTab, css, role, wait }
import ../helpers {
  answer, canvas, colors_at, give_up, is_black, mark, monday, open_at_the_questions,
  open_in_the_dark, point_at, saturday, scale_of, stars_on_monday, wait_for_the_questions, walk,
}
import ../rules/geometry { Point, Segment }
import ../rules/pitching { pitch }
import ../screens { Screen, misfits, notices }

with test_tabs

const first = "Question 1 of 3: north-east."
const second = "Question 2 of 3: due east."
const third = "Question 3 of 3: south-east."
const no_mark = "Press on the field, or use Left and Right."

fn shown(tab: BrowserTab) -> List<Text> { tab.texts(css(".caption, #mark")) }

test "the three questions come one at a time, and each waits for a mark to be confirmed" {
  tab = open_at_the_questions(saturday)
  expect tab.texts(css("h2")) == ["Where's the first rope or tent on this line?"]
  for key in ["enter", "up", "s"] { tab.press(key) }
  tab.hover("That's where")
  tab.pointer_down()
  tab.pointer_up()
  expect shown(tab) == [first, no_mark]
  for _ in 0..15 { tab.press("left") }
  expect shown(tab) == [first, "Your mark is 260 cm out."]
  tab.click("That's where")
  expect shown(tab) == [second, no_mark]
  for key in ["a", "d", "d", "right", "a"] { tab.press(key) }
  expect shown(tab) == [second, "Your mark is 420 cm out."]
  tab.press("enter")
  expect shown(tab) == [third, no_mark]
  tab.press("shift+right")
  tab.press("shift+enter")
  expect tab.texts(css("h2")) == ["You slept on the grass"]
}

test "Escape ends the questions, and does nothing before them" {
  tab = open_in_the_dark(monday)
  tab.click("Give up and sleep on the grass")
  tab.press("escape")
  wait_for_the_questions(tab)
  tab.press("escape")
  expect tab.texts(css("h2")) == ["You slept on the grass"]
}

test "the field is black but for the start, the line that's asked about and the mark" {
  field = pitch(:monday, 3).solution.layout
  lines = [50, 732, 1230].map(y => Segment { from: field.start, to: Point { x: 1550, y } })
  feet = [Point { x: 1354, y: 744 }, Point { x: 1324, y: 720 }]
  secrets = field.ropes.map(it => it.line.at(0.5)) + field.tents.map(it => it.center) + feet
  tab = open_in_the_dark(monday)
  tab.key_down("right")
  wait(5s)
  wait_for_the_questions(tab)
  tab.key_up("right")
  for line in lines {
    beside_the_mark = line.at_distance(400.0).plus(Point { x: 0, y: 18 })
    sights = [field.start, line.at(0.99), beside_the_mark]
    wait(100ms)
    expect colors_at(tab, sights).map(is_black) == [false, false, true]
    mark(tab, 400)
    wait(100ms)
    expect colors_at(tab, sights).map(is_black) == [false, false, false]

    // The line looks the same where it meets a rope or a tent as it does anywhere else.
    along = colors_at(tab, [100.0, 533.0, 572.0, 1290.0].map(it => line.at_distance(it)))
    expect along.all(color => color == along[0])
    hidden = (secrets + lines.map(it => it.at(0.5))).filter(
      point => line.closest_to(point).distance_to(point) > 7.0
    )
    expect colors_at(tab, hidden).all(is_black)
    tab.press("enter")
  }
}

test "the page says the same during the questions, whatever the field" {
  screens = [monday, saturday].map(address => {
    tab = open_at_the_questions(address)
    answer(tab, [340])
    mark(tab, 410)
    tab.texts(css("body"))
  })

  expect screens[0] == screens[1]
}

test "pressing or dragging puts the mark at the line's nearest point, and hovering doesn't" {
  tab = open_at_the_questions(saturday)
  answer(tab, [400])
  point_at(tab, 500, 300)
  tab.right_click(css(canvas))
  expect shown(tab) == [second, no_mark]
  point_at(tab, 500, 300)
  tab.pointer_down()
  expect shown(tab) == [second, "Your mark is 380 cm out."]
  for (x, distance) in [(1590, 1430), (20, 0), (1700, 1430), (843, 723)] {
    point_at(tab, x, 1000)
    expect shown(tab) == [second, "Your mark is {distance} cm out."]
  }

  tab.pointer_up()
  point_at(tab, 500, 300)
  tab.press("left")
  expect shown(tab) == [second, "Your mark is 713 cm out."]
}

test "a key that's held from the walk makes no mark, and the stars don't wait for an answer" {
  tab = open_in_the_dark(monday)
  walk(tab, "right", 16)
  tab.press("space")
  tab.key_down("right")
  wait_for_the_questions(tab)
  for _ in 0..10 {
    tab.key_repeat("right")
    wait(100ms)
  }

  tab.key_up("right")
  for key in ["space", "f"] { tab.press(key) }
  expect shown(tab) == [first, no_mark]
  tab.reload()
  expect stars_on_monday(tab) == "3 of 3 stars"
}

test "an arrow key repeats while it's held, and Enter doesn't" {
  tab = open_at_the_questions(monday)
  tab.key_down("enter")
  tab.key_down("right")
  for _ in 0..3 { tab.key_repeat("right") }
  tab.key_repeat("enter")
  tab.key_up("enter")
  expect shown(tab) == [first, "Your mark is 430 cm out."]
  tab.click("That's where")
  tab.key_repeat("right")
  expect shown(tab) == [second, no_mark]
}

test "a finger that's still down from the walk makes no mark, and a new one does" {
  tab = open_in_the_dark(monday)
  scale = scale_of(tab)
  tab.finger_down(css(canvas), 1410.0 * scale, 732.0 * scale)
  wait(5s)
  wait_for_the_questions(tab)
  tab.finger_move(css(canvas), 900.0 * scale, 700.0 * scale)
  expect shown(tab) == [first, no_mark]
  tab.finger_down(css(canvas), 60.0 * scale, 732.0 * scale, finger: 2)
  tab.finger_up(finger: 2)
  tab.finger_move(css(canvas), 700.0 * scale, 700.0 * scale)
  tab.finger_up()
  expect shown(tab) == [first, "Your mark is 0 cm out."]
}

test "Space presses no button, and Enter confirms unless the focus is on Skip to morning" {
  tab = open_at_the_questions(monday)
  for (button, next) in [("Turn the sound off", second), ("That's where", third)] {
    mark(tab, 400)
    before = shown(tab)
    for target in ["Skip to morning", button] {
      for key in ["space", "shift+space", "ctrl+space", "f"] { tab.press_in(target, key) }
    }

    expect shown(tab) == before
    tab.press("enter")
    expect shown(tab) == [next, no_mark] and tab.is_visible("Turn the sound off")
  }

  tab.press_in("Skip to morning", "enter")
  expect tab.texts(css("h2")) == ["You slept on the grass"]
}

fn press_and_slide_off(tab: BrowserTab, button: Str) {
  tab.hover(button)
  tab.pointer_down()
  point_at(tab, 800, 600)
  tab.pointer_up()
}

// This takes the focus away first, so that Tab is what brings it there.
fn tab_to_skip(tab: BrowserTab) {
  tab.focus("That's where")
  tab.press("tab")
  expect tab.is_focused("Skip to morning")
}

test "Enter confirms after the mouse has been on Skip to morning, and skips after tabbing to it" {
  tab = open_at_the_questions(monday)
  if each(true, false) {
    press_and_slide_off(tab, "Skip to morning")
  } else {
    tab.right_click("Skip to morning")
  }

  tab.press("right")
  tab.press("enter")
  expect shown(tab) == [second, no_mark]
  tab_to_skip(tab)
  tab.press("enter")
  expect tab.stored(:local, "logbook") == `{"best":{},"errors":[300]}`
}

test "whichever button the mouse has been on, and wherever the focus was, Enter confirms" {
  button = each("Skip to morning", "That's where", "Turn the sound off")
  is_right_click = each(false, true)
  tab = open_at_the_questions(saturday)
  for earlier in [none, some("Turn the sound off"), some("Skip to morning")] {
    if earlier is some(target) { tab.focus(target) }
    if is_right_click { tab.right_click(button) } else { press_and_slide_off(tab, button) }
    answer(tab, [400])
  }

  expect tab.stored(:local, "logbook") == `{"best":{},"errors":[-58,10,-260]}`
}

// The field, the question and both buttons are wholly on the screen, with no notice over them.
fn fits_the_question(tab: BrowserTab, screen: Screen) -> Bool {
  boxes = tab.bounding_boxes(css("#field, h2, .replies button"))
  boxes.size == 4
    and boxes.all(box => screen.holds(box))
    and not notices(tab).any(notice => boxes.any(box => notice.overlaps(box)))
    and not tab.overflows_horizontally(css("html, .replies button"))
}

test "the field and both buttons are on any screen from 320 by 480, either way up" {
  set_time_limit(120s)  // It tries 50 screens.
  tab = open_at_the_questions(monday)
  expect misfits(tab, fits_the_question) == []
}

test "they're on a short screen too after scrolling down to give up" {
  (width, height) = each((480, 300), (320, 480))
  tab = open_in_the_dark(saturday)
  tab.resize(width, height)
  give_up(tab)
  expect fits_the_question(tab, Screen { width, height })
}

test "the notice that the stars couldn't be saved hides none of them" {
  tab = open_in_the_dark(monday)
  tab.set_storage_full(true)
  tab.key_down("right")
  wait(5s)
  wait_for_the_questions(tab)
  expect tab.is_visible(role(:alert))
  for (width, height) in [(1280, 800), (480, 300), (844, 300), (320, 480)] {
    tab.resize(width, height)
    expect fits_the_question(tab, Screen { width, height })
  }
}

test "no amount of clicking about breaks the questions" {
  set_time_limit(120s)  // It takes 40 random steps.
  open_at_the_questions(saturday).run_random_steps(40)
}
