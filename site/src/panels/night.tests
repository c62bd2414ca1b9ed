import test_tabs { BrowserTab, css, role, wait }
import ../helpers {
  answer, canvas, colors_at, is_black, monday, open_at, open_in_the_dark, sleep_until_morning,
  stars_earned, wait_for_the_beam, wait_for_the_dark, wait_for_the_questions, walk,
}
import ../rules/pitching { pitch }
import ../screens { Screen, misfits, notices }

with test_tabs

const enough = "I've seen enough"

// Monday's beam has been on for this long. Left alone, it's out after about 7.7 s.
fn open_in_the_light(time: Duration) -> BrowserTab {
  tab = open_at(monday)
  tab.press("f")
  wait_for_the_beam(tab)
  wait(time)
  tab
}

fn time_until_dark(tab: BrowserTab) -> Duration {
  var time = 0s
  while tab.is_disabled("Step high") {
    wait(100ms)
    time += 100ms
  }

  time
}

fn has_every_high_step(tab: BrowserTab) -> Bool {
  tab.texts(css("#high-steps-left")) == ["3 high steps left"]
}

test "F ends the wait, and the walk, the questions and the stars are as they would have been" {
  set_time_limit(120s)  // It keeps two tabs painting.
  hurried = open_in_the_light(5700ms)
  hurried.press("f")
  expect time_until_dark(hurried) <= 1s and has_every_high_step(hurried)
  reports = [hurried, open_in_the_dark(monday)].map(tab => {
    walk(tab, "right", 16)
    tab.press("space")
    walk(tab, "right", 25)
    wait_for_the_questions(tab)
    answer(tab, [400, 410, 390])
    expect stars_earned(tab) == "3 of 3 stars"
    tab.texts(css(".verdict, .tally, .memory :is(h3, p, #errors)"))
  })

  expect reports[0] == reports[1]
}

test "the wait ends within a second even if F is pressed as the beam comes on" {
  tab = open_at(monday)
  tab.set_frame_rate(each(12, 60))
  tab.press("f")
  wait_for_the_beam(tab)
  tab.press("f")
  expect time_until_dark(tab) <= 1s
}

// The field and the button are wholly on the screen, with nothing over the button.
fn fits_the_sweep(tab: BrowserTab, screen: Screen) -> Bool {
  button = tab.bounding_box(enough)
  others =
    tab.bounding_boxes(css("#field, .allowance :is(h2, p), .pips, .step-high")) + notices(tab)
  boxes = [tab.bounding_box(css(canvas)), button]
  min(button.width, button.height) >= 44.0
    and boxes.all(box => screen.holds(box))
    and not others.any(box => box.overlaps(button))
    and not tab.overflows_horizontally(css("html, .seen-enough"))
}

test "the button ends the wait on the smallest screens, and pressing on there spends nothing" {
  set_time_limit(120s)  // It watches most of a sweep.
  (width, height) = each((320, 480), (480, 300))
  tab = open_in_the_light(5700ms)
  tab.resize(width, height)
  expect fits_the_sweep(tab, Screen { width, height })
  big_button = tab.bounding_box("Step high")
  tab.click(enough)
  for _ in 0..10 {
    wait(100ms)
    tab.pointer_down()
    tab.pointer_up()
  }

  expect tab.is_enabled("Step high") and has_every_high_step(tab)
  expect tab.bounding_box("Step high") == big_button and not tab.is_visible(enough)
}

test "the field and the button are on any screen from 320 by 480, either way up" {
  set_time_limit(120s)  // It tries 50 screens.

  // Wednesday has the longest name, which the button is beside.
  tab = open_at("/?night=wednesday&pitch=1")
  tab.press("f")
  wait_for_the_beam(tab)
  expect misfits(tab, fits_the_sweep) == []
}

test "they're in view too on a later night, with a notice that nothing can be saved" {
  set_time_limit(120s)  // It plays two nights.
  (width, height) = each((320, 480), (480, 300))
  tab = open_in_the_light(1s)
  tab.resize(width, height)
  tab.set_storage_full(true)
  tab.press("f")
  wait_for_the_dark(tab)
  sleep_until_morning(tab)
  tab.click("Switch on the flashlight")
  wait_for_the_beam(tab)
  expect tab.is_visible(role(:alert)) and fits_the_sweep(tab, Screen { width, height })

  // Last night's press doesn't count for this one.
  expect 7500ms <= time_until_dark(tab) <= 7900ms
}

test "a second F changes nothing, and one in the dark shows nothing" {
  set_time_limit(120s)  // It keeps two tabs painting.
  pressed_at = each(1s, 5700ms)
  once = open_in_the_light(pressed_at)
  once.press("f")
  expected = time_until_dark(once)
  twice = open_in_the_light(pressed_at)
  twice.press("f")
  wait(200ms)
  twice.press("f")
  expect 200ms + time_until_dark(twice) == expected

  twice.press("f")
  field = pitch(:monday, 3).solution.layout
  secrets = field.ropes.map(rope => rope.line.at(0.5)) + field.tents.map(tent => tent.center)
  for _ in 0..10 {
    wait(100ms)
    expect colors_at(twice, secrets).all(is_black) and twice.is_enabled("Step high")
  }
}

type Mispress = held_key | early_key | early_click | right_click

test "an F that's held or too early doesn't end the wait, and nor does a right click" {
  set_time_limit(120s)  // It watches a whole sweep.
  mispress = each(Mispress.all)
  tab = open_at(monday)
  tab.key_down("f")
  if mispress != :held_key { tab.key_up("f") }
  wait(500ms)
  if mispress == :early_key { tab.press("f") }
  if mispress == :early_click {
    // A test can't point at a disabled button by its name. It's in this corner.
    tab.point_at(css(".allowance"), tab.bounding_box(css(".allowance")).width - 20.0, 20.0)
    tab.pointer_down()
  }

  wait_for_the_beam(tab)
  if mispress == :early_click { tab.pointer_up() }
  for _ in 0..19 {
    wait(300ms)
    if mispress == :held_key { tab.key_repeat("f") }
  }

  if mispress == :right_click { tab.right_click(enough) }
  expect 7500ms <= 5700ms + time_until_dark(tab) <= 7900ms and has_every_high_step(tab)
}

test "F ends the flickering too" {
  tab = open_in_the_light(7300ms)
  expect tab.texts(css(".caption")) == ["No, no, no…"] and tab.is_enabled(enough)
  tab.press("f")
  expect time_until_dark(tab) <= 100ms
}

test "Enter presses the button, and the keys still work once it has gone" {
  tab = open_in_the_light(1s)
  tab.press_in(enough, "enter")
  expect time_until_dark(tab) <= 1s and has_every_high_step(tab)
  walk(tab, "up", 2)
  sleep_until_morning(tab)
  expect tab.texts(css("#story")) == ["You walked 0.6 m and woke nobody."]
}

test "a second finger can press the button while the first waits on the field" {
  tab = open_in_the_light(1s)
  tab.finger_down(css(canvas), 20.0, 20.0)
  tab.finger_down(enough, 20.0, 20.0, finger: 2)
  tab.finger_up(finger: 2)
  expect time_until_dark(tab) <= 1s and has_every_high_step(tab)
}
