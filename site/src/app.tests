import test_tabs { BrowserTab, css, open_blank_tab, role, wait }
import ./helpers {
  is_over_the_field, monday, open_at, open_in_the_dark, sleep_until_morning, wait_for_the_dark,
  walk,
}
import ./screens { Screen, misfits }

with test_tabs

fn left(tab: BrowserTab) -> List<Text> { tab.texts(css("#high-steps-left")) }

test "Space starts the night, and isn't spent on a high step while the light is on" {
  tab = open_at(monday)
  tab.press("space")
  wait(2s)
  tab.press("space")
  wait_for_the_dark(tab)
  expect left(tab) == ["3 high steps left"]
}

test "holding Space, or pressing it twice, costs one high step" {
  tab = open_in_the_dark(monday)
  tab.press("space")
  tab.key_down("space")
  walk(tab, "right", 5)
  tab.key_repeat("space")
  tab.key_up("space")
  expect left(tab) == ["2 high steps left"] and tab.count(css(".pips .spent")) == 1
}

test "the button costs one high step however long it's held, and they run out" {
  tab = open_in_the_dark(monday)
  tab.hover("Step high")
  tab.pointer_down()
  walk(tab, "up", 4)
  tab.pointer_up()
  expect left(tab) == ["2 high steps left"]
  tab.press_in("Step high", "enter")
  expect left(tab) == ["1 high step left"]
  for _ in 0..2 {
    walk(tab, "down", 4)
    tab.click("Step high")
    expect left(tab) == ["0 high steps left"]
  }
}

test "a right click on the button spends no high step" {
  tab = open_in_the_dark(monday)
  tab.right_click("Step high")
  expect left(tab) == ["3 high steps left"]
}

test "a right click does nothing on any of the night’s controls" {
  tab = open_in_the_dark(monday)
  before = tab.screen()
  for target in [
    css("#field"),
    "Turn the sound off",
    "Step high",
    "Give up and sleep on the grass",
  ] {
    tab.right_click(target)
    wait(500ms)
    expect tab.screen() == before
  }

  sleep_until_morning(tab)
  expect tab.texts(css("#story")) == ["You walked 0.0 m and woke nobody."]
}

test "each stumble wakes the rope's owner, and a high step wakes nobody" {
  tab = open_in_the_dark(monday)
  walk(tab, "right", 17)
  expect tab.texts(css(".awake")) == []
  walk(tab, "right", 1)
  expect tab.texts(css(".awake")) == ["Tomasz"]
  expect tab.texts(css(".speech")) == ["Tomasz: Take the cheese, but spare us."]
  wait(500ms)
  walk(tab, "left", 1)
  expect tab.texts(css(".speech")) == ["Tomasz: AGAIN?"]
  tab.press("space")
  wait(500ms)
  walk(tab, "right", 5)
  expect tab.texts(css(".awake")) == ["Tomasz ×2"] and tab.count(css(".speech")) == 0
}

test "the hedge stops the camper, and wakes nobody" {
  tab = open_in_the_dark(monday)
  walk(tab, "left", 3)
  expect tab.is_visible("Prickles. That’s the hedge.") and tab.count(css(".awake")) == 0
}

test "the sound can be turned off by its button or by M, and stays off" {
  tab = open_at("/")
  tab.click("Turn the sound off")
  tab.reload()
  expect tab.is_visible("Turn the sound on")
  tab.press("m")
  expect tab.is_visible("Turn the sound off")
}

test "Space steps high even when another button has the focus" {
  tab = open_in_the_dark(monday)
  tab.click("Turn the sound off")
  tab.press("space")
  expect left(tab) == ["2 high steps left"] and tab.is_visible("Turn the sound on")
}

test "Space steps high while Shift is down" {
  tab = open_in_the_dark(monday)
  tab.press("shift+space")
  expect left(tab) == ["2 high steps left"]
}

test "whatever else is held, Space steps high if the arrow keys walk" {
  modifier = each("shift", "ctrl", "alt", "meta")
  tab = open_in_the_dark(monday)
  tab.focus("Turn the sound off")
  walk(tab, "{modifier}+up", 1)
  tab.press("{modifier}+space")
  has_stepped_high = left(tab) == ["2 high steps left"]
  if has_stepped_high { expect tab.is_visible("Turn the sound off") }
  sleep_until_morning(tab)
  expect has_stepped_high == tab.has_text(css("#story"), "You walked 0.3 m")
}

test "on a phone, one finger steers while another steps high, and everything fits" {
  tab = open_blank_tab()
  tab.add_touch_screen()
  tab.resize(360, 640)
  tab.set_frame_rate(10)
  tab.visit(monday)
  expect not tab.overflows_horizontally(css("html"))
  tab.tap("Switch on the flashlight")
  wait_for_the_dark(tab)
  (field, button) = (tab.bounding_box(css("#field")), tab.bounding_box("Step high"))
  expect field.y >= 0.0 and button.y + button.height <= 640.0

  scale = field.width / 1600.0
  tab.finger_down(css("#field"), 600.0 * scale, 732.0 * scale)
  wait(5s)
  tab.finger_down("Step high", 20.0, 20.0, finger: 2)
  tab.finger_up(finger: 2)
  tab.finger_move(css("#field"), 1410.0 * scale, 740.0 * scale)
  wait(9s)
  tab.finger_up()
  tab.tap("Skip to morning")
  expect tab.texts(css("h2")) == ["Like a ghost"] and not tab.overflows_horizontally(css("html"))

  // The next night's button is a long way down, and its sweep mustn't be missed.
  tab.tap("Switch on the flashlight")
  wait(800ms)
  expect tab.bounding_box(css("#field")).y >= 0.0
}

test "on a small phone that's held sideways, the big button is on the screen" {
  tab = open_at(monday)
  tab.resize(640, 360)
  tab.click("Switch on the flashlight")
  wait(800ms)
  button = tab.bounding_box("Step high")
  expect 0.0 <= button.y and button.y + button.height <= 360.0
}

// The whole field shows at a size that can be read, and so does a thumb's worth of the big button.
fn fits_the_walk(tab: BrowserTab, screen: Screen) -> Bool {
  (field, button) = (tab.bounding_box(css("#field")), tab.bounding_box("Step high"))
  field.width >= 200.0
    and screen.holds(field)
    and screen.holds_across(button)
    and min(button.y + button.height, F64(screen.height)) - max(button.y, 0.0) >= 44.0
    and not tab.overflows_horizontally(css("html"))
}

test "the field and the big button are on any screen from 320 by 480, either way up" {
  set_time_limit(120s)  // It tries 50 screens.

  // Friday has the most high steps to show.
  tab = open_in_the_dark("/?night=friday&pitch=1")
  expect misfits(tab, fits_the_walk) == []
}

test "they're on a short screen too when a night is begun from the foot of the morning's report" {
  (width, height) = each((480, 300), (844, 300), (320, 480))
  tab = open_in_the_dark("/?night=sunday&pitch=5")
  tab.resize(width, height)
  sleep_until_morning(tab)
  expect not tab.overflows_horizontally(css("html"))
  tab.click("Switch on the flashlight")
  wait(800ms)
  expect fits_the_walk(tab, Screen { width, height })
}

test "no notice or tooltip is over the field while the flashlight is on" {
  (width, height) = each((480, 300), (844, 390), (320, 480))
  tab = open_in_the_dark(monday)
  tab.resize(width, height)
  tab.set_storage_full(true)
  sleep_until_morning(tab)
  for _ in 0..3 { tab.press_in("Dare a friend", "enter") }
  wait(100ms)
  expect tab.count(css(".toast")) == 3
  tab.press("f")
  wait(1s)
  tab.hover("Turn the sound off")
  wait(1s)
  expect tab.is_visible(role(:tooltip)) and tab.is_visible(role(:alert))
  expect not is_over_the_field(tab, css(".toast"))
  expect not is_over_the_field(tab, role(:tooltip))
  expect not is_over_the_field(tab, role(:alert))
}

test "no amount of clicking about breaks the page" {
  set_time_limit(120s)  // It takes 40 random steps.
  open_in_the_dark(monday).run_random_steps(40)
}

test "F switches on the flashlight for a new night, but there's no second look in the dark" {
  tab = open_in_the_dark(monday)
  tab.press("space")
  tab.press("f")
  expect left(tab) == ["2 high steps left"] and tab.is_enabled("Step high")
  sleep_until_morning(tab)
  tab.press("f")
  expect tab.texts(css(".caption")) == ["You feel for the switch…"]
    and tab.count(css(".spent")) == 0
}
