import test_tabs { BrowserTab, css, wait }
import ./helpers {
  canvas, colors_at, is_rope_colored, monday, open_at, sleep_until_morning, wait_for_the_dark, walk,
}

with test_tabs

// Does all that a player, or another tab, can do to the page, with a key and the pointer held down
// together. They both push the camper north.
fn meddle(tab: BrowserTab) {
  tab.key_down("up")
  tab.point_at(css(canvas), 60.0, 60.0)
  tab.pointer_down()
  for key in ["f", "m", "enter", "escape", "r", "n"] {
    tab.press(key)
    wait(100ms)
  }

  tab.store(:local, "logbook", `{"best": {"monday": 3}, "creeps": []}`)
  tab.pointer_up()
  tab.key_up("up")
  tab.hide()
  wait(1m)
  tab.show()
  tab.resize(1100, 760)
}

test "nothing that's done to the page during a night changes its field, or forgets its walk" {
  tab = open_at(monday)
  tab.click("Switch on the flashlight")
  wait(2s)
  meddle(tab)
  wait_for_the_dark(tab)
  walk(tab, "right", 18)
  wait(500ms)
  walk(tab, "left", 1)
  wait(500ms)
  tab.press("space")
  meddle(tab)
  expect tab.texts(css(".awake")) == ["Tomasz ×2"]
  expect tab.texts(css("#high-steps-left")) == ["2 high steps left"]
  sleep_until_morning(tab)
  tab.click("Show a clean route")
  wait(200ms)

  // The route is painted over one of the pegs, so this looks at the ends by the tents.
  ropes = pitch(:monday, 3).solution.layout.ropes
  expect colors_at(tab, ropes.map(rope => rope.line.at(0.1))).all(is_rope_colored)
  expect tab.texts(css(".tally .trip")) == ["2 trips"]
}
