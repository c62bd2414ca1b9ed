import test_tabs { BrowserTab, becomes_true, css, wait }
import ../helpers {
  blunder_home, color_at, monday, open_at, open_in_the_dark, skip_the_questions,
  sleep_until_morning, wait_for_the_dark, walk,
}
import ../rules/geometry { Point }
import ../rules/pitching { pitch }

with test_tabs

fn stars_shown(tab: BrowserTab) -> Text? { tab.attribute(css(".verdict .stars"), "aria-label") }

test "the report adds up a blundering walk" {
  set_time_limit(120s)
  tab = open_in_the_dark(monday)
  blunder_home(tab)
  expect tab.texts(css("h2")) == ["Home, but not quietly"] and stars_shown(tab) == "1 of 3 stars"

  // That's 49 strides of 30 cm, and the average of 113 cm too soon and 28 cm too late.
  expect tab.texts(css("#story")) == ["You walked 14.7 m and woke Tomasz."]
  expect tab.texts(css(".tally li"))
    == ["1 trip", "1 near miss", "1 good high step", "1 needless high step"]
  expect tab.texts(css(".memory h3")) == ["The ropes crept closer"]
  expect tab.texts(css(".memory p")) == ["On average, you expected them 43 cm too soon."]
  gauge = tab.bounding_box(css(".gauge"))
  dots = tab.bounding_boxes(css(".gauge i"))
    .map(dot => (dot.x + dot.width / 2.0 - gauge.x) / gauge.width)
  expect dots.map(share => share.to_fixed(2)) == ["0.22", "0.57"]
  expect tab.stored(:local, "logbook") == `{"best":{"monday":1},"creeps":[113,-28]}`
}

test "a camper who gives up gets a report too, and can see the route that they missed" {
  set_time_limit(120s)
  tab = open_in_the_dark(monday)
  walk(tab, "right", 18)
  for key in ["left", "right", "right", "right"] {
    wait(500ms)
    walk(tab, key, 1)
  }

  sleep_until_morning(tab)
  wait(2s)
  expect tab.texts(css("h2")) == ["You slept on the grass"] and stars_shown(tab) == "0 of 3 stars"
  expect tab.texts(css("#story")) == ["You walked 6.6 m and woke Tomasz 3 times and Wanjiru."]
  expect tab.texts(css(".tally li"))
    == ["4 trips", "0 near misses", "0 good high steps", "0 needless high steps"]
  expect tab.texts(css(".memory h3")) == ["No ropes to measure"]

  on_route = pitch(:monday, 3).solution.strides[30].path.to
  expect color_at(tab, on_route).b < 150
  tab.click("Show a clean route")
  wait(200ms)
  expect tab.texts(css(".caption")) == ["This way takes 1 high step, and wakes nobody."]
  expect color_at(tab, on_route).b == 234
  wait(5s)
  tab.click("Show a clean route")
  wait(200ms)
  expect color_at(tab, on_route).b < 150
}

fn keys_for(pace: Point) -> List<Text> {
  [("right", pace.x > 0), ("left", pace.x < 0), ("down", pace.y > 0), ("up", pace.y < 0)]
    .filter(key => key.1)
    .map(key => Text(key.0))
}

test "the keys can follow the verified route on the hardest night, and a late Space does no harm" {
  set_time_limit(120s)
  solution = pitch(:sunday, 5).solution
  tab = open_in_the_dark("/?night=sunday&pitch=5")
  for n, stride in solution.strides {
    if solution.high_steps.has(n) { tab.press("space") }
    for key in keys_for(stride.path.to.minus(stride.path.from)) { tab.press(key) }
    wait(600ms)
  }

  skip_the_questions(tab)
  tab.press("space")
  expect tab.texts(css("h2")) == ["Like a ghost"] and stars_shown(tab) == "3 of 3 stars"
  expect tab.texts(css(".tally li:is(.trip, .cleared, .needless)"))
    == ["0 trips", "3 good high steps", "0 needless high steps"]
}

test "each morning begins with the player's own walk, and not the route" {
  set_time_limit(120s)
  tab = open_at(monday)
  for _ in 0..2 {
    tab.press("f")
    wait_for_the_dark(tab)
    sleep_until_morning(tab)
    expect not tab.is_checked("Show a clean route")
    tab.click("Show a clean route")
    expect tab.is_checked("Show a clean route")
  }
}
