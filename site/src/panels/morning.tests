import test_tabs { BrowserTab, becomes_true, css, wait }
import ../helpers {
  answer, blunder_home, color_at, give_up, mark, monday, open_at, open_at_the_questions,
  open_in_the_dark, point_at, saturday, skip_the_questions, sleep_until_morning, stagger,
  stars_earned, stars_on_monday, wait_for_the_dark, walk,
}
import ../rules/pitching { pitch }
import ../rules/steering { keys_for }

with test_tabs

test "the report adds up a blundering walk" {
  set_time_limit(120s)  // It walks 49 strides, and replays them.
  tab = open_in_the_dark(monday)
  blunder_home(tab)
  expect tab.texts(css("h2")) == ["Home, but not quietly"] and stars_earned(tab) == "1 of 3 stars"

  // That's 49 strides of 30 cm.
  expect tab.texts(css("#story")) == ["You walked 14.7 m and woke Tomasz."]
  expect tab.texts(css(".tally li"))
    == ["1 trip", "1 near miss", "1 good high step", "1 needless high step"]

  // High steps say nothing about memory.
  expect tab.texts(css(".memory h3")) == ["Nothing to measure"] and tab.count(css(".gauge")) == 0
  expect tab.stored(:local, "logbook") == `{"best":{"monday":1},"errors":[]}`
}

test "a camper who gives up gets a report too, and can see the route that they missed" {
  tab = open_in_the_dark(monday)
  walk(tab, "right", 18)
  for key in ["left", "right", "right", "right"] {
    wait(500ms)
    walk(tab, key, 1)
  }

  sleep_until_morning(tab)
  wait(2s)
  expect tab.texts(css("h2")) == ["You slept on the grass"] and stars_earned(tab) == "0 of 3 stars"
  expect tab.texts(css("#story")) == ["You walked 6.6 m and woke Tomasz 3 times and Wanjiru."]
  expect tab.texts(css(".tally li"))
    == ["4 trips", "0 near misses", "0 good high steps", "0 needless high steps"]
  expect tab.texts(css(".memory h3")) == ["Nothing to measure"]

  on_route = pitch(:monday, 3).solution.strides[30].path.to
  expect color_at(tab, on_route).b < 150
  tab.click("Show a clean route")
  wait(200ms)
  expect tab.texts(css(".caption")) == ["This way takes 1 high step, and wakes nobody."]
  expect color_at(tab, on_route).b == 234
  wait(5s)
  tab.click("Show a clean route")
  wait(200ms)
  expect color_at(tab, on_route).b < 150
}

test "the keys can follow the verified route on the hardest night, and a late Space does no harm" {
  solution = pitch(:sunday, 5).solution
  tab = open_in_the_dark("/?night=sunday&pitch=5")
  for n, stride in solution.strides {
    if solution.high_steps.has(n) { tab.press("space") }
    for key in keys_for(stride.path.to.minus(stride.path.from)) { tab.press(key.name) }
    wait(600ms)
  }

  skip_the_questions(tab)
  tab.press("space")
  expect tab.texts(css("h2")) == ["Like a ghost"] and stars_earned(tab) == "3 of 3 stars"
  expect tab.texts(css(".tally li:is(.trip, .cleared, .needless)"))
    == ["0 trips", "3 good high steps", "0 needless high steps"]
}

test "each morning begins with the player's own walk, and not the route" {
  tab = open_at(monday)
  for _ in 0..2 {
    tab.press("f")
    wait_for_the_dark(tab)
    sleep_until_morning(tab)
    expect not tab.is_checked("Show a clean route")
    tab.click("Show a clean route")
    expect tab.is_checked("Show a clean route")
  }
}

fn memory(tab: BrowserTab) -> List<Text> { tab.texts(css(".memory :is(h3, p, #errors)")) }

// How far along the gauge each dot is.
fn dots(tab: BrowserTab) -> List<Text> {
  gauge = tab.bounding_box(css(".gauge"))
  tab.bounding_boxes(css(".gauge i"))
    .map(dot => ((dot.x + dot.width / 2.0 - gauge.x) / gauge.width).to_fixed(2))
}

test "marks that all fall short mean that things crept closer" {
  tab = open_at_the_questions(saturday)
  answer(tab, [260, 330, 100])
  expect memory(tab) == [
    "Things crept closer",
    "You were 67 cm off on average, and leaned 67 cm closer.",
    "Line by line: 82 cm closer, 80 cm closer, 40 cm closer.",
  ]
  expect dots(tab) == ["0.30", "0.30", "0.40"] and stars_earned(tab) == "0 of 3 stars"
}

test "a mark that's right on a peg is spot on" {
  tab = open_at_the_questions("/?night=tuesday&pitch=505873")
  answer(tab, [480])
  tab.press("escape")
  expect memory(tab) == [
    "Things stayed put",
    "You were 4 cm off on average, and leaned 4 cm closer.",
    "Line by line: spot on.",
  ]
}

test "the edge of a peg counts, and the grass beside it doesn't" {
  (seed, marks, second) = each((896, [620, 530], "spot on"), (2424, [630, 580], "201 cm closer"))
  tab = open_at_the_questions("/?night=monday&pitch={seed}")
  answer(tab, marks)
  tab.press("escape")
  expect tab.texts(css("#errors")) == ["Line by line: spot on, {second}."]
}

test "good marks mean that things stayed put, wherever the camper walked" {
  set_time_limit(120s)  // It waits out each of 30 strides.
  tab = open_in_the_dark(saturday)
  stagger(tab, "right", each(0, 30))
  give_up(tab)
  answer(tab, [340, 410, 140])
  expect memory(tab) == [
    "Things stayed put",
    "You were 1 cm off on average, and leaned 1 cm closer.",
    "Line by line: spot on, spot on, spot on.",
  ]
}

test "errors that cancel mean that things wandered, and a mark that's skipped doesn't count" {
  tab = open_at_the_questions(saturday)
  tab.press("enter")
  answer(tab, [240, 510])
  mark(tab, 400)
  expect tab.stored(:local, "logbook") is none
  tab.press("escape")
  expect memory(tab) == [
    "Things wandered both ways",
    "You were 101 cm off on average, and leaned 1 cm closer.",
    "Line by line: 102 cm closer, 100 cm further.",
  ]
}

test "an error of over 10 m stays on the gauge, and is kept in full" {
  tab = open_at_the_questions(saturday)
  answer(tab, [340])
  point_at(tab, 1590, 300)
  tab.pointer_down()
  tab.pointer_up()
  tab.click("That's where")
  answer(tab, [140])
  expect memory(tab) == [
    "Things slipped away",
    "You were 341 cm off on average, and leaned 339 cm further.",
    "Line by line: spot on, 1020 cm further, spot on.",
  ]
  expect dots(tab) == ["0.50", "1.00", "0.50"]
  tab.reload()
  tab.press("f")
  wait_for_the_dark(tab)
  sleep_until_morning(tab)
  expect tab.stored(:local, "logbook") == `{"best":{},"errors":[2,-1020,0]}`
  expect tab.texts(css("#habit"))
    == ["Your last 3 answers were 341 cm off on average, and leaned 339 cm further."]
}

test "an old logbook keeps its stars, and the habit begins afresh with the answers" {
  set_time_limit(120s)  // It plays two nights.
  tab = open_at("/")
  tab.store(:local, "logbook", `{"best":{"monday":3},"creeps":[90,90,90]}`)
  tab.store(:local, "muted", "true")
  var habits = List<List<Text>>()
  for marks in [[260, 330, 100], [340, 410, 140]] {
    tab.visit(saturday)
    tab.press("f")
    wait_for_the_dark(tab)
    give_up(tab)
    answer(tab, marks)
    expect stars_on_monday(tab) == "3 of 3 stars"
    expect tab.is_visible("Turn the sound on")
    habits.push(tab.texts(css("#habit")))
  }

  expect habits[0] == []
  expect habits[1] == ["Your last 6 answers were 34 cm off on average, and leaned 34 cm closer."]
}

test "a habit whose errors cancel leans neither way" {
  tab = open_at_the_questions(saturday)
  tab.store(:local, "logbook", `{"best":{},"errors":[-82,-80,-40]}`)
  answer(tab, [260, 330, 100])
  expect tab.texts(css(".memory p, #habit")) == [
    "You were 67 cm off on average, and leaned 67 cm closer.",
    "Your last 6 answers were 67 cm off on average, and leaned neither way.",
  ]
}

test "two tabs that are asked at the same time both keep their answers" {
  set_time_limit(120s)  // It keeps two tabs painting.
  (one, other) = (open_at_the_questions(saturday), open_at_the_questions(saturday))
  answer(one, [260, 330])
  answer(other, [340, 410, 140])
  answer(one, [100])
  expect other.stored(:local, "logbook") == `{"best":{},"errors":[2,0,0,82,80,40]}`
}
