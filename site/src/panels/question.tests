import test_tabs { BrowserTab, css, wait }
import ../helpers {
  answer, colors_at, is_black, mark, monday, open_at_the_questions, open_in_the_dark, saturday,
  wait_for_the_questions, walk,
}
import ../rules/geometry { Point, Segment }
import ../rules/pitching { pitch }

with test_tabs

const first = "Question 1 of 3: north-east."
const second = "Question 2 of 3: due east."
const third = "Question 3 of 3: south-east."
const no_mark = "Press on the field, or use Left and Right."

fn shown(tab: BrowserTab) -> List<Text> { tab.texts(css(".caption, #mark")) }

test "the three questions come one at a time, and each waits for a mark to be confirmed" {
  set_time_limit(120s)
  tab = open_at_the_questions(saturday)
  expect tab.texts(css("h2")) == ["Where's the first rope or tent on this line?"]
  for key in ["enter", "up", "s"] { tab.press(key) }
  tab.hover("That's where")
  tab.pointer_down()
  tab.pointer_up()
  expect shown(tab) == [first, no_mark]
  for _ in 0..15 { tab.press("left") }
  expect shown(tab) == [first, "Your mark is 260 cm out."]
  tab.click("That's where")
  expect shown(tab) == [second, no_mark]
  for key in ["a", "d", "d", "right", "a"] { tab.press(key) }
  expect shown(tab) == [second, "Your mark is 420 cm out."]
  tab.press("enter")
  expect shown(tab) == [third, no_mark]
  tab.press("shift+right")
  tab.press("shift+enter")
  expect tab.texts(css("h2")) == ["You slept on the grass"]
}

test "Escape ends the questions, and does nothing before them" {
  set_time_limit(120s)
  tab = open_in_the_dark(monday)
  tab.click("Give up and sleep on the grass")
  tab.press("escape")
  wait_for_the_questions(tab)
  tab.press("escape")
  expect tab.texts(css("h2")) == ["You slept on the grass"]
}

test "the field is black but for the start, the line that's asked about and the mark" {
  set_time_limit(120s)
  field = pitch(:monday, 3).solution.layout
  lines = [50, 732, 1230].map(y => Segment { from: field.start, to: Point { x: 1550, y } })
  feet = [Point { x: 1354, y: 744 }, Point { x: 1324, y: 720 }]
  secrets = field.ropes.map(it => it.line.at(0.5)) + field.tents.map(it => it.center) + feet
  tab = open_in_the_dark(monday)
  tab.key_down("right")
  wait(5s)
  wait_for_the_questions(tab)
  tab.key_up("right")
  for line in lines {
    beside_the_mark = line.at_distance(400.0).plus(Point { x: 0, y: 18 })
    sights = [field.start, line.at(0.99), beside_the_mark]
    wait(100ms)
    expect colors_at(tab, sights).map(is_black) == [false, false, true]
    mark(tab, 400)
    wait(100ms)
    expect colors_at(tab, sights).map(is_black) == [false, false, false]

    // The line looks the same where it meets a rope or a tent as it does anywhere else.
    along = colors_at(tab, [100.0, 533.0, 572.0, 1290.0].map(it => line.at_distance(it)))
    expect along.all(color => color == along[0])
    hidden = (secrets + lines.map(it => it.at(0.5))).filter(
      point => line.closest_to(point).distance_to(point) > 7.0
    )
    expect colors_at(tab, hidden).all(is_black)
    tab.press("enter")
  }
}

test "the page says the same during the questions, whatever the field" {
  set_time_limit(120s)
  screens = [monday, saturday].map(address => {
    tab = open_at_the_questions(address)
    answer(tab, [340])
    mark(tab, 410)
    tab.texts(css("body"))
  })

  expect screens[0] == screens[1]
}
