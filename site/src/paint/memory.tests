import test_tabs { BrowserTab, css, wait }
import ../helpers {
  answer, colors_at, give_up, mark, open_at_the_questions, open_in_the_dark, saturday, stagger,
  wait_for_the_dark,
}
import ../rules/answers { measure }
import ../rules/nights { Night }
import ../rules/pitching { pitch }

type Distance = Int where 0 <= it <= 1430

// The widest tag, such as "1020 cm further", is about 460 by 67.
test "on any campsite, each tag is on the map, and clear of the others and of every mark" (
  night: Night,
  seed: Int,
  marks: (Distance, Distance, Distance),
) {
  answers = measure(pitch(night, seed).solution.layout, [F64(marks.0), F64(marks.1), F64(marks.2)])
  spots = spots_for_tags(answers)
  points = answers.flat_map(it => [it.line.from, gap_of(it).from, gap_of(it).to])
  for n, spot in spots {
    expect 230 <= spot.x <= 1600 - 230 and 34 <= spot.y <= 1280 - 34
    expect spots[..n].all(it => (it.x - spot.x).abs() >= 460 or (it.y - spot.y).abs() >= 67)
    expect points.all(it => (it.x - spot.x).abs() >= 230 + 31 or (it.y - spot.y).abs() >= 34 + 31)
  }
}

fn painted(tab: BrowserTab, points: [(Int, Int)]) -> List<Text> {
  wait(200ms)
  colors_at(tab, points.map(((x, y)) => Point { x, y })).map(color => {
    match (color.r, color.g, color.b) {
      (51, 41, 28) => "line"
      (22, 89, 201) => "mark"
      (255, 224, 102) => "real"
      (224, 49, 39) => "trip"
      (127, 245, 234) => "route"
      else => "-"
    }
  })
}

test "the map shows each answered line, with its mark and its real spot" with test_tabs {
  tab = open_at_the_questions(saturday)
  answer(tab, [240, 510])
  mark(tab, 400)
  tab.press("escape")
  tab.click("Show what I remembered")
  expect painted(tab, [(1407, 129), (330, 705), (419, 676)]) == ["line", "mark", "real"]
  expect painted(tab, [(1407, 841), (630, 821), (530, 841)]) == ["line", "mark", "real"]
  expect painted(tab, [(1407, 1191), (506, 926), (258, 879)]) == ["-", "-", "-"]
}

test "the answers replace the walk's symbols, and each switch turns the other off" with test_tabs {
  set_time_limit(120s)  // It plays two nights.
  (memory, route) = ("Show what I remembered", "Show a clean route")
  tab = open_in_the_dark(saturday)
  stagger(tab, "right", 30)
  give_up(tab)
  answer(tab, [400, 400, 400])
  wait(6s)

  // The route runs over the last trip, which is the first of the three places that are looked at.
  for (switch, is_on, colors) in [
    (memory, [true, false], ["-", "line", "-"]),
    (route, [false, true], ["route", "-", "route"]),
    (memory, [true, false], ["-", "line", "-"]),
    (memory, [false, false], ["trip", "-", "-"]),
  ] {
    tab.click(switch)
    expect [tab.is_checked(memory), tab.is_checked(route)] == is_on
    expect painted(tab, [(982, 846), (1407, 129), (1440, 691)]).join(" ") == colors.join(" ")
  }

  tab.click(memory)
  tab.press("f")
  wait_for_the_dark(tab)
  give_up(tab)
  tab.press("escape")
  expect not tab.is_visible(memory)
  expect tab.texts(css(".caption")) == ["Good morning. Here’s what really happened."]
}
