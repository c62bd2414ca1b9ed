import test_tabs { BrowserTab, css, wait }
import ../helpers { colors_at, is_black, monday, open_at, open_in_the_dark, walk }
import ../rules/geometry { Point }
import ../rules/pitching { pitch }

with test_tabs

const field = pitch(:monday, 3).solution.layout

// Each rope, each tent, the hedge and some bare grass.
const landmarks = field.ropes.map(rope => rope.line.at(0.5))
  + field.tents.map(tent => tent.center)
  + [Point { x: 6, y: 6 }, Point { x: 1594, y: 1274 }, Point { x: 300, y: 200 }]

// The landmarks that show in the next few frames. The feet, and the ring that spreads from them in
// a stumble, are never more than 2.4 m from where the camper stands.
fn glimpses(tab: BrowserTab, camper: Point, frames: Int) -> List<Point> {
  far = landmarks.filter(point => point.distance_to(camper) > 240.0)
  var seen = List<Point>()
  for _ in 0..frames {
    wait(100ms)
    for n, color in colors_at(tab, far) {
      if not is_black(color) { seen.push(far[n]) }
    }
  }

  seen
}

test "nothing shows before the light comes on" {
  tab = open_at(monday)
  tab.click("Switch on the flashlight")
  expect glimpses(tab, field.start, 7) == []
  wait(3s)
  expect glimpses(tab, field.start, 2) != []
}

test "the dark hides the field while the camper stands, leans, strides, bumps and lies down" {
  tab = open_in_the_dark(monday)
  expect glimpses(tab, field.start, 2) == []
  tab.key_down("left")
  expect glimpses(tab, Point { x: 90, y: 732 }, 11) == []
  tab.key_up("left")
  expect tab.is_visible("Prickles. That’s the hedge.")
  tab.click("Give up and sleep on the grass")

  // The feet fade under a veil, whose rounding can take all of the dark a shade darker.
  for _ in 0..12 {
    wait(100ms)
    colors = colors_at(tab, landmarks)
    expect colors.all(it => it == colors[0] and it.r <= 6 and it.g <= 8 and it.b <= 18)
  }
}

test "the dark hides the field all through a stumble and a high step" {
  tab = open_in_the_dark(monday)
  walk(tab, "right", 17)
  tab.press("right")
  expect glimpses(tab, Point { x: 660, y: 732 }, 12) == []
  expect tab.texts(css(".awake")) == ["Tomasz"]
  tab.press("space")
  tab.key_down("right")
  expect glimpses(tab, Point { x: 690, y: 732 }, 8) == []
  expect tab.texts(css(".awake")) == ["Tomasz"] and tab.count(css(".pips .spent")) == 1
}

test "a rope that's right by the camper's feet is as dark as the rest" {
  tab = open_in_the_dark(monday)
  walk(tab, "right", 16)
  near = field.ropes
    .flat_map(rope => List.filled_by(21, n => rope.line.at(F64(n) / 20.0)))
    .filter(point => 45.0 < point.distance_to(Point { x: 600, y: 732 }) <= 240.0)
  expect near.size > 20 and colors_at(tab, near).all(is_black)
}
