import ./geometry { Point }
import ./nights { Night }
import ./pitching { pitch }

const saturday = pitch(:saturday, 77).solution.layout

fn errors_of(marks: [F64]) -> List<Error> { measure(saturday, marks).map(it => it.error()) }

test "on Saturday's field the lines first touch Yuki's tent, and a rope and a peg of Old Ned's" {
  expect measure(saturday, [0.0, 0.0, 0.0]).map(it => it.truth.to_fixed(1))
    == ["341.6", "409.7", "140.2"]
}

test "a peg is on a line that passes 9 cm from its middle, and not on one that passes 10 cm" {
  (night, seed, question, truth) =
    each((Night.tuesday, 505873, 0, 484), (Night.monday, 896, 1, 526), (Night.monday, 2424, 1, 781))
  expect measure(pitch(night, seed).solution.layout, [0.0, 0.0])[question].error() == truth
}

test "an error is the truth less the mark, to the nearest centimeter" {
  expect errors_of([260.0, 330.0, 100.0]) == [82, 80, 40]
  expect errors_of([340.0, 410.0, 140.0]) == [2, 0, 0]
  expect errors_of([240.0, 510.0]) == [102, -100]
  expect errors_of([340.0, 1430.0, 140.0]) == [2, -1020, 0]
  expect errors_of([]) == []

  // Rounding each of them first would give 410 - 389.
  expect errors_of([0.0, 389.4])[1] == 20
}

fn distance_from(x: F64, y: F64, from: Point, to: Point) -> F64 {
  (east, south) = (F64(to.x - from.x), F64(to.y - from.y))
  (across, down) = (x - F64(from.x), y - F64(from.y))
  share = ((across * east + down * south) / max(east * east + south * south, 1.0)).clamp(0.0, 1.0)
  (across - share * east).hypot(down - share * south)
}

// How far the point that's `distance` along the line is from the nearest rope or wall.
fn room_at(distance: F64, line: Segment, layout: Layout) -> F64 {
  x = F64(line.from.x) + F64(line.to.x - line.from.x) * distance / line.length()
  y = F64(line.from.y) + F64(line.to.y - line.from.y) * distance / line.length()
  var room = 10_000.0
  for rope in layout.ropes {
    room = min(room, distance_from(x, y, rope.line.from, rope.line.to))
  }

  for tent in layout.tents {
    corners = tent.corners()
    for (from, to) in [(0, 1), (1, 2), (2, 3), (3, 0)] {
      room = min(room, distance_from(x, y, corners[from], corners[to]))
    }
  }

  room
}

// How far along the line it comes to its first peg, or else its length. A peg is 18 cm across.
fn distance_to_a_peg(line: Segment, layout: Layout) -> F64 {
  var distance = line.length()
  for peg in layout.ropes.map(rope => rope.line.to) {
    room = distance_from(F64(peg.x), F64(peg.y), line.from, line.to)
    if room > 9.000_000_1 { continue }
    distance = min(distance, (line.from.distance_to(peg).pow(2.0) - room * room).sqrt())
  }

  distance
}

// This slow model feels its way out along each line, never further than there's room for.
test "on any campsite, there's nothing on a line before its truth, and something there" (
  night: Night,
  seed: Int,
) {
  layout = pitch(night, seed).solution.layout
  for answer in measure(layout, [0.0, 0.0, 0.0]) {
    var felt = 0.0
    while felt < answer.line.length() {
      room = room_at(felt, answer.line, layout)
      if room < 0.000_001 { break }
      felt += room
    }

    expect (min(felt, distance_to_a_peg(answer.line, layout)) - answer.truth).abs() < 0.1
  }
}
