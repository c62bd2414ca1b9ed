import ./compass { Direction }
import ./geometry { line }
import ./layout { Layout, Rope, small_field }
import ./piles { piles_of }
import ./pitching { pitch }
import ./walk { east, go, north, south, west }

// Walks east for 36 strides, to bed, and steps high after each of these numbers of strides.
pub fn straight_home(high_steps: [Int]) -> Walk {
  var walk = Walk(small_field(), 5)
  for n in 0..36 {
    if high_steps.has(n) { expect walk.step_high() }
    go(edit walk, east, 1)
  }

  walk
}

fn timings_of(morning: Review) -> List<Int> {
  morning.high_steps.filter_map(step => step.timing?.early_by)
}

test "a high step that comes early is needless, and is measured against the rope" {
  // The middles are at x = 190 and 730, and the ropes are at 300 and 690.
  morning = review(straight_home([1, 19]))
  expect morning.high_steps.map(step => step.middle.x) == [190, 730]
  expect morning.high_steps.map(step => step.is_needless) == [true, false]
  expect timings_of(morning) == [110, -40]
  expect morning.trips.map(trip => trip.point) == [Point { x: 300, y: 600 }]
  expect morning.walked == 1080.0 and morning.near_misses == []
}

test "a high step that's far from any rope is neither early nor late" {
  morning = review(straight_home([27]))
  expect morning.needless_count() == 1 and timings_of(morning) == []
}

test "a high step is timed against a rope that's up to 2 m before or after it, and no further" {
  // The middle is at x = 580, and the only rope is `early_by` further on.
  (early_by, is_timed) = each((200, true), (201, false), (-200, true), (-201, false))
  ropes: List<Rope> = [Rope { line: line(580 + early_by, 500, 580 + early_by, 700), tent: 1 }]
  var walk = Walk(Layout { ..small_field(), ropes }, 1)
  go(edit walk, east, 14)
  expect walk.step_high()
  go(edit walk, east, 14)
  expect review(walk).high_steps[0].timing?.early_by == if is_timed { some(early_by) } else { none }
}

test "a rope is nearly missed at 30 cm, and not at 31" {
  (gap, misses) = each((30, 1), (31, 0))
  ropes: List<Rope> = [Rope { line: line(200, 600 + gap, 400, 600 + gap), tent: 1 }]
  var walk = Walk(Layout { ..small_field(), ropes }, 0)
  go(edit walk, east, 14)
  expect review(walk).near_misses.size == misses
}

test "a high step that's cut short by the end of the walk is still counted" {
  var walk = Walk(small_field(), 1)
  expect walk.step_high()
  expect review(walk).high_steps
    == [HighStep { first: 0, end: 0, middle: walk.layout.start, is_needless: true, timing: none }]
}

test "edging along a rope is one near miss, and coming back to it is another" {
  var walk = Walk(small_field(), 0)
  go(edit walk, east, 6)
  go(edit walk, north, 4)
  expect review(walk).near_misses == [NearMiss { stride: 5, gap: line(280, 600, 300, 600) }]
  go(edit walk, west, 3)
  go(edit walk, east, 3)
  expect review(walk).near_misses.size == 2
  go(edit walk, east, 1)
  expect review(walk).near_misses.size == 1
}

test "passing a peg is a near miss within 30 cm, unless the knees were up" {
  for (strides_south, is_high, misses) in [(4, false, 1), (5, false, 0), (4, true, 0)] {
    var walk = Walk(small_field(), 1)
    go(edit walk, south, strides_south)
    go(edit walk, east, 5)
    if is_high { expect walk.step_high() }
    go(edit walk, east, 6)
    expect review(walk).near_misses.size == misses
  }
}

test "30 strides across Saturday's field are two trips at each of two knots, and one more" {
  var walk = pitch(:saturday, 77).begin_walk()
  go(edit walk, east, 30)
  expect piles_of(review(walk).trips.map(trip => trip.point)).map(pile => pile.count) == [2, 2, 1]
}

test "on Monday's field, one trip lies between a high step that's early and one that's late" {
  var walk = pitch(:monday, 3).begin_walk()
  for strides in [12, 6] {
    go(edit walk, east, strides)
    expect walk.step_high()
  }

  go(edit walk, east, 4)
  expect piles_of(review(walk).trips.map(trip => trip.point)).map(pile => pile.count) == [1]
  expect timings_of(review(walk)) == [113, -28]
}

// The rest of this file is a slow model of the morning, written from README.md.

type Few = Int where 1 <= it <= 8
type Move = stroll(Direction, Few) | lift_knees
type Moves = List<Move> where it.size <= 30

// The ropes are all round the start, and square to the field so that no distance is rounded.
fn wander(moves: [Move]) -> Walk {
  ropes = [
    line(560, 520, 560, 680), line(440, 650, 620, 650), line(450, 400, 450, 560),
    line(700, 300, 700, 800),
  ].map(it => Rope { line: it, tent: 1 })
  var walk = Walk(Layout { ..small_field(), start: Point { x: 500, y: 600 }, ropes }, 9)
  for move in moves {
    match move {
      :stroll(direction, strides) => go(edit walk, direction.pace(), strides)
      :lift_knees => _ = walk.step_high()
    }
  }

  walk
}

// How far the camper had walked at each crossing.
fn distances_to_crossings(walk: Walk) -> List<F64> {
  var distances = List<F64>(), walked = 0.0
  for stride in walk.strides {
    (from, to) = (stride.path.from, stride.path.to)
    for rope in walk.layout.ropes {
      if not rope.line.is_crossed_by(stride.path) { continue }
      share = if rope.line.from.x == rope.line.to.x {
        F64(rope.line.from.x - from.x) / F64(to.x - from.x)
      } else {
        F64(rope.line.from.y - from.y) / F64(to.y - from.y)
      }

      distances.push(walked + share * from.distance_to(to))
    }

    walked += from.distance_to(to)
  }

  distances
}

test "each high step is timed against the nearest crossing to its middle" (moves: Moves) {
  walk = wander(moves)
  for step in review(walk).high_steps {
    middle = walk.strides[..min(step.first + 2, walk.strides.size)].sum(it => it.path.length())
    offsets = distances_to_crossings(walk).map(distance => distance - middle)
    nearest = offsets.map(offset => offset.abs()).min() else 1000.0
    if step.timing is some(timing) {
      expect nearest < 200.001
      expect offsets.any(
        offset => offset.abs() < nearest + 0.001 and (offset - F64(timing.early_by)).abs() < 0.501
      )
    } else {
      expect nearest > 199.999
    }
  }
}

// It tries 60 steps along the stride, which take in every whole centimeter.
fn comes_within_30_cm(path: Segment, rope: Segment) -> Bool {
  for n in 0..=60 {
    x = 60 * path.from.x + n * (path.to.x - path.from.x)
    y = 60 * path.from.y + n * (path.to.y - path.from.y)
    across = x - x.clamp(60 * rope.from.x, 60 * rope.to.x)
    down = y - y.clamp(60 * rope.from.y, 60 * rope.to.y)
    if across * across + down * down <= 1800 * 1800 { return true }
  }

  false
}

test "a near miss is a spell near a rope, with an ordinary stride and no crossing" (moves: Moves) {
  walk = wander(moves)
  var misses = 0
  for rope in walk.layout.ropes {
    letters = walk.strides.map(stride => {
      if rope.line.is_crossed_by(stride.path) { return "x" }
      if not comes_within_30_cm(stride.path, rope.line) {
        " "
      } else if stride.is_high {
        "h"
      } else {
        "o"
      }
    })

    for spell in letters.join("").split(' ') {
      if spell.has('o') and not spell.has('x') { misses += 1 }
    }
  }

  expect review(walk).near_misses.size == misses
}
