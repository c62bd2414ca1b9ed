import ../rules/compass { Direction }
import ../rules/geometry { Segment }
import ../rules/nights { Night }
import ../rules/pitching { pitch }
import ../rules/review { Crossing, NearMiss, review }
import ../rules/walk { Walk, east, go }
import ./tags { tags_for }

fn miss_at(stride: Int, x: Int) -> NearMiss {
  NearMiss { stride, gap: Segment { from: Point { x, y: 590 }, to: Point { x, y: 610 } } }
}

fn review_of(trips: [Point], near_misses: List<NearMiss>) -> Review {
  crossings = trips.map(point => Crossing { stride: 0, rope: 0, point, walked: 0.0 })
  Review { walked: 0.0, trips: crossings, high_steps: [], near_misses }
}

test "a near miss shares an earlier one's ring that's under 55 cm away, whichever rope it's by" {
  morning = review_of([], [miss_at(7, 554), miss_at(9, 555), miss_at(3, 500)])
  rings = [3, 4, 8, 10].map(n => mishaps_of(morning, n).rings.map(it => (it.point.x, it.count)))
  expect rings[0] == [] and rings[1] == [(500, 1)] and rings[2] == [(500, 2)]
  expect rings[3] == [(500, 2), (555, 1)]
}

test "a ring's number is in its middle, unless a burst is there, and then it's on its rim" {
  (trips, y) = each((0, 600), (1, 540), (2, 540))
  morning =
    review_of(List.filled(trips, Point { x: 510, y: 600 }), [miss_at(0, 500), miss_at(1, 500)])
  numbers = mishaps_of(morning, 2).numbers.map(it => (it.shape, it.box.center.x, it.box.center.y))
  expect numbers.last() == (Shape.ring, 500, y)
  expect numbers.has((Shape.burst, 510, 600)) == (trips == 2)
}

// Every symbol of more than one has its number, every needless high step has its tag, and all of
// those are on the map and clear of each other. No tag is under a burst or a ring.
fn expect_all_to_be_legible(walk: Walk, morning: Review) {
  (mishaps, tags) = (mishaps_of(morning, walk.strides.size), tags_for(walk, morning))
  expect mishaps.numbers.map(it => it.pile)
    == (mishaps.bursts + mishaps.rings).filter(it => it.count > 1)
  expect tags.count(tag => tag.text.starts_with("needless")) == morning.needless_count()
  boxes = mishaps.numbers.map(it => it.box) + tags.map(it => it.box)
  for n, box in boxes {
    expect box.half_width <= box.center.x <= 1600 - box.half_width
    expect box.half_height <= box.center.y <= 1280 - box.half_height
    expect boxes[..n].all(other => are_apart(box, other))
  }

  expect tags.all(tag => mishaps.boxes().all(box => are_apart(tag.box, box)))
}

fn are_apart(a: Box, b: Box) -> Bool {
  (a.center.x - b.center.x).abs() >= a.half_width + b.half_width
    or (a.center.y - b.center.y).abs() >= a.half_height + b.half_height
}

type Few = Int where 1 <= it <= 12
data Pacing { direction: Direction, strides: Few, times: Few, is_high: Bool }
type Pacings = List<Pacing> where it.size <= 12

test "after pacing about any campsite, every number and tag can be read" (
  night: Night,
  seed: Int,
  pacings: Pacings,
) {
  var walk = pitch(night, seed).begin_walk()
  go(edit walk, east, 10)
  for pacing in pacings {
    if pacing.is_high { _ = walk.step_high() }
    pace = pacing.direction.pace()
    for _ in 0..pacing.times {
      for _ in 0..pacing.strides { _ = walk.stride(pace) }
      for _ in 1..pacing.strides { _ = walk.stride(Point { x: -pace.x, y: -pace.y }) }
    }
  }

  expect_all_to_be_legible(walk, review(walk))
}

test "they can even with symbols all along every rope, and every high step wasted at one spot" {
  var walk = pitch(each(Night.friday, Night.sunday), each(1, 5)).begin_walk()
  while walk.step_high() {
    for direction in [Direction.north, Direction.south] { go(edit walk, direction.pace(), 2) }
  }

  points = walk.layout.ropes.flat_map(rope => List.filled_by(40, n => rope.line.at(F64(n) / 39.0)))
  misses = points.map(point => NearMiss { stride: 0, gap: Segment { from: point, to: point } })
  expect_all_to_be_legible(walk, Review {
    ..review_of(points, misses),
    high_steps: review(walk).high_steps,
  })
}
