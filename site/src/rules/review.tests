import ./geometry { line }
import ./layout { small_field }
import ./nights { Night }
import ./pitching { pitch }
import ./verdict { stars_for }
import ./walk { east, go, north, south, west }

// Walks east for 36 strides, to bed, and steps high after each of these numbers of strides.
fn straight_home(high_steps: [Int]) -> Walk {
  var walk = Walk(small_field(), 5)
  for n in 0..36 {
    if high_steps.has(n) { expect walk.step_high() }
    go(edit walk, east, 1)
  }

  walk
}

fn stars_of(walk: Walk) -> Int { stars_for(walk, review(walk)) }

test "a high step that comes early is needless, and shows that the rope crept closer" {
  // The middles are at x = 190 and 730, and the ropes are at 300 and 690.
  morning = review(straight_home([1, 19]))
  expect morning.high_steps.map(step => step.middle.x) == [190, 730]
  expect morning.high_steps.map(step => step.is_needless) == [true, false]
  expect morning.creeps() == [110, -40]
  expect morning.trips.map(trip => trip.point) == [Point { x: 300, y: 600 }]
  expect morning.walked == 1080.0 and morning.near_misses == []
}

test "a high step that's far from any rope says nothing about memory" {
  morning = review(straight_home([27]))
  expect morning.needless_count() == 1 and morning.creeps() == []
}

test "a high step that's cut short by the end of the walk is still counted" {
  var walk = Walk(small_field(), 1)
  expect walk.step_high()
  expect review(walk).high_steps
    == [HighStep { first: 0, end: 0, middle: walk.layout.start, is_needless: true, guess: none }]
}

test "creeping along a rope is one near miss, and coming back to it is another" {
  var walk = Walk(small_field(), 0)
  go(edit walk, east, 6)
  go(edit walk, north, 4)
  expect review(walk).near_misses == [NearMiss { stride: 5, gap: line(280, 600, 300, 600) }]
  go(edit walk, west, 3)
  go(edit walk, east, 3)
  expect review(walk).near_misses.size == 2
  go(edit walk, east, 1)
  expect review(walk).near_misses.size == 1
}

test "passing a peg is a near miss within 30 cm, unless the knees were up" {
  for (strides_south, is_high, misses) in [(4, false, 1), (5, false, 0), (4, true, 0)] {
    var walk = Walk(small_field(), 1)
    go(edit walk, south, strides_south)
    go(edit walk, east, 5)
    if is_high { expect walk.step_high() }
    go(edit walk, east, 6)
    expect review(walk).near_misses.size == misses
  }
}

test "stars are for getting home, in silence, with no high step wasted" {
  expect stars_of(Walk(small_field(), 1)) == 0
  expect stars_of(straight_home([4])) == 1
  expect stars_of(straight_home([4, 10, 18])) == 2
  expect stars_of(straight_home([4, 18])) == 3
}

test "three stars can be had on every campsite" (night: Night, seed: Int) {
  expect stars_of(pitch(night, seed).solution) == 3
}

// This campsite has a tight spot that a search could get through by stepping high over nothing.
expect stars_of(pitch(:saturday, 748).solution) == 3
