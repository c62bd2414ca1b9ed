import ./layout { small_field }
import ./nights { Night }
import ./pitching { pitch }
import ./review { review, straight_home }

fn stars_of(walk: Walk) -> Int { stars_for(walk, review(walk)) }

test "stars are for getting home, in silence, with no high step wasted" {
  expect stars_of(Walk(small_field(), 1)) == 0
  expect stars_of(straight_home([4])) == 1
  expect stars_of(straight_home([4, 10, 18])) == 2
  expect stars_of(straight_home([4, 18])) == 3
}

test "three stars can be had on every campsite" (night: Night, seed: Int) {
  expect stars_of(pitch(night, seed).solution) == 3
}

// This campsite has a tight spot that a search could get through by stepping high over nothing.
expect stars_of(pitch(:saturday, 748).solution) == 3

expect reading_of([2, -1020, 3]) == Reading { lean: -338, miss: 342 }
expect reading_of([20, 21])?.lean == 21 and reading_of([-20, -21])?.lean == -21
expect drift_of([]) == :unknown
expect drift_of([20]) == :steady and drift_of([-20]) == :steady
expect drift_of([20, 20, 21]) == :steady
expect drift_of([80, -15]) == :closer
expect drift_of([21]) == :closer and drift_of([-21]) == :further
expect drift_of([39, -39]) == :steady and drift_of([40, -40]) == :scattered
expect drift_of([90, -80]) == :scattered
expect drift_of([160, -110]) == :closer
