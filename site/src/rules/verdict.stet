// How well a night went.
import ./review { Review }
import ./walk { Walk }

pub type Stars = Int where 0 <= it <= 3

// One star is for getting home, a second for waking nobody, and a third for wasting no high step.
pub fn stars_for(walk: Walk, review: Review) -> Stars {
  claim (result >= 1) == walk.is_home()
  claim (result >= 2) == (walk.is_home() and walk.trips.is_empty())
  claim (result == 3) == (result >= 2 and review.needless_count() == 0)

  if not walk.is_home() { return 0 }
  if not walk.trips.is_empty() { return 1 }
  if review.needless_count() > 0 { 2 } else { 3 }
}

// Which way the ropes moved in the player's memory. The distances are averages, in centimeters.
pub type Drift = unknown | steady | scattered | closer(Int) | further(Int)

// Strides are 30 cm, so nobody can aim better than about half of that.
const steady_reach = 20

// Guesses that are this far out on average are scattered, if they mostly cancel each other.
const scattered_reach = 40

pub fn drift_of(creeps: [Int]) -> Drift {
  if creeps.is_empty() { return :unknown }
  (lean, miss) = (average(creeps), average(creeps.map(creep => creep.abs())))
  if miss >= scattered_reach and 2 * lean.abs() <= miss { return :scattered }
  if lean > steady_reach {
    :closer(lean)
  } else if lean < -steady_reach {
    :further(-lean)
  } else {
    :steady
  }
}

fn average(numbers: [Int]) -> Int {
  (F64(numbers.sum()) / F64(numbers.size)).round().to_int_clamped()
}

expect drift_of([]) == :unknown
expect drift_of([20]) == :steady and drift_of([-20]) == :steady
expect drift_of([80, -15]) == :closer(33)
expect drift_of([-21]) == :further(21)
expect drift_of([90, -80]) == :scattered
expect drift_of([160, -110]) == :scattered
