// How well a night went.
import ./review { Review }
import ./walk { Walk }

pub type Stars = Int where 0 <= it <= 3

// One star is for getting home, a second for waking nobody, and a third for wasting no high step.
pub fn stars_for(walk: Walk, review: Review) -> Stars {
  claim (result >= 1) == walk.is_home()
  claim (result >= 2) == (walk.is_home() and walk.trips.is_empty())
  claim (result == 3) == (result >= 2 and review.needless_count() == 0)

  if not walk.is_home() { return 0 }
  if not walk.trips.is_empty() { return 1 }
  if review.needless_count() > 0 { 2 } else { 3 }
}

// An error, or a lean, of up to this many centimeters is as good as none.
pub const spot_on_reach = 20

// Answers that are this far out on average are scattered, even if they cancel each other.
const scattered_reach = 40

// The lean is the average error, and the miss is the average size of the errors.
pub data Reading { lean: Int, miss: Int }

pub fn reading_of(errors: [Int]) -> Reading? {
  claim (result is none) == errors.is_empty()
  claim if result is some(reading) {
    2 * (reading.lean * errors.size - errors.sum()).abs() <= errors.size
      and 2 * (reading.miss * errors.size - errors.sum(error => error.abs())).abs() <= errors.size
  }

  if errors.is_empty() { return none }
  Reading {
    lean: average(errors.sum(), errors.size),
    miss: average(errors.sum(error => error.abs()), errors.size),
  }
}

// A half goes away from zero, so that neither closer nor further is favored.
fn average(total: Int, count: Int) -> Int {
  (2 * total + if total < 0 { -count } else { count }) / (2 * count)
}

// Which way things moved in the player's memory.
pub type Drift = unknown | steady | scattered | closer | further

pub fn drift_of(errors: [Int]) -> Drift {
  reading = reading_of(errors) else return :unknown
  if reading.lean > spot_on_reach { return :closer }
  if reading.lean < -spot_on_reach { return :further }
  if reading.miss >= scattered_reach { :scattered } else { :steady }
}

// Nobody whose answers were all spot on is told that their memory is bad.
pub proof fn good_answers_stay_put(errors: [Int]) {
  require not errors.is_empty(), every error in errors { -20 <= error <= 20 }
  claim drift_of(errors) == :steady

  sum_bounds(errors, error => error, -20, 20)
}
