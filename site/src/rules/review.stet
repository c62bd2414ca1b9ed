// What the morning reveals about a walk.
import ./geometry { Point, Segment }
import ./walk { Walk, strides_per_high_step }

// An ordinary stride that comes this close to a rope, and never crosses it, is a near miss.
pub const near_miss_reach = 30.0

// A high step is timed against the nearest rope that was crossed within this much walking.
const timing_reach = 200.0

// `walked` is how far the camper had gone by then.
pub data Crossing { stride: Int, rope: Int, point: Point, walked: F64 }

// How early or late a high step was. `early_by` is how many centimeters of walking there were from
// its middle on to the rope, so it's negative if the high step was late.
pub data Timing { crossing: Crossing, early_by: Int }

// It covers the strides from `first` up to, but not including, `end`.
pub data HighStep { first: Int, end: Int, middle: Point, is_needless: Bool, timing: Timing? }

// `gap` runs from the camper's path to the rope.
pub data NearMiss { stride: Int, gap: Segment }

pub data Review {
  walked: F64,
  trips: List<Crossing>,
  high_steps: List<HighStep>,
  near_misses: List<NearMiss>,
}

pub fn review(walk: Walk) -> Review {
  // The morning has each of the night's trips and high steps once, and no others.
  claim result.trips.size == walk.trips.size and result.high_steps.size == walk.high_steps.size
  claim every n, trip in walk.trips {
    result.trips[n].stride == trip.stride and result.trips[n].rope == trip.rope
  }

  // A high step is needless just if none of its four strides crossed a rope.
  claim every n, first in walk.high_steps {
    result.high_steps[n].is_needless
      == every stride in first..first + 4 { not crosses_a_rope(walk, stride) }
  }

  crossings = crossings_of(walk)
  var near_misses = List<NearMiss>()
  for rope in walk.layout.ropes { near_misses.append(near_misses_of(walk, rope.line)) }
  Review {
    walked: walked_before(walk, walk.strides.size),
    trips: walk.trips.map(trip => crossing_at(walk, trip.stride, trip.rope)),
    high_steps: walk.high_steps.map(first => review_high_step(walk, first, crossings)),
    near_misses,
  }
}

spec fn crosses_a_rope(walk: Walk, stride: Int) -> Bool {
  0 <= stride < walk.strides.size
    and any rope in walk.layout.ropes { rope.line.is_crossed_by(walk.strides[stride].path) }
}

pub fn Review.needless_count(self) -> Int {
  claim (result == 0) == every step in @high_steps { not step.is_needless }

  @high_steps.count(step => step.is_needless)
}

fn walked_before(walk: Walk, stride: Int) -> F64 {
  walk.strides[..stride].sum(it => it.path.length())
}

fn crossings_of(walk: Walk) -> List<Crossing> {
  claim every crossing in result { crosses_a_rope(walk, crossing.stride) }
  claim every n in 0..walk.strides.size {
    if crosses_a_rope(walk, n) {
      any crossing in result { crossing.stride == n }
    }
  }

  var crossings = List<Crossing>()
  for n, stride in walk.strides {
    for index, rope in walk.layout.ropes {
      if rope.line.is_crossed_by(stride.path) { crossings.push(crossing_at(walk, n, index)) }
    }
  }

  crossings
}

fn crossing_at(walk: Walk, stride: Int, rope: Int) -> Crossing {
  path = walk.strides[stride].path
  share = walk.layout.ropes[rope].line.share_of_crossing(path)
  Crossing {
    stride,
    rope,
    point: path.at(share),
    walked: walked_before(walk, stride) + share * path.length(),
  }
}

fn review_high_step(walk: Walk, first: Int, crossings: [Crossing]) -> HighStep {
  // The walk may have ended before the high step did.
  end = min(first + strides_per_high_step, walk.strides.size)
  halfway = min(first + strides_per_high_step / 2, end)
  HighStep {
    first,
    end,
    middle: if halfway == 0 { walk.layout.start } else { walk.strides[halfway - 1].path.to },
    is_needless: not crossings.any(crossing => first <= crossing.stride < end),
    timing: timing_at(walked_before(walk, halfway), crossings),
  }
}

fn timing_at(walked: F64, crossings: [Crossing]) -> Timing? {
  // It's timed against a rope within 2 m of walking, whenever there's such a rope.
  claim if result is some(timing) {
    crossings.has(timing.crossing) and timing.early_by.abs() <= 200
  }

  claim if result is none and walked.is_finite() and crossings.all(it => it.walked.is_finite()) {
    every crossing in crossings { (crossing.walked - walked).abs() > 200.0 }
  }

  crossing = try crossings.min_by(it => (it.walked - walked).abs())
  early_by = crossing.walked - walked
  if not (early_by.abs() <= timing_reach) { return none }
  Timing { crossing, early_by: early_by.round().to_int_clamped() }
}

// The strides from when the camper comes within reach of a rope until they leave it are one brush
// with it, so edging along beside a rope is a single near miss.
fn near_misses_of(walk: Walk, rope: Segment) -> List<NearMiss> {
  var misses = List<NearMiss>(), brush = List<NearMiss>()
  for n, stride in walk.strides {
    gap = stride.path.gap_to(rope)
    is_near = gap.length() <= near_miss_reach or rope.is_crossed_by(stride.path)
    if is_near { brush.push(NearMiss { stride: n, gap }) }
    if is_near and n < walk.strides.size - 1 { continue }
    if closest_call(walk, rope, brush) is some(miss) { misses.push(miss) }
    brush.clear()
  }

  misses
}

fn closest_call(walk: Walk, rope: Segment, brush: [NearMiss]) -> NearMiss? {
  if brush.any(it => rope.is_crossed_by(walk.strides[it.stride].path)) { return none }
  brush.filter(it => not walk.strides[it.stride].is_high).min_by(it => it.gap.length())
}
