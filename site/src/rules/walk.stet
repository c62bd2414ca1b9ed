// One walk across a field, a stride at a time. Everything that can happen to the camper happens
// here.
import ./geometry { Point, Segment }
import ./layout { Layout, Obstacle, touches }

pub const stride_length = 30

// One press of the key lifts the knees for this many strides.
pub const strides_per_high_step = 4

// One stride's worth of movement. The extra centimeter allows for rounding a slanting one.
pub type Pace = Point where it.x * it.x + it.y * it.y <= (stride_length + 1) * (stride_length + 1)

pub data Stride { path: Segment, is_high: Bool }

// These are positions in a walk's strides and in its layout's ropes.
pub data Trip { stride: Int, rope: Int }

pub type Walk {
  pub readonly layout: Layout,
  pub readonly allowance: Size,
  pub readonly strides: List<Stride> = [],
  // For each high step, the position of the first stride that it covers.
  pub readonly high_steps: List<Size> = [],
  pub readonly trips: List<Trip> = [],
}
  // Each unguarded crossing is exactly one trip, and nothing else is ever a trip.
  claim every trip: Trip {
    @trips.count(other => other == trip)
      == if is_unguarded(@layout, @strides, trip) { 1 } else { 0 }
  }
  claim every trip in @trips {
    0 <= trip.rope < @layout.ropes.size and 0 <= trip.stride < @strides.size
  }
  // A stride is high just when a high step covers it, and those never go over the allowance.
  claim @high_steps.size <= @allowance
  claim every first in @high_steps { first <= @strides.size }
  claim every n in 1..@high_steps.size { @high_steps[n] >= @high_steps[n - 1] + 4 }
  claim every n, stride in @strides { stride.is_high == covers(@high_steps, n) }
  // The strides join up, so no rope can be passed between two of them.
  claim every n, stride in @strides {
    stride.path.from == if n == 0 { @layout.start } else { @strides[n - 1].path.to }
  }
  // No stride is a leap, and none ends in a tent or the hedge.
  claim every stride in @strides { is_one_pace(stride.path) }
  claim every stride in @strides { @layout.obstacle_at(stride.path.to) is none }
  claim every method { @carries_on(old self) }

// It's the same walk, on the same field, and nothing that has happened on it has been taken back.
pub spec fn Walk.carries_on(self, earlier: Walk) -> Bool {
  identical(@layout, earlier.layout)
    and @allowance == earlier.allowance
    and @strides.starts_with(earlier.strides)
    and @trips.starts_with(earlier.trips)
    and @high_steps.starts_with(earlier.high_steps)
}

spec fn is_unguarded(layout: Layout, strides: [Stride], at: Trip) -> Bool {
  0 <= at.stride < strides.size
    and not strides[at.stride].is_high
    and crosses(layout, strides[at.stride].path, at.rope)
}

spec fn crosses(layout: Layout, path: Segment, rope: Int) -> Bool {
  0 <= rope < layout.ropes.size and layout.ropes[rope].line.is_crossed_by(path)
}

pub spec fn owner_of(layout: Layout, trip: Trip) -> Int? { layout.ropes.get(trip.rope)?.tent }

spec fn covers(high_steps: [Size], stride: Int) -> Bool {
  any first in high_steps { first <= stride < first + 4 }
}

spec fn is_one_pace(path: Segment) -> Bool {
  (east, south) = (path.to.x - path.from.x, path.to.y - path.from.y)
  east * east + south * south <= 31 * 31
}

pub fn Walk.new(take layout: Layout, allowance: Size) -> Walk {
  claim identical(result.layout, layout) and result.allowance == allowance
  claim result.strides.is_empty() and result.high_steps.is_empty()

  Walk { layout, allowance }
}

pub fn Walk.position(self) -> Point {
  claim result
    == if @strides.is_empty() { @layout.start } else { @strides[@strides.size - 1].path.to }

  @strides.last()?.path.to else @layout.start
}

pub fn Walk.is_home(self) -> Bool {
  claim result == (@layout.tents.size > 0 and touches(@layout.tents[0], @position()))

  @layout.is_home(@position())
}

pub fn Walk.high_steps_left(self) -> Int {
  claim result >= 0 and result + @high_steps.size == @allowance

  @allowance - @high_steps.size
}

// Whether the next stride will be high.
pub fn Walk.is_stepping_high(self) -> Bool {
  @high_steps.any(first => @strides.size < first + strides_per_high_step)
}

// How many of the strides to come will be high.
pub fn Walk.high_strides_left(self) -> Int {
  first = @high_steps.last() else return 0
  max(first + strides_per_high_step - @strides.size, 0)
}

// Starts a high step, and returns whether it did. A second press in the middle of one costs
// nothing.
pub fn Walk.step_high(edit self) -> Bool {
  claim result
    == (old @high_steps_left() > 0 and not old @is_stepping_high() and not old @is_home())
  claim if result {
    @high_steps == old @high_steps + [@strides.size]
  } else {
    identical(self, old self)
  }

  claim @strides == old @strides and @trips == old @trips

  if @high_steps_left() == 0 or @is_stepping_high() or @is_home() { return false }
  @high_steps.push(@strides.size)
  true
}

// Takes one stride, or else returns what's in the way. A rope is never in the way, since a camper
// who trips on one stumbles over it.
pub fn Walk.stride(edit self, pace: Pace) -> Obstacle? {
  spec target = old @position().plus(pace)
  claim result == @layout.obstacle_at(target)
  claim if result is none {
    @strides.size == old @strides.size + 1 and @position() == target
  }

  claim if result is not none { identical(self, old self) }
  claim @high_steps == old @high_steps

  path = Segment { from: @position(), to: @position().plus(pace) }
  if @layout.obstacle_at(path.to) is some(obstacle) { return obstacle }
  is_high = @is_stepping_high()
  if not is_high { @trips.append(trips_on(@layout, path, @strides.size)) }
  @strides.push(Stride { path, is_high })
  none
}

fn trips_on(layout: Layout, path: Segment, stride: Int) -> List<Trip> {
  claim every trip in result { trip.stride == stride and 0 <= trip.rope < layout.ropes.size }
  claim every trip: Trip {
    result.count(other => other == trip)
      == if trip.stride == stride and crosses(layout, path, trip.rope) { 1 } else { 0 }
  }

  var trips = List<Trip>()
  for index, rope in layout.ropes {
    invariant every trip: Trip {
      trips.count(other => other == trip)
        == if trip.stride == stride and trip.rope < index and crosses(layout, path, trip.rope) {
          1
        } else {
          0
        }
    }

    if rope.line.is_crossed_by(path) { trips.push(Trip { stride, rope: index }) }
  }

  trips
}

// Each trip wakes whoever sleeps in the tent that its rope holds down.
pub fn Walk.tent_woken_by(self, trip: Trip) -> Int { @layout.ropes[trip.rope].tent }

pub fn Walk.times_woken(self, tent: Int) -> Int {
  claim (result > 0) == any trip in @trips { @layout.ropes[trip.rope].tent == tent }
  claim result == @trips.count(trip => owner_of(@layout, trip) == some(tent))

  @trips.count(trip => @tent_woken_by(trip) == tent)
}
