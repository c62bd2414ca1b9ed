import ./geometry { line }
import ./layout { Rope, small_field }

pub const east: Pace = Point { x: 30, y: 0 }
pub const west: Pace = Point { x: -30, y: 0 }
pub const north: Pace = Point { x: 0, y: -30 }
pub const south: Pace = Point { x: 0, y: 30 }

pub fn go(edit walk: Walk, pace: Pace, strides: Int) {
  for _ in 0..strides { _ = walk.stride(pace) }
}

test "a camper who never steps high trips on both ropes, and wakes their owners" {
  var walk = Walk(small_field(), 2)
  go(edit walk, east, 35)
  expect not walk.is_home()
  go(edit walk, east, 1)
  expect walk.is_home()
  expect walk.trips == [Trip { stride: 6, rope: 0 }, Trip { stride: 19, rope: 1 }]
  expect walk.trips.map(trip => walk.tent_woken_by(trip)) == [1, 2]
}

test "a high step guards four strides, and no more" {
  for strides_before in 0..=8 {
    var walk = Walk(small_field(), 1)
    go(edit walk, east, strides_before)
    expect walk.step_high()
    go(edit walk, east, 10 - strides_before)
    expect walk.trips.size == if 3 <= strides_before <= 6 { 0 } else { 1 }
  }
}

test "going back over a rope is another trip" {
  var walk = Walk(small_field(), 0)
  go(edit walk, east, 7)
  go(edit walk, west, 1)
  go(edit walk, east, 1)
  expect walk.trips.size == 3
}

test "one stride over two ropes is two trips" {
  var field = small_field()
  field.ropes.push(Rope { line: line(290, 500, 290, 830), tent: 2 })
  var walk = Walk(field, 0)
  go(edit walk, east, 7)
  expect walk.trips == [Trip { stride: 6, rope: 0 }, Trip { stride: 6, rope: 2 }]
}

test "a press costs nothing in the middle of a high step, and does nothing once they're used up" {
  var walk = Walk(small_field(), 2)
  expect walk.step_high()
  go(edit walk, north, 3)
  expect walk.high_strides_left() == 1
  expect not walk.step_high() and walk.high_steps_left() == 1
  go(edit walk, north, 1)
  expect walk.step_high()
  go(edit walk, south, 4)
  expect not walk.step_high() and walk.high_steps == [0, 4]
}

test "walking into the hedge goes nowhere, and doesn't use up a high step's strides" {
  var walk = Walk(small_field(), 1)
  expect walk.step_high()
  go(edit walk, west, 9)
  expect walk.stride(west) == some(:hedge)
  expect walk.position() == Point { x: 70, y: 600 } and walk.is_stepping_high()
}
