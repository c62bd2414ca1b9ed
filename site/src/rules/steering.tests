const here = Point { x: 500, y: 500 }

// A page test presses a key by its name, and a test of the rules by one of its codes.
pub table Key | arrow: Str   | letter: Str {
  left        | "ArrowLeft"  | "KeyA"
  right       | "ArrowRight" | "KeyD"
  up          | "ArrowUp"    | "KeyW"
  down        | "ArrowDown"  | "KeyS"
}

// The key, or the two keys, that a player would press for this stride.
pub fn keys_for(pace: Point) -> List<Key> {
  Key.all.filter(key => match key {
    :left => pace.x < 0
    :right => pace.x > 0
    :up => pace.y < 0
    :down => pace.y > 0
  })
}

test "a tap is one stride, and a held key goes on" {
  var steering = Steering()
  steering.press_key("KeyW")
  steering.release_key("KeyW")
  expect steering.take_pace(here) == Point { x: 0, y: -30 }
  expect steering.take_pace(here) is none
  steering.press_key("ArrowLeft")
  for _ in 0..3 { expect steering.take_pace(here) == Point { x: -30, y: 0 } }
}

test "a held key's repeats don't add a stride after it's let go" {
  var steering = Steering()
  steering.press_key("KeyD")
  _ = steering.take_pace(here)
  steering.press_key("KeyD")
  steering.release_key("KeyD")
  expect steering.take_pace(here) is none
}

test "two keys go between them, and opposite keys cancel" {
  var steering = Steering()
  steering.press_key("ArrowRight")
  steering.press_key("KeyS")
  expect steering.take_pace(here) == Point { x: 20, y: 20 }
  steering.press_key("ArrowUp")
  expect steering.take_pace(here) == Point { x: 30, y: 0 }
}

test "the camper follows the pointer only while it's down, and stops on reaching it" {
  var steering = Steering()
  steering.move_pointer(1, Point { x: 0, y: 0 })
  expect steering.take_pace(here) is none
  steering.press_pointer(1, Point { x: 800, y: 900 })
  expect steering.take_pace(here) == Point { x: 18, y: 24 }
  steering.move_pointer(1, Point { x: 510, y: 505 })
  expect steering.take_pace(here) is none
}

test "a stride toward any point is a whole one" (target: Point) {
  if pace_toward(here, target) is some(pace) { expect 29 * 29 <= pace.dot(pace) }
}

expect pace_toward(here, Point { x: 0, y: -99_501 }) == Point { x: 0, y: -30 }
