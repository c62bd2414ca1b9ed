const here = Point { x: 500, y: 500 }

// A page test presses a key by its name, and a test of the rules by one of its codes.
pub table Key | arrow: Str   | letter: Str {
  left        | "ArrowLeft"  | "KeyA"
  right       | "ArrowRight" | "KeyD"
  up          | "ArrowUp"    | "KeyW"
  down        | "ArrowDown"  | "KeyS"
}

// The key, or the two keys, that a player would press for this stride.
pub fn keys_for(pace: Point) -> List<Key> {
  Key.all.filter(key => match key {
    :left => pace.x < 0
    :right => pace.x > 0
    :up => pace.y < 0
    :down => pace.y > 0
  })
}

test "a tap is one stride, and a held key goes on" {
  var steering = Steering()
  steering.press_key("KeyW")
  steering.release_key("KeyW")
  expect steering.take_pace(here) == Point { x: 0, y: -30 }
  expect steering.take_pace(here) is none
  steering.press_key("ArrowLeft")
  for _ in 0..3 { expect steering.take_pace(here) == Point { x: -30, y: 0 } }
}

test "a held key's repeats don't add a stride after it's let go" {
  var steering = Steering()
  steering.press_key("KeyD")
  _ = steering.take_pace(here)
  steering.press_key("KeyD")
  steering.release_key("KeyD")
  expect steering.take_pace(here) is none
}

test "an interruption ends every press, and a repeat can't undo that in a question or after leaving" {
  (reason, is_asking, is_ignored) = each(
    (Interruption.command_key, false, false),
    (Interruption.command_key, true, true),
    (Interruption.new_question, true, true),
    (Interruption.leaving, false, true),
  )
  var steering = Steering()
  steering.press_key("KeyD")
  steering.press_pointer(1, Point { x: 0, y: 0 })
  expect not steering.ignores_repeat("KeyD", is_asking)
  steering.let_go(reason)
  expect steering.pace(here) is none and steering.ignores_repeat("KeyD", is_asking) == is_ignored
}

test "a player is just back until they press a key, even if Command comes first" {
  var steering = Steering()
  steering.let_go(:leaving)
  steering.let_go(:command_key)
  expect steering.ignores_repeat("KeyD", false)
  steering.press_key("KeyW")
  expect not steering.ignores_repeat("KeyD", false)
}

test "two keys go between them, and opposite keys cancel" {
  var steering = Steering()
  steering.press_key("ArrowRight")
  steering.press_key("KeyS")
  expect steering.take_pace(here) == Point { x: 20, y: 20 }
  steering.press_key("ArrowUp")
  expect steering.take_pace(here) == Point { x: 30, y: 0 }
}

test "the camper follows the pointer only while it's down, and stops on reaching it" {
  var steering = Steering()
  steering.move_pointer(1, Point { x: 0, y: 0 })
  expect steering.take_pace(here) is none
  steering.press_pointer(1, Point { x: 800, y: 900 })
  expect steering.take_pace(here) == Point { x: 18, y: 24 }
  steering.move_pointer(1, Point { x: 510, y: 505 })
  expect steering.take_pace(here) is none
}

test "a stride toward any point is a whole one" (target: Point) {
  if pace_toward(here, target) is some(pace) { expect 29 * 29 <= pace.dot(pace) }
}

expect pace_toward(here, Point { x: 0, y: -99_501 }) == Point { x: 0, y: -30 }
