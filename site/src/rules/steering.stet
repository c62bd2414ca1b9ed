// Turns keys and a pointer into the next stride.
import ./compass { Direction }
import ./geometry { Point }
import ./quiz { Reply }
import ./walk { Pace, stride_length }

// These are physical keys, so the letters keep their shape on any keyboard.
table direction_of(key: Str) -> Direction? {
  "ArrowUp" or "KeyW"    => :north
  "ArrowDown" or "KeyS"  => :south
  "ArrowLeft" or "KeyA"  => :west
  "ArrowRight" or "KeyD" => :east
  else                   => none
}

// What a key does to a question's mark.
pub fn nudge_of(key: Str) -> Reply? {
  match try direction_of(key) {
    :east => :move_out
    :west => :move_back
    else => none
  }
}

// The camper stops this close to the pointer, and so doesn't pace back and forth over it.
const near_enough = 20.0

// A finger, or the mouse, that's down on the field.
data Pointer { id: Int, point: Point }

// A tap can be over before the next stride is due, so it's remembered until then.
pub type Steering {
  held_keys: Set<Text> = Set(),
  tapped_keys: Set<Text> = Set(),
  // The last one to go down is the one that steers.
  held_pointers: List<Pointer> = [],
  tapped_point: Point? = none,
  // The player has been away from the page, and hasn't pressed a steering key since.
  is_just_back: Bool = false,
}

pub fn Steering.new() -> Steering { Steering {} }

pub fn steers(key: Str) -> Bool { direction_of(key) is not none }

// These are the three times when every old press stops counting.
pub type Interruption =
  // A Mac doesn't report a key that's let go while Command is down.
  | command_key
  // Only a fresh press can make a mark.
  | new_question
  // A key or a button that's let go on another page, tab or window is never reported.
  | leaving

pub fn Steering.let_go(edit self, reason: Interruption) {
  self = Steering { is_just_back: @is_just_back or reason == :leaving }
}

// A key that's still down goes on repeating after it's been let go of here. That's no press during
// a question, or when the player is just back, but at any other time it takes hold again.
pub fn Steering.ignores_repeat(self, key: Str, is_asking: Bool) -> Bool {
  (is_asking or @is_just_back) and not @held_keys.has(key)
}

pub fn Steering.press_key(edit self, key: Str) {
  @is_just_back = false
  if @held_keys.has(key) { return }
  @held_keys.add(key)
  @tapped_keys.add(key)
}

pub fn Steering.release_key(edit self, key: Str) { _ = @held_keys.swap_remove(key) }

pub fn Steering.follows_pointer(self, id: Int) -> Bool { @held_pointers.last()?.id == id }

pub fn Steering.press_pointer(edit self, id: Int, point: Point) {
  @release_pointer(id)
  @held_pointers.push(Pointer { id, point })
  @tapped_point = point
}

pub fn Steering.move_pointer(edit self, id: Int, point: Point) {
  for edit pointer in @held_pointers {
    if pointer.id == id { pointer.point = point }
  }
}

pub fn Steering.release_pointer(edit self, id: Int) {
  @held_pointers.retain(pointer => pointer.id != id)
}

pub spec fn Steering.has_no_taps(self) -> Bool { @tapped_keys.size == 0 and @tapped_point is none }

pub fn Steering.forget_taps(edit self) {
  claim @has_no_taps()

  @tapped_keys = Set()
  @tapped_point = none
}

// The stride that the player is asking for, if any. Keys win over the pointer.
pub fn Steering.pace(self, position: Point) -> Pace? {
  if @heading() is some(direction) { return direction.pace() }
  pace_toward(position, @held_pointers.last()?.point else try @tapped_point)
}

// The same, but it uses up any taps.
pub fn Steering.take_pace(edit self, position: Point) -> Pace? {
  pace = @pace(position)
  @forget_taps()
  pace
}

fn Steering.heading(self) -> Direction? {
  dx = @push(:east) - @push(:west)
  dy = @push(:south) - @push(:north)
  Direction.all.first_where(direction => direction.dx == dx and direction.dy == dy)
}

fn Steering.push(self, direction: Direction) -> Int {
  is_pushed = @held_keys.any(key => direction_of(key) == direction)
    or @tapped_keys.any(key => direction_of(key) == direction)
  if is_pushed { 1 } else { 0 }
}

fn pace_toward(position: Point, target: Point) -> Pace? {
  distance = position.distance_to(target)
  if distance < near_enough { return none }
  share = F64(stride_length) / distance
  Point.nearest(F64(target.x - position.x) * share, F64(target.y - position.y) * share)
}
