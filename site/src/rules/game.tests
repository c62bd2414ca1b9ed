import ./campsite { small_campsite }
import ./compass { Direction }
import ./geometry { Point }
import ./pitching { pitch }
import ./route { find_route }
import ./steering { Key, keys_for }

fn play(edit game: Game, edit steering: Steering, time: Int) -> List<Cue> {
  var cues = List<Cue>()
  for _ in 0..time / 20 { cues.append(game.advance(20, edit steering)) }
  cues
}

fn tap(keys: [Key], edit steering: Steering) {
  for key in keys {
    steering.press_key(key.letter)
    steering.release_key(key.letter)
  }
}

fn game_in_the_dark() -> Game {
  var game = Game(:monday, small_campsite()), steering = Steering()
  while game.phase != :dark { _ = game.advance(100, edit steering) }
  game
}

test "keys do nothing until the light has gone out" {
  var game = Game(:monday, small_campsite()), steering = Steering()
  expect play(edit game, edit steering, 8400) == [:light_on, :light_dying]
  steering.press_key("ArrowRight")
  steering.release_key("ArrowRight")
  game.give_up()
  expect not game.step_high()
  expect play(edit game, edit steering, 1000) == [:light_out]
  expect game.phase == :dark and game.walk.strides.is_empty()
}

test "a blundering walk wakes somebody at each rope, and ends in a question" {
  var game = game_in_the_dark(), steering = Steering()
  steering.press_key("ArrowRight")
  cues = play(edit game, edit steering, 20_000)
  expect cues.filter(cue => cue != :footfall) == [:woke(1), :woke(2), :home, :question]
  expect game.walk.strides.size == 36
}

test "one stride over two ropes wakes both of their owners" {
  var field = small_campsite().solution.layout
  field.ropes[1].line = field.ropes[0].line
  campsite = Campsite.verify(field, find_route(field) else [], 0) else panic("there's a way round")
  var game = Game(:monday, campsite), steering = Steering()
  steering.press_key("ArrowRight")
  expect play(edit game, edit steering, 20_000).filter(cue => cue is :woke(_))
    == [:woke(1), :woke(2)]
}

test "a press during a high step's third stride costs nothing, and one during its fourth does" {
  (strides, left) = each((3, 2), (4, 1))
  var game = game_in_the_dark(), steering = Steering()
  expect game.step_high()
  steering.press_key("ArrowUp")
  while game.walk.strides.size < strides { _ = game.advance(20, edit steering) }
  _ = game.step_high()
  expect game.motion == :high_striding and game.walk.high_steps_left() == left
}

test "the camper walks at the same speed on any screen" {
  frame = each(4, 16, 50, 100)
  var game = game_in_the_dark(), steering = Steering()
  steering.press_key("ArrowUp")
  for _ in 0..4000 / frame { _ = game.advance(frame, edit steering) }
  expect game.walk.strides.size == 17
}

test "giving up brings the questions, and the camper stays where they lay down" {
  var game = game_in_the_dark(), steering = Steering()
  game.give_up()
  steering.press_key("ArrowRight")
  expect play(edit game, edit steering, 2000) == [:question]
  expect game.walk.strides.is_empty() and not game.step_high()
}

test "the questions wait for as long as it takes, and the third answer brings the sun" {
  var game = game_in_the_dark(), steering = Steering()
  expect game.reply(:skip) == []
  game.give_up()
  expect game.reply(:move_out) == []
  expect play(edit game, edit steering, 600_000) == [:question]
  for cue in [Cue.question, Cue.question, Cue.sunrise] {
    expect game.reply(:confirm) == []
    expect game.reply(:move_out) == []
    expect game.reply(:confirm) == [cue]
  }

  expect game.reply(:skip) == []
  expect game.phase == :morning and game.quiz.confirmed.size == 3
}

test "two keys that are pressed a moment apart make one diagonal stride" {
  var game = game_in_the_dark(), steering = Steering()
  for key in ["ArrowRight", "ArrowDown"] {
    steering.press_key(key)
    _ = play(edit game, edit steering, 40)
  }

  for key in ["ArrowRight", "ArrowDown"] { steering.release_key(key) }
  _ = play(edit game, edit steering, 1000)
  expect (game.walk.position().x, game.walk.position().y) == (120, 620)
}

test "a key still works after it was pressed at the same moment as its opposite" {
  var game = game_in_the_dark(), steering = Steering()
  for key in ["ArrowLeft", "ArrowRight"] { steering.press_key(key) }
  _ = play(edit game, edit steering, 100)
  for key in ["ArrowLeft", "ArrowRight"] { steering.release_key(key) }
  _ = play(edit game, edit steering, 1000)
  steering.press_key("ArrowRight")
  _ = play(edit game, edit steering, 1000)
  expect game.walk.position() == Point { x: 220, y: 600 }
}

type Fumble = press(Key) | release(Key) | frame

// These are too few to take the camper anywhere near the hedge.
type Fumbles = List<Fumble> where it.size <= 12

test "once the keys are let go and the camper has stopped, the next tap is just its own stride" (
  fumbles: Fumbles,
) {
  var game = game_in_the_dark(), steering = Steering()
  steering.press_key("ArrowRight")
  _ = play(edit game, edit steering, 600)
  steering.release_key("ArrowRight")
  _ = play(edit game, edit steering, 400)
  for fumble in fumbles {
    match fumble {
      :press(key) => steering.press_key(key.arrow)
      :release(key) => steering.release_key(key.arrow)
      :frame => _ = game.advance(20, edit steering)
    }
  }

  for key in Key.all { steering.release_key(key.arrow) }
  _ = play(edit game, edit steering, 1000)
  before = game.walk.position()
  offset = each(Direction.all).pace()
  tap(keys_for(offset), edit steering)
  _ = play(edit game, edit steering, 1000)
  expect game.walk.position() == before.plus(offset)
}

test "bumping into a tent or the hedge takes back no stride, trip or high step" {
  (obstacle, key) = each((Obstacle.tent, "ArrowUp"), (Obstacle.hedge, "ArrowDown"))
  var game = game_in_the_dark(), steering = Steering()
  steering.press_key("ArrowRight")
  while game.walk.strides.size < 10 { _ = game.advance(20, edit steering) }
  steering.release_key("ArrowRight")
  expect game.step_high()
  steering.press_key(key)
  expect play(edit game, edit steering, 10_000).has(:bumped(obstacle))
  expect game.walk.position() == Point { x: 400, y: if obstacle == :tent { 420 } else { 1230 } }
  expect game.walk.trips.size == 1 and game.walk.high_steps_left() == 2
}

// The page counts no frame as longer than this.
type FrameTime = Int where 4 <= it <= 100

test "on any campsite and any screen, the keys can follow the verified route to bed" (
  night: Night,
  seed: Int,
  frame: FrameTime,
) {
  var game = Game(night, pitch(night, seed)), steering = Steering()
  solution = copy game.campsite.solution
  for _ in 0..12_000 / frame { _ = game.advance(frame, edit steering) }
  for n, stride in solution.strides {
    if solution.high_steps.has(n) { expect game.step_high() }
    tap(keys_for(stride.path.to.minus(stride.path.from)), edit steering)
    for _ in 0..800 / frame { _ = game.advance(frame, edit steering) }
  }

  _ = play(edit game, edit steering, 2000)
  expect game.walk.strides == solution.strides and game.walk.trips == []
  expect game.phase == :recalling and game.walk.is_home()
}

// A game whose light has been on for so many frames, or has just gone out.
fn game_after(night: Night, frames: Int, frame: Milliseconds) -> Game {
  var game = Game(night, small_campsite()), steering = Steering()
  while game.phase == :fumbling { _ = game.advance(frame, edit steering) }
  for _ in 0..frames {
    if game.phase != :dark { _ = game.advance(frame, edit steering) }
  }

  game
}

fn frames_until_dark(edit game: Game, frame: Milliseconds) -> Int {
  var steering = Steering(), frames = 0
  while game.phase != :dark {
    _ = game.advance(frame, edit steering)
    frames += 1
  }

  frames
}

test "with no press, each night's light lasts for as long as it always has" {
  times = Night.all.map(night => {
    var game = game_after(night, 0, 20)
    frames_until_dark(edit game, 20) * 20
  })

  expect times == [7720, 5720, 7720, 6720, 7720, 6720, 5220]
}

test "whenever the player has seen enough, the dark comes within a second, and no later for it" {
  (night, frame) = (each(Night.all), each(7, 16, 50, 88))
  var waiting = game_after(night, 0, frame), unhurried = copy waiting, steering = Steering()
  for frames_left in reverse 1..=frames_until_dark(edit unhurried, frame) {
    var hurried = copy waiting
    hurried.see_enough()
    frames = frames_until_dark(edit hurried, frame)
    expect frames * frame <= 1000 and frames <= frames_left
    _ = waiting.advance(frame, edit steering)
  }
}

test "on a slow screen the beam takes only the frames that it needs to show everything" {
  frame = each(100, 60_000)
  var game = game_after(:monday, 0, frame)
  game.see_enough()
  expect frames_until_dark(edit game, frame) == 11 and game.sweep.is_over()
}

test "seeing enough counts for nothing before the light is on, or once it's out" {
  var early = Game(:monday, small_campsite()), late = game_in_the_dark()
  early.see_enough()
  late.see_enough()
  expect early == Game(:monday, small_campsite()) and late == game_in_the_dark()
}

test "after seeing enough the light clicks off, and the same keys make the same night" {
  var hurried = game_after(:monday, each(0, 200, 360), 20), waited = game_in_the_dark()
  var steering = Steering()
  hurried.see_enough()
  expect play(edit hurried, edit steering, 1000) == [:light_out]
  steering.press_key("ArrowRight")
  expect play(edit hurried, edit steering, 20_000) == play(edit waited, edit steering, 20_000)
  expect hurried.walk == waited.walk and hurried.quiz == waited.quiz
}
