part of game

fn Game.after_seeing_enough(self) -> Game {
  var later = self
  later.see_enough()
  later
}

// To a proof, this is none if the frame panics.
fn Game.after_frame(self, elapsed: Milliseconds, steering: Steering) -> Game? {
  var later = self, keys = steering
  _ = later.advance(elapsed, edit keys)
  later
}

// How much of these frames' time goes by before the player can walk.
spec fn Game.wait_in(self, frames: [Milliseconds], steering: Steering) -> Int? {
  claim if result is some(wait) { wait >= 0 }

  if @phase == :dark or frames.is_empty() { return 0 }
  next = try @after_frame(frames[0], steering)
  rest = try next.wait_in(frames[1..], steering)
  frames[0] + rest
}

spec fn Game.waits_no_longer_than(
  self,
  other: Game,
  frames: [Milliseconds],
  steering: Steering,
) -> Bool {
  if @wait_in(frames, steering) is some(wait) and other.wait_in(frames, steering) is some(longer) {
    wait <= longer
  } else {
    true
  }
}

// The beam covers what's left at 250 a millisecond. Its last frame may run over, and one more puts
// the light out.
proof fn a_hurried_wait_is_short(game: Game, frames: [Milliseconds], steering: Steering) {
  require game.has_seen_enough, game.phase is :sweeping | :flickering
  require every frame in frames { frame <= 88 }
  claim if game.wait_in(frames, steering) is some(wait) {
    if game.sweep.is_over() {
      wait <= 88
    } else {
      250 * (wait - 2 * 88) <= quarter_turn - game.sweep.aim
    }
  }

  if frames.is_empty() { return }
  if game.after_frame(frames[0], steering) is some(next) and next.phase != :dark {
    a_hurried_wait_is_short(next, frames[1..], steering)
  }
}

proof fn a_hurried_beam_stays_ahead(
  hurried: Game,
  other: Game,
  frames: [Milliseconds],
  steering: Steering,
) {
  require hurried.has_seen_enough, hurried.sweep.aim >= other.sweep.aim
  require hurried.phase is :sweeping | :flickering, other.phase is :sweeping | :flickering
  claim hurried.waits_no_longer_than(other, frames, steering)

  if frames.is_empty() { return }
  if hurried.after_frame(frames[0], steering) is some(next)
      and next.phase != :dark
      and other.after_frame(frames[0], steering) is some(other_next) {
    a_hurried_beam_stays_ahead(next, other_next, frames[1..], steering)
  }
}
