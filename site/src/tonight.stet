// The night that's being played. Only this file can change it, so whatever a handler does, it does
// by these six functions. Keep the file this small, and have any new function claim `is_kept`.
import ./rules/game { Cue, Game }
import ./rules/links { Pitch }
import ./rules/pitching { pitch }
import ./rules/quiz { Reply }
import ./rules/steering { Steering }
import ./rules/sweep { Milliseconds }

// There's no game on the first screen.
pub var game: Game? = none

pub live phase = @game?.phase
pub live is_asking = @phase == some(:recalling)

// A night that's under way is neither dropped nor swapped for another, so its field stays as it is.
spec fn is_kept(before: Game?, after: Game?) -> Bool {
  if before is some(earlier) and earlier.phase != :morning {
    after is some(later) and later.carries_on(earlier)
  } else {
    true
  }
}

// Pitches a new campsite, and returns whether it did. It has to wait for the morning.
pub fn begin(chosen: Pitch) -> Bool {
  claim is_kept(old @game, @game)
  claim result == (old @game is none or old @game?.phase == some(:morning))
  claim if result {
    @game is some(fresh) and fresh.phase == :fumbling and fresh.night == chosen.night
  }

  if @game is some(playing) and playing.phase != :morning { return false }
  @game = Game(chosen.night, pitch(chosen.night, chosen.seed))
  true
}

pub fn advance(elapsed: Milliseconds, edit steering: Steering) -> List<Cue> {
  claim is_kept(old @game, @game)
  claim if old @game is some(earlier) {
    @game is some(later)
      and later.sweep.skips_nothing_since(earlier.sweep)
      and later.is_announced_by(result, earlier)
  }

  claim not result.has(:sunrise)

  if edit @game is some(playing) { playing.advance(elapsed, edit steering) } else { [] }
}

pub fn see_enough() {
  claim is_kept(old @game, @game)
  claim if old @game is some(earlier) {
    @game is some(later)
      and identical(later.walk, earlier.walk)
      and (later.has_seen_enough or earlier.phase is not :sweeping | :flickering)
  }

  if edit @game is some(playing) { playing.see_enough() }
}

pub fn step_high() {
  claim is_kept(old @game, @game)

  if edit @game is some(playing) { _ = playing.step_high() }
}

pub fn give_up() {
  claim is_kept(old @game, @game)

  if edit @game is some(playing) { playing.give_up() }
}

pub fn reply(given: Reply) -> List<Cue> {
  claim is_kept(old @game, @game)
  claim if old @game is some(earlier) {
    @game is some(later) and identical(later.walk, earlier.walk)
  }

  claim if result.has(:sunrise) { @game?.phase == some(:morning) }

  if edit @game is some(playing) { playing.reply(given) } else { [] }
}
