// Turns the times of the browser's frames into the time that passes in the game.
import ./rules/sweep { Milliseconds }

// A hidden tab gets no frames, so a long gap counts as a short one and the game waits.
const longest_frame = 100

// Each time is rounded, and not each gap, so that the rounding never adds up.
pub type FrameClock { pub readonly now: F64 }

pub fn FrameClock.new(time: F64) -> FrameClock { FrameClock { now: time.round() } }

// Moves on to the next frame, and returns how much time passes in it.
pub fn FrameClock.tick(edit self, time: F64) -> Milliseconds {
  last_frame = replace(edit @now, time.round())
  (@now - last_frame).to_int_clamped(0, longest_frame)
}

test "frames add up to the time that has passed, but a long gap counts as 100 ms" {
  var clock = FrameClock(1000.0)
  expect [1016.7, 1033.3, 1050.0, 61_050.0].map(time => clock.tick(time)) == [17, 16, 17, 100]
}
