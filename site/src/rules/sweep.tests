import math { pi }

fn frames_taken(frame: Milliseconds, duration: Milliseconds) -> Int {
  var sweep = Sweep(), frames = 0
  while not sweep.is_over() {
    sweep.advance(frame, duration)
    frames += 1
  }

  frames
}

test "a sweep takes about as long as it's meant to, on a fast screen or a slow one" {
  expect 5900 <= frames_taken(4, 6000) * 4 <= 6100
  expect 5900 <= frames_taken(50, 6000) * 50 <= 6100
}

test "a frame that takes a minute doesn't skip the sweep" {
  expect frames_taken(60_000, 6000) == 10
}

test "bearings turn into the angles that they stand for" {
  expect angle_of(0) == 0.0
  expect angle_of(50_000).is_near(pi / 4.0, 1e-9)
  expect angle_of(-100_000).is_near(-pi / 2.0, 1e-9)
  expect angle_of(150_000).is_near(pi * 0.75, 1e-9)
}

test "the beam is 30 to 48 degrees wide wherever it points, so it never shows the whole field" {
  for aim in -100_000..=100_000 by 500 {
    (left, right) = beam_edges(aim)
    expect 30.0 <= (right - left) * 180.0 / pi <= 48.0
  }
}
