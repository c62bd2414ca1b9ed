import test_tabs { BrowserTab, css, wait }
import ../helpers {
  color_at, colors_at, is_black, is_rope_colored, open_at, wait_for_the_beam, wait_for_the_dark,
}
import ../rules/layout { Layout }
import ../rules/nights { Night }
import ../rules/pitching { pitch }
import ../rules/sweep { Sweep, beam_spread, ray_of }

with test_tabs

// Whether a point is within `spread` of the beam's aim, in the whole numbers that the proof uses.
fn is_within(spread: Int, sweep: Sweep, torch: Point, point: Point) -> Bool {
  (left, right) = (ray_of(sweep.aim - spread), ray_of(sweep.aim + spread))
  offset = point.minus(torch)
  left.east * offset.y >= left.south * offset.x and right.east * offset.y <= right.south * offset.x
}

// Where the beam is in each frame, at ten frames a second.
fn frames_of(night: Night) -> List<Sweep> {
  var frames: List<Sweep> = [Sweep()], sweep = Sweep()
  while not sweep.is_over() {
    sweep.advance(100, night.battery)
    frames.push(sweep)
  }

  frames
}

// Follows a sweep frame by frame. Each rope has to be bright in the first and the last frame that
// the rules say it's lit, which is where the painted beam would first disagree with them.
fn watch_the_sweep(tab: BrowserTab, night: Night, layout: Layout) {
  points = layout.ropes.flat_map(rope => [0.05, 0.5, 1.0].map(share => rope.line.at(share)))
  frames = frames_of(night)
  lit = frames.map(sweep => points.filter(it => is_within(beam_spread, sweep, layout.start, it)))
  expect points.all(point => lit.any(in_frame => in_frame.has(point)))

  tab.click("Switch on the flashlight")
  while not tab.has_text(css(".caption"), "Remember the ropes") { wait(100ms) }
  for n, sweep in frames {
    at_an_edge = lit[n].filter(point => {
      n == 0 or n == frames.size - 1 or not lit[n - 1].has(point) or not lit[n + 1].has(point)
    })

    for index, color in colors_at(tab, at_an_edge) {
      expect (at_an_edge[index], is_rope_colored(color)) == (at_an_edge[index], true)
    }

    if n % 20 == 10 {
      outside = layout.ropes
        .map(rope => rope.line.to)
        .filter(peg => not is_within(beam_spread + 15_000, sweep, layout.start, peg))
      expect colors_at(tab, outside).all(is_black)
    }

    wait(100ms)
  }

  wait_for_the_dark(tab)
  expect colors_at(tab, layout.ropes.map(rope => rope.line.at(0.5))).all(is_black)
}

test "on every night, the painted beam is the one that's proved, and it shows every rope" {
  set_time_limit(240s)  // It reads pixels in every frame of a sweep.
  night = each(Night.all)
  seed = 100 + Int(night)
  watch_the_sweep(
    open_at("/?night={night.name}&pitch={seed}"),
    night,
    pitch(night, seed).solution.layout,
  )
}

test "a player who has seen enough at once is still shown every rope, however slow the screen" {
  set_time_limit(120s)  // It reads every rope in every frame.
  rate = each(2, 10, 25)
  ropes = pitch(:sunday, 5).solution.layout.ropes
  points = ropes.flat_map(rope => [0.05, 0.5, 1.0].map(share => rope.line.at(share)))
  tab = open_at("/?night=sunday&pitch=5")
  tab.set_frame_rate(rate)
  tab.press("f")
  wait_for_the_beam(tab)
  tab.press("f")
  var unseen = copy points
  for _ in 0..max(rate, 11) {
    unseen.retain(point => not is_rope_colored(color_at(tab, point)))
    wait(1s / rate)
  }

  expect unseen == []
  expect tab.is_enabled("Step high") and colors_at(tab, points).all(is_black)
}
