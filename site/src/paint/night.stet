// What the canvas shows from dusk until dawn.
import browser
import ../rules/game { Game, bedtime, flicker_time }
import ../rules/layout { Layout }
import ./beam { darkness, draw_beam }
import ./feet { Pose, draw_feet }
import ./pen { Pen, cover }
import ./question { draw_question }
import ./scenery { Scenery }

// A flashlight that plays to and fro over a moonlit field, for the first screen.
pub fn draw_showpiece(pen: Pen, edit scenery: Scenery, layout: Layout, time: F64) {
  scenery.draw(pen, layout, :torch)
  draw_beam(pen, layout.start, ((time / 2200.0).sin() * 42_000.0).to_int_clamped(), 0.8)
  draw_feet(pen, Pose {
    start: layout.start,
    strides: [],
    motion: :standing,
    progress: 0.0,
    high_strides_left: 0,
  })
}

pub fn draw_night(pen: Pen, edit scenery: Scenery, game: Game) {
  spec is_lit = game.phase is :sweeping | :flickering

  // The field is painted just while the light is on, and the beam then goes over it.
  claim Scenery.draw.calls.size == if is_lit { 1 } else { 0 }
  claim before Scenery.draw(_, _, layout, _) { identical(layout, game.walk.layout) }
  claim after Scenery.draw returned _ { draw_beam called }
  claim before draw_beam(_, torch, aim, gloom) {
    torch == game.walk.layout.start and aim == game.sweep.aim and gloom == 1.0
  }

  // Otherwise, whatever the camper is doing, it's all blacked out before their feet are painted.
  claim black_out.calls.size == if is_lit { 0 } else { 1 }
  claim before draw_feet(_, pose) {
    (is_lit or black_out returned _)
      and pose.start == game.walk.layout.start
      and pose.strides == game.walk.strides
  }

  // A question takes the place of the feet, which would show where bed is.
  claim if game.phase == :recalling {
    draw_question called and draw_feet never called
  } else {
    draw_feet called
  }

  claim before draw_question(_, line, mark) {
    game.phase == :recalling
      and black_out returned _
      and line == game.quiz.line()
      and identical(mark, game.quiz.mark)
  }

  if game.phase.is_light_on() {
    scenery.draw(pen, game.walk.layout, :torch)
    draw_beam(pen, game.walk.layout.start, game.sweep.aim, 1.0)
    if game.phase == :flickering { cover(pen, darkness(dimming(game.time_in_phase))) }
  } else {
    black_out(pen)
  }

  if game.phase == :recalling { return draw_question(pen, game.quiz.line(), game.quiz.mark) }
  draw_feet(pen, pose_of(game))
  if game.phase == :bedtime {
    cover(pen, darkness(min(2.0 * F64(game.time_in_phase) / F64(bedtime), 1.0)))
  }
}

fn black_out(pen: Pen) { cover(pen, darkness(1.0)) }

// The bulb sinks, rallies once, and goes out.
fn dimming(time: Int) -> F64 {
  share = F64(time) / F64(flicker_time)
  if share < 0.35 { share * 2.5 } else { min(share * 1.15 - 0.1, 1.0) }
}

fn pose_of(game: Game) -> Pose {
  Pose {
    start: game.walk.layout.start,
    strides: game.walk.strides,
    motion: game.motion,
    progress: min(F64(game.time_in_motion) / F64(max(game.motion.time, 1)), 1.0),
    high_strides_left: game.walk.high_strides_left(),
  }
}
