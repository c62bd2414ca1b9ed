// The canvas, and the loop that keeps it moving.
import browser
import ./captions { Caption, Remarks }
import ./clock { FrameClock }
import ./paint/morning { draw_memory, draw_morning, draw_solution, settling_time }
import ./paint/pen { Pen }
import ./paint/night { draw_night, draw_showpiece }
import ./paint/scenery { Scenery }
import ./rules/geometry { Point }
import ./rules/layout { field_height, field_width }
import ./rules/pitching { pitch }
import ./session { Overlay }
import ./tonight

// The first screen shows a campsite of its own, so it gives nothing away.
const showpiece = pitch(:saturday, 12).solution.layout

// Once the morning has settled there's no need to paint each frame, which spares a phone's battery.
live still_picture: Overlay? = if tonight.game is some(game) and game.phase == :morning {
  if session.overlay != :walk or game.time_in_phase > settling_time {
    session.overlay
  } else {
    none
  }
} else {
  none
}

// When the browser resets its graphics, each canvas is lost for a while, and comes back wiped.
pub type Picture = whole | lost | wiped

pub var picture = Picture.whole

// The canvas on the page, the scenery that's kept for it, and any still picture that it has on it.
type Easel { pen: Pen, scenery: Scenery, still_on_show: Overlay? = none }

fn animate(canvas: HTMLCanvasElement) {
  var easel = Easel(canvas) else return
  var clock = FrameClock(await Window.next_frame())
  loop {
    elapsed = clock.tick(await Window.next_frame())

    // This order keeps an unseen rope from tripping anyone. A reset is noticed before time passes,
    // and the picture only counts as back after that. So the beam is painted again where it
    // stopped, before it moves on.
    look_for_a_reset(easel)
    if not must_hold_the_beam() { session.advance(elapsed) }
    paint(edit easel, clock.now)
  }
}

fn must_hold_the_beam() -> Bool {
  @picture != :whole and tonight.game is some(game) and game.phase.is_light_on()
}

fn Easel.new(canvas: HTMLCanvasElement) -> Easel? {
  easel = Easel { pen: try canvas.get_context("2d"), scenery: try Scenery() }

  // A reset can be over between two frames, as it is in a hidden tab.
  for pen in easel.pens() { pen.canvas.on_contextrestored(_ => @picture = :wiped) }
  easel
}

fn Easel.pens(self) -> [Pen; 2] { [@pen, @scenery.pen] }

fn look_for_a_reset(easel: Easel) {
  if easel.pens().any(is_lost) { @picture = :lost } else if @picture == :lost { @picture = :wiped }
}

// Some browsers have no way to ask, and the call then fails.
fn is_lost(pen: Pen) -> Bool {
  pen.is_context_lost() catch _ { false }
}

fn paint(edit easel: Easel, now: F64) {
  if @picture == :lost { return }
  if @picture == :wiped {
    easel.scenery.forget()
    easel.still_on_show = none
    @picture = :whole
  }

  if @still_picture is none or @still_picture != easel.still_on_show {
    draw(easel.pen, edit easel.scenery, now)
  }

  easel.still_on_show = @still_picture
}

fn draw(pen: Pen, edit scenery: Scenery, now: F64) {
  claim if old tonight.game is some(game) and game.phase != :morning { draw_night called }

  game = tonight.game else {
    is_still = Window.matches_media("(prefers-reduced-motion: reduce)")
    return draw_showpiece(pen, edit scenery, showpiece, if is_still { 0.0 } else { now })
  }

  if game.phase != :morning { return draw_night(pen, edit scenery, game) }
  review = session.morning else panic("the walk is reviewed at sunrise")
  match session.overlay {
    :walk => draw_morning(pen, edit scenery, game.walk, review, game.time_in_phase)
    :route => draw_solution(pen, edit scenery, game.walk, game.campsite.solution)
    :answers => draw_memory(pen, edit scenery, game.walk.layout, session.answers)
  }
}

fn point_of(event: PointerEvent) -> Point {
  scale = F64(field_width) / event.width
  Point.nearest(event.x * scale, event.y * scale)
}

pub view Stage() {
  <div class="stage">
    <canvas
      id="field"
      width={field_width}
      height={field_height}
      role="img"
      aria-label="The campsite"
      on.mount={await animate(element)}
      on.pointerdown={if event.button == 0 { session.press_pointer(event.id, point_of(event)) }}
      on.pointermove={session.move_pointer(event.id, point_of(event))}
      on.pointerup={session.release_pointer(event.id)}
      on.pointercancel={session.release_pointer(event.id)}
    ></canvas>
    <Remarks/>
    <Caption/>
  </div>
}
