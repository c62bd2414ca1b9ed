// The canvas, and the loop that keeps it moving.
import browser
import ./captions { Caption, Remarks }
import ./paint/morning { draw_memory, draw_morning, draw_solution, settling_time }
import ./paint/pen { Pen }
import ./paint/night { draw_night, draw_showpiece }
import ./paint/scenery { Scenery }
import ./rules/geometry { Point }
import ./rules/layout { field_height, field_width }
import ./rules/pitching { pitch }
import ./session { Overlay }
import ./tonight

// The first screen shows a campsite of its own, so it gives nothing away.
const showpiece = pitch(:saturday, 12).solution.layout

// A hidden tab gets no frames, so a long gap counts as a short one and the game waits.
const longest_frame = 100

// Once the morning has settled there's no need to paint each frame, which spares a phone's battery.
live still_picture: Overlay? = if tonight.game is some(game) and game.phase == :morning {
  if session.overlay != :walk or game.time_in_phase > settling_time {
    session.overlay
  } else {
    none
  }
} else {
  none
}

// When the browser resets its graphics, it takes each canvas away for a while and gives it back
// empty. The picture is gone from then until it's painted again.
pub var is_picture_gone = false

// Some browsers have no way to ask, and the call then fails.
fn is_lost(pen: Pen) -> Bool {
  pen.is_context_lost() catch _ { false }
}

fn animate(canvas: HTMLCanvasElement) {
  pen = canvas.get_context("2d") else return
  var scenery = Scenery() else return
  pens = [pen, scenery.pen]

  // A reset can be over between two frames, as it is in a hidden tab.
  for each_pen in pens {
    each_pen.canvas.on_contextrestored(_ => @is_picture_gone = true)
  }

  var last_frame = (await Window.next_frame()).round()
  var drawn: Overlay? = none
  loop {
    now = (await Window.next_frame()).round()
    elapsed = (now - last_frame).to_int_clamped(0, longest_frame)
    last_frame = now
    can_paint = not pens.any(is_lost)
    if not can_paint { @is_picture_gone = true }

    // The beam waits until it's been painted again where it stopped, so it passes nothing unseen.
    is_lit = tonight.game is some(game) and game.phase.is_light_on()
    if not (is_lit and @is_picture_gone) { session.advance(elapsed) }
    if not can_paint { continue }
    if @is_picture_gone {
      scenery.forget()
      drawn = none
      @is_picture_gone = false
    }

    if @still_picture is none or @still_picture != drawn { draw(pen, edit scenery, now) }
    drawn = @still_picture
  }
}

fn draw(pen: Pen, edit scenery: Scenery, now: F64) {
  claim if old tonight.game is some(game) and game.phase != :morning { draw_night called }

  game = tonight.game else {
    is_still = Window.matches_media("(prefers-reduced-motion: reduce)")
    return draw_showpiece(pen, edit scenery, showpiece, if is_still { 0.0 } else { now })
  }

  if game.phase != :morning { return draw_night(pen, edit scenery, game) }
  review = session.morning else panic("the walk is reviewed at sunrise")
  match session.overlay {
    :walk => draw_morning(pen, edit scenery, game.walk, review, game.time_in_phase)
    :route => draw_solution(pen, edit scenery, game.walk, game.campsite.solution)
    :answers => draw_memory(pen, edit scenery, game.walk.layout, session.answers)
  }
}

fn point_of(event: PointerEvent) -> Point {
  scale = F64(field_width) / event.width
  Point.nearest(event.x * scale, event.y * scale)
}

pub view Stage() {
  <div class="stage">
    <canvas
      id="field"
      width={field_width}
      height={field_height}
      role="img"
      aria-label="The campsite"
      on.mount={await animate(element)}
      on.pointerdown={if event.button == 0 { session.press_pointer(event.id, point_of(event)) }}
      on.pointermove={session.move_pointer(event.id, point_of(event))}
      on.pointerup={session.release_pointer(event.id)}
      on.pointercancel={session.release_pointer(event.id)}
    ></canvas>
    <Remarks/>
    <Caption/>
  </div>
}
