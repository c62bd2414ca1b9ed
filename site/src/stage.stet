// The canvas, and the loop that keeps it moving.
import browser
import ./paint/beam { draw_beam }
import ./paint/scenery { Scenery }
import ./rules/layout { field_height, field_width }
import ./rules/pitching { pitch }

// The first screen shows a campsite of its own, so it gives nothing away.
const showpiece = pitch(:saturday, 12).solution.layout

fn animate(canvas: HTMLCanvasElement) {
  pen = canvas.get_context("2d") else return
  var scenery = Scenery()
  loop {
    now = await Window.next_frame()
    scenery.draw(pen, showpiece, :torch)
    draw_beam(pen, showpiece.start, ((now / 2200.0).sin() * 42_000.0).to_int_clamped(), 0.8)
  }
}

pub view Stage() {
  <canvas
    width={field_width}
    height={field_height}
    role="img"
    aria-label="The campsite"
    on.mount={await animate(element)}
  ></canvas>
}
