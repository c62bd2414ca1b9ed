// The darkness, and the wedge that the flashlight cuts out of it.
import browser
import math { pi, tau }
import ../rules/geometry { Point }
import ../rules/sweep { Bearing, beam_edges }
import ./pen { Pen, fill_field }

// Beyond the part that the rules count as lit, the beam fades out over this many radians.
const soft_edge = 0.13

pub fn darkness(opacity: F64) -> Text { "rgb(6 8 18 / {opacity})" }

// Covers everything outside the beam. At a `gloom` of 1, none of that shows through.
pub fn draw_beam(pen: Pen, torch: Point, aim: Bearing, gloom: F64) {
  (left, right) = beam_edges(aim)

  // The gradient starts due west, which is the one way that the beam never points.
  shade = pen.create_conic_gradient(-pi, torch.x, torch.y)
  for (angle, color) in [
    (left - soft_edge, darkness(gloom)),
    (left, darkness(0.0)),
    ((left + right) / 2.0, "rgb(255 236 180 / 0.14)"),
    (right, darkness(0.0)),
    (right + soft_edge, darkness(gloom)),
  ] {
    shade.add_color_stop((angle + pi) / tau, color)
  }

  pen.fill_style = shade
  fill_field(pen)
  draw_glare(pen, torch, left, right)
}

fn draw_glare(pen: Pen, torch: Point, left: F64, right: F64) {
  glare = pen.create_radial_gradient(torch.x, torch.y, 0, torch.x, torch.y, 260)
  glare.add_color_stop(0, "rgb(255 246 214 / 0.85)")
  glare.add_color_stop(0.3, "rgb(255 236 180 / 0.25)")
  glare.add_color_stop(1, "rgb(255 236 180 / 0)")
  pen.fill_style = glare
  pen.begin_path()
  pen.move_to(torch.x, torch.y)
  pen.arc(torch.x, torch.y, 260, left, right)
  pen.fill()
}
