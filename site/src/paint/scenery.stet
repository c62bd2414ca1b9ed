// The whole campsite in one light. It takes thousands of shapes, so it's painted once and kept.
import browser
import ../rules/geometry { Point }
import ../rules/layout { Layout, field_height, field_width }
import ./ground { draw_grass, draw_hedge }
import ./pen { Pen, fill_field, label }
import ./tents { draw_ropes, draw_tent, draw_tent_shadow }

pub type Light = torch | sun

data Painting { layout: Layout, light: Light }

// `pen` draws on the canvas that holds the latest painting, which is off the page.
pub type Scenery { pub readonly pen: Pen, latest: Painting? = none }

pub fn Scenery.new() -> Scenery? {
  canvas = try document.create_element("canvas").as<HTMLCanvasElement>()
  canvas.width = field_width
  canvas.height = field_height
  Scenery { pen: try canvas.get_context("2d") }
}

pub fn Scenery.draw(edit self, pen: Pen, layout: Layout, light: Light) {
  // The painting that's kept is never one of some other field.
  claim @latest is some(painting) and painting.layout == layout and painting.light == light

  is_current = @latest is some(painting) and painting.light == light and painting.layout == layout
  if not is_current { @latest = paint(@pen, layout, light) }
  pen.draw_image(@pen.canvas, 0, 0)
}

pub fn Scenery.forget(edit self) { @latest = none }

fn paint(pen: Pen, layout: Layout, light: Light) -> Painting {
  // Every rope is painted, and no tent or bush goes on after it.
  claim draw_ropes called
  claim before draw_ropes(_, ropes) { ropes == layout.ropes }
  claim after draw_ropes returned _ { draw_tent never called and draw_hedge never called }

  draw_grass(pen, layout.start)
  draw_shadows(pen, layout, light)
  draw_hedge(pen, layout.start)
  for index, tent in layout.tents { draw_tent(pen, tent, index) }
  if light == :torch {
    tint_with_torchlight(pen, layout.start)
    label(pen, "BED", layout.tents[0].center, 40.0, "#3a2500", "#fff3c4")
  }

  // The ropes go on last, so that no tent, bush or shadow can ever hide one.
  draw_ropes(pen, layout.ropes)
  Painting { layout, light }
}

fn draw_shadows(pen: Pen, layout: Layout, light: Light) {
  for tent in layout.tents {
    match light {
      :sun => draw_tent_shadow(pen, tent, "rgb(25 55 60 / 0.28)", _ => Point { x: -42, y: 20 })
      :torch => draw_tent_shadow(pen, tent, "rgb(5 15 20 / 0.42)", corner => {
        away = corner.minus(layout.start)
        stretch = 150.0 / corner.distance_to(layout.start)
        Point.nearest(F64(away.x) * stretch, F64(away.y) * stretch)
      })
    }
  }
}

fn tint_with_torchlight(pen: Pen, torch: Point) {
  glow = pen.create_radial_gradient(torch.x, torch.y, 0, torch.x, torch.y, field_width)
  glow.add_color_stop(0, "#fff0c8")
  glow.add_color_stop(0.4, "#dcc096")
  glow.add_color_stop(1, "#a3957f")
  pen.save()
  pen.global_composite_operation = :multiply
  pen.fill_style = glow
  fill_field(pen)
  pen.restore()
}
