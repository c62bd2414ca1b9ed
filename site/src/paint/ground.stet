// The grass and the hedge. Nothing here looks like a rope, and nothing here can trip anybody.
import random { Rng }
import ../rules/geometry { Point }
import ../rules/layout { field_height, field_width }
import ./pen { Pen, cover, disc, oval, polygon, polyline }

fn anywhere(edit rng: Rng) -> Point {
  Point { x: rng.below(field_width), y: rng.below(field_height) }
}

pub fn draw_grass(pen: Pen, start: Point) {
  var rng = random.new(start.y)
  cover(pen, "#6f9f52")
  for _ in 0..260 {
    patch = anywhere(edit rng)
    width = 50.0 + rng.float() * 130.0
    color = if rng.chance(0.5) { "rgb(190 215 110 / 0.05)" } else { "rgb(40 100 60 / 0.05)" }
    oval(pen, F64(patch.x), F64(patch.y), width, width * 0.6, color)
  }

  for _ in 0..520 { draw_tuft(pen, anywhere(edit rng)) }
  for _ in 0..46 { draw_daisy(pen, anywhere(edit rng)) }

  // The grass has worn away outside the privy.
  for size in [1.0, 0.8, 0.6] {
    oval(pen, 70.0, F64(start.y), 105.0 * size, 72.0 * size, "rgb(176 146 96 / 0.4)")
  }
}

fn draw_tuft(pen: Pen, root: Point) {
  blades = [(-6, -9), (0, 0), (0, -12), (0, 0), (6, -9)]
  polyline(pen, blades.map(((x, y)) => root.plus(Point { x, y })), 2.0, "rgb(52 104 52 / 0.35)")
}

fn draw_daisy(pen: Pen, center: Point) {
  disc(pen, center, 4.0, "rgb(250 250 235 / 0.55)")
  disc(pen, center, 1.6, "#e8c14d")
}

pub fn draw_hedge(pen: Pen, start: Point) {
  var bushes = List<Point>(), rng = random.new(start.y)
  for x in 0..=field_width by 32 {
    bushes.extend([Point { x, y: 6 }, Point { x, y: field_height - 6 }])
  }

  for y in 0..=field_height by 32 {
    bushes.extend([Point { x: 6, y }, Point { x: field_width - 6, y }])
  }

  for (radius, color) in [
    (38.0, "rgb(20 50 30 / 0.25)"),
    (30.0, "#2c5a36"),
    (17.0, "#3b7143"),
    (7.0, "#548a50"),
  ] {
    for bush in bushes {
      disc(pen, bush.plus(Point { x: rng.between(-7, 7), y: rng.between(-7, 7) }), radius, color)
    }
  }

  draw_privy(pen, start.y)
}

// The reason for the outing. It stands in the hedge, so it's not in anybody's way.
fn draw_privy(pen: Pen, middle: Int) {
  for plank in 0..6 {
    (top, bottom) = (middle - 60 + plank * 20, middle - 40 + plank * 20)
    corners = [(0, top), (48, top), (48, bottom), (0, bottom)]
    polygon(
      pen,
      corners.map(((x, y)) => Point { x, y }),
      if plank % 2 == 0 { "#8a5d3b" } else { "#7a5033" },
    )
  }

  disc(pen, Point { x: 24, y: middle - 10 }, 9.0, "#f6e3a8")
  disc(pen, Point { x: 28, y: middle - 12 }, 7.5, "#8a5d3b")
}
