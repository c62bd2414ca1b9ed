// Tents and ropes, as they look from above.
import browser
import ../rules/geometry { Point, Segment }
import ../rules/layout { Rope, Tent, peg_radius }
import ./pen { Pen, disc, polygon, polyline, rule }

// Only the camper's own tent is yellow.
const home_hue = 44
const hues: List<Int> = [6, 205, 330, 175, 265, 18, 225, 350, 190]

pub fn hue_of(tent: Int) -> Int {
  if tent == 0 { home_hue } else { hues[(tent - 1) % hues.size] }
}

fn cloth(index: Int, lightness: Int) -> Text {
  "hsl({hue_of(index)} {if index == 0 { 96 } else { 52 }}% {lightness}%)"
}

pub fn draw_tent(pen: Pen, tent: Tent, index: Int) {
  if index % 3 == 2 { draw_dome(pen, tent, index) } else { draw_ridge_tent(pen, tent, index) }
  corners = tent.corners()
  polyline(pen, corners + [corners[0]], 3.0, cloth(index, 26))
}

fn draw_ridge_tent(pen: Pen, tent: Tent, index: Int) {
  (length, width) = (tent.half_length, tent.half_width)
  (front, back) = (tent.point(length - 34, 0), tent.point(18 - length, 0))
  polygon(pen, tent.corners(), cloth(index, 52))
  polygon(
    pen,
    [front, back, tent.point(-length, width), tent.point(length, width)],
    cloth(index, 44),
  )
  polygon(
    pen,
    [front, back, tent.point(-length, -width), tent.point(length, -width)],
    cloth(index, 62),
  )
  polygon(pen, [front, tent.point(length, 20), tent.point(length, -20)], cloth(index, 22))
  rule(pen, Segment { from: front, to: back }, 4.0, cloth(index, 76))
  for pole in [front, back] { disc(pen, pole, 4.5, cloth(index, 24)) }
}

fn draw_dome(pen: Pen, tent: Tent, index: Int) {
  corners = tent.corners()
  for side, lightness in [44, 54, 64, 52] {
    polygon(pen, [tent.center, corners[side], corners[(side + 1) % 4]], cloth(index, lightness))
  }

  length = tent.half_length
  polygon(
    pen,
    [tent.point(length - 36, 0), tent.point(length, 22), tent.point(length, -22)],
    cloth(index, 22),
  )
  for corner in corners {
    rule(pen, Segment { from: tent.center, to: corner }, 3.0, cloth(index, 30))
  }

  polygon(pen, Tent { ..tent, half_length: 22, half_width: 16 }.corners(), cloth(index, 82))
}

// Each corner's shadow falls at `offset(corner)` from it.
pub fn draw_tent_shadow(pen: Pen, tent: Tent, color: Str, offset: fn(Point) -> Point) {
  corners = tent.corners()

  // The sides' shadows go into one path, all wound the same way, so that overlaps aren't darker.
  pen.begin_path()
  for side, from in corners {
    to = corners[(side + 1) % 4]
    if Segment { from, to }.side_of(from.plus(offset(from))) > 0 { continue }
    pen.move_to(from.x, from.y)
    for point in [to, to.plus(offset(to)), from.plus(offset(from))] {
      pen.line_to(point.x, point.y)
    }
  }

  pen.fill_style = color
  pen.fill()
}

pub fn draw_ropes(pen: Pen, ropes: [Rope]) {
  claim every rope in ropes { rule(line: rope.line) called }

  for rope in ropes { rule(pen, rope.line, 12.0, "rgb(25 45 25 / 0.4)") }
  for rope in ropes {
    rule(pen, rope.line, 7.0, "#fffbea")
    disc(pen, rope.line.to, F64(peg_radius), "#33271c")
    disc(pen, rope.line.to, 6.0, "#fffbea")
  }
}
