// Finds room on the morning's map for a tag, such as the one that goes with a remembered rope.
import math { tau }
import ../rules/geometry { Point }
import ../rules/layout { field_height, field_width }

// A tag is about this big from its center, with room for whatever it's keeping clear of.
const half_width = 150.0
const half_height = 62.0

// The nearest spot round `anchor` that's clear of every point in `busy`, or else the clearest one.
// The tag is `scale` times the usual size.
pub fn spot_for_tag(anchor: Point, busy: [Point], scale: Int = 1) -> Point {
  var spots = List<Point>()
  for radius in [115.0, 170.0, 230.0, 340.0, 460.0].filter(it => it <= 230.0 * F64(scale)) {
    for turn in 0..12 {
      angle = F64(turn) * tau / 12.0
      spot = anchor.plus(Point.nearest(angle.sin() * radius * 1.4, -angle.cos() * radius))
      spots.push(Point {
        x: spot.x.clamp(130 * scale, field_width - 130 * scale),
        y: spot.y.clamp(30 * scale, field_height - 30 * scale),
      })
    }
  }

  spots.min_by(spot => busy.sum(point => crowding(spot, point, scale))) else anchor
}

// The points that a tag keeps busy.
pub fn tag_at(spot: Point, scale: Int = 1) -> List<Point> {
  [-90, 0, 90].map(x => spot.plus(Point { x: x * scale, y: 0 }))
}

// This is 0 if the point is clear of the tag, and 100 if it's right in the middle.
fn crowding(spot: Point, point: Point, scale: Int) -> Int {
  room = max(F64(point.x - spot.x).abs() / half_width, F64(point.y - spot.y).abs() / half_height)
  (100.0 - 100.0 * room / F64(scale)).to_int_clamped(0, 100)
}

test "a tag goes just above its mark, unless something is there" {
  anchor = Point { x: 800, y: 600 }
  above = spot_for_tag(anchor, [anchor])
  expect above == Point { x: 800, y: 485 }
  other = spot_for_tag(anchor, [anchor, above])
  expect crowding(other, anchor, 1) == 0 and crowding(other, above, 1) == 0
}
