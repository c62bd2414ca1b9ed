// Finds a place on the morning's map where some words will neither hide anything nor be hidden.
import ../rules/geometry { Point }
import ../rules/layout { field_height, field_width }

pub data Box { center: Point, half_width: Int, half_height: Int }

// The most that `label` paints for these words, even in a wide font.
pub fn Box.of_label(text: Str, center: Point, size: Int) -> Box {
  Box { center, half_width: size * (35 * text.char_count() + 45) / 100, half_height: size * 3 / 4 }
}

// The area that the two have in common.
pub fn Box.overlap(self, other: Box) -> Int {
  across = @half_width + other.half_width - (@center.x - other.center.x).abs()
  down = @half_height + other.half_height - (@center.y - other.center.y).abs()
  across.clamp(0, 2 * min(@half_width, other.half_width))
    * down.clamp(0, 2 * min(@half_height, other.half_height))
}

// Moves the box to the first of `spots` that's clear of all that's taken. If none is, it goes to
// the nearest clear place on the whole map, or else to the clearest.
pub fn Box.find_room(self, spots: [Point], taken: [Box]) -> Box {
  boxes = spots.map(spot => @moved_to(spot))
  if boxes.first_where(box => taken.all(other => box.overlap(other) == 0)) is some(box) {
    return box
  }

  var anywhere = List<Box>()
  for x in 0..=field_width by 40 {
    for y in 0..=field_height by 20 { anywhere.push(@moved_to(Point { x, y })) }
  }

  anywhere.sort_by(box => box.center.minus(@center).dot(box.center.minus(@center)))
  anywhere.min_by(box => taken.sum(other => box.overlap(other))) else panic("the map has a size")
}

// It stops at the edge of the map.
fn Box.moved_to(self, spot: Point) -> Box {
  center = Point {
    x: spot.x.clamp(@half_width, field_width - @half_width),
    y: spot.y.clamp(@half_height, field_height - @half_height),
  }

  Box { ..self, center }
}

test "a box goes to the first clear spot, or else to the nearest clear place" {
  box = Box { center: Point { x: 800, y: 600 }, half_width: 100, half_height: 20 }
  spots: List<Point> = [Point { x: 990, y: 600 }, Point { x: 1590, y: 0 }]
  expect box.find_room(spots, []).center == spots[0]
  expect box.find_room(spots, [box]).center == Point { x: 1500, y: 20 }
  expect box.find_room(spots[..1], [box]).center == Point { x: 800, y: 560 }
}
