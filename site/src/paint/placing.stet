// Where words go on the morning's map, so that they neither hide anything nor are hidden. All three
// kinds try spots in circles round what they're about, and they differ in how they choose:
//
// - A number takes the nearest spot where its box overlaps nothing.
// - A walk's tag takes the least crowded spot where its box overlaps nothing.
// - An answer's tag takes the least crowded spot, and has no box.
//
// A spot is crowded by the sights near it, which are points worth seeing, such as footprints.
import math { tau }
import ../rules/geometry { Point, Segment }
import ../rules/layout { field_height, field_width }

// The circles are made `stretch` times as wide as they're tall, since tags are wide. No spot is
// nearer to the map's edges than the margins.
table Kind   | radii: List<F64>                    | stretch: F64 | margin_x: Int | margin_y: Int {
  number     | [0.0, 60.0, 85.0, 110.0, 150.0]     | 1.0          | 0             | 0
  walk_tag   | [115.0, 170.0, 230.0]               | 1.4          | 130           | 30
  answer_tag | [115.0, 170.0, 230.0, 340.0, 460.0] | 1.4          | 260           | 60
}

// All that some words, or a symbol, can cover.
pub data Box { center: Point, half_width: Int, half_height: Int }

// How far from its middle a tag would like things to stay. That's a wish, where a box is a need.
data Berth { across: Int, down: Int }

const walk_tag_berth = Berth { across: 150, down: 62 }

// These tags get twice the room, so that they can be large enough for a phone.
const answer_tag_berth = Berth { across: 300, down: 124 }

// An answer's tag may cover a piece of a line if it has to, so everything else counts for far more.
const sight_weight = 20

// The box begins in the middle of the number's symbol, and stays there if it can.
pub fn place_number(box: Box, taken: [Box]) -> Box {
  box.find_room(spots_round(box.center, :number), taken)
}

// Each box begins on what its tag is about. It keeps away from the `sights` if it can, but it
// matters more that it's clear of what's `taken`, and of the tags before it.
pub fn place_walk_tags(boxes: [Box], take sights: List<Point>, take taken: List<Box>) -> List<Box> {
  var placed = List<Box>()
  for box in boxes {
    berth = Berth { ..walk_tag_berth, across: max(walk_tag_berth.across, box.half_width) }
    spots = spots_round(box.center, :walk_tag).sorted_by(spot => berth.crowding(spot, sights))
    moved = box.find_room(spots, taken)
    sights.extend(walk_tag_berth.sights_at(moved.center))
    taken.push(moved)
    placed.push(moved)
  }

  placed
}

// Returns the middle of a tag for each anchor. It keeps away from the `sights` and the tags before
// it, and then from the `lines`.
pub fn place_answer_tags(
  anchors: [Point],
  take sights: List<Point>,
  lines: [Segment],
) -> List<Point> {
  berth = answer_tag_berth
  along_lines = lines.flat_map(line => List.filled_by(16, n => line.at(F64(n) / 15.0)))
  var placed = List<Point>()
  for anchor in anchors {
    clearest = spots_round(anchor, :answer_tag).min_by(spot => {
      sight_weight * berth.crowding(spot, sights) + berth.crowding(spot, along_lines)
    }) else panic("there are always spots")

    sights.extend(berth.sights_at(clearest))
    placed.push(clearest)
  }

  placed
}

// The nearest come first, and each circle goes clockwise from the top.
fn spots_round(anchor: Point, kind: Kind) -> List<Point> {
  kind.radii.flat_map(radius => List.filled_by(12, turn => {
    angle = F64(turn) * tau / 12.0
    spot = anchor.plus(Point.nearest(angle.sin() * radius * kind.stretch, -angle.cos() * radius))
    within_margins(spot, kind.margin_x, kind.margin_y)
  }))
}

fn within_margins(spot: Point, across: Int, down: Int) -> Point {
  Point {
    x: spot.x.clamp(across, field_width - across),
    y: spot.y.clamp(down, field_height - down),
  }
}

// A sight counts for 100 if it's right at the spot, and for 0 if it's outside the berth.
fn Berth.crowding(self, spot: Point, sights: [Point]) -> Int {
  sights.sum(sight => {
    (across, down) = ((sight.x - spot.x).abs(), (sight.y - spot.y).abs())
    if across >= @across or down >= @down { return 0 }
    room = max(F64(across) / F64(@across), F64(down) / F64(@down))
    (100.0 - 100.0 * room).to_int_clamped(0, 100)
  })
}

// A tag that's been placed crowds the later ones as a row of three sights would.
fn Berth.sights_at(self, spot: Point) -> List<Point> {
  [-1, 0, 1].map(side => spot.plus(Point { x: side * @across * 3 / 5, y: 0 }))
}

// The most that `label` paints for these words, even in a wide font.
pub fn Box.of_label(text: Str, center: Point, size: Int) -> Box {
  Box { center, half_width: size * (35 * text.char_count() + 45) / 100, half_height: size * 3 / 4 }
}

// The area that the two have in common.
fn Box.overlap(self, other: Box) -> Int {
  across = @half_width + other.half_width - (@center.x - other.center.x).abs()
  down = @half_height + other.half_height - (@center.y - other.center.y).abs()
  across.clamp(0, 2 * min(@half_width, other.half_width))
    * down.clamp(0, 2 * min(@half_height, other.half_height))
}

// Moves the box to the first of `spots` that's clear of all that's taken. If none is, it goes to
// the nearest clear place on the whole map, or else to the clearest.
fn Box.find_room(self, spots: [Point], taken: [Box]) -> Box {
  boxes = spots.map(spot => @moved_to(spot))
  if boxes.first_where(box => taken.all(other => box.overlap(other) == 0)) is some(box) {
    return box
  }

  var anywhere = List<Box>()
  for x in 0..=field_width by 40 {
    for y in 0..=field_height by 20 { anywhere.push(@moved_to(Point { x, y })) }
  }

  anywhere.sort_by(box => box.center.minus(@center).dot(box.center.minus(@center)))
  anywhere.min_by(box => taken.sum(other => box.overlap(other))) else panic("the map has a size")
}

// It stops at the edge of the map.
fn Box.moved_to(self, spot: Point) -> Box {
  Box { ..self, center: within_margins(spot, @half_width, @half_height) }
}
