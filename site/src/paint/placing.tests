const anchor = Point { x: 800, y: 600 }
const tag = Box { center: anchor, half_width: 100, half_height: 20 }

fn square_at(center: Point) -> Box { Box { center, half_width: 15, half_height: 15 } }

test "a box goes to the first clear spot, or else to the nearest clear place" {
  spots: List<Point> = [Point { x: 990, y: 600 }, Point { x: 1590, y: 0 }]
  expect tag.find_room(spots, []).center == spots[0]
  expect tag.find_room(spots, [tag]).center == Point { x: 1500, y: 20 }
  expect tag.find_room(spots[..1], [tag]).center == Point { x: 800, y: 560 }
}

test "a number stays where it is, unless something is there" {
  number = square_at(anchor)
  expect place_number(number, []) == number
  expect place_number(number, [number]).center == Point { x: 800, y: 540 }
}

test "a walk's tag goes just above its anchor, unless something is there" {
  above = place_walk_tags([tag], [anchor], [])[0].center
  expect above == Point { x: 800, y: 485 }
  other = place_walk_tags([tag], [anchor, above], [])[0].center
  expect other == Point { x: 961, y: 600 } and walk_tag_berth.crowding(other, [anchor, above]) == 0

  // An earlier tag, or a box that's taken, moves it along too.
  expect place_walk_tags([tag, tag], [anchor], [])[1].center == other
  expect place_walk_tags([tag], [anchor], [square_at(above)])[0].center == other
}

test "a walk's tag would rather cover a sight than a box that's taken" {
  below = Box { center: Point { x: 800, y: 900 }, half_width: 800, half_height: 380 }
  sights = spots_round(anchor, :walk_tag).filter(spot => spot.y < 520)
  expect place_walk_tags([tag], sights, [])[0].overlap(below) > 0
  expect place_walk_tags([tag], sights, [below])[0].overlap(below) == 0
}

test "an answer's tag goes further above its anchor, unless a sight or a line is there" {
  above = place_answer_tags([anchor], [anchor], [])[0]
  expect above == Point { x: 800, y: 430 }
  other = place_answer_tags([anchor], [anchor, above], [])[0]
  expect answer_tag_berth.crowding(other, [anchor, above]) == 0
  line = Segment { from: Point { x: 100, y: 430 }, to: Point { x: 1500, y: 430 } }
  expect place_answer_tags([anchor], [anchor], [line])[0].y > anchor.y
}
