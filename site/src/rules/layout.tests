import ./geometry { line }

pub fn tent_at(x: Int, y: Int, sleeper: Str) -> Tent {
  Tent {
    center: Point { x, y },
    facing: Point { x: 100, y: 0 },
    half_length: 100,
    half_width: 70,
    sleeper,
  }
}

// Walking east from the start, stride n ends at x = 100 + 30n. So the 7th stride crosses Priya's
// rope, the 20th crosses Olaf's, and the 36th reaches home.
pub fn small_field() -> Layout {
  Layout {
    start: Point { x: 100, y: 600 },
    tents: [tent_at(1300, 600, "Biscuit"), tent_at(400, 300, "Priya"), tent_at(790, 900, "Olaf")],
    ropes: [
      Rope { line: line(300, 370, 300, 700), tent: 1 },
      Rope { line: line(690, 830, 690, 500), tent: 2 },
    ],
  }
}

test "the hedge and other people's tents are in the way, and the camper's own is home" {
  field = small_field()
  expect field.obstacle_at(Point { x: 49, y: 600 }) == some(:hedge)
  expect field.obstacle_at(Point { x: 600, y: 1231 }) == some(:hedge)
  expect field.obstacle_at(Point { x: 400, y: 392 }) == some(:tent)
  expect field.obstacle_at(Point { x: 400, y: 393 }) is none
  expect field.obstacle_at(Point { x: 1178, y: 600 }) is none
  expect field.is_home(Point { x: 1178, y: 600 })
  expect not field.is_home(Point { x: 1177, y: 600 })
  expect not field.is_home(Point { x: 400, y: 300 })
}

test "the grass runs right up to the hedge on all four sides" {
  (x, y, is_grass) = each(
    (50, 50, true),
    (1550, 1230, true),
    (49, 50, false),
    (50, 49, false),
    (1551, 1230, false),
    (1550, 1231, false),
  )
  expect (small_field().obstacle_at(Point { x, y }) is none) == is_grass
}

test "a tent that's turned covers the ground between its corners" {
  tent = Tent { ..tent_at(500, 500, "Priya"), facing: Point { x: 60, y: 80 } }
  expect tent.corners()[0] == Point { x: 504, y: 622 }
  expect tent.corners().all(corner => tent.is_within(0, corner))
  expect not tent.is_within(0, Point { x: 590, y: 450 })
}

test "the first thing on a line is the nearest rope or wall, even the camper's own, or else its end" {
  (sight, distance) = each(
    (line(100, 600, 1500, 600), 200),
    (line(1000, 600, -400, 600), 310),
    (line(100, 300, 1500, 300), 200),
    (line(800, 600, 2200, 600), 400),
    (line(100, 100, 1500, 100), 1400),
  )
  first = small_field().first_thing_on(sight)
  expect 1400 * first.part == distance * first.whole
}
