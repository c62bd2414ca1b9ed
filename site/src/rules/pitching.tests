test "every night has its tents, and can't be walked without a high step for each row" (
  seed: Int,
  night: Night,
) {
  solution = pitch(night, seed).solution
  expect solution.layout.tents.size == night.rows * night.tents_in_row + 1
  expect solution.high_steps.size >= night.rows
  expect solution.allowance == solution.high_steps.size + night.spare_high_steps
}

test "tents don't overlap, and the camper doesn't start on a rope" (seed: Int, night: Night) {
  layout = pitch(night, seed).solution.layout
  for tent in layout.tents {
    expect tent.corners().all(corner => layout.tents.count(it => it.is_within(3, corner)) == 1)
  }

  expect layout.ropes.all(
    rope => rope.line.closest_to(layout.start).distance_to(layout.start) > 30.0
  )
}

// This is what `tents_are_felt_where_they_are_painted` requires, and a bed that has to be walked
// to.
test "tents stand on the grass, are at most 2 m long, and bed is across the field" (
  seed: Int,
  night: Night,
) {
  layout = pitch(night, seed).solution.layout
  for tent in layout.tents {
    expect 0 < tent.half_width <= tent.half_length <= 100
    expect 50 <= tent.center.x <= 1550 and 50 <= tent.center.y <= 1230
  }

  expect layout.obstacle_at(layout.start) is none
  expect layout.start.distance_to(layout.tents[0].center) >= 1200.0
}

test "most first tries have a route, so 200 in a row won't fail" {
  var rng = random.new(1), routes = 0
  for _ in 0..100 {
    if find_route(propose(:sunday, edit rng)) is not none { routes += 1 }
  }

  expect routes >= 90
}

test "a seed gives the same campsite each time, and another seed gives another" {
  expect pitch(:friday, 7).solution.layout == pitch(:friday, 7).solution.layout
  expect pitch(:friday, 7).solution.layout != pitch(:friday, 8).solution.layout
}

// This seed's first try has two rows that one high step would clear.
expect pitch(:friday, 498216191488).solution.high_steps.size >= 3

test "a first try that has a peg under the camper's feet is turned down" {
  layout = pitch(:friday, 216).solution.layout
  expect layout.ropes.all(
    rope => rope.line.closest_to(layout.start).distance_to(layout.start) > 30.0
  )
}
