import ./geometry { line }
import ./layout { small_field, tent_at }
import ./route { find_route }

fn due_east(is_high: Bool) -> Leg { Leg { direction: :east, is_high } }

// The straight way across the small field, with a high step over each of its ropes.
pub fn small_campsite() -> Campsite {
  (low, high) = (due_east(false), due_east(true))
  route = List.filled(2, low) + [high] + List.filled(5, low) + [high] + List.filled(7, low)
  Campsite.verify(small_field(), route, 1) else panic("the straight route is clean")
}

test "the allowance is the route's high steps and the spare ones" {
  expect small_campsite().solution.high_steps == [4, 18]
  expect small_campsite().begin_walk().high_steps_left() == 3
}

test "a route that trips, or that stops short, verifies nothing" {
  expect Campsite.verify(small_field(), List.filled(18, due_east(false)), 9) is none
  expect Campsite.verify(small_field(), List.filled(8, due_east(true)), 9) is none
  expect Campsite.verify(small_field(), List.filled(9, due_east(true)), 9) is not none
}

fn high_steps_needed(layout: Layout) -> Int? {
  campsite = try Campsite.verify(layout, try find_route(layout), 0)
  campsite.solution.high_steps.size
}

test "the search goes round ropes where it can, and over those that reach from hedge to hedge" {
  var field = small_field()
  expect high_steps_needed(field) == 0
  field.ropes.push(Rope { line: line(1000, 40, 1000, 1240), tent: 2 })
  expect high_steps_needed(field) == 1
  field.ropes.push(Rope { line: line(200, 40, 150, 1240), tent: 1 })
  expect high_steps_needed(field) == 2
}

test "there's no route through a wall of tents" {
  var field = small_field()
  for y in 100..1280 by 140 { field.tents.push(tent_at(1000, y, "Wall")) }
  expect find_route(field) is none
}

test "a rope that's behind the camper, out of the picture or nobody's is refused" {
  for rope in [
    Rope { line: line(60, 100, 300, 230), tent: 1 },
    Rope { line: line(500, 230, 500, -10), tent: 1 },
    Rope { line: line(500, 230, 500, 100), tent: 3 },
  ] {
    var field = small_field()
    field.ropes.push(rope)
    expect Campsite.verify(field, List.filled(9, due_east(true)), 0) is none
  }
}

test "a rope may reach the very edge of the picture, and not a centimeter past it" {
  (x, y, is_fair) = each(
    (1600, 100, true),
    (1601, 100, false),
    (1500, 1280, true),
    (1500, 1281, false),
    (1500, 0, true),
    (1500, -1, false),
    (101, 100, true),
    (100, 100, false),
  )
  var field = small_field()
  field.ropes.push(Rope { line: each(line(1400, 100, x, y), line(x, y, 1400, 100)), tent: 1 })
  expect (Campsite.verify(field, List.filled(9, due_east(true)), 0) is not none) == is_fair
}
