// A campsite is a layout that's known to be fair. There's no way to make one without a clean walk
// home, taken by the same rules as the player's.
import ./compass { is_key_pace }
import ./geometry { Segment }
import ./layout { Layout, Rope }
import ./route { Leg }
import ./sweep { can_be_seen, is_in_view }
import ./walk { Walk }

pub type Campsite { pub readonly solution: Walk }
  claim @solution.is_home() and @solution.trips.is_empty()
  // The arrow keys can take each of its strides.
  claim every stride in @solution.strides { is_by_keys(stride.path) }
  // The flashlight can show every rope, and every rope has a tent with somebody in it to wake.
  claim every rope in @solution.layout.ropes {
    can_be_seen(@solution.layout.start, rope.line.from)
      and can_be_seen(@solution.layout.start, rope.line.to)
      and 0 <= rope.tent < @solution.layout.tents.size
  }

spec fn is_by_keys(path: Segment) -> Bool {
  is_key_pace(path.to.x - path.from.x, path.to.y - path.from.y)
}

fn is_fair(rope: Rope, layout: Layout) -> Bool {
  is_in_view(layout.start, rope.line.from)
    and is_in_view(layout.start, rope.line.to)
    and 0 <= rope.tent < layout.tents.size
}

// Walks the route, and accepts the layout if that gets home without a trip. The player is allowed
// as many high steps as the route has, and `spare` more.
pub fn Campsite.verify(take layout: Layout, route: [Leg], spare: u8) -> Campsite? {
  claim if result is some(campsite) { identical(campsite.solution.layout, layout) }

  var solution = Walk(layout, route.count(leg => leg.is_high) + spare)
  for leg in route {
    invariant every stride in solution.strides { is_by_keys(stride.path) }

    if leg.is_high { _ = solution.step_high() }
    for _ in 0..leg.strides() {
      if not solution.is_home() { _ = solution.stride(leg.direction.pace()) }
    }
  }

  if not solution.is_home() or not solution.trips.is_empty() { return none }
  if not solution.layout.ropes.all(rope => is_fair(rope, solution.layout)) { return none }
  Campsite { solution }
}

// The player gets the very field that was solved, and enough high steps to solve it the same way.
pub fn Campsite.begin_walk(self) -> Walk {
  claim identical(result.layout, @solution.layout)
  claim result.high_steps_left() >= @solution.high_steps.size
  claim result.strides.is_empty() and result.trips.is_empty() and result.high_steps.is_empty()

  Walk(@solution.layout, @solution.allowance)
}
