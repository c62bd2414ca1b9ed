// Looks for a way home with as few high steps as it can. It only proposes a route, and
// campsite.stet decides whether that's really a clean one.
import ./compass { Direction }
import ./geometry { Point, Segment }
import ./layout { Layout }
import ./walk { strides_per_high_step }

// A person has to be able to follow the route, so its ordinary strides stay this far from any rope.
const clearance = 18.0

// The search counts in strides. It will go any distance to save a high step, and a little further
// to save a turn.
const high_step_cost = 10_000
const turn_cost = 2

// A few strides in one direction, from one point of a 60 cm grid to another.
pub data Leg { direction: Direction, is_high: Bool }

pub fn Leg.strides(self) -> Int {
  if @is_high { strides_per_high_step } else if @direction.is_diagonal() { 3 } else { 2 }
}

const legs = Direction.all.map(direction => Leg { direction, is_high: false })
  + Direction.all
    .filter(it => not it.is_diagonal())
    .map(direction => Leg { direction, is_high: true })

// `via` is where the last leg began, and which leg it was.
data Arrival { place: Point, cost: Int, via: (Point, Leg)? }

fn is_cheaper(a: Arrival, b: Arrival) -> Bool { a.cost < b.cost }

// This is Dijkstra's search.
pub fn find_route(layout: Layout) -> List<Leg>? {
  var settled = Map<Point, Arrival>(), frontier = Heap<Arrival>()
  frontier.push(Arrival { place: layout.start, cost: 0, via: none }, is_cheaper)
  while frontier.pop(is_cheaper) is some(arrival) {
    if settled.has(arrival.place) { continue }
    settled[arrival.place] = arrival
    if layout.is_home(arrival.place) { return trace_back(settled, arrival.place) }
    for leg in legs {
      place = end_of(leg, arrival.place, layout) else continue
      if settled.has(place)
          or not is_safe(leg, Segment { from: arrival.place, to: place }, layout) {
        continue
      }

      cost = arrival.cost + cost_after(arrival, leg)
      frontier.push(Arrival { place, cost, via: (arrival.place, leg) }, is_cheaper)
    }
  }

  none
}

// Where a leg ends, which is early if it reaches home. It's none if something is in the way.
fn end_of(leg: Leg, start: Point, layout: Layout) -> Point? {
  var place = start
  for _ in 0..leg.strides() {
    place = place.plus(leg.direction.pace())
    if layout.obstacle_at(place) is not none { return none }
    if layout.is_home(place) { break }
  }

  place
}

fn is_safe(leg: Leg, path: Segment, layout: Layout) -> Bool {
  // A high step just to squeeze past a peg would be called needless in the morning.
  if leg.is_high and not layout.ropes.any(rope => rope.line.is_crossed_by(path)) { return false }
  layout.ropes.all(rope => {
    if are_far_apart(rope.line, path) { return true }
    if leg.is_high {
      return rope.line.closest_to(path.to).distance_to(path.to) >= clearance
    }

    not rope.line.is_crossed_by(path) and path.gap_to(rope.line).length() >= clearance
  })
}

// This quick test of their bounding boxes rules out most ropes.
fn are_far_apart(a: Segment, b: Segment) -> Bool {
  across = max(
    min(a.from.x, a.to.x) - max(b.from.x, b.to.x),
    min(b.from.x, b.to.x) - max(a.from.x, a.to.x),
  )
  down = max(
    min(a.from.y, a.to.y) - max(b.from.y, b.to.y),
    min(b.from.y, b.to.y) - max(a.from.y, a.to.y),
  )
  F64(max(across, down)) > clearance
}

fn cost_after(arrival: Arrival, leg: Leg) -> Int {
  is_turn = arrival.via is some((_, last)) and last.direction != leg.direction
  leg.strides()
    + (if leg.is_high { high_step_cost } else { 0 })
    + (if is_turn { turn_cost } else { 0 })
}

fn trace_back(settled: Map<Point, Arrival>, home: Point) -> List<Leg> {
  var route = List<Leg>(), place = home
  while settled.get(place)?.via is some((earlier, leg)) {
    route.push(leg)
    place = earlier
  }

  route.reversed()
}
