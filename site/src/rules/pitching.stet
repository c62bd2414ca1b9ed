// Makes up a campsite from a seed. The same night and seed always give the same one.
import math { tau }
import random { Rng }
import ./campsite { Campsite }
import ./geometry { Point, Segment }
import ./layout { Layout, Rope, Tent, facing_length, field_height, field_width, hedge }
import ./nights { Night }
import ./route { find_route }

// The camper's own tent has the dog in it.
const dog = "Biscuit"

const neighbors: List<Text> = [
  "Priya", "Olaf", "Marge", "Tomasz", "Wanjiru", "Old Ned", "Yuki", "Carmen", "Baby Lou", "Dev",
  "Ingrid", "Kofi",
]

// Pegs may go in under the edge of the hedge, where nobody can walk round them.
const peg_margin = hedge - 12

// A rope that's pegged past its neighbor's goes on this much further.
const overlap = 55.0

pub fn pitch(night: Night, seed: Int) -> Campsite {
  var rng = random.stream(seed, Int(night))

  // Nearly every first try is accepted, so running out of them would be a bug.
  for _ in 0..200 {
    layout = propose(night, edit rng)
    if not has_room_to_start(layout) { continue }
    route = find_route(layout) else continue

    // Two rows can lean so close that one high step clears both, which makes the night too easy.
    if route.count(leg => leg.is_high) < night.rows { continue }
    if Campsite.verify(layout, route, night.spare_high_steps) is some(campsite) { return campsite }
  }

  panic("no campsite for this seed has a route home")
}

// The camper's feet are drawn over the field, so they'd hide a rope that ran under them.
fn has_room_to_start(layout: Layout) -> Bool {
  layout.ropes.all(rope => rope.line.closest_to(layout.start).distance_to(layout.start) > 45.0)
}

fn propose(night: Night, edit rng: Rng) -> Layout {
  start = Point { x: 120, y: rng.between(400, 880) }
  home = tent_at(Point { x: 1410, y: rng.between(240, 1040) }, dog, edit rng)
  var layout = Layout { start, tents: [home], ropes: [] }
  var names = rng.sample(neighbors, night.rows * night.tents_in_row)
  for row in 0..night.rows {
    first = layout.tents.size
    for place in 0..night.tents_in_row {
      name = names.pop() else panic("there's a name for each tent")
      layout.tents.push(tent_at(spot_for(night, row, place, edit rng), name, edit rng))
    }

    rope_off_row(edit layout, first, edit rng)
  }

  for tent in 0..layout.tents.size { peg_loose_corners(edit layout, tent, edit rng) }
  layout
}

// The fewer tents there are, the further each can stray from its row.
fn spot_for(night: Night, row: Int, place: Int, edit rng: Rng) -> Point {
  (across, down) = (150 / night.rows, 110 / (night.tents_in_row - 1))
  Point {
    x: 220 + 1050 * (2 * row + 1) / (2 * night.rows) + rng.between(-across, across),
    y: field_height * (2 * place + 1) / (2 * night.tents_in_row) + rng.between(-down, down),
  }
}

fn tent_at(center: Point, sleeper: Str, edit rng: Rng) -> Tent {
  angle = rng.float() * tau
  length = F64(facing_length)
  Tent {
    center,
    facing: Point.nearest(angle.cos() * length, angle.sin() * length),
    half_length: rng.between(72, 90),
    half_width: rng.between(52, 62),
    sleeper,
  }
}

// Closes every gap in the newest row, which begins at the tent `first`. The end tents are pegged to
// the hedge, and neighbors' ropes cross each other.
fn rope_off_row(edit layout: Layout, first: Int, edit rng: Rng) {
  last = layout.tents.size - 1
  for (tent, y) in [(first, peg_margin), (last, field_height - peg_margin)] {
    run_rope(edit layout, tent, Point { x: layout.tents[tent].center.x + lean(edit rng), y }, 0.0)
  }

  for upper in first..last {
    middle =
      Segment { from: layout.tents[upper].center, to: layout.tents[upper + 1].center }.at(0.5)
    knot = middle.plus(Point { x: lean(edit rng), y: rng.between(-20, 20) })
    run_rope(edit layout, upper, knot, overlap)
    run_rope(edit layout, upper + 1, knot, overlap)
  }
}

// How far east or west a rope leans.
fn lean(edit rng: Rng) -> Int {
  rng.between(90, 160) * if rng.chance(0.5) { 1 } else { -1 }
}

// Runs a rope from the tent's nearest corner through `target`, and pegs it `beyond` that.
fn run_rope(edit layout: Layout, tent: Int, target: Point, beyond: F64) {
  corner = layout.tents[tent].corners().min_by(it => it.distance_to(target))
    else panic("a tent has corners")
  layout.ropes.push(Rope { line: Segment { from: corner, to: past(corner, target, beyond) }, tent })
}

fn past(from: Point, to: Point, distance: F64) -> Point {
  Segment { from, to }.at(1.0 + distance / max(from.distance_to(to), 1.0))
}

// Gives a short rope to each corner that has none, if there's room for its peg.
fn peg_loose_corners(edit layout: Layout, tent: Int, edit rng: Rng) {
  center = layout.tents[tent].center
  for corner in layout.tents[tent].corners() {
    if layout.ropes.any(rope => rope.line.from == corner) { continue }
    peg = inside_hedge(past(center, corner, F64(rng.between(60, 115))))
    if layout.tents.any(other => other.is_within(12, peg)) { continue }
    layout.ropes.push(Rope { line: Segment { from: corner, to: peg }, tent })
  }
}

fn inside_hedge(point: Point) -> Point {
  Point {
    x: point.x.clamp(peg_margin, field_width - peg_margin),
    y: point.y.clamp(peg_margin, field_height - peg_margin),
  }
}
