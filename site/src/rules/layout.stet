// What's in a field: the tents, their ropes, and where the camper starts.
import ./geometry { Coordinate, Fraction, Point, Segment }

part lemmas/layout

pub const field_width = 1600
pub const field_height = 1280

// The hedge runs round the field, and is this thick.
pub const hedge = 50

// How close the camper can get to a tent's canvas.
const elbow_room = 22

// A tent's `facing` is this long, so that it can point in any direction with whole numbers.
pub const facing_length = 100

// Rounding to whole numbers changes its length by less than one part in a hundred.
pub type Facing = Point where 9850 <= it.x * it.x + it.y * it.y <= 10_150

pub data Tent {
  center: Point,
  facing: Facing,
  half_length: Coordinate,
  half_width: Coordinate,
  sleeper: Text,
}

// A peg is drawn this far round its middle. It counts in the questions, but trips nobody.
pub const peg_radius = 9

// The line runs from the tent to the middle of its peg. `tent` is the position, in its layout, of
// the tent that the rope holds down.
pub data Rope { line: Segment, tent: Int }

// The first tent is the camper's own.
pub data Layout { start: Point, tents: List<Tent>, ropes: List<Rope> }

// What stops a stride. Neither one trips anybody.
pub type Obstacle = hedge | tent

// The point that's `ahead` of the tent's center, and `aside` to the right of its ridge.
pub fn Tent.point(self, ahead: Int, aside: Int) -> Point {
  @center.plus(Point {
    x: (@facing.x * ahead - @facing.y * aside) / facing_length,
    y: (@facing.y * ahead + @facing.x * aside) / facing_length,
  })
}

pub fn Tent.corners(self) -> List<Point> {
  [
    @point(@half_length, @half_width),
    @point(-@half_length, @half_width),
    @point(-@half_length, -@half_width),
    @point(@half_length, -@half_width),
  ]
}

pub fn Tent.walls(self) -> List<Segment> {
  claim result.size == 4
  claim every n in 0..4 {
    result[n].from == @corners()[n] and result[n].to == @corners()[(n + 1) % 4]
  }

  corners = @corners()
  List.filled_by(4, n => Segment { from: corners[n], to: corners[(n + 1) % 4] })
}

pub fn Tent.is_within(self, margin: Int, point: Point) -> Bool {
  (east, south) = (point.x - @center.x, point.y - @center.y)
  (@facing.x * east + @facing.y * south).abs() <= (@half_length + margin) * facing_length
    and (@facing.x * south - @facing.y * east).abs() <= (@half_width + margin) * facing_length
}

pub fn is_on_grass(point: Point) -> Bool {
  hedge <= point.x <= field_width - hedge and hedge <= point.y <= field_height - hedge
}

// Whether a camper who stands here can touch their own tent.
pub fn Layout.is_home(self, point: Point) -> Bool {
  claim result == (@tents.size > 0 and touches(@tents[0], point))

  @tents.first() is some(home) and home.is_within(elbow_room, point)
}

pub fn Layout.obstacle_at(self, point: Point) -> Obstacle? {
  spec is_in_hedge =
    min(point.x, field_width - point.x) < 50 or min(point.y, field_height - point.y) < 50
  claim (result == some(:hedge)) == is_in_hedge
  claim (result == some(:tent))
    == (not is_in_hedge
      and not @is_home(point)
      and any n in 1..@tents.size { touches(@tents[n], point) })

  if not is_on_grass(point) { return :hedge }
  if @is_home(point) { return none }
  if @tents.any(tent => tent.is_within(elbow_room, point)) { return :tent }
  none
}

// Where a line first comes to a rope, a peg or any tent's wall, or else its end.
pub fn Layout.first_thing_on(self, line: Segment) -> Fraction {
  require line.from != line.to

  // Nothing comes before it.
  claim every rope in @ropes { is_clear_until(result, line, rope.line) }
  claim every rope in @ropes { not is_peg_before(result, line, rope) }
  claim every tent in @tents {
    every wall in tent.walls() { is_clear_until(result, line, wall) }
  }

  // Something is there, unless it's the end.
  claim result.part == result.whole
    or any rope in @ropes {
      line.first_touch(rope.line) == result or peg_place(line, rope) == result
    }
    or any tent in @tents {
      any wall in tent.walls() { line.first_touch(wall) == result }
    }

  var first = Fraction { part: 1, whole: 1 }
  things = @ropes.map(rope => rope.line) + @tents.flat_map(tent => tent.walls())
  for n, thing in things {
    invariant every earlier in things[..n] { is_clear_until(first, line, earlier) }

    if line.first_touch(thing) is some(touch) and touch.is_before(first) { first = touch }
  }

  for rope in @ropes {
    if line.pass_within(peg_radius, rope.line.to) is some(peg) and peg.is_before(first) {
      first = peg
    }
  }

  prove every tent in @tents {
    every wall in tent.walls() { things.has(wall) }
  }

  first
}

// A peg is on a line that comes within 9 cm of its middle, whether or not that crosses its rope.
spec fn peg_place(line: Segment, rope: Rope) -> Fraction? { line.pass_within(9, rope.line.to) }

spec fn is_peg_before(place: Fraction, line: Segment, rope: Rope) -> Bool {
  peg_place(line, rope) is some(peg) and peg.part * place.whole < place.part * peg.whole
}

spec fn is_clear_until(place: Fraction, line: Segment, thing: Segment) -> Bool {
  not (line.first_touch(thing) is some(touch)
    and touch.part * place.whole < place.part * touch.whole)
}

// Whether a point is no more than 22 cm outside any of a tent's four walls.
pub spec fn touches(tent: Tent, point: Point) -> Bool {
  (x, y) = (tent.facing.x, tent.facing.y)
  is_behind_wall(tent, x, y, tent.half_length, point)
    and is_behind_wall(tent, -x, -y, tent.half_length, point)
    and is_behind_wall(tent, -y, x, tent.half_width, point)
    and is_behind_wall(tent, y, -x, tent.half_width, point)
}

// The wall faces `east` and `south`, and is `distance` from the center.
spec fn is_behind_wall(tent: Tent, east: Int, south: Int, distance: Int, point: Point) -> Bool {
  east * (point.x - tent.center.x) + south * (point.y - tent.center.y) <= (distance + 22) * 100
}

// The tent that's felt in the dark is the one that was seen. Tents are painted by `Tent.point`, and
// however one is turned, it's touched from 18 cm outside its walls, and not from 27 cm.
pub proof fn tents_are_felt_where_they_are_painted(tent: Tent, ahead: Int, aside: Int) {
  require 0 <= tent.half_length <= 100, 0 <= tent.half_width <= 100
  require is_on_grass(tent.center), ahead.abs() <= 2000, aside.abs() <= 2000

  spec outside = max(ahead.abs() - tent.half_length, aside.abs() - tent.half_width)
  claim if outside <= 18 { touches(tent, tent.point(ahead, aside)) }
  claim if outside >= 27 { not touches(tent, tent.point(ahead, aside)) }

  (x, y) = (tent.facing.x, tent.facing.y)
  (east, south) = ((x * ahead - y * aside) / 100, (y * ahead + x * aside) / 100)
  turning_back(x, y, ahead, aside, east, south)
  turning_back(-y, x, aside, -ahead, east, south)
}
