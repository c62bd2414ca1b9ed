// Places and lines on the ground. They're in whole centimeters, so whether a foot crossed a rope is
// never a matter of rounding.
part lemmas/geometry

// A kilometer each way is far more than a field needs, and means that no product can overflow.
pub type Coordinate = Int where -100_000 <= it <= 100_000

// x runs east and y runs south, as they do on the canvas.
pub data Point { x: Coordinate, y: Coordinate }

pub data Segment { from: Point, to: Point }

// An exact place on a segment, which is `part` parts in `whole` of the way along it.
pub data Fraction { part: Int, whole: Int } where 0 <= part <= whole and whole > 0

pub fn Fraction.is_before(self, other: Fraction) -> Bool {
  @part * other.whole < other.part * @whole
}

pub fn Point.plus(self, offset: Point) -> Point {
  claim result.x - @x == offset.x and result.y - @y == offset.y

  Point { x: @x + offset.x, y: @y + offset.y }
}

pub fn Point.minus(self, other: Point) -> Point { Point { x: @x - other.x, y: @y - other.y } }

pub fn Point.dot(self, other: Point) -> Int { @x * other.x + @y * other.y }

pub fn Point.distance_to(self, other: Point) -> F64 {
  (east, south) = (F64(other.x - @x), F64(other.y - @y))
  (east * east + south * south).sqrt()
}

// The whole point that's nearest to (x, y).
pub fn Point.nearest(x: F64, y: F64) -> Point {
  Point { x: x.round().to_int_clamped(), y: y.round().to_int_clamped() }
}

pub fn Segment.length(self) -> F64 { @from.distance_to(@to) }

// The point that's this share of the way along, where 0 is the start and 1 is the end.
pub fn Segment.at(self, share: F64) -> Point {
  run = @to.minus(@from)
  @from.plus(Point.nearest(F64(run.x) * share, F64(run.y) * share))
}

pub fn Segment.at_distance(self, distance: F64) -> Point { @at(distance / @length()) }

// This is positive on one side of the segment's line, negative on the other, and zero on the line.
pub fn Segment.side_of(self, point: Point) -> Int {
  (@to.x - @from.x) * (point.y - @from.y) - (@to.y - @from.y) * (point.x - @from.x)
}

// Whether `path` takes a foot from one side of this segment to the other, between its two ends.
//
// A foot that lands exactly on the line belongs to its positive side. So stepping onto a rope and
// then off its far side is one crossing, and never two or none.
pub fn Segment.is_crossed_by(self, path: Segment) -> Bool {
  if (@side_of(path.from) >= 0) == (@side_of(path.to) >= 0) { return false }
  (first, second) = (path.side_of(@from), path.side_of(@to))
  min(first, second) <= 0 <= max(first, second)
}

// How far along `path` it meets this segment's line, from 0 to 1. The path has to cross the line.
pub fn Segment.share_of_crossing(self, path: Segment) -> F64 {
  before = F64(@side_of(path.from))
  before / (before - F64(@side_of(path.to)))
}

// How far along this segment a point is level with, times the segment's length.
pub fn Segment.reach_of(self, point: Point) -> Int {
  (@to.x - @from.x) * (point.x - @from.x) + (@to.y - @from.y) * (point.y - @from.y)
}

// The first point of this segment that's also on `other`. Unlike a crossing, it counts a graze from
// either side, and a segment that lies along this one.
pub fn Segment.first_touch(self, other: Segment) -> Fraction? {
  require @from != @to

  (first, second) = (@side_of(other.from), @side_of(other.to))
  if min(first, second) > 0 or max(first, second) < 0 { return none }
  if first == second {
    (one, another, whole) = (@reach_of(other.from), @reach_of(other.to), @reach_of(@to))
    if min(one, another) > whole or max(one, another) < 0 { return none }
    return Fraction { part: max(min(one, another), 0), whole }
  }

  (before, after) = (other.side_of(@from), other.side_of(@to))
  if min(before, after) > 0 or max(before, after) < 0 { return none }
  Fraction { part: before.abs(), whole: (before - after).abs() }
}

// This segment's nearest place to a point, if that's no further from the point than `radius`.
pub fn Segment.pass_within(self, radius: u8, point: Point) -> Fraction? {
  require @from != @to

  whole = @reach_of(@to)
  part = @reach_of(point).clamp(0, whole)

  // Both of these are distances times the segment's length, whose square is `whole`.
  (aside, beyond) = (i128(@side_of(point)), i128(@reach_of(point) - part))
  if aside * aside + beyond * beyond > whole * radius * radius { return none }
  Fraction { part, whole }
}

pub fn Segment.closest_to(self, point: Point) -> Point {
  run = @to.minus(@from)
  if run.dot(run) == 0 { return @from }
  @at((F64(point.minus(@from).dot(run)) / F64(run.dot(run))).clamp(0.0, 1.0))
}

// The shortest line from this segment to another one that it doesn't cross.
pub fn Segment.gap_to(self, other: Segment) -> Segment {
  var shortest = Segment { from: @from, to: other.closest_to(@from) }
  for gap in [
    Segment { from: @to, to: other.closest_to(@to) },
    Segment { from: @closest_to(other.from), to: other.from },
    Segment { from: @closest_to(other.to), to: other.to },
  ] {
    if gap.length() < shortest.length() { shortest = gap }
  }

  shortest
}

// A rope is as much in the way going back as it was coming.
pub proof fn crossing_works_both_ways(rope: Segment, here: Point, there: Point) {
  claim rope.is_crossed_by(Segment { from: here, to: there })
    == rope.is_crossed_by(Segment { from: there, to: here })
}

// Nobody trips by standing still, even on top of a rope.
pub proof fn standing_crosses_nothing(rope: Segment, here: Point) {
  claim not rope.is_crossed_by(Segment { from: here, to: here })
}

// Whether the point that's `along_rope` parts in `whole` along the rope is also `along_path` parts
// along the path. This says what it is for them to meet, without asking which side anything is on.
spec fn meet_at(
  rope: Segment,
  path: Segment,
  along_rope: Int,
  along_path: Int,
  whole: Int,
) -> Bool {
  whole > 0
    and 0 <= along_rope <= whole
    and 0 <= along_path <= whole
    and rope.from.x * whole + (rope.to.x - rope.from.x) * along_rope
      == path.from.x * whole + (path.to.x - path.from.x) * along_path
    and rope.from.y * whole + (rope.to.y - rope.from.y) * along_rope
      == path.from.y * whole + (path.to.y - path.from.y) * along_path
}

spec fn is_partway(foot: Point, path: Segment, along: Int, whole: Int) -> Bool {
  0 < along < whole
    and (foot.x - path.from.x) * whole == (path.to.x - path.from.x) * along
    and (foot.y - path.from.y) * whole == (path.to.y - path.from.y) * along
}

spec fn are_parallel(a: Segment, b: Segment) -> Bool {
  (a.to.x - a.from.x) * (b.to.y - b.from.y) == (a.to.y - a.from.y) * (b.to.x - b.from.x)
}

// Nobody trips on thin air: a stride that crosses a rope has a point in common with it.
pub proof fn a_crossing_touches_the_rope(rope: Segment, path: Segment) {
  require rope.is_crossed_by(path)

  spec along_rope = path.side_of(rope.from).abs()
  spec along_path = rope.side_of(path.from).abs()
  spec whole = (rope.side_of(path.from) - rope.side_of(path.to)).abs()
  claim meet_at(rope, path, along_rope, along_path, whole)
}

// Nobody walks through a rope: a stride that meets one between its two footfalls crosses it.
pub proof fn passing_through_is_a_crossing(
  rope: Segment,
  path: Segment,
  along_rope: Int,
  along_path: Int,
  whole: Int,
) {
  require meet_at(rope, path, along_rope, along_path, whole)
  require 0 < along_path < whole and not are_parallel(rope, path)
  claim rope.is_crossed_by(path)

  (before, after) = (rope.side_of(path.from), rope.side_of(path.to))
  lies_between(before, after, 0, along_path, whole)
  lies_between(path.side_of(rope.from), path.side_of(rope.to), 0, along_rope, whole)
}

// Putting a foot down partway along a straight path, even right on the rope, neither adds a
// crossing nor loses one.
pub proof fn a_footfall_changes_nothing(
  rope: Segment,
  path: Segment,
  foot: Point,
  along: Int,
  whole: Int,
) {
  require is_partway(foot, path, along, whole)

  spec up_to = rope.is_crossed_by(Segment { from: path.from, to: foot })
  spec on_from = rope.is_crossed_by(Segment { from: foot, to: path.to })
  claim rope.is_crossed_by(path) == (up_to or on_from)
  claim not (up_to and on_from)

  parts_agree(path, foot, along, whole, rope.from)
  parts_agree(path, foot, along, whole, rope.to)
}

// A touch is a point that the two have in common.
pub proof fn a_touch_is_on_both(line: Segment, thing: Segment, touch: Fraction) {
  require line.from != line.to, line.first_touch(thing) == touch

  spec first = line.side_of(thing.from)
  spec second = line.side_of(thing.to)
  spec one = line.reach_of(thing.from)
  spec another = line.reach_of(thing.to)
  claim if first == 0 and second == 0 {
    // The thing lies along the line, and the touch is between its ends.
    touch.whole == line.reach_of(line.to) and min(one, another) <= touch.part <= max(one, another)
  } else {
    meet_at(thing, line, first.abs(), touch.part, touch.whole)
  }

  (before, after) = (thing.side_of(line.from), thing.side_of(line.to))
  if first != second {
    prove touch.part == before.abs() and touch.whole == (before - after).abs()
  }
}

// Wherever the two have a point in common, they're found to touch there or sooner.
pub proof fn no_touch_is_missed(
  line: Segment,
  thing: Segment,
  along_thing: Int,
  along_line: Int,
  whole: Int,
) {
  require line.from != line.to, meet_at(thing, line, along_thing, along_line, whole)
  claim line.first_touch(thing) is some(touch) and touch.part * whole <= along_line * touch.whole

  (before, after) = (thing.side_of(line.from), thing.side_of(line.to))
  (first, second) = (line.side_of(thing.from), line.side_of(thing.to))
  (one, another, end) = (line.reach_of(thing.from), line.reach_of(thing.to), line.reach_of(line.to))
  lies_between(first, second, 0, along_thing, whole)
  lies_between(before, after, 0, along_line, whole)
  overlap_begins_no_later(one, another, end, along_thing, along_line, whole)
}

// The square of the distance from a place on a line to a point, times the square of its `whole`.
spec fn squared_gap(line: Segment, place: Fraction, point: Point) -> Int {
  east = (line.from.x - point.x) * place.whole + (line.to.x - line.from.x) * place.part
  south = (line.from.y - point.y) * place.whole + (line.to.y - line.from.y) * place.part
  east * east + south * south
}

spec fn is_within(radius: u8, line: Segment, place: Fraction, point: Point) -> Bool {
  squared_gap(line, place, point) <= radius * radius * place.whole * place.whole
}

spec fn is_no_further(line: Segment, place: Fraction, other: Fraction, point: Point) -> Bool {
  squared_gap(line, place, point) * other.whole * other.whole
    <= squared_gap(line, other, point) * place.whole * place.whole
}

// A pass is within the radius, and no other place on the line is nearer. If there's no pass, then
// no place on the line is within the radius.
pub proof fn a_pass_is_the_nearest_place(line: Segment, radius: u8, point: Point, other: Fraction) {
  require line.from != line.to
  claim if line.pass_within(radius, point) is some(place) {
    is_within(radius, line, place, point) and is_no_further(line, place, other, point)
  } else {
    not is_within(radius, line, other, point)
  }

  end = line.reach_of(line.to)
  nearest = Fraction { part: line.reach_of(point).clamp(0, end), whole: end }
  a_pass_is_clamped(line, radius, point, nearest)
  the_clamped_place_is_nearest(line, radius, point, nearest, other)
}
