part of geometry

// A weighted average lies between the two numbers.
proof fn lies_between(a: Int, b: Int, average: Int, weight: Int, whole: Int) {
  require whole > 0, 0 <= weight <= whole
  require a * (whole - weight) + b * weight == average * whole
  claim min(a, b) <= average <= max(a, b)
  claim if a != b and 0 < weight < whole { min(a, b) < average < max(a, b) }
}

// A point is on the same side of each part of a path as it is of the whole.
proof fn parts_agree(path: Segment, foot: Point, along: Int, whole: Int, point: Point) {
  require is_partway(foot, path, along, whole)

  spec side = path.side_of(point)
  spec first = Segment { from: path.from, to: foot }.side_of(point)
  spec second = Segment { from: foot, to: path.to }.side_of(point)
  claim (first > 0) == (side > 0) and (first < 0) == (side < 0)
  claim (second > 0) == (side > 0) and (second < 0) == (side < 0)

  // Each part's measure is a positive share of the whole path's.
  prove first * whole == side * along
  keeps_sign(second, whole, side, whole - along)
}

proof fn keeps_sign(a: Int, times_a: Int, b: Int, times_b: Int) {
  require times_a > 0, times_b > 0, a * times_a == b * times_b
  claim (a > 0) == (b > 0) and (a < 0) == (b < 0)
}

// The stretch from `a` to `b` has a point in common with the one from 0 to `end`.
proof fn overlap_begins_no_later(a: Int, b: Int, end: Int, weight: Int, along: Int, whole: Int) {
  require whole > 0, end >= 0, 0 <= weight <= whole, 0 <= along <= whole
  require a * (whole - weight) + b * weight == end * along
  claim min(a, b) <= end and max(a, b) >= 0 and max(min(a, b), 0) * whole <= along * end
}

spec fn is_clamped(line: Segment, point: Point, place: Fraction) -> Bool {
  place.whole == line.reach_of(line.to) and place.part == line.reach_of(point).clamp(0, place.whole)
}

spec fn is_near(radius: u8, place: Fraction, reach: Int, aside: Int) -> Bool {
  opaque

  aside * aside + (reach - place.part) * (reach - place.part) <= radius * radius * place.whole
}

proof fn a_pass_is_clamped(line: Segment, radius: u8, point: Point, nearest: Fraction) {
  require line.from != line.to, is_clamped(line, point, nearest)
  claim line.pass_within(radius, point)
    == if is_near(radius, nearest, line.reach_of(point), line.side_of(point)) {
      some(nearest)
    } else {
      none
    }
}

proof fn the_clamped_place_is_nearest(
  line: Segment,
  radius: u8,
  point: Point,
  nearest: Fraction,
  other: Fraction,
) {
  require is_clamped(line, point, nearest)
  claim is_no_further(line, nearest, other, point)
  claim if is_near(radius, nearest, line.reach_of(point), line.side_of(point)) {
    is_within(radius, line, nearest, point)
  } else {
    not is_within(radius, line, other, point)
  }

  gap_has_two_parts(line, nearest.whole, nearest, point)
  gap_has_two_parts(line, nearest.whole, other, point)
  (gap, other_gap) = (squared_gap(line, nearest, point), squared_gap(line, other, point))
  gaps_compare(nearest, gap, other, other_gap, line.reach_of(point), line.side_of(point), radius)
}

spec fn two_parts(end: Int, place: Fraction, reach: Int, aside: Int) -> Int {
  opaque

  (across, along) = (place.whole * aside, end * place.part - place.whole * reach)
  across * across + along * along
}

// This is Pythagoras's theorem, with one side across the line and the other along it.
proof fn gap_has_two_parts(line: Segment, end: Int, place: Fraction, point: Point) {
  require end == line.reach_of(line.to)
  claim end * squared_gap(line, place, point)
    == two_parts(end, place, line.reach_of(point), line.side_of(point))
}

// Of the numbers from 0 to `end`, none is nearer to `reach` than the one that it's clamped to.
proof fn clamping_is_nearest(end: Int, reach: Int, part: Int, whole: Int) {
  require end > 0, whole > 0, 0 <= part <= whole

  spec least = whole * (reach - reach.clamp(0, end))
  spec other = end * part - whole * reach
  claim least * least <= other * other

  squares_keep_order(least, other)
}

proof fn squares_keep_order(a: Int, b: Int) {
  require a.abs() <= b.abs()
  claim a * a <= b * b
}

// The rest is algebra, in which the gaps are just numbers that have those two parts.
proof fn gaps_compare(
  nearest: Fraction,
  gap: Int,
  other: Fraction,
  other_gap: Int,
  reach: Int,
  aside: Int,
  radius: u8,
) {
  spec end = nearest.whole

  require nearest.part == reach.clamp(0, end)
  require end * gap == two_parts(end, nearest, reach, aside),
    end * other_gap == two_parts(end, other, reach, aside)

  claim gap * other.whole * other.whole <= other_gap * end * end
  claim if is_near(radius, nearest, reach, aside) {
    gap <= radius * radius * end * end
  } else {
    other_gap > radius * radius * other.whole * other.whole
  }

  least = aside * aside + (reach - nearest.part) * (reach - nearest.part)
  clamping_is_nearest(end, reach, other.part, other.whole)
  multiples_compare(gap, end, other_gap, other.whole, least, Int(radius) * radius)
}

proof fn multiples_compare(
  gap: Int,
  whole: Int,
  other_gap: Int,
  other_whole: Int,
  least: Int,
  limit: Int,
) {
  require whole > 0, other_whole > 0
  require whole * gap == whole * whole * least,
    whole * other_gap >= other_whole * other_whole * least
  claim gap * other_whole * other_whole <= other_gap * whole * whole
  claim if least <= limit * whole {
    gap <= limit * whole * whole
  } else {
    other_gap > limit * other_whole * other_whole
  }

  prove gap == whole * least
}
