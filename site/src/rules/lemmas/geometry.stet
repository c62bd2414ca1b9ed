part of geometry

// A weighted average lies between the two numbers.
proof fn lies_between(a: Int, b: Int, average: Int, weight: Int, whole: Int) {
  require whole > 0, 0 <= weight <= whole
  require a * (whole - weight) + b * weight == average * whole
  claim min(a, b) <= average <= max(a, b)
  claim if a != b and 0 < weight < whole { min(a, b) < average < max(a, b) }
}

// A point is on the same side of each part of a path as it is of the whole.
proof fn parts_agree(path: Segment, foot: Point, along: Int, whole: Int, point: Point) {
  require is_partway(foot, path, along, whole)

  spec side = path.side_of(point)
  spec first = Segment { from: path.from, to: foot }.side_of(point)
  spec second = Segment { from: foot, to: path.to }.side_of(point)
  claim (first > 0) == (side > 0) and (first < 0) == (side < 0)
  claim (second > 0) == (side > 0) and (second < 0) == (side < 0)

  // Each part's measure is a positive share of the whole path's.
  prove first * whole == side * along
  keeps_sign(second, whole, side, whole - along)
}

proof fn keeps_sign(a: Int, times_a: Int, b: Int, times_b: Int) {
  require times_a > 0, times_b > 0, a * times_a == b * times_b
  claim (a > 0) == (b > 0) and (a < 0) == (b < 0)
}

// The stretch from `a` to `b` has a point in common with the one from 0 to `end`.
proof fn overlap_begins_no_later(a: Int, b: Int, end: Int, weight: Int, along: Int, whole: Int) {
  require whole > 0, end >= 0, 0 <= weight <= whole, 0 <= along <= whole
  require a * (whole - weight) + b * weight == end * along
  claim min(a, b) <= end and max(a, b) >= 0 and max(min(a, b), 0) * whole <= along * end
}
