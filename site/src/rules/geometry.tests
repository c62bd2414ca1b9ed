pub fn line(x1: Int, y1: Int, x2: Int, y2: Int) -> Segment {
  Segment { from: Point { x: x1, y: y1 }, to: Point { x: x2, y: y2 } }
}

test "a path crosses a rope between its ends, and not beyond them" {
  rope = line(100, 0, 100, 50)
  expect rope.is_crossed_by(line(90, 25, 110, 25))
  expect rope.is_crossed_by(line(90, 50, 110, 50))
  expect not rope.is_crossed_by(line(90, 51, 110, 51))
  expect not rope.is_crossed_by(line(90, -1, 110, -1))
  expect not rope.is_crossed_by(line(70, 25, 99, 25))
  expect not rope.is_crossed_by(line(100, 10, 100, 40))
}

// The numbers are small so that feet often land exactly on a rope.
type Small = Int where -6 <= it <= 6

// Solves for where the two lines meet, in fractions, which is another way to the same answer.
fn lines_meet(rope: Segment, path: Segment) -> Bool {
  (rope_x, rope_y) = (F64(rope.to.x - rope.from.x), F64(rope.to.y - rope.from.y))
  (path_x, path_y) = (F64(path.to.x - path.from.x), F64(path.to.y - path.from.y))
  (gap_x, gap_y) = (F64(path.from.x - rope.from.x), F64(path.from.y - rope.from.y))
  divisor = rope_x * path_y - rope_y * path_x
  if divisor == 0.0 { return false }
  along_rope = (gap_x * path_y - gap_y * path_x) / divisor
  along_path = (gap_x * rope_y - gap_y * rope_x) / divisor
  0.0 <= along_rope <= 1.0 and 0.0 <= along_path <= 1.0
}

test "a straight walk past a rope crosses it once, wherever the feet land" (
  ends: (Small, Small, Small, Small),
  stride: (Small, Small),
) {
  rope = line(ends.0, ends.1, ends.2, ends.3)
  (x, y) = stride
  var crossings = 0
  for n in -20..20 {
    if rope.is_crossed_by(line(n * x, n * y, (n + 1) * x, (n + 1) * y)) { crossings += 1 }
  }

  expect crossings == if lines_meet(rope, line(-20 * x, -20 * y, 20 * x, 20 * y)) { 1 } else { 0 }
}

expect line(100, 0, 100, 50).share_of_crossing(line(90, 25, 130, 25)) == 0.25

test "the gap between two segments is measured where they're closest" {
  expect line(0, 0, 30, 0).gap_to(line(50, -40, 50, 40)) == line(30, 0, 50, 0)
  expect line(0, 0, 30, 0).gap_to(line(12, 90, 12, 7)) == line(12, 0, 12, 7)
  expect line(0, 0, 30, 0).gap_to(line(33, 4, 90, 90)).length() == 5.0
}

test "a line touches what it crosses, grazes or runs along, and nothing beside or beyond it" {
  (other, distance) = each<(Segment, Int?)>(
    (line(40, -10, 60, 10), some(50)),
    (line(30, 0, 30, 10), some(30)),
    (line(30, 0, 30, -10), some(30)),
    (line(30, 1, 30, 10), none),
    (line(0, -5, 0, 5), some(0)),
    (line(100, -5, 100, 5), some(100)),
    (line(-1, -5, -1, 5), none),
    (line(101, -5, 101, 5), none),
    (line(20, 0, 70, 0), some(20)),
    (line(-20, 0, 170, 0), some(0)),
    (line(100, 0, 170, 0), some(100)),
    (line(101, 0, 170, 0), none),
    (line(-20, 0, -1, 0), none),
    (line(20, 1, 70, 1), none),
    (line(60, 0, 60, 0), some(60)),
  )
  for thing in [other, Segment { from: other.to, to: other.from }] {
    expect line(0, 0, 100, 0).first_touch(thing).map(it => 100 * it.part / it.whole) == distance
  }
}

test "a line passes what's within the radius of it, even off its ends, and nothing further" {
  (x, y, distance) = each<(Int, Int, Int?)>(
    (40, 0, some(40)),
    (40, 9, some(40)),
    (40, -9, some(40)),
    (40, 10, none),
    (-9, 0, some(0)),
    (-7, 7, none),
    (106, 6, some(100)),
    (110, 0, none),
  )
  place = line(0, 0, 100, 0).pass_within(9, Point { x, y })
  expect place.map(it => 100 * it.part / it.whole) == distance
}
