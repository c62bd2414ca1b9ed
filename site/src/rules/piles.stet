// Trips, or near misses, that are so close together that one's symbol would hide another's.
import ./geometry { Point }

const pile_reach = 55

// A pile stays at its first point, so that it doesn't move as the walk is replayed.
pub data Pile { point: Point, count: Int }

pub fn piles_of(points: [Point]) -> List<Pile> {
  // Every point is counted once, and no pile is on top of another.
  claim result.sum(pile => pile.count) == points.size
  claim every later in 0..result.size {
    every earlier in 0..later { not are_close(result[earlier].point, result[later].point) }
  }

  var piles = List<Pile>()
  for point in points {
    if piles.find_where(pile => are_close(pile.point, point)) is some(n) {
      piles[n].count += 1
    } else {
      piles.push(Pile { point, count: 1 })
    }
  }

  piles
}

fn are_close(a: Point, b: Point) -> Bool {
  (a.x - b.x) * (a.x - b.x) + (a.y - b.y) * (a.y - b.y) < pile_reach * pile_reach
}

test "a trip joins a pile that's under 55 cm away, even one that the camper has come back to" {
  piles = piles_of([500, 554, 555, 900, 500].map(x => Point { x, y: 0 }))
  expect piles.map(pile => (pile.point.x, pile.count)) == [(500, 3), (555, 1), (900, 1)]
}
