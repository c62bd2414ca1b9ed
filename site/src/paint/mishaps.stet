// The bursts and rings on the morning's map, and their numbers.
import ../rules/geometry { Point }
import ../rules/piles { Pile, piles_of }
import ../rules/review { Review }
import ./placing { Box, place_number }

pub table Shape | number_size: Int {
  burst         | 44
  ring          | 34
}

// This is how many a symbol stands for, when that's more than one.
pub data Number { shape: Shape, pile: Pile, box: Box }

pub data Mishaps { bursts: List<Pile>, rings: List<Pile>, numbers: List<Number> }

// These include the white outline.
const ring_radius = 39

pub fn burst_radius(pile: Pile) -> Int {
  if pile.count > 1 { 58 } else { 36 }
}

// The symbols for the first `strides` of a walk.
pub fn mishaps_of(review: Review, strides: Int) -> Mishaps {
  // Each trip and near miss so far is counted once.
  claim result.bursts.sum(pile => pile.count) == review.trips.count(trip => trip.stride < strides)
  claim result.rings.sum(pile => pile.count)
    == review.near_misses.count(miss => miss.stride < strides)

  bursts = piles_of(review.trips.filter(trip => trip.stride < strides).map(trip => trip.point))

  // The review lists these rope by rope, but a ring belongs to the earliest.
  misses = review.near_misses.filter(miss => miss.stride < strides).sorted_by(miss => miss.stride)
  rings = piles_of(misses.map(miss => miss.gap.at(0.5)))
  Mishaps { numbers: numbers_for(bursts, rings), bursts, rings }
}

// All the room that the symbols and their numbers take up.
pub fn Mishaps.boxes(self) -> List<Box> {
  @bursts.map(pile => square(pile.point, burst_radius(pile)))
    + @rings.map(pile => square(pile.point, ring_radius))
    + @numbers.map(number => number.box)
}

fn square(center: Point, reach: Int) -> Box {
  Box { center, half_width: reach, half_height: reach }
}

// A number goes in the middle of its symbol, unless it would hide another number there, or the
// middle of another symbol. A ring shows round a burst's number, so that needn't keep clear of
// rings.
fn numbers_for(bursts: [Pile], rings: [Pile]) -> List<Number> {
  var numbers = List<Number>(), taken = List<Box>()
  for (shape, piles) in [(Shape.burst, bursts), (Shape.ring, rings)] {
    middles = piles.map(pile => square(pile.point, 15))
    for n, pile in piles {
      if pile.count == 1 { continue }
      others = middles[..n] + middles[n + 1..] + copy taken
      box = place_number(number_box(shape, pile), others)
      taken.push(box)
      numbers.push(Number { shape, pile, box })
    }

    taken.extend(middles)
  }

  numbers
}

// A ring's number is on a label, and a burst's has only an outline.
fn number_box(shape: Shape, pile: Pile) -> Box {
  digits = "{pile.count}"
  match shape {
    :burst => Box { center: pile.point, half_width: 16 * digits.size + 5, half_height: 24 }
    :ring => Box.of_label(digits, pile.point, shape.number_size)
  }
}
