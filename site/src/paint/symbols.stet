// The bursts, rings, bands and tags on the morning's map. Their colors are repeated in style.css,
// for the report's key.
import browser
import math { tau }
import ../rules/geometry { Point, Segment }
import ../rules/piles { Pile }
import ../rules/review { Timing, HighStep }
import ../rules/walk { Walk }
import ./mishaps { Mishaps, burst_radius }
import ./pen { Pen, disc, label, polygon, polyline, rule, stroke_with, write_outlined }
import ./tags { Tag, tag_size }

const trip_red = "#e03127"
const cleared_yellow = "#ffe066"
const needless_violet = "#b98af5"
const near_miss_orange = "#ff8c1a"
const timing_blue = "#1659c9"

// A high step's dashed line goes this far to each side of its middle.
const dashed_reach = 85.0

// The smaller symbols go over the larger, so that some of each one shows, and the numbers go last.
pub fn draw_mishaps(pen: Pen, mishaps: Mishaps) {
  for number in mishaps.numbers {
    color = if number.shape == :burst { trip_red } else { near_miss_orange }
    rule(pen, Segment { from: number.pile.point, to: number.box.center }, 6.0, color)
  }

  for pile in mishaps.bursts.filter(pile => pile.count > 1) { draw_burst(pen, pile) }
  for pile in mishaps.rings { draw_ring(pen, pile.point) }
  for pile in mishaps.bursts.filter(pile => pile.count == 1) { draw_burst(pen, pile) }
  for number in mishaps.numbers {
    (text, center, size) = ("{number.pile.count}", number.box.center, F64(number.shape.number_size))
    match number.shape {
      :burst => write_outlined(pen, text, center, size, "white", trip_red)
      :ring => label(pen, text, center, size, "#3a1c00", "#ffdcb0")
    }
  }
}

fn draw_burst(pen: Pen, pile: Pile) {
  radius = F64(burst_radius(pile))
  polygon(pen, burst(pile.point, radius), "white")
  polygon(pen, burst(pile.point, radius - 8.0), trip_red)
}

fn burst(center: Point, radius: F64) -> List<Point> {
  List.filled_by(16, n => {
    (angle, reach) = (F64(n) * tau / 16.0, if n % 2 == 0 { radius } else { radius * 0.55 })
    center.plus(Point.nearest(angle.cos() * reach, angle.sin() * reach))
  })
}

fn draw_ring(pen: Pen, center: Point) {
  pen.begin_path()
  pen.arc(center.x, center.y, 32, 0, tau)
  stroke_with(pen, 13.0, "white")
  stroke_with(pen, 8.0, near_miss_orange)
}

// A band under the footprints of a high step.
pub fn draw_high_step(pen: Pen, walk: Walk, step: HighStep) {
  color = if step.is_needless { needless_violet } else { cleared_yellow }
  disc(pen, step.middle, 33.0, color)
  polyline(
    pen,
    walk.strides[step.first..step.end].flat_map(it => [it.path.from, it.path.to]),
    66.0,
    color,
  )
}

// Shows how early or late a high step was. A dashed line across its middle runs the way that the
// rope does, and is tied to the place where the rope was crossed.
pub fn draw_timing(pen: Pen, rope: Segment, middle: Point, timing: Timing) {
  share = dashed_reach / rope.length()
  half = rope.at(share).minus(rope.from)
  dashed = Segment { from: middle.minus(half), to: middle.plus(half) }
  rule(pen, dashed, 13.0, "rgb(255 255 255 / 0.7)")
  pen.set_line_dash([12, 13])
  rule(pen, dashed, 7.0, timing_blue)
  pen.set_line_dash(List<F64>())
  rule(pen, Segment { from: middle, to: timing.crossing.point }, 4.0, timing_blue)
  disc(pen, timing.crossing.point, 7.0, timing_blue)
}

pub fn draw_tag(pen: Pen, tag: Tag) {
  (ink, paper) = match tag.subject {
    :camper => ("white", "#3b3350")
    :good_step => ("white", timing_blue)
    :needless_step => ("#2a1450", needless_violet)
  }

  label(pen, tag.text, tag.box.center, F64(tag_size), ink, paper)
}

pub fn draw_tag_string(pen: Pen, from: Point, to: Point) {
  rule(pen, Segment { from, to }, 2.5, "rgb(255 255 255 / 0.75)")
}
