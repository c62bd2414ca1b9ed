// The tags on the morning's map, such as the one that goes with a high step, and where each goes.
import math { tau }
import ../rules/geometry { Point }
import ../rules/layout { field_height, field_width }
import ../rules/review { Review }
import ../rules/walk { Walk }
import ../rules/wording { high_step_tag }
import ./mishaps { mishaps_of }
import ./room { Box }

pub const tag_size = 28

pub type Subject = camper | good_step | needless_step

// It's tied to `anchor`, and shows once that many `strides` have been replayed.
pub data Tag { subject: Subject, text: Text, anchor: Point, strides: Int, box: Box }

fn Tag.new(subject: Subject, text: Str, anchor: Point, strides: Int) -> Tag {
  Tag { subject, text, anchor, strides, box: Box.of_label(text, anchor, tag_size) }
}

// Each tag stands clear of the walk if it can, so that it hides nothing that happened there. It
// matters more that it's clear of the other tags, the sleepers' names, and the bursts and rings.
pub fn tags_for(walk: Walk, review: Review) -> List<Tag> {
  var tags = review.high_steps.filter_map(step => {
    subject = if step.is_needless { Subject.needless_step } else { Subject.good_step }
    Tag(subject, try high_step_tag(step), step.middle, step.end)
  })

  if not walk.is_home() {
    tags.insert(0, Tag(:camper, "You, zzz", walk.position(), walk.strides.size))
  }

  var busy = walk.layout.tents.map(tent => tent.center) + walk.strides.map(stride => stride.path.to)
  var taken = walk.layout.tents.map(tent => Box.of_label("{tent.sleeper}!", tent.center, tag_size))
  taken.extend(mishaps_of(review, walk.strides.size).boxes())
  for edit tag in tags {
    reach = max(half_width, F64(tag.box.half_width))
    spots = spots_round(tag.anchor, 1)
      .sorted_by(spot => busy.sum(point => crowding(spot, point, 1, reach)))
    tag.box = tag.box.find_room(spots, taken)
    busy.extend(tag_at(tag.box.center))
    taken.push(tag.box)
  }

  tags
}

// A tag is about this big from its center, with room for whatever it's keeping clear of.
const half_width = 150.0
const half_height = 62.0

// The nearest spot round `anchor` that's clear of every point in `busy`, or else the clearest one.
// The tag is `scale` times the usual size.
pub fn spot_for_tag(anchor: Point, busy: [Point], scale: Int = 1) -> Point {
  spots_round(anchor, scale).min_by(spot => busy.sum(point => crowding(spot, point, scale)))
    else anchor
}

// The nearest come first.
fn spots_round(anchor: Point, scale: Int) -> List<Point> {
  var spots = List<Point>()
  for radius in [115.0, 170.0, 230.0, 340.0, 460.0].filter(it => it <= 230.0 * F64(scale)) {
    for turn in 0..12 {
      angle = F64(turn) * tau / 12.0
      spot = anchor.plus(Point.nearest(angle.sin() * radius * 1.4, -angle.cos() * radius))
      spots.push(Point {
        x: spot.x.clamp(130 * scale, field_width - 130 * scale),
        y: spot.y.clamp(30 * scale, field_height - 30 * scale),
      })
    }
  }

  spots
}

// The points that a tag keeps busy.
pub fn tag_at(spot: Point, scale: Int = 1) -> List<Point> {
  [-90, 0, 90].map(x => spot.plus(Point { x: x * scale, y: 0 }))
}

// This is 0 if the point is clear of the tag, and 100 if it's right in the middle. A long tag has a
// longer `reach` to each side.
fn crowding(spot: Point, point: Point, scale: Int, reach: F64 = half_width) -> Int {
  room = max(F64(point.x - spot.x).abs() / reach, F64(point.y - spot.y).abs() / half_height)
  (100.0 - 100.0 * room / F64(scale)).to_int_clamped(0, 100)
}

test "a tag goes just above its anchor, unless something is there" {
  anchor = Point { x: 800, y: 600 }
  above = spot_for_tag(anchor, [anchor])
  expect above == Point { x: 800, y: 485 }
  other = spot_for_tag(anchor, [anchor, above])
  expect crowding(other, anchor, 1) == 0 and crowding(other, above, 1) == 0
}
