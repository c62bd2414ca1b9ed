// A walk's tags on the morning's map: those of its high steps, and of a camper who slept out.
import ../rules/geometry { Point }
import ../rules/review { Review }
import ../rules/walk { Walk }
import ../rules/wording { high_step_tag }
import ./mishaps { mishaps_of }
import ./names { name_box }
import ./placing { Box, place_walk_tags }

pub const tag_size = 28

pub type Subject = camper | good_step | needless_step

// It's tied to `anchor`, and shows once that many `strides` have been replayed.
pub data Tag { subject: Subject, text: Text, anchor: Point, strides: Int, box: Box }

fn Tag.new(subject: Subject, text: Str, anchor: Point, strides: Int) -> Tag {
  Tag { subject, text, anchor, strides, box: Box.of_label(text, anchor, tag_size) }
}

// Each tag stands clear of the walk if it can, so that it hides nothing that happened there. It
// matters more that it's clear of the other tags, the sleepers' names, and the bursts and rings.
pub fn tags_for(walk: Walk, review: Review) -> List<Tag> {
  var tags = review.high_steps.filter_map(step => {
    subject = if step.is_needless { Subject.needless_step } else { Subject.good_step }
    Tag(subject, try high_step_tag(step), step.middle, step.end)
  })

  if not walk.is_home() {
    tags.insert(0, Tag(:camper, "You, zzz", walk.position(), walk.strides.size))
  }

  sights = walk.layout.tents.map(tent => tent.center) + walk.strides.map(stride => stride.path.to)
  taken = walk.layout.tents.map(name_box) + mishaps_of(review, walk.strides.size).boxes()
  for n, box in place_walk_tags(tags.map(tag => tag.box), sights, taken) { tags[n].box = box }
  tags
}
