// The field by daylight, with the night's walk played back over it.
import browser
import ../rules/answers { Answer }
import ../rules/layout { Layout, field_height, field_width }
import ../rules/review { Review, review }
import ../rules/walk { Walk }
import ./beam { darkness }
import ./feet { draw_foot, footprint }
import ./memory { draw_answers }
import ./mishaps { mishaps_of }
import ./names { draw_names }
import ./pen { Pen, cover, disc, fill_field, label, polyline }
import ./scenery { Scenery }
import ./symbols
import ./tags { tags_for }
import ./tents { draw_ropes }

const dawn_time = 1200
const time_per_stride = 45
const longest_replay = 4000

// By this time in the morning, the picture has stopped changing.
pub const settling_time = dawn_time + longest_replay

pub fn draw_morning(pen: Pen, edit scenery: Scenery, walk: Walk, review: Review, time: Int) {
  scenery.draw(pen, walk.layout, :sun)
  draw_sunshine(pen)
  replay_time = (walk.strides.size * time_per_stride).clamp(1, longest_replay)
  shown = (time - dawn_time).clamp(0, replay_time) * walk.strides.size / replay_time
  draw_trail(pen, walk, review, shown)
  draw_tags(pen, walk, review, shown)
  draw_names(pen, walk, shown)
  symbols.draw_mishaps(pen, mishaps_of(review, shown))
  if time < dawn_time { cover(pen, darkness(1.0 - F64(time) / F64(dawn_time))) }
}

fn draw_sunshine(pen: Pen) {
  glow = pen.create_linear_gradient(field_width, 0, 0, field_height)
  glow.add_color_stop(0, "rgb(255 222 150 / 0.36)")
  glow.add_color_stop(0.7, "rgb(255 235 200 / 0.08)")
  pen.fill_style = glow
  fill_field(pen)
}

fn draw_trail(pen: Pen, walk: Walk, review: Review, shown: Int) {
  // The needless ones go on top, since they're what cost a star.
  steps = review.high_steps.filter(step => step.end <= shown).sorted_by(step => step.is_needless)
  for step in steps { symbols.draw_high_step(pen, walk, step) }

  // A band would hide the very rope that it cleared.
  draw_ropes(pen, walk.layout.ropes)
  draw_footprints(pen, walk, shown, "#27401f")
}

fn draw_footprints(pen: Pen, walk: Walk, shown: Int, color: Str) {
  for n in -2..shown {
    draw_foot(pen, footprint(walk.layout.start, walk.strides, n), 0.85, color)
  }
}

// The tags go on last, so that no string or dashed line runs through one.
fn draw_tags(pen: Pen, walk: Walk, review: Review, shown: Int) {
  tags = tags_for(walk, review).filter(tag => tag.strides <= shown)
  for tag in tags { symbols.draw_tag_string(pen, tag.anchor, tag.box.center) }
  for step in review.high_steps {
    timing = step.timing else continue
    if step.end > shown { break }
    symbols.draw_timing(pen, walk.layout.ropes[timing.crossing.rope].line, step.middle, timing)
  }

  for tag in tags { symbols.draw_tag(pen, tag) }
}

// The answers take the place of the walk.
pub fn draw_memory(pen: Pen, edit scenery: Scenery, layout: Layout, given: [Answer]) {
  scenery.draw(pen, layout, :sun)
  draw_sunshine(pen)
  draw_answers(pen, given)
}

// The verified route takes the place of the symbols, and the player's own footprints fade behind
// it.
pub fn draw_solution(pen: Pen, edit scenery: Scenery, walk: Walk, solution: Walk) {
  scenery.draw(pen, walk.layout, :sun)
  draw_sunshine(pen)
  draw_footprints(pen, walk, walk.strides.size, "#587d46")
  draw_route(pen, solution)
}

// It's a dotted line, with a numbered bar for each high step.
fn draw_route(pen: Pen, solution: Walk) {
  (outline, color) = ("#123b4a", "#7ff5ea")
  for stride in solution.strides {
    if stride.is_high { continue }
    disc(pen, stride.path.to, 12.0, outline)
    disc(pen, stride.path.to, 7.0, color)
  }

  // Each bar's outline goes over the one before, which parts two that are end to end.
  steps = review(solution).high_steps
  for step in steps {
    bar = solution.strides[step.first..step.end].flat_map(it => [it.path.from, it.path.to])
    polyline(pen, bar, 32.0, outline)
    polyline(pen, bar, 22.0, color)
  }

  for n, step in steps { label(pen, "{n + 1}", step.middle, 36.0, "white", outline) }
}
