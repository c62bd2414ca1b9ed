// The field by daylight, with the night's walk played back over it.
import browser
import ../rules/layout { field_height, field_width }
import ../rules/review { Review }
import ../rules/walk { Walk }
import ./beam { darkness }
import ./feet { draw_foot, footprint }
import ./marks
import ./pen { Pen, cover, disc, fill_field, label, rule }
import ./scenery { Scenery }
import ./tents { draw_ropes }

const dawn_time = 1200
const time_per_stride = 45
const longest_replay = 4000

// By this time in the morning, the picture has stopped changing.
pub const settling_time = dawn_time + longest_replay

pub fn draw_morning(pen: Pen, edit scenery: Scenery, walk: Walk, review: Review, time: Int) {
  scenery.draw(pen, walk.layout, :sun)
  draw_sunshine(pen)
  replay_time = (walk.strides.size * time_per_stride).clamp(1, longest_replay)
  shown = (time - dawn_time).clamp(0, replay_time) * walk.strides.size / replay_time
  draw_trail(pen, walk, review, shown)
  draw_names(pen, walk, shown)
  draw_mishaps(pen, walk, review, shown)
  if shown == walk.strides.size and not walk.is_home() {
    label(pen, "You, zzz", walk.position(), 28.0, "white", "#3b3350")
  }

  if time < dawn_time { cover(pen, darkness(1.0 - F64(time) / F64(dawn_time))) }
}

fn draw_sunshine(pen: Pen) {
  glow = pen.create_linear_gradient(field_width, 0, 0, field_height)
  glow.add_color_stop(0, "rgb(255 222 150 / 0.36)")
  glow.add_color_stop(0.7, "rgb(255 235 200 / 0.08)")
  pen.fill_style = glow
  fill_field(pen)
}

fn draw_trail(pen: Pen, walk: Walk, review: Review, shown: Int) {
  steps = review.high_steps.filter(step => step.end <= shown)
  for step in steps { marks.draw_high_step(pen, walk, step) }

  // A band would hide the very rope that it cleared.
  draw_ropes(pen, walk.layout.ropes)
  for n in -2..shown {
    draw_foot(pen, footprint(walk.layout.start, walk.strides, n), 0.85, "#27401f")
  }
}

fn draw_names(pen: Pen, walk: Walk, shown: Int) {
  for index, tent in walk.layout.tents {
    if walk.trips.any(trip => trip.stride < shown and walk.tent_woken_by(trip) == index) {
      label(pen, "{tent.sleeper}!", tent.center, 28.0, "white", "#b3241c")
    } else {
      label(
        pen,
        if index == 0 { "BED" } else { "zzz" },
        tent.center,
        26.0,
        "#3b3350",
        "rgb(255 255 255 / 0.8)",
      )
    }
  }
}

fn draw_mishaps(pen: Pen, walk: Walk, review: Review, shown: Int) {
  for n, step in review.high_steps {
    guess = step.guess else continue
    if step.end > shown { continue }
    marks.draw_remembered_rope(pen, walk.layout.ropes[guess.crossing.rope].line, step.middle, guess)
    marks.draw_creep_tag(pen, step.middle, guess.creep, n % 2 == 0)
  }

  for miss in review.near_misses {
    if miss.stride < shown { marks.draw_near_miss(pen, miss) }
  }

  for trip in review.trips {
    if trip.stride < shown { marks.draw_trip(pen, trip.point) }
  }
}

// The verified route is a dotted line, which turns solid for its high steps.
pub fn draw_route(pen: Pen, solution: Walk) {
  for stride in solution.strides {
    if stride.is_high {
      rule(pen, stride.path, 30.0, "#123b4a")
    } else {
      disc(pen, stride.path.to, 10.0, "#123b4a")
    }
  }

  for stride in solution.strides {
    if stride.is_high {
      rule(pen, stride.path, 22.0, "#7ff5ea")
    } else {
      disc(pen, stride.path.to, 7.0, "#7ff5ea")
    }
  }
}
