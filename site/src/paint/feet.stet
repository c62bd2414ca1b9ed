// The camper's feet, which are all that shows in the dark. Nothing here is told where the ropes or
// tents are, so nothing here can give them away.
import browser
import math { pi, tau }
import ../rules/game { Motion }
import ../rules/geometry { Point }
import ../rules/walk { Stride, strides_per_high_step }
import ./pen { Pen, oval, stroke_with }

// `side` is -1 for the left foot, and 1 for the right.
pub data Footprint { x: F64, y: F64, angle: F64, side: F64 }

// `progress` is how far through `motion` the camper is, from 0 to 1.
pub data Pose {
  start: Point,
  strides: [Stride],
  motion: Motion,
  progress: F64,
  high_strides_left: Int,
}

const half_stance = 12.0
const moonlit_skin = "#cdd5ee"
const lifted_skin = "#ffd873"

// Where stride `n` put a foot down. The feet take turns, and strides -2 and -1 stand for where they
// began.
pub fn footprint(start: Point, strides: [Stride], n: Int) -> Footprint {
  side = if n.floor_mod(2) == 0 { 1.0 } else { -1.0 }
  if n < 0 {
    return Footprint { x: F64(start.x), y: F64(start.y) + side * half_stance, angle: 0.0, side }
  }

  path = strides[n].path
  angle = F64(path.to.y - path.from.y).atan2(F64(path.to.x - path.from.x))
  Footprint {
    x: F64(path.to.x) - angle.sin() * side * half_stance,
    y: F64(path.to.y) + angle.cos() * side * half_stance,
    angle,
    side,
  }
}

pub fn draw_foot(pen: Pen, foot: Footprint, size: F64, color: Str) {
  pen.save()
  pen.translate(foot.x, foot.y)
  pen.rotate(foot.angle + foot.side * 0.1)
  pen.scale(size, size * foot.side)
  oval(pen, -11.0, 0.0, 6.5, 5.2, color)
  oval(pen, -3.0, 1.6, 9.0, 4.4, color)
  oval(pen, 4.5, 0.0, 7.5, 7.0, color)
  for (x, y, radius) in [(15.0, -4.6, 3.2), (15.0, 0.6, 2.1), (13.4, 4.4, 1.9), (10.8, 7.4, 1.7)] {
    oval(pen, x, y, radius * 1.2, radius, color)
  }

  pen.restore()
}

pub fn draw_feet(pen: Pen, pose: Pose) {
  latest = pose.strides.size - 1
  is_moving = pose.motion is :striding | :high_striding | :stumbling
  swing = if not is_moving {
    1.0
  } else if pose.motion == :stumbling {
    min(pose.progress * 5.0, 1.0)
  } else {
    pose.progress
  }

  planted = footprint(pose.start, pose.strides, latest - 1)
  leading = between(
    footprint(pose.start, pose.strides, max(latest - 2, -2)),
    footprint(pose.start, pose.strides, latest),
    swing,
  )
  (x, y) = ((planted.x + leading.x) / 2.0, (planted.y + leading.y) / 2.0)
  is_high = pose.high_strides_left > 0 or pose.motion == :high_striding
  color = if pose.motion == :stumbling {
    "#ff9d8a"
  } else if is_high {
    lifted_skin
  } else {
    moonlit_skin
  }

  lift = (swing * pi).sin() * if pose.motion == :high_striding { 0.75 } else { 0.12 }

  if is_high { draw_high_step(pen, x, y, pose.high_strides_left) }
  if pose.motion is :stumbling | :bumping { draw_ripple(pen, x, y, pose) }

  // A camper who's ready to step high waits with one knee up.
  draw_foot(pen, planted, if is_high and not is_moving { 1.6 } else { 1.15 }, color)
  draw_foot(pen, leading, 1.15 + lift, color)
}

fn between(from: Footprint, to: Footprint, share: F64) -> Footprint {
  eased = share * share * (3.0 - 2.0 * share)
  turn = (to.angle - from.angle + pi).floor_mod(tau) - pi
  Footprint {
    x: from.x + (to.x - from.x) * eased,
    y: from.y + (to.y - from.y) * eased,
    angle: from.angle + turn * eased,
    side: to.side,
  }
}

// A ring round the feet, with a piece for each high stride that's still to come.
fn draw_high_step(pen: Pen, x: F64, y: F64, strides_left: Int) {
  piece = tau / F64(strides_per_high_step)
  for n in 0..strides_per_high_step {
    pen.begin_path()
    pen.arc(x, y, 60, F64(n - 1) * piece + 0.14, F64(n) * piece - 0.14)
    stroke_with(pen, 6.0, if n < strides_left { lifted_skin } else { "rgb(255 216 115 / 0.16)" })
  }
}

fn draw_ripple(pen: Pen, x: F64, y: F64, pose: Pose) {
  fade = 1.0 - pose.progress
  (reach, tint) = if pose.motion == :stumbling {
    (170.0, "255 110 90")
  } else {
    (30.0, "150 165 210")
  }

  pen.begin_path()
  pen.arc(x, y, 40.0 + reach * (1.0 - fade * fade), 0, tau)
  stroke_with(pen, 2.0 + 8.0 * fade, "rgb({tint} / {fade * 0.8})")
}
