// The flashlight's one sweep. The camper stands at the west edge, and swings it from north to
// south.
import ./geometry { Point, Segment }
import ./layout { field_height, field_width }

part lemmas/sweep

// A bearing is a direction, in whole numbers so that claims about it can be proved. It's 0 for due
// east, this much for due south, and as much below zero for due north.
pub const quarter_turn = 100_000

// The beam is at full brightness this far to each side of its aim, which is about 16 degrees.
pub const beam_spread = 22_000

// A beam that's hurried swings this far in a millisecond, so a whole sweep takes 0.8 s.
const hurried_swing = 250

pub type Bearing = Int where -quarter_turn <= it <= quarter_turn

pub type Milliseconds = Int where 0 <= it <= 60_000

pub type Sweep { pub readonly aim: Bearing }

// A direction on the ground, of any length.
pub data Ray { east: Int, south: Int }

// The edge of the beam can go past north or south, so this takes more than a `Bearing`.
pub fn ray_of(bearing: Int) -> Ray {
  east = quarter_turn - bearing.abs()
  Ray { east, south: bearing.clamp(-1, 1) * (quarter_turn - east.abs()) }
}

// This is positive if a ray is clockwise from a bearing, and negative if it's the other way.
spec fn turn_from(bearing: Int, ray: Ray) -> Int {
  ray_of(bearing).east * ray.south - ray_of(bearing).south * ray.east
}

// Whether the middle of the beam has got as far as a ray that points in front of the camper.
pub spec fn Sweep.has_reached(self, ray: Ray) -> Bool { turn_from(@aim, ray) <= 0 }

// Whether a ray is between the two edges that `beam_edges` gives to the painter.
pub spec fn Sweep.lights(self, ray: Ray) -> Bool {
  turn_from(@aim - beam_spread, ray) >= 0 and turn_from(@aim + beam_spread, ray) <= 0
}

// Whether this frame lights all that the beam has passed since an earlier one.
pub spec fn Sweep.skips_nothing_since(self, earlier: Sweep) -> Bool {
  every ray: Ray {
    if ray.east > 0 and @has_reached(ray) and not earlier.has_reached(ray) { @lights(ray) }
  }
}

pub fn Sweep.new() -> Sweep {
  claim result.aim == -quarter_turn
  claim every ray: Ray {
    if ray.east > 0 { not result.has_reached(ray) }
  }

  Sweep { aim: -quarter_turn }
}

pub fn Sweep.is_over(self) -> Bool {
  claim if result {
    every ray: Ray {
      if ray.east > 0 { @has_reached(ray) }
    }
  }

  @aim == quarter_turn
}

// Swings the beam on by one frame, at a rate that takes about `duration` for the whole sweep. It
// lingers toward the east, where most of the field is.
pub fn Sweep.advance(edit self, elapsed: Milliseconds, duration: Milliseconds) {
  require duration > 0

  // However slow the frames are, each one still lights all that the beam has passed since the last.
  claim @skips_nothing_since(old self)
  claim @aim > old @aim or @is_over()

  // No night's beam is as fast as a hurried one.
  claim if duration >= 2000 { @aim <= old @aim + max(elapsed * hurried_swing, 1) }

  @swing_by(elapsed * (quarter_turn / 2 + @aim.abs()) * 22 / (10 * duration))
}

// Swings the beam on by one frame for a player who has seen enough. It still shows them every rope.
pub fn Sweep.hurry(edit self, elapsed: Milliseconds) {
  claim @skips_nothing_since(old self)
  claim @aim > old @aim or @is_over()

  @swing_by(elapsed * hurried_swing)
}

fn Sweep.swing_by(edit self, swing: Int) {
  claim @skips_nothing_since(old self)

  spec earlier = self
  @aim = min(@aim + swing.clamp(1, beam_spread), quarter_turn)
  proof a_short_swing_skips_nothing(earlier, self)
}

// The angles between which the beam is painted at full brightness.
pub fn beam_edges(aim: Bearing) -> (F64, F64) {
  tested claim points_along(result.0, ray_of(aim - beam_spread))
  tested claim points_along(result.1, ray_of(aim + beam_spread))

  (angle_of(aim - beam_spread), angle_of(aim + beam_spread))
}

spec fn points_along(angle: F64, ray: Ray) -> Bool {
  (east, south) = (F64(ray.east), F64(ray.south))
  (angle.cos() * south - angle.sin() * east).abs() < 1e-6
    and angle.cos() * east + angle.sin() * south > 0.0
}

// The angle of a bearing in radians, clockwise from east.
fn angle_of(bearing: Int) -> F64 {
  ray = ray_of(bearing)
  F64(ray.south).atan2(F64(ray.east))
}

// Whether a point is in the picture, and in front of the camper.
pub fn is_in_view(torch: Point, point: Point) -> Bool {
  claim result == can_be_seen(torch, point)

  0 <= torch.x < point.x <= field_width and 0 <= point.y <= field_height
}

// The picture is 16 m by 12.8 m. This shares nothing with the check above, so they can't slip
// together.
pub spec fn can_be_seen(torch: Point, point: Point) -> Bool {
  point.x is 0..=1600 and point.y is 0..=1280 and torch.x >= 0 and point.x > torch.x
}

// If both ends of a rope are in view then so is all of it, along rays that point east, which
// are the ones that the sweep is proved to light.
pub proof fn the_sweep_passes_over(rope: Segment, torch: Point, point: Point) {
  require can_be_seen(torch, rope.from) and can_be_seen(torch, rope.to)
  require min(rope.from.x, rope.to.x) <= point.x <= max(rope.from.x, rope.to.x)
  require min(rope.from.y, rope.to.y) <= point.y <= max(rope.from.y, rope.to.y)
  claim can_be_seen(torch, point) and point.x - torch.x > 0
}
