// The flashlight's one sweep. The camper stands at the west edge, and swings it from north to
// south.
import ./geometry { Point, Segment }
import ./layout { field_height, field_width }

// A bearing is a direction, in whole numbers so that claims about it can be proved. It's 0 for due
// east, this much for due south, and as much below zero for due north.
pub const quarter_turn = 100_000

// The beam is at full brightness this far to each side of its aim, which is about 16 degrees.
pub const beam_spread = 22_000

pub type Bearing = Int where -quarter_turn <= it <= quarter_turn

pub type Milliseconds = Int where 0 <= it <= 60_000

pub type Sweep { pub readonly aim: Bearing }

pub fn Sweep.new() -> Sweep {
  claim result.aim == -quarter_turn

  Sweep { aim: -quarter_turn }
}

pub fn Sweep.is_over(self) -> Bool { @aim == quarter_turn }

spec fn Sweep.lights(self, bearing: Int) -> Bool { (bearing - @aim).abs() <= beam_spread }

// Swings the beam on by one frame, at a rate that takes about `duration` for the whole sweep. It
// lingers toward the east, where most of the field is.
pub fn Sweep.advance(edit self, elapsed: Milliseconds, duration: Milliseconds) {
  require duration > 0

  // However slow the frames are, each one still lights all that the beam has passed since the last.
  claim every bearing in old @aim..=@aim { @lights(bearing) }
  claim @aim > old @aim or @is_over()

  swing = elapsed * (quarter_turn / 2 + @aim.abs()) * 22 / (10 * duration)
  @aim = min(@aim + swing.clamp(1, beam_spread), quarter_turn)
}

// The angle of a bearing in radians, clockwise from east. The edge of the beam can go past north
// or south.
pub fn angle_of(bearing: Int) -> F64 {
  east = quarter_turn - bearing.abs()
  F64(bearing.clamp(-1, 1) * (quarter_turn - east.abs())).atan2(F64(east))
}

// Whether a point is in the picture, and in front of the camper.
pub fn is_in_view(torch: Point, point: Point) -> Bool {
  claim result == can_be_seen(torch, point)

  0 <= torch.x < point.x <= field_width and 0 <= point.y <= field_height
}

// The picture is 16 m by 12.8 m. This shares nothing with the check above, so they can't slip together.
pub spec fn can_be_seen(torch: Point, point: Point) -> Bool {
  point.x is 0..=1600 and point.y is 0..=1280 and torch.x >= 0 and point.x > torch.x
}

spec fn bearing_of(torch: Point, point: Point) -> Int {
  (point.y - torch.y) * quarter_turn / (point.x - torch.x + (point.y - torch.y).abs())
}

// If both ends of a rope are in view then so is all of it, at bearings that the sweep passes over.
pub proof fn the_sweep_passes_over(rope: Segment, torch: Point, point: Point) {
  require can_be_seen(torch, rope.from) and can_be_seen(torch, rope.to)
  require min(rope.from.x, rope.to.x) <= point.x <= max(rope.from.x, rope.to.x)
  require min(rope.from.y, rope.to.y) <= point.y <= max(rope.from.y, rope.to.y)
  claim can_be_seen(torch, point)
  claim -quarter_turn <= bearing_of(torch, point) <= quarter_turn
}
