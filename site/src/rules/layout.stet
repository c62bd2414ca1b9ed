// What's in a field: the tents, their ropes, and where the camper starts.
import ./geometry { Coordinate, Point, Segment }

pub const field_width = 1600
pub const field_height = 1280

// The hedge runs round the field, and is this thick.
pub const hedge = 50

// How close the camper can get to a tent's canvas.
const elbow_room = 22

// A tent's `facing` is this long, so that it can point in any direction with whole numbers.
pub const facing_length = 100

pub data Tent {
  center: Point,
  facing: Point,
  half_length: Coordinate,
  half_width: Coordinate,
  sleeper: Text,
}

// `tent` is the position, in its layout, of the tent that the rope holds down.
pub data Rope { line: Segment, tent: Int }

// The first tent is the camper's own.
pub data Layout { start: Point, tents: List<Tent>, ropes: List<Rope> }

// What stops a stride. Neither one trips anybody.
pub type Obstacle = hedge | tent

// The point that's `ahead` of the tent's center, and `aside` to the right of its ridge.
pub fn Tent.point(self, ahead: Int, aside: Int) -> Point {
  @center.plus(Point {
    x: (@facing.x * ahead - @facing.y * aside) / facing_length,
    y: (@facing.y * ahead + @facing.x * aside) / facing_length,
  })
}

pub fn Tent.corners(self) -> List<Point> {
  [
    @point(@half_length, @half_width),
    @point(-@half_length, @half_width),
    @point(-@half_length, -@half_width),
    @point(@half_length, -@half_width),
  ]
}

pub fn Tent.is_within(self, margin: Int, point: Point) -> Bool {
  (east, south) = (point.x - @center.x, point.y - @center.y)
  (@facing.x * east + @facing.y * south).abs() <= (@half_length + margin) * facing_length
    and (@facing.x * south - @facing.y * east).abs() <= (@half_width + margin) * facing_length
}

pub fn is_on_grass(point: Point) -> Bool {
  hedge <= point.x <= field_width - hedge and hedge <= point.y <= field_height - hedge
}

// Whether a camper who stands here can touch their own tent.
pub fn Layout.is_home(self, point: Point) -> Bool {
  @tents.first() is some(home) and home.is_within(elbow_room, point)
}

pub fn Layout.obstacle_at(self, point: Point) -> Obstacle? {
  if not is_on_grass(point) { return :hedge }
  if @is_home(point) { return none }
  if @tents.any(tent => tent.is_within(elbow_room, point)) { return :tent }
  none
}
