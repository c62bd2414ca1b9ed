// The eight ways that the arrow keys can send the camper.
import ./geometry { Point }
import ./walk { Pace }

pub table Direction | dx: Int | dy: Int {
  east              | 1       | 0
  southeast         | 1       | 1
  south             | 0       | 1
  southwest         | -1      | 1
  west              | -1      | 0
  northwest         | -1      | -1
  north             | 0       | -1
  northeast         | 1       | -1
}

pub fn Direction.is_diagonal(self) -> Bool { @dx != 0 and @dy != 0 }

// Three diagonal strides go as far east as two straight ones, which keeps routes on a grid.
pub fn Direction.pace(self) -> Pace {
  claim is_key_pace(result.x, result.y)

  reach = if @is_diagonal() { 20 } else { 30 }
  Point { x: @dx * reach, y: @dy * reach }
}

// Whether some arrow key, or some two of them, make this stride.
pub spec fn is_key_pace(east: Int, south: Int) -> Bool {
  (east.abs(), south.abs()) is (30, 0) | (0, 30) | (20, 20)
}
