// A question's line and its mark. Nothing here is told where the ropes or tents are.
import ../rules/geometry { Segment }
import ./beam { darkness }
import ./pen { Pen, disc, rule }

const moonlight = "#cdd5ee"

pub fn draw_question(pen: Pen, line: Segment, mark: F64?) {
  rule(pen, line, 8.0, "#7d86ad")
  disc(pen, line.from, 20.0, moonlight)
  point = line.at_distance(mark else return)
  disc(pen, point, 34.0, darkness(1.0))
  disc(pen, point, 26.0, "#ffd873")
}
