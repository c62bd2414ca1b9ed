// The three questions before sunrise. Nothing here is told where the ropes or tents are, so no line
// or mark can give them away.
import ./geometry { Point, Segment }
import ./layout { field_height, field_width, hedge }

pub const question_count = 3

// A key puts the first mark this far out, and then moves it this much.
const first_mark = 400.0
const nudge = 10.0

pub type Reply = point_at(Point) | move_out | move_back | confirm | skip

// A mark is a distance from the start, along its question's line.
pub type Quiz {
  pub readonly start: Point,
  pub readonly confirmed: List<F64> = [],
  pub readonly mark: F64? = none,
  is_skipped: Bool = false,
}
  claim @confirmed.size <= question_count
  claim every method { @carries_on(old self) }

// They're the same questions, and a mark that's been confirmed is there for good.
pub spec fn Quiz.carries_on(self, earlier: Quiz) -> Bool {
  @start == earlier.start
    and @confirmed.size >= earlier.confirmed.size
    and every n, mark in earlier.confirmed { identical(@confirmed[n], mark) }
}

pub fn Quiz.new(start: Point) -> Quiz { Quiz { start } }

pub fn line_of(start: Point, question: Int) -> Segment {
  require 0 <= question < question_count
  claim result.from == start
    and result.to.x == 1550
    and result.to.y == [50, start.y, 1230][question]

  y = [hedge, start.y, field_height - hedge][question]
  Segment { from: start, to: Point { x: field_width - hedge, y } }
}

pub fn Quiz.is_over(self) -> Bool { @is_skipped or @confirmed.size == question_count }

// The line that's being asked about.
pub fn Quiz.line(self) -> Segment { line_of(@start, @confirmed.size) }

pub fn Quiz.reply(edit self, reply: Reply) {
  proved require not @is_over()

  // An answer is a mark that the player confirmed, and the next question begins with none.
  claim if reply == :confirm and old @mark is some(mark) {
    @confirmed.size == old @confirmed.size + 1 and identical(@confirmed.last(), some(mark))
  } else {
    @confirmed.size == old @confirmed.size
  }

  claim (@mark is none) == (reply is :confirm | :skip)
  claim @is_over() == (reply == :skip or @confirmed.size == 3)

  match reply {
    :point_at(point) => @put_mark(F64(@line().reach_of(point)) / @line().length())
    :move_out => @put_mark(@mark.map(mark => mark + nudge) else first_mark)
    :move_back => @put_mark(@mark.map(mark => mark - nudge) else first_mark)
    :confirm => if @mark.take() is some(mark) { @confirmed.push(mark) }
    :skip => {
      @mark = none
      @is_skipped = true
    }
  }
}

// The mark stops at the line's ends.
fn Quiz.put_mark(edit self, distance: F64) { @mark = distance.clamp(0.0, @line().length()) }
