// The player's marks, measured against the field.
import ./geometry { Segment }
import ./layout { Layout }
import ./quiz { line_of }

// This is in centimeters, and positive if the thing crept closer. No line is longer than the
// field's diagonal.
pub type Error = Int where -2049 <= it <= 2049

// `mark` and `truth` are distances along the line.
pub data Answer { line: Segment, mark: F64, truth: F64 }

pub fn Answer.error(self) -> Error { (@truth - @mark).round().to_int_clamped() }

pub fn measure(layout: Layout, marks: [F64]) -> List<Answer> {
  // Each mark goes with its own question's line, whose truth depends on nothing but the field.
  claim result.size == marks.size
  claim every n, answer in result {
    answer.line == line_of(layout.start, n)
      and identical(answer.mark, marks[n])
      and identical(answer.truth, truth_on(answer.line, layout))
  }

  List.filled_by(marks.size, n => {
    line = line_of(layout.start, n)
    Answer { line, mark: marks[n], truth: truth_on(line, layout) }
  })
}

fn truth_on(line: Segment, layout: Layout) -> F64 {
  first = layout.first_thing_on(line)
  line.length() * F64(first.part) / F64(first.whole)
}
