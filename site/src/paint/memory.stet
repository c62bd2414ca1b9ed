// What the player remembered: the night's answers, on the morning's map.
import ../rules/answers { Answer }
import ../rules/geometry { Point, Segment }
import ../rules/wording { error_tag }
import ./pen { Pen, disc, label, polygon, rule }
import ./placing { place_answer_tags }

const ink = "#33291c"

// style.css repeats this, for the report on the player's memory.
const memory_blue = "#1659c9"

pub fn draw_answers(pen: Pen, answers: [Answer]) {
  spots = spots_for_tags(answers)
  for n, answer in answers {
    rule(pen, answer.line, 6.0, ink)
    disc(pen, answer.line.from, 16.0, ink)
    rule(pen, Segment { from: gap_of(answer).at(0.5), to: spots[n] }, 5.0, memory_blue)
  }

  for gap in answers.map(gap_of) {
    rule(pen, gap, 14.0, memory_blue)
    disc(pen, gap.from, 31.0, "white")
    disc(pen, gap.from, 26.0, memory_blue)
  }

  // The real spot is smaller than the mark, so both show when an answer is spot on.
  for n, answer in answers {
    polygon(pen, diamond(gap_of(answer).to, 23), ink)
    polygon(pen, diamond(gap_of(answer).to, 16), "#ffe066")
    label(pen, error_tag(answer.error()), spots[n], 46.0, "white", memory_blue)
  }
}

// It runs from the mark to the real spot.
fn gap_of(answer: Answer) -> Segment {
  Segment { from: answer.line.at_distance(answer.mark), to: answer.line.at_distance(answer.truth) }
}

fn diamond(center: Point, reach: Int) -> List<Point> {
  [(0, -reach), (reach, 0), (0, reach), (-reach, 0)].map(((x, y)) => center.plus(Point { x, y }))
}

// Each tag is tied to the middle of its gap, and keeps clear of the start, the marks and the real
// spots.
fn spots_for_tags(answers: [Answer]) -> List<Point> {
  place_answer_tags(
    answers.map(answer => gap_of(answer).at(0.5)),
    answers.flat_map(answer => [answer.line.from, gap_of(answer).from, gap_of(answer).to]),
    answers.map(answer => answer.line),
  )
}
