const start = Point { x: 120, y: 841 }

fn after(replies: [Reply]) -> Quiz {
  var quiz = Quiz(start)
  for reply in replies { quiz.reply(reply) }
  quiz
}

fn press(x: Int, y: Int) -> Reply { :point_at(Point { x, y }) }

test "the lines run to the north-east corner, due east, and to the south-east corner" {
  expect after([]).line().to == Point { x: 1550, y: 50 }
  expect after([:move_out, :confirm]).line().to == Point { x: 1550, y: 841 }
  expect after([:move_out, :confirm, :move_out, :confirm]).line().to == Point { x: 1550, y: 1230 }
}

test "either key puts the first mark 4 m out, and then they move it 10 cm" {
  expect after([:move_out]).mark == 400.0 and after([:move_back]).mark == 400.0
  expect after([:move_back, :move_out]).mark == 410.0
  expect after(List.filled(15, Reply.move_back)).mark == 260.0
}

test "the mark stops at the line's ends" {
  expect after(List.filled(50, Reply.move_back)).mark == 0.0
  expect after(List.filled(200, Reply.move_out)).mark.map(it => it.to_fixed(1)) == "1634.2"
  expect after([press(0, 900), :move_out]).mark == 10.0
  expect after([:move_out, :confirm, press(1590, 300)]).mark == 1430.0
}

test "a press marks the line's nearest point" {
  // That's (880 × 1430 - 159 × 791) / 1634.2 along the first line.
  expect after([press(1000, 1000)]).mark.map(it => it.to_fixed(1)) == "693.1"
  expect after([:move_out, :confirm, press(455, 20), :move_out]).mark == 345.0
}

test "only a mark can be confirmed, and only one that's confirmed counts" {
  expect after([:confirm]) == after([])
  skipped = after([:move_out, :confirm, :confirm, :move_back, :move_back, :skip])
  expect skipped.confirmed == [400.0] and skipped.is_over()
}
