import vectors { vec2 }

fn stroke(x1: F64, y1: F64, x2: F64, y2: F64) -> Stroke {
  Stroke { from: vec2(x1, y1), to: vec2(x2, y2), radius: 2.0 }
}

test "a stroke isn't clear if it crosses or comes near another, even in the next tile" {
  var ink = Ink()
  ink.add(stroke(0.0, 127.0, 500.0, 127.0))
  expect not ink.is_clear(stroke(300.0, 0.0, 300.0, 400.0))
  expect not ink.is_clear(stroke(300.0, 130.5, 320.0, 130.5))
  expect not ink.is_clear(stroke(-3.0, 127.0, -3.0, 127.0))
  expect ink.is_clear(stroke(300.0, 131.5, 320.0, 131.5))
}

test "strokes are added together or not at all" {
  var ink = Ink()
  (a, b) = (stroke(0.0, 0.0, 9.0, 0.0), stroke(0.0, 9.0, 9.0, 9.0))
  expect ink.add_if_clear([a])
  expect not ink.add_if_clear([b, a])
  expect ink.is_clear(b)
}

// The line goes from (0, 0) to (100, 0), and its word from (60, 8) to (100, 8). Then it's all
// turned.
fn enters_gap(x1: F64, y1: F64, x2: F64, y2: F64, degrees: u8) -> Bool {
  turn = vec2(F64(degrees).to_radians().cos(), F64(degrees).to_radians().sin())
  spots = [(0.0, 0.0), (100.0, 0.0), (80.0, 8.0), (x1, y1), (x2, y2)].map(
    ((x, y)) => vec2(x, y).rotate(turn) + vec2(190.0, 125.0)
  )
  var ink = Ink()
  ink.add(Stroke { from: spots[3], to: spots[4], radius: 2.0 })
  ink.has_stroke_in(Gap { from: spots[0], to: spots[1], word: spots[2], word_width: 40.0 })
}

test "a stroke enters a gap however close to the line it is, and however short" (degrees: u8) {
  expect enters_gap(-50.0, 0.000001, 150.0, 0.000001, degrees)
  expect enters_gap(100.0, 0.0, 0.0, 0.001, degrees)
  expect enters_gap(0.0, 1.0, 60.1, 1.0, degrees)
  expect enters_gap(70.0, 0.5, 70.0, 0.6, degrees)
}

test "a gap isn't entered by its own line, nor one that meets its end or passes it by" (
  degrees: u8,
) {
  expect not enters_gap(0.0, 0.0, 100.0, 0.0, degrees)
  expect not enters_gap(100.0, 0.0, 200.0, 1.0, degrees)
  expect not enters_gap(100.0, 0.0, 0.0, -0.001, degrees)
  expect not enters_gap(0.0, 1.0, 59.9, 1.0, degrees)
  expect not enters_gap(0.0, 8.1, 100.0, 8.1, degrees)
  expect not enters_gap(50.0, 1.0, 61.0, 10.0, degrees)
}
