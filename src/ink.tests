import vectors { vec2 }

fn stroke(x1: F64, y1: F64, x2: F64, y2: F64) -> Stroke {
  Stroke { from: vec2(x1, y1), to: vec2(x2, y2), radius: 2.0 }
}

test "a stroke isn't clear if it crosses or comes near another, even in the next tile" {
  var ink = Ink()
  ink.add(stroke(0.0, 127.0, 500.0, 127.0))
  expect not ink.is_clear(stroke(300.0, 0.0, 300.0, 400.0))
  expect not ink.is_clear(stroke(300.0, 130.5, 320.0, 130.5))
  expect not ink.is_clear(stroke(-3.0, 127.0, -3.0, 127.0))
  expect ink.is_clear(stroke(300.0, 131.5, 320.0, 131.5))
}

test "strokes are added together or not at all" {
  var ink = Ink()
  (a, b) = (stroke(0.0, 0.0, 9.0, 0.0), stroke(0.0, 9.0, 9.0, 9.0))
  expect ink.add_if_clear([a])
  expect not ink.add_if_clear([b, a])
  expect ink.is_clear(b)
}
