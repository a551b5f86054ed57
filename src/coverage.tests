type Near = Int where -6 <= it <= 6

data Sketch { west: Near, south: Near, east: Near, north: Near }

const window = Bounds { west: -3, south: -2, east: 4, north: 3 }

test "a square is covered if it's in the window, and in any rectangle" (sketches: List<Sketch>) {
  rectangles = sketches.map(sketch => {
    Bounds { west: sketch.west, south: sketch.south, east: sketch.east, north: sketch.north }
  })

  coverage = Coverage(rectangles, window)
  for x in -7..7 {
    for y in -7..7 {
      is_in_one = rectangles.any(it => it.west <= x < it.east and it.south <= y < it.north)
      expect coverage.has(Point { x, y }) == (is_in_one and -3 <= x < 4 and -2 <= y < 3)
    }
  }
}

test "a rectangle may be far larger than the window, and may be given many times" {
  far = 1_000_000_000
  half = Bounds { west: -far, south: 0, east: far, north: far }
  coverage = Coverage(List.filled(70_000, half), window)
  expect coverage.has(Point { x: -3, y: 2 }) and coverage.has(Point { x: 3, y: 0 })
  expect not coverage.has(Point { x: 0, y: -1 })
}
