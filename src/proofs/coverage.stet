// Why the corners add up to the depths. The change in depth is 0 at every square but a rectangle's
// four corners, and a square's depth follows from that change and the depths north and west of it.
part of coverage

spec fn Tally.count(self, x: Int, y: Int) -> Int {
  if @window.has_square(x, y) and @counts.get(index_at(@window, x, y)) is some(count) {
    count
  } else {
    0
  }
}

// Whether a square is in a rectangle, and isn't north or west of the window.
spec fn is_hit(rectangle: Bounds, window: Bounds, x: Int, y: Int) -> Bool {
  rectangle.has_square(x, y) and x >= window.west and y < window.north
}

spec fn depth(rectangles: [Bounds], window: Bounds, x: Int, y: Int) -> Int {
  claim result >= 0
  claim (result > 0) == (x >= window.west and y < window.north and is_covered(rectangles, x, y))

  last = rectangles.last() else return 0
  depth(rectangles[..rectangles.size - 1], window, x, y) + Int(is_hit(last, window, x, y))
}

spec fn change(rectangles: [Bounds], window: Bounds, x: Int, y: Int) -> Int {
  depth(rectangles, window, x, y)
    - depth(rectangles, window, x - 1, y)
    - depth(rectangles, window, x, y + 1)
    + depth(rectangles, window, x - 1, y + 1)
}

spec fn change_by(rectangle: Bounds, window: Bounds, x: Int, y: Int) -> Int {
  Int(is_hit(rectangle, window, x, y))
    - Int(is_hit(rectangle, window, x - 1, y))
    - Int(is_hit(rectangle, window, x, y + 1))
    + Int(is_hit(rectangle, window, x - 1, y + 1))
}

// Whether the squares before (next_x, next_y) in reading order have their depths, and the rest have
// their changes.
spec fn Tally.is_added_up_to(self, rectangles: [Bounds], next_x: Int, next_y: Int) -> Bool {
  every x in @window.west..@window.east {
    every y in @window.south..@window.north {
      @count(x, y)
        == if y > next_y or (y == next_y and x < next_x) {
          depth(rectangles, @window, x, y)
        } else {
          change(rectangles, @window, x, y)
        }
    }
  }
}
