// Finds the squares of a window that some rectangles cover. The time doesn't depend on how large
// the rectangles are, or on how much they overlap.
part proofs/coverage

import ./geometry { Bounds, Point }
import ./grid { index_at, is_marked }

pub spec fn is_covered(rectangles: [Bounds], x: Int, y: Int) -> Bool {
  any rectangle in rectangles { rectangle.has_square(x, y) }
}

// `marks` is in reading order, and is empty if there are no rectangles.
pub type Coverage {
  pub readonly rectangles: List<Bounds>,
  pub readonly window: Bounds,
  marks: List<Bool>,
}
  claim every x in @window.west..@window.east {
    every y in @window.south..@window.north {
      is_marked(@marks, @window, x, y) == is_covered(@rectangles, x, y)
    }
  }

pub fn Coverage.new(rectangles: [Bounds], window: Bounds) -> Coverage {
  claim result.rectangles == rectangles and result.window == window

  if rectangles.is_empty() { return Coverage { rectangles, window, marks: [] } }

  // Note where the depth of rectangles changes, which is only at their corners. Adding those
  // changes up from the north-west then gives the depth at each square.
  var depths = Tally(window)
  for at, rectangle in rectangles {
    invariant depths.window == window
      and depths.is_added_up_to(rectangles[..at], window.west, window.north - 1)

    depths.add_corners(rectangle)
  }

  for y in reverse window.south..window.north {
    for x in window.west..window.east {
      invariant depths.window == window and depths.is_added_up_to(rectangles, x, y)

      depths.add(x, y, depths.at(x - 1, y) + depths.at(x, y + 1) - depths.at(x - 1, y + 1))
    }
  }

  Coverage { rectangles, window, marks: depths.counts.map(depth => depth > 0) }
}

pub fn Coverage.has(self, square: Point) -> Bool {
  claim result
    == (@window.has_square(square.x, square.y) and is_covered(@rectangles, square.x, square.y))

  index = index_in(@window, square.x, square.y) else return false
  @marks.get(index) == true
}

fn index_in(window: Bounds, x: Int, y: Int) -> Int? {
  claim if window.has_square(x, y) {
    result is some(index) and index == index_at(window, x, y)
  } else {
    result is none
  }

  if not (window.west <= x < window.east and window.south <= y < window.north) { return none }
  (window.north - 1 - y) * window.width() + x - window.west
}

// A number for each square of a window, in reading order. Beyond the window, it's always 0.
type Tally { window: Bounds, counts: List<i32> }

fn Tally.new(window: Bounds) -> Tally {
  claim result.window == window and every count in result.counts { count == 0 }

  Tally { window, counts: List.filled(window.width() * window.height(), i32(0)) }
}

fn Tally.at(self, x: Int, y: Int) -> Int {
  claim result == @count(x, y)

  if index_in(@window, x, y) is some(index) { @counts[index] } else { 0 }
}

fn Tally.add(edit self, x: Int, y: Int, amount: Int) {
  claim @window == old @window and every a in @window.west..@window.east {
    every b in @window.south..@window.north {
      @count(a, b) == (old self).count(a, b) + if a == x and b == y { amount } else { 0 }
    }
  }

  if index_in(@window, x, y) is some(index) { @counts[index] = i32(amount + @counts[index]) }
}

// A corner to the north or west of the window is moved onto its edge.
fn Tally.add_corners(edit self, rectangle: Bounds) {
  claim @window == old @window and every x in @window.west..@window.east {
    every y in @window.south..@window.north {
      @count(x, y) == (old self).count(x, y) + change_by(rectangle, @window, x, y)
    }
  }

  if rectangle.west >= rectangle.east or rectangle.south >= rectangle.north { return }
  (west, east) = (max(rectangle.west, @window.west), max(rectangle.east, @window.west))
  (north, south) = (min(rectangle.north, @window.north), min(rectangle.south, @window.north))
  @add(west, north - 1, 1)
  @add(east, north - 1, -1)
  @add(west, south - 1, -1)
  @add(east, south - 1, 1)
}
