// How a square's index and its coordinates are related.
part of grid

// Whether there's a label for each square of the rectangle.
pub spec fn Grid.is_whole(self) -> Bool {
  @labels.size == (@bounds.east - @bounds.west) * (@bounds.north - @bounds.south)
}

pub spec fn index_at(bounds: Bounds, x: Int, y: Int) -> Int {
  opaque
  (bounds.north - 1 - y) * (bounds.east - bounds.west) + x - bounds.west
}

pub spec fn x_at(bounds: Bounds, index: Int) -> Int {
  opaque
  bounds.west + index % max(bounds.east - bounds.west, 1)
}

pub spec fn y_at(bounds: Bounds, index: Int) -> Int {
  opaque
  bounds.north - 1 - index / max(bounds.east - bounds.west, 1)
}

pub proof fn index_has_square(squares: Grid, index: Int) {
  require squares.is_whole() and 0 <= index < squares.labels.size
  claim squares.bounds.has_square(x_at(squares.bounds, index), y_at(squares.bounds, index))
  claim index_at(squares.bounds, x_at(squares.bounds, index), y_at(squares.bounds, index)) == index
}

pub proof fn square_has_index(squares: Grid, x: Int, y: Int) {
  require squares.is_whole() and squares.bounds.has_square(x, y)
  claim 0 <= index_at(squares.bounds, x, y) < squares.labels.size
  claim every i in 0..squares.labels.size {
    (i == index_at(squares.bounds, x, y))
      == (x_at(squares.bounds, i) == x and y_at(squares.bounds, i) == y)
  }

  bounds = squares.bounds
  index_splits(bounds.north - 1 - y, x - bounds.west, bounds.east - bounds.west)
}

pub spec fn is_beside(x: Int, y: Int, other_x: Int, other_y: Int) -> Bool {
  (x - other_x).abs() + (y - other_y).abs() == 1
}

pub proof fn shares_side_if_beside(squares: Grid, a: Int, b: Int) {
  require squares.is_whole() and 0 <= a < squares.labels.size and 0 <= b < squares.labels.size
  claim shares_side(squares.bounds, a, b) == is_beside(
    x_at(squares.bounds, a),
    y_at(squares.bounds, a),
    x_at(squares.bounds, b),
    y_at(squares.bounds, b),
  )

  index_has_square(squares, a)
  index_has_square(squares, b)
}

// Whether a square is one of those that are marked. None is, beyond the rectangle.
pub spec fn is_marked(marks: [Bool], bounds: Bounds, x: Int, y: Int) -> Bool {
  bounds.has_square(x, y) and marks.get(index_at(bounds, x, y)) == true
}
