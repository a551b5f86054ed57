// Which squares are inside an outline.
part of tract

// Whether the outline runs along the west edge of a square, an odd number of times.
spec fn has_side(outline: [Point], x: Int, y: Int) -> Bool {
  if outline.size < 2 { return false }
  (from, to) = (outline[outline.size - 2], outline[outline.size - 1])
  has_side(outline[..outline.size - 1], x, y)
    != (from.x == x and min(from.y, to.y) <= y < max(from.y, to.y))
}

// Whether an odd number of sides lie due west of a square's centre, as far as `west`.
pub spec fn is_inside(outline: [Point], west: Int, x: Int, y: Int) -> Bool {
  decreases x - west + 1

  x >= west and is_inside(outline, west, x - 1, y) != has_side(outline, x, y)
}

// Whether the squares before `done` are marked if they're inside, and the rest if they have a side.
spec fn has_marks(squares: Grid, outline: [Point], done: Int) -> Bool {
  every i, label in squares.labels {
    (x, y) = (x_at(squares.bounds, i), y_at(squares.bounds, i))
    label == Int(
      if i < done { is_inside(outline, squares.bounds.west, x, y) } else { has_side(outline, x, y) }
    )
  }
}
