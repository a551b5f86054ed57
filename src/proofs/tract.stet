// Which squares are inside an outline, and why they're in one piece with no hole. The rim of a hole
// or an island would lie along the outline. It couldn't leave the outline anywhere, since that
// never touches itself, so it would be the whole outline, and would hold the whole tract.
part of tract

// Whether the outline runs along the west edge of a square, an odd number of times.
spec fn has_side(outline: [Point], x: Int, y: Int) -> Bool {
  if outline.size < 2 { return false }
  (from, to) = (outline[outline.size - 2], outline[outline.size - 1])
  has_side(outline[..outline.size - 1], x, y)
    != (from.x == x and min(from.y, to.y) <= y < max(from.y, to.y))
}

// Whether an odd number of sides lie due west of a square's centre, as far as `west`.
pub spec fn is_inside(outline: [Point], west: Int, x: Int, y: Int) -> Bool {
  decreases x - west + 1

  x >= west and is_inside(outline, west, x - 1, y) != has_side(outline, x, y)
}

// Whether the squares before `done` are marked if they're inside, and the rest if they have a side.
spec fn has_marks(squares: Grid, outline: [Point], done: Int) -> Bool {
  every i, label in squares.labels {
    (x, y) = (x_at(squares.bounds, i), y_at(squares.bounds, i))
    label == Int(
      if i < done { is_inside(outline, squares.bounds.west, x, y) } else { has_side(outline, x, y) }
    )
  }
}

// The same as `has_side`, for a square's south edge.
spec fn has_base(outline: [Point], x: Int, y: Int) -> Bool {
  if outline.size < 2 { return false }
  (from, to) = (outline[outline.size - 2], outline[outline.size - 1])
  has_base(outline[..outline.size - 1], x, y)
    != (from.y == y and min(from.x, to.x) <= x < max(from.x, to.x))
}

spec fn has_same_sides(a: [Point], b: [Point]) -> Bool {
  every x: Int {
    every y: Int { has_side(a, x, y) == has_side(b, x, y) }
  }
}

// Whether a path goes a unit at a time, and never reaches the same point twice.
spec fn is_simple_walk(steps: [Point], bounds: Bounds) -> Bool {
  steps.size > 0
    and (every point in steps { bounds.has_corner(point) })
    and (every k in 1..steps.size {
      grid.is_beside(steps[k - 1].x, steps[k - 1].y, steps[k].x, steps[k].y)
    })
    and every k in 1..steps.size {
      every j in 1..k { steps[j] != steps[k] }
    }
}

spec fn is_between(from: Point, point: Point, to: Point) -> Bool {
  min(from.x, to.x) <= point.x <= max(from.x, to.x)
    and min(from.y, to.y) <= point.y <= max(from.y, to.y)
}

spec fn corner_index(bounds: Bounds, corner: Point) -> Int {
  (corner.y - bounds.south) * (bounds.east - bounds.west + 1) + corner.x - bounds.west
}

proof fn dedup_keeps_ends(path: [Point]) {
  claim path.deduped().first() == path.first() and path.deduped().last() == path.last()

  if path.size > 1 { dedup_keeps_ends(path[..path.size - 1]) }
}

// Whether a walk has a step along a square's west edge.
spec fn steps_on_side(steps: [Point], x: Int, y: Int) -> Bool {
  any k in 1..steps.size {
    steps[k - 1].x == x and steps[k].x == x and min(steps[k - 1].y, steps[k].y) == y
  }
}

spec fn steps_on_base(steps: [Point], x: Int, y: Int) -> Bool {
  any k in 1..steps.size {
    steps[k - 1].y == y and steps[k].y == y and min(steps[k - 1].x, steps[k].x) == x
  }
}

proof fn edges_are_steps(steps: [Point], bounds: Bounds, x: Int, y: Int) {
  require is_simple_walk(steps, bounds)
  claim if has_side(steps, x, y) { steps_on_side(steps, x, y) }
  claim if has_base(steps, x, y) { steps_on_base(steps, x, y) }

  if steps.size > 1 { edges_are_steps(steps[..steps.size - 1], bounds, x, y) }
}

// A walk leaves each corner that it reaches, except at its ends.
proof fn edges_pair_up(steps: [Point], bounds: Bounds, x: Int, y: Int) {
  require is_simple_walk(steps, bounds)
  claim ((has_side(steps, x, y) != has_side(steps, x, y - 1))
      != (has_base(steps, x, y) != has_base(steps, x - 1, y)))
    == ((steps[0].x == x and steps[0].y == y)
      != (steps[steps.size - 1].x == x and steps[steps.size - 1].y == y))

  if steps.size > 1 { edges_pair_up(steps[..steps.size - 1], bounds, x, y) }
}

proof fn sides_are_within(path: [Point], bounds: Bounds, x: Int, y: Int) {
  require every corner in path { bounds.has_corner(corner) }
  claim if has_side(path, x, y) {
    bounds.west <= x <= bounds.east and bounds.south <= y < bounds.north
  }

  if path.size > 1 { sides_are_within(path[..path.size - 1], bounds, x, y) }
}

proof fn sides_are_steps(land: Tract, x: Int, y: Int) {
  claim has_side(land.outline, x, y) == has_side(land.steps, x, y)
  claim if has_side(land.outline, x, y) {
    land.bounds.south <= y < land.bounds.north and steps_on_side(land.steps, x, y)
  }

  sides_are_within(land.outline, land.bounds, x, y)
  sides_are_within(land.steps, land.bounds, x, y)
}

spec fn Tract.holds(self, x: Int, y: Int) -> Bool { is_inside(@outline, @bounds.west, x, y) }

proof fn base_parts_inside_from_outside(land: Tract, x: Int, y: Int) {
  decreases x - land.bounds.west + 1
  claim (land.holds(x, y) != land.holds(x, y - 1)) == has_base(land.steps, x, y)

  if x >= land.bounds.west {
    base_parts_inside_from_outside(land, x - 1, y)
    edges_pair_up(land.steps, land.bounds, x, y)
    sides_are_steps(land, x, y)
    sides_are_steps(land, x, y - 1)
  }
}

proof fn nothing_is_inside_beyond_the_bounds(land: Tract, x: Int, y: Int) {
  require not land.bounds.has_square(x, y)
  decreases max(x - land.bounds.west + 1, 0) + max(y - land.bounds.south + 1, 0)
  claim not land.holds(x, y)

  if x < land.bounds.west { return }
  if land.bounds.south <= y < land.bounds.north {
    nothing_is_inside_beyond_the_bounds(land, x, y - 1)
    base_parts_inside_from_outside(land, x, y)
    edges_are_steps(land.steps, land.bounds, x, y)
  } else {
    nothing_is_inside_beyond_the_bounds(land, x - 1, y)
  }
}

// Whether a step has a marked square on one side only.
spec fn is_on_rim(marks: [Bool], bounds: Bounds, from: Point, to: Point) -> Bool {
  (x, y) = (min(from.x, to.x), min(from.y, to.y))
  is_marked(marks, bounds, x, y)
    != if from.x == to.x {
      is_marked(marks, bounds, x - 1, y)
    } else {
      is_marked(marks, bounds, x, y - 1)
    }
}

spec fn is_hole_or_island(land: Tract, squares: Grid, marks: [Bool]) -> Bool {
  land.is_covered_by(squares)
    and (grid.is_shut_in(marks, land.bounds, squares.land())
      or grid.is_island(marks, land.bounds, squares.land()))
}

proof fn rim_parts_inside_from_outside(
  land: Tract,
  squares: Grid,
  marks: [Bool],
  x: Int,
  y: Int,
  next_x: Int,
  next_y: Int,
) {
  require is_hole_or_island(land, squares, marks) and grid.is_beside(x, y, next_x, next_y)
  claim if is_marked(marks, land.bounds, x, y)
      and not is_marked(marks, land.bounds, next_x, next_y) {
    land.holds(x, y) != land.holds(next_x, next_y)
  }

  if not is_marked(marks, land.bounds, x, y) { return }
  grid.square_has_index(squares, x, y)
  if land.bounds.has_square(next_x, next_y) {
    grid.square_has_index(squares, next_x, next_y)
    grid.shares_side_if_beside(
      squares,
      index_at(land.bounds, x, y),
      index_at(land.bounds, next_x, next_y),
    )
  } else {
    nothing_is_inside_beyond_the_bounds(land, next_x, next_y)
  }
}

proof fn rim_is_on_outline(land: Tract, squares: Grid, marks: [Bool], x: Int, y: Int) {
  require is_hole_or_island(land, squares, marks)
  claim if is_marked(marks, land.bounds, x, y) != is_marked(marks, land.bounds, x - 1, y) {
    has_side(land.outline, x, y) and steps_on_side(land.steps, x, y)
  }

  claim if is_marked(marks, land.bounds, x, y) != is_marked(marks, land.bounds, x, y - 1) {
    steps_on_base(land.steps, x, y)
  }

  rim_parts_inside_from_outside(land, squares, marks, x, y, x - 1, y)
  rim_parts_inside_from_outside(land, squares, marks, x - 1, y, x, y)
  rim_parts_inside_from_outside(land, squares, marks, x, y, x, y - 1)
  rim_parts_inside_from_outside(land, squares, marks, x, y - 1, x, y)
  edges_are_steps(land.steps, land.bounds, x, y)
  base_parts_inside_from_outside(land, x, y)
}

spec fn starts_on_rim(land: Tract, marks: [Bool]) -> Bool {
  land.steps.size > 1 and is_on_rim(marks, land.bounds, land.steps[0], land.steps[1])
}

proof fn rim_is_all_or_nothing(land: Tract, squares: Grid, marks: [Bool], k: Int) {
  require is_hole_or_island(land, squares, marks) and 1 <= k < land.steps.size
  claim is_on_rim(marks, land.bounds, land.steps[k - 1], land.steps[k])
    == starts_on_rim(land, marks)

  if k > 1 {
    rim_is_all_or_nothing(land, squares, marks, k - 1)

    // Of the four edges that meet here, the walk only has the ones that it comes and goes by.
    corner = land.steps[k - 1]
    prove every j in 0..land.steps.size { land.steps[j] != corner or j == k - 1 }
    rim_is_on_outline(land, squares, marks, corner.x, corner.y)
    rim_is_on_outline(land, squares, marks, corner.x - 1, corner.y)
    rim_is_on_outline(land, squares, marks, corner.x, corner.y - 1)
  }
}

proof fn marks_are_all_or_nothing(land: Tract, squares: Grid, marks: [Bool], x: Int, y: Int) {
  require is_hole_or_island(land, squares, marks)
  decreases x - land.bounds.west + 1
  claim is_marked(marks, land.bounds, x, y) == (land.holds(x, y) and starts_on_rim(land, marks))

  if x >= land.bounds.west {
    marks_are_all_or_nothing(land, squares, marks, x - 1, y)
    rim_is_on_outline(land, squares, marks, x, y)
    sides_are_steps(land, x, y)
    prove every k in 1..land.steps.size {
      is_on_rim(marks, land.bounds, land.steps[k - 1], land.steps[k]) == starts_on_rim(land, marks)
    } by {
      rim_is_all_or_nothing(land, squares, marks, k)
    }
  }
}

proof fn inside_is_solid(land: Tract, squares: Grid) {
  require land.is_covered_by(squares)
  claim squares.is_solid()

  prove every marks: List<Bool> {
    if is_hole_or_island(land, squares, marks) and marks.has(true) { marks == squares.land() }
  } by {
    prove every i in 0..marks.size {
      marks[i] == (squares.land()[i] and starts_on_rim(land, marks))
    } by {
      marks_are_all_or_nothing(land, squares, marks, x_at(land.bounds, i), y_at(land.bounds, i))
    }
  }
}
