// Reads and checks the outline of the land that's to be divided.
part proofs/tract

import ./coordinates
import ./coverage { is_covered }
import ./geometry { Bounds, Point, follows_grid, shoelace, swept }
import ./grid { Grid, index_at, is_marked, outside, x_at, y_at }

// This keeps a square's label within 32 bits.
const max_squares = 1_000_000_000

// The outline runs along grid lines, never touches itself, and ends where it starts. `steps`
// is the same outline, a unit at a time.
pub type Tract {
  pub readonly outline: List<Point>,
  pub readonly bounds: Bounds,
  pub readonly area: Int,
  steps: ProofOnly<List<Point>>,
}
  claim @area == swept(@outline).abs() / 2
  claim is_simple_walk(@steps, @bounds) and @steps.first() == @steps.last()
  claim has_same_sides(@steps, @outline)
  claim @outline.size > 0 and every corner in @outline { @bounds.has_corner(corner) }

pub type OutlineError =
  | not_a_corner(Int)
  | too_few_corners
  | slanted(Point, Point)
  | touches_itself(Point)
  | too_large

pub OutlineError is Shown {
  fn text(self) -> LogLine {
    match self {
      :not_a_corner(line) =>
        "line {line}: expected x and y, as whole numbers from -1,000,000,000 to 1,000,000,000"
      :too_few_corners => "an outline needs at least four corners"
      :slanted(from, to) =>
        "the side from {from} to {to} slants, but each side has to follow a grid line"
      :touches_itself(point) => "the outline touches itself at {point}"
      :too_large => "the outline's width times its height is more than 1,000,000,000"
    }
  }
}

// Reads an outline that has one corner on each line, such as "120 80" or "120, 80".
pub fn parse(text: Str) -> Tract {
  var corners = List<Point>()
  for (number, line) in coordinates.numbered_lines(text) {
    some([x, y]) = coordinates.parse(line) else fail OutlineError.not_a_corner(number)
    corners.push(Point { x, y })
  }

  Tract.new(corners)
}

// The corners may run either way around, and the first may be repeated at the end.
pub fn Tract.new(corners: [Point]) -> Tract {
  var outline = copy corners
  if corners.first() is some(first) { outline.push(first) }
  proof dedup_keeps_ends(outline)
  outline.dedup()
  if outline.size < 5 { fail OutlineError.too_few_corners }

  for at in 1..outline.size {
    (from, to) = (outline[at - 1], outline[at])
    if from.x != to.x and from.y != to.y { fail OutlineError.slanted(from, to) }
  }

  // A flat outline has no squares, so it passes the limit on them however long it is. The walk
  // below would refuse it too, but only after up to 2,000,000,000 steps, with a mark for each.
  bounds = Bounds.around(outline)
  if bounds.width() == 0 or bounds.height() == 0 {
    fail OutlineError.touches_itself(first_retraced(outline))
  }

  if bounds.width() * bounds.height() > max_squares { fail OutlineError.too_large }
  var steps: ProofOnly<List<Point>> = proof_only([outline[0]])
  if first_revisit(outline, bounds, edit steps) is some(point) {
    fail OutlineError.touches_itself(point)
  }

  Tract { outline, bounds, area: shoelace(outline).abs() / 2, steps }
}

// An outline along one grid line has to turn back, and then goes over its last unit again.
fn first_retraced(outline: [Point]) -> Point {
  for at in 1..outline.size - 1 {
    corner = outline[at]
    back = corner.step_toward(outline[at - 1])
    if back == corner.step_toward(outline[at + 1]) { return corner.plus(back) }
  }

  panic("a flat outline turns back before it closes")
}

// Walks the outline a unit at a time, and returns the first point that it reaches twice.
fn first_revisit(outline: [Point], bounds: Bounds, edit steps: ProofOnly<List<Point>>) -> Point? {
  proved require outline.size > 0 and steps == [outline[0]] and follows_grid(outline)
  proved require every corner in outline { bounds.has_corner(corner) }

  // The limit on squares has to limit this walk too, which keeps a mark for each corner of one.
  proved require (bounds.width() + 1) * (bounds.height() + 1)
    <= 4 * bounds.width() * bounds.height()
  claim if result is none {
    is_simple_walk(steps, bounds)
      and steps.first() == outline.first()
      and steps.last() == outline.last()
      and has_same_sides(steps, outline)
  }

  row_size = bounds.width() + 1
  var is_visited = List.filled(row_size * (bounds.height() + 1), false), here = outline[0]
  for at, corner in outline {
    invariant here == outline[max(at - 1, 0)] and has_same_sides(steps, outline[..at])
    invariant is_simple_walk(steps, bounds)
      and steps.first() == outline.first()
      and steps.last() == here
    invariant every point in steps[1..] { is_visited.get(corner_index(bounds, point)) == true }

    spec from = here
    while here != corner {
      invariant is_between(from, here, corner) and has_same_sides(steps, outline[..at] + [here])
      invariant is_simple_walk(steps, bounds)
        and steps.first() == outline.first()
        and steps.last() == here

      here = here.plus(here.step_toward(corner))
      index = (here.y - bounds.south) * row_size + here.x - bounds.west
      if is_visited[index] { return here }
      is_visited[index] = true
      steps = proof_only(steps + [here])
    }
  }

  none
}

// Whether the land in a grid is just the squares inside the outline.
pub spec fn Tract.is_covered_by(self, squares: Grid) -> Bool {
  squares.is_whole() and squares.bounds == @bounds and every i, label in squares.labels {
    (label != outside) == is_inside(@outline, @bounds.west, x_at(@bounds, i), y_at(@bounds, i))
  }
}

// Whether the land in a grid is just the squares inside the outline that aren't road, and
// `road_area` is the count of those that are.
pub spec fn Tract.is_shared_by(self, squares: Grid, rectangles: [Bounds], road_area: Int) -> Bool {
  squares.is_whole()
    and squares.bounds == @bounds
    and (every i, label in squares.labels {
      (x, y) = (x_at(@bounds, i), y_at(@bounds, i))
      (label != outside)
        == (is_inside(@outline, @bounds.west, x, y) and not is_covered(rectangles, x, y))
    })
    and road_area == range_list(0, squares.labels.size).count(i => {
      (x, y) = (x_at(@bounds, i), y_at(@bounds, i))
      is_inside(@outline, @bounds.west, x, y) and is_covered(rectangles, x, y)
    })
}

// Labels the squares inside the outline with 1.
pub fn Tract.squares(self) -> Grid {
  claim @is_covered_by(result) and result.is_solid() and result.land_area() == @area

  // A square is inside if an odd number of sides lie due west of it. So mark the square to the east
  // of each north-south side, and then carry the marks along each row.
  var squares = Grid.blank(@bounds)
  for at in 1..@outline.size {
    invariant has_marks(squares, @outline[..at], 0)

    (from, to) = (@outline[at - 1], @outline[at])
    if from.x == @bounds.east { continue }
    for y in min(from.y, to.y)..max(from.y, to.y) {
      invariant every i, label in squares.labels {
        (column, row) = (x_at(@bounds, i), y_at(@bounds, i))
        label == Int(
          has_side(@outline[..at], column, row)
            != (column == from.x and min(from.y, to.y) <= row < y)
        )
      }

      index = squares.index_of(Point { x: from.x, y })
      proof grid.square_has_index(squares, from.x, y)
      squares.labels[index] ^= 1
    }
  }

  width = @bounds.width()
  for row in 0..@bounds.height() {
    invariant has_marks(squares, @outline, row * width)

    proof grid.square_has_index(squares, @bounds.west, @bounds.north - 1 - row)
    for index in row * width + 1..(row + 1) * width {
      invariant has_marks(squares, @outline, index)

      squares.labels[index] ^= squares.labels[index - 1]
    }
  }

  if squares.land_area() != @area { panic("the squares inside the outline don't match its area") }
  proof inside_is_solid(self, squares)
  squares
}
