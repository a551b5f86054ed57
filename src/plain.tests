// The rules of a survey, worked out from lists of squares in slow and obvious ways. This is what
// the program is checked against, so it mustn't call any of the program's own rules.
import ./blocks { LayoutError }
import ./cut { Cut }
import ./geometry { Point }
import ./minimum { Minimum, Shortfall }
import ./survey { Plan }

// Counts the north-south lines that lie due west of the square's centre.
pub fn holds(boundary: [Point], square: Point) -> Bool {
  var crossings = 0
  for at in 1..boundary.size {
    (a, b) = (boundary[at - 1], boundary[at])
    if a.x <= square.x and (a.y <= square.y) != (b.y <= square.y) { crossings += 1 }
  }

  crossings % 2 == 1
}

fn beside(square: Point) -> List<Point> {
  [(1, 0), (-1, 0), (0, 1), (0, -1)].map(((x, y)) => Point { x: square.x + x, y: square.y + y })
}

// The groups of squares that are connected side to side, in the order of their first squares.
pub fn groups_of(squares: [Point]) -> List<List<Point>> {
  var groups = List<List<Point>>(), left = Set.of(squares)
  for first in squares {
    if not left.swap_remove(first) { continue }
    var group: List<Point> = [first], done = 0
    while done < group.size {
      for next in beside(group[done]) {
        if left.swap_remove(next) { group.push(next) }
      }

      done += 1
    }

    groups.push(group)
  }

  groups
}

pub fn is_road(square: Point, plan: Plan) -> Bool {
  plan.road_plan is some(given)
    and given.rectangles.any(
      road => road.west <= square.x < road.east and road.south <= square.y < road.north
    )
}

pub fn edges_on_road(squares: [Point], plan: Plan) -> Int {
  squares.flat_map(beside).count(square => is_road(square, plan))
}

pub fn min_frontage(plan: Plan) -> Int { plan.road_plan?.min_frontage else 0 }

pub fn plain_refusal(squares: [Point], plan: Plan) -> LayoutError? {
  for stretch in groups_of(squares.filter(square => is_road(square, plan))) {
    if stretch.flat_map(beside).all(square => squares.has(square)) {
      return :cut_off(Point { x: stretch[0].x, y: stretch[0].y + 1 })
    }
  }

  land = squares.filter(square => not is_road(square, plan))
  if land.is_empty() { return :no_land }
  for block in groups_of(land) {
    edges = edges_on_road(block, plan)
    if block.size < plan.min_area or edges < min_frontage(plan) {
      corner = Point { x: block[0].x, y: block[0].y + 1 }
      minimum = Minimum { area: plan.min_area, frontage: min_frontage(plan) }
      return :short_block(corner, Shortfall { area: block.size, frontage: edges, minimum })
    }
  }

  none
}

pub fn across(cut: Cut, point: Point) -> Int {
  if cut.axis == :x { point.x } else { point.y }
}

// The squares of each parcel after the cut, unless that would break a rule.
pub fn plain_cut(cut: Cut, before: [List<Point>], plan: Plan) -> List<List<Point>>? {
  whole = try before.get(cut.parcel - 1)
  var after = before.filter(squares => squares != whole)
  for is_low in [true, false] {
    half = whole.filter(square => (across(cut, square) < cut.at) == is_low)
    if half.size < plan.min_area or groups_of(half).size != 1 { return none }
    if edges_on_road(half, plan) < min_frontage(plan) { return none }
    after.push(half)
  }

  after.sorted_by(squares => (-squares[0].y, squares[0].x))
}
