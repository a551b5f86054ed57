// Follows the edges of a parcel's squares.
part proofs/trace, proofs/winding

import ./course { Neighbour }
import ./coverage { Coverage }
import ./geometry {
  Bounds, Point, east, follows_grid, moves_no_land, moves_no_square, swept, turns_on, winding,
}
import ./grid { Grid, Label, Number, index_at, outside, x_at, y_at }
import ./regions { Regions }

// A stretch of boundary that has one neighbour all along it, in steps of one unit.
pub data Run { neighbour: Neighbour, path: List<Point> }

// Walks clockwise around the parcel whose first square in reading order is `first`. Each run starts
// where the one before it ends, and is as long as it can be, so the neighbour has the same run.
pub fn boundary(lots: Grid, roads: Coverage, first: Point) -> List<Run> {
  proved require is_in_top_row(lots, first)
  claim is_chain(result) and is_walk_around(joined(result), lots, first)

  var runs = runs_along(lots, roads, walk_around(lots, first))

  // The walk may have begun in the middle of a run.
  if runs.size > 1 and runs[0].neighbour == runs[runs.size - 1].neighbour {
    spec before = runs
    last = runs.remove(runs.size - 1)
    runs[0].path = last.path + runs[0].path[1..]
    proof rotation_keeps_the_walk(before, runs, lots, first)
  }

  runs
}

// Goes a unit at a time from the north-west corner of `first`, with the parcel on the right.
fn walk_around(lots: Grid, first: Point) -> List<Point> {
  proved require is_in_top_row(lots, first)
  claim is_walk_around(result, lots, first)

  parcel = lots.label_at(first)
  start = Point { x: first.x, y: first.y + 1 }
  var walk: List<Point> = [start], here = start, heading = east
  loop {
    invariant is_on_edge_of(lots, parcel, here.x, here.y, here.x + heading.x, here.y + heading.y)
    invariant follows_edges(walk, lots, parcel) and walk.first() == start and walk.last() == here
    invariant if walk.size == 1 { heading == east } else { here != start }
    invariant winding(walk, first.x, first.y) == Int(walk.size > 1)

    here = here.plus(heading)
    walk.push(here)
    if here == start { return walk }

    if lots.label_at(square_between(here, heading, heading.turned_left())) == parcel {
      heading = heading.turned_left()
    } else if lots.label_at(square_between(here, heading, heading.turned_right())) != parcel {
      heading = heading.turned_right()
    }
  }
}

// Cuts a walk wherever the neighbour on its left changes.
fn runs_along(lots: Grid, roads: Coverage, walk: [Point]) -> List<Run> {
  require walk.size >= 2
  claim is_chain(result) and joined(result) == walk

  var runs = List<Run>(), start = 0
  for at in 1..walk.size {
    invariant 0 <= start < at
    invariant if runs.is_empty() {
      start == 0
    } else {
      is_chain(runs)
        and joined(runs) == walk[..=start]
        and runs[runs.size - 1].path.last() == walk[start]
    }

    neighbour = left_of(lots, roads, walk[at - 1], walk[at])
    if at + 1 == walk.size or left_of(lots, roads, walk[at], walk[at + 1]) != neighbour {
      runs.push(Run { neighbour, path: walk[start..=at] })
      start = at
    }
  }

  runs
}

fn left_of(lots: Grid, roads: Coverage, from: Point, to: Point) -> Neighbour {
  heading = to.minus(from)
  square = square_between(from, heading, heading.turned_left())
  if Number.of(lots.label_at(square)) is some(number) { return :parcel(number) }
  if roads.has(square) { :road } else { :outside }
}

// The square that has a corner at `corner`, and sides along two unit steps from there.
pub fn square_between(corner: Point, a: Point, b: Point) -> Point {
  Point { x: corner.x + min(a.x, b.x), y: corner.y + min(a.y, b.y) }
}

// The ends of a path, and the points where it turns.
pub fn corners(path: [Point]) -> List<Point> {
  require path.size >= 2
  claim moves_no_land(result, path) and turns_on(result, path)
  claim if follows_grid(path) { moves_no_square(result, path) }

  var kept: List<Point> = [path[0]]
  for at in 1..path.size - 1 {
    invariant kept.size > 0
      and moves_no_land(kept + [path[at]], path[..=at])
      and turns_on(kept, path)
    invariant if follows_grid(path) { moves_no_square(kept + [path[at]], path[..=at]) }

    point = path[at]
    if point.minus(kept[kept.size - 1]).cross(path[at + 1].minus(point)) != 0 { kept.push(point) }
  }

  kept + [path[path.size - 1]]
}

// The path that some runs make, one after another.
pub spec fn joined(runs: [Run]) -> [Point] {
  last = runs.last() else return []
  if runs.size == 1 {
    last.path
  } else {
    joined(runs[..runs.size - 1]) + last.path[min(1, last.path.size)..]
  }
}

// Whether each run starts where the one before it ends.
pub spec fn is_chain(runs: [Run]) -> Bool {
  runs.size > 0
    and (every run in runs { run.path.size >= 2 })
    and every k in 1..runs.size { runs[k].path.first() == runs[k - 1].path.last() }
}

// Whether a square is land, and no square with its label is further north.
pub spec fn is_in_top_row(lots: Grid, first: Point) -> Bool {
  parcel = lots.label_of(first.x, first.y)
  parcel != outside and every x in lots.bounds.west..lots.bounds.east {
    every y in first.y + 1..lots.bounds.north { lots.label_of(x, y) != parcel }
  }
}

// Whether a path closes, keeps to the edges of a square's parcel, and goes once around that square.
pub spec fn is_walk_around(path: [Point], lots: Grid, first: Point) -> Bool {
  path.size > 0
    and path.first() == path.last()
    and follows_edges(path, lots, lots.label_of(first.x, first.y))
    and winding(path, first.x, first.y) == 1
}

pub spec fn follows_edges(path: [Point], lots: Grid, parcel: Label) -> Bool {
  every k in 1..path.size {
    is_on_edge_of(lots, parcel, path[k - 1].x, path[k - 1].y, path[k].x, path[k].y)
  }
}

// Whether a step is one unit long, and has one of the parcel's squares on its right, and none on
// its left.
pub spec fn is_on_edge_of(lots: Grid, parcel: Label, x: Int, y: Int, to_x: Int, to_y: Int) -> Bool {
  (north_west, north_east) = (lots.label_of(x - 1, y) == parcel, lots.label_of(x, y) == parcel)
  (south_west, south_east) =
    (lots.label_of(x - 1, y - 1) == parcel, lots.label_of(x, y - 1) == parcel)
  (to_x == x + 1 and to_y == y and south_east and not north_east)
    or (to_x == x and to_y == y - 1 and south_west and not south_east)
    or (to_x == x - 1 and to_y == y and north_west and not south_west)
    or (to_x == x and to_y == y + 1 and north_east and not north_west)
}

// Whether a path closes, and goes once around each square of a parcel, and around no other.
pub spec fn encloses(path: [Point], lots: Grid, parcel: Label) -> Bool {
  path.size > 0 and path.first() == path.last() and follows_grid(path) and every x: Int {
    every y: Int { winding(path, x, y) == Int(lots.label_of(x, y) == parcel) }
  }
}

// Whether some of the four squares that meet at a corner are the parcel's, but not all.
pub spec fn is_on_rim(corner: Point, lots: Grid, parcel: Label) -> Bool {
  (x, y) = (corner.x, corner.y)
  own = Int(lots.label_of(x, y) == parcel)
    + Int(lots.label_of(x - 1, y) == parcel)
    + Int(lots.label_of(x, y - 1) == parcel)
    + Int(lots.label_of(x - 1, y - 1) == parcel)
  0 < own < 4
}
