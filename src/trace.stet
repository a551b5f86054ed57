// Follows the edges of a parcel's squares.
import ./geometry { Point, east }
import ./grid { Grid, Label }

// A stretch of boundary that has one neighbour all along it, in steps of one unit.
pub data Run { neighbour: Label, path: List<Point> }

// Walks clockwise around the parcel whose first square in reading order is `first`. Each run starts
// where the one before it ends, and is as long as it can be, so the neighbour has the same run.
pub fn boundary(lots: Grid, first: Point) -> List<Run> {
  parcel = lots.label_at(first)
  start = Point { x: first.x, y: first.y + 1 }
  var runs = List<Run>(), here = start, heading = east
  loop {
    neighbour = lots.label_at(square_between(here, heading, heading.turned_left()))
    if runs.last()?.neighbour != neighbour { runs.push(Run { neighbour, path: [here] }) }
    here = here.plus(heading)
    runs[runs.size - 1].path.push(here)
    if here == start { break }

    if lots.label_at(square_between(here, heading, heading.turned_left())) == parcel {
      heading = heading.turned_left()
    } else if lots.label_at(square_between(here, heading, heading.turned_right())) != parcel {
      heading = heading.turned_right()
    }
  }

  // The walk may have begun in the middle of a run.
  if runs.size > 1 and runs[0].neighbour == runs[runs.size - 1].neighbour {
    last = runs.remove(runs.size - 1)
    runs[0].path = last.path + runs[0].path[1..]
  }

  runs
}

// The square that has a corner at `corner`, and sides along two unit steps from there.
fn square_between(corner: Point, a: Point, b: Point) -> Point {
  Point { x: corner.x + min(a.x, b.x), y: corner.y + min(a.y, b.y) }
}

// The ends of a path, and the points where it turns.
pub fn corners(path: [Point]) -> List<Point> {
  var kept = List<Point>()
  for at, point in path {
    is_end = at == 0 or at == path.size - 1
    if is_end or point.minus(path[at - 1]).cross(path[at + 1].minus(point)) != 0 {
      kept.push(point)
    }
  }

  kept
}
