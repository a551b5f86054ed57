// Why a walk along a parcel's edges encloses just that parcel's squares. Its winding number can
// only change across those edges. So it's 1 all over the parcel, which is connected, and any other
// squares where it isn't 0 would be a hole. The shoelace sum adds up the winding numbers, twice.
part of trace

spec fn is_at_or_north_of(point: Point, x: Int, y: Int) -> Bool { point.x == x and point.y >= y }

proof fn winding_only_changes_at_edges(path: [Point], lots: Grid, parcel: Label, x: Int, y: Int) {
  require path.size > 0 and follows_edges(path, lots, parcel)
  claim if (lots.label_of(x, y) == parcel) == (lots.label_of(x, y - 1) == parcel) {
    winding(path, x, y) == winding(path, x, y - 1)
  }

  claim if (lots.label_of(x, y) == parcel) == (lots.label_of(x - 1, y) == parcel) {
    winding(path, x, y) - winding(path, x - 1, y)
      == Int(is_at_or_north_of(path[0], x, y + 1))
        - Int(is_at_or_north_of(path[path.size - 1], x, y + 1))
  }

  if path.size > 1 {
    winding_only_changes_at_edges(path[..path.size - 1], lots, parcel, x, y)
  }
}

proof fn winding_beyond_the_grid(path: [Point], lots: Grid, parcel: Number, x: Int, y: Int) {
  require path.size > 0 and follows_edges(path, lots, parcel) and not lots.bounds.has_square(x, y)
  claim winding(path, x, y)
    == if y < lots.bounds.south { Int(x < path[path.size - 1].x) - Int(x < path[0].x) } else { 0 }

  if path.size > 1 {
    winding_beyond_the_grid(path[..path.size - 1], lots, parcel, x, y)
  }
}

spec fn is_closed_walk(path: [Point], lots: Grid, parcel: Number) -> Bool {
  lots.is_whole()
    and path.size > 0
    and path.first() == path.last()
    and follows_edges(path, lots, parcel)
}

// The winding number of each square, in reading order.
spec fn windings(path: [Point], lots: Grid) -> [Int] {
  range_list(0, lots.labels.size)
    .map(i => winding(path, x_at(lots.bounds, i), y_at(lots.bounds, i)))
}

proof fn neighbours_wind_alike(path: [Point], lots: Grid, parcel: Number, a: Int, b: Int) {
  require is_closed_walk(path, lots, parcel)
    and 0 <= a < lots.labels.size
    and 0 <= b < lots.labels.size
  claim if grid.shares_side(lots.bounds, a, b)
      and (lots.labels[a] == parcel) == (lots.labels[b] == parcel) {
    windings(path, lots)[a] == windings(path, lots)[b]
  }

  grid.shares_side_if_beside(lots, a, b)
  winding_only_changes_at_edges(path, lots, parcel, x_at(lots.bounds, a), y_at(lots.bounds, a))
  winding_only_changes_at_edges(path, lots, parcel, x_at(lots.bounds, b), y_at(lots.bounds, b))
}

proof fn edge_is_not_enclosed(path: [Point], lots: Grid, parcel: Number, i: Int) {
  require is_closed_walk(path, lots, parcel) and 0 <= i < lots.labels.size
  claim if grid.is_on_edge(lots.bounds, i) and lots.labels[i] != parcel {
    windings(path, lots)[i] == 0
  }

  (x, y) = (x_at(lots.bounds, i), y_at(lots.bounds, i))
  winding_only_changes_at_edges(path, lots, parcel, x, y)
  winding_only_changes_at_edges(path, lots, parcel, x + 1, y)
  winding_only_changes_at_edges(path, lots, parcel, x, y + 1)
  winding_beyond_the_grid(path, lots, parcel, lots.bounds.west - 1, y)
  winding_beyond_the_grid(path, lots, parcel, lots.bounds.east, y)
  winding_beyond_the_grid(path, lots, parcel, x, lots.bounds.south - 1)
  winding_beyond_the_grid(path, lots, parcel, x, lots.bounds.north)
}

proof fn winds_around_the_parcel(path: [Point], lots: Regions, parcel: Number, first: Point) {
  require is_first_of(lots, parcel, first) and is_closed_walk(path, lots.grid, parcel)
  require winding(path, first.x, first.y) == 1
  require grid.has_no_hole(lots.grid.bounds, lots.grid.squares_of(parcel))
  claim every i, label in lots.grid.labels { windings(path, lots.grid)[i] == Int(label == parcel) }

  (bounds, labels, counts) = (lots.grid.bounds, lots.grid.labels, windings(path, lots.grid))
  prove every a in 0..labels.size {
    every b in 0..labels.size {
      if grid.shares_side(bounds, a, b) and (labels[a] == parcel) == (labels[b] == parcel) {
        counts[a] == counts[b]
      }
    }
  } by {
    neighbours_wind_alike(path, lots.grid, parcel, a, b)
  }

  prove every i, label in labels {
    if label == parcel { counts[i] == 1 }
  } by {
    regions.is_same_all_over(lots, counts, i)
  }

  hole = range_list(0, labels.size).map(i => labels[i] != parcel and counts[i] != 0)
  prove every i in 0..labels.size { not hole[i] or not grid.is_on_edge(bounds, i) } by {
    edge_is_not_enclosed(path, lots.grid, parcel, i)
  }

  prove grid.is_shut_in(hole, bounds, lots.grid.squares_of(parcel))
}

// The winding numbers of the first `count` squares, added up.
spec fn wound(path: [Point], bounds: Bounds, count: Int) -> Int {
  if count <= 0 { return 0 }
  wound(path, bounds, count - 1) + winding(path, x_at(bounds, count - 1), y_at(bounds, count - 1))
}

// How many of the first `count` squares are in column x, and south of y.
spec fn squares_below(bounds: Bounds, x: Int, y: Int, count: Int) -> Int {
  max(y - 1 - y_at(bounds, count) + Int(x < x_at(bounds, count)), 0)
}

proof fn step_winds_the_squares_below(path: [Point], lots: Grid, parcel: Number, count: Int) {
  require path.size >= 2 and follows_edges(path, lots, parcel) and count >= 0
  claim wound(path, lots.bounds, count) - wound(path[..path.size - 1], lots.bounds, count)
    == (path[path.size - 1].x - path[path.size - 2].x) * squares_below(
      lots.bounds,
      min(path[path.size - 2].x, path[path.size - 1].x),
      path[path.size - 2].y,
      count,
    )

  if count > 0 { step_winds_the_squares_below(path, lots, parcel, count - 1) }
}

proof fn shoelace_adds_up_windings(path: [Point], lots: Grid, parcel: Number) {
  require lots.is_whole() and path.size > 0 and follows_edges(path, lots, parcel)
  claim 2 * wound(path, lots.bounds, lots.labels.size)
    == swept(path)
      + path[path.size - 1].x * (path[path.size - 1].y - 2 * lots.bounds.south)
      - path[0].x * (path[0].y - 2 * lots.bounds.south)

  if path.size > 1 {
    shoelace_adds_up_windings(path[..path.size - 1], lots, parcel)
    step_winds_the_squares_below(path, lots, parcel, lots.labels.size)
    prove x_at(lots.bounds, lots.labels.size) == lots.bounds.west
      and y_at(lots.bounds, lots.labels.size) == lots.bounds.south - 1
  }
}

pub proof fn walk_encloses_its_parcel(path: [Point], lots: Regions, parcel: Number, first: Point) {
  require is_first_of(lots, parcel, first) and is_walk_around(path, lots.grid, first)
  require grid.has_no_hole(lots.grid.bounds, lots.grid.squares_of(parcel))
  claim encloses(path, lots.grid, parcel)
  claim every corner in path { is_on_rim(corner, lots.grid, parcel) }
  claim swept(path) == 2 * lots.list[parcel - 1].area

  first_is_in_top_row(lots, parcel, first)
  winds_around_the_parcel(path, lots, parcel, first)
  (bounds, labels) = (lots.grid.bounds, lots.grid.labels)
  prove every x: Int {
    every y: Int {
      winding(path, x, y) == Int(lots.grid.label_of(x, y) == parcel)
    }
  } by {
    if bounds.has_square(x, y) {
      grid.square_has_index(lots.grid, x, y)
      prove windings(path, lots.grid)[index_at(bounds, x, y)] == winding(path, x, y)
    } else {
      winding_beyond_the_grid(path, lots.grid, parcel, x, y)
    }
  }

  shoelace_adds_up_windings(path, lots.grid, parcel)
  prove every i, label in labels {
    winding(path, x_at(bounds, i), y_at(bounds, i)) == Int(label == parcel)
  } by {
    prove windings(path, lots.grid)[i] == Int(label == parcel)
  }

  prove every count in 0..=labels.size {
    wound(path, bounds, count) == labels[..count].count(label => label == parcel)
  }
}
