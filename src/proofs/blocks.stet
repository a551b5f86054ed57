// Why the land that the roads leave has no hole. A hole couldn't have a square outside the tract in
// it, since the tract has none. So it would be whole stretches of road, but each has a way out.
part of blocks

// Whether a square has an edge on the outline.
spec fn borders_outside(tract: Grid, i: Int) -> Bool {
  is_on_edge(tract.bounds, i) or any j in 0..tract.labels.size {
    shares_side(tract.bounds, i, j) and tract.labels[j] == outside
  }
}

spec fn have_ways_out(reaches_outline: [Bool], stretches: [Label], tract: Grid) -> Bool {
  every k, reaches in reaches_outline {
    not reaches
      or any i in 0..stretches.size { stretches[i] == k + 1 and borders_outside(tract, i) }
  }
}

// Whether any part of the road that's apart from the rest has an edge on the outline.
spec fn all_reach_outline(tract: Grid, rectangles: [Bounds]) -> Bool {
  every marks: List<Bool> {
    if is_island(marks, tract.bounds, road_marks(tract, rectangles)) and marks.has(true) {
      any i in 0..marks.size { marks[i] and borders_outside(tract, i) }
    }
  }
}

proof fn island_holds_region(all: Regions, marks: [Bool], i: Int) {
  require is_island(marks, all.grid.bounds, all.grid.land()) and 0 <= i < marks.size and marks[i]
  claim all.grid.labels[i] != outside
  claim every j, label in all.grid.labels { label != all.grid.labels[i] or marks[j] }

  regions.is_same_all_over(all, marks, i)
}

proof fn stretches_reach_outline(
  road: Regions,
  reaches_outline: [Bool],
  tract: Grid,
  rectangles: [Bounds],
) {
  require road.grid.bounds == tract.bounds and road.grid.land() == road_marks(tract, rectangles)
  require reaches_outline.size == road.list.size and not reaches_outline.has(false)
  require have_ways_out(reaches_outline, road.grid.labels, tract)
  claim all_reach_outline(tract, rectangles)

  prove every marks: List<Bool> {
    if is_island(marks, tract.bounds, road_marks(tract, rectangles)) and marks.has(true) {
      any i in 0..marks.size { marks[i] and borders_outside(tract, i) }
    }
  } by {
    first = marks.find_where(mark => mark) else 0
    island_holds_region(road, marks, first)
    prove reaches_outline[road.grid.labels[first] - 1]
  }
}

proof fn nothing_is_shut_in(tract: Grid, land: Grid, rectangles: [Bounds], marks: List<Bool>) {
  require has_no_hole(tract.bounds, tract.land()) and is_part(land, tract, rectangles, false)
  require all_reach_outline(tract, rectangles) and grid.is_shut_in(marks, land.bounds, land.land())
  claim not marks.has(true)

  // Nothing outside the tract is marked, since the tract has no hole.
  beyond = range_list(0, marks.size).map(i => marks[i] and tract.labels[i] == outside)
  prove grid.is_shut_in(beyond, tract.bounds, tract.land())
  prove every i, label in tract.labels { label != outside or not marks[i] }

  // So the marks are whole stretches of road, and none of them has an edge on the outline.
  prove is_island(marks, tract.bounds, road_marks(tract, rectangles))
  prove every i in 0..marks.size { not marks[i] or not borders_outside(tract, i) }
}

proof fn roads_leave_no_hole(tract: Grid, land: Grid, rectangles: [Bounds]) {
  require has_no_hole(tract.bounds, tract.land()) and is_part(land, tract, rectangles, false)
  require all_reach_outline(tract, rectangles)
  claim has_no_hole(land.bounds, land.land())

  prove every marks: List<Bool> {
    if grid.is_shut_in(marks, land.bounds, land.land()) { not marks.has(true) }
  } by {
    nothing_is_shut_in(tract, land, rectangles, marks)
  }
}

proof fn counts_add_up(tract: [Label], land: [Label], road: [Bool]) {
  require land.size == tract.size and road.size == tract.size
  require every i, label in tract {
    Int(label != outside) == Int(land[i] != outside) + Int(road[i])
  }

  claim land.count(label => label != outside) + road.count(mark => mark)
    == tract.count(label => label != outside)

  last = tract.size - 1
  if last >= 0 { counts_add_up(tract[..last], land[..last], road[..last]) }
}

proof fn each_island_holds_a_block(
  all: Regions,
  land: Grid,
  rectangles: [Bounds],
  minimum: Minimum,
) {
  require grid.is_same_land(all.grid, land)
  require every k, block in all.list {
    block.area >= minimum.area
      and frontage_of(all.grid.squares_of(k + 1), land.bounds, rectangles) >= minimum.frontage
  }

  claim can_meet(land, rectangles, minimum)

  prove every marks: List<Bool> {
    if is_island(marks, land.bounds, land.land()) and marks.has(true) {
      marks.count(mark => mark) >= minimum.area
        and frontage_of(marks, land.bounds, rectangles) >= minimum.frontage
    }
  } by {
    first = marks.find_where(mark => mark) else 0
    island_holds_region(all, marks, first)
    k = all.grid.labels[first] - 1
    frontage.grows_with_squares(all.grid.squares_of(k + 1), marks, land.bounds, rectangles)
  }
}
