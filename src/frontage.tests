import ./pictures { grid_of, roads_of }

fn frontages(picture: Str) -> List<Size> {
  measure(Regions.of(grid_of(picture)), roads_of(picture))
}

test "each edge that has road beyond it counts once, and a corner counts for nothing" {
  expect frontages("112 ==3 444") == [2, 0, 1, 2]
  expect frontages("111 1=1 1=1") == [5]
  expect frontages("=== =1= ===") == [4]
  expect frontages("12 3.") == [0, 0, 0]
}

test "a road beyond the grid gives frontage only where it touches" {
  lots = Regions.of(grid_of("112 332"))
  roads = [
    Bounds { west: 1, south: 2, east: 90, north: 5 },
    Bounds { west: -4, south: -4, east: 0, north: 0 },
    Bounds { west: 4, south: 0, east: 5, north: 2 },
  ]
  expect measure(lots, Coverage(roads, lots.grid.bounds.widened(1))) == [1, 1, 0]
}
