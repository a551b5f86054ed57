import ./pictures { grid_of }

test "the road is cut into rectangles, each of which knows its stretch" {
  found = strips_of(Regions.of(grid_of("1..1 1..1 111. 1... .... 1...")))
  expect found.map(
    it => (it.stretch, it.bounds.west, it.bounds.south, it.bounds.east, it.bounds.north)
  ) == [(1, 0, 4, 1, 6), (2, 3, 4, 4, 6), (1, 0, 3, 3, 4), (1, 0, 2, 1, 3), (3, 0, 0, 1, 1)]
}
