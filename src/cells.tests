import ./geometry { Bounds }

fn field(bounds: Bounds) -> Grid {
  Grid { bounds, labels: List.filled(bounds.width() * bounds.height(), 1) }
}

test "two squares share a label exactly when their centres have the same cell id" (seed: u64) {
  cells = label(field(Bounds { west: -3, south: 20, east: 6, north: 27 }), 625.0, seed)
  noise = perlin.CellularNoise { grid_spacing: 4.0, seed }
  ids = List.filled_by(63, i => noise.sample(F64(i % 9) - 2.5, 26.5 - F64(i / 9)).id)
  for a in 0..63 {
    for b in 0..a {
      expect (cells.labels[a] == cells.labels[b]) == (ids[a] == ids[b])
    }
  }
}

test "the density is the number of cells in 10,000 squares" {
  cells = label(field(Bounds { west: 0, south: 0, east: 200, north: 200 }), 400.0, 1)

  // The cells that reach in from beyond the edge add a few.
  expect 1600 <= Set.of(cells.labels).size <= 1760
}

test "the lowest density makes one cell" {
  cells = label(field(Bounds { west: 5, south: 5, east: 8, north: 8 }), 5.0e-324, 1)
  expect cells.labels.all(cell => cell == 1)
}
