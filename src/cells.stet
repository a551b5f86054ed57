// Assigns each square of the tract to the cell of cellular noise that its centre falls in.
import extra/perlin
import ./grid { Grid, Label, Number, outside }

// The number of cells in 10,000 square units. At most, there's one for each square.
pub type Density = F64 where 0.0 < it <= 10_000.0, "has to be above 0, and at most 10,000"

// Gives two squares the same label if they're in the same cell. The noise is fixed to the ground,
// so a cell doesn't move when the outline changes.
pub fn label(land: Grid, density: Density, seed: u64) -> Grid {
  claim grid.is_same_land(result, land)

  noise = perlin.CellularNoise { grid_spacing: 100.0 / density.sqrt(), seed }
  var label_of_id = Map<u64, Number>(), labels = List<Label>()
  labels.reserve(land.labels.size)
  for index, old_label in land.labels {
    if old_label == outside {
      labels.push(outside)
      continue
    }

    square = land.square_at(index)
    id = noise.sample(F64(square.x) + 0.5, F64(square.y) + 0.5).id
    unused = Number(label_of_id.size + 1)
    labels.push(label_of_id.get_or_insert(id, unused))
  }

  Grid { bounds: land.bounds, labels }
}
