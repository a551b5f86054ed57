// Splits a labelled grid into its connected regions, and numbers them in reading order.
import ./grid { Grid, Label, Number, outside }

// `first` is the index of the region's first square in reading order.
pub data Region { first: Size, area: Size }

// The squares of `list[k]` are labelled k + 1.
pub type Regions { pub readonly grid: Grid, pub readonly list: List<Region> }

// Two squares are in the same region if a path of squares with the same label joins them, from side
// to side. Squares that only meet at a corner aren't joined.
pub fn Regions.of(source: Grid) -> Regions {
  var labels = List.filled(source.labels.size, outside), list = List<Region>()
  for first, label in source.labels {
    if label == outside or labels[first] != outside { continue }
    area = flood(source, edit labels, first, Number(list.size + 1))
    list.push(Region { first, area })
  }

  Regions { grid: Grid { bounds: source.bounds, labels }, list }
}

// Gives `number` to the region that starts at `first`, and returns its area.
fn flood(source: Grid, edit labels: List<Label>, first: Size, number: Number) -> Size {
  var frontier = Deque<Size>(), area = 1
  labels[first] = number
  frontier.push_back(first)
  while frontier.pop_front() is some(index) {
    for side in source.beside(index) {
      next = side else continue
      if labels[next] == outside and source.labels[next] == source.labels[first] {
        labels[next] = number
        area += 1
        frontier.push_back(next)
      }
    }
  }

  area
}
