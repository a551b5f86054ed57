// Splits a labelled grid into its connected regions, and numbers them in reading order.
import ./grid { Grid, Label, Number, outside }

// `first` is the index of the region's first square in reading order.
pub data Region { first: Size, area: Size }

// The squares of `list[k]` are labelled k + 1.
pub type Regions { pub readonly grid: Grid, pub readonly list: List<Region> }
  // Every square is outside, or belongs to a region on the list.
  claim every label in @grid.labels { label <= @list.size }

  // A region's area is its count of squares, and the areas add up to all of the land.
  claim every k, region in @list { region.area == @grid.labels.count(label => label == k + 1) }
  claim @list.sum(region => region.area) == @grid.labels.count(label => label != outside)

  // The regions are in the reading order of their first squares.
  claim every k, region in @list { is_first_square(@grid.labels, region.first, k + 1) }
  claim every k in 1..@list.size { @list[k - 1].first < @list[k].first }

pub spec fn is_first_square(labels: [Label], first: Int, number: Int) -> Bool {
  0 <= first < labels.size
    and labels[first] == number
    and every i in 0..first { labels[i] != number }
}

// Two squares are in the same region if a path of squares with the same label joins them, from side
// to side. Squares that only meet at a corner aren't joined.
pub fn Regions.of(source: Grid) -> Regions {
  claim grid.is_same_land(result.grid, source)

  var labels = List.filled(source.labels.size, outside), list = List<Region>()
  for first, label in source.labels {
    invariant labels.size == source.labels.size
    invariant every i in 0..labels.size { labels[i] <= list.size }
    invariant every i in 0..labels.size {
      if source.labels[i] == outside { labels[i] == outside }
    }

    invariant every i in 0..first {
      if source.labels[i] != outside { labels[i] != outside }
    }

    invariant every k, region in list { region.area == labels.count(each => each == k + 1) }
    invariant list.sum(region => region.area) == labels.count(each => each != outside)
    invariant every k, region in list {
      region.first < first and is_first_square(labels, region.first, k + 1)
    }

    invariant every k in 1..list.size { list[k - 1].first < list[k].first }

    if label == outside or labels[first] != outside { continue }
    area = flood(source, edit labels, first, Number(list.size + 1))
    list.push(Region { first, area })
  }

  Regions { grid: Grid { bounds: source.bounds, labels }, list }
}

// Gives `number` to the region that starts at `first`, and returns its area.
fn flood(source: Grid, edit labels: List<Label>, first: Size, number: Number) -> Size {
  proved require first < labels.size
    and labels.size == source.labels.size
    and labels[first] == outside
  proved require every label in labels { label != number }
  claim labels.size == source.labels.size and labels[first] == number
  claim has_only_spread(source.labels, old labels, labels, first, number)
  claim labels.count(label => label == number) == result
  claim labels.count(label => label != outside)
    == (old labels).count(label => label != outside) + result
  claim every k in 0..number - 1 {
    labels.count(label => label == k + 1) == (old labels).count(label => label == k + 1)
  }

  var frontier = Deque<Size>(), area = 1
  labels[first] = number
  frontier.push_back(first)
  while frontier.pop_front() is some(index) {
    invariant labels.size == source.labels.size and labels[first] == number
    invariant has_only_spread(source.labels, old labels, labels, first, number)
    invariant labels.count(label => label == number) == area
    invariant labels.count(label => label != outside)
      == (old labels).count(label => label != outside) + area
    invariant every k in 0..number - 1 {
      labels.count(label => label == k + 1) == (old labels).count(label => label == k + 1)
    }

    for side in source.beside(index) {
      next = side else continue
      if labels[next] == outside and source.labels[next] == source.labels[first] {
        labels[next] = number
        area += 1
        frontier.push_back(next)
      }
    }
  }

  area
}

// Whether the only change is that `number` has spread to unlabelled squares that are like `first`.
spec fn has_only_spread(
  source: [Label],
  before: [Label],
  after: [Label],
  first: Int,
  number: Int,
) -> Bool {
  before.size == source.size
    and after.size == source.size
    and 0 <= first < source.size
    and every i in 0..source.size {
      after[i] == before[i]
        or (before[i] == outside and after[i] == number and source[i] == source[first])
    }
}
