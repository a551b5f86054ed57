// Splits a labelled grid into its connected regions, and numbers them in reading order.
import ./grid { Grid, Label, Number, keeps_together, outside, shares_side }

// `first` is the index of the region's first square in reading order.
pub data Region { first: Size, area: Size }

// Which square another was reached from, and in how many steps from its region's first.
spec data Link { from: Int, steps: Int }

// The squares of `list[k]` are labelled k + 1.
pub type Regions {
  pub readonly grid: Grid,
  pub readonly list: List<Region>,
  links: ProofOnly<List<Link>>,
}
  // Every square is outside, or belongs to a region on the list.
  claim every label in @grid.labels { label <= @list.size }

  // A region's area is its count of squares, and the areas add up to all of the land.
  claim every k, region in @list { region.area == @grid.labels.count(label => label == k + 1) }
  claim @list.sum(region => region.area) == @grid.labels.count(label => label != outside)

  // The regions are in the reading order of their first squares.
  claim every k, region in @list { is_first_square(@grid.labels, region.first, k + 1) }
  claim every k in 1..@list.size { @list[k - 1].first < @list[k].first }

  // Each region is connected, since the links lead from any of its squares back to its first.
  claim @links.size == @grid.labels.size and every link in @links { link.steps >= 0 }
  claim every i, label in @grid.labels {
    label == outside or i == @list[label - 1].first or links_back(@grid, @links, i)
  }

pub spec fn is_first_square(labels: [Label], first: Int, number: Int) -> Bool {
  0 <= first < labels.size
    and labels[first] == number
    and every i in 0..first { labels[i] != number }
}

// Whether a square is linked to one beside it, in the same region, that's fewer steps from the
// first.
spec fn links_back(squares: Grid, links: [Link], i: Int) -> Bool {
  if links.size != squares.labels.size or not 0 <= i < links.size { return false }
  from = links[i].from
  0 <= from < links.size
    and shares_side(squares.bounds, from, i)
    and squares.labels[from] == squares.labels[i]
    and links[from].steps < links[i].steps
}

pub spec fn Regions.have_no_holes(self) -> Bool {
  every k in 0..@list.size { grid.has_no_hole(@grid.bounds, @grid.squares_of(k + 1)) }
}

// What it means for a region to be connected: whatever is the same from each of its squares to the
// next is the same all over it.
pub proof fn is_same_all_over<T: Exact>(regions: Regions, values: [T], index: Int) {
  require keeps_together(values, regions.grid.bounds, regions.grid.labels)
  require 0 <= index < values.size and regions.grid.labels[index] != outside
  decreases regions.links[index].steps
  claim values[index] == values[regions.list[regions.grid.labels[index] - 1].first]

  if index != regions.list[regions.grid.labels[index] - 1].first {
    is_same_all_over(regions, values, regions.links[index].from)
  }
}

// Two squares are in the same region if a path of squares with the same label joins them, from side
// to side. Squares that only meet at a corner aren't joined.
pub fn Regions.of(source: Grid) -> Regions {
  claim grid.is_same_land(result.grid, source)
  claim keeps_together(result.grid.labels, source.bounds, source.labels)
  claim result.mixes_no_labels(source)

  var regions = Regions {
    grid: Grid { bounds: source.bounds, labels: List.filled(source.labels.size, outside) },
    list: [],
    links: proof_only(source.labels.map(_ => Link { from: 0, steps: 0 })),
  }

  for first, label in source.labels {
    invariant is_numbered_up_to(regions.grid, source, first)
    invariant every region in regions.list { region.first < first }
    invariant has_spread_except(regions.grid, source, []) and regions.mixes_no_labels(source)

    if label != outside and regions.grid.labels[first] == outside { regions.flood(source, first) }
  }

  regions
}

// Whether each square had the same label in `source` as its region's first.
pub spec fn Regions.mixes_no_labels(self, source: Grid) -> Bool {
  every i, number in @grid.labels {
    number == outside or source.labels.get(i) == source.labels.get(@list[number - 1].first)
  }
}

// Whether all of the land before `end` has a number, and nothing but land has one.
spec fn is_numbered_up_to(numbered: Grid, source: Grid, end: Int) -> Bool {
  numbered.bounds == source.bounds
    and numbered.labels.size == source.labels.size
    and every i in 0..source.labels.size {
      if source.labels[i] == outside {
        numbered.labels[i] == outside
      } else {
        i >= end or numbered.labels[i] != outside
      }
    }
}

// Whether each square's number has spread to all of the squares beside it that have its label,
// unless it's still waiting its turn.
spec fn has_spread_except(numbered: Grid, source: Grid, waiting: [Size]) -> Bool {
  numbered.labels.size == source.labels.size and every a in 0..source.labels.size {
    every b in 0..source.labels.size {
      if shares_side(source.bounds, a, b) and source.labels[a] == source.labels[b] {
        numbered.labels[a] == outside or numbered.labels[a] == numbered.labels[b] or waiting.has(a)
      }
    }
  }
}

// Adds the region that starts at `first`.
fn Regions.flood(edit self, source: Grid, first: Size) {
  proved require is_numbered_up_to(@grid, source, first) and first < source.labels.size
  proved require source.labels[first] != outside and @grid.labels[first] == outside
  proved require every region in @list { region.first < first }
  proved require has_spread_except(@grid, source, []) and @mixes_no_labels(source)
  claim @mixes_no_labels(source)
  claim is_numbered_up_to(@grid, source, first + 1) and has_spread_except(@grid, source, [])
  claim every region in @list { region.first <= first }

  @begin(first)
  var frontier = Deque<Size>.of([first])
  while frontier.pop_front() is some(from) {
    invariant is_numbered_up_to(@grid, source, first + 1)
    invariant every region in @list { region.first <= first }
    invariant every index in frontier.items() { @is_in_latest(index) }
    invariant every index in frontier.items() { source.labels[index] == source.labels[first] }
    invariant has_spread_except(@grid, source, frontier.items())
    invariant @mixes_no_labels(source) and @list.last()?.first == first

    sides = source.beside(from)
    for at, side in sides {
      invariant is_numbered_up_to(@grid, source, first + 1)
      invariant every region in @list { region.first <= first }
      invariant @is_in_latest(from) and every index in frontier.items() { @is_in_latest(index) }
      invariant every index in frontier.items() { source.labels[index] == source.labels[first] }
      invariant has_spread_except(@grid, source, [from] + frontier.items())
      invariant @mixes_no_labels(source) and @list.last()?.first == first
      invariant every k in 0..at {
        if sides[k] is some(next)
            and 0 <= next < source.labels.size
            and source.labels[next] == source.labels[first] {
          @is_in_latest(next)
        }
      }

      next = side else continue
      if @grid.labels[next] == outside and source.labels[next] == source.labels[first] {
        @spread(from, next)
        frontier.push_back(next)
      }
    }
  }
}

spec fn Regions.is_in_latest(self, index: Int) -> Bool {
  @list.size > 0 and 0 <= index < @grid.labels.size and @grid.labels[index] == @list.size
}

fn Regions.begin(edit self, first: Size) {
  proved require first < @grid.labels.size and @grid.labels[first] == outside
  proved require every region in @list { region.first < first }

  @list.push(Region { first, area: 1 })
  @grid.labels[first] = Number(@list.size)
}

// Adds a square to the latest region.
fn Regions.spread(edit self, from: Size, next: Size) {
  proved require @is_in_latest(from) and shares_side(@grid.bounds, from, next)
  proved require next < @grid.labels.size and @grid.labels[next] == outside
  proved require every region in @list { region.first < next }

  @grid.labels[next] = @grid.labels[from]
  @list[@list.size - 1].area += 1
  @links = proof_only(@links.with_item_at(next, Link { from, steps: @links[from].steps + 1 }))
}
