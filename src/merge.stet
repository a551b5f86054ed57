// Merges the pieces that are too small to be parcels into their neighbours.
import graph
import ./grid { Grid, Label, Number, outside }
import ./regions { Regions }

// One or more pieces that have been merged, known by the label of the piece that took in the rest.
// `borders` has the length of boundary that's shared with each neighbour, and with the outside.
type Lot { area: Size, borders: Map<Label, Int> = Map() }

type Merge { from: Number, into: Number }

// `by_label` is indexed by a piece's label. The outside has no area, and nor has a lot that's gone.
type Lots { by_label: List<Lot>, merges: List<Merge> = [] }

// Returns a grid in which the pieces that were merged share a label.
pub fn merged(pieces: Regions, min_area: Int) -> Grid {
  require min_area <= pieces.list.sum(piece => piece.area)
  claim grid.is_same_land(result, pieces.grid)

  var lots = Lots.of(pieces)
  lots.merge_slivers(min_area)
  lots.merge_enclaves()
  owners = lots.owners()
  labels = pieces.grid.labels.map(label => if label == outside {
    outside
  } else {
    Label(owners[label - 1])
  })

  Grid { bounds: pieces.grid.bounds, labels }
}

fn Lots.of(pieces: Regions) -> Lots {
  var by_label = [Lot { area: 0 }] + pieces.list.map(piece => Lot { area: piece.area })
  labels = pieces.grid.labels
  for index, label in labels {
    if label == outside { continue }
    for side in pieces.grid.beside(index) {
      neighbour = if side is some(next) { labels[next] } else { outside }
      if neighbour == label { continue }
      by_label[label].borders.increment(neighbour)
      if neighbour == outside { by_label[outside].borders.increment(label) }
    }
  }

  Lots { by_label }
}

// Merges the smallest sliver until there are none. A tie goes to the lower label.
fn Lots.merge_slivers(edit self, min_area: Int) {
  var slivers = Heap<(Size, Number)>()
  for label in 1..@by_label.size {
    area = @by_label[label].area
    if area < min_area { slivers.push((area, Number(label)), (a, b) => a < b) }
  }

  while slivers.pop((a, b) => a < b) is some((area, sliver)) {
    // It has grown since this entry was made. If it's still a sliver, it has a later entry.
    if @by_label[sliver].area != area { continue }

    neighbour = @closest_neighbour(sliver)
    @merge(sliver, neighbour)
    grown = @by_label[neighbour].area
    if grown < min_area { slivers.push((grown, neighbour), (a, b) => a < b) }
  }
}

// The neighbour with the longest shared boundary, which keeps parcels compact. A tie goes to the
// smaller, or else one lot could snowball through a field of single squares.
fn Lots.closest_neighbour(self, sliver: Number) -> Number {
  borders = @by_label[sliver].borders
  neighbours = borders.keys().filter_map(label => Number.of(label))
  neighbours.min_by(label => (-borders[label], @by_label[label].area, label))
    else panic("a tract is connected, so a lot that isn't all of it has a neighbour")
}

// A lot with a hole in it can't be one polygon, so it takes in whatever it surrounds. It surrounds
// another if every route there from the outside crosses it, which is to say that it dominates it.
fn Lots.merge_enclaves(edit self) {
  neighbours = graph.Graph.of_u32_lists(@by_label.map(lot => lot.borders.keys()))
  dominators = neighbours.dominators(outside)

  // The innermost go first, since a lot can't take in another once it's gone.
  for label in dominators.tree.postorder([outside]) {
    if dominators.immediate_dominator(label) is some(ring) and ring != outside {
      @merge(Number(label), Number(ring))
    }
  }
}

fn Lots.merge(edit self, from: Number, into: Number) {
  gone = replace(edit @by_label[from], Lot { area: 0 })
  @by_label[into].area += gone.area
  for neighbour, length in gone.borders {
    _ = @by_label[neighbour].borders.swap_remove(from)
    if neighbour == into { continue }
    @by_label[neighbour].borders.get_or_insert(into, 0) += length
    @by_label[into].borders.get_or_insert(neighbour, 0) += length
  }

  @merges.push(Merge { from, into })
}

// The lot that each piece ended up in, starting with piece 1.
fn Lots.owners(self) -> List<Number> {
  var owners = List.filled_by(@by_label.size - 1, k => Number(k + 1))
  for merge in reverse @merges { owners[merge.from - 1] = owners[merge.into - 1] }
  owners
}
