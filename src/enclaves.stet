// Finds the lots that another surrounds. One lot surrounds another if every route from there to the
// outside crosses it.
import ./grid { Label, outside }

// A depth-first search from the outside. `order` has the lots as they were reached. By label,
// `places` has where each is in that order, and `parents` has the lot that it was reached from.
type Search { order: List<Label>, places: List<Size?>, parents: List<Label> }

// For each lot, the outermost one that surrounds it, or else itself. `neighbours` is indexed by
// label, and includes the outside.
pub fn rings(neighbours: [List<Label>]) -> List<Label> {
  claim result.size == neighbours.size
  claim every lot, ring in result { (ring == outside) == (lot == outside) }

  search = Search.new(neighbours)
  earliest = search.earliest_reach(neighbours)
  var found = List.filled_by(neighbours.size, lot => Label(lot))
  for lot in search.order {
    parent = search.parents[lot]
    if lot == outside or parent == outside { continue }
    if found[parent] != parent or earliest[lot] >= search.place(parent) {
      found[lot] = found[parent]
    }
  }

  found
}

fn Search.new(neighbours: [List<Label>]) -> Search {
  var search = Search {
    order: [],
    places: List.filled(neighbours.size, none),
    parents: List.filled(neighbours.size, outside),
  }

  var pending: List<(Label, Label)> = [(outside, outside)]
  while pending.pop() is some((lot, parent)) {
    if search.places[lot] is not none { continue }
    search.places[lot] = search.order.size
    search.parents[lot] = parent
    search.order.push(lot)
    for next in neighbours[lot] { pending.push((next, lot)) }
  }

  search
}

fn Search.place(self, lot: Label) -> Size { @places[lot] else panic("the search reached this lot") }

// For each lot, the earliest place of a neighbour of it, or of any lot that was reached through it.
// If that's before its parent's place, there's a way around the parent.
fn Search.earliest_reach(self, neighbours: [List<Label>]) -> List<Size> {
  var earliest: List<Size> = List.filled(neighbours.size, @order.size)
  for lot in reverse @order {
    for next in neighbours[lot] { earliest[lot] = min(earliest[lot], @place(next)) }
    parent = @parents[lot]
    earliest[parent] = min(earliest[parent], earliest[lot])
  }

  earliest
}
