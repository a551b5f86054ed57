// Finds the lots that another surrounds. One lot surrounds another if every route from there to the
// outside crosses it.
part proofs/enclaves

import ./grid { Label, Number, outside }

// A depth-first search from the outside. `order` has the lots as they were reached. By label,
// `places` has where each is in that order, and `parents` has the lot that it was reached from.
type Search { order: List<Label>, places: List<Size?>, parents: List<Label> }

// For each lot, the outermost one that surrounds it, or else itself. `neighbours` is indexed by
// label, and includes the outside.
pub fn rings(neighbours: [List<Label>]) -> List<Label> {
  proved require is_two_way(neighbours)
  claim are_rings(result, neighbours)

  search = Search.new(neighbours)
  earliest = search.earliest_reach(neighbours)
  var found = List.filled_by(neighbours.size, lot => Label(lot))
  for done, lot in search.order {
    invariant search.has_found(found, earliest, done)

    parent = search.parents[lot]
    if lot == outside or parent == outside { continue }
    if found[parent] != parent or earliest[lot] >= search.place(parent) {
      found[lot] = found[parent]
    }
  }

  proof found_are_rings(search, neighbours, earliest, found)
  found
}

fn Search.new(neighbours: [List<Label>]) -> Search {
  claim result.is_tree(neighbours) and result.has_spread_except(neighbours, [])
  claim result.has_reached(outside)

  var search = Search {
    order: [],
    places: List.filled(neighbours.size, none),
    parents: List.filled(neighbours.size, outside),
  }

  var pending: List<(Label, Label)> = [(outside, outside)]
  while pending.pop() is some((lot, parent)) {
    invariant search.is_tree(neighbours) and search.has_spread_except(neighbours, pending)
    invariant if search.has_reached(outside) {
      search.are_borders(neighbours, pending)
    } else {
      search.order.is_empty() and pending == [(outside, outside)]
    }

    if search.places[lot] is not none { continue }
    search.places[lot] = search.order.size
    search.parents[lot] = parent
    search.order.push(lot)
    pending.append(neighbours[lot].map(next => (next, lot)))
  }

  search
}

fn Search.place(self, lot: Label) -> Size { @places[lot] else panic("the search reached this lot") }

// For each lot, the earliest place of a neighbour of it, or of any lot that was reached through it.
// If that's before its parent's place, there's a way around the parent.
fn Search.earliest_reach(self, neighbours: [List<Label>]) -> List<Size> {
  proved require @is_tree(neighbours)
  claim @can_reach(result, neighbours)

  var earliest: List<Size> = List.filled(neighbours.size, @order.size)
  for lot in reverse @order {
    invariant @can_reach(earliest, neighbours)

    for next in neighbours[lot] { earliest[lot] = min(earliest[lot], @place(next)) }
    parent = @parents[lot]
    earliest[parent] = min(earliest[parent], earliest[lot])
  }

  earliest
}

// Whether each lot's neighbours have it as a neighbour too.
pub spec fn is_two_way(neighbours: [List<Label>]) -> Bool {
  0 < neighbours.size <= Label.max_value() + 1 and every lot, near in neighbours {
    every next in near { next < neighbours.size and neighbours[next].has(Label(lot)) }
  }
}

// Whether each ring, with the lots that it takes in, is in one piece and shuts no other lot in.
pub spec fn are_rings(found: [Label], neighbours: [List<Label>]) -> Bool {
  found.size == neighbours.size
    and (every lot, ring in found { ring < found.size and (ring == outside) == (lot == outside) })
    and (every numbers: List<Label> {
      if keeps_together(numbers, neighbours, found) {
        every lot, ring in found { numbers[lot] == numbers[ring] }
      }
    })
    and every ring: Number {
      every marks: List<Bool> {
        if is_shut_in(marks, neighbours, found, ring) {
          every lot in 0..found.size {
            found[lot] == ring or not marks[lot] or is_cut_off(lot, neighbours)
          }
        }
      }
    }
}

// Whether neighbours that have the same ring always have the same number.
pub spec fn keeps_together(numbers: [Label], neighbours: [List<Label>], found: [Label]) -> Bool {
  numbers.size == neighbours.size
    and found.size == neighbours.size
    and every lot, near in neighbours {
      every next in near {
        next < found.size and (found[next] != found[lot] or numbers[next] == numbers[lot])
      }
    }
}

// Whether the only way out of the marked lots is through `ring`, or a lot that it takes in.
pub spec fn is_shut_in(
  marks: [Bool],
  neighbours: [List<Label>],
  found: [Label],
  ring: Label,
) -> Bool {
  marks.size == neighbours.size
    and found.size == neighbours.size
    and marks.first() == false
    and every lot, near in neighbours {
      every next in near {
        next < found.size
          and (found[lot] == ring or found[next] == ring or marks[next] == marks[lot])
      }
    }
}

// Whether there's no route at all from a lot to the outside, as there isn't once it's gone.
pub spec fn is_cut_off(lot: Int, neighbours: [List<Label>]) -> Bool {
  any marks: List<Bool> { is_sealed(marks, neighbours) and marks.get(lot) == true }
}

pub spec fn is_sealed(marks: [Bool], neighbours: [List<Label>]) -> Bool {
  marks.size == neighbours.size and marks.first() == false and every lot, near in neighbours {
    every next in near { marks.get(next) == marks[lot] }
  }
}
