// Finds the groups that another surrounds. One group surrounds another if every route from there to
// the outside crosses it.
part proofs/enclaves

import ./grid { Label, Number, outside }

// A depth-first search from the outside. `order` has the groups as they were reached. By label,
// `places` has where each is in that order, and `parents` has the group that it was reached from.
type Search { order: List<Label>, places: List<Size?>, parents: List<Label> }

// For each group, the outermost one that surrounds it, or else itself. `neighbours` is indexed by
// label, and includes the outside.
pub fn rings(neighbours: [List<Label>]) -> List<Label> {
  proved require is_two_way(neighbours)
  claim are_rings(result, neighbours)

  search = Search.new(neighbours)
  earliest = search.earliest_reach(neighbours)
  var found = List.filled_by(neighbours.size, group => Label(group))
  for done, group in search.order {
    invariant search.has_found(found, earliest, done)

    parent = search.parents[group]
    if group == outside or parent == outside { continue }
    if found[parent] != parent or earliest[group] >= search.place(parent) {
      found[group] = found[parent]
    }
  }

  proof found_are_rings(search, neighbours, earliest, found)
  found
}

fn Search.new(neighbours: [List<Label>]) -> Search {
  claim result.is_tree(neighbours) and result.has_spread_except(neighbours, [])
  claim result.has_reached(outside)

  var search = Search {
    order: [],
    places: List.filled(neighbours.size, none),
    parents: List.filled(neighbours.size, outside),
  }

  var pending: List<(Label, Label)> = [(outside, outside)]
  while pending.pop() is some((group, parent)) {
    invariant search.is_tree(neighbours) and search.has_spread_except(neighbours, pending)
    invariant if search.has_reached(outside) {
      search.are_borders(neighbours, pending)
    } else {
      search.order.is_empty() and pending == [(outside, outside)]
    }

    if search.places[group] is not none { continue }
    search.places[group] = search.order.size
    search.parents[group] = parent
    search.order.push(group)
    pending.append(neighbours[group].map(next => (next, group)))
  }

  search
}

fn Search.place(self, group: Label) -> Size {
  @places[group] else panic("the search reached this group")
}

// For each group, the earliest place of a neighbour of it, or of any group that was reached through
// it. If that's before its parent's place, there's a way around the parent.
fn Search.earliest_reach(self, neighbours: [List<Label>]) -> List<Size> {
  proved require @is_tree(neighbours)
  claim @can_reach(result, neighbours)

  var earliest: List<Size> = List.filled(neighbours.size, @order.size)
  for group in reverse @order {
    invariant @can_reach(earliest, neighbours)

    for next in neighbours[group] { earliest[group] = min(earliest[group], @place(next)) }
    parent = @parents[group]
    earliest[parent] = min(earliest[parent], earliest[group])
  }

  earliest
}

// Whether each group's neighbours have it as a neighbour too.
pub spec fn is_two_way(neighbours: [List<Label>]) -> Bool {
  0 < neighbours.size <= Label.max_value() + 1 and every group, near in neighbours {
    every next in near {
      next < neighbours.size and neighbours[next].has(Label(group))
    }
  }
}

// Whether each ring, with the groups that it takes in, is in one piece and shuts no other group in.
pub spec fn are_rings(found: [Label], neighbours: [List<Label>]) -> Bool {
  found.size == neighbours.size
    and (every group, ring in found {
      ring < found.size and (ring == outside) == (group == outside)
    })
    and (every numbers: List<Label> {
      if keeps_together(numbers, neighbours, found) {
        every group, ring in found { numbers[group] == numbers[ring] }
      }
    })
    and every ring: Number {
      every marks: List<Bool> {
        if is_shut_in(marks, neighbours, found, ring) {
          every group in 0..found.size {
            found[group] == ring or not marks[group] or is_cut_off(group, neighbours)
          }
        }
      }
    }
}

// Whether neighbours that have the same ring always have the same number.
pub spec fn keeps_together(numbers: [Label], neighbours: [List<Label>], found: [Label]) -> Bool {
  numbers.size == neighbours.size
    and found.size == neighbours.size
    and every group, near in neighbours {
      every next in near {
        next < found.size and (found[next] != found[group] or numbers[next] == numbers[group])
      }
    }
}

// Whether the only way out of the marked groups is through `ring`, or a group that it takes in.
pub spec fn is_shut_in(
  marks: [Bool],
  neighbours: [List<Label>],
  found: [Label],
  ring: Label,
) -> Bool {
  marks.size == neighbours.size
    and found.size == neighbours.size
    and marks.first() == false
    and every group, near in neighbours {
      every next in near {
        next < found.size
          and (found[group] == ring or found[next] == ring or marks[next] == marks[group])
      }
    }
}

// Whether there's no route at all from a group to the outside, as there isn't once it's gone.
pub spec fn is_cut_off(group: Int, neighbours: [List<Label>]) -> Bool {
  any marks: List<Bool> { is_sealed(marks, neighbours) and marks.get(group) == true }
}

pub spec fn is_sealed(marks: [Bool], neighbours: [List<Label>]) -> Bool {
  marks.size == neighbours.size and marks.first() == false and every group, near in neighbours {
    every next in near { marks.get(next) == marks[group] }
  }
}
