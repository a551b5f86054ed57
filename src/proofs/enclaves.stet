// Why no ring shuts a lot in. A lot is only left to itself if it can get around its parent, by way
// of lots that were reached through it, to one that was reached before its parent.
part of enclaves

spec fn Search.has_reached(self, lot: Int) -> Bool {
  0 <= lot < @places.size and @places[lot] is not none
}

// A lot that wasn't reached comes after all of those that were.
spec fn Search.rank(self, lot: Int) -> Int {
  if 0 <= lot < @places.size and @places[lot] is some(place) { place } else { @order.size }
}

// Whether each lot was reached once, from a neighbour that was reached before it.
spec fn Search.is_tree(self, neighbours: [List<Label>]) -> Bool {
  @places.size == neighbours.size
    and @parents.size == neighbours.size
    and (@order.is_empty() or (@order[0] == outside and @parents.first() == outside))
    and (every place, lot in @order { @has_reached(lot) and @rank(lot) == place })
    and (every lot in 0..neighbours.size {
      if @has_reached(lot) { @order.get(@rank(lot)) is some(listed) and listed == lot }
    })
    and every lot in @order {
      lot == outside
        or (@has_reached(@parents[lot])
          and @rank(@parents[lot]) < @rank(lot)
          and neighbours[@parents[lot]].has(lot))
    }
}

// Whether every neighbour of a lot that was reached has been too, or is pending.
spec fn Search.has_spread_except(
  self,
  neighbours: [List<Label>],
  pending: [(Label, Label)],
) -> Bool {
  every lot in @order {
    lot < neighbours.size
      and every next in neighbours[lot] { @has_reached(next) or pending.has((next, lot)) }
  }
}

spec fn Search.are_borders(self, neighbours: [List<Label>], pending: [(Label, Label)]) -> Bool {
  every entry in pending {
    @has_reached(entry.1) and entry.1 < neighbours.size and neighbours[entry.1].has(entry.0)
  }
}

// Whether each lot can get as early as `earliest` says, by a neighbour or through a child.
spec fn Search.can_reach(self, earliest: [Size], neighbours: [List<Label>]) -> Bool {
  earliest.size == neighbours.size
    and @parents.size == neighbours.size
    and every lot in 1..earliest.size {
      earliest[lot] >= @order.size
        or (any next in neighbours[lot] { @rank(next) <= earliest[lot] })
        or any child in 1..earliest.size {
          @has_reached(child) and @parents[child] == lot and earliest[child] <= earliest[lot]
        }
    }
}

// Whether the first `done` lots in the search's order have been given their rings.
spec fn Search.has_found(self, found: [Label], earliest: [Size], done: Int) -> Bool {
  found.size == @parents.size and earliest.size == @parents.size and every lot, parent in @parents {
    if @rank(lot) < done
        and lot != outside
        and parent != outside
        and parent < found.size
        and (found[parent] != parent or earliest[lot] >= @rank(parent)) {
      found[lot] == found[parent]
    } else {
      found[lot] == lot
    }
  }
}

spec fn Search.is_done(self, neighbours: [List<Label>], earliest: [Size], found: [Label]) -> Bool {
  is_two_way(neighbours)
    and @is_tree(neighbours)
    and @has_reached(outside)
    and @has_spread_except(neighbours, [])
    and @can_reach(earliest, neighbours)
    and @has_found(found, earliest, @order.size)
}

proof fn ring_comes_first(
  search: Search,
  neighbours: [List<Label>],
  earliest: [Size],
  found: [Label],
  lot: Int,
) {
  require search.is_done(neighbours, earliest, found) and 0 <= lot < found.size
  decreases search.rank(lot)
  claim found[lot] < found.size and (found[lot] == outside) == (lot == outside)
  claim search.rank(found[lot]) <= search.rank(lot)

  if found[lot] != lot {
    ring_comes_first(search, neighbours, earliest, found, search.parents[lot])
  }
}

proof fn ring_is_joined(
  search: Search,
  neighbours: [List<Label>],
  earliest: [Size],
  found: [Label],
  numbers: [Label],
  lot: Int,
) {
  require search.is_done(neighbours, earliest, found) and 0 <= lot < found.size
  require keeps_together(numbers, neighbours, found)
  decreases search.rank(lot)
  claim numbers.get(found[lot]) == numbers[lot]

  if found[lot] != lot {
    ring_is_joined(search, neighbours, earliest, found, numbers, search.parents[lot])
  }
}

proof fn gets_around(
  search: Search,
  neighbours: [List<Label>],
  earliest: [Size],
  found: [Label],
  marks: [Bool],
  ring: Label,
  lot: Int,
) {
  require search.is_done(neighbours, earliest, found) and is_shut_in(marks, neighbours, found, ring)
  require search.has_reached(lot)
    and found[lot] == lot
    and earliest[lot] < search.rank(ring) < search.rank(lot)
  require every other in 0..found.size {
    if search.rank(other) < search.rank(ring) { found[other] != ring and not marks[other] }
  }

  decreases search.order.size - search.rank(lot)
  claim not marks[lot]

  prove every child in 1..found.size {
    if search.has_reached(child)
        and search.parents[child] == lot
        and earliest[child] <= earliest[lot] {
      not marks[lot]
    }
  } by {
    gets_around(search, neighbours, earliest, found, marks, ring, child)
  }
}

proof fn none_is_shut_in(
  search: Search,
  neighbours: [List<Label>],
  earliest: [Size],
  found: [Label],
  marks: [Bool],
  ring: Number,
  done: Int,
) {
  require search.is_done(neighbours, earliest, found) and is_shut_in(marks, neighbours, found, ring)
  require 0 <= done <= search.order.size
  claim every lot in 0..found.size {
    if search.rank(lot) < done { found[lot] == ring or not marks[lot] }
  }

  if done == 0 { return }
  none_is_shut_in(search, neighbours, earliest, found, marks, ring, done - 1)
  lot = search.order[done - 1]
  if lot != outside and found[lot] != ring and found[search.parents[lot]] == ring {
    prove every other in 0..found.size { search.rank(found[other]) <= search.rank(other) } by {
      ring_comes_first(search, neighbours, earliest, found, other)
    }

    gets_around(search, neighbours, earliest, found, marks, ring, lot)
  }
}

proof fn the_rest_are_cut_off(search: Search, neighbours: [List<Label>]) {
  require is_two_way(neighbours) and search.is_tree(neighbours)
  require search.has_reached(outside) and search.has_spread_except(neighbours, [])
  claim every lot in 0..neighbours.size { search.has_reached(lot) or is_cut_off(lot, neighbours) }

  prove is_sealed(search.places.map(place => place is none), neighbours)
}

proof fn found_are_rings(
  search: Search,
  neighbours: [List<Label>],
  earliest: [Size],
  found: [Label],
) {
  require search.is_done(neighbours, earliest, found)
  claim are_rings(found, neighbours)

  prove every lot, ring in found {
    ring < found.size and (ring == outside) == (lot == outside)
  } by {
    ring_comes_first(search, neighbours, earliest, found, lot)
  }

  prove every numbers: List<Label> {
    if keeps_together(numbers, neighbours, found) {
      every lot, ring in found { numbers[lot] == numbers[ring] }
    }
  } by {
    prove every lot, ring in found { numbers[lot] == numbers[ring] } by {
      ring_is_joined(search, neighbours, earliest, found, numbers, lot)
    }
  }

  the_rest_are_cut_off(search, neighbours)
  prove every ring: Number {
    every marks: List<Bool> {
      if is_shut_in(marks, neighbours, found, ring) {
        every lot in 0..found.size {
          found[lot] == ring or not marks[lot] or not search.has_reached(lot)
        }
      }
    }
  } by {
    none_is_shut_in(search, neighbours, earliest, found, marks, ring, search.order.size)
  }
}
