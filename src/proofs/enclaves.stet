// Why no ring shuts a group in. A group is only left to itself if it can get around its parent, by
// way of groups that were reached through it, to one that was reached before its parent.
part of enclaves

spec fn Search.has_reached(self, group: Int) -> Bool {
  0 <= group < @places.size and @places[group] is not none
}

// A group that wasn't reached comes after all of those that were.
spec fn Search.rank(self, group: Int) -> Int {
  if 0 <= group < @places.size and @places[group] is some(place) { place } else { @order.size }
}

// Whether each group was reached once, from a neighbour that was reached before it.
spec fn Search.is_tree(self, neighbours: [List<Label>]) -> Bool {
  @places.size == neighbours.size
    and @parents.size == neighbours.size
    and (@order.is_empty() or (@order[0] == outside and @parents.first() == outside))
    and (every place, group in @order { @has_reached(group) and @rank(group) == place })
    and (every group in 0..neighbours.size {
      if @has_reached(group) { @order.get(@rank(group)) is some(listed) and listed == group }
    })
    and every group in @order {
      group == outside
        or (@has_reached(@parents[group])
          and @rank(@parents[group]) < @rank(group)
          and neighbours[@parents[group]].has(group))
    }
}

// Whether every neighbour of a group that was reached has been too, or is pending.
spec fn Search.has_spread_except(
  self,
  neighbours: [List<Label>],
  pending: [(Label, Label)],
) -> Bool {
  every group in @order {
    group < neighbours.size
      and every next in neighbours[group] { @has_reached(next) or pending.has((next, group)) }
  }
}

spec fn Search.are_borders(self, neighbours: [List<Label>], pending: [(Label, Label)]) -> Bool {
  every entry in pending {
    @has_reached(entry.1) and entry.1 < neighbours.size and neighbours[entry.1].has(entry.0)
  }
}

// Whether each group can get as early as `earliest` says, by a neighbour or through a child.
spec fn Search.can_reach(self, earliest: [Size], neighbours: [List<Label>]) -> Bool {
  earliest.size == neighbours.size
    and @parents.size == neighbours.size
    and every group in 1..earliest.size {
      earliest[group] >= @order.size
        or (any next in neighbours[group] { @rank(next) <= earliest[group] })
        or any child in 1..earliest.size {
          @has_reached(child) and @parents[child] == group and earliest[child] <= earliest[group]
        }
    }
}

// Whether the first `done` groups in the search's order have been given their rings.
spec fn Search.has_found(self, found: [Label], earliest: [Size], done: Int) -> Bool {
  found.size == @parents.size
    and earliest.size == @parents.size
    and every group, parent in @parents {
      if @rank(group) < done
          and group != outside
          and parent != outside
          and parent < found.size
          and (found[parent] != parent or earliest[group] >= @rank(parent)) {
        found[group] == found[parent]
      } else {
        found[group] == group
      }
    }
}

spec fn Search.is_done(self, neighbours: [List<Label>], earliest: [Size], found: [Label]) -> Bool {
  is_two_way(neighbours)
    and @is_tree(neighbours)
    and @has_reached(outside)
    and @has_spread_except(neighbours, [])
    and @can_reach(earliest, neighbours)
    and @has_found(found, earliest, @order.size)
}

proof fn ring_comes_first(
  search: Search,
  neighbours: [List<Label>],
  earliest: [Size],
  found: [Label],
  group: Int,
) {
  require search.is_done(neighbours, earliest, found) and 0 <= group < found.size
  decreases search.rank(group)
  claim found[group] < found.size and (found[group] == outside) == (group == outside)
  claim search.rank(found[group]) <= search.rank(group)

  if found[group] != group {
    ring_comes_first(search, neighbours, earliest, found, search.parents[group])
  }
}

proof fn ring_is_joined(
  search: Search,
  neighbours: [List<Label>],
  earliest: [Size],
  found: [Label],
  numbers: [Label],
  group: Int,
) {
  require search.is_done(neighbours, earliest, found) and 0 <= group < found.size
  require keeps_together(numbers, neighbours, found)
  decreases search.rank(group)
  claim numbers.get(found[group]) == numbers[group]

  if found[group] != group {
    ring_is_joined(search, neighbours, earliest, found, numbers, search.parents[group])
  }
}

proof fn gets_around(
  search: Search,
  neighbours: [List<Label>],
  earliest: [Size],
  found: [Label],
  marks: [Bool],
  ring: Label,
  group: Int,
) {
  require search.is_done(neighbours, earliest, found) and is_shut_in(marks, neighbours, found, ring)
  require search.has_reached(group)
    and found[group] == group
    and earliest[group] < search.rank(ring) < search.rank(group)
  require every other in 0..found.size {
    if search.rank(other) < search.rank(ring) { found[other] != ring and not marks[other] }
  }

  decreases search.order.size - search.rank(group)
  claim not marks[group]

  prove every child in 1..found.size {
    if search.has_reached(child)
        and search.parents[child] == group
        and earliest[child] <= earliest[group] {
      not marks[group]
    }
  } by {
    gets_around(search, neighbours, earliest, found, marks, ring, child)
  }
}

proof fn none_is_shut_in(
  search: Search,
  neighbours: [List<Label>],
  earliest: [Size],
  found: [Label],
  marks: [Bool],
  ring: Number,
  done: Int,
) {
  require search.is_done(neighbours, earliest, found) and is_shut_in(marks, neighbours, found, ring)
  require 0 <= done <= search.order.size
  claim every group in 0..found.size {
    if search.rank(group) < done { found[group] == ring or not marks[group] }
  }

  if done == 0 { return }
  none_is_shut_in(search, neighbours, earliest, found, marks, ring, done - 1)
  group = search.order[done - 1]
  if group != outside and found[group] != ring and found[search.parents[group]] == ring {
    prove every other in 0..found.size { search.rank(found[other]) <= search.rank(other) } by {
      ring_comes_first(search, neighbours, earliest, found, other)
    }

    gets_around(search, neighbours, earliest, found, marks, ring, group)
  }
}

proof fn the_rest_are_cut_off(search: Search, neighbours: [List<Label>]) {
  require is_two_way(neighbours) and search.is_tree(neighbours)
  require search.has_reached(outside) and search.has_spread_except(neighbours, [])
  claim every group in 0..neighbours.size {
    search.has_reached(group) or is_cut_off(group, neighbours)
  }

  prove is_sealed(search.places.map(place => place is none), neighbours)
}

proof fn found_are_rings(
  search: Search,
  neighbours: [List<Label>],
  earliest: [Size],
  found: [Label],
) {
  require search.is_done(neighbours, earliest, found)
  claim are_rings(found, neighbours)

  prove every group, ring in found {
    ring < found.size and (ring == outside) == (group == outside)
  } by {
    ring_comes_first(search, neighbours, earliest, found, group)
  }

  prove every numbers: List<Label> {
    if keeps_together(numbers, neighbours, found) {
      every group, ring in found { numbers[group] == numbers[ring] }
    }
  } by {
    prove every group, ring in found { numbers[group] == numbers[ring] } by {
      ring_is_joined(search, neighbours, earliest, found, numbers, group)
    }
  }

  the_rest_are_cut_off(search, neighbours)
  prove every ring: Number {
    every marks: List<Bool> {
      if is_shut_in(marks, neighbours, found, ring) {
        every group in 0..found.size {
          found[group] == ring or not marks[group] or not search.has_reached(group)
        }
      }
    }
  } by {
    none_is_shut_in(search, neighbours, earliest, found, marks, ring, search.order.size)
  }
}
