// Merges the pieces that have too little area or frontage to be parcels into their neighbours.
part proofs/merge

import ./blocks { can_meet }
import ./coverage { Coverage }
import ./enclaves
import ./frontage { frontage_of, is_known_around }
import ./geometry { Bounds }
import ./grid { Grid, Label, Number, has_no_hole, is_on_edge, keeps_together, outside, shares_side }
import ./minimum { Minimum, are_parcels }
import ./regions { Regions }

// One or more pieces that have been merged, known by the label of the piece that took in the rest.
// `borders` has the length of boundary that's shared with each neighbour, and with the outside,
// which here includes the roads.
type Group { area: Size, frontage: Size = 0, borders: Map<Label, Int> = Map() }

type Merge { from: Number, into: Number }

// `by_label` is indexed by a piece's label. The outside has no area, and nor has a group that's
// gone.
type Groups { by_label: List<Group>, merges: List<Merge> = [] }

// Returns the parcels that the pieces make. It takes the pieces so that their grid can be freed.
pub fn merged(take pieces: Regions, roads: Coverage, minimum: Minimum) -> Regions {
  proved require pieces.grid.is_whole() and has_no_hole(pieces.grid.bounds, pieces.grid.land())
  proved require is_known_around(roads, pieces.grid.bounds)
  proved require can_meet(pieces.grid, roads.rectangles, minimum)
  claim grid.is_same_land(result.grid, (old pieces).grid)
  claim are_parcels(result, roads.rectangles, minimum)

  // The slivers go first, whatever their frontage.
  var groups = Groups.of(pieces, frontage.measure(pieces, roads))
  spec site = Site { pieces: pieces.grid, rectangles: roads.rectangles }
  proof pieces_have_their_frontages(groups, pieces, site)
  groups.merge_short(proof_only(site), Minimum { ..minimum, frontage: 0 })
  groups.merge_short(proof_only(site), minimum)
  spec sound = groups

  // A group with a hole in it can't be one polygon, so it takes in whatever it surrounds.
  rings = enclaves.rings(groups.neighbours())
  joined = groups.relabel(pieces, rings)
  lots = Regions.of(joined)
  proof merging_is_right(
    Merging { pieces: (old pieces).grid, groups: sound, rings, joined, parcels: lots },
    roads.rectangles,
    minimum,
  )
  lots
}

fn Groups.of(pieces: Regions, frontages: [Size]) -> Groups {
  proved require pieces.grid.is_whole()
  claim result.is_sound(pieces.grid)
  claim result.merges.is_empty() and result.by_label.size == pieces.list.size + 1
  claim every k in 0..pieces.list.size { frontages.get(k) == result.by_label[k + 1].frontage }

  var by_label = [Group { area: 0 }] + List.filled_by(pieces.list.size, k => Group {
    area: pieces.list[k].area,
    frontage: frontages[k],
  })

  labels = pieces.grid.labels
  for index, label in labels {
    invariant has_areas(by_label, labels) and has_real_borders(by_label, pieces.grid.bounds, labels)
    invariant has_counted(by_label, pieces.grid.bounds, labels, index)

    if label == outside { continue }
    sides = pieces.grid.beside(index)
    for at, side in sides {
      // The prover can find this one by itself, but only after a long search.
      invariant every k in 0..at {
        beyond = if sides[k] is some(next) { labels.get(next) else outside } else { outside }
        beyond >= label or borders(by_label, label, beyond)
      }

      invariant has_counted(by_label, pieces.grid.bounds, labels, index)
      invariant has_areas(by_label, labels)
        and has_real_borders(by_label, pieces.grid.bounds, labels)

      // Each edge is counted once, from the side that has the higher label.
      neighbour = if side is some(next) { labels[next] } else { outside }
      if neighbour >= label { continue }
      by_label[label].borders.increment(neighbour)
      by_label[neighbour].borders.increment(label)
    }
  }

  // As with the invariant above, this step only saves a long search.
  proof counting_finds_every_border(by_label, pieces.grid.bounds, labels)
  proof pieces_are_connected(pieces)
  prove group_labels(pieces.grid, []) == labels
  Groups { by_label }
}

fn Group.is_short(self, minimum: Minimum) -> Bool {
  @area > 0 and minimum.shortfall(@area, @frontage) is not none
}

// Merges the smallest group that's short of the minimum until there are none. A tie goes to the
// lower label.
fn Groups.merge_short(edit self, site: ProofOnly<Site>, minimum: Minimum) {
  proved require @describes(site) and can_meet(site.pieces, site.rectangles, minimum)
  claim @describes(site)
  claim every label in 1..@by_label.size { not @by_label[label].is_short(minimum) }

  var queue = Heap<(Size, Number)>()
  for label in 1..@by_label.size {
    invariant is_queued(@by_label.first_items(label), minimum, queue.items())

    group = @by_label[label]
    if group.is_short(minimum) { queue.push((group.area, Number(label)), (a, b) => a < b) }
  }

  while queue.pop((a, b) => a < b) is some((area, short)) {
    // Each group stays in one piece, and keeps its true area, frontage and neighbours.
    invariant @describes(site)
    invariant is_queued(@by_label, minimum, queue.items())
    invariant every entry in queue.items() {
      is_current_or_stale(@by_label, minimum, entry.0, entry.1)
    }

    // It has grown since this entry was made. If it's still short, it has a later entry.
    if @by_label[short].area != area { continue }

    proof short_group_has_a_neighbour(self, site, minimum, short)
    neighbour = @fronting_neighbour(short, minimum) else @closest_neighbour(short)
    proof neighbour_is_not_gone(self, site.pieces, short, neighbour)
    spec before = self
    @merge(short, neighbour)
    proof merging_neighbours_is_sound(before, self, site.pieces, short, neighbour)
    proof merging_adds_frontages(before, self, site, short, neighbour)
    grown = @by_label[neighbour]
    if grown.is_short(minimum) { queue.push((grown.area, neighbour), (a, b) => a < b) }
  }
}

// For a group that's short of frontage, the smallest neighbour that has some, and that it would
// join by a neck at least as wide as the minimum frontage.
fn Groups.fronting_neighbour(self, short: Number, minimum: Minimum) -> Number? {
  claim if result is some(label) { borders(@by_label, short, label) }

  group = @by_label[short]
  if group.frontage >= minimum.frontage { return none }
  group.borders.keys()
    .filter_map(label => Number.of(label))
    .filter(label => @by_label[label].frontage > 0 and group.borders[label] >= minimum.frontage)
    .min_by(label => (@by_label[label].area, label))
}

// The neighbour with the longest shared boundary, which keeps parcels compact. A tie goes to the
// smaller, or else one group could snowball through a field of single squares.
fn Groups.closest_neighbour(self, sliver: Number) -> Number {
  proved require any label: Number { borders(@by_label, sliver, label) }
  claim sliver < @by_label.size and @by_label[sliver].borders.has(result)

  borders = @by_label[sliver].borders
  neighbours = borders.keys().filter_map(label => Number.of(label))
  neighbours.min_by(label => (-borders[label], @by_label[label].area, label))
    else panic("a block is connected, so a group that isn't all of it has a neighbour")
}

fn Groups.neighbours(self) -> List<List<Label>> {
  claim if is_mutual(@by_label) and 0 < @by_label.size <= Label.max_value() + 1 {
    enclaves.is_two_way(result)
  }

  @by_label.map(group => group.borders.keys())
}

fn Groups.merge(edit self, from: Number, into: Number) {
  claim @merges == old @merges + [Merge { from, into }]
  claim if is_mutual(old @by_label) and from != into {
    has_merged_sizes(old @by_label, @by_label, from, into)
      and has_moved_borders(old @by_label, @by_label, from, into, [])
  }

  gone = replace(edit @by_label[from], Group { area: 0 })
  @by_label[into].area += gone.area
  @by_label[into].frontage += gone.frontage
  for neighbour, length in gone.borders {
    invariant if is_mutual(old @by_label) and from != into {
      has_merged_sizes(old @by_label, @by_label, from, into)
        and has_moved_borders(old @by_label, @by_label, from, into, _rest.keys())
    }

    _ = @by_label[neighbour].borders.swap_remove(from)
    if neighbour == into { continue }
    @by_label[neighbour].borders.get_or_insert(into, 0) += length
    @by_label[into].borders.get_or_insert(neighbour, 0) += length
  }

  @merges.push(Merge { from, into })
}

// Labels each square with the ring of the group that its piece ended up in.
fn Groups.relabel(take self, take pieces: Regions, rings: [Label]) -> Grid {
  proved require rings.size > 0
    and every group, ring in rings { (ring == outside) == (group == outside) }
  claim grid.is_same_land(result, (old pieces).grid)
  claim is_relabelled(result.labels, group_labels((old pieces).grid, (old self).merges), rings)

  owners = @owners()
  labels = pieces.grid.labels.map(label => if label == outside {
    outside
  } else {
    rings[owners[label - 1]]
  })

  Grid { bounds: pieces.grid.bounds, labels }
}

// The group that each piece ended up in, starting with piece 1.
fn Groups.owners(self) -> List<Number> {
  claim every k, group in result { group == owner(@merges, Label.wrap(k + 1)) }

  var owners = List.filled_by(@by_label.size - 1, k => Number(k + 1))
  for merge in reverse @merges { owners[merge.from - 1] = owners[merge.into - 1] }
  owners
}
