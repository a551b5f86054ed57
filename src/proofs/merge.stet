// Why merging leaves no sliver. A sliver only joins a group that it touches, so each group stays
// connected, and its area is its count of squares. Taking in enclaves only joins whole groups, so
// each parcel holds at least one. And why it leaves no hole: the groups' borders are just those
// that their squares have, so a hole in a parcel would be a hole in the tract, or groups that are
// shut in.
part of merge

// The group that a piece is in after some merges.
spec fn owner(merges: [Merge], piece: Label) -> Label {
  claim (result == outside) == (piece == outside)

  first = merges.first() else return piece
  owner(merges[1..], if piece == first.from { first.into } else { piece })
}

proof fn owner_joins(first: [Merge], second: [Merge], piece: Label) {
  claim owner(first + second, piece) == owner(second, owner(first, piece))

  if first.first() is some(merge) {
    owner_joins(first[1..], second, if piece == merge.from { merge.into } else { piece })
  }
}

// The group that each square is in after some merges.
spec fn group_labels(pieces: Grid, merges: [Merge]) -> [Label] {
  pieces.labels.map(piece => owner(merges, piece))
}

// Whether the groups describe the squares truly, and each is in one piece.
spec fn Groups.is_sound(self, pieces: Grid) -> Bool {
  labels = group_labels(pieces, @merges)
  has_areas(@by_label, labels)
    and has_real_borders(@by_label, pieces.bounds, labels)
    and has_every_border(@by_label, pieces.bounds, labels)
    and is_each_connected(pieces.bounds, labels)
}

// What the groups are made from.
spec data Site { pieces: Grid, rectangles: List<Bounds> }

// Whether the groups are sound, and have their true frontages.
spec fn Groups.describes(self, site: Site) -> Bool {
  @is_sound(site.pieces)
    and has_frontages(
      @by_label,
      site.pieces.bounds,
      group_labels(site.pieces, @merges),
      site.rectangles,
    )
}

spec fn squares_in(labels: [Label], group: Int) -> [Bool] { labels.map(label => label == group) }

spec fn has_frontages(
  groups: [Group],
  bounds: Bounds,
  labels: [Label],
  rectangles: [Bounds],
) -> Bool {
  every k in 1..groups.size {
    groups[k].frontage == frontage_of(squares_in(labels, k), bounds, rectangles)
  }
}

spec fn has_areas(groups: [Group], labels: [Label]) -> Bool {
  0 < groups.size <= Label.max_value() + 1
    and (every label in labels { label < groups.size })
    and every k in 1..groups.size { groups[k].area == labels.count(label => label == k) }
}

spec fn borders(groups: [Group], a: Label, b: Label) -> Bool {
  a < groups.size and groups[a].borders.has(b)
}

spec fn is_mutual(groups: [Group]) -> Bool {
  every a: Label {
    every b: Label {
      if borders(groups, a, b) { a != b and borders(groups, b, a) }
    }
  }
}

spec fn has_real_borders(groups: [Group], bounds: Bounds, labels: [Label]) -> Bool {
  is_mutual(groups) and every a: Number {
    every b: Label {
      if borders(groups, a, b) { touches(bounds, labels, a, b) }
    }
  }
}

spec fn has_every_border(groups: [Group], bounds: Bounds, labels: [Label]) -> Bool {
  every i, a in labels {
    every b: Label {
      if a != outside and a != b and is_next_to(bounds, labels, i, b) { borders(groups, a, b) }
    }
  }
}

// Whether the squares before `done` have had their borders with lower labels counted.
spec fn has_counted(groups: [Group], bounds: Bounds, labels: [Label], done: Int) -> Bool {
  every i, a in labels {
    every b: Label {
      if i < done and b < a and is_next_to(bounds, labels, i, b) { borders(groups, a, b) }
    }
  }
}

// An edge with a higher label beyond it was counted from the other side.
proof fn counting_finds_every_border(groups: [Group], bounds: Bounds, labels: [Label]) {
  require is_mutual(groups) and has_counted(groups, bounds, labels, labels.size)
  claim has_every_border(groups, bounds, labels)

  // This names the square that the edge was counted from.
  prove every i in 0..labels.size {
    every j in 0..labels.size {
      if shares_side(bounds, i, j) and labels[i] < labels[j] {
        borders(groups, labels[i], labels[j])
      }
    }
  } by {
    prove is_next_to(bounds, labels, j, labels[i])
  }
}

spec fn touches(bounds: Bounds, labels: [Label], a: Label, b: Label) -> Bool {
  any i in 0..labels.size { labels[i] == a and is_next_to(bounds, labels, i, b) }
}

spec fn is_next_to(bounds: Bounds, labels: [Label], square: Int, label: Label) -> Bool {
  (label == outside and is_on_edge(bounds, square))
    or any j in 0..labels.size { shares_side(bounds, square, j) and labels[j] == label }
}

// Whether any numbering that keeps a group's neighbouring squares together keeps all of it
// together.
spec fn is_each_connected(bounds: Bounds, labels: [Label]) -> Bool {
  every numbers: List<Label> {
    if keeps_together(numbers, bounds, labels) { keeps_whole(numbers, labels) }
  }
}

spec fn keeps_whole(numbers: [Label], labels: [Label]) -> Bool {
  numbers.size == labels.size and every i in 0..labels.size {
    every j in 0..labels.size {
      if labels[i] == labels[j] and labels[i] != outside { numbers[i] == numbers[j] }
    }
  }
}

spec fn is_queued(groups: [Group], minimum: Minimum, queue: [(Size, Number)]) -> Bool {
  every k in 1..groups.size {
    if groups[k].is_short(minimum) {
      k <= Label.max_value() and queue.has((groups[k].area, Number(k)))
    }
  }
}

// Whether a group that was queued with some area is still short, unless its area has changed since.
// A group only grows, until it's gone.
spec fn is_current_or_stale(groups: [Group], minimum: Minimum, area: Size, label: Number) -> Bool {
  area > 0
    and label < groups.size
    and (groups[label].area == 0
      or groups[label].area > area
      or (groups[label].area == area and groups[label].is_short(minimum)))
}

spec fn has_merged_sizes(before: [Group], after: [Group], from: Number, into: Number) -> Bool {
  after.size == before.size
    and from < before.size
    and into < before.size
    and after[from].area == 0
    and after[into].area == before[into].area + before[from].area
    and after[from].frontage == 0
    and after[into].frontage == before[into].frontage + before[from].frontage
    and every k in 0..before.size {
      k == from
        or k == into
        or (after[k].area == before[k].area and after[k].frontage == before[k].frontage)
    }
}

// Whether `into` has taken over the neighbours of `from`, apart from those that are `left`.
spec fn has_moved_borders(
  before: [Group],
  after: [Group],
  from: Number,
  into: Number,
  left: [Label],
) -> Bool {
  every a: Label {
    every b: Label {
      is_moved = (a == into and borders(before, from, b) and not left.has(b))
        or (b == into and borders(before, from, a) and not left.has(a))
      borders(after, a, b)
        == if b == from {
          left.has(a)
        } else {
          a != from and a != b and (borders(before, a, b) or is_moved)
        }
    }
  }
}

proof fn pieces_are_connected(pieces: Regions) {
  claim is_each_connected(pieces.grid.bounds, pieces.grid.labels)

  labels = pieces.grid.labels
  prove every numbers: List<Label> {
    if keeps_together(numbers, pieces.grid.bounds, labels) { keeps_whole(numbers, labels) }
  } by {
    prove every i in 0..labels.size {
      if labels[i] != outside { numbers[i] == numbers[pieces.list[labels[i] - 1].first] }
    } by {
      regions.is_same_all_over(pieces, numbers, i)
    }
  }
}

// A group that has no neighbour is an island, so it's a whole block.
proof fn short_group_has_a_neighbour(groups: Groups, site: Site, minimum: Minimum, short: Number) {
  require groups.describes(site) and can_meet(site.pieces, site.rectangles, minimum)
  require short < groups.by_label.size and groups.by_label[short].is_short(minimum)
  claim any label: Number { borders(groups.by_label, short, label) }

  if any label: Number { borders(groups.by_label, short, label) } { return }
  pieces = site.pieces
  labels = group_labels(pieces, groups.merges)
  marks = squares_in(labels, short)
  prove every a in 0..labels.size {
    every b in 0..labels.size {
      if marks[a] and shares_side(pieces.bounds, a, b) { marks[b] == pieces.land()[b] }
    }
  }

  prove grid.is_island(marks, pieces.bounds, pieces.land()) and marks.has(true)
}

proof fn neighbour_is_not_gone(groups: Groups, pieces: Grid, group: Number, neighbour: Number) {
  require groups.is_sound(pieces) and borders(groups.by_label, group, neighbour)
  claim group != neighbour
    and neighbour < groups.by_label.size
    and groups.by_label[neighbour].area > 0
}

spec fn is_renamed(before: [Label], after: [Label], from: Number, into: Number) -> Bool {
  after.size == before.size and every i in 0..before.size {
    after[i] == if before[i] == from { into } else { before[i] }
  }
}

proof fn joining_keeps_connected(
  bounds: Bounds,
  before: [Label],
  after: [Label],
  from: Number,
  into: Number,
) {
  require is_renamed(before, after, from, into) and touches(bounds, before, from, into)
  require is_each_connected(bounds, before)
  claim is_each_connected(bounds, after)
}

proof fn merging_neighbours_is_sound(
  before: Groups,
  after: Groups,
  pieces: Grid,
  from: Number,
  into: Number,
) {
  require before.is_sound(pieces) and borders(before.by_label, from, into)
  require has_merged_sizes(before.by_label, after.by_label, from, into)
  require has_moved_borders(before.by_label, after.by_label, from, into, [])
  require after.merges == before.merges + [Merge { from, into }]
  claim after.is_sound(pieces)

  (old_labels, labels) = (group_labels(pieces, before.merges), group_labels(pieces, after.merges))
  prove every i in 0..labels.size {
    labels[i] == if old_labels[i] == from { into } else { old_labels[i] }
  } by {
    owner_joins(before.merges, [Merge { from, into }], pieces.labels[i])
  }

  prove every k in 1..after.by_label.size {
    after.by_label[k].area == labels.count(label => label == k)
  }

  prove has_real_borders(after.by_label, pieces.bounds, labels)
  prove has_every_border(after.by_label, pieces.bounds, labels)
  joining_keeps_connected(pieces.bounds, old_labels, labels, from, into)
}

proof fn pieces_have_their_frontages(groups: Groups, pieces: Regions, site: Site) {
  require site.pieces == pieces.grid
    and groups.merges.is_empty()
    and groups.by_label.size == pieces.list.size + 1
  require every k in 0..pieces.list.size {
    groups.by_label[k + 1].frontage
      == frontage_of(pieces.grid.squares_of(k + 1), pieces.grid.bounds, site.rectangles)
  }

  claim has_frontages(
    groups.by_label,
    pieces.grid.bounds,
    group_labels(pieces.grid, groups.merges),
    site.rectangles,
  )

  prove group_labels(pieces.grid, groups.merges) == pieces.grid.labels
}

proof fn merging_adds_frontages(
  before: Groups,
  after: Groups,
  site: Site,
  from: Number,
  into: Number,
) {
  require has_frontages(
    before.by_label,
    site.pieces.bounds,
    group_labels(site.pieces, before.merges),
    site.rectangles,
  )
  require from != into and has_merged_sizes(before.by_label, after.by_label, from, into)
  require after.merges == before.merges + [Merge { from, into }]
  claim has_frontages(
    after.by_label,
    site.pieces.bounds,
    group_labels(site.pieces, after.merges),
    site.rectangles,
  )

  (old_labels, labels) =
    (group_labels(site.pieces, before.merges), group_labels(site.pieces, after.merges))
  prove every i in 0..labels.size {
    labels[i] == if old_labels[i] == from { into } else { old_labels[i] }
  } by {
    owner_joins(before.merges, [Merge { from, into }], site.pieces.labels[i])
  }

  frontage.adds_up(
    squares_in(old_labels, from),
    squares_in(old_labels, into),
    squares_in(labels, into),
    site.pieces.bounds,
    site.rectangles,
  )
  prove not squares_in(labels, from).has(true)
}

proof fn count_within(labels: [Label], numbers: [Label], group: Int, parcel: Int) {
  require labels.size == numbers.size
  require every i in 0..labels.size { labels[i] != group or numbers[i] == parcel }
  claim labels.count(label => label == group) <= numbers.count(label => label == parcel)

  if labels.size > 0 {
    count_within(labels[..labels.size - 1], numbers[..labels.size - 1], group, parcel)
  }
}

spec fn is_relabelled(joined: [Label], labels: [Label], rings: [Label]) -> Bool {
  joined.size == labels.size and every i, label in labels { rings.get(label) == joined[i] }
}

// The stages that the squares go through: pieces, groups, rings and parcels.
spec data Merging {
  pieces: Grid,
  groups: Groups,
  rings: List<Label>,
  joined: Grid,
  parcels: Regions,
}

spec fn Merging.labels(self) -> [Label] { group_labels(@pieces, @groups.merges) }

spec fn Merging.neighbours(self) -> [List<Label>] {
  @groups.by_label.map(group => group.borders.keys())
}

spec fn Merging.is_sound(self) -> Bool {
  @pieces.is_whole()
    and has_no_hole(@pieces.bounds, @pieces.land())
    and @groups.is_sound(@pieces)
    and enclaves.are_rings(@rings, @neighbours())
    and is_relabelled(@joined.labels, @labels(), @rings)
    and grid.is_same_land(@parcels.grid, @pieces)
    and keeps_together(@parcels.grid.labels, @pieces.bounds, @joined.labels)
    and @parcels.mixes_no_labels(@joined)
}

proof fn neighbours_touch(merging: Merging, group: Int, next: Label) {
  require merging.is_sound()
    and 0 <= group < merging.rings.size
    and merging.neighbours()[group].has(next)
  claim next < merging.rings.size and next != group
  claim touches(
    merging.pieces.bounds,
    merging.labels(),
    max(Label(group), next),
    min(Label(group), next),
  )

  prove borders(merging.groups.by_label, Label(group), next)
  prove borders(merging.groups.by_label, next, Label(group))
}

proof fn groups_stay_whole(merging: Merging) {
  require merging.is_sound()
  claim keeps_whole(merging.parcels.grid.labels, merging.labels())

  prove keeps_together(merging.parcels.grid.labels, merging.pieces.bounds, merging.labels())
}

// The value that each group's first square has.
spec fn by_group<T: Exact>(values: [T], labels: [Label], count: Int, missing: T) -> [T] {
  range_list(0, count).map(group => {
    if group != outside and labels.find_where(label => label == group) is some(i) {
      values.get(i) else missing
    } else {
      missing
    }
  })
}

proof fn each_ring_is_a_parcel(merging: Merging) {
  require merging.is_sound()
  claim keeps_whole(merging.parcels.grid.labels, merging.joined.labels)

  groups_stay_whole(merging)
  (labels, parcels) = (merging.labels(), merging.parcels.grid.labels)
  numbers = by_group(parcels, labels, merging.rings.size, outside)
  prove every i, group in labels { numbers[group] == parcels[i] }
  prove every group, near in merging.neighbours() {
    every next in near {
      if merging.rings[next] == merging.rings[group] { numbers[next] == numbers[group] }
    }
  } by {
    neighbours_touch(merging, group, next)
  }

  prove enclaves.keeps_together(numbers, merging.neighbours(), merging.rings)
}

// Going north from any square leads from group to group, and in the end to the outside.
proof fn none_is_sealed_off(merging: Merging, marks: [Bool], i: Int) {
  require merging.is_sound() and enclaves.is_sealed(marks, merging.neighbours())
  require 0 <= i < merging.labels().size
  claim not marks[merging.labels()[i]]

  (bounds, labels) = (merging.pieces.bounds, merging.labels())
  above = i - (bounds.east - bounds.west)
  if above >= 0 {
    none_is_sealed_off(merging, marks, above)
    prove is_next_to(bounds, labels, i, labels[above])
  } else {
    prove is_next_to(bounds, labels, i, outside)
  }
}

proof fn nothing_is_shut_in(merging: Merging, k: Int, marks: List<Bool>) {
  require merging.is_sound() and 0 <= k < merging.parcels.list.size
  require grid.is_shut_in(marks, merging.pieces.bounds, merging.parcels.grid.squares_of(k + 1))
  claim not marks.has(true)

  (bounds, labels, parcels) = (merging.pieces.bounds, merging.labels(), merging.parcels.grid.labels)
  ring = merging.joined.labels[merging.parcels.list[k].first]
  each_ring_is_a_parcel(merging)
  prove ring != outside
  prove every i, group in labels { (parcels[i] == k + 1) == (merging.rings[group] == ring) }

  // Nothing outside the tract is marked, since the tract has no hole.
  beyond = range_list(0, marks.size).map(i => marks[i] and labels[i] == outside)
  prove grid.is_shut_in(beyond, bounds, merging.pieces.land())
  prove every i, group in labels { group != outside or not marks[i] } by { prove not beyond[i] }

  // A group is marked all over or not at all, so the marked groups are shut in.
  bits = marks.map(mark => if mark { Label(1) } else { Label(0) })
  prove keeps_together(bits, bounds, labels)
  prove keeps_whole(bits, labels)
  group_marks = by_group(marks, labels, merging.rings.size, false)
  prove every i, group in labels { group_marks[group] == marks[i] }
  prove every group, near in merging.neighbours() {
    every next in near {
      next < group_marks.size
        and (merging.rings[group] == ring
          or merging.rings[next] == ring
          or group_marks[next] == group_marks[group])
    }
  } by {
    neighbours_touch(merging, group, next)
  }

  prove enclaves.is_shut_in(group_marks, merging.neighbours(), merging.rings, ring)

  prove every i, group in labels { not enclaves.is_cut_off(group, merging.neighbours()) } by {
    prove every sealed: List<Bool> {
      if enclaves.is_sealed(sealed, merging.neighbours()) { not sealed[group] }
    } by {
      none_is_sealed_off(merging, sealed, i)
    }
  }
}

proof fn merging_is_right(merging: Merging, rectangles: [Bounds], minimum: Minimum) {
  require merging.is_sound()
  require every label in 1..merging.groups.by_label.size {
    not merging.groups.by_label[label].is_short(minimum)
  }

  require has_frontages(
    merging.groups.by_label,
    merging.pieces.bounds,
    merging.labels(),
    rectangles,
  )
  claim every parcel in merging.parcels.list { parcel.area >= minimum.area }
  claim every k in 0..merging.parcels.list.size {
    frontage_of(merging.parcels.grid.squares_of(k + 1), merging.pieces.bounds, rectangles)
      >= minimum.frontage
  }

  claim every k in 0..merging.parcels.list.size {
    has_no_hole(merging.pieces.bounds, merging.parcels.grid.squares_of(k + 1))
  }

  (labels, parcels) = (merging.labels(), merging.parcels)
  groups_stay_whole(merging)
  prove every k, parcel in parcels.list { parcel.area >= minimum.area } by {
    count_within(labels, parcels.grid.labels, labels[parcel.first], k + 1)
  }

  prove every k in 0..parcels.list.size {
    frontage_of(parcels.grid.squares_of(k + 1), merging.pieces.bounds, rectangles)
      >= minimum.frontage
  } by {
    group = labels[parcels.list[k].first]
    prove merging.groups.by_label[group].area > 0
    frontage.grows_with_squares(
      squares_in(labels, group),
      parcels.grid.squares_of(k + 1),
      merging.pieces.bounds,
      rectangles,
    )
  }

  prove every k in 0..parcels.list.size {
    every marks: List<Bool> {
      if grid.is_shut_in(marks, merging.pieces.bounds, parcels.grid.squares_of(k + 1)) {
        not marks.has(true)
      }
    }
  } by {
    nothing_is_shut_in(merging, k, marks)
  }
}
