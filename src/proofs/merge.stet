// Why merging leaves no sliver. A sliver only joins a lot that it touches, so each lot stays
// connected, and its area is its count of squares. Taking in enclaves only joins whole lots, so
// each parcel holds at least one. And why it leaves no hole: the lots' borders are just those that
// their squares have, so a hole in a parcel would be a hole in the tract, or lots that are shut in.
part of merge

// The lot that a piece is in after some merges.
spec fn owner(merges: [Merge], piece: Label) -> Label {
  claim (result == outside) == (piece == outside)

  first = merges.first() else return piece
  owner(merges[1..], if piece == first.from { first.into } else { piece })
}

proof fn owner_joins(first: [Merge], second: [Merge], piece: Label) {
  claim owner(first + second, piece) == owner(second, owner(first, piece))

  if first.first() is some(merge) {
    owner_joins(first[1..], second, if piece == merge.from { merge.into } else { piece })
  }
}

// The lot that each square is in after some merges.
spec fn lot_labels(pieces: Grid, merges: [Merge]) -> [Label] {
  pieces.labels.map(piece => owner(merges, piece))
}

// Whether the lots describe the squares truly, and each is in one piece.
spec fn Lots.is_sound(self, pieces: Grid) -> Bool {
  labels = lot_labels(pieces, @merges)
  has_areas(@by_label, labels)
    and has_real_borders(@by_label, pieces.bounds, labels)
    and has_every_border(@by_label, pieces.bounds, labels)
    and is_each_connected(pieces.bounds, labels)
}

// What the lots are made from.
spec data Site { pieces: Grid, rectangles: List<Bounds> }

// Whether the lots are sound, and have their true frontages.
spec fn Lots.describes(self, site: Site) -> Bool {
  @is_sound(site.pieces)
    and has_frontages(
      @by_label,
      site.pieces.bounds,
      lot_labels(site.pieces, @merges),
      site.rectangles,
    )
}

spec fn squares_in(labels: [Label], lot: Int) -> [Bool] { labels.map(label => label == lot) }

spec fn has_frontages(lots: [Lot], bounds: Bounds, labels: [Label], rectangles: [Bounds]) -> Bool {
  every k in 1..lots.size {
    lots[k].frontage == frontage_of(squares_in(labels, k), bounds, rectangles)
  }
}

spec fn has_areas(lots: [Lot], labels: [Label]) -> Bool {
  0 < lots.size <= Label.max_value() + 1
    and (every label in labels { label < lots.size })
    and every k in 1..lots.size { lots[k].area == labels.count(label => label == k) }
}

spec fn borders(lots: [Lot], a: Label, b: Label) -> Bool {
  a < lots.size and lots[a].borders.has(b)
}

spec fn is_mutual(lots: [Lot]) -> Bool {
  every a: Label {
    every b: Label {
      if borders(lots, a, b) { a != b and borders(lots, b, a) }
    }
  }
}

spec fn has_real_borders(lots: [Lot], bounds: Bounds, labels: [Label]) -> Bool {
  is_mutual(lots) and every a: Number {
    every b: Label {
      if borders(lots, a, b) { touches(bounds, labels, a, b) }
    }
  }
}

spec fn has_every_border(lots: [Lot], bounds: Bounds, labels: [Label]) -> Bool {
  every i, a in labels {
    every b: Label {
      if a != outside and a != b and is_next_to(bounds, labels, i, b) { borders(lots, a, b) }
    }
  }
}

// Whether the squares before `done` have had their borders with lower labels counted.
spec fn has_counted(lots: [Lot], bounds: Bounds, labels: [Label], done: Int) -> Bool {
  every i, a in labels {
    every b: Label {
      if i < done and b < a and is_next_to(bounds, labels, i, b) { borders(lots, a, b) }
    }
  }
}

// An edge with a higher label beyond it was counted from the other side.
proof fn counting_finds_every_border(lots: [Lot], bounds: Bounds, labels: [Label]) {
  require is_mutual(lots) and has_counted(lots, bounds, labels, labels.size)
  claim has_every_border(lots, bounds, labels)

  // This names the square that the edge was counted from.
  prove every i in 0..labels.size {
    every j in 0..labels.size {
      if shares_side(bounds, i, j) and labels[i] < labels[j] { borders(lots, labels[i], labels[j]) }
    }
  } by {
    prove is_next_to(bounds, labels, j, labels[i])
  }
}

spec fn touches(bounds: Bounds, labels: [Label], a: Label, b: Label) -> Bool {
  any i in 0..labels.size { labels[i] == a and is_next_to(bounds, labels, i, b) }
}

spec fn is_next_to(bounds: Bounds, labels: [Label], square: Int, label: Label) -> Bool {
  (label == outside and is_on_edge(bounds, square))
    or any j in 0..labels.size { shares_side(bounds, square, j) and labels[j] == label }
}

// Whether any numbering that keeps a lot's neighbouring squares together keeps all of it together.
spec fn is_each_connected(bounds: Bounds, labels: [Label]) -> Bool {
  every numbers: List<Label> {
    if keeps_together(numbers, bounds, labels) { keeps_whole(numbers, labels) }
  }
}

spec fn keeps_whole(numbers: [Label], labels: [Label]) -> Bool {
  numbers.size == labels.size and every i in 0..labels.size {
    every j in 0..labels.size {
      if labels[i] == labels[j] and labels[i] != outside { numbers[i] == numbers[j] }
    }
  }
}

spec fn is_queued(lots: [Lot], minimum: Minimum, queue: [(Size, Number)]) -> Bool {
  every k in 1..lots.size {
    if lots[k].is_short(minimum) {
      k <= Label.max_value() and queue.has((lots[k].area, Number(k)))
    }
  }
}

// Whether a lot that was queued with some area is still short, unless its area has changed since.
// A lot only grows, until it's gone.
spec fn is_current_or_stale(lots: [Lot], minimum: Minimum, area: Size, label: Number) -> Bool {
  area > 0
    and label < lots.size
    and (lots[label].area == 0
      or lots[label].area > area
      or (lots[label].area == area and lots[label].is_short(minimum)))
}

spec fn has_merged_sizes(before: [Lot], after: [Lot], from: Number, into: Number) -> Bool {
  after.size == before.size
    and from < before.size
    and into < before.size
    and after[from].area == 0
    and after[into].area == before[into].area + before[from].area
    and after[from].frontage == 0
    and after[into].frontage == before[into].frontage + before[from].frontage
    and every k in 0..before.size {
      k == from
        or k == into
        or (after[k].area == before[k].area and after[k].frontage == before[k].frontage)
    }
}

// Whether `into` has taken over the neighbours of `from`, apart from those that are `left`.
spec fn has_moved_borders(
  before: [Lot],
  after: [Lot],
  from: Number,
  into: Number,
  left: [Label],
) -> Bool {
  every a: Label {
    every b: Label {
      is_moved = (a == into and borders(before, from, b) and not left.has(b))
        or (b == into and borders(before, from, a) and not left.has(a))
      borders(after, a, b)
        == if b == from {
          left.has(a)
        } else {
          a != from and a != b and (borders(before, a, b) or is_moved)
        }
    }
  }
}

proof fn pieces_are_connected(pieces: Regions) {
  claim is_each_connected(pieces.grid.bounds, pieces.grid.labels)

  labels = pieces.grid.labels
  prove every numbers: List<Label> {
    if keeps_together(numbers, pieces.grid.bounds, labels) { keeps_whole(numbers, labels) }
  } by {
    prove every i in 0..labels.size {
      if labels[i] != outside { numbers[i] == numbers[pieces.list[labels[i] - 1].first] }
    } by {
      regions.is_same_all_over(pieces, numbers, i)
    }
  }
}

// A lot that has no neighbour is an island, so it's a whole block.
proof fn short_lot_has_a_neighbour(lots: Lots, site: Site, minimum: Minimum, short: Number) {
  require lots.describes(site) and can_meet(site.pieces, site.rectangles, minimum)
  require short < lots.by_label.size and lots.by_label[short].is_short(minimum)
  claim any label: Number { borders(lots.by_label, short, label) }

  if any label: Number { borders(lots.by_label, short, label) } { return }
  pieces = site.pieces
  labels = lot_labels(pieces, lots.merges)
  marks = squares_in(labels, short)
  prove every a in 0..labels.size {
    every b in 0..labels.size {
      if marks[a] and shares_side(pieces.bounds, a, b) { marks[b] == pieces.land()[b] }
    }
  }

  prove grid.is_island(marks, pieces.bounds, pieces.land()) and marks.has(true)
}

proof fn neighbour_is_not_gone(lots: Lots, pieces: Grid, lot: Number, neighbour: Number) {
  require lots.is_sound(pieces) and borders(lots.by_label, lot, neighbour)
  claim lot != neighbour and neighbour < lots.by_label.size and lots.by_label[neighbour].area > 0
}

spec fn is_renamed(before: [Label], after: [Label], from: Number, into: Number) -> Bool {
  after.size == before.size and every i in 0..before.size {
    after[i] == if before[i] == from { into } else { before[i] }
  }
}

proof fn joining_keeps_connected(
  bounds: Bounds,
  before: [Label],
  after: [Label],
  from: Number,
  into: Number,
) {
  require is_renamed(before, after, from, into) and touches(bounds, before, from, into)
  require is_each_connected(bounds, before)
  claim is_each_connected(bounds, after)
}

proof fn merging_neighbours_is_sound(
  before: Lots,
  after: Lots,
  pieces: Grid,
  from: Number,
  into: Number,
) {
  require before.is_sound(pieces) and borders(before.by_label, from, into)
  require has_merged_sizes(before.by_label, after.by_label, from, into)
  require has_moved_borders(before.by_label, after.by_label, from, into, [])
  require after.merges == before.merges + [Merge { from, into }]
  claim after.is_sound(pieces)

  (old_labels, labels) = (lot_labels(pieces, before.merges), lot_labels(pieces, after.merges))
  prove every i in 0..labels.size {
    labels[i] == if old_labels[i] == from { into } else { old_labels[i] }
  } by {
    owner_joins(before.merges, [Merge { from, into }], pieces.labels[i])
  }

  prove every k in 1..after.by_label.size {
    after.by_label[k].area == labels.count(label => label == k)
  }

  prove has_real_borders(after.by_label, pieces.bounds, labels)
  prove has_every_border(after.by_label, pieces.bounds, labels)
  joining_keeps_connected(pieces.bounds, old_labels, labels, from, into)
}

proof fn pieces_have_their_frontages(lots: Lots, pieces: Regions, site: Site) {
  require site.pieces == pieces.grid
    and lots.merges.is_empty()
    and lots.by_label.size == pieces.list.size + 1
  require every k in 0..pieces.list.size {
    lots.by_label[k + 1].frontage
      == frontage_of(pieces.grid.squares_of(k + 1), pieces.grid.bounds, site.rectangles)
  }

  claim has_frontages(
    lots.by_label,
    pieces.grid.bounds,
    lot_labels(pieces.grid, lots.merges),
    site.rectangles,
  )

  prove lot_labels(pieces.grid, lots.merges) == pieces.grid.labels
}

proof fn merging_adds_frontages(before: Lots, after: Lots, site: Site, from: Number, into: Number) {
  require has_frontages(
    before.by_label,
    site.pieces.bounds,
    lot_labels(site.pieces, before.merges),
    site.rectangles,
  )
  require from != into and has_merged_sizes(before.by_label, after.by_label, from, into)
  require after.merges == before.merges + [Merge { from, into }]
  claim has_frontages(
    after.by_label,
    site.pieces.bounds,
    lot_labels(site.pieces, after.merges),
    site.rectangles,
  )

  (old_labels, labels) =
    (lot_labels(site.pieces, before.merges), lot_labels(site.pieces, after.merges))
  prove every i in 0..labels.size {
    labels[i] == if old_labels[i] == from { into } else { old_labels[i] }
  } by {
    owner_joins(before.merges, [Merge { from, into }], site.pieces.labels[i])
  }

  frontage.adds_up(
    squares_in(old_labels, from),
    squares_in(old_labels, into),
    squares_in(labels, into),
    site.pieces.bounds,
    site.rectangles,
  )
  prove not squares_in(labels, from).has(true)
}

proof fn count_within(labels: [Label], numbers: [Label], lot: Int, parcel: Int) {
  require labels.size == numbers.size
  require every i in 0..labels.size { labels[i] != lot or numbers[i] == parcel }
  claim labels.count(label => label == lot) <= numbers.count(label => label == parcel)

  if labels.size > 0 {
    count_within(labels[..labels.size - 1], numbers[..labels.size - 1], lot, parcel)
  }
}

spec fn is_relabelled(joined: [Label], labels: [Label], rings: [Label]) -> Bool {
  joined.size == labels.size and every i, label in labels { rings.get(label) == joined[i] }
}

// The stages that the squares go through: pieces, lots, rings and parcels.
spec data Merging { pieces: Grid, lots: Lots, rings: List<Label>, joined: Grid, parcels: Regions }

spec fn Merging.labels(self) -> [Label] { lot_labels(@pieces, @lots.merges) }

spec fn Merging.neighbours(self) -> [List<Label>] { @lots.by_label.map(lot => lot.borders.keys()) }

spec fn Merging.is_sound(self) -> Bool {
  @pieces.is_whole()
    and has_no_hole(@pieces.bounds, @pieces.land())
    and @lots.is_sound(@pieces)
    and enclaves.are_rings(@rings, @neighbours())
    and is_relabelled(@joined.labels, @labels(), @rings)
    and grid.is_same_land(@parcels.grid, @pieces)
    and keeps_together(@parcels.grid.labels, @pieces.bounds, @joined.labels)
    and @parcels.mixes_no_labels(@joined)
}

proof fn neighbours_touch(merging: Merging, lot: Int, next: Label) {
  require merging.is_sound()
    and 0 <= lot < merging.rings.size
    and merging.neighbours()[lot].has(next)
  claim next < merging.rings.size and next != lot
  claim touches(
    merging.pieces.bounds,
    merging.labels(),
    max(Label(lot), next),
    min(Label(lot), next),
  )

  prove borders(merging.lots.by_label, Label(lot), next)
  prove borders(merging.lots.by_label, next, Label(lot))
}

proof fn lots_stay_whole(merging: Merging) {
  require merging.is_sound()
  claim keeps_whole(merging.parcels.grid.labels, merging.labels())

  prove keeps_together(merging.parcels.grid.labels, merging.pieces.bounds, merging.labels())
}

// The value that each lot's first square has.
spec fn by_lot<T: Exact>(values: [T], labels: [Label], count: Int, missing: T) -> [T] {
  range_list(0, count).map(lot => {
    if lot != outside and labels.find_where(label => label == lot) is some(i) {
      values.get(i) else missing
    } else {
      missing
    }
  })
}

proof fn each_ring_is_a_parcel(merging: Merging) {
  require merging.is_sound()
  claim keeps_whole(merging.parcels.grid.labels, merging.joined.labels)

  lots_stay_whole(merging)
  (labels, parcels) = (merging.labels(), merging.parcels.grid.labels)
  numbers = by_lot(parcels, labels, merging.rings.size, outside)
  prove every i, lot in labels { numbers[lot] == parcels[i] }
  prove every lot, near in merging.neighbours() {
    every next in near {
      if merging.rings[next] == merging.rings[lot] { numbers[next] == numbers[lot] }
    }
  } by {
    neighbours_touch(merging, lot, next)
  }

  prove enclaves.keeps_together(numbers, merging.neighbours(), merging.rings)
}

// Going north from any square leads from lot to lot, and in the end to the outside.
proof fn none_is_sealed_off(merging: Merging, marks: [Bool], i: Int) {
  require merging.is_sound() and enclaves.is_sealed(marks, merging.neighbours())
  require 0 <= i < merging.labels().size
  claim not marks[merging.labels()[i]]

  (bounds, labels) = (merging.pieces.bounds, merging.labels())
  above = i - (bounds.east - bounds.west)
  if above >= 0 {
    none_is_sealed_off(merging, marks, above)
    prove is_next_to(bounds, labels, i, labels[above])
  } else {
    prove is_next_to(bounds, labels, i, outside)
  }
}

proof fn nothing_is_shut_in(merging: Merging, k: Int, marks: List<Bool>) {
  require merging.is_sound() and 0 <= k < merging.parcels.list.size
  require grid.is_shut_in(marks, merging.pieces.bounds, merging.parcels.grid.squares_of(k + 1))
  claim not marks.has(true)

  (bounds, labels, parcels) = (merging.pieces.bounds, merging.labels(), merging.parcels.grid.labels)
  ring = merging.joined.labels[merging.parcels.list[k].first]
  each_ring_is_a_parcel(merging)
  prove ring != outside
  prove every i, lot in labels { (parcels[i] == k + 1) == (merging.rings[lot] == ring) }

  // Nothing outside the tract is marked, since the tract has no hole.
  beyond = range_list(0, marks.size).map(i => marks[i] and labels[i] == outside)
  prove grid.is_shut_in(beyond, bounds, merging.pieces.land())
  prove every i, lot in labels { lot != outside or not marks[i] } by { prove not beyond[i] }

  // A lot is marked all over or not at all, so the marked lots are shut in.
  bits = marks.map(mark => if mark { Label(1) } else { Label(0) })
  prove keeps_together(bits, bounds, labels)
  prove keeps_whole(bits, labels)
  lot_marks = by_lot(marks, labels, merging.rings.size, false)
  prove every i, lot in labels { lot_marks[lot] == marks[i] }
  prove every lot, near in merging.neighbours() {
    every next in near {
      next < lot_marks.size
        and (merging.rings[lot] == ring
          or merging.rings[next] == ring
          or lot_marks[next] == lot_marks[lot])
    }
  } by {
    neighbours_touch(merging, lot, next)
  }

  prove enclaves.is_shut_in(lot_marks, merging.neighbours(), merging.rings, ring)

  prove every i, lot in labels { not enclaves.is_cut_off(lot, merging.neighbours()) } by {
    prove every sealed: List<Bool> {
      if enclaves.is_sealed(sealed, merging.neighbours()) { not sealed[lot] }
    } by {
      none_is_sealed_off(merging, sealed, i)
    }
  }
}

proof fn merging_is_right(merging: Merging, rectangles: [Bounds], minimum: Minimum) {
  require merging.is_sound()
  require every label in 1..merging.lots.by_label.size {
    not merging.lots.by_label[label].is_short(minimum)
  }

  require has_frontages(merging.lots.by_label, merging.pieces.bounds, merging.labels(), rectangles)
  claim every parcel in merging.parcels.list { parcel.area >= minimum.area }
  claim every k in 0..merging.parcels.list.size {
    frontage_of(merging.parcels.grid.squares_of(k + 1), merging.pieces.bounds, rectangles)
      >= minimum.frontage
  }

  claim every k in 0..merging.parcels.list.size {
    has_no_hole(merging.pieces.bounds, merging.parcels.grid.squares_of(k + 1))
  }

  (labels, parcels) = (merging.labels(), merging.parcels)
  lots_stay_whole(merging)
  prove every k, parcel in parcels.list { parcel.area >= minimum.area } by {
    count_within(labels, parcels.grid.labels, labels[parcel.first], k + 1)
  }

  prove every k in 0..parcels.list.size {
    frontage_of(parcels.grid.squares_of(k + 1), merging.pieces.bounds, rectangles)
      >= minimum.frontage
  } by {
    lot = labels[parcels.list[k].first]
    prove merging.lots.by_label[lot].area > 0
    frontage.grows_with_squares(
      squares_in(labels, lot),
      parcels.grid.squares_of(k + 1),
      merging.pieces.bounds,
      rectangles,
    )
  }

  prove every k in 0..parcels.list.size {
    every marks: List<Bool> {
      if grid.is_shut_in(marks, merging.pieces.bounds, parcels.grid.squares_of(k + 1)) {
        not marks.has(true)
      }
    }
  } by {
    nothing_is_shut_in(merging, k, marks)
  }
}
