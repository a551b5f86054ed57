// Why merging leaves no sliver. A sliver only joins a lot that it touches, so each lot stays
// connected, and its area is its count of squares. Taking in enclaves only joins whole lots, so
// each parcel holds at least one.
part of merge

// The lot that a piece is in after some merges.
spec fn owner(merges: [Merge], piece: Label) -> Label {
  claim (result == outside) == (piece == outside)

  first = merges.first() else return piece
  owner(merges[1..], if piece == first.from { first.into } else { piece })
}

proof fn owner_joins(first: [Merge], second: [Merge], piece: Label) {
  claim owner(first + second, piece) == owner(second, owner(first, piece))

  if first.first() is some(merge) {
    owner_joins(first[1..], second, if piece == merge.from { merge.into } else { piece })
  }
}

// The lot that each square is in after some merges.
spec fn lot_labels(pieces: Grid, merges: [Merge]) -> [Label] {
  pieces.labels.map(piece => owner(merges, piece))
}

// Whether the lots describe the squares truly, and each is in one piece.
spec fn Lots.is_sound(self, pieces: Grid) -> Bool {
  labels = lot_labels(pieces, @merges)
  has_areas(@by_label, labels)
    and has_real_borders(@by_label, pieces.bounds, labels)
    and is_each_connected(pieces.bounds, labels)
}

spec fn has_areas(lots: [Lot], labels: [Label]) -> Bool {
  0 < lots.size <= Label.max_value() + 1
    and (every label in labels { label < lots.size })
    and every k in 1..lots.size { lots[k].area == labels.count(label => label == k) }
}

spec fn borders(lots: [Lot], a: Label, b: Label) -> Bool {
  a < lots.size and lots[a].borders.has(b)
}

spec fn is_mutual(lots: [Lot]) -> Bool {
  every a: Label {
    every b: Label {
      if borders(lots, a, b) { a != b and borders(lots, b, a) }
    }
  }
}

spec fn has_real_borders(lots: [Lot], bounds: Bounds, labels: [Label]) -> Bool {
  is_mutual(lots) and every a: Number {
    every b: Number {
      if borders(lots, a, b) { touches(bounds, labels, a, b) }
    }
  }
}

spec fn touches(bounds: Bounds, labels: [Label], a: Int, b: Int) -> Bool {
  any i in 0..labels.size {
    any j in 0..labels.size {
      shares_side(bounds, i, j) and labels[i] == a and labels[j] == b
    }
  }
}

// Whether any numbering that keeps a lot's neighbouring squares together keeps all of it together.
spec fn is_each_connected(bounds: Bounds, labels: [Label]) -> Bool {
  every numbers: List<Label> {
    if keeps_together(numbers, bounds, labels) { keeps_whole(numbers, labels) }
  }
}

spec fn keeps_whole(numbers: [Label], labels: [Label]) -> Bool {
  numbers.size == labels.size and every i in 0..labels.size {
    every j in 0..labels.size {
      if labels[i] == labels[j] and labels[i] != outside { numbers[i] == numbers[j] }
    }
  }
}

// A lot that's gone has no area.
spec fn is_sliver(lot: Lot, min_area: Int) -> Bool { 0 < lot.area < min_area }

spec fn is_queued(lots: [Lot], min_area: Int, queue: [(Size, Number)]) -> Bool {
  every k in 1..lots.size {
    if is_sliver(lots[k], min_area) {
      k <= Label.max_value() and queue.has((lots[k].area, Number(k)))
    }
  }
}

spec fn has_merged_areas(before: [Lot], after: [Lot], from: Number, into: Number) -> Bool {
  after.size == before.size
    and from < before.size
    and into < before.size
    and after[from].area == 0
    and after[into].area == before[into].area + before[from].area
    and every k in 0..before.size { k == from or k == into or after[k].area == before[k].area }
}

// Whether `into` has taken over the neighbours of `from`, apart from those that are `left`.
spec fn has_moved_borders(
  before: [Lot],
  after: [Lot],
  from: Number,
  into: Number,
  left: [Label],
) -> Bool {
  every a: Label {
    every b: Label {
      is_moved = (a == into and borders(before, from, b) and not left.has(b))
        or (b == into and borders(before, from, a) and not left.has(a))
      borders(after, a, b)
        == if b == from {
          left.has(a)
        } else {
          a != from and a != b and (borders(before, a, b) or is_moved)
        }
    }
  }
}

proof fn pieces_are_connected(pieces: Regions) {
  claim is_each_connected(pieces.grid.bounds, pieces.grid.labels)

  labels = pieces.grid.labels
  prove every numbers: List<Label> {
    if keeps_together(numbers, pieces.grid.bounds, labels) { keeps_whole(numbers, labels) }
  } by {
    prove every i in 0..labels.size {
      if labels[i] != outside { numbers[i] == numbers[pieces.list[labels[i] - 1].first] }
    } by {
      regions.is_same_all_over(pieces, numbers, i)
    }
  }
}

spec fn is_renamed(before: [Label], after: [Label], from: Number, into: Number) -> Bool {
  after.size == before.size and every i in 0..before.size {
    after[i] == if before[i] == from { into } else { before[i] }
  }
}

proof fn renaming_moves_counts(
  before: [Label],
  after: [Label],
  from: Number,
  into: Number,
  k: Int,
) {
  require is_renamed(before, after, from, into) and from != into
  claim after.count(label => label == k)
    == if k == from {
      0
    } else {
      before.count(label => label == k)
        + if k == into { before.count(label => label == from) } else { 0 }
    }

  if before.size > 0 {
    renaming_moves_counts(before[..before.size - 1], after[..after.size - 1], from, into, k)
  }
}

proof fn joining_keeps_connected(
  bounds: Bounds,
  before: [Label],
  after: [Label],
  from: Number,
  into: Number,
) {
  require is_renamed(before, after, from, into) and touches(bounds, before, from, into)
  require is_each_connected(bounds, before)
  claim is_each_connected(bounds, after)

  prove every numbers: List<Label> {
    if keeps_together(numbers, bounds, after) { keeps_whole(numbers, after) }
  } by {
    prove keeps_together(numbers, bounds, before)
    prove keeps_whole(numbers, before)
  }
}

proof fn merging_neighbours_is_sound(
  before: Lots,
  after: Lots,
  pieces: Grid,
  from: Number,
  into: Number,
) {
  require before.is_sound(pieces) and borders(before.by_label, from, into)
  require has_merged_areas(before.by_label, after.by_label, from, into)
  require has_moved_borders(before.by_label, after.by_label, from, into, [])
  require after.merges == before.merges + [Merge { from, into }]
  claim after.is_sound(pieces)

  (old_labels, labels) = (lot_labels(pieces, before.merges), lot_labels(pieces, after.merges))
  prove every i in 0..labels.size {
    labels[i] == if old_labels[i] == from { into } else { old_labels[i] }
  } by {
    owner_joins(before.merges, [Merge { from, into }], pieces.labels[i])
  }

  prove every k in 1..after.by_label.size {
    after.by_label[k].area == labels.count(label => label == k)
  } by {
    renaming_moves_counts(old_labels, labels, from, into, k)
  }

  prove has_real_borders(after.by_label, pieces.bounds, labels)
  joining_keeps_connected(pieces.bounds, old_labels, labels, from, into)
}

proof fn count_within(labels: [Label], numbers: [Label], lot: Int, parcel: Int) {
  require labels.size == numbers.size
  require every i in 0..labels.size { labels[i] != lot or numbers[i] == parcel }
  claim labels.count(label => label == lot) <= numbers.count(label => label == parcel)

  if labels.size > 0 {
    count_within(labels[..labels.size - 1], numbers[..labels.size - 1], lot, parcel)
  }
}

spec fn is_relabelled(joined: [Label], labels: [Label], rings: [Label]) -> Bool {
  joined.size == labels.size and every i, label in labels { rings.get(label) == joined[i] }
}

proof fn holds_a_whole_lot(
  lots: Lots,
  pieces: Grid,
  rings: [Label],
  joined: Grid,
  parcels: Regions,
  k: Int,
  min_area: Int,
) {
  require lots.is_sound(pieces)
    and is_relabelled(joined.labels, lot_labels(pieces, lots.merges), rings)
  require every label in 1..lots.by_label.size { not is_sliver(lots.by_label[label], min_area) }
  require every lot, ring in rings { (ring == outside) == (lot == outside) }
  require grid.is_same_land(parcels.grid, pieces)
  require keeps_together(parcels.grid.labels, pieces.bounds, joined.labels)
  require 0 <= k < parcels.list.size
  claim parcels.list[k].area >= min_area

  labels = lot_labels(pieces, lots.merges)
  prove keeps_together(parcels.grid.labels, pieces.bounds, labels)
  count_within(labels, parcels.grid.labels, labels[parcels.list[k].first], k + 1)
}
