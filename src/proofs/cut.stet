// Why a cut leaves parcels. Every other parcel is connected and keeps one label, so it's one region
// again. A part has no hole, since its parcel had none, and from beyond the line there's a straight
// way out.
part of cut

spec fn Cut.has_halved(self, before: Grid, halved: Grid, new_label: Int) -> Bool {
  halved.bounds == before.bounds
    and halved.labels.size == before.labels.size
    and every i, label in before.labels {
      halved.labels[i]
        == if label == @parcel and @is_high(before.bounds, i) { new_label } else { label }
    }
}

// The stages that the squares go through. `labels` has what each of the parts has in `halved`.
spec data Cutting { cut: Cut, lots: Regions, halved: Grid, parts: Regions, labels: List<Label> }

spec fn Cutting.new_label(self) -> Int { @lots.list.size + 1 }

spec fn Cutting.is_half(self, label: Label) -> Bool {
  label == @cut.parcel or label == @new_label()
}

spec fn Cutting.is_sound(self) -> Bool {
  @cut.parcel <= @lots.list.size
    and @cut.has_halved(@lots.grid, @halved, @new_label())
    and grid.is_same_land(@parts.grid, @halved)
    and keeps_together(@parts.grid.labels, @halved.bounds, @halved.labels)
    and @parts.mixes_no_labels(@halved)
    and @labels.size == @parts.list.size
    and (every k, part in @parts.list { @labels[k] == @halved.labels[part.first] })
    and @labels.count(label => label == @cut.parcel) == 1
    and @labels.count(label => label == @new_label()) == 1
}

proof fn only_one(labels: [Label], wanted: Int, a: Int, b: Int) {
  require 0 <= a < labels.size and 0 <= b < labels.size
  require labels[a] == wanted and labels[b] == wanted
  claim a == b or labels.count(label => label == wanted) > 1

  last = labels.size - 1
  if a < last and b < last { only_one(labels[..last], wanted, a, b) }
}

proof fn each_label_is_one_part(cutting: Cutting, i: Int, j: Int) {
  require cutting.is_sound()
  require 0 <= i < cutting.halved.labels.size and 0 <= j < cutting.halved.labels.size
  claim (cutting.parts.grid.labels[i] == cutting.parts.grid.labels[j])
    == (cutting.halved.labels[i] == cutting.halved.labels[j])

  (halved, parts) = (cutting.halved.labels, cutting.parts.grid.labels)
  if halved[i] != halved[j] or halved[i] == outside { return }
  if cutting.is_half(halved[i]) {
    // The cut was refused unless each half is one part.
    only_one(cutting.labels, halved[i], parts[i] - 1, parts[j] - 1)
  } else {
    others = range_list(0, parts.size).map(at => {
      if cutting.lots.grid.labels[at] == cutting.cut.parcel { outside } else { parts[at] }
    })

    regions.is_same_all_over(cutting.lots, others, i)
    regions.is_same_all_over(cutting.lots, others, j)
  }
}

// If the walls are all on one side of the line, nothing on the other side is shut in.
proof fn has_a_way_out(
  cut: Cut,
  lots: Grid,
  walls: [Bool],
  marks: [Bool],
  is_high: Bool,
  x: Int,
  y: Int,
) {
  require lots.is_whole() and walls.size == lots.labels.size and lots.bounds.has_square(x, y)
  require every i, is_wall in walls { not is_wall or cut.is_high(lots.bounds, i) == is_high }
  require grid.is_shut_in(marks, lots.bounds, walls)
  require ((if cut.axis == :x { x } else { y }) >= cut.at) != is_high
  decreases if cut.axis == :x {
    if is_high { x - lots.bounds.west } else { lots.bounds.east - x }
  } else {
    if is_high { y - lots.bounds.south } else { lots.bounds.north - y }
  }

  claim not grid.is_marked(marks, lots.bounds, x, y)

  step = if is_high { -1 } else { 1 }
  (next_x, next_y) = if cut.axis == :x { (x + step, y) } else { (x, y + step) }
  grid.square_has_index(lots, x, y)
  if lots.bounds.has_square(next_x, next_y) {
    has_a_way_out(cut, lots, walls, marks, is_high, next_x, next_y)
    grid.shares_side_if_beside(
      lots,
      grid.index_at(lots.bounds, x, y),
      grid.index_at(lots.bounds, next_x, next_y),
    )
  }
}

proof fn half_has_no_hole(cut: Cut, lots: Grid, whole: [Bool], half: [Bool], is_high: Bool) {
  require lots.is_whole() and whole.size == lots.labels.size and half.size == whole.size
  require every i, is_in in half {
    is_in == (whole[i] and cut.is_high(lots.bounds, i) == is_high)
  }

  require has_no_hole(lots.bounds, whole)
  claim has_no_hole(lots.bounds, half)

  prove every marks: List<Bool> {
    if grid.is_shut_in(marks, lots.bounds, half) { not marks.has(true) }
  } by {
    prove every i in 0..marks.size {
      if cut.is_high(lots.bounds, i) != is_high { not marks[i] }
    } by {
      has_a_way_out(cut, lots, half, marks, is_high, x_at(lots.bounds, i), y_at(lots.bounds, i))
    }

    // So no mark is in the other half, and the whole parcel would shut them in.
    prove grid.is_shut_in(marks, lots.bounds, whole)
  }
}

proof fn same_count(labels: [Label], numbers: [Label], label: Int, number: Int) {
  require labels.size == numbers.size
  require every i in 0..labels.size { (labels[i] == label) == (numbers[i] == number) }
  claim labels.count(other => other == label) == numbers.count(other => other == number)

  last = labels.size - 1
  if last >= 0 { same_count(labels[..last], numbers[..last], label, number) }
}

spec fn Cutting.meets(self, k: Int, rectangles: [Bounds], minimum: Minimum) -> Bool {
  0 <= k < @parts.list.size
    and @parts.list[k].area >= minimum.area
    and frontage_of(@parts.grid.squares_of(k + 1), @parts.grid.bounds, rectangles)
      >= minimum.frontage
}

// Whether just one of the parts has a label, and it meets the minimum.
spec fn Cutting.is_one_parcel(self, wanted: Int, rectangles: [Bounds], minimum: Minimum) -> Bool {
  @labels.count(label => label == wanted) == 1
    and any k, label in @labels { label == wanted and @meets(k, rectangles, minimum) }
}

proof fn part_is_a_parcel(cutting: Cutting, rectangles: [Bounds], minimum: Minimum, k: Int) {
  require cutting.is_sound() and are_parcels(cutting.lots, rectangles, minimum)
  require 0 <= k < cutting.labels.size
  claim has_no_hole(cutting.parts.grid.bounds, cutting.parts.grid.squares_of(k + 1))
  claim cutting.is_half(cutting.labels[k]) or cutting.meets(k, rectangles, minimum)

  (lots, parts, label) = (cutting.lots.grid, cutting.parts.grid, cutting.labels[k])
  prove every i, number in parts.labels {
    (number == k + 1) == (cutting.halved.labels[i] == label)
  } by {
    each_label_is_one_part(cutting, i, cutting.parts.list[k].first)
  }

  if cutting.is_half(label) {
    half_has_no_hole(
      cutting.cut,
      lots,
      lots.squares_of(cutting.cut.parcel),
      parts.squares_of(k + 1),
      label == cutting.new_label(),
    )
  } else {
    prove parts.squares_of(k + 1) == lots.squares_of(label)
    same_count(lots.labels, parts.labels, label, k + 1)
  }
}

proof fn cutting_is_right(cutting: Cutting, rectangles: [Bounds], minimum: Minimum) {
  require cutting.is_sound() and are_parcels(cutting.lots, rectangles, minimum)
  require cutting.is_one_parcel(cutting.cut.parcel, rectangles, minimum)
  require cutting.is_one_parcel(cutting.new_label(), rectangles, minimum)
  claim cutting.cut.has_land_on(cutting.lots.grid, false)
  claim cutting.cut.has_land_on(cutting.lots.grid, true)
  claim cutting.cut.parts_only_its_parcel(cutting.lots.grid, cutting.parts.grid)
  claim are_parcels(cutting.parts, rectangles, minimum)

  (halved, parts) = (cutting.halved.labels, cutting.parts.grid.labels)
  prove every i in 0..parts.size {
    every j in 0..parts.size { (parts[i] == parts[j]) == (halved[i] == halved[j]) }
  } by {
    each_label_is_one_part(cutting, i, j)
  }

  prove every k in 0..cutting.labels.size {
    has_no_hole(cutting.parts.grid.bounds, cutting.parts.grid.squares_of(k + 1))
      and cutting.meets(k, rectangles, minimum)
  } by {
    part_is_a_parcel(cutting, rectangles, minimum, k)
    prove every other, label in cutting.labels {
      if label == cutting.labels[k] and cutting.is_half(label) { other == k }
    } by {
      only_one(cutting.labels, label, other, k)
    }
  }
}
