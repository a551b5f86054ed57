// Cuts a finished parcel in two, along a grid line that the user chose.
part proofs/cut

import ./coverage { Coverage }
import ./frontage { frontage_of, is_known_around }
import ./geometry { Bounds, Point }
import ./grid { Grid, Label, Number, has_no_hole, keeps_together, outside, x_at, y_at }
import ./minimum { Minimum, Shortfall, are_parcels }
import ./regions { Regions }

pub table Side | opposite: Side {
  west         | :east
  east         | :west
  south        | :north
  north        | :south
}

pub table Axis | low: Side | high: Side {
  x            | :west     | :east
  y            | :south    | :north
}

pub type Wanted = Int where it >= 1

// Cuts `parcel` along the line where the coordinate on `axis` is `at`.
pub data Cut { parcel: Wanted, axis: Axis, at: Int }

pub Cut is Shown {
  fn text(self) -> Text { "{@parcel}:{@axis.name}={@at}" }
}

pub type Refusal =
  | no_such_parcel(count: Int)
  | all_on(Side)
  | in_pieces(Side, count: Int)
  | short(Side, Shortfall)

// `position` is where the cut comes in the list of them.
pub data RefusedCut { position: Size, reason: Refusal }

// The squares of each finished parcel, numbered afresh after any cuts. `origins` has the number of
// the parcel that each was cut from, or else the number that it had.
pub data Subdivision { lots: Regions, origins: List<Number> }

// Whether one parcel's land had a lower number than another's before any cut.
pub fn Subdivision.came_before(self, parcel: Number, other: Number) -> Bool {
  @origins[parcel - 1] < @origins[other - 1]
}

// Whether a square is east or north of the line.
spec fn Cut.is_high(self, bounds: Bounds, index: Int) -> Bool {
  if @axis == :x { x_at(bounds, index) >= @at } else { y_at(bounds, index) >= @at }
}

// Whether two squares share a parcel afterward just if they did before, and weren't on opposite
// sides of the line in the parcel that's cut.
spec fn Cut.parts_only_its_parcel(self, before: Grid, after: Grid) -> Bool {
  grid.is_same_land(after, before) and every i, label in before.labels {
    every j, other in before.labels {
      is_parted = label == @parcel and @is_high(before.bounds, i) != @is_high(before.bounds, j)
      (after.labels[i] == after.labels[j]) == (label == other and not is_parted)
    }
  }
}

spec fn Cut.has_land_on(self, lots: Grid, is_high: Bool) -> Bool {
  any i, label in lots.labels { label == @parcel and @is_high(lots.bounds, i) == is_high }
}

// Whether each parcel lies within the one that's given as its origin.
spec fn Subdivision.comes_from(self, before: Grid) -> Bool {
  grid.is_same_land(@lots.grid, before)
    and @origins.size == @lots.list.size
    and every i, label in @lots.grid.labels {
      label == outside or @origins[label - 1] == before.labels[i]
    }
}

// Makes the cuts in order. It takes the lots so that their grid can be freed.
pub fn cut_all(take lots: Regions, cuts: [Cut], roads: Coverage, minimum: Minimum) -> Subdivision {
  proved require are_parcels(lots, roads.rectangles, minimum)
  proved require is_known_around(roads, lots.grid.bounds)
  claim if cuts.is_empty() { succeeds and identical(result.lots, old lots) }
  claim if succeeds { are_parcels(result.lots, roads.rectangles, minimum) }
  claim if succeeds { result.comes_from((old lots).grid) }

  origins = List.filled_by(lots.list.size, k => Number(k + 1))
  var so_far = Subdivision { lots, origins }
  for position, cut in cuts {
    var next = cut.apply(take so_far.lots, roads, minimum) catch reason {
      fail RefusedCut { position, reason }
    }

    next.origins = next.origins.map(number => so_far.origins[number - 1])
    so_far = next
  }

  so_far
}

// Each part has to do as a parcel as it is, since merging it would change another parcel.
fn Cut.apply(self, take lots: Regions, roads: Coverage, minimum: Minimum) -> Subdivision {
  proved require are_parcels(lots, roads.rectangles, minimum)
  proved require is_known_around(roads, lots.grid.bounds)
  claim if succeeds { @parts_only_its_parcel((old lots).grid, result.lots.grid) }
  claim if succeeds {
    @has_land_on((old lots).grid, false) and @has_land_on((old lots).grid, true)
  }

  claim if succeeds { are_parcels(result.lots, roads.rectangles, minimum) }
  claim if succeeds { result.comes_from((old lots).grid) }

  if @parcel > lots.list.size { fail Refusal.no_such_parcel(lots.list.size) }
  (old_label, new_label) = (Label(@parcel), Label(lots.list.size + 1))
  halved = @relabel(lots, new_label)
  parts = Regions.of(halved)
  frontages = frontage.measure(parts, roads)
  labels = parts.list.map(part => halved.labels[part.first])
  halves = [(old_label, @axis.low), (new_label, @axis.high)]
  spec cutting = Cutting { cut: self, lots: old lots, halved, parts, labels }
  for done, (label, side) in halves {
    invariant done < 1 or cutting.is_one_parcel(old_label, roads.rectangles, minimum)
    invariant done < 2 or cutting.is_one_parcel(new_label, roads.rectangles, minimum)

    k = labels.find(label) else fail Refusal.all_on(side.opposite)
    pieces = labels.count(other => other == label)
    if pieces > 1 { fail Refusal.in_pieces(side, pieces) }
    if minimum.shortfall(parts.list[k].area, frontages[k]) is some(shortfall) {
      fail Refusal.short(side, shortfall)
    }
  }

  proof cutting_is_right(cutting, roads.rectangles, minimum)
  origins = labels.map(label => Number(if label == new_label { old_label } else { label }))
  Subdivision { lots: parts, origins }
}

// Gives the parcel's squares that are east or north of the line a label of their own.
fn Cut.relabel(self, take lots: Regions, new_label: Label) -> Grid {
  claim @has_halved((old lots).grid, result, new_label)

  squares = lots.grid
  labels = List.filled_by(squares.labels.size, index => {
    label = squares.labels[index]
    if label == @parcel and @is_beyond(squares.square_at(index)) { new_label } else { label }
  })

  Grid { bounds: squares.bounds, labels }
}

fn Cut.is_beyond(self, square: Point) -> Bool {
  match @axis {
    :x => square.x >= @at
    :y => square.y >= @at
  }
}
