// Cuts a finished parcel in two, along a grid line that the user chose.
part proofs/split

import system
import ./coverage { Coverage }
import ./frontage { frontage_of, is_known_around }
import ./geometry { Bounds, Point }
import ./grid { Grid, Label, Number, has_no_hole, keeps_together, outside, x_at, y_at }
import ./minimum { Minimum, Shortfall, are_parcels }
import ./regions { Regions }

type Side = west | east | south | north

table Axis | low: Side | high: Side {
  x        | :west     | :east
  y        | :south    | :north
}

type Wanted = Int where it >= 1

// Cuts `parcel` along the line where the coordinate on `axis` is `at`. `written` has the parcel and
// the line as the user put them.
pub type Split { parcel: Wanted, axis: Axis, at: Int, written: (Text, Text) }

pub Split is Shown {
  fn text(self) -> Text { "{@written.0}:{@written.1}" }
}

// The split with no plus sign or leading zeros.
pub fn Split.plain_text(self) -> Text { "{@parcel}:{@axis.name}={@at}" }

pub Split is FromText {
  misfit = "must be like 4:x=1150 or 4:y=900, with a parcel number of at least 1"

  fn read(text: Str) -> Split? {
    (parcel, some(line)) = text.cut(':') else return none
    (axis, some(at)) = line.cut('=') else return none
    Split {
      parcel: try Wanted.of(try whole_number(parcel)),
      axis: try Axis.from_name(axis),
      at: try whole_number(at),
      written: (parcel, line),
    }
  }
}

// A number that's too long for an Int is well formed too. It's past every parcel and every square,
// just as the nearest Int is.
fn whole_number(text: Str) -> Int? {
  digits = text.strip_prefix("-") else text.trim_prefix("+")
  if digits.is_empty() or not digits.bytes.all(byte => byte.is_digit()) { return none }
  text.to_int() else if text.starts_with("-") { Int.min_value() } else { Int.max_value() }
}

type Refusal =
  | no_such_parcel(count: Int)
  | all_on(Side)
  | in_pieces(Side, count: Int)
  | short(Side, Shortfall)

pub type SplitError { split: Split, reason: Refusal }

pub SplitError is Shown {
  fn text(self) -> LogLine {
    (parcel, line) =
      (system.unquoted_line(@split.written.0), system.unquoted_line(@split.written.1))
    why: LogLine = match @reason {
      :no_such_parcel(count) => "there's no such parcel, as the last is number {count}"
      :all_on(side) => "all of it lies {side.name} of the line"
      :in_pieces(side, count) => "its {side.name} part would be in {count} pieces"
      :short(side, shortfall) => "its {side.name} part would be under {shortfall}"
    }

    "can't split parcel {parcel} along {line}: {why}"
  }
}

fn Split.refused(self, reason: Refusal) -> SplitError { SplitError { split: self, reason } }

// Parcels that are numbered afresh. `origins` has the number of the one that each was cut from, or
// else the number that it had.
pub data Renumbered { lots: Regions, origins: List<Number> }

// Whether a square is east or north of the line.
spec fn Split.is_high(self, bounds: Bounds, index: Int) -> Bool {
  if @axis == :x { x_at(bounds, index) >= @at } else { y_at(bounds, index) >= @at }
}

// Whether two squares share a parcel afterward just if they did before, and weren't on opposite
// sides of the line in the parcel that's cut.
spec fn Split.parts_only_its_parcel(self, before: Grid, after: Grid) -> Bool {
  grid.is_same_land(after, before) and every i, label in before.labels {
    every j, other in before.labels {
      is_parted = label == @parcel and @is_high(before.bounds, i) != @is_high(before.bounds, j)
      (after.labels[i] == after.labels[j]) == (label == other and not is_parted)
    }
  }
}

spec fn Split.has_land_on(self, lots: Grid, is_high: Bool) -> Bool {
  any i, label in lots.labels { label == @parcel and @is_high(lots.bounds, i) == is_high }
}

// Whether each parcel lies within the one that's given as its origin.
spec fn Renumbered.comes_from(self, before: Grid) -> Bool {
  grid.is_same_land(@lots.grid, before)
    and @origins.size == @lots.list.size
    and every i, label in @lots.grid.labels {
      label == outside or @origins[label - 1] == before.labels[i]
    }
}

// Makes the cuts in order. It takes the lots so that their grid can be freed.
pub fn cut_all(
  take lots: Regions,
  splits: [Split],
  roads: Coverage,
  minimum: Minimum,
) -> Renumbered {
  proved require are_parcels(lots, roads.rectangles, minimum)
  proved require is_known_around(roads, lots.grid.bounds)
  claim if splits.is_empty() { succeeds and identical(result.lots, old lots) }
  claim if succeeds { are_parcels(result.lots, roads.rectangles, minimum) }
  claim if succeeds { result.comes_from((old lots).grid) }

  var origins = List.filled_by(lots.list.size, k => Number(k + 1)), parcels = lots
  for split in splits {
    Renumbered { lots: parts, origins: latest } = split.cut(parcels, roads, minimum)
    origins = latest.map(number => origins[number - 1])
    parcels = parts
  }

  Renumbered { lots: parcels, origins }
}

// Each part has to do as a parcel as it is, since merging it would change another parcel.
fn Split.cut(self, take lots: Regions, roads: Coverage, minimum: Minimum) -> Renumbered {
  proved require are_parcels(lots, roads.rectangles, minimum)
  proved require is_known_around(roads, lots.grid.bounds)
  claim if succeeds { @parts_only_its_parcel((old lots).grid, result.lots.grid) }
  claim if succeeds {
    @has_land_on((old lots).grid, false) and @has_land_on((old lots).grid, true)
  }

  claim if succeeds { are_parcels(result.lots, roads.rectangles, minimum) }
  claim if succeeds { result.comes_from((old lots).grid) }

  if @parcel > lots.list.size { fail @refused(:no_such_parcel(lots.list.size)) }
  (low, high) = (Label(@parcel), Label(lots.list.size + 1))
  halved = @relabel(lots, high)
  parts = Regions.of(halved)
  frontages = frontage.measure(parts, roads)
  labels = parts.list.map(part => halved.labels[part.first])
  halves = [(low, @axis.low, @axis.high), (high, @axis.high, @axis.low)]
  spec cutting = Cutting { split: self, lots: old lots, halved, parts, labels }
  for done, (label, side, other_side) in halves {
    invariant done < 1 or cutting.is_one_parcel(low, roads.rectangles, minimum)
    invariant done < 2 or cutting.is_one_parcel(high, roads.rectangles, minimum)

    k = labels.find(label) else fail @refused(:all_on(other_side))
    pieces = labels.count(other => other == label)
    if pieces > 1 { fail @refused(:in_pieces(side, pieces)) }
    if minimum.shortfall(parts.list[k].area, frontages[k]) is some(shortfall) {
      fail @refused(:short(side, shortfall))
    }
  }

  proof cutting_is_right(cutting, roads.rectangles, minimum)
  origins = labels.map(label => Number(if label == high { low } else { label }))
  Renumbered { lots: parts, origins }
}

// Gives the parcel's squares that are east or north of the line a label of their own.
fn Split.relabel(self, take lots: Regions, high: Label) -> Grid {
  claim @has_halved((old lots).grid, result, high)

  squares = lots.grid
  labels = List.filled_by(squares.labels.size, index => {
    label = squares.labels[index]
    if label == @parcel and @is_beyond(squares.square_at(index)) { high } else { label }
  })

  Grid { bounds: squares.bounds, labels }
}

fn Split.is_beyond(self, square: Point) -> Bool {
  match @axis {
    :x => square.x >= @at
    :y => square.y >= @at
  }
}
