// Cuts a finished parcel in two, along a grid line that the user chose.
import system
import ./blocks { Minimum }
import ./coverage { Coverage }
import ./frontage
import ./geometry { Point }
import ./grid { Grid, Label, Number }
import ./regions { Regions }

type Side = west | east | south | north

table Axis | low: Side | high: Side {
  x        | :west     | :east
  y        | :south    | :north
}

type Wanted = Int where it >= 1

// Cuts `parcel` along the line where the coordinate on `axis` is `at`. `written` has the parcel and
// the line as the user put them.
pub type Split { parcel: Wanted, axis: Axis, at: Int, written: (Text, Text) }

pub Split is Shown {
  fn text(self) -> Text { "{@written.0}:{@written.1}" }
}

pub Split is FromText {
  misfit = "must be like 4:x=1150 or 4:y=900, with a parcel number of at least 1"

  fn read(text: Str) -> Split? {
    (parcel, some(line)) = text.cut(':') else return none
    (axis, some(at)) = line.cut('=') else return none
    Split {
      parcel: try Wanted.of(try whole_number(parcel)),
      axis: try Axis.from_name(axis),
      at: try whole_number(at),
      written: (parcel, line),
    }
  }
}

// A number that's too long for an Int is well formed too. It's past every parcel and every square,
// just as the nearest Int is.
fn whole_number(text: Str) -> Int? {
  digits = text.strip_prefix("-") else text.trim_prefix("+")
  if digits.is_empty() or not digits.bytes.all(byte => byte.is_digit()) { return none }
  text.to_int() else if text.starts_with("-") { Int.min_value() } else { Int.max_value() }
}

type Refusal =
  | no_such_parcel(count: Int)
  | all_on(Side)
  | in_pieces(Side, count: Int)
  | short(Side, area: Int, frontage: Int, Minimum)

pub type SplitError { split: Split, reason: Refusal }

pub SplitError is Shown {
  fn text(self) -> LogLine {
    (parcel, line) =
      (system.unquoted_line(@split.written.0), system.unquoted_line(@split.written.1))
    why: LogLine = match @reason {
      :no_such_parcel(count) => "there's no such parcel, as the last is number {count}"
      :all_on(side) => "all of it lies {side.name} of the line"
      :in_pieces(side, count) => "its {side.name} part would be in {count} pieces"
      :short(side, area, frontage, minimum) =>
        "its {side.name} part would be under {minimum.unmet_by(area, frontage)}"
    }

    "can't split parcel {parcel} along {line}: {why}"
  }
}

fn Split.refused(self, reason: Refusal) -> SplitError { SplitError { split: self, reason } }

// Parcels that are numbered afresh. `origins` has the number of the one that each was cut from, or
// else the number that it had.
pub data Renumbered { lots: Regions, origins: List<Number> }

// Makes the cuts in order. It takes the lots so that their grid can be freed.
pub fn cut_all(
  take lots: Regions,
  splits: [Split],
  roads: Coverage,
  minimum: Minimum,
) -> Renumbered {
  var origins = List.filled_by(lots.list.size, k => Number(k + 1)), parcels = lots
  for split in splits {
    Renumbered { lots: parts, origins: latest } = split.cut(parcels, roads, minimum)
    origins = latest.map(number => origins[number - 1])
    parcels = parts
  }

  Renumbered { lots: parcels, origins }
}

// Each part has to do as a parcel as it is, since merging it would change another parcel.
fn Split.cut(self, take lots: Regions, roads: Coverage, minimum: Minimum) -> Renumbered {
  if @parcel > lots.list.size { fail @refused(:no_such_parcel(lots.list.size)) }
  (low, high) = (Label(@parcel), Label(lots.list.size + 1))
  halved = @relabel(lots, high)
  parts = Regions.of(halved)
  frontages = frontage.measure(parts, roads)
  labels = parts.list.map(part => halved.labels[part.first])
  for (label, side, other_side) in [(low, @axis.low, @axis.high), (high, @axis.high, @axis.low)] {
    k = labels.find(label) else fail @refused(:all_on(other_side))
    pieces = labels.count(other => other == label)
    if pieces > 1 { fail @refused(:in_pieces(side, pieces)) }
    if parts.list[k].area < minimum.area or frontages[k] < minimum.frontage {
      fail @refused(:short(side, parts.list[k].area, frontages[k], minimum))
    }
  }

  origins = labels.map(label => Number(if label == high { low } else { label }))
  Renumbered { lots: parts, origins }
}

// Gives the parcel's squares that are east or north of the line a label of their own.
fn Split.relabel(self, take lots: Regions, high: Label) -> Grid {
  squares = lots.grid
  labels = List.filled_by(squares.labels.size, index => {
    label = squares.labels[index]
    if label == @parcel and @is_beyond(squares.square_at(index)) { high } else { label }
  })

  Grid { bounds: squares.bounds, labels }
}

fn Split.is_beyond(self, square: Point) -> Bool {
  match @axis {
    :x => square.x >= @at
    :y => square.y >= @at
  }
}
