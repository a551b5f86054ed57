// Tells the user why a split can't be made.
import system { unquoted_line }
import ./cut { Refusal }
import ./split { Split }

pub fn message(split: Split, reason: Refusal) -> LogLine {
  why: LogLine = match reason {
    :no_such_parcel(count) => "there's no such parcel, as the last is number {count}"
    :all_on(side) => "all of it lies {side.name} of the line"
    :in_pieces(side, count) => "its {side.name} part would be in {count} pieces"
    :short(side, shortfall) => "its {side.name} part would be under {shortfall}"
  }

  (parcel, line) = (unquoted_line(split.typed_parcel), unquoted_line(split.typed_line))
  "can't split parcel {parcel} along {line}: {why}"
}
