// Reads the value of `--split`.
import ./cut { Axis, Cut, Wanted }

// A refusal quotes the parcel and the line as they were typed, as in "+03" and "x=05". The rest of
// the program only sees the cut.
pub data Split { cut: Cut, typed_parcel: Text, typed_line: Text }

pub Split is Shown {
  fn text(self) -> Text { "{@typed_parcel}:{@typed_line}" }
}

pub Split is FromText {
  misfit = "must be like 4:x=1150 or 4:y=900, with a parcel number of at least 1"

  fn read(text: Str) -> Split? {
    (parcel, some(line)) = text.cut(':') else return none
    (axis, some(at)) = line.cut('=') else return none
    cut = Cut {
      parcel: try Wanted.of(try whole_number(parcel)),
      axis: try Axis.from_name(axis),
      at: try whole_number(at),
    }

    Split { cut, typed_parcel: parcel, typed_line: line }
  }
}

// A number that's too long for an Int is well formed too. It's past every parcel and every square,
// just as the nearest Int is.
fn whole_number(text: Str) -> Int? {
  digits = text.strip_prefix("-") else text.trim_prefix("+")
  if digits.is_empty() or not digits.bytes.all(byte => byte.is_digit()) { return none }
  text.to_int() else if text.starts_with("-") { Int.min_value() } else { Int.max_value() }
}
