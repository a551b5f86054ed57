// Cuts a finished parcel in two, along a grid line that the user chose.

type Axis = x | y

type Wanted = Int where it >= 1

// Cuts `parcel` along the line where the coordinate on `axis` is `at`. `written` is how the user
// put it.
pub type Split { parcel: Wanted, axis: Axis, at: Int, written: Text }

pub Split is Shown {
  fn text(self) -> Text { @written }
}

pub Split is FromText {
  misfit = "must be like 4:x=1150 or 4:y=900, with a parcel number of at least 1"

  fn read(text: Str) -> Split? {
    (parcel, some(line)) = text.cut(':') else return none
    (axis, some(at)) = line.cut('=') else return none
    Split {
      parcel: try Wanted.of(try whole_number(parcel)),
      axis: try Axis.from_name(axis),
      at: try whole_number(at),
      written: text,
    }
  }
}

// A number that's too long for an Int is well formed too. It's past every parcel and every square,
// just as the nearest Int is.
fn whole_number(text: Str) -> Int? {
  digits = text.strip_prefix("-") else text.trim_prefix("+")
  if digits.is_empty() or not digits.bytes.all(byte => byte.is_digit()) { return none }
  text.to_int() else if text.starts_with("-") { Int.min_value() } else { Int.max_value() }
}
