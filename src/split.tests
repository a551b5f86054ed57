fn fields_of(text: Str) -> (Int, Axis, Int)? {
  split = try Split.read(text)
  (split.cut.parcel, split.cut.axis, split.cut.at)
}

test "reads a parcel's number and a grid line" {
  expect fields_of("4:x=1150") == (4, :x, 1150)
  expect fields_of("1:y=-900") == (1, :y, -900)
  expect fields_of("+07:y=+0") == (7, :y, 0)
}

test "a split's numbers may be of any size" {
  long = "9".repeat(30)
  expect fields_of("{long}:x=-{long}") == (Int.max_value(), :x, Int.min_value())
  expect fields_of("1:x={long}") == (1, :x, Int.max_value())
  expect fields_of("-{long}:x=5") is none
}

test "a split in any other form is malformed" {
  expect fields_of(each("", "4", "4:", "4:x", "4:x=", ":x=5", "x=5", "4=x:5")) is none
  expect fields_of(each("4:z=5", "4:X=5", "4:xy=5", "4: x=5", "4:x=5 ", "4:x=5:y=6")) is none
  expect fields_of(each("4:x=5.5", "4:x=1e3", "4:x=-", "4:x=-+5", "4.0:x=5")) is none
  expect fields_of(each("0:x=5", "-1:x=5")) is none
}
