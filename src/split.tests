import ./pictures { grid_of, picture_of, roads_of }
import ./samples { splits_of }

fn fields_of(text: Str) -> (Int, Axis, Int)? {
  split = try Split.read(text)
  (split.parcel, split.axis, split.at)
}

test "reads a parcel's number and a grid line" {
  expect fields_of("4:x=1150") == (4, :x, 1150)
  expect fields_of("1:y=-900") == (1, :y, -900)
  expect fields_of("+07:y=+0") == (7, :y, 0)
}

test "a number may be of any size" {
  long = "9".repeat(30)
  expect fields_of("{long}:x=-{long}") == (Int.max_value(), :x, Int.min_value())
  expect fields_of("1:x={long}") == (1, :x, Int.max_value())
  expect fields_of("-{long}:x=5") is none
}

test "nothing else is a split" {
  expect fields_of(each("", "4", "4:", "4:x", "4:x=", ":x=5", "x=5", "4=x:5")) is none
  expect fields_of(each("4:z=5", "4:X=5", "4:xy=5", "4: x=5", "4:x=5 ", "4:x=5:y=6")) is none
  expect fields_of(each("4:x=5.5", "4:x=1e3", "4:x=-", "4:x=-+5", "4.0:x=5")) is none
  expect fields_of(each("0:x=5", "-1:x=5")) is none
}

fn is_rectangle(picture: Str) -> Bool { Set.of(picture.words().map(row => row.size)).size == 1 }

// The parcels after a cut, or else why it's refused.
fn after_cutting(picture: Str, text: Str, area: Int = 1, frontage: Int = 0) -> Text {
  require is_rectangle(picture)

  split = splits_of([text])[0]
  lots = Regions.of(grid_of(picture))
  parts = split.cut(lots, roads_of(picture), Minimum { area, frontage }) catch e { return "{e}" }
  picture_of(parts.lots.grid)
}

test "a cut parts west from east, or south from north, and the parcels are numbered afresh" {
  expect after_cutting("1112 1112 3333", "1:x=1") == "1223 1223 4444"
  expect after_cutting("1112 1112 3333", "1:y=2") == "1112 3332 4444"
  expect after_cutting("1112 1112 3333", "3:x=3") == "1112 1112 3334"
}

test "the east part may come before the west one" {
  expect after_cutting("112 222", "2:x=2") == "112 332"
}

test "the parcel has to be there" {
  expect after_cutting("1122", "3:x=3")
    == "can't split parcel 3 along x=3: there's no such parcel, as the last is number 2"
}

test "a refusal names the parcel as it was written" {
  parcel = each("+3", "03", "99999999999999999999")
  expect after_cutting("1122", "{parcel}:x=3").starts_with("can't split parcel {parcel} along")
}

test "the line has to pass through it, and not just along its edge" {
  (line, side) = each(("x=1", "east"), ("x=3", "west"), ("y=0", "north"), ("y=2", "south"))
  expect after_cutting("1223 1223", "2:{line}")
    == "can't split parcel 2 along {line}: all of it lies {side} of the line"
}

test "a part has to be in one piece" {
  expect after_cutting("111 122 111", "1:x=1")
    == "can't split parcel 1 along x=1: its east part would be in 2 pieces"
  expect after_cutting("11111 1.1=1", "1:y=1")
    == "can't split parcel 1 along y=1: its south part would be in 3 pieces"
  expect after_cutting("111 122 111", "1:y=1") == "111 122 333"
}

test "a part may have exactly the minimum area, but no less" {
  expect after_cutting("11111", "1:x=2", area: 2) == "11222"
  expect after_cutting("11111", "1:x=3", area: 2) == "11122"
  expect after_cutting("11111", "1:x=1", area: 2)
    == "can't split parcel 1 along x=1: its west part would be under the minimum area of 2, with 1"
  expect after_cutting("11111", "1:x=4", area: 2)
    == "can't split parcel 1 along x=4: its east part would be under the minimum area of 2, with 1"
}

test "and exactly the minimum frontage" {
  expect after_cutting("1111 1111 ====", "1:x=2", frontage: 2) == "1122 1122 ...."
  expect after_cutting("1111 1111 ====", "1:x=1", frontage: 2)
    .ends_with("its west part would be under the minimum frontage of 2, with 1")
  expect after_cutting("1111 1111 ====", "1:y=2", frontage: 1)
    .ends_with("its north part would be under the minimum frontage of 1, with 0")
}

test "each parcel knows the number that it, or the one it was cut from, had before any cut" {
  picture = "1122 1122 3333"
  splits = splits_of(["1:y=2", "3:x=1", "2:x=3"])
  minimum = Minimum { area: 1, frontage: 0 }
  parts = cut_all(Regions.of(grid_of(picture)), splits, roads_of(picture), minimum)
  expect picture_of(parts.lots.grid) == "1123 4523 6666"
  expect parts.origins == [1, 2, 2, 1, 1, 3]
}
