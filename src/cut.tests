import ./pictures { grid_of, picture_of, roads_of }
import ./samples { cuts_of, split_of }
import ./split_refusal

fn is_rectangle(picture: Str) -> Bool { Set.of(picture.words().map(row => row.size)).size == 1 }

// The parcels after a cut, or else why it's refused.
fn after_cutting(picture: Str, text: Str, area: Int = 1, frontage: Int = 0) -> Text {
  require is_rectangle(picture)

  split = split_of(text)
  lots = Regions.of(grid_of(picture))
  parts = split.cut.apply(lots, roads_of(picture), Minimum { area, frontage }) catch reason {
    return "{split_refusal.message(split, reason)}"
  }

  picture_of(parts.lots.grid)
}

test "a cut parts west from east, or south from north, and the parcels are numbered afresh" {
  expect after_cutting("1112 1112 3333", "1:x=1") == "1223 1223 4444"
  expect after_cutting("1112 1112 3333", "1:y=2") == "1112 3332 4444"
  expect after_cutting("1112 1112 3333", "3:x=3") == "1112 1112 3334"
}

test "the east part may come before the west one" {
  expect after_cutting("112 222", "2:x=2") == "112 332"
}

test "the parcel to be cut has to be there" {
  expect after_cutting("1122", "3:x=3")
    == "can't split parcel 3 along x=3: there's no such parcel, as the last is number 2"
}

test "a refusal names the parcel as it was written" {
  parcel = each("+3", "03", "99999999999999999999")
  expect after_cutting("1122", "{parcel}:x=3").starts_with("can't split parcel {parcel} along")
}

test "the line has to pass through the parcel, and not just along its edge" {
  (line, side) = each(("x=1", "east"), ("x=3", "west"), ("y=0", "north"), ("y=2", "south"))
  expect after_cutting("1223 1223", "2:{line}")
    == "can't split parcel 2 along {line}: all of it lies {side} of the line"
}

test "a part has to be in one piece" {
  expect after_cutting("111 122 111", "1:x=1")
    == "can't split parcel 1 along x=1: its east part would be in 2 pieces"
  expect after_cutting("11111 1.1=1", "1:y=1")
    == "can't split parcel 1 along y=1: its south part would be in 3 pieces"
  expect after_cutting("111 122 111", "1:y=1") == "111 122 333"
}

test "a part may have exactly the minimum area, but no less" {
  expect after_cutting("11111", "1:x=2", area: 2) == "11222"
  expect after_cutting("11111", "1:x=3", area: 2) == "11122"
  expect after_cutting("11111", "1:x=1", area: 2)
    == "can't split parcel 1 along x=1: its west part would be under the minimum area of 2, with 1"
  expect after_cutting("11111", "1:x=4", area: 2)
    == "can't split parcel 1 along x=4: its east part would be under the minimum area of 2, with 1"
}

test "a part may have exactly the minimum frontage, but no less" {
  expect after_cutting("1111 1111 ====", "1:x=2", frontage: 2) == "1122 1122 ...."
  expect after_cutting("1111 1111 ====", "1:x=1", frontage: 2)
    .ends_with("its west part would be under the minimum frontage of 2, with 1")
  expect after_cutting("1111 1111 ====", "1:y=2", frontage: 1)
    .ends_with("its north part would be under the minimum frontage of 1, with 0")
}

test "each parcel knows the number that it, or the one it was cut from, had before any cut" {
  picture = "1122 1122 3333"
  cuts = cuts_of(["1:y=2", "3:x=1", "2:x=3"])
  minimum = Minimum { area: 1, frontage: 0 }
  parts = cut_all(Regions.of(grid_of(picture)), cuts, roads_of(picture), minimum)
  expect picture_of(parts.lots.grid) == "1123 4523 6666"
  expect parts.origins == [1, 2, 2, 1, 1, 3]
}
