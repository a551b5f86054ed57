import ./pictures { grid_of, picture_of }

fn after_merging(picture: Str, min_area: Int) -> Text {
  picture_of(merged(Regions.of(grid_of(picture)), min_area).grid)
}

test "a piece of exactly the minimum area stays, and a smaller one goes" {
  expect after_merging("11222", 2) == "11222"
  expect after_merging("11222", 3) == "11111"
}

test "a sliver joins the neighbour with the longest shared boundary, and not the largest" {
  expect after_merging("1111 1111 2233 3333", 3) == "1111 1111 2222 2222"
}

test "a tie goes to the smaller neighbour, and then to the one that comes first" {
  expect after_merging("112333", 2) == "111222"
  expect after_merging("111233", 2) == "111222"
  expect after_merging("11233", 2) == "11122"
}

test "a field of single squares doesn't snowball into one parcel" {
  checkers = grid_of(("12".repeat(20) + " " + "21".repeat(20) + " ").repeat(20))
  parcels = merged(Regions.of(checkers), 20)
  expect parcels.list.all(parcel => 20 <= parcel.area < 100)
}

test "a sliver doesn't join a piece that it only meets at a corner, or the outside" {
  expect after_merging("11. .23 ..3", 2) == "11. .12 ..2"
  expect after_merging("111. .223 .22.", 2) == "111. .222 .22."
}

test "the smallest sliver goes first, and two slivers may make a parcel" {
  expect after_merging("1111223 1111223", 5) == "1111222 1111222"
}

test "a sliver that has grown is merged again if it's still too small" {
  expect after_merging("1234444", 3) == "1112222"
  expect after_merging("1234444", 4) == "1111111"
}

test "a parcel that merging has surrounded is taken in" {
  expect after_merging("1111 1223 1223 1111", 2) == "1111 1223 1223 1111"
  expect after_merging("1111 1223 1221 1111", 2) == "1111 1111 1111 1111"
}

test "a ring that closes at a corner also takes in what it surrounds" {
  expect after_merging("1113 1213 1133", 1) == "1112 1112 1122"
}

test "a ring takes in several parcels, and rings inside rings" {
  expect after_merging("1111 1231 1111 4444", 1) == "1111 1111 1111 2222"
  expect after_merging("11111 12221 12321 12221 11111", 1) == "11111 11111 11111 11111 11111"
}

test "a parcel that two others surround stays" {
  expect after_merging("111 123 333", 1) == "111 123 333"
}
