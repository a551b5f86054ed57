import ./pictures { grid_of, picture_of, roads_of }

// Each road in the picture is inside the tract. Returns the land that's left, or the refusal.
fn laid_out(picture: Str, area: Int = 1, frontage: Int = 1) -> Text {
  tract = grid_of(picture.replace("=", "1"))
  (land, road_area) = left_by(roads_of(picture), tract, Minimum { area, frontage }) catch e {
    return "{e}"
  }

  expect road_area == picture.count("=")
  picture_of(land)
}

test "the roads are taken out of the tract" { expect laid_out("1=1 1=1 11.") == "1.1 1.1 11." }

test "a stretch needs an edge on the outline, and a corner won't do" {
  expect laid_out("111 1=1 111") == "the road at (1, 2) doesn't reach the outline"
  expect laid_out("111 1=1 11.") == "the road at (1, 2) doesn't reach the outline"
  expect laid_out("=111 1=11 1111") == "the road at (1, 2) doesn't reach the outline"
  expect laid_out("111 1=. 111") == "111 1.. 111"
}

test "the first stretch that's cut off is named, before any block that's short" {
  expect laid_out("11111 111=1 1=111 11111", area: 99)
    == "the road at (3, 3) doesn't reach the outline"
}

test "the roads have to leave some land" {
  expect laid_out("== =.") == "the roads cover the whole tract"
}

test "a block may have exactly the minimum area and frontage, but no less" {
  expect laid_out("11=1 11=1", area: 2, frontage: 2) == "11.1 11.1"
  expect laid_out("11=1 11=1", area: 3)
    == "the block at (3, 2) is under the minimum area of 3, with 2"
  expect laid_out("11=1 11=1", frontage: 3)
    == "the block at (0, 2) is under the minimum frontage of 3, with 2"
  expect laid_out("11", area: 3)
    == "the block at (0, 1) is under the minimum area of 3, with 2, and the minimum frontage of 1, with 0"
}

test "the first block that's short is named, whichever it's short of" {
  expect laid_out("1111=1= ....===", area: 2, frontage: 2)
    == "the block at (0, 2) is under the minimum frontage of 2, with 1"
}

test "land that only meets at a corner is two blocks" {
  expect laid_out("11= ==1", area: 2)
    == "the block at (2, 1) is under the minimum area of 2, with 1"
}
