import ./pictures { grid_of, picture_of }

fn numbered(picture: Str) -> Text { picture_of(Regions.of(grid_of(picture)).grid) }

test "regions are numbered by their first squares, in reading order" {
  regions = Regions.of(grid_of("..75 3375 3555"))
  expect picture_of(regions.grid) == "..12 3312 3222"
  expect regions.list.map(region => (region.first, region.area)) == [(2, 2), (3, 5), (4, 3)]
}

test "a region may wind back north and west" {
  expect numbered("..5.5 5.5.5 55555") == "..1.1 1.1.1 11111"
}

test "a corner, a gap or the end of a row doesn't join two squares" {
  expect numbered("12 21") == "12 34"
  expect numbered("1.1") == "1.2"
  expect numbered("221 122") == "112 311"
}
