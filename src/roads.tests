test "a rectangle is any two opposite corners, with commas and comments as in an outline" {
  line = each("-1 2 3 4", "3 4 -1 2", "-1,4, 3,2", "\u{feff}# Main Street\r\n\r\n3\t2 -1 4 # paved")
  expect parse(line) == [Bounds { west: -1, south: 2, east: 3, north: 4 }]
}

test "a file may have no roads, or roads as large as the coordinates allow" {
  expect parse(each("", "# none yet\n")).is_empty()
  expect parse("-1000000000 -1000000000 1000000000 1000000000\n0 0 1 1").size == 2
}

test "the first line that isn't a rectangle with some area is refused" {
  line = each("1 2 3", "1 2 3 4 5", "1 2 3 4.5", "1,2,,3,4", "1,2 3,4", "0 0 1 1000000001")
  expect parse("0 0 1 1\n\n{line}\n0 0 0 0") fails RoadsFileError.not_a_rectangle(3)
  expect parse("# flat\n{each("3 0 3 9", "0 3 9 3")}\nx") fails RoadsFileError.no_area(2)
}
