fn toward(x: Int, y: Int) -> Course {
  Course { from: Point { x: 7, y: -2 }, to: Point { x: 7 + x, y: y - 2 }, neighbour: :outside }
}

test "a bearing is measured from north or south, toward east or west" {
  expect toward(3, 4).bearing() == `N 36°52'12" E`
  expect toward(4, -3).bearing() == `S 53°07'48" E`
  expect toward(-5, -5).bearing() == `S 45°00'00" W`
  expect toward(-1, 10).bearing() == `N 05°42'38" W`
}

test "a line along the grid is named by its point of the compass" {
  expect [toward(0, 1), toward(9, 0), toward(0, -2), toward(-1, 0)].map(line => line.bearing())
    == ["North", "East", "South", "West"]
}

test "seconds that round up carry into the minutes and degrees" {
  expect toward(999_999, 1_000_000).bearing() == `N 45°00'00" E`
}

test "a length has two decimal places" {
  expect toward(-3, 4).length_text() == "5.00"
  expect toward(2, 2).length_text() == "2.83"
}
