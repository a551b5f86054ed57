import ./pictures { grid_of, path_text, roads_of }

fn traced(picture: Str, x: Int, y: Int) -> List<Text> {
  runs = boundary(grid_of(picture), roads_of(picture), Point { x, y })
  runs.map(run => "{name_of(run.neighbour)}: {path_text(corners(run.path))}")
}

fn name_of(neighbour: Neighbour) -> Text {
  match neighbour {
    :parcel(number) => "{number}"
    :road => "road"
    :outside => "0"
  }
}

test "a lone parcel has one run, clockwise from its first square" {
  expect traced("1", 0, 0) == ["0: 0,1 1,1 1,0 0,0 0,1"]
  expect traced(".1 11", 1, 1) == ["0: 1,2 2,2 2,0 0,0 0,1 1,1 1,2"]
}

test "a run ends where the neighbour changes, even in a straight line" {
  expect traced("111 233", 0, 1) == ["0: 0,1 0,2 3,2 3,1", "3: 3,1 1,1", "2: 1,1 0,1"]
}

test "two neighbours have the same run, in opposite directions" {
  expect traced("112 122 322", 0, 2).has("2: 2,3 2,2 1,2 1,1")
  expect traced("112 122 322", 2, 2).has("1: 1,1 1,2 2,2 2,3")
}

test "two neighbours may meet in two places" {
  expect traced("111 121 333", 0, 2).map(run => run[..1]) == ["0", "3", "2", "3"]
}

test "a run ends where frontage begins or ends, even in a straight line" {
  expect traced("1111 .==.", 0, 1) == ["0: 1,1 0,1 0,2 4,2 4,1 3,1", "road: 3,1 1,1"]
}
