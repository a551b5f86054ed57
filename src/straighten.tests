import ./pictures { grid_of, path_text, roads_of }
import ./trace

// Straightens the run between parcel 1, which has the north-west square, and parcel 2.
fn between(picture: Str) -> Text {
  lots = grid_of(picture)
  runs = trace.boundary(lots, roads_of(picture), lots.square_at(0))
  run = runs.first_where(each_run => each_run.neighbour == :parcel(2))
    else panic("the parcels meet")
  path_text(straightened(lots, run.path))
}

test "steps that give and take equally become one line" {
  expect between("1111 1111 2222") == "4,1 0,1"
  expect between("111111 111111 111222 222222 222222") == "6,3 0,2"
}

test "a line bends if one straight line would move land from one parcel to the other" {
  expect between("111111 111111 111122 222222 222222") == "6,3 2,2 0,2"
}

test "a real corner stays" {
  expect between("1111112 ".repeat(10) + "2222222") == "6,11 6,1 0,1"
}

test "a line doesn't pass over another boundary" {
  steps = [(0, 1), (1, 1), (1, 2), (1, 3), (2, 3), (3, 3), (4, 3)].map(((x, y)) => Point { x, y })
  expect is_shortcut_clear(grid_of("1111 1222 1222 2222"), steps)
  expect not is_shortcut_clear(grid_of("1111 1222 1232 2222"), steps)
}
