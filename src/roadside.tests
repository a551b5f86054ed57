import ./pictures { path_text }
import ./roads

fn found(outline: Str, rectangles: Str, side: Side) -> List<Text> {
  land = tract.parse(outline)
  coverage = Coverage(roads.parse(rectangles), land.bounds.widened(1))
  lines(land, coverage, side).map(line => path_text([line.from, line.to])).sorted()
}

// The same yard, given in each direction, and from the middle of a side.
const yards: List<Text> = [
  "0 0\n8 0\n8 6\n0 6",
  "0 0\n0 6\n8 6\n8 0",
  "4 0\n8 0\n8 6\n4 6\n0 6\n0 0",
]

test "a street crosses the outline in one line at each end, however the outline is given" {
  expect found(each(yards), "3 0 5 9", :inner) == ["3,6 5,6", "5,0 3,0"]
}

test "a road that takes in a corner of the tract has a line on each side of it" {
  expect found(each(yards), "-1 -1 2 3", :inner) == ["0,0 0,3", "2,0 0,0"]
}

test "a road outside is found only where it touches the outline" {
  expect found(each(yards), "3 0 5 9\n-9 -2 6 0\n8 6 9 7", :outer) == ["3,6 5,6", "6,0 0,0"]
  expect found(each(yards), "-9 -2 6 0", :inner).is_empty()
}
