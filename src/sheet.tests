import ./survey { Plan }
import ./tract

test "north is at the top, and west is on the left" {
  land = tract.parse("-10 5\n60 5\n60 75\n-10 75")
  frame = Frame(Survey(land, Plan { density: 1.0, seed: 1, min_area: 4900, is_stepped: false }))
  expect frame.spot(Point { x: -10, y: 75 }) == vec2(90.0, 90.0)
  expect frame.spot(Point { x: 0, y: 5 }) == vec2(190.0, 790.0)
  expect frame.size() == vec2(880.0, 880.0)
}

fn polygon_of(corners: [(Int, Int)]) -> List<Spot> {
  (corners + [corners[0]]).map(((x, y)) => vec2(F64(x), F64(y)))
}

test "the roomiest spot of a rectangle is its middle" {
  expect roomiest_spot(polygon_of([(0, 0), (4, 0), (4, 20), (0, 20)])) == (vec2(2.0, 10.0), 2.0)
}

test "the roomiest spot of a U is in its wider arm" {
  corners = [(0, 0), (2, 0), (2, 18), (14, 18), (14, 0), (20, 0), (20, 20), (0, 20)]
  expect roomiest_spot(polygon_of(corners)) == (vec2(17.0, 10.0), 3.0)
}
