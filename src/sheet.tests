import ./samples { survey_of }

test "north is at the top, and west is on the left" {
  frame = Frame(survey_of("-10 5\n60 5\n60 75\n-10 75"))
  expect frame.spot(Point { x: -10, y: 75 }) == vec2(90.0, 90.0)
  expect frame.spot(Point { x: 0, y: 5 }) == vec2(190.0, 790.0)
  expect frame.size() == vec2(880.0, 880.0)
}

fn polygon_of(corners: [(Int, Int)]) -> List<Spot> {
  (corners + [corners[0]]).map(((x, y)) => vec2(F64(x), F64(y)))
}

test "the roomiest spot of a rectangle is its middle" {
  expect roomiest_spot(polygon_of([(0, 0), (4, 0), (4, 20), (0, 20)])) == (vec2(2.0, 10.0), 2.0)
}

test "the roomiest spot of a U is in its wider arm" {
  corners = [(0, 0), (2, 0), (2, 18), (14, 18), (14, 0), (20, 0), (20, 20), (0, 20)]
  expect roomiest_spot(polygon_of(corners)) == (vec2(17.0, 10.0), 3.0)
}

// From far less than a pixel to most of a map.
type Power = Int where -3 <= it <= 8

// Like a kebab, a parcel is a row of blocks. Each reaches above and below the skewer.
data Block { width: Power, above: Power, below: Power }

type Blocks = List<Block> where 1 <= it.size <= 6

test "a parcel of any shape has its number where there's nearly the most room" (
  blocks: Blocks,
  degrees: u8,
) {
  var top = List<Spot>(), bottom = List<Spot>(), edges: List<F64> = [0.0], known_room = 0.0
  for at, block in blocks {
    (width, above, below) = (2.0.powi(block.width), 2.0.powi(block.above), 2.0.powi(block.below))
    edges.push(edges[at] + width)
    top.append(edges[at..].map(x => vec2(x, -above)))
    bottom.append(edges[at..].map(x => vec2(x, below)))
    known_room = max(known_room, min(width, above + below) / 2.0)
  }

  angle = F64(degrees).to_radians()
  corners = top + bottom.reversed() + [top[0]]
  polygon = corners.map(corner => corner.rotate(vec2(angle.cos(), angle.sin())))
  (spot, room) = roomiest_spot(polygon)
  expect 1.1 * room + 2.0 >= known_room

  // The spot is in one of the blocks, and the room is really there.
  unturned = spot.rotate(vec2(angle.cos(), -angle.sin()))
  block = edges.find_last_where(x => x <= unturned.x) else panic("it's right of the first edge")
  expect block < blocks.size and top[2 * block].y < unturned.y < bottom[2 * block].y
  for at in 1..polygon.size {
    expect distance_to_segment(spot, polygon[at - 1], polygon[at]) >= room
  }
}
