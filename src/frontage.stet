// Measures frontage: the number of a region's unit edges that have road on the other side.
import ./coverage { Coverage, is_covered }
import ./geometry { Bounds, Point }
import ./grid { outside, x_at, y_at }
import ./regions { Regions }

// The frontage of the marked squares.
pub spec fn frontage_of(marks: [Bool], bounds: Bounds, roads: [Bounds]) -> Int {
  claim result >= 0

  last = marks.size - 1
  if last < 0 { return 0 }
  frontage_of(marks[..last], bounds, roads)
    + if marks[last] { roads_beside(roads, x_at(bounds, last), y_at(bounds, last)) } else { 0 }
}

spec fn roads_beside(roads: [Bounds], x: Int, y: Int) -> Int {
  Int(is_covered(roads, x, y + 1))
    + Int(is_covered(roads, x - 1, y))
    + Int(is_covered(roads, x + 1, y))
    + Int(is_covered(roads, x, y - 1))
}

// Whether the roads are known on both sides of every edge within some bounds.
pub spec fn is_known_around(roads: Coverage, bounds: Bounds) -> Bool {
  roads.window.west < bounds.west
    and roads.window.south < bounds.south
    and roads.window.east > bounds.east
    and roads.window.north > bounds.north
}

// The frontage of each region, starting with number 1.
pub fn measure(regions: Regions, roads: Coverage) -> List<Size> {
  proved require regions.grid.is_whole() and is_known_around(roads, regions.grid.bounds)
  claim result.size == regions.list.size
  claim every k, frontage in result {
    frontage == frontage_of(regions.grid.squares_of(k + 1), regions.grid.bounds, roads.rectangles)
  }

  var frontages: List<Size> = List.filled(regions.list.size, 0)
  if roads.rectangles.is_empty() { return frontages }
  for index, label in regions.grid.labels {
    if label == outside { continue }
    frontages[label - 1] += edges_on_road(regions.grid.square_at(index), roads)
  }

  frontages
}

fn edges_on_road(square: Point, roads: Coverage) -> Size {
  (x, y) = (square.x, square.y)
  Int(roads.has(Point { x, y: y + 1 }))
    + Int(roads.has(Point { x: x - 1, y }))
    + Int(roads.has(Point { x: x + 1, y }))
    + Int(roads.has(Point { x, y: y - 1 }))
}
