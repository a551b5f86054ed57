// Measures frontage: the number of a region's unit edges that have road on the other side.
import ./coverage { Coverage, is_covered }
import ./geometry { Bounds, Point }
import ./grid { outside, x_at, y_at }
import ./regions { Regions }

// The frontage of the marked squares.
pub spec fn frontage_of(marks: [Bool], bounds: Bounds, rectangles: [Bounds]) -> Int {
  claim result >= 0 and (result == 0 or (rectangles.size > 0 and marks.has(true)))

  last = marks.size - 1
  if last < 0 { return 0 }
  frontage_of(marks[..last], bounds, rectangles)
    + if marks[last] {
      roads_beside(rectangles, x_at(bounds, last), y_at(bounds, last))
    } else {
      0
    }
}

spec fn roads_beside(rectangles: [Bounds], x: Int, y: Int) -> Int {
  Int(is_covered(rectangles, x, y + 1))
    + Int(is_covered(rectangles, x - 1, y))
    + Int(is_covered(rectangles, x + 1, y))
    + Int(is_covered(rectangles, x, y - 1))
}

pub proof fn grows_with_squares(few: [Bool], whole: [Bool], bounds: Bounds, rectangles: [Bounds]) {
  require few.size == whole.size and every i, is_marked in few { whole[i] or not is_marked }
  claim frontage_of(few, bounds, rectangles) <= frontage_of(whole, bounds, rectangles)
  claim few.count(mark => mark) <= whole.count(mark => mark)

  if few.size > 0 {
    grows_with_squares(few[..few.size - 1], whole[..few.size - 1], bounds, rectangles)
  }
}

pub proof fn adds_up(a: [Bool], b: [Bool], both: [Bool], bounds: Bounds, rectangles: [Bounds]) {
  require a.size == both.size and b.size == both.size
  require every i, is_marked in both { Int(is_marked) == Int(a[i]) + Int(b[i]) }
  claim frontage_of(both, bounds, rectangles)
    == frontage_of(a, bounds, rectangles) + frontage_of(b, bounds, rectangles)

  last = both.size - 1
  if last >= 0 {
    adds_up(a[..last], b[..last], both[..last], bounds, rectangles)
  }
}

// Whether the roads are known on both sides of every edge within some bounds.
pub spec fn is_known_around(roads: Coverage, bounds: Bounds) -> Bool {
  roads.window.west < bounds.west
    and roads.window.south < bounds.south
    and roads.window.east > bounds.east
    and roads.window.north > bounds.north
}

// The frontage of each region, starting with number 1.
pub fn measure(regions: Regions, roads: Coverage) -> List<Size> {
  proved require regions.grid.is_whole() and is_known_around(roads, regions.grid.bounds)
  claim result.size == regions.list.size
  claim every k, frontage in result {
    frontage == frontage_of(regions.grid.squares_of(k + 1), regions.grid.bounds, roads.rectangles)
  }

  var frontages: List<Size> = List.filled(regions.list.size, 0)
  if roads.rectangles.is_empty() { return frontages }
  for index, label in regions.grid.labels {
    invariant frontages.size == regions.list.size and every k, frontage in frontages {
      frontage == frontage_of(
        regions.grid.squares_of(k + 1)[..index],
        regions.grid.bounds,
        roads.rectangles,
      )
    }

    proof grid.index_has_square(regions.grid, index)
    if label == outside { continue }
    frontages[label - 1] += edges_on_road(regions.grid.square_at(index), roads)
  }

  frontages
}

fn edges_on_road(square: Point, roads: Coverage) -> Size {
  claim if roads.window.west < square.x < roads.window.east - 1
      and roads.window.south < square.y < roads.window.north - 1 {
    result == roads_beside(roads.rectangles, square.x, square.y)
  }

  (x, y) = (square.x, square.y)
  Int(roads.has(Point { x, y: y + 1 }))
    + Int(roads.has(Point { x: x - 1, y }))
    + Int(roads.has(Point { x: x + 1, y }))
    + Int(roads.has(Point { x, y: y - 1 }))
}
