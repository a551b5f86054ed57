// Checks whole surveys of generated tracts against the rules, in slow and obvious ways.
import ./tract

type Side = Int where 1 <= it <= 12

// A tract that's a row of strips. Each is `width` wide, and reaches north and south of the x axis.
data Strip { width: Side, north: Side, south: Side }

type Strips = List<Strip> where 1 <= it.size <= 4

table Spacing | density: Density {
  one         | 10_000.0
  two         | 2500.0
  four        | 625.0
  seven       | 200.0
  twelve      | 70.0
}

data Case { strips: Strips, spacing: Spacing, seed: u64, min_area: u8 }

fn Case.land(self) -> Tract {
  var top = List<Point>(), bottom = List<Point>(), x = -5
  for strip in @strips {
    for edge in [x, x + strip.width] {
      top.push(Point { x: edge, y: strip.north })
      bottom.push(Point { x: edge, y: -strip.south })
    }

    x += strip.width
  }

  Tract.new(top + bottom.reversed())
}

// In reading order.
fn Case.squares(self) -> List<Point> {
  var squares = List<Point>(), west = -5
  for strip in @strips {
    for x in west..west + strip.width {
      for y in -strip.south..strip.north { squares.push(Point { x, y }) }
    }

    west += strip.width
  }

  squares.sorted_by(square => (-square.y, square.x))
}

fn Case.plan(self) -> Plan {
  Plan { density: @spacing.density, seed: @seed, min_area: 1 + Int(@min_area) % @squares().size }
}

// Counts the north-south lines that lie due west of the square's centre.
fn holds(boundary: [Point], square: Point) -> Bool {
  var crossings = 0
  for at in 1..boundary.size {
    (a, b) = (boundary[at - 1], boundary[at])
    if a.x <= square.x and (a.y <= square.y) != (b.y <= square.y) { crossings += 1 }
  }

  crossings % 2 == 1
}

fn is_connected(squares: [Point]) -> Bool {
  var reached: List<Point> = [squares[0]], left = Set.of(squares[1..]), done = 0
  while done < reached.size {
    for (x, y) in [(1, 0), (-1, 0), (0, 1), (0, -1)] {
      next = Point { x: reached[done].x + x, y: reached[done].y + y }
      if left.swap_remove(next) { reached.push(next) }
    }

    done += 1
  }

  left.is_empty()
}

test "the traced polygons divide the tract's squares by the rules" (case: Case) {
  (squares, plan) = (case.squares(), case.plan())
  parcels = Survey.new(case.land(), plan).parcels
  for square in squares {
    expect parcels.count(parcel => holds(parcel.boundary, square)) == 1
  }

  expect parcels.sum(parcel => parcel.area) == squares.size

  var firsts = List<Int?>()
  for k, parcel in parcels {
    own = squares.filter(square => holds(parcel.boundary, square))
    expect parcel.number == k + 1
    expect parcel.area == own.size and parcel.area >= plan.min_area
    expect is_connected(own)
    firsts.push(squares.find(own[0]))
  }

  expect firsts.filter_map(first => first).is_sorted()
}
