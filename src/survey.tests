// Checks whole surveys of generated tracts against the rules, in slow and obvious ways.
import random
import ./geometry { Bounds }
import ./grid { Label }
import ./tract

type Side = Int where 1 <= it <= 12

// A tract that's a row of strips. Each is `width` wide, and reaches north and south of the x axis.
data Strip { width: Side, north: Side, south: Side }

type Strips = List<Strip> where 1 <= it.size <= 4

table Spacing | density: Density {
  one         | 10_000.0
  two         | 2500.0
  four        | 625.0
  seven       | 200.0
  twelve      | 70.0
}

data Case { strips: Strips, spacing: Spacing, seed: u64, min_area: u8 }

fn Case.land(self) -> Tract {
  var top = List<Point>(), bottom = List<Point>(), x = -5
  for strip in @strips {
    for edge in [x, x + strip.width] {
      top.push(Point { x: edge, y: strip.north })
      bottom.push(Point { x: edge, y: -strip.south })
    }

    x += strip.width
  }

  Tract.new(top + bottom.reversed())
}

// In reading order.
fn Case.squares(self) -> List<Point> {
  var squares = List<Point>(), west = -5
  for strip in @strips {
    for x in west..west + strip.width {
      for y in -strip.south..strip.north { squares.push(Point { x, y }) }
    }

    west += strip.width
  }

  squares.sorted_by(square => (-square.y, square.x))
}

fn Case.plan(self, is_stepped: Bool) -> Plan {
  min_area = 1 + Int(@min_area) % @squares().size
  Plan { density: @spacing.density, seed: @seed, min_area, is_stepped }
}

// Counts the north-south lines that lie due west of the square's centre.
fn holds(boundary: [Point], square: Point) -> Bool {
  var crossings = 0
  for at in 1..boundary.size {
    (a, b) = (boundary[at - 1], boundary[at])
    if a.x <= square.x and (a.y <= square.y) != (b.y <= square.y) { crossings += 1 }
  }

  crossings % 2 == 1
}

fn is_connected(squares: [Point]) -> Bool {
  var reached: List<Point> = [squares[0]], left = Set.of(squares[1..]), done = 0
  while done < reached.size {
    for (x, y) in [(1, 0), (-1, 0), (0, 1), (0, -1)] {
      next = Point { x: reached[done].x + x, y: reached[done].y + y }
      if left.swap_remove(next) { reached.push(next) }
    }

    done += 1
  }

  left.is_empty()
}

test "the traced polygons divide the tract's squares by the rules" (case: Case) {
  (squares, plan) = (case.squares(), case.plan(is_stepped: true))
  parcels = Survey.new(case.land(), plan).parcels
  for square in squares {
    expect parcels.count(parcel => holds(parcel.boundary, square)) == 1
  }

  expect parcels.sum(parcel => parcel.area) == squares.size

  var firsts = List<Int?>()
  for k, parcel in parcels {
    own = squares.filter(square => holds(parcel.boundary, square))
    expect parcel.number == k + 1
    expect parcel.area == own.size and parcel.area >= plan.min_area
    expect is_connected(own)
    firsts.push(squares.find(own[0]))
  }

  expect firsts.filter_map(first => first).is_sorted()
}

// Works in trapezoids, unlike the program.
fn doubled_area(boundary: [Point]) -> Int {
  var sum = 0
  for at in 1..boundary.size {
    sum += (boundary[at].x - boundary[at - 1].x) * (boundary[at].y + boundary[at - 1].y)
  }

  sum
}

fn side_of(line: Course, point: Point) -> Int {
  (a, b) = (line.from, line.to)
  ((b.x - a.x) * (point.y - a.y) - (b.y - a.y) * (point.x - a.x)).sign()
}

fn passes_through(line: Course, point: Point) -> Bool {
  (a, b) = (line.from, line.to)
  side_of(line, point) == 0
    and (point.x - a.x) * (point.x - b.x) + (point.y - a.y) * (point.y - b.y) < 0
}

fn separates(line: Course, other: Course) -> Bool {
  side_of(line, other.from) * side_of(line, other.to) < 0
}

fn distance(line: Course, point: Point) -> F64 {
  (x, y) = (F64(point.x - line.from.x), F64(point.y - line.from.y))
  (dx, dy) = (F64(line.to.x - line.from.x), F64(line.to.y - line.from.y))
  part = ((x * dx + y * dy) / (dx * dx + dy * dy)).clamp(0.0, 1.0)
  (x - part * dx).hypot(y - part * dy)
}

fn check_straightening(land: Tract, plan: Plan) {
  stepped = Survey.new(land, Plan { ..plan, is_stepped: true })
  compare_with_steps(Survey.new(land, plan).parcels, stepped.parcels)
}

fn compare_with_steps(parcels: [Parcel], stepped: [Parcel]) {
  expect parcels.map(parcel => parcel.area) == stepped.map(parcel => parcel.area)

  var lines = List<Course>()
  for k, parcel in parcels {
    courses = parcel.courses()
    expect doubled_area(parcel.boundary) == 2 * parcel.area
    expect Set.of(parcel.boundary).size == courses.size
    expect courses.filter(line => line.neighbour is not :parcel(_))
      == stepped[k].courses().filter(line => line.neighbour is not :parcel(_))
    for corner in stepped[k].boundary { expect courses.any(line => distance(line, corner) <= 2.0) }

    for line in courses {
      if line.neighbour is :parcel(other) {
        mirror = Course { from: line.to, to: line.from, neighbour: :parcel(parcel.number) }
        expect parcels[other - 1].courses().has(mirror)
        if other > parcel.number { continue }
      }

      lines.push(line)
    }
  }

  for line in lines {
    expect not lines.any(other => {
      passes_through(line, other.from)
        or passes_through(line, other.to)
        or (separates(line, other) and separates(other, line))
    })
  }
}

test "straight lines keep the areas and the outline, are shared, and never cross" (case: Case) {
  check_straightening(case.land(), case.plan(is_stepped: false))
}

test "the same holds on a larger tract with a narrow inlet" {
  land = tract.parse("0 0\n60 0\n60 45\n31 45\n31 12\n30 12\n30 40\n0 40")
  (density, min_area) = each((8.0, 1), (60.0, 55), (600.0, 1), (600.0, 150), (5000.0, 9))
  for seed in 0..10 {
    check_straightening(land, Plan { density, seed: u64(seed), min_area, is_stepped: false })
  }
}

// Cells are too plump to bring two lines close together, but random squares make mazes and rings.
test "the same holds for parcels of any shape" (seed: u64) {
  var rng = random.new(seed), labels = List<Label>()
  for _ in 0..196 { labels.push(u32(1 + rng.below(3))) }
  pieces = Regions.of(Grid { bounds: Bounds { west: 0, south: 0, east: 14, north: 14 }, labels })

  plan = Plan { density: 1.0, seed, min_area: 1 + rng.below(12), is_stepped: false }
  roads = Coverage([], pieces.grid.bounds.widened(1))
  lots = merge.merged(pieces, roads, Minimum { area: plan.min_area, frontage: 0 })
  expect lots.list.all(lot => lot.area >= plan.min_area)
  compare_with_steps(
    traced(lots, roads, plan),
    traced(lots, roads, Plan { ..plan, is_stepped: true }),
  )
}
