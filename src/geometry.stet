// Points and paths on the whole-unit grid. x runs east, and y runs north.

pub data Point { x: Int, y: Int }

pub const east = Point { x: 1, y: 0 }
pub const north = Point { x: 0, y: 1 }

pub Point is Shown {
  fn text(self) -> LogLine { "({@x}, {@y})" }
}

pub fn Point.plus(self, step: Point) -> Point { Point { x: @x + step.x, y: @y + step.y } }

pub fn Point.minus(self, other: Point) -> Point { Point { x: @x - other.x, y: @y - other.y } }

pub fn Point.times(self, factor: Int) -> Point { Point { x: @x * factor, y: @y * factor } }

pub fn Point.dot(self, other: Point) -> Int { @x * other.x + @y * other.y }

// This is positive if `other` points to the left of this vector, and 0 if they're parallel.
pub fn Point.cross(self, other: Point) -> Int { @x * other.y - @y * other.x }

pub fn Point.turned_left(self) -> Point { Point { x: -@y, y: @x } }

pub fn Point.turned_right(self) -> Point { Point { x: @y, y: -@x } }

// The step of one unit from here toward a point on the same grid line.
pub fn Point.step_toward(self, goal: Point) -> Point {
  Point { x: (goal.x - @x).sign(), y: (goal.y - @y).sign() }
}

// Whether each of a path's lines runs north, south, east or west.
pub spec fn follows_grid(path: [Point]) -> Bool {
  every at in 1..path.size { path[at - 1].x == path[at].x or path[at - 1].y == path[at].y }
}

// The shoelace sum along a path. If the path ends where it starts, that's twice the area inside it,
// and is positive if it runs clockwise.
pub fn shoelace(path: [Point]) -> Int {
  claim result == swept(path)

  var sum = 0
  for at in 1..path.size { sum += path[at].cross(path[at - 1]) }

  sum
}

// The shoelace sum, for claims.
pub spec fn swept(path: [Point]) -> Int {
  if path.size < 2 { return 0 }
  (a, b) = (path[path.size - 2], path[path.size - 1])
  swept(path[..path.size - 1]) + b.x * a.y - b.y * a.x
}

pub proof fn swept_joins(first: [Point], second: [Point]) {
  require first.size > 0 and second.size > 0 and first[first.size - 1] == second[0]
  claim swept(first + second[1..]) == swept(first) + swept(second)

  if second.size > 1 { swept_joins(first, second[..second.size - 1]) }
}

pub proof fn swept_reverses(path: [Point]) {
  claim swept(path.reversed()) == -swept(path)

  if path.size >= 2 {
    rest = path[..path.size - 1]
    swept_reverses(rest)
    swept_joins([path[path.size - 1], path[path.size - 2]], rest.reversed())
  }
}

// Whether putting `lines` in place of `path` leaves the areas on both sides as they were.
pub spec fn moves_no_land(lines: [Point], path: [Point]) -> Bool {
  lines.size > 0
    and lines.first() == path.first()
    and lines.last() == path.last()
    and swept(lines) == swept(path)
}

// Whether each corner of `lines` is one of the path's points.
pub spec fn turns_on(lines: [Point], path: [Point]) -> Bool {
  every corner in lines { path.has(corner) }
}

// How many times a closed path that follows the grid goes clockwise around a square. It counts the
// lines that pass due north of the square's centre, as 1 going east and -1 going west.
pub spec fn winding(path: [Point], x: Int, y: Int) -> Int {
  if path.size < 2 { return 0 }
  (a, b) = (path[path.size - 2], path[path.size - 1])
  winding(path[..path.size - 1], x, y) + if a.y > y { Int(x < b.x) - Int(x < a.x) } else { 0 }
}

pub proof fn winding_joins(first: [Point], second: [Point], x: Int, y: Int) {
  require first.size > 0 and second.size > 0 and first[first.size - 1] == second[0]
  claim winding(first + second[1..], x, y) == winding(first, x, y) + winding(second, x, y)

  if second.size > 1 { winding_joins(first, second[..second.size - 1], x, y) }
}

// Whether putting `lines` in place of `path` leaves every square on the side that it was.
pub spec fn moves_no_square(lines: [Point], path: [Point]) -> Bool {
  follows_grid(lines) and every x: Int {
    every y: Int { winding(lines, x, y) == winding(path, x, y) }
  }
}

pub data Bounds { west: Int, south: Int, east: Int, north: Int }

pub fn Bounds.around(points: [Point]) -> Bounds {
  require points.size > 0
  claim every point in points { result.has_corner(point) }

  first = points[0]
  var bounds = Bounds { west: first.x, south: first.y, east: first.x, north: first.y }
  for point in points {
    bounds.west = min(bounds.west, point.x)
    bounds.south = min(bounds.south, point.y)
    bounds.east = max(bounds.east, point.x)
    bounds.north = max(bounds.north, point.y)
  }

  bounds
}

pub spec fn Bounds.has_corner(self, corner: Point) -> Bool {
  @west <= corner.x <= @east and @south <= corner.y <= @north
}

// A square is named by its south-west corner.
pub spec fn Bounds.has_square(self, x: Int, y: Int) -> Bool {
  @west <= x < @east and @south <= y < @north
}

pub fn Bounds.width(self) -> Int { @east - @west }

pub fn Bounds.height(self) -> Int { @north - @south }

pub fn Bounds.widened(self, margin: Int) -> Bounds {
  Bounds {
    west: @west - margin,
    south: @south - margin,
    east: @east + margin,
    north: @north + margin,
  }
}
