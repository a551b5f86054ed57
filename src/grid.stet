// A label for each square of a rectangle. A square is named by its south-west corner.
part proofs/grid

import ./geometry { Bounds, Point }

pub type Label = u32

// The label of a square that isn't part of the tract.
pub const outside: Label = 0

// The label of a square that is.
pub type Number = u32 where it >= 1

// The labels are in reading order: the north row first, and each row from west to east.
pub data Grid { bounds: Bounds, labels: List<Label> } where bounds.west < bounds.east

pub fn Grid.blank(bounds: Bounds) -> Grid {
  Grid { bounds, labels: List.filled(bounds.width() * bounds.height(), outside) }
}

pub fn Grid.land_area(self) -> Int { @labels.count(label => label != outside) }

pub fn Grid.index_of(self, square: Point) -> Int {
  claim result == index_at(@bounds, square.x, square.y)

  (@bounds.north - 1 - square.y) * @bounds.width() + square.x - @bounds.west
}

pub fn Grid.square_at(self, index: Size) -> Point {
  claim result.x == x_at(@bounds, index) and result.y == y_at(@bounds, index)

  width = @bounds.width()
  Point { x: @bounds.west + index % width, y: @bounds.north - 1 - index / width }
}

// Any square beyond the rectangle is outside.
pub fn Grid.label_at(self, square: Point) -> Label {
  claim result == @label_of(square.x, square.y)

  is_within = @bounds.west <= square.x < @bounds.east and @bounds.south <= square.y < @bounds.north
  if is_within { @labels[@index_of(square)] } else { outside }
}

pub spec fn Grid.label_of(self, x: Int, y: Int) -> Label {
  if @bounds.has_square(x, y) { @labels.get(index_at(@bounds, x, y)) else outside } else { outside }
}

// Whether the four squares that meet at a corner have more than one label.
pub fn Grid.is_on_boundary(self, corner: Point) -> Bool {
  label = @label_at(corner)
  [(1, 0), (0, 1), (1, 1)].any(((x, y)) => @label_at(corner.minus(Point { x, y })) != label)
}

// The indexes of the squares that share a side with this one.
pub fn Grid.beside(self, index: Size) -> [Int?; 4] {
  claim every side in result {
    if side is some(next) { shares_side(@bounds, index, next) }
  }

  claim every next in 0..@labels.size {
    if shares_side(@bounds, index, next) { result.has(next) }
  }

  claim if @is_whole() and index < @labels.size { result.has(none) == is_on_edge(@bounds, index) }

  width = @bounds.width()
  column = index % width
  [
    if index >= width { index - width } else { none },
    if column > 0 { index - 1 } else { none },
    if column < width - 1 { index + 1 } else { none },
    if index + width < @labels.size { index + width } else { none },
  ]
}

// Whether two grids cover exactly the same squares, however they label them.
pub spec fn is_same_land(a: Grid, b: Grid) -> Bool {
  a.bounds == b.bounds
    and a.labels.size == b.labels.size
    and every i in 0..a.labels.size { (a.labels[i] == outside) == (b.labels[i] == outside) }
}

// Whether squares of land that share a side and a label always have the same value.
pub spec fn keeps_together<T: Exact>(values: [T], bounds: Bounds, labels: [Label]) -> Bool {
  values.size == labels.size and every a in 0..labels.size {
    every b in 0..labels.size {
      if shares_side(bounds, a, b) and labels[a] == labels[b] and labels[a] != outside {
        values[a] == values[b]
      }
    }
  }
}

// Whether two squares are one above the other, or next to each other in the same row.
pub spec fn shares_side(bounds: Bounds, a: Int, b: Int) -> Bool {
  width = bounds.east - bounds.west
  width != 0 and ((a - b).abs() == width.abs() or ((a - b).abs() == 1 and a / width == b / width))
}

// Whether a square is in the rectangle's first or last row or column.
pub spec fn is_on_edge(bounds: Bounds, index: Int) -> Bool {
  (x, y) = (x_at(bounds, index), y_at(bounds, index))
  x == bounds.west or x == bounds.east - 1 or y == bounds.south or y == bounds.north - 1
}

// Whether the walls shut the marked squares in, so that there's no way from them to the edge.
pub spec fn is_shut_in(marks: [Bool], bounds: Bounds, walls: [Bool]) -> Bool {
  marks.size == walls.size
    and (every a in 0..marks.size {
      if marks[a] { not walls[a] and not is_on_edge(bounds, a) }
    })
    and every a in 0..marks.size {
      every b in 0..marks.size {
        if marks[a] and shares_side(bounds, a, b) { marks[b] or walls[b] }
      }
    }
}

// Whether some squares, given as `walls`, shut no others in.
pub spec fn has_no_hole(bounds: Bounds, walls: [Bool]) -> Bool {
  every marks: List<Bool> {
    if is_shut_in(marks, bounds, walls) { not marks.has(true) }
  }
}

// Whether the marked squares are land, and share no side with any land that isn't marked.
pub spec fn is_island(marks: [Bool], bounds: Bounds, land: [Bool]) -> Bool {
  marks.size == land.size
    and (every a in 0..marks.size { land[a] or not marks[a] })
    and every a in 0..marks.size {
      every b in 0..marks.size {
        if marks[a] and shares_side(bounds, a, b) { marks[b] == land[b] }
      }
    }
}

// Whether the land is in one piece, and has no hole.
pub spec fn Grid.is_solid(self) -> Bool {
  @is_whole() and has_no_hole(@bounds, @land()) and every marks: List<Bool> {
    if is_island(marks, @bounds, @land()) and marks.has(true) { marks == @land() }
  }
}

pub spec fn Grid.squares_of(self, number: Int) -> [Bool] { @labels.map(label => label == number) }

pub spec fn Grid.land(self) -> [Bool] { @labels.map(label => label != outside) }
