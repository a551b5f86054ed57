// Lets a test write a grid as rows of digits, with a dot for a square outside the tract, and an
// equals sign for road.
import ./coverage { Coverage }
import ./geometry { Bounds, Point }
import ./grid { Grid, outside }

// The rows are separated by spaces, and the south-west corner is at (0, 0).
pub fn grid_of(picture: Str) -> Grid {
  rows = picture.words().list()
  labels = rows.flat_map(row => row.bytes.map(digit => u32(digit.to_digit(10) else 0)))
  Grid { bounds: Bounds { west: 0, south: 0, east: rows[0].size, north: rows.size }, labels }
}

pub fn roads_of(picture: Str) -> Coverage {
  squares = grid_of(picture)
  var rectangles = List<Bounds>()
  for index, mark in picture.replace(" ", "").bytes {
    if mark != '=' { continue }
    corner = squares.square_at(index)
    rectangles.push(Bounds.around([corner, corner.plus(Point { x: 1, y: 1 })]))
  }

  Coverage(rectangles, squares.bounds.widened(1))
}

pub fn picture_of(squares: Grid) -> Text {
  digits = squares.labels.map(label => if label == outside { "." } else { "{label}" })
  digits.chunks(squares.bounds.width()).map(row => row.join("")).join(" ")
}

// Writes a path as "0,0 1,0 1,2".
pub fn path_text(path: [Point]) -> Text { path.map(point => "{point.x},{point.y}").join(" ") }
