// Reads the file of roads.
import ./coordinates
import ./geometry { Bounds, Point }

// Each has the number of the line that's wrong.
pub type RoadsFileError = not_a_rectangle(Int) | no_area(Int)

pub RoadsFileError is Shown {
  fn text(self) -> LogLine {
    match self {
      :not_a_rectangle(line) =>
        "line {line}: expected x1 y1 x2 y2, as whole numbers from -1,000,000,000 to 1,000,000,000"
      :no_area(line) => "line {line}: the rectangle has no area"
    }
  }
}

// Reads a rectangle from each line, as two opposite corners in any order.
pub fn parse(text: Str) -> List<Bounds> {
  var rectangles = List<Bounds>()
  for (number, line) in coordinates.numbered_lines(text) {
    some([x1, y1, x2, y2]) =
      coordinates.parse(line) else fail RoadsFileError.not_a_rectangle(number)
    if x1 == x2 or y1 == y2 { fail RoadsFileError.no_area(number) }
    rectangles.push(Bounds.around([Point { x: x1, y: y1 }, Point { x: x2, y: y2 }]))
  }

  rectangles
}
