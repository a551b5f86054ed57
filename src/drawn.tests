// Lets a test read a finished SVG, and measure it as someone would with a ruler. It uses nothing
// that the drawing code worked out.
import vectors { vec2 }
import ./course { Course }
import ./drawing
import ./geometry { Point }
import ./samples { survey_of }
import ./sheet { Spot }
import ./survey { Survey }
import ./viewer { Element }

// --- The plats that are measured

pub data Sample {
  outline: Text,
  density: F64 = 20.0,
  min_area: Int = 60,
  streets: Text? = none,
  splits: List<Text> = [],
}

pub const small_ell = Sample {
  outline: "-20 100\n40 100\n40 140\n0 140\n0 125\n-20 125",
  density: 30.0,
  min_area: 100,
}

pub const large_ell = Sample {
  outline: "-20 100\n70 100\n70 160\n0 160\n0 135\n-20 135",
  density: 15.0,
}

// It has a corner in the road, a loop, an alley that's one unit wide, and a road outside.
pub const with_roads = Sample {
  outline: large_ell.outline,
  streets: "60 90 80 160\n20 110 60 114\n20 114 24 140\n24 136 60 140\n-20 120 5 121\n-99 90 99 100",
}

pub const with_splits = Sample { ..with_roads, splits: ["1:x=40", "3:y=137"] }

const square = "0 0\n30 0\n30 30\n0 30"

pub const roads_meeting_at_a_corner = Sample { outline: square, streets: "0 10 15 15\n15 15 30 20" }

pub const road_outside = Sample { outline: square, streets: "-1000000000 30 20 1000000000" }

pub const road_samples: List<Sample> = [with_roads, roads_meeting_at_a_corner, road_outside]

const other_samples: List<Sample> = [
  small_ell,
  large_ell,
  with_splits,
  Sample { outline: "5 -30\n45 -30\n45 -20\n25 -20\n25 -5\n5 -5", density: 300.0, min_area: 1 },
  Sample { outline: "0 0\n6 0\n6 90\n2 90\n2 70\n0 70", density: 40.0, min_area: 20 },
  Sample {
    outline: "999999970 -10\n1000000000 -10\n1000000000 0\n999999970 0",
    density: 100.0,
    min_area: 10,
  },
  Sample { outline: "0 0\n1 0\n1 1\n0 1", density: 5.0, min_area: 1 },
  Sample { outline: "0 0\n2 0\n2 2\n0 2", density: 10_000.0, min_area: 1 },
]

pub fn Sample.survey(self, is_stepped: Bool = false) -> Survey {
  survey_of(
    @outline,
    density: @density,
    seed: 3,
    min_area: @min_area,
    is_stepped: is_stepped,
    streets: @streets,
    min_frontage: 3,
    splits: @splits,
  )
}

pub fn Sample.drawn(self, is_stepped: Bool = false) -> Drawn { Drawn(@survey(is_stepped)) }

pub fn each_sample() -> Drawn { each(road_samples + other_samples).drawn(each(false, true)) }

test "each of the sample's splits adds a parcel" {
  is_stepped = each(false, true)
  expect with_splits.survey(is_stepped).parcels.size
    == with_roads.survey(is_stepped).parcels.size + 2
}

test "the large L has both bearings and tags on its map, so that the tests try each" {
  picture = large_ell.drawn(each(false, true)).sheet
  expect not picture.all("course").is_empty() and not picture.all("tag").is_empty()
}

// --- Positions on the sheet

// `north_west` and `scale` are measured from the tract's outline on the sheet.
pub data Drawn { plat: Survey, sheet: Element, north_west: Spot, scale: F64 }

pub fn Drawn.new(plat: Survey) -> Drawn {
  sheet = viewer.open(drawing.svg(plat))
  (low, high) = box_around(sheet.only("tract").spots("points"))
  Drawn { plat, sheet, north_west: low, scale: (high.x - low.x) / F64(plat.tract.bounds.width()) }
}

// Where a point belongs, on a map that has north at the top.
pub fn Drawn.spot(self, point: Point) -> Spot {
  bounds = @plat.tract.bounds
  @north_west + vec2(F64(point.x - bounds.west), F64(bounds.north - point.y)).scale(@scale)
}

// Positions are written to a tenth of a pixel.
pub fn is_near(a: Spot, b: Spot) -> Bool { (a - b).length() < 0.15 }

// Whether an odd number of sides lie to the left of the spot.
pub fn holds(polygon: [Spot], spot: Spot) -> Bool {
  var is_inside = false
  for at, a in polygon {
    b = polygon[(at + 1) % polygon.size]
    if (a.y < spot.y) != (b.y < spot.y)
        and a.x + (b.x - a.x) * (spot.y - a.y) / (b.y - a.y) < spot.x {
      is_inside = not is_inside
    }
  }

  is_inside
}

// Where each piece of text is anchored, and the corners of each rectangle and polygon.
pub fn extremes(element: Element) -> List<Spot> {
  (x, y) = (element.number("x"), element.number("y"))
  own: List<Spot> = match element.tag.name {
    "text" if element.children.is_empty() => [element.spot()]
    "text" => return element.children.map(cell => cell.axes.spot(cell.number("x"), y))
    "rect" => [
      element.spot(),
      element.axes.spot(x + element.number("width"), y + element.number("height")),
    ]
    "polygon" => element.spots("points")
    else => []
  }

  own + element.children.flat_map(extremes)
}

// The top left and bottom right of the box around some spots.
pub fn box_around(spots: [Spot]) -> (Spot, Spot) {
  var low = spots[0], high = spots[0]
  for spot in spots { (low, high) = (low.min(spot), high.max(spot)) }
  (low, high)
}

pub fn expect_apart(boxes: [(Spot, Spot)]) {
  for at, (low, high) in boxes {
    for (other_low, other_high) in boxes[..at] {
      expect low.x > other_high.x
        or low.y > other_high.y
        or high.x < other_low.x
        or high.y < other_low.y
    }
  }
}

pub fn expect_blocks_apart(picture: Element) {
  (width, height) = (picture.number("width"), picture.number("height"))
  expect picture.tag.get("viewbox") == "0 0 {width.to_fixed(1)} {height.to_fixed(1)}"
  expect box_around(extremes(picture)) == (vec2(0.0, 0.0), vec2(width, height))

  map = ["tract", "course", "tag"].flat_map(class => picture.all(class)).flat_map(extremes)
  blocks = [picture.only("heading")] + picture.all("table")
  expect_apart([box_around(map)] + blocks.map(block => box_around(extremes(block))))
}

// --- Tables, and the lines that they describe

// The rows of a table, from all of the blocks that it's split into.
pub fn Drawn.rows(self, title: Str, headings: [Text]) -> List<List<Text>> {
  var rows = List<List<Text>>()
  for block in @sheet.all("table").filter(block => block.only("caption").text == title) {
    expect block.only("headings").children[0].children.map(cell => cell.text) == headings
    for row in block.named("text")[1..] { rows.push(row.children.map(cell => cell.text)) }
  }

  rows
}

// Each side of each polygon, in the direction that the first polygon to have it goes, and the
// lines where a road meets the outline.
pub fn Drawn.lines(self) -> List<Course> {
  var lines = List<Course>()
  for parcel in @plat.parcels {
    for at in 1..parcel.boundary.size {
      (from, to) = (parcel.boundary[at - 1], parcel.boundary[at])
      if lines.any(line => line.from == to and line.to == from) { continue }
      lines.push(Course { from, to, neighbour: :outside })
    }
  }

  lines + @plat.road_ends()
}

// The line that each row of the line table describes, by the row's tag.
pub fn Drawn.tabled(self, lines: [Course]) -> Map<Text, Course> {
  var by_tag = Map<Text, Course>()
  for at, row in @rows("Line table", ["Line", "From", "Bearing", "Length"]) {
    described = lines.filter(line => {
      "{line.from}" == row[1] and line.bearing() == row[2] and line.length_text() == row[3]
    })

    expect row[0] == "L{at + 1}" and described.size == 1
    by_tag[row[0]] = described[0]
  }

  by_tag
}

// The one line that a label is centred on, which has to run the way that the text does.
fn Drawn.line_under(self, label: Element, lines: [Course]) -> Course {
  under = lines.filter(line => {
    (from, to) = (@spot(line.from) - label.axes.origin, @spot(line.to) - label.axes.origin)
    along = (to - from).normalize_or_zero()
    from.dot(to) < 0.0
      and along.cross(from).abs() < 0.15
      and along.cross(label.axes.x).abs() < 0.001
  })

  expect under.size == 1
  under[0]
}

pub fn Drawn.expect_each_line_described(self) {
  lines = @lines()
  var described = @tabled(lines).values()
  for label in @sheet.all("course") {
    line = @line_under(label, lines)
    expect label.children.map(word => word.text) == [line.bearing(), line.length_text()]
    described.push(line)

    // They're close to the line, on either side of it, and aren't upside down.
    heights = label.children.map(word => word.number("y")).sorted_by(y => y)
    expect -8.0 < heights[0] < 0.0 and 7.0 < heights[1] < 15.0
    expect label.axes.x.x > -0.001
  }

  expect described.size == lines.size and Set.of(described) == Set.of(lines)
  expect @cut_off_words() == []
}

// The middle of each character, in type that's 10 pixels high and about 5 wide.
pub fn characters(word: Element) -> List<Spot> {
  count = word.text.char_count()
  List.filled_by(count, at => {
    word.axes.spot(word.number("x") + 2.5 * F64(2 * at + 1 - count), word.number("y") - 3.5)
  })
}

// The least and greatest y of the part of a segment that's within `reach` of x = 0, if any is.
fn heights_within(reach: F64, a: Spot, b: Spot) -> (F64, F64)? {
  if min(a.x, b.x) >= reach or max(a.x, b.x) <= -reach { return none }
  ys = [a, b].map(end => {
    x = end.x.clamp(-reach, reach)
    if x == end.x { end.y } else { a.y + (b.y - a.y) * (x - a.x) / (b.x - a.x) }
  })

  (min(ys[0], ys[1]), max(ys[0], ys[1]))
}

// The bearings and lengths that have another line between them and their own. Two lines may be far
// less than a pixel apart, so heights above a line are worked out from the whole units.
pub fn Drawn.cut_off_words(self) -> List<Text> {
  lines = @lines()
  var found = List<Text>()
  for label in @sheet.all("course") {
    own = @line_under(label, lines)
    along = (@spot(own.to) - @spot(own.from)).normalize_or_zero()
    for word in label.children {
      letters = characters(word)
      middle = letters[0].mix(letters[letters.size - 1], 0.5)
      height = (middle - @spot(own.from)).cross(along)
      is_cut_off = lines.any(other => {
        ends = [other.from, other.to].map(end => {
          units = F64(own.to.minus(own.from).cross(end.minus(own.from))) / own.length()
          vec2((@spot(end) - middle).dot(along), units * @scale / height)
        })

        heights_within(2.5 * F64(letters.size), ends[0], ends[1]) is some((low, high))
          and high > 0.0
          and low < 1.0
      })

      if is_cut_off { found.push(word.text) }
    }
  }

  found
}
