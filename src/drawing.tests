import vectors { vec2 }
import ./course { Course }
import ./cut { RefusedCut }
import ./drawn { Drawn, Sample, each_sample, holds, is_near, small_ell, with_roads }
import ./samples { forty_acres, one_cell, rectangle, survey_of }
import ./tract
import ./viewer { Element }

test "each parcel is drawn by its corners, and has its number and area" {
  plat = small_ell.survey()
  picture = svg(plat)
  expect picture.count(`class="parcel"`) == plat.parcels.size
  for parcel in plat.parcels {
    points = parcel.boundary[1..].map(corner => "{corner.x + 20},{corner.y - 100}").join(" ")
    expect picture.contains("points=\"{points}\"")
    expect picture.contains(">{parcel.number}</text><text y=\"22\">{parcel.area} sq<")
  }
}

test "neighbours have different tints" {
  parcels = Sample { ..small_ell, density: 200.0, min_area: 15 }.survey().parcels
  chosen = tint_choices(parcels)
  for k, parcel in parcels {
    for line in parcel.courses() {
      if line.neighbour is :parcel(other) { expect chosen[k] != chosen[other - 1] }
    }
  }
}

fn Drawn.expect_at(self, spots: [Spot], points: [Point]) {
  expect spots.size == points.size
  for at, point in points { expect is_near(spots[at], @spot(point)) }
}

test "the polygons are drawn to one scale with north up, and have a circle at each corner" {
  drawn = each_sample()
  drawn.expect_at(drawn.sheet.only("tract").spots("points"), drawn.plat.tract.outline[1..])
  polygons = drawn.sheet.all("parcel")
  expect polygons.size == drawn.plat.parcels.size
  for k, parcel in drawn.plat.parcels {
    drawn.expect_at(polygons[k].spots("points"), parcel.boundary[1..])
  }

  var corners = Set.of(drawn.plat.parcels.flat_map(parcel => parcel.boundary))
  for line in drawn.plat.road_ends() { corners.extend([line.from, line.to]) }
  drawn.expect_at(
    drawn.sheet.all("monument").map(circle => circle.spot("cx", "cy")),
    corners.keys(),
  )
}

test "each parcel's number and area are written inside its polygon" {
  drawn = each_sample()
  (names, polygons) = (drawn.sheet.all("name"), drawn.sheet.all("parcel"))
  expect names.size == drawn.plat.parcels.size
  for k, parcel in drawn.plat.parcels {
    expect names[k].children.map(line => line.text) == ["{k + 1}", "{parcel.area} sq"]
    for line in names[k].children { expect holds(polygons[k].spots("points"), line.spot()) }
  }
}

// The one line that a label is centred on, which has to run the way that the text does.
fn Drawn.line_under(self, label: Element, lines: [Course]) -> Course {
  under = lines.filter(line => {
    (from, to) = (@spot(line.from) - label.axes.origin, @spot(line.to) - label.axes.origin)
    along = (to - from).normalize_or_zero()
    from.dot(to) < 0.0
      and along.cross(from).abs() < 0.15
      and along.cross(label.axes.x).abs() < 0.001
  })

  expect under.size == 1
  under[0]
}

fn Drawn.expect_each_line_described(self) {
  lines = @lines()
  var described = @tabled(lines).values()
  for label in @sheet.all("course") {
    line = @line_under(label, lines)
    expect label.children.map(word => word.text) == [line.bearing(), line.length_text()]
    described.push(line)

    // They're close to the line, on either side of it, and aren't upside down.
    heights = label.children.map(word => word.number("y")).sorted_by(y => y)
    expect -8.0 < heights[0] < 0.0 and 7.0 < heights[1] < 15.0
    expect label.axes.x.x > -0.001
  }

  expect described.size == lines.size and Set.of(described) == Set.of(lines)
  expect @cut_off_words() == []
}

test "every line has its bearing and length once, along the line or in the line table" {
  each_sample().expect_each_line_described()
}

test "the lines that are described include those where a road meets the outline" {
  drawn = with_roads.drawn()
  expect drawn.plat.road_ends().map(line => (line.bearing(), line.length_text())).sorted()
    == [("East", "10.00"), ("North", "1.00"), ("South", "60.00"), ("West", "10.00")]
}

test "a tag points to the middle of the line that its row describes" {
  drawn = each_sample()
  by_tag = drawn.tabled(drawn.lines())
  tags = drawn.sheet.all("tag")
  expect tags.size * 2 >= by_tag.size
  for tag in tags {
    (leader, word) = (tag.children[0].spots("d"), tag.children[1])
    line = by_tag[word.text]
    expect is_near(leader[0], drawn.spot(line.from).mix(drawn.spot(line.to), 0.5))
    expect (word.spot() - leader[1]).length() < 15.0
  }
}

test "the number of a very thin parcel doesn't shrink to nothing" {
  plat = survey_of(rectangle(20_000, 1))
  expect viewer.open(svg(plat)).only("number").axes.x.length() >= 0.1
}

test "the number of a flag lot is in the flag, and not in the pole" {
  drawn = Drawn(survey_of("0 0\n2 0\n2 950\n50 950\n50 1000\n0 1000"))
  number = drawn.sheet.only("number")
  expect (number.spot() - drawn.spot(Point { x: 25, y: 975 })).length() < 10.0 * drawn.scale
  expect number.axes.x.length() > 0.3
}

// The middle of each character, in type that's 10 pixels high and about 5 wide.
fn characters(word: Element) -> List<Spot> {
  count = word.text.char_count()
  List.filled_by(count, at => {
    word.axes.spot(word.number("x") + 2.5 * F64(2 * at + 1 - count), word.number("y") - 3.5)
  })
}

test "no bearing, length or tag is written over another" {
  picture = each_sample().sheet
  labels = picture.all("course") + picture.all("tag")
  words = labels.flat_map(label => label.named("text")).map(characters)
  for at, word in words {
    for other in words[..at] {
      if (word[0] - other[0]).length() > 150.0 { continue }
      expect word.all(a => other.all(b => (a - b).length() > 8.0))
    }
  }
}

// The least and greatest y of the part of a segment that's within `reach` of x = 0, if any is.
fn heights_within(reach: F64, a: Spot, b: Spot) -> (F64, F64)? {
  if min(a.x, b.x) >= reach or max(a.x, b.x) <= -reach { return none }
  ys = [a, b].map(end => {
    x = end.x.clamp(-reach, reach)
    if x == end.x { end.y } else { a.y + (b.y - a.y) * (x - a.x) / (b.x - a.x) }
  })

  (min(ys[0], ys[1]), max(ys[0], ys[1]))
}

// The bearings and lengths that have another line between them and their own. Two lines may be far
// less than a pixel apart, so heights above a line are worked out from the whole units.
fn Drawn.cut_off_words(self) -> List<Text> {
  lines = @lines()
  var found = List<Text>()
  for label in @sheet.all("course") {
    own = @line_under(label, lines)
    along = (@spot(own.to) - @spot(own.from)).normalize_or_zero()
    for word in label.children {
      letters = characters(word)
      middle = letters[0].mix(letters[letters.size - 1], 0.5)
      height = (middle - @spot(own.from)).cross(along)
      is_cut_off = lines.any(other => {
        ends = [other.from, other.to].map(end => {
          units = F64(own.to.minus(own.from).cross(end.minus(own.from))) / own.length()
          vec2((@spot(end) - middle).dot(along), units * @scale / height)
        })

        heights_within(2.5 * F64(letters.size), ends[0], ends[1]) is some((low, high))
          and high > 0.0
          and low < 1.0
      })

      if is_cut_off { found.push(word.text) }
    }
  }

  found
}

test "no length is written across a narrow lane" {
  drawn = Drawn(survey_of(forty_acres, density: 0.03, min_area: 111_112, streets: "0 660 1320 662"))
  expect report.area_table(drawn.plat) == """
    Parcel     Area    Share  Frontage
         1   384368   22.06%       737
         2   484192   27.79%       583
         3   231078   13.26%       271
         4   405533   23.27%       469
         5   234589   13.46%       580
      Road     2640    0.15%         -
     Total  1742400  100.00%         -

    """
  expect drawn.cut_off_words() == []
  tabled = drawn.tabled(drawn.lines()).values()
  for line in drawn.plat.lines().filter(line => line.neighbour == :road) {
    expect tabled.any(row => row.from == line.from and row.to == line.to)
  }
}

test "nor across a narrow notch in the outline" {
  notched = "{forty_acres}\n0 662\n900 662\n900 660\n0 660"
  drawn = Drawn(survey_of(notched, density: 0.03, min_area: 111_112))
  expect report.area_table(drawn.plat) == """
    Parcel     Area    Share
         1   213421   12.26%
         2   513886   29.52%
         3   170947    9.82%
         4   205735   11.82%
         5   231078   13.28%
         6   158262    9.09%
         7   247271   14.21%
     Total  1740600  100.00%

    """
  expect drawn.cut_off_words() == []
}

test "nor across a thin parcel" {
  drawn = Drawn(survey_of(forty_acres, density: 0.03, splits: ["1:y=1319"]))
  expect report.area_table(drawn.plat) == """
    Parcel     Area    Share
         1      704    0.04%
         2   393196   22.57%
         3    66106    3.79%
         4   194862   11.18%
         5    17855    1.02%
         6    54907    3.15%
         7   187571   10.77%
         8   265092   15.21%
         9   205735   11.81%
        10   247271   14.19%
        11    33518    1.92%
        12    75582    4.34%
        13        1    0.00%
     Total  1742400  100.00%

    """
  expect drawn.cut_off_words() == []
}

// A long tract is drawn at anything from two pixels for each unit to a quarter of one. Its narrow
// part starts at the west end, and `reach` says how many eighths of the way along it goes.
type Narrows = lane | notch | thin_parcel | step
type Hundreds = Int where 4 <= it <= 30
type Eighths = Int where 1 <= it <= 8
type Gap = Int where 1 <= it <= 6

data LongTract {
  narrows: Narrows,
  length: Hundreds,
  reach: Eighths,
  gap: Gap,
  is_upright: Bool,
  is_divided: Bool,
  seed: u64,
}

fn LongTract.survey_with(self, splits: [Text]) -> Survey {
  (length, height) = (100 * @length, 2 * @length + 20)
  (reach, middle) = (length * @reach / 8, height / 2)
  inlet = min(reach, length - 1)
  west_end: List<(Int, Int)> = match @narrows {
    :notch => [
      (0, height),
      (0, middle + @gap),
      (inlet, middle + @gap),
      (inlet, middle),
      (0, middle),
    ]
    :step => [(inlet, height), (inlet, @gap), (0, @gap)]
    else => [(0, height)]
  }

  corners = [(0, 0), (length, 0), (length, height)] + west_end
  outline = corners.map(((x, y)) => @place(x, y)).join("\n")
  lane = "{@place(0, middle)} {@place(reach, middle + @gap)}"
  survey_of(
    outline,
    density: if @is_divided { 40_000.0 / F64(tract.parse(outline).area) } else { one_cell },
    seed: @seed,
    streets: if @narrows == :lane { lane } else { none },
    splits: splits,
  )
}

fn LongTract.survey(self) -> Survey {
  whole = @survey_with([])
  if @narrows != :thin_parcel { return whole }

  // The first parcel that can lose a strip along the side does.
  for parcel in whole.parcels {
    cut = "{parcel.number}:{if @is_upright { "x" } else { "y" }}={@gap}"
    return @survey_with([cut]) catch RefusedCut(_) { continue }
  }

  whole
}

fn LongTract.place(self, x: Int, y: Int) -> Text {
  if @is_upright { "{y} {x}" } else { "{x} {y}" }
}

test "no line lies between a bearing or length and its own, however close they are" (
  long: LongTract,
) {
  Drawn(long.survey()).expect_each_line_described()
}
