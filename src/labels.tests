import ./drawing { svg }
import ./drawn { Drawn, characters, each_sample, holds, is_near, with_roads }
import ./samples { rectangle, survey_of }
import ./viewer

// The text of each element, in order.
fn words_in(part: Html) -> List<Text> {
  pieces = part.text()
    .split('>')
    .map(piece => piece.cut('<').0.replace("&#39;", "'").replace("&quot;", "\""))
  pieces.filter(piece => not piece.is_blank())
}

// --- Parcels' numbers

test "each parcel's number and area are written inside its polygon" {
  drawn = each_sample()
  (names, polygons) = (drawn.sheet.all("name"), drawn.sheet.all("parcel"))
  expect names.size == drawn.plat.parcels.size
  for k, parcel in drawn.plat.parcels {
    expect names[k].children.map(line => line.text) == ["{k + 1}", "{parcel.area} sq"]
    for line in names[k].children { expect holds(polygons[k].spots("points"), line.spot()) }
  }
}

test "the number of a very thin parcel doesn't shrink to nothing" {
  plat = survey_of(rectangle(20_000, 1))
  expect viewer.open(svg(plat)).only("number").axes.x.length() >= 0.1
}

test "the number of a flag lot is in the flag, and not in the pole" {
  drawn = Drawn(survey_of("0 0\n2 0\n2 950\n50 950\n50 1000\n0 1000"))
  number = drawn.sheet.only("number")
  expect (number.spot() - drawn.spot(Point { x: 25, y: 975 })).length() < 10.0 * drawn.scale
  expect number.axes.x.length() > 0.3
}

// --- Bearings and lengths

test "the lettering has each bearing and length once, for the map or the line table" {
  plat = survey_of(
    "0 0\n90 0\n90 60\n20 60\n20 35\n0 35",
    density: each(15.0, 150.0),
    seed: 5,
    min_area: each(1, 60),
    is_stepped: each(false, true),
  )
  lettering = letter(plat, Frame(plat), road: [])

  on_map = lettering.parts.filter(part => part.text().contains(`class="course"`)).map(words_in)
  in_table = lettering.line_rows()[1..].map(row => copy row[2..])
  var wanted = List<List<Text>>(), seen = Set<(Int, Int, Int, Int)>()
  for line in plat.parcels.flat_map(parcel => parcel.courses()) {
    if seen.has((line.to.x, line.to.y, line.from.x, line.from.y)) { continue }
    seen.add((line.from.x, line.from.y, line.to.x, line.to.y))
    wanted.push([line.bearing(), line.length_text()])
  }

  expect (on_map + in_table).sorted() == wanted.sorted()
}

test "every line has its bearing and length once, along the line or in the line table" {
  each_sample().expect_each_line_described()
}

test "the lines that are described include those where a road meets the outline" {
  drawn = with_roads.drawn()
  expect drawn.plat.road_ends().map(line => (line.bearing(), line.length_text())).sorted()
    == [("East", "10.00"), ("North", "1.00"), ("South", "60.00"), ("West", "10.00")]
}

test "a line that's close to another for part of its length is described along the rest" {
  plat = survey_of("0 0\n2000 0\n2000 100\n1200 100\n1200 1\n0 1")
  lettering = letter(plat, Frame(plat), road: [])
  expect lettering.parts.map(words_in).has(["West", "2000.00"])
  expect lettering.line_rows().any(row => row[1..] == ["(0, 1)", "East", "1200.00"])
}

test "no bearing, length or tag is written over another" {
  picture = each_sample().sheet
  labels = picture.all("course") + picture.all("tag")
  words = labels.flat_map(label => label.named("text")).map(characters)
  for at, word in words {
    for other in words[..at] {
      if (word[0] - other[0]).length() > 150.0 { continue }
      expect word.all(a => other.all(b => (a - b).length() > 8.0))
    }
  }
}

// --- Tags

test "a short line is tagged on the map, and the table says where it starts" {
  plat = survey_of("0 0\n200 0\n200 100\n100 100\n100 99\n0 99")
  lettering = letter(plat, Frame(plat), road: [])
  expect lettering.line_rows()[1..] == [["L1", "(100, 99)", "North", "1.00"]]
  expect words_in(lettering.parts[lettering.parts.size - 1]) == ["L1"]
}

test "a tag points to the middle of the line that its row describes" {
  drawn = each_sample()
  by_tag = drawn.tabled(drawn.lines())
  tags = drawn.sheet.all("tag")
  expect tags.size * 2 >= by_tag.size
  for tag in tags {
    (leader, word) = (tag.children[0].spots("d"), tag.children[1])
    line = by_tag[word.text]
    expect is_near(leader[0], drawn.spot(line.from).mix(drawn.spot(line.to), 0.5))
    expect (word.spot() - leader[1]).length() < 15.0
  }
}
