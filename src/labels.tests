import ./samples { survey_of }

// The text of each element, in order.
fn words_in(part: Html) -> List<Text> {
  pieces = part.text()
    .split('>')
    .map(piece => piece.cut('<').0.replace("&#39;", "'").replace("&quot;", "\""))
  pieces.filter(piece => not piece.is_blank())
}

test "every line has its bearing and length once, on the map or in the line table" {
  plat = survey_of(
    "0 0\n90 0\n90 60\n20 60\n20 35\n0 35",
    density: each(15.0, 150.0),
    seed: 5,
    min_area: each(1, 60),
    is_stepped: each(false, true),
  )
  lettering = letter(plat, Frame(plat), road: [])

  on_map = lettering.parts.filter(part => part.text().contains(`class="course"`)).map(words_in)
  in_table = lettering.line_rows()[1..].map(row => copy row[2..])
  var wanted = List<List<Text>>(), seen = Set<(Int, Int, Int, Int)>()
  for line in plat.parcels.flat_map(parcel => parcel.courses()) {
    if seen.has((line.to.x, line.to.y, line.from.x, line.from.y)) { continue }
    seen.add((line.from.x, line.from.y, line.to.x, line.to.y))
    wanted.push([line.bearing(), line.length_text()])
  }

  expect (on_map + in_table).sorted() == wanted.sorted()
}

test "a line that's close to another for part of its length is described along the rest" {
  plat = survey_of("0 0\n2000 0\n2000 100\n1200 100\n1200 1\n0 1")
  lettering = letter(plat, Frame(plat), road: [])
  expect lettering.parts.map(words_in).has(["West", "2000.00"])
  expect lettering.line_rows().any(row => row[1..] == ["(0, 1)", "East", "1200.00"])
}

test "a short line is tagged on the map, and the table says where it starts" {
  plat = survey_of("0 0\n200 0\n200 100\n100 100\n100 99\n0 99")
  lettering = letter(plat, Frame(plat), road: [])
  expect lettering.line_rows()[1..] == [["L1", "(100, 99)", "North", "1.00"]]
  expect words_in(lettering.parts[lettering.parts.size - 1]) == ["L1"]
}
