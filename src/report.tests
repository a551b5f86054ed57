import ./samples { rectangle, survey_of }

data Row { parcel: Text, from: Text, to: Text, adjoins: Text }

// The rows of all of the printed tables, whose columns are at least two spaces apart.
fn rows_in(printed: Str) -> List<Row> {
  var rows = List<Row>(), parcel = ""
  for line in printed.lines() {
    if line.strip_prefix("Parcel ") is some(rest) { parcel = rest.cut(',').0 }
    if line.starts_with("(") {
      cells = line.split_text("  ").map(cell => cell.trim()).filter(cell => not cell.is_empty())
      rows.push(Row { parcel, from: cells[0], to: cells[1], adjoins: cells[4] })
    }
  }

  rows
}

test "a line adjoins the parcel that lists it the other way round, or else nothing" (seed: u64) {
  outline = "0 0\n30 0\n30 20\n10 20\n10 12\n0 12"
  plat = survey_of(outline, density: 200.0, seed: seed, min_area: 8, is_stepped: each(false, true))
  rows = rows_in(courses(plat))
  expect rows.size == plat.parcels.sum(parcel => parcel.boundary.size - 1)
  for row in rows {
    opposite = rows.first_where(other => other.from == row.to and other.to == row.from)
    expect row.adjoins == (opposite?.parcel else "-")
  }
}

test "a share that's halfway between two hundredths always rounds up" {
  plat = survey_of(rectangle(200, 100), density: 10.0, min_area: 334)
  expect area_rows(plat)[1..=5] == [
    ["1", "1360", "6.80%"],
    ["2", "431", "2.16%"],
    ["3", "1014", "5.07%"],
    ["4", "757", "3.79%"],
    ["5", "1053", "5.27%"],
  ]
}
