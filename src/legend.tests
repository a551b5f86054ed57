import ./samples { rectangle, survey_of }

test "a long table carries on in more columns, with its headings and every row" {
  plat = survey_of(rectangle(9, 9))
  rows = List.filled_by(101, at => ["row {at}"].map(text => text))
  (parts, size) = draw(plat, Frame(plat), [Table { title: "Rows", rows }], has_bands: false)
  text = parts.map(part => part.xml()).join("")

  expect text.count(">row 0<") == 3
  for at in 1..=100 { expect text.count(">row {at}<") == 1 }
  head = Heading(plat, Frame(plat), vec2(0.0, 0.0), has_bands: false)
  expect size.x > Frame(plat).size().x + head.size.x + 2.0 * column_gap
}
