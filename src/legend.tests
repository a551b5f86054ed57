import ./samples { rectangle, survey_of }

test "the scale bar has a round length" {
  expect [0.4, 1.9, 2.0, 9.9, 10.0, 49.0, 700.0].map(round_length) == [1, 1, 2, 5, 10, 20, 500]
}

test "a long table carries on in more columns, with its headings and every row" {
  plat = survey_of(rectangle(9, 9))
  rows = List.filled_by(101, at => ["row {at}"].map(text => text))
  (parts, size) = draw(plat, Frame(plat), [Table { title: "Rows", rows }])
  text = parts.map(part => part.xml()).join("")

  expect text.count(">row 0<") == 3
  for at in 1..=100 { expect text.count(">row {at}<") == 1 }
  expect size.x > Frame(plat).size().x + heading_width + 2.0 * column_gap
}
