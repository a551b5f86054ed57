import ./survey { Plan }
import ./tract

test "the scale bar has a round length" {
  expect [0.4, 1.9, 2.0, 9.9, 10.0, 49.0, 700.0].map(round_length) == [1, 1, 2, 5, 10, 20, 500]
}

test "a long table carries on in more columns, with its headings and every row" {
  land = tract.parse("0 0\n9 0\n9 9\n0 9")
  plat = Survey(land, Plan { density: 1.0, seed: 1, min_area: 81, is_stepped: false })
  rows = List.filled_by(101, at => ["row {at}"].map(text => text))
  (parts, size) = draw(plat, Frame(plat), [Table { title: "Rows", rows }])
  text = parts.map(part => part.xml()).join("")

  expect text.count(">row 0<") == 3
  for at in 1..=100 { expect text.count(">row {at}<") == 1 }
  expect size.x > Frame(plat).size().x + heading_width + 2.0 * column_gap
}
