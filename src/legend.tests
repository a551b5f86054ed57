import ./drawing { svg }
import ./drawn { each_sample, expect_blocks_apart, extremes, small_ell }
import ./samples { rectangle, survey_of }

test "the plat has the area table" {
  picture = svg(small_ell.survey())
  expect picture.contains(">Total</tspan>") and picture.contains(">2100</tspan>")
}

test "the area table has a row for each parcel, and the total" {
  drawn = each_sample()
  total = drawn.plat.tract.area
  var wanted = List<List<Text>>()
  for k, parcel in drawn.plat.parcels {
    share = F64(100 * parcel.area) / F64(total)
    wanted.push(["{k + 1}", "{parcel.area}", "{share.to_fixed(2)}%"])
  }

  if drawn.plat.plan.road_plan is none {
    wanted.push(["Total", "{total}", "100.00%"])
    expect drawn.rows("Area table", ["Parcel", "Area", "Share"]) == wanted
    return
  }

  for k, parcel in drawn.plat.parcels { wanted[k].push("{parcel.frontage}") }
  road = total - drawn.plat.parcels.sum(parcel => parcel.area)
  wanted.push(["Road", "{road}", "{(F64(100 * road) / F64(total)).to_fixed(2)}%", "-"])
  wanted.push(["Total", "{total}", "100.00%", "-"])
  expect drawn.rows("Area table", ["Parcel", "Area", "Share", "Frontage"]) == wanted
}

test "a table's cells are in rows and columns, and none is written over another" {
  for block in each_sample().sheet.all("table") {
    rows = (block.only("headings").children + block.named("text")[1..]).map(extremes)
    for at in 1..rows.size {
      expect rows[at].map(cell => cell.x) == rows[0].map(cell => cell.x)
      expect rows[at][0].y - rows[at - 1][0].y >= 12.0
    }

    for at in 1..rows[0].size { expect rows[0][at].x - rows[0][at - 1].x >= 40.0 }
  }
}

test "a long table carries on in more columns, with its headings and every row" {
  plat = survey_of(rectangle(9, 9))
  rows = List.filled_by(101, at => ["row {at}"].map(text => text))
  (parts, size) = draw(plat, Frame(plat), [Table { title: "Rows", rows }], has_bands: false)
  text = parts.map(part => part.xml()).join("")

  expect text.count(">row 0<") == 3
  for at in 1..=100 { expect text.count(">row {at}<") == 1 }
  head = Heading(plat, Frame(plat), vec2(0.0, 0.0), has_bands: false)
  expect size.x > Frame(plat).size().x + head.size.x + 2.0 * column_gap
}

test "everything is on the sheet, and the map, the heading and the tables are apart" {
  expect_blocks_apart(each_sample().sheet)
}
