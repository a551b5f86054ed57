// The survey as plain text.
import unicode
import ./survey { Survey }

type Percent = Decimal(2)

const whole: Percent = 100

// The area table's heading, a row for each parcel, and the total. Only a survey with roads has the
// road's row, and the column for frontage.
pub fn area_rows(plat: Survey) -> List<List<Text>> {
  total = plat.parcels.sum(parcel => parcel.area) + plat.road_area
  if plat.plan.road_plan is none {
    var rows: List<List<Text>> = [["Parcel", "Area", "Share"]]
    for parcel in plat.parcels { rows.push(area_cells("{parcel.number}", parcel.area, plat)) }
    rows.push(area_cells("Total", total, plat))
    return rows
  }

  var rows: List<List<Text>> = [["Parcel", "Area", "Share", "Frontage"]]
  for parcel in plat.parcels {
    rows.push(area_cells("{parcel.number}", parcel.area, plat) + ["{parcel.frontage}"])
  }

  rows.push(area_cells("Road", plat.road_area, plat) + ["-"])
  rows.push(area_cells("Total", total, plat) + ["-"])
  rows
}

fn area_cells(name: Str, area: Int, plat: Survey) -> List<Text> {
  share = whole.mul_div(area, plat.tract.area, :half_up) else panic("a tract has some area")
  [name, "{area}", "{share}%"]
}

pub fn area_table(plat: Survey) -> Text {
  unicode.format_table(area_rows(plat), [:right, :right, :right, :right])
}

// Describes each parcel clockwise, with the corners that its area can be worked out from.
pub fn courses(plat: Survey) -> Text {
  var text = ""
  for parcel in plat.parcels {
    var rows: List<List<Text>> = [["From", "To", "Bearing", "Length", "Adjoins"]]
    for course in parcel.courses() {
      adjoins = match course.neighbour {
        :parcel(number) => "{number}"
        :road => "Road"
        :outside => "-"
      }

      rows.push(["{course.from}", "{course.to}", course.bearing(), course.length_text(), adjoins])
    }

    text.add("\nParcel {parcel.number}, area {parcel.area}\n")
    text.add(unicode.format_table(rows, [:left, :left, :left, :right, :right]))
  }

  text
}
