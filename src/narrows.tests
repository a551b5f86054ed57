// Where two lines are very close, a bearing or length must not seem to belong to the wrong one.
import ./cut { RefusedCut }
import ./drawn { Drawn }
import ./report
import ./samples { forty_acres, one_cell, survey_of }
import ./survey { Survey }
import ./tract

test "no length is written across a narrow lane" {
  drawn = Drawn(survey_of(forty_acres, density: 0.03, min_area: 111_112, streets: "0 660 1320 662"))
  expect report.area_table(drawn.plat) == """
    Parcel     Area    Share  Frontage
         1   384368   22.06%       737
         2   484192   27.79%       583
         3   231078   13.26%       271
         4   405533   23.27%       469
         5   234589   13.46%       580
      Road     2640    0.15%         -
     Total  1742400  100.00%         -

    """
  expect drawn.cut_off_words() == []
  tabled = drawn.tabled(drawn.lines()).values()
  for line in drawn.plat.lines().filter(line => line.neighbour == :road) {
    expect tabled.any(row => row.from == line.from and row.to == line.to)
  }
}

test "no length is written across a narrow notch in the outline" {
  notched = "{forty_acres}\n0 662\n900 662\n900 660\n0 660"
  drawn = Drawn(survey_of(notched, density: 0.03, min_area: 111_112))
  expect report.area_table(drawn.plat) == """
    Parcel     Area    Share
         1   213421   12.26%
         2   513886   29.52%
         3   170947    9.82%
         4   205735   11.82%
         5   231078   13.28%
         6   158262    9.09%
         7   247271   14.21%
     Total  1740600  100.00%

    """
  expect drawn.cut_off_words() == []
}

test "no length is written across a thin parcel" {
  drawn = Drawn(survey_of(forty_acres, density: 0.03, splits: ["1:y=1319"]))
  expect report.area_table(drawn.plat) == """
    Parcel     Area    Share
         1      704    0.04%
         2   393196   22.57%
         3    66106    3.79%
         4   194862   11.18%
         5    17855    1.02%
         6    54907    3.15%
         7   187571   10.77%
         8   265092   15.21%
         9   205735   11.81%
        10   247271   14.19%
        11    33518    1.92%
        12    75582    4.34%
        13        1    0.00%
     Total  1742400  100.00%

    """
  expect drawn.cut_off_words() == []
}

// A long tract is drawn at anything from two pixels for each unit to a quarter of one. Its narrow
// part starts at the west end, and `reach` says how many eighths of the way along it goes.
type Narrows = lane | notch | thin_parcel | step
type Hundreds = Int where 4 <= it <= 30
type Eighths = Int where 1 <= it <= 8
type Gap = Int where 1 <= it <= 6

data LongTract {
  narrows: Narrows,
  length: Hundreds,
  reach: Eighths,
  gap: Gap,
  is_upright: Bool,
  is_divided: Bool,
  seed: u64,
}

fn LongTract.survey_with(self, splits: [Text]) -> Survey {
  (length, height) = (100 * @length, 2 * @length + 20)
  (reach, middle) = (length * @reach / 8, height / 2)
  inlet = min(reach, length - 1)
  west_end: List<(Int, Int)> = match @narrows {
    :notch => [
      (0, height),
      (0, middle + @gap),
      (inlet, middle + @gap),
      (inlet, middle),
      (0, middle),
    ]
    :step => [(inlet, height), (inlet, @gap), (0, @gap)]
    else => [(0, height)]
  }

  corners = [(0, 0), (length, 0), (length, height)] + west_end
  outline = corners.map(((x, y)) => @place(x, y)).join("\n")
  lane = "{@place(0, middle)} {@place(reach, middle + @gap)}"
  survey_of(
    outline,
    density: if @is_divided { 40_000.0 / F64(tract.parse(outline).area) } else { one_cell },
    seed: @seed,
    streets: if @narrows == :lane { lane } else { none },
    splits: splits,
  )
}

fn LongTract.survey(self) -> Survey {
  whole = @survey_with([])
  if @narrows != :thin_parcel { return whole }

  // The first parcel that can lose a strip along the side does.
  for parcel in whole.parcels {
    cut = "{parcel.number}:{if @is_upright { "x" } else { "y" }}={@gap}"
    return @survey_with([cut]) catch RefusedCut(_) { continue }
  }

  whole
}

fn LongTract.place(self, x: Int, y: Int) -> Text {
  if @is_upright { "{y} {x}" } else { "{x} {y}" }
}

test "no line lies between a bearing or length and its own, however close they are" (
  long: LongTract,
) {
  Drawn(long.survey()).expect_each_line_described()
}
