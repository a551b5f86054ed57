import server/scenarios { CommandResult, read_file, run_command, write_file }
import ./drawing { svg }
import ./drawn {
  box_around, each_sample, expect_apart, expect_blocks_apart, extremes, is_near, small_ell,
  with_roads, with_splits,
}
import ./main { run_forty_acres, with_tool, yard }
import ./samples { survey_of }
import ./viewer { Element }

// --- The settings

test "the heading says how the plat was made, and where the map's corner is" {
  picture = small_ell.drawn().sheet
  expect picture.only("heading").named("text")[1..5].map(line => line.text) == [
    "{picture.all("parcel").size} parcels on 2,100 square units",
    "Density 30, seed 3",
    "Minimum area 100",
    "The map's south-west corner is at (-20, 100)",
  ]
}

test "the heading gives the minimum frontage" {
  expect with_roads.drawn().sheet.only("heading").named("text")[3].text
    == "Minimum area 60, and frontage 3"
}

// --- The list of splits

// The text of the heading in the plat that a run saved as a.svg.
fn saved_lines() -> List<Text> {
  plat = viewer.open(read_file("a.svg") else panic("the plat was saved"))
  plat.only("heading").named("text").map(line => line.text)
}

// The lines of the saved plat's heading that come between the minimums and the map's corner.
fn lines_of_splits() -> List<Text> {
  lines = saved_lines()
  copy lines[4..lines.size - 3]
}

test "the plat's heading gives its split" with scenarios {
  stdout = """
    Parcel     Area    Share  Frontage
         1    75555    4.34%       120
         2   150768    8.65%       260
         3   168158    9.65%       420
         4    81868    4.70%       208
         5    91795    5.27%       129
         6    96118    5.52%       286
         7    71319    4.09%       512
         8    16479    0.95%       271
         9    41740    2.40%       314
        10    68439    3.93%       303
        11    91884    5.27%       136
        12    21734    1.25%       250
        13    16757    0.96%       284
        14    36887    2.12%       308
        15    63624    3.65%       300
        16    17687    1.02%       205
        17    80893    4.64%       189
        18    99700    5.72%       251
        19    47558    2.73%       303
        20    38698    2.22%       155
        21    66820    3.83%       241
        22    56420    3.24%       121
        23    44080    2.53%       297
        24    42619    2.45%       437
      Road   154800    8.88%         -
     Total  1742400  100.00%         -

    """
  with_tool(() => {
    expect run_forty_acres("--split 1:y=1200 -o a.svg") == CommandResult { stdout }
    expect lines_of_splits() == ["Splits: 1:y=1200"]
  })
}

test "the plat's heading gives its splits in order, with their numbers written plainly"
    with scenarios {
  stdout = """
    Parcel  Area    Share
         1    45   41.67%
         2    35   32.41%
         3    28   25.93%
     Total   108  100.00%

    """
  with_tool(() => {
    expect run_command("- -o a.svg --min-area 20 --split 1:x=+5 --split 2:y=04", input: yard)
      == CommandResult { stdout }
    expect lines_of_splits() == ["Splits: 1:x=5, 2:y=4"]
  })
}

test "a long list of splits goes on over more lines" with scenarios {
  splits = List.filled_by(30, k => "{k + 1}:x={2 * k + 2}")
  options = "--density 0.000001 --min-area 1 --split {splits.join(" --split ")}"
  rows = List.filled_by(31, k => "{k + 1}".pad_start(6) + "    20    3.23%\n")
  with_tool(() => {
    expect run_command("- -o a.svg {options}", input: "0 0\n62 0\n62 10\n0 10\n").stdout
      == "Parcel  Area    Share\n{rows.join("")} Total   620  100.00%\n"
    expect lines_of_splits().size > 1
    expect lines_of_splits().join(" ") == "Splits: {splits.join(", ")}"
  })
}

// The box around a line of the heading, in a wide serif type that's 14 pixels high.
fn heading_box(line: Element) -> (Spot, Spot) {
  var width = 0.0
  for letter in line.text.chars {
    width += match letter {
      '=' => 11.8
      ' ' | ',' | ':' | '-' => 4.8
      else => 9.0
    }
  }

  (line.spot() - vec2(0.0, 13.0), line.spot() + vec2(width, 4.0))
}

type SplitCount = Int where 1 <= it <= 150

test "the heading lists any number of splits, on the sheet and clear of all else" (
  count: SplitCount,
  is_far: Bool,
  has_road: Bool,
) {
  west = if is_far { -1_000_000_000 } else { -20 }
  east = west + count + 1
  cuts = List.filled_by(count, k => "{k + 1}:x={west + k + 1}")
  outline = "{west} 0\n{east} 0\n{east} 2\n{west} 2"
  street = "{west} -1 {east} 0"
  picture = viewer.open(
    svg(survey_of(outline, streets: if has_road { street } else { none }, splits: cuts))
  )
  heading = picture.only("heading")
  listed = heading.named("text").filter(line => line.text.has('='))
  expect listed.map(line => line.text).join(" ") == "Splits: {cuts.join(", ")}"

  expect_blocks_apart(picture)
  others = heading.named("text").filter(line => not line.text.has('=')).map(heading_box)
    + (picture.all("key") + picture.all("table")).map(block => box_around(extremes(block)))
    + [box_around(heading.named("rect").flat_map(extremes))]
  for (low, high) in listed.map(heading_box) {
    expect high.x < picture.number("width") and high.y < picture.number("height")
    for other in others { expect_apart([(low, high), other]) }
  }

  expect_apart(listed.map(heading_box))
}

// --- Running again from the heading

// The options that someone would type, who had only the saved plat's heading to go by.
fn options_in_heading() -> Text {
  words = saved_lines().flat_map(line => line.words().list())
  var options = ""
  for at in 1..words.size {
    (name, value) = (words[at - 1].lower_ascii(), words[at].replace(",", ""))
    match name {
      "density" | "seed" => options.add(" --{name} {value}")
      "area" | "frontage" => options.add(" --min-{name} {value}")
      else => if value.has('=') { options.add(" --split {value}") }
    }
  }

  options
}

type Few = Int where 1 <= it <= 4
type Offset = Int where -19 <= it <= 19

data TypedCut { parcel: Few, is_north_south: Bool, at: Offset, is_padded: Bool }

type TypedCuts = List<TypedCut> where it.size <= 10

data Choices { sevenths: u8, seed: u64, min_area: Few?, min_frontage: Few?, cuts: TypedCuts }

fn TypedCut.option(self) -> Text {
  (axis, sign) = (if @is_north_south { "x" } else { "y" }, if @at < 0 { "-" } else { "+" })
  if not @is_padded { return " --split {@parcel}:{axis}={@at}" }
  " --split +0{@parcel}:{axis}={sign}0{@at.abs()}"
}

test "the heading's settings give the same parcels and numbers again" (choices: Choices)
    with scenarios {
  with_tool(() => {
    write_file("tract.txt", "-20 -20\n20 -20\n20 20\n-20 20\n")
    write_file("roads.txt", "-20 20 20 21\n-20 -21 20 -20\n")
    roads = if choices.min_frontage is none { "" } else { " --roads roads.txt" }
    land = "tract.txt --courses{roads}"

    var options = " --density {(F64(choices.sevenths) + 0.001) / 7.0} --seed {choices.seed}"
    if choices.min_area is some(area) { options.add(" --min-area {area}") }
    if choices.min_frontage is some(edges) { options.add(" --min-frontage {edges}") }
    for cut in choices.cuts {
      if run_command(land + options + cut.option()).exit_code == 0 { options.add(cut.option()) }
    }

    first = run_command("{land}{options} -o a.svg")
    expect first.exit_code == 0
    expect run_command("{land}{options_in_heading()} -o b.svg") == first
    expect read_file("b.svg") == read_file("a.svg")
  })
}

// --- The north arrow and the scale bar

const path_commands = ascii_set("Mlvz ")

test "the north arrow points up, at its N" {
  heading = each(small_ell, with_splits).drawn().sheet.only("heading")
  north = heading.named("text").first_where(word => word.text == "N") else panic("it has an N")
  expect heading.named("path").size == 2
  for half in heading.named("path") {
    // Each starts at the tip, and goes down the sheet from there.
    numbers =
      (half.tag.get("d") else "").split_in(path_commands).filter_map(word => word.to_float())
    (tip, drop) = (half.axes.spot(numbers[0], numbers[1]), max(numbers[2], numbers[3]))
    expect (tip - north.spot()).length() < 10.0 and drop > 20.0
  }
}

test "the scale bar has a round length" {
  expect [0.4, 1.9, 2.0, 9.9, 10.0, 49.0, 700.0].map(round_length) == [1, 1, 2, 5, 10, 20, 500]
}

test "the scale bar is as long as it says, and half of it is filled" {
  drawn = each_sample()
  heading = drawn.sheet.only("heading")
  caption = heading.named("text").last() else panic("the bar has a caption")
  units = caption.text.cut(' ').0.to_float() else panic("the caption starts with a number")
  bars = heading.named("rect")
  expect bars.size == 2 and bars[0].spot() == bars[1].spot()
  for at, part in [1.0, 0.5] {
    length = bars[at].axes.x.scale(bars[at].number("width"))
    expect is_near(length, vec2(part * units * drawn.scale, 0.0))
  }
}
