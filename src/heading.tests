import ./drawing { svg }
import ./drawn {
  box_around, each_sample, expect_apart, expect_blocks_apart, extremes, is_near, small_ell,
  with_roads, with_splits,
}
import ./samples { survey_of }
import ./viewer { Element }

// --- The settings

test "the heading says how the plat was made, and where the map's corner is" {
  picture = small_ell.drawn().sheet
  expect picture.only("heading").named("text")[1..5].map(line => line.text) == [
    "{picture.all("parcel").size} parcels on 2,100 square units",
    "Density 30, seed 3",
    "Minimum area 100",
    "The map's south-west corner is at (-20, 100)",
  ]
}

test "the heading gives the minimum frontage" {
  expect with_roads.drawn().sheet.only("heading").named("text")[3].text
    == "Minimum area 60, and frontage 3"
}

// --- The list of splits

// The box around a line of the heading, in a wide serif type that's 14 pixels high.
fn heading_box(line: Element) -> (Spot, Spot) {
  var width = 0.0
  for letter in line.text.chars {
    width += match letter {
      '=' => 11.8
      ' ' | ',' | ':' | '-' => 4.8
      else => 9.0
    }
  }

  (line.spot() - vec2(0.0, 13.0), line.spot() + vec2(width, 4.0))
}

type SplitCount = Int where 1 <= it <= 150

test "the heading lists any number of splits, on the sheet and clear of all else" (
  count: SplitCount,
  is_far: Bool,
  has_road: Bool,
) {
  west = if is_far { -1_000_000_000 } else { -20 }
  east = west + count + 1
  cuts = List.filled_by(count, k => "{k + 1}:x={west + k + 1}")
  outline = "{west} 0\n{east} 0\n{east} 2\n{west} 2"
  street = "{west} -1 {east} 0"
  picture = viewer.open(
    svg(survey_of(outline, streets: if has_road { street } else { none }, splits: cuts))
  )
  heading = picture.only("heading")
  listed = heading.named("text").filter(line => line.text.has('='))
  expect listed.map(line => line.text).join(" ") == "Splits: {cuts.join(", ")}"

  expect_blocks_apart(picture)
  others = heading.named("text").filter(line => not line.text.has('=')).map(heading_box)
    + (picture.all("key") + picture.all("table")).map(block => box_around(extremes(block)))
    + [box_around(heading.named("rect").flat_map(extremes))]
  for (low, high) in listed.map(heading_box) {
    expect high.x < picture.number("width") and high.y < picture.number("height")
    for other in others { expect_apart([(low, high), other]) }
  }

  expect_apart(listed.map(heading_box))
}

// --- The north arrow and the scale bar

const path_commands = ascii_set("Mlvz ")

test "the north arrow points up, at its N" {
  heading = each(small_ell, with_splits).drawn().sheet.only("heading")
  north = heading.named("text").first_where(word => word.text == "N") else panic("it has an N")
  expect heading.named("path").size == 2
  for half in heading.named("path") {
    // Each starts at the tip, and goes down the sheet from there.
    numbers =
      (half.tag.get("d") else "").split_in(path_commands).filter_map(word => word.to_float())
    (tip, drop) = (half.axes.spot(numbers[0], numbers[1]), max(numbers[2], numbers[3]))
    expect (tip - north.spot()).length() < 10.0 and drop > 20.0
  }
}

test "the scale bar has a round length" {
  expect [0.4, 1.9, 2.0, 9.9, 10.0, 49.0, 700.0].map(round_length) == [1, 1, 2, 5, 10, 20, 500]
}

test "the scale bar is as long as it says, and half of it is filled" {
  drawn = each_sample()
  heading = drawn.sheet.only("heading")
  caption = heading.named("text").last() else panic("the bar has a caption")
  units = caption.text.cut(' ').0.to_float() else panic("the caption starts with a number")
  bars = heading.named("rect")
  expect bars.size == 2 and bars[0].spot() == bars[1].spot()
  for at, part in [1.0, 0.5] {
    length = bars[at].axes.x.scale(bars[at].number("width"))
    expect is_near(length, vec2(part * units * drawn.scale, 0.0))
  }
}
