// The block at the top of the legend. Each part is placed from the one above it, so there may be
// any number of lines.
//
//     PLAT OF SURVEY
//     A line of text
//     Another line of text
//     N      [ ] The key
//     /\     10 units
//            [====    ]
import markup
import vectors { vec2 }
import unicode/wrapping
import ./cut { Cut }
import ./geometry { Point }
import ./sheet { Frame, Spot, px }
import ./survey { Survey }

pub data Heading { parts: List<Html>, size: Spot }

const text_width = 380.0
const char_width = 9.0

// Text is placed by its baseline.
const title_baseline = 30.0
const title_to_first_line = 28.0
const line_height = 20.0

// The foot is all that's below the lines. These are measured down from the last line.
const key_top = 14.0
const north_baseline = 29.0
const arrow_tip = 34.0
const bar_caption_baseline = 55.0
const bar_top = 62.0
const foot_height = 112.0

// The key and the scale bar are to the right of the north arrow.
const indent = 60.0
const max_bar_length = 280.0

// `corner` is where its top left goes on the sheet. The key is only there to explain the bands.
pub fn Heading.new(plat: Survey, frame: Frame, corner: Spot, has_bands: Bool) -> Heading {
  lines = text_lines(plat)
  text = List.filled_by(lines.size, at => text_line(lines[at], baseline(at)))
  foot = baseline(lines.size - 1)
  block: Html = """
    <g class="heading" transform="translate({px(corner.x)} {px(corner.y)})">
    <text class="title" y="{title_baseline}">PLAT OF SURVEY</text>
    {text}{north_arrow(foot)}{scale_bar(frame, foot)}</g>

    """
  var parts: List<Html> = [block]
  if has_bands {
    parts.push(key_to_bands(corner + vec2(indent, foot + key_top)))
  }

  // On a tiny tract, a bar of one unit is wider than the text.
  Heading { parts, size: vec2(max(text_width, indent + bar_length(frame)), foot + foot_height) }
}

// What was surveyed, and the settings that would give the same parcels again.
fn text_lines(plat: Survey) -> List<Html> {
  (plan, bounds) = (plat.plan, plat.tract.bounds)
  parcels = plat.parcels.size.with_noun("parcel", "parcels")
  frontage = if plan.road_plan is some(road_plan) {
    ", and frontage {road_plan.min_frontage.with_commas()}"
  } else {
    ""
  }

  origin = Point { x: bounds.west, y: bounds.south }
  var lines = List<Html>()
  lines.push("{parcels} on {plat.tract.area.with_commas()} square units")
  lines.push("Density {plan.density}, seed {plan.seed}")
  lines.push("Minimum area {plan.min_area.with_commas()}{frontage}")
  for line in split_lines(plan.cuts) { lines.push("{line}") }
  lines.push("The map's south-west corner is at {origin}")
  lines
}

// The list of splits, which only breaks between them.
fn split_lines(cuts: [Cut]) -> List<Text> {
  if cuts.is_empty() { return [] }
  text = "Splits: " + cuts.map(cut => "{cut}").join(", ")
  wrapping.at_spaces(text, text_width, words => F64(words.size) * char_width)
}

fn baseline(line: Int) -> F64 {
  title_baseline + title_to_first_line + F64(line) * line_height
}

fn text_line(text: Html, y: F64) -> Html { "<text y=\"{y}\">{text}</text>\n" }

fn north_arrow(foot: F64) -> Html {
  tip = foot + arrow_tip
  """
    <path class="rule" d="M12 {tip}l10 38l-10 -9l-10 9z"/><path d="M12 {tip}v29l-10 9z"/>
    <text x="7" y="{foot + north_baseline}">N</text>

    """
}

fn key_to_bands(corner: Spot) -> Html {
  """
    <g class="key" transform="translate({px(corner.x)} {px(corner.y)})">
    <rect width="30" height="15"/><text x="38" y="12">Road outside the tract, not to scale</text></g>

    """
}

fn scale_bar(frame: Frame, foot: F64) -> Html {
  (top, length) = (foot + bar_top, bar_length(frame))
  caption = bar_units(frame).with_noun("unit", "units")
  """
    <rect class="rule" x="{indent}" y="{top}" width="{px(length)}" height="7"/>
    <rect x="{indent}" y="{top}" width="{px(length / 2.0)}" height="7"/>
    <text x="{indent}" y="{foot + bar_caption_baseline}">{caption}</text>

    """
}

fn bar_length(frame: Frame) -> F64 { F64(bar_units(frame)) * frame.scale }

fn bar_units(frame: Frame) -> Int { round_length(max_bar_length / frame.scale) }

// The largest of 1, 2, 5, 10, 20, 50 and so on that's within the limit, or else 1.
fn round_length(limit: F64) -> Int {
  var power = 1
  while F64(power * 10) <= limit { power *= 10 }
  [5 * power, 2 * power].first_where(length => F64(length) <= limit) else power
}
