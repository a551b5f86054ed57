// The title, north arrow, scale bar and tables, which go to the right of the map.
import markup
import vectors { vec2 }
import unicode/wrapping
import ./geometry { Point }
import ./sheet { Frame, Spot, px }
import ./split { Split }
import ./survey { Survey }

// The first row has the columns' headings.
pub data Table { title: Text, rows: List<List<Text>> }

const top = 50.0
const heading_width = 380.0
const heading_height = 230.0
const heading_line_height = 20.0
const heading_char_width = 9.0
const bar_left = 60.0
const row_height = 17.0
const char_width = 7.0
const cell_gap = 16.0
const column_gap = 36.0

// Returns the legend, and the size of the sheet with it. The tables run down the sheet, and carry
// on in as many columns as they need.
pub fn draw(
  plat: Survey,
  frame: Frame,
  tables: [Table],
  has_bands: Bool = false,
) -> (List<Html>, Spot) {
  map = frame.size()

  // The splits push the rest of the legend down, and the sheet grows by as much.
  splits = split_lines(plat.plan.splits)
  drop = F64(splits.size) * heading_line_height
  bottom = map.y + drop
  var parts: List<Html> = [heading(plat, frame, splits, drop)]
  if has_bands { parts.push(key_to_bands(frame, drop)) }
  var pen = vec2(map.x, top + heading_height + drop)

  // On a tiny tract, a bar of one unit is wider than the rest of the heading.
  var right = map.x + max(heading_width, bar_left + F64(bar_units(frame)) * frame.scale)
  for listing in tables {
    edges = right_edges(listing.rows)
    var rest = listing.rows[1..]
    while not rest.is_empty() {
      // The title and the headings take two rows.
      room = ((bottom - top - pen.y) / row_height).floor() - 2.0
      if room < 1.0 {
        pen = vec2(right + column_gap, top + row_height)
        continue
      }

      rows = rest.first_items(room.to_int() else panic("the sheet's height is finite"))
      parts.push(block(listing, rows, edges, pen))
      rest = rest[rows.size..]
      pen.y += F64(rows.size + 4) * row_height
      right = max(right, pen.x + edges[edges.size - 1])
    }
  }

  (parts, vec2(right + top, bottom))
}

// Where each column of cells ends, measured from the table's left.
fn right_edges(rows: [List<Text>]) -> List<F64> {
  var edges = List<F64>(), edge = 0.0
  for column in 0..rows[0].size {
    var widest = 0
    for row in rows { widest = max(widest, row[column].char_count()) }
    edge += F64(widest) * char_width + cell_gap
    edges.push(edge)
  }

  edges
}

// Some of a table's rows, below its title and headings.
fn block(listing: Table, rows: [List<Text>], edges: [F64], corner: Spot) -> Html {
  width = px(edges[edges.size - 1])
  body = List.filled_by(rows.size, at => cells(rows[at], edges, F64(at + 2) * row_height + 4.0))
  """
    <g class="table" transform="translate({px(corner.x)} {px(corner.y)})">
    <text class="caption" y="-4">{listing.title}</text>
    <g class="headings">{cells(listing.rows[0], edges, row_height)}</g>
    <path class="rule" d="M0 3h{width}M0 23h{width}"/>
    {body}</g>

    """
}

fn cells(row: [Text], edges: [F64], y: F64) -> Html {
  spans = List.filled_by(row.size, column => cell(row[column], edges[column]))
  "<text y=\"{px(y)}\">{spans}</text>\n"
}

fn cell(text: Str, right: F64) -> Html { "<tspan x=\"{px(right)}\">{text}</tspan>" }

// The heading's list of splits, which only breaks between them.
fn split_lines(splits: [Split]) -> List<Text> {
  if splits.is_empty() { return [] }
  text = "Splits: " + splits.map(split => split.plain_text()).join(", ")
  wrapping.at_spaces(text, heading_width, words => F64(words.size) * heading_char_width)
}

fn heading_line(text: Str, y: F64) -> Html { "<text y=\"{y}\">{text}</text>\n" }

fn heading(plat: Survey, frame: Frame, splits: [Text], drop: F64) -> Html {
  parcels = plat.parcels.size.with_noun("parcel", "parcels")
  origin = Point { x: frame.bounds.west, y: frame.bounds.south }
  frontage = if plat.plan.roads is some(roads) {
    ", and frontage {roads.min_frontage.with_commas()}"
  } else {
    ""
  }

  listed = List.filled_by(
    splits.size,
    at => heading_line(splits[at], 118.0 + F64(at) * heading_line_height),
  )
  units = bar_units(frame)
  (bar, half) = (px(F64(units) * frame.scale), px(F64(units) * frame.scale / 2.0))
  """
    <g class="heading" transform="translate({px(frame.size().x)} {px(top)})">
    <text class="title" y="30">PLAT OF SURVEY</text>
    <text y="58">{parcels} on {plat.tract.area.with_commas()} square units</text>
    <text y="78">Density {plat.plan.density}, seed {plat.plan.seed}</text>
    <text y="98">Minimum area {plat.plan.min_area.with_commas()}{frontage}</text>
    {listed}<text y="{118.0 + drop}">The map's south-west corner is at {origin}</text>
    <path class="rule" d="M12 {152.0 + drop}l10 38l-10 -9l-10 9z"/><path d="M12 {152.0 + drop}v29l-10 9z"/>
    <text x="7" y="{147.0 + drop}">N</text>
    <rect class="rule" x="{bar_left}" y="{180.0 + drop}" width="{bar}" height="7"/>
    <rect x="{bar_left}" y="{180.0 + drop}" width="{half}" height="7"/>
    <text x="{bar_left}" y="{173.0 + drop}">{units.with_noun("unit", "units")}</text>
    </g>

    """
}

// This goes between the heading's text and the scale bar.
fn key_to_bands(frame: Frame, drop: F64) -> Html {
  """
    <g class="key" transform="translate({px(frame.size().x + bar_left)} {px(top + 132.0 + drop)})">
    <rect width="30" height="15"/><text x="38" y="12">Road outside the tract, not to scale</text></g>

    """
}

fn bar_units(frame: Frame) -> Int { round_length(280.0 / frame.scale) }

// The largest of 1, 2, 5, 10, 20, 50 and so on that's within the limit, or else 1.
fn round_length(limit: F64) -> Int {
  var power = 1
  while F64(power * 10) <= limit { power *= 10 }
  [5 * power, 2 * power].first_where(length => F64(length) <= limit) else power
}
