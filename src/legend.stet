// Lays out the heading and the tables, which go to the right of the map.
import markup
import vectors { vec2 }
import ./heading { Heading }
import ./sheet { Frame, Spot, px }
import ./survey { Survey }

// The first row has the columns' headings.
pub data Table { title: Text, rows: List<List<Text>> }

// The space above, below and to the right of the legend.
const margin = 50.0

// The sheet grows by as much as the heading is taller than this, so the tables keep their room.
const usual_heading_height = 230.0

const row_height = 17.0
const char_width = 7.0
const cell_gap = 16.0
const column_gap = 36.0

// Tables run down the sheet as far as `bottom`, and carry on in as many columns as they need. `pen`
// is where the next one goes, and `right` is how far across the legend has reached.
type Columns { pen: Spot, right: F64, bottom: F64, blocks: List<Html> = [] }

// Returns the legend, and the size of the sheet with it.
pub fn draw(plat: Survey, frame: Frame, tables: [Table], has_bands: Bool) -> (List<Html>, Spot) {
  map = frame.size()
  corner = vec2(map.x, margin)
  head = Heading(plat, frame, corner, has_bands)
  sheet_height = map.y + (head.size.y - usual_heading_height)

  var columns = Columns {
    pen: corner + vec2(0.0, head.size.y),
    right: corner.x + head.size.x,
    bottom: sheet_height - margin,
  }

  for listing in tables { columns.add(listing) }
  (head.parts + columns.blocks, vec2(columns.right + margin, sheet_height))
}

fn Columns.add(edit self, listing: Table) {
  edges = right_edges(listing.rows)
  var rest = listing.rows[1..]
  while not rest.is_empty() {
    // The title and the headings take two rows.
    room = ((@bottom - @pen.y) / row_height).floor() - 2.0
    if room < 1.0 {
      @pen = vec2(@right + column_gap, margin + row_height)
      continue
    }

    rows = rest.first_items(room.to_int() else panic("the sheet's height is finite"))
    @blocks.push(block(listing, rows, edges, @pen))
    rest = rest[rows.size..]
    @pen.y += F64(rows.size + 4) * row_height
    @right = max(@right, @pen.x + edges[edges.size - 1])
  }
}

// Where each column of cells ends, measured from the table's left.
fn right_edges(rows: [List<Text>]) -> List<F64> {
  var edges = List<F64>(), edge = 0.0
  for column in 0..rows[0].size {
    var widest = 0
    for row in rows { widest = max(widest, row[column].char_count()) }
    edge += F64(widest) * char_width + cell_gap
    edges.push(edge)
  }

  edges
}

// Some of a table's rows, below its title and headings.
fn block(listing: Table, rows: [List<Text>], edges: [F64], corner: Spot) -> Html {
  width = px(edges[edges.size - 1])
  body = List.filled_by(rows.size, at => cells(rows[at], edges, F64(at + 2) * row_height + 4.0))
  """
    <g class="table" transform="translate({px(corner.x)} {px(corner.y)})">
    <text class="caption" y="-4">{listing.title}</text>
    <g class="headings">{cells(listing.rows[0], edges, row_height)}</g>
    <path class="rule" d="M0 3h{width}M0 23h{width}"/>
    {body}</g>

    """
}

fn cells(row: [Text], edges: [F64], y: F64) -> Html {
  spans = List.filled_by(row.size, column => cell(row[column], edges[column]))
  "<text y=\"{px(y)}\">{spans}</text>\n"
}

fn cell(text: Str, right: F64) -> Html { "<tspan x=\"{px(right)}\">{text}</tspan>" }
