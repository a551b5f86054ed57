// Draws a survey as an SVG plat.
import markup
import ./geometry { Point }
import ./labels
import ./legend { Table }
import ./paving
import ./report
import ./sheet { Frame, Spot, px }
import ./survey { Parcel, Survey }

const style: Html = embed "style.html"
const road_style: Html = embed "road_style.html"
const tints: List<Text> = ["#f3e7c3", "#dbe8c9", "#f2dccd", "#d7e5e6", "#e6dde8", "#ebe9d9"]

pub fn svg(plat: Survey) -> Text {
  frame = Frame(plat)
  areas = Table { title: "Area table", rows: report.area_rows(plat) }
  (road, bands) = (paving.strips(plat), paving.bands(plat, frame))
  lettering = labels.letter(plat, frame, road)
  lines = Table { title: "Line table", rows: lettering.line_rows() }
  (notes, size) = legend.draw(plat, frame, [areas, lines], has_bands: not bands.is_empty())
  styles: List<Html> = if plat.plan.road_plan is none { [style] } else { [style, road_style] }
  (width, height) = (px(size.x.ceil()), px(size.y.ceil()))
  picture: Html = """
    <svg xmlns="http://www.w3.org/2000/svg" width="{width}" height="{height}" viewBox="0 0 {width} {height}">
    <title>Plat of survey</title>
    {styles}<rect class="paper" width="{width}" height="{height}"/>
    {bands}{paving.shading(road, frame)}{shapes(plat, frame)}{monuments(plat, frame)}{lettering.parts}{notes}</svg>

    """
  picture.xml()
}

// The polygons are written in whole units, so that their areas can be checked from the file.
// They're measured from the south-west of the tract, since a browser draws large numbers
// imprecisely.
fn shapes(plat: Survey, frame: Frame) -> Html {
  origin = Point { x: frame.bounds.west, y: frame.bounds.south }
  var polygons = List<Html>()
  for k, tint in tint_choices(plat.parcels) {
    points = points_text(plat.parcels[k].boundary, origin)
    polygons.push("<polygon class=\"parcel\" fill=\"{tints[tint]}\" points=\"{points}\"/>\n")
  }

  corner = frame.spot(origin)
  """
    <g transform="translate({px(corner.x)} {px(corner.y)}) scale({frame.scale} {-frame.scale})">
    {polygons}<polygon class="tract" points="{points_text(plat.tract.outline, origin)}"/>
    </g>

    """
}

fn points_text(ring: [Point], origin: Point) -> Text {
  ring[1..].map(point => "{point.x - origin.x},{point.y - origin.y}").join(" ")
}

// Each parcel takes the next tint in turn that none of its neighbours has yet, if there is one.
fn tint_choices(parcels: [Parcel]) -> List<Int> {
  var chosen = List<Int>()
  for k, parcel in parcels {
    taken = parcel.courses().filter_map(line => {
      if line.neighbour is :parcel(number) { chosen.get(number - 1) } else { none }
    })

    in_turn = List.filled_by(tints.size, offset => (k + offset) % tints.size)
    chosen.push(in_turn.first_where(tint => not taken.has(tint)) else in_turn[0])
  }

  chosen
}

// A small circle at each corner shows where one line ends and the next begins.
fn monuments(plat: Survey, frame: Frame) -> List<Html> {
  var corners = Set<Point>()
  for parcel in plat.parcels { corners.extend(parcel.boundary) }
  for line in plat.road_ends() { corners.extend([line.from, line.to]) }
  corners.map(corner => monument(frame.spot(corner)))
}

fn monument(spot: Spot) -> Html {
  "<circle class=\"monument\" cx=\"{px(spot.x)}\" cy=\"{px(spot.y)}\" r=\"2.4\"/>\n"
}
