// Shades the roads on the map.
import markup
import ./blocks
import ./geometry { Bounds, Point }
import ./grid { Label, outside }
import ./regions { Regions }
import ./roadside
import ./sheet { Frame, Spot, px }
import ./survey { Survey }

// A rectangle of the tract's road, and the number of the stretch that it's part of.
pub data Strip { stretch: Label, bounds: Bounds }

// A road outside is a band that's just wide enough to hold a bearing, whatever its real size.
const band_pixels = 15.0

pub fn strips(plat: Survey) -> List<Strip> {
  if plat.road_area == 0 { return [] }
  strips_of(blocks.stretches(plat.tract.squares(), plat.roads))
}

// Cuts each row into runs of road, and stacks the runs that have the same ends.
fn strips_of(stretches: Regions) -> List<Strip> {
  var found = List<Strip>(), latest_by_ends = Map<(Int, Int), Size>()
  bounds = stretches.grid.bounds
  var north = bounds.north
  for row in stretches.grid.labels.chunks(bounds.width()) {
    var east = bounds.west
    for run in row.chunks_by(label => label) {
      west = east
      east += run.size
      if run[0] == outside { continue }
      if latest_by_ends.get((west, east)) is some(at) and found[at].bounds.south == north {
        found[at].bounds.south -= 1
      } else {
        latest_by_ends[(west, east)] = found.size
        found.push(Strip {
          stretch: run[0],
          bounds: Bounds { west, south: north - 1, east, north },
        })
      }
    }

    north -= 1
  }

  found
}

// The strips are all one path, so that no seams show between them.
pub fn shading(road: [Strip], frame: Frame) -> List<Html> {
  shape("road", road.map(strip => {
    Bounds { west, south, east, north } = strip.bounds
    corners = [(west, north), (east, north), (east, south), (west, south)]
    figure(corners.map(((x, y)) => frame.spot(Point { x, y })))
  }))
}

// A band along each part of the outline that has a road outside it.
pub fn bands(plat: Survey, frame: Frame) -> List<Html> {
  shape("outer-road", roadside.lines(plat.tract, plat.roads, :outer).map(line => {
    (from, to) = (frame.spot(line.from), frame.spot(line.to))
    outward = (from - to).normalize_or_zero().perpendicular().scale(band_pixels)
    figure([from, to, to + outward, from + outward])
  }))
}

fn figure(corners: [Spot]) -> Text {
  "M" + corners.map(corner => "{px(corner.x)} {px(corner.y)}").join("L")
}

fn shape(class: Str, figures: [Text]) -> List<Html> {
  if figures.is_empty() { return [] }
  ["<path class=\"{class}\" d=\"{figures.join("")}\"/>\n"]
}
