// Where things go on the sheet, in pixels, with y running down.
import vectors { Vec2, vec2 }
import ./geometry { Bounds, Point }
import ./survey { Survey }

pub type Spot = Vec2<F64>

// The space around the map, which has to hold the labels of the tract's sides.
pub const margin = 90.0

// The sheet grows with the number of parcels, so that an average one has room for its labels.
const parcel_pixels = 420.0

// At this scale even the shortest line has room for its label, so a larger one only wastes space.
const ample_scale = 100.0
const min_map_pixels = 700.0
const min_sheet_height = 620.0

// `scale` is in pixels for each unit.
pub data Frame { bounds: Bounds, scale: F64, top: F64 }

pub fn Frame.new(plat: Survey) -> Frame {
  bounds = plat.tract.bounds
  extents = plat.parcels.sum(parcel => extent(Bounds.around(parcel.boundary)))
  roomy_scale = min(parcel_pixels * F64(plat.parcels.size) / F64(extents), ample_scale)
  scale = max(roomy_scale, min_map_pixels / F64(extent(bounds)))
  Frame { bounds, scale, top: max(margin, (min_sheet_height - F64(bounds.height()) * scale) / 2.0) }
}

fn extent(bounds: Bounds) -> Int { max(bounds.width(), bounds.height()) }

pub fn Frame.spot(self, point: Point) -> Spot {
  vec2(margin + F64(point.x - @bounds.west) * @scale, @top + F64(@bounds.north - point.y) * @scale)
}

// The size of the map with its margins.
pub fn Frame.size(self) -> Spot {
  @spot(Point { x: @bounds.east, y: @bounds.south }) + vec2(margin, @top)
}

pub fn px(length: F64) -> Text { length.to_fixed(1) }

pub fn distance_to_segment(spot: Spot, from: Spot, to: Spot) -> F64 {
  step = to - from
  if step.length_squared() == 0.0 { return (spot - from).length() }
  part = ((spot - from).dot(step) / step.length_squared()).clamp(0.0, 1.0)
  (spot - from.mix(to, part)).length()
}

// A spot inside a closed polygon, and how far it is from the nearest side. No other spot has more
// room by over a tenth and 2 pixels. The centroid won't do, since a bent parcel may not hold it.
pub fn roomiest_spot(polygon: [Spot]) -> (Spot, F64) {
  require polygon.size > 0

  var low = polygon[0], high = low
  for corner in polygon { (low, high) = (low.min(corner), high.max(corner)) }
  var (best, best_room) = roomiest_on_rows(polygon, low.y, high.y)

  // The rows may have missed the widest part. So cover the polygon with a square, and keep
  // quartering each square that could hold a better spot.
  var centres: List<Spot> = [low.mix(high, 0.5)], side = max(high.x - low.x, high.y - low.y)
  while not centres.is_empty() {
    var quarters = List<Spot>()
    for centre in centres {
      room = room_at(centre, polygon)
      if room > best_room * 1.1 { (best, best_room) = (centre, room) }
      if room + side / 2.0.sqrt() <= best_room * 1.1 + 2.0 { continue }
      for x in [-0.25, 0.25] {
        for y in [-0.25, 0.25] { quarters.push(centre + vec2(x, y).scale(side)) }
      }
    }

    (centres, side) = (quarters, side / 2.0)
  }

  (best, best_room)
}

// Finds a spot inside a polygon, however thin it is, by trying the widest span of a few rows.
fn roomiest_on_rows(polygon: [Spot], top: F64, bottom: F64) -> (Spot, F64) {
  // The rows are tried from the middle outward, and a later one has to be clearly better.
  var best = polygon[0], best_room = 0.0
  for row in [0, 1, -1, 2, -2, 3, -3, 4, -4, 5, -5, 6, -6, 7, -7] {
    y = (top + bottom) / 2.0 + (bottom - top) * F64(row) / 16.0
    xs = crossings(polygon, y).sorted_by(x => x)
    spans = xs.chunks(2).map(span => (span[0], span[1]))
    (left, right) = spans.max_by(span => span.1 - span.0) else panic("each row meets the polygon")
    spot = vec2((left + right) / 2.0, y)
    room = distance_to_sides(spot, polygon)
    if room > best_room * 1.02 { (best, best_room) = (spot, room) }
  }

  (best, best_room)
}

// This is negative outside the polygon.
fn room_at(spot: Spot, polygon: [Spot]) -> F64 {
  distance = distance_to_sides(spot, polygon)
  if crossings(polygon, spot.y).count(x => x < spot.x) % 2 == 1 { distance } else { -distance }
}

fn distance_to_sides(spot: Spot, polygon: [Spot]) -> F64 {
  var nearest = F64.infinity()
  for at in 1..polygon.size {
    nearest = min(nearest, distance_to_segment(spot, polygon[at - 1], polygon[at]))
  }

  nearest
}

// Where a level line enters and leaves a closed polygon.
fn crossings(polygon: [Spot], y: F64) -> List<F64> {
  var xs = List<F64>()
  for at in 1..polygon.size {
    (a, b) = (polygon[at - 1], polygon[at])
    if (a.y <= y) != (b.y <= y) { xs.push(a.mix(b, (y - a.y) / (b.y - a.y)).x) }
  }

  xs
}
