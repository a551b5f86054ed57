// Replaces the staircase between two parcels with a few straight lines, as a surveyor would run
// them. Each line gives one parcel some land and takes some away, so the bends are chosen to make
// those cancel exactly.
import ./geometry { Point, east, moves_no_land, north, shoelace, turns_on }
import ./grid { Grid }

// How far a line may stray from the steps that it replaces, in units.
const max_stray = 2

// `path` is a run of unit steps between two of the parcels in `lots`.
pub fn straightened(lots: Grid, path: [Point]) -> List<Point> {
  require path.size >= 2
  claim moves_no_land(result, path) and turns_on(result, path)

  if path.size == 2 { return path }
  (farthest, is_bent) = sharpest_bend(path)
  if not is_bent and best_fit(lots, path) is some(fit) { return fit }

  before = straightened(lots, path[..=farthest])
  after = straightened(lots, path[farthest..])
  proof geometry.swept_joins(before, after)
  proof geometry.swept_joins(path[..=farthest], path[farthest..])
  before + after[1..]
}

// The inner point that's farthest from the line between the ends, and whether it's so far that it
// has to be a real corner.
fn sharpest_bend(path: [Point]) -> (Size, Bool) {
  require path.size >= 3

  chord = path[path.size - 1].minus(path[0])
  var farthest = 1, offset = 0
  for at in 1..path.size - 1 {
    here = chord.cross(path[at].minus(path[0])).abs()
    if here > offset { (farthest, offset) = (at, here) }
  }

  (farthest, offset > 2 * max_stray * max(chord.x.abs(), chord.y.abs()))
}

// The neatest way to join the ends with at most two bends that has the path's shoelace sum.
fn best_fit(lots: Grid, path: [Point]) -> List<Point>? {
  require path.size >= 2
  claim if result is some(fit) { moves_no_land(fit, path) and turns_on(fit, path) }

  (sum, last) = (shoelace(path), path.size - 1)
  if path[last].cross(path[0]) == sum and is_shortcut_clear(lots, path) {
    return [path[0], path[last]]
  }

  // The bends are at i and j, which may be the same point.
  var best: List<Point>? = none, best_cost = F64.infinity()
  for i in 1..last {
    invariant if best is some(fit) { moves_no_land(fit, path) and turns_on(fit, path) }

    for j in i..last {
      if path[i].cross(path[0]) + path[j].cross(path[i]) + path[last].cross(path[j]) != sum {
        continue
      }

      stops: List<Int> = if i == j { [0, i, last] } else { [0, i, j, last] }
      cost = awkwardness(stops)
      if cost < best_cost and is_route_clear(lots, path, stops) {
        best = stops.map(stop => path[stop])
        best_cost = cost
      }
    }
  }

  best
}

// Each line counts for 1, and a short one for more, since it looks like a kink.
fn awkwardness(stops: [Int]) -> F64 {
  steps = F64(stops[stops.size - 1])
  var cost = 0.0
  for at in 1..stops.size { cost += 1.0 + 0.25 * steps / F64(stops[at] - stops[at - 1]) }
  cost
}

fn is_route_clear(lots: Grid, path: [Point], stops: [Int]) -> Bool {
  for at in 1..stops.size {
    if not is_shortcut_clear(lots, path[stops[at - 1]..=stops[at]]) { return false }
  }

  true
}

// Whether the line between the ends stays near the path, and passes over no point of any other
// boundary as the path is pulled onto it. Every line ends at such points, so that's enough to keep
// any two from crossing, without knowing how the others were straightened.
fn is_shortcut_clear(lots: Grid, path: [Point]) -> Bool {
  start = path[0]
  chord = path[path.size - 1].minus(start)
  (along, across) = if chord.x.abs() >= chord.y.abs() { (east, north) } else { (north, east) }
  reach = chord.dot(along)

  for at in 1..path.size - 1 {
    from_start = path[at].minus(start)
    offset = chord.cross(from_start)
    if not min(0, reach) <= from_start.dot(along) <= max(0, reach) { return false }

    // Each step across the grid toward the line takes `reach` off the offset.
    if offset.abs() > max_stray * reach.abs() { return false }
    step = across.times(-offset.sign() * chord.cross(across).sign())
    for count in 1..=offset.abs() / reach.abs() {
      point = path[at].plus(step.times(count))
      if point == path[at - 1] or point == path[at + 1] { break }
      if lots.is_on_boundary(point) { return false }
    }
  }

  true
}
