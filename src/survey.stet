// Divides a tract into parcels.
import ./blocks { can_meet }
import ./cells { Density }
import ./course { Course, Neighbour }
import ./coverage { Coverage }
import ./cut { Cut, RefusedCut, Subdivision }
import ./frontage { frontage_of, is_known_around }
import ./geometry { Bounds, Point, moves_no_land, swept, turns_on }
import ./grid { Grid, Number }
import ./merge
import ./minimum { Minimum, are_parcels }
import ./regions { Regions }
import ./roadside
import ./straighten { straightened }
import ./trace { Run }
import ./tract { Tract }

pub type MinArea = Int where it >= 1, "has to be at least 1"

pub type MinFrontage = Int where it >= 1, "has to be at least 1"

pub data RoadPlan { rectangles: List<Bounds>, min_frontage: MinFrontage }

// If `is_stepped` is set, the boundaries follow the edges of the squares. The cuts are made in
// order, on the finished parcels.
pub data Plan {
  density: Density,
  seed: u64,
  min_area: MinArea,
  is_stepped: Bool,
  road_plan: RoadPlan? = none,
  cuts: List<Cut> = [],
}

fn Plan.rectangles(self) -> [Bounds] {
  // The claims about a survey know the roads through this function.
  claim if @road_plan is some(given) { result == given.rectangles } else { result.is_empty() }

  if @road_plan is some(given) { given.rectangles } else { [] }
}

fn Plan.minimum(self) -> Minimum {
  Minimum { area: @min_area, frontage: @road_plan?.min_frontage else 0 }
}

pub data TractTooSmall { area: Int, min_area: Int }

pub TractTooSmall is Shown {
  fn text(self) -> LogLine {
    "the minimum area is {@min_area}, but the whole tract is only {@area}"
  }
}

// A third of an average cell, or the whole tract if that's smaller.
pub fn default_min_area(land: Tract, density: Density) -> MinArea {
  (10_000.0 / density / 3.0).ceil().to_int_clamped(1, land.area)
}

// The boundary runs clockwise. `neighbours` has what lies beyond each of its lines.
pub type Parcel {
  pub readonly number: Number,
  pub readonly area: Size,
  pub readonly frontage: Size,
  pub readonly boundary: List<Point>,
  neighbours: List<Neighbour>,
}
  claim @boundary.size > 0 and @boundary.first() == @boundary.last()
  claim swept(@boundary) == 2 * @area
  claim @neighbours.size == @boundary.size - 1

// `roads` says which squares are road, in the tract or next to it, and `road_area` counts those in
// it. A lot is the squares of a finished parcel.
pub type Survey {
  pub readonly tract: Tract,
  pub readonly plan: Plan,
  pub readonly parcels: List<Parcel>,
  pub readonly roads: Coverage,
  pub readonly road_area: Size,
  lots: ProofOnly<Regions>,
}
  claim @parcels.sum(parcel => parcel.area) + @road_area == @tract.area
  claim every k, parcel in @parcels { parcel.number == k + 1 and parcel.area >= @plan.min_area }
  claim if @plan.road_plan is some(road_plan) {
    every parcel in @parcels { parcel.frontage >= road_plan.min_frontage }
  }
  claim @tract.is_shared_by(@lots.grid, @plan.rectangles(), @road_area)
    and @parcels.size == @lots.list.size
  claim every parcel in @parcels { parcel.is_drawn_from(@lots, @plan) }

// Whether a parcel has its squares' area and frontage, and turns only on their rim. If it's
// stepped, it encloses those squares and no others.
spec fn Parcel.is_drawn_from(self, lots: Regions, plan: Plan) -> Bool {
  @number <= lots.list.size
    and @area == lots.list[@number - 1].area
    and @frontage == frontage_of(lots.grid.squares_of(@number), lots.grid.bounds, plan.rectangles())
    and (every corner in @boundary { trace.is_on_rim(corner, lots.grid, @number) })
    and (not plan.is_stepped or trace.encloses(@boundary, lots.grid, @number))
}

pub fn Survey.new(land: Tract, plan: Plan) -> Survey {
  claim if plan.road_plan is none { (fails TractTooSmall) == (plan.min_area > land.area) }
  claim if plan.road_plan is none and plan.min_area <= land.area {
    succeeds or (plan.cuts.size > 0 and fails RefusedCut)
  }

  claim if succeeds {
    identical(result.tract, land) and identical(result.plan, plan)
  }

  roads = Coverage(plan.rectangles(), land.bounds.widened(1))
  (squares, road_area) = land_to_divide(land, roads, plan)
  subdivision = cut.cut_all(divide(squares, roads, plan), plan.cuts, roads, plan.minimum())
  parcels = traced(subdivision, roads, plan)
  Survey { tract: land, plan, parcels, roads, road_area, lots: proof_only(subdivision.lots) }
}

// The tract's squares that aren't road, and the area of those that are.
fn land_to_divide(land: Tract, roads: Coverage, plan: Plan) -> (Grid, Size) {
  proved require is_known_around(roads, land.bounds) and roads.rectangles == plan.rectangles()
  claim if plan.road_plan is none { fails == (plan.min_area > land.area) }
  claim if succeeds {
    land.is_shared_by(result.0, roads.rectangles, result.1)
      and result.0.land_area() + result.1 == land.area
  }

  claim if succeeds {
    grid.has_no_hole(land.bounds, result.0.land())
      and can_meet(result.0, roads.rectangles, plan.minimum())
  }

  if plan.road_plan is not none { return blocks.left_by(roads, land.squares(), plan.minimum()) }
  if plan.min_area > land.area {
    fail TractTooSmall { area: land.area, min_area: plan.min_area }
  }

  (land.squares(), 0)
}

fn divide(squares: Grid, roads: Coverage, plan: Plan) -> Regions {
  proved require squares.is_whole() and grid.has_no_hole(squares.bounds, squares.land())
  proved require is_known_around(roads, squares.bounds)
    and can_meet(squares, roads.rectangles, plan.minimum())

  // Every square of the land is in a parcel, and no other square is.
  claim grid.is_same_land(result.grid, squares)
  claim result.list.sum(lot => lot.area) == squares.land_area()
  claim are_parcels(result, roads.rectangles, plan.minimum())

  pieces = Regions.of(cells.label(squares, plan.density, plan.seed))
  merge.merged(pieces, roads, plan.minimum())
}

fn traced(subdivision: Subdivision, roads: Coverage, plan: Plan) -> List<Parcel> {
  spec lots = subdivision.lots
  proved require lots.grid.is_whole() and lots.have_no_holes()
  proved require is_known_around(roads, lots.grid.bounds) and roads.rectangles == plan.rectangles()
  claim result.size == lots.list.size
  claim every k, parcel in result { parcel.number == k + 1 and parcel.is_drawn_from(lots, plan) }
  claim result.sum(parcel => parcel.area) == lots.list.sum(lot => lot.area)

  var parcels = List<Parcel>()
  for k, edges in frontage.measure(subdivision.lots, roads) {
    parcels.push(Parcel.new(subdivision, Number(k + 1), edges, roads, plan))
  }

  parcels
}

fn Parcel.new(
  subdivision: Subdivision,
  number: Number,
  frontage: Size,
  roads: Coverage,
  plan: Plan,
) -> Parcel {
  proved require subdivision.lots.grid.is_whole() and subdivision.lots.have_no_holes()
  proved require number <= subdivision.lots.list.size
  proved require frontage == frontage_of(
    subdivision.lots.grid.squares_of(number),
    subdivision.lots.grid.bounds,
    plan.rectangles(),
  )
  claim result.number == number and result.is_drawn_from(subdivision.lots, plan)

  lots = subdivision.lots
  region = lots.list[number - 1]
  first = lots.grid.square_at(region.first)
  proof trace.first_is_in_top_row(lots, number, first)
  runs = trace.boundary(lots.grid, roads, first)
  proof trace.walk_encloses_its_parcel(trace.joined(runs), lots, number, first)

  var boundary: List<Point> = [runs[0].path[0]], neighbours = List<Neighbour>()
  proof trace.run_is_part_of_walk(runs, 0)
  for at, run in runs {
    invariant trace.stands_for(boundary, trace.joined_up_to(runs, at), plan.is_stepped)

    path = if plan.is_stepped { run.path } else { surveyed_path(subdivision, number, run) }
    corners = trace.corners(path)
    proof trace.run_is_part_of_walk(runs, at)
    proof trace.stand_ins_join(
      boundary,
      trace.joined_up_to(runs, at),
      corners,
      run.path,
      plan.is_stepped,
    )
    boundary.extend(corners[1..])
    neighbours.grow_by(corners.size - 1, run.neighbour)
  }

  prove trace.joined_up_to(runs, runs.size) == trace.joined(runs)
  Parcel { number, area: region.area, frontage, boundary, neighbours }
}

// The tract's outline and the roads stay as they were given. A run between two parcels is
// straightened in the direction that the lower-numbered one walks it, so that both get the same
// lines. That goes by their numbers before any cut, or renumbering would change lines that no cut
// meets. Two parts of one parcel only share a cut, which is straight from either end.
fn surveyed_path(subdivision: Subdivision, number: Number, run: Run) -> List<Point> {
  require run.path.size >= 2
  claim moves_no_land(result, run.path) and turns_on(result, run.path)

  :parcel(neighbour) = run.neighbour else return run.path
  squares = subdivision.lots.grid
  if subdivision.came_before(number, neighbour) { return straightened(squares, run.path) }
  backward = straightened(squares, run.path.reversed())
  proof geometry.swept_reverses(run.path)
  backward.reversed()
}

pub fn Parcel.courses(self) -> List<Course> {
  claim result.size == @boundary.size - 1
  claim every at, line in result { line.from == @boundary[at] and line.to == @boundary[at + 1] }

  List.filled_by(@neighbours.size, at => {
    Course { from: @boundary[at], to: @boundary[at + 1], neighbour: @neighbours[at] }
  })
}

// The lines where the tract's road meets the outline, which are no parcel's.
pub fn Survey.road_ends(self) -> List<Course> { roadside.lines(@tract, @roads, :inner) }

// Every line once. Each runs clockwise around the lower-numbered of its parcels, if it has any.
pub fn Survey.lines(self) -> List<Course> {
  of_parcels = @parcels.flat_map(parcel => {
    parcel.courses()
      .filter(line => not (line.neighbour is :parcel(other) and other < parcel.number))
  })

  of_parcels + @road_ends()
}
