// Generates the tracts, roads, cuts and mazes that surveys are tried on.
import random
import ./cells { Density }
import ./coverage { Coverage }
import ./cut { Cut }
import ./geometry { Bounds, Point }
import ./grid { Grid }
import ./merge
import ./minimum { Minimum }
import ./plain { across, min_frontage, plain_refusal }
import ./regions { Regions }
import ./survey { Parcel, Plan, RoadPlan }
import ./tract { Tract }

// --- Tracts

type Side = Int where 1 <= it <= 12

// A tract that's a row of strips. Each is `width` wide, and reaches north and south of the x axis.
data Strip { width: Side, north: Side, south: Side }

type Strips = List<Strip> where 1 <= it.size <= 4

pub table Spacing | density: Density {
  one             | 10_000.0
  two             | 2500.0
  four            | 625.0
  seven           | 200.0
  twelve          | 70.0
}

pub data Case { strips: Strips, spacing: Spacing, seed: u64, min_area: u8 }

// One tract with each of the first few seeds, for counting what the generators make.
pub fn fixed_cases(count: Int, spacing: Spacing, min_area: u8) -> List<Case> {
  strips: Strips = [Strip { width: 9, north: 8, south: 3 }, Strip { width: 6, north: 4, south: 7 }]
  List.filled_by(count, seed => Case { strips, spacing, seed: u64(seed), min_area })
}

pub fn Case.land(self) -> Tract {
  var top = List<Point>(), bottom = List<Point>(), x = -5
  for strip in @strips {
    for edge in [x, x + strip.width] {
      top.push(Point { x: edge, y: strip.north })
      bottom.push(Point { x: edge, y: -strip.south })
    }

    x += strip.width
  }

  Tract.new(top + bottom.reversed())
}

// In reading order.
pub fn Case.squares(self) -> List<Point> {
  var squares = List<Point>(), west = -5
  for strip in @strips {
    for x in west..west + strip.width {
      for y in -strip.south..strip.north { squares.push(Point { x, y }) }
    }

    west += strip.width
  }

  squares.sorted_by(square => (-square.y, square.x))
}

pub fn Case.plan(self, is_stepped: Bool) -> Plan {
  min_area = 1 + Int(@min_area) % @squares().size
  Plan { density: @spacing.density, seed: @seed, min_area, is_stepped }
}

// --- Roads

// Roads that are drawn at random mostly miss the tract or are refused, so each case tries several.
pub fn Case.plans_with_roads(self) -> List<Plan> {
  var rng = random.new(@seed), plans = List<Plan>()
  bounds = @land().bounds
  for _ in 0..6 {
    var rectangles = List<Bounds>()
    for _ in 0..=rng.below(4) {
      west = bounds.west - 2 + rng.below(bounds.width() + 3)
      south = bounds.south - 2 + rng.below(bounds.height() + 3)
      (across, along) = (1 + rng.below(2), 1 + rng.below(30))
      (width, height) = if rng.below(2) == 0 { (across, along) } else { (along, across) }
      rectangles.push(Bounds { west, south, east: west + width, north: south + height })
    }

    road_plan = RoadPlan { rectangles, min_frontage: 1 + rng.below(4) }
    plans.push(Plan { ..@plan(is_stepped: true), min_area: 1 + rng.below(8), road_plan })
  }

  plans
}

pub fn Case.accepted_plans(self) -> List<Plan> {
  @plans_with_roads().filter(plan => plain_refusal(@squares(), plan) is none)
}

// --- Cuts

// A line through or beside one of the parcels, which is now and then one that isn't there.
pub fn random_cut(edit rng: random.Rng, parcels: [Parcel]) -> Cut {
  k = rng.below(parcels.size)
  bounds = Bounds.around(parcels[k].boundary)
  parcel = if rng.below(20) == 0 { parcels.size + 1 } else { k + 1 }
  if rng.below(2) == 0 {
    Cut { parcel, axis: :x, at: bounds.west + rng.below(bounds.width() + 1) }
  } else {
    Cut { parcel, axis: :y, at: bounds.south + rng.below(bounds.height() + 1) }
  }
}

// --- Mazes

// Cells are too plump to bring two lines close together, but random squares make mazes and rings.
pub data Maze { lots: Regions, roads: Coverage, plan: Plan }

// The squares are merged up to a random minimum area, which is at most `max_area`.
pub fn Maze.new(edit rng: random.Rng, size: Int, max_area: Int, streets: [Bounds] = []) -> Maze {
  bounds = Bounds { west: 0, south: 0, east: size, north: size }
  roads = Coverage(streets, bounds.widened(1))
  var squares = Grid.blank(bounds)
  for index in 0..size * size {
    if not roads.has(squares.square_at(index)) { squares.labels[index] = u32(1 + rng.below(3)) }
  }

  var plan = Plan { density: 1.0, seed: 1, min_area: 1 + rng.below(max_area), is_stepped: false }
  if not streets.is_empty() {
    plan.road_plan = RoadPlan { rectangles: streets, min_frontage: 1 + rng.below(2) }
  }

  minimum = Minimum { area: plan.min_area, frontage: min_frontage(plan) }
  Maze { lots: merge.merged(Regions.of(squares), roads, minimum), roads, plan }
}
