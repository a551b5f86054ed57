// Checks whole surveys of generated tracts against the rules, in slow and obvious ways.
import random
import ./cut { Axis }
import ./grid { Label }
import ./minimum { Shortfall }
import ./samples { rectangle, survey_of }
import ./tract

type Side = Int where 1 <= it <= 12

// A tract that's a row of strips. Each is `width` wide, and reaches north and south of the x axis.
data Strip { width: Side, north: Side, south: Side }

type Strips = List<Strip> where 1 <= it.size <= 4

table Spacing | density: Density {
  one         | 10_000.0
  two         | 2500.0
  four        | 625.0
  seven       | 200.0
  twelve      | 70.0
}

data Case { strips: Strips, spacing: Spacing, seed: u64, min_area: u8 }

fn Case.land(self) -> Tract {
  var top = List<Point>(), bottom = List<Point>(), x = -5
  for strip in @strips {
    for edge in [x, x + strip.width] {
      top.push(Point { x: edge, y: strip.north })
      bottom.push(Point { x: edge, y: -strip.south })
    }

    x += strip.width
  }

  Tract.new(top + bottom.reversed())
}

// In reading order.
fn Case.squares(self) -> List<Point> {
  var squares = List<Point>(), west = -5
  for strip in @strips {
    for x in west..west + strip.width {
      for y in -strip.south..strip.north { squares.push(Point { x, y }) }
    }

    west += strip.width
  }

  squares.sorted_by(square => (-square.y, square.x))
}

fn Case.plan(self, is_stepped: Bool) -> Plan {
  min_area = 1 + Int(@min_area) % @squares().size
  Plan { density: @spacing.density, seed: @seed, min_area, is_stepped }
}

// Counts the north-south lines that lie due west of the square's centre.
fn holds(boundary: [Point], square: Point) -> Bool {
  var crossings = 0
  for at in 1..boundary.size {
    (a, b) = (boundary[at - 1], boundary[at])
    if a.x <= square.x and (a.y <= square.y) != (b.y <= square.y) { crossings += 1 }
  }

  crossings % 2 == 1
}

fn is_connected(squares: [Point]) -> Bool {
  var reached: List<Point> = [squares[0]], left = Set.of(squares[1..]), done = 0
  while done < reached.size {
    for (x, y) in [(1, 0), (-1, 0), (0, 1), (0, -1)] {
      next = Point { x: reached[done].x + x, y: reached[done].y + y }
      if left.swap_remove(next) { reached.push(next) }
    }

    done += 1
  }

  left.is_empty()
}

test "the traced polygons divide the tract's squares by the rules" (case: Case) {
  (squares, plan) = (case.squares(), case.plan(is_stepped: true))
  parcels = Survey.new(case.land(), plan).parcels
  for square in squares {
    expect parcels.count(parcel => holds(parcel.boundary, square)) == 1
  }

  expect parcels.sum(parcel => parcel.area) == squares.size

  var firsts = List<Int?>()
  for k, parcel in parcels {
    own = squares.filter(square => holds(parcel.boundary, square))
    expect parcel.number == k + 1
    expect parcel.area == own.size and parcel.area >= plan.min_area
    expect is_connected(own)
    firsts.push(squares.find(own[0]))
  }

  expect firsts.filter_map(first => first).is_sorted()
}

// Works in trapezoids, unlike the program.
fn doubled_area(boundary: [Point]) -> Int {
  var sum = 0
  for at in 1..boundary.size {
    sum += (boundary[at].x - boundary[at - 1].x) * (boundary[at].y + boundary[at - 1].y)
  }

  sum
}

fn side_of(line: Course, point: Point) -> Int {
  (a, b) = (line.from, line.to)
  ((b.x - a.x) * (point.y - a.y) - (b.y - a.y) * (point.x - a.x)).sign()
}

fn passes_through(line: Course, point: Point) -> Bool {
  (a, b) = (line.from, line.to)
  side_of(line, point) == 0
    and (point.x - a.x) * (point.x - b.x) + (point.y - a.y) * (point.y - b.y) < 0
}

fn separates(line: Course, other: Course) -> Bool {
  side_of(line, other.from) * side_of(line, other.to) < 0
}

fn distance(line: Course, point: Point) -> F64 {
  (x, y) = (F64(point.x - line.from.x), F64(point.y - line.from.y))
  (dx, dy) = (F64(line.to.x - line.from.x), F64(line.to.y - line.from.y))
  part = ((x * dx + y * dy) / (dx * dx + dy * dy)).clamp(0.0, 1.0)
  (x - part * dx).hypot(y - part * dy)
}

fn check_straightening(land: Tract, plan: Plan) {
  stepped = Survey.new(land, Plan { ..plan, is_stepped: true })
  compare_with_steps(Survey.new(land, plan).parcels, stepped.parcels)
}

fn compare_with_steps(parcels: [Parcel], stepped: [Parcel]) {
  expect parcels.map(parcel => parcel.area) == stepped.map(parcel => parcel.area)

  var lines = List<Course>()
  for k, parcel in parcels {
    courses = parcel.courses()
    expect doubled_area(parcel.boundary) == 2 * parcel.area
    expect Set.of(parcel.boundary).size == courses.size
    expect courses.filter(line => line.neighbour is not :parcel(_))
      == stepped[k].courses().filter(line => line.neighbour is not :parcel(_))
    for corner in stepped[k].boundary { expect courses.any(line => distance(line, corner) <= 2.0) }

    for line in courses {
      if line.neighbour is :parcel(other) {
        mirror = Course { from: line.to, to: line.from, neighbour: :parcel(parcel.number) }
        expect parcels[other - 1].courses().has(mirror)
        if other > parcel.number { continue }
      }

      lines.push(line)
    }
  }

  for line in lines {
    expect not lines.any(other => {
      passes_through(line, other.from)
        or passes_through(line, other.to)
        or (separates(line, other) and separates(other, line))
    })
  }
}

test "straight lines keep the areas and the outline, are shared, and never cross" (case: Case) {
  check_straightening(case.land(), case.plan(is_stepped: false))
}

test "the same holds on a larger tract with a narrow inlet" {
  land = tract.parse("0 0\n60 0\n60 45\n31 45\n31 12\n30 12\n30 40\n0 40")
  (density, min_area) = each((8.0, 1), (60.0, 55), (600.0, 1), (600.0, 150), (5000.0, 9))
  for seed in 0..10 {
    check_straightening(land, Plan { density, seed: u64(seed), min_area, is_stepped: false })
  }
}

fn check_tracing(lots: Regions, roads: Coverage, plan: Plan) {
  subdivision = cut.cut_all(lots, plan.cuts, roads, plan.minimum())
  compare_with_steps(
    traced(subdivision, roads, plan),
    traced(subdivision, roads, Plan { ..plan, is_stepped: true }),
  )
}

// Cells are too plump to bring two lines close together, but random squares make mazes and rings.
test "the same holds for parcels of any shape" (seed: u64) {
  var rng = random.new(seed), labels = List<Label>()
  for _ in 0..196 { labels.push(u32(1 + rng.below(3))) }
  pieces = Regions.of(Grid { bounds: Bounds { west: 0, south: 0, east: 14, north: 14 }, labels })

  plan = Plan { density: 1.0, seed, min_area: 1 + rng.below(12), is_stepped: false }
  roads = Coverage([], pieces.grid.bounds.widened(1))
  lots = merge.merged(pieces, roads, Minimum { area: plan.min_area, frontage: 0 })
  expect lots.list.all(lot => lot.area >= plan.min_area)
  check_tracing(lots, roads, plan)
}

// Roads that are drawn at random mostly miss the tract or are refused, so each case tries several.
fn Case.plans_with_roads(self) -> List<Plan> {
  var rng = random.new(@seed), plans = List<Plan>()
  bounds = @land().bounds
  for _ in 0..6 {
    var rectangles = List<Bounds>()
    for _ in 0..=rng.below(4) {
      west = bounds.west - 2 + rng.below(bounds.width() + 3)
      south = bounds.south - 2 + rng.below(bounds.height() + 3)
      (across, along) = (1 + rng.below(2), 1 + rng.below(30))
      (width, height) = if rng.below(2) == 0 { (across, along) } else { (along, across) }
      rectangles.push(Bounds { west, south, east: west + width, north: south + height })
    }

    road_plan = RoadPlan { rectangles, min_frontage: 1 + rng.below(4) }
    plans.push(Plan { ..@plan(is_stepped: true), min_area: 1 + rng.below(8), road_plan })
  }

  plans
}

fn is_road(square: Point, plan: Plan) -> Bool {
  plan.rectangles()
    .any(road => road.west <= square.x < road.east and road.south <= square.y < road.north)
}

fn beside(square: Point) -> List<Point> {
  [(1, 0), (-1, 0), (0, 1), (0, -1)].map(((x, y)) => Point { x: square.x + x, y: square.y + y })
}

fn edges_on_road(squares: [Point], plan: Plan) -> Int {
  squares.flat_map(beside).count(square => is_road(square, plan))
}

// The groups of squares that are connected side to side, in the order of their first squares.
fn groups_of(squares: [Point]) -> List<List<Point>> {
  var groups = List<List<Point>>(), left = Set.of(squares)
  for first in squares {
    if not left.swap_remove(first) { continue }
    var group: List<Point> = [first], done = 0
    while done < group.size {
      for next in beside(group[done]) {
        if left.swap_remove(next) { group.push(next) }
      }

      done += 1
    }

    groups.push(group)
  }

  groups
}

fn plain_refusal(squares: [Point], plan: Plan) -> blocks.LayoutError? {
  for stretch in groups_of(squares.filter(square => is_road(square, plan))) {
    if stretch.flat_map(beside).all(square => squares.has(square)) {
      return :cut_off(Point { x: stretch[0].x, y: stretch[0].y + 1 })
    }
  }

  land = squares.filter(square => not is_road(square, plan))
  if land.is_empty() { return :no_land }
  for block in groups_of(land) {
    edges = edges_on_road(block, plan)
    if block.size < plan.min_area or edges < plan.minimum().frontage {
      corner = Point { x: block[0].x, y: block[0].y + 1 }
      shortfall = Shortfall { area: block.size, frontage: edges, minimum: plan.minimum() }
      return :short_block(corner, shortfall)
    }
  }

  none
}

test "roads are refused just when the plain rules say, and for the same reason" (case: Case) {
  for plan in case.plans_with_roads() {
    match plain_refusal(case.squares(), plan) {
      some(wanted) =>
        expect Survey.new(case.land(), plan) fails blocks.LayoutError(found) and found == wanted
      none => expect Survey.new(case.land(), plan).parcels.size > 0
    }
  }
}

fn Case.accepted_plans(self) -> List<Plan> {
  @plans_with_roads().filter(plan => plain_refusal(@squares(), plan) is none)
}

test "each square is in one parcel or the road, and each parcel has enough frontage" (case: Case) {
  squares = case.squares()
  for plan in case.accepted_plans() {
    plat = Survey.new(case.land(), plan)
    for square in squares {
      expect plat.parcels.count(parcel => holds(parcel.boundary, square))
        == Int(not is_road(square, plan))
    }

    expect plat.road_area == squares.count(square => is_road(square, plan))
    for parcel in plat.parcels {
      own = squares.filter(square => holds(parcel.boundary, square))
      expect parcel.area == own.size and parcel.area >= plan.min_area and is_connected(own)
      expect parcel.frontage == edges_on_road(own, plan)
        and parcel.frontage >= plan.minimum().frontage

      along_road = parcel.courses().filter(line => line.neighbour == :road)
      expect along_road.sum(line => line.length()) == F64(parcel.frontage)
    }
  }
}

// This shows that the lines along a road stay as they are, and that no other line crosses one.
test "straight lines keep out of the roads" (case: Case) {
  for plan in case.accepted_plans() {
    check_straightening(case.land(), Plan { ..plan, is_stepped: false })
  }
}

test "so do the lines between parcels of any shape" (seed: u64) {
  streets = [
    Bounds { west: 0, south: 3, east: 10, north: 4 },
    Bounds { west: 9, south: 4, east: 11, north: 9 },
    Bounds { west: 3, south: 8, east: 4, north: 20 },
  ]
  bounds = Bounds { west: 0, south: 0, east: 14, north: 14 }
  (squares, roads) = (Grid.blank(bounds), Coverage(streets, bounds.widened(1)))
  var rng = random.new(seed), labels = List<Label>()
  for index in 0..196 {
    labels.push(if roads.has(squares.square_at(index)) { 0 } else { u32(1 + rng.below(3)) })
  }

  plan = Plan {
    density: 1.0,
    seed,
    min_area: 1 + rng.below(6),
    is_stepped: false,
    road_plan: RoadPlan { rectangles: streets, min_frontage: 1 + rng.below(2) },
  }

  lots = merge.merged(Regions.of(Grid { bounds, labels }), roads, plan.minimum())
  check_tracing(lots, roads, plan)
}

test "the generated roads are sometimes accepted, and sometimes refused" {
  strips: Strips = [Strip { width: 9, north: 8, south: 3 }, Strip { width: 6, north: 4, south: 7 }]
  cases = List.filled_by(20, seed => Case { strips, spacing: :four, seed: u64(seed), min_area: 0 })
  expect 40 <= cases.sum(case => case.accepted_plans().size) <= 100
}

// A line through or beside one of the parcels, which is now and then one that isn't there.
fn Cut.random(edit rng: random.Rng, parcels: [Parcel]) -> Cut {
  k = rng.below(parcels.size)
  bounds = Bounds.around(parcels[k].boundary)
  parcel = if rng.below(20) == 0 { parcels.size + 1 } else { k + 1 }
  if rng.below(2) == 0 {
    Cut { parcel, axis: :x, at: bounds.west + rng.below(bounds.width() + 1) }
  } else {
    Cut { parcel, axis: :y, at: bounds.south + rng.below(bounds.height() + 1) }
  }
}

fn Cut.across(self, point: Point) -> Int {
  if @axis == :x { point.x } else { point.y }
}

// The squares of each parcel after the cut, unless that would break a rule.
fn Cut.plainly(self, before: [List<Point>], plan: Plan) -> List<List<Point>>? {
  whole = try before.get(@parcel - 1)
  var after = before.filter(squares => squares != whole)
  for is_low in [true, false] {
    half = whole.filter(square => (@across(square) < @at) == is_low)
    if half.size < plan.min_area or not is_connected(half) { return none }
    if edges_on_road(half, plan) < plan.minimum().frontage { return none }
    after.push(half)
  }

  after.sorted_by(squares => (-squares[0].y, squares[0].x))
}

fn Case.squares_by_parcel(self, plat: Survey) -> List<List<Point>> {
  squares = @squares()
  plat.parcels.map(parcel => squares.filter(square => holds(parcel.boundary, square)))
}

// Adds random cuts one after another, as a user would, and returns how many could be made.
fn Case.check_cuts(self, first_plan: Plan) -> Int {
  var rng = random.new(@seed), plat = Survey.new(@land(), first_plan)
  for _ in 0..6 {
    cut = Cut.random(edit rng, plat.parcels)
    plan = Plan { ..plat.plan, cuts: plat.plan.cuts + [cut] }
    wanted = cut.plainly(@squares_by_parcel(plat), plan) else {
      expect Survey.new(@land(), plan) fails RefusedCut(_)
      continue
    }

    after = Survey.new(@land(), plan)
    expect @squares_by_parcel(after) == wanted and after.road_area == plat.road_area
    for k, parcel in after.parcels {
      expect parcel.area == wanted[k].size and parcel.frontage == edges_on_road(wanted[k], plan)
    }

    compare_with_steps(
      Survey.new(@land(), Plan { ..plan, is_stepped: false }).parcels,
      after.parcels,
    )
    plat = after
  }

  plat.plan.cuts.size
}

test "splits are made or refused as the plain rules say, and no lines cross" (case: Case) {
  _ = case.check_cuts(Plan { ..case.plan(is_stepped: true), min_area: 1 + case.min_area % 2 })
  if case.accepted_plans().first() is some(plan) { _ = case.check_cuts(plan) }
}

test "the generated cuts are sometimes made, and sometimes refused" {
  strips: Strips = [Strip { width: 9, north: 8, south: 3 }, Strip { width: 6, north: 4, south: 7 }]
  cases = List.filled_by(10, seed => Case { strips, spacing: :seven, seed: u64(seed), min_area: 2 })
  expect 15 <= cases.sum(case => case.check_cuts(case.plan(is_stepped: true))) <= 45
  expect cases.sum(case => case.accepted_plans().sum(plan => case.check_cuts(plan))) >= 10
}

fn meadow(seed: u64, min_area: Int) -> Survey {
  survey_of(rectangle(90, 70), density: 15.0, seed: seed, min_area: min_area)
}

fn Survey.after(self, cut: Cut) -> Survey {
  Survey.new(@tract, Plan { ..@plan, cuts: @plan.cuts + [cut] })
}

fn Survey.stepped(self) -> Survey { Survey.new(@tract, Plan { ..@plan, is_stepped: true }) }

fn Survey.lines_between(self, parcel: Int, other: Int) -> List<Course> {
  @parcels[parcel - 1].courses().filter(line => line.neighbour is :parcel(next) and next == other)
}

fn Cut.misses(self, lines: [Course]) -> Bool {
  ends = lines.flat_map(line => [@across(line.from), @across(line.to)])
  ends.all(end => end < @at) or ends.all(end => end > @at)
}

fn Cut.check_other_lines(self, before: Survey, after: Survey) {
  stepped = before.stepped()
  drawn =
    Set.of(after.parcels.flat_map(parcel => parcel.courses()).map(line => (line.from, line.to)))
  for parcel in before.parcels {
    for line in parcel.courses() {
      :parcel(other) = line.neighbour else continue
      is_clear = (parcel.number != @parcel and other != @parcel)
        or @misses(
          before.lines_between(parcel.number, other) + stepped.lines_between(parcel.number, other)
        )
      if is_clear { expect drawn.has((line.from, line.to)) }
    }
  }
}

// The two parts share one line, which is on the cut's grid line.
fn Cut.check_is_straight(self, before: Survey, after: Survey) {
  (whole, stepped) = (before.stepped().parcels[@parcel - 1], after.stepped().parcels)
  parts = stepped.filter(part => {
    (corner, heading) = (part.boundary[0], part.boundary[0].step_toward(part.boundary[1]))
    holds(whole.boundary, trace.square_between(corner, heading, heading.turned_right()))
  })

  expect parts.size == 2
  lines = after.lines_between(parts[0].number, parts[1].number)
  expect lines.map(line => (@across(line.from), @across(line.to))) == [(@at, @at)]
}

test "a cut is drawn straight, and the boundaries that it doesn't meet stay as they were" {
  seed = u64(each(0..20))
  var rng = random.new(seed), plat = meadow(seed, min_area: 20)
  for _ in 0..10 {
    cut = Cut.random(edit rng, plat.parcels)
    after = plat.after(cut) catch RefusedCut(_) { continue }
    cut.check_is_straight(plat, after)
    cut.check_other_lines(plat, after)
    plat = after
  }

  expect plat.plan.cuts.size > 0
}

// Each of these parcels has a boundary that straightens differently from its other end.
test "they stay even if a part is now numbered after a neighbour that the whole came before" {
  (seed, cut) = each(
    (57, Cut { parcel: 7, axis: :y, at: 23 }),
    (257, Cut { parcel: 9, axis: :x, at: 77 }),
    (549, Cut { parcel: 6, axis: :x, at: 28 }),
  )
  plat = meadow(u64(seed), min_area: 200)
  cut.check_other_lines(plat, plat.after(cut))
}

test "no lines cross after any cut of a parcel of any shape" (seed: u64) {
  var rng = random.new(seed), labels = List<Label>()
  for _ in 0..100 { labels.push(u32(1 + rng.below(3))) }
  pieces = Regions.of(Grid { bounds: Bounds { west: 0, south: 0, east: 10, north: 10 }, labels })
  roads = Coverage([], pieces.grid.bounds.widened(1))
  lots = merge.merged(pieces, roads, Minimum { area: 1 + rng.below(12), frontage: 0 })

  parcel = 1 + rng.below(lots.list.size)
  for at in 1..10 {
    for axis in Axis.all {
      cuts: List<Cut> = [Cut { parcel, axis, at }]
      plan = Plan { density: 1.0, seed, min_area: 1, is_stepped: false, cuts }
      check_tracing(lots, roads, plan) catch RefusedCut(_) {}
    }
  }
}
