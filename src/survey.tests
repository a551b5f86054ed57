// Checks whole surveys from cases.tests against the rules in plain.tests.
import random
import ./blocks { LayoutError }
import ./cases { Case, Maze, fixed_cases, random_cut }
import ./cut { Axis }
import ./plain {
  across, edges_on_road, groups_of, holds, is_road, min_frontage, plain_cut, plain_refusal,
}
import ./samples { rectangle, survey_of }

// --- Whose each square is

test "the traced polygons divide the tract's squares by the rules" (case: Case) {
  (squares, plan) = (case.squares(), case.plan(is_stepped: true))
  parcels = Survey.new(case.land(), plan).parcels
  for square in squares {
    expect parcels.count(parcel => holds(parcel.boundary, square)) == 1
  }

  expect parcels.sum(parcel => parcel.area) == squares.size

  var firsts = List<Int?>()
  for k, parcel in parcels {
    own = squares.filter(square => holds(parcel.boundary, square))
    expect parcel.number == k + 1
    expect parcel.area == own.size and parcel.area >= plan.min_area
    expect groups_of(own).size == 1
    firsts.push(squares.find(own[0]))
  }

  expect firsts.filter_map(first => first).is_sorted()
}

test "each square is in one parcel or the road, and each parcel has enough frontage" (case: Case) {
  squares = case.squares()
  for plan in case.accepted_plans() {
    plat = Survey.new(case.land(), plan)
    for square in squares {
      expect plat.parcels.count(parcel => holds(parcel.boundary, square))
        == Int(not is_road(square, plan))
    }

    expect plat.road_area == squares.count(square => is_road(square, plan))
    for parcel in plat.parcels {
      own = squares.filter(square => holds(parcel.boundary, square))
      expect parcel.area == own.size and parcel.area >= plan.min_area and groups_of(own).size == 1
      expect parcel.frontage == edges_on_road(own, plan) and parcel.frontage >= min_frontage(plan)

      along_road = parcel.courses().filter(line => line.neighbour == :road)
      expect along_road.sum(line => line.length()) == F64(parcel.frontage)
    }
  }
}

// --- Which roads are refused

test "roads are refused just when the plain rules say, and for the same reason" (case: Case) {
  for plan in case.plans_with_roads() {
    match plain_refusal(case.squares(), plan) {
      some(wanted) =>
        expect Survey.new(case.land(), plan) fails LayoutError(found) and found == wanted
      none => expect Survey.new(case.land(), plan).parcels.size > 0
    }
  }
}

test "the generated roads are sometimes accepted, and sometimes refused" {
  cases = fixed_cases(20, :four, min_area: 0)
  expect 40 <= cases.sum(case => case.accepted_plans().size) <= 100
}

// --- Straight lines

// Works in trapezoids, unlike the program.
fn doubled_area(boundary: [Point]) -> Int {
  var sum = 0
  for at in 1..boundary.size {
    sum += (boundary[at].x - boundary[at - 1].x) * (boundary[at].y + boundary[at - 1].y)
  }

  sum
}

fn side_of(line: Course, point: Point) -> Int {
  (a, b) = (line.from, line.to)
  ((b.x - a.x) * (point.y - a.y) - (b.y - a.y) * (point.x - a.x)).sign()
}

fn passes_through(line: Course, point: Point) -> Bool {
  (a, b) = (line.from, line.to)
  side_of(line, point) == 0
    and (point.x - a.x) * (point.x - b.x) + (point.y - a.y) * (point.y - b.y) < 0
}

fn separates(line: Course, other: Course) -> Bool {
  side_of(line, other.from) * side_of(line, other.to) < 0
}

fn distance(line: Course, point: Point) -> F64 {
  (x, y) = (F64(point.x - line.from.x), F64(point.y - line.from.y))
  (dx, dy) = (F64(line.to.x - line.from.x), F64(line.to.y - line.from.y))
  part = ((x * dx + y * dy) / (dx * dx + dy * dy)).clamp(0.0, 1.0)
  (x - part * dx).hypot(y - part * dy)
}

fn compare_with_steps(parcels: [Parcel], stepped: [Parcel]) {
  expect parcels.map(parcel => parcel.area) == stepped.map(parcel => parcel.area)

  var lines = List<Course>()
  for k, parcel in parcels {
    courses = parcel.courses()
    expect doubled_area(parcel.boundary) == 2 * parcel.area
    expect Set.of(parcel.boundary).size == courses.size
    expect courses.filter(line => line.neighbour is not :parcel(_))
      == stepped[k].courses().filter(line => line.neighbour is not :parcel(_))
    for corner in stepped[k].boundary { expect courses.any(line => distance(line, corner) <= 2.0) }

    for line in courses {
      if line.neighbour is :parcel(other) {
        mirror = Course { from: line.to, to: line.from, neighbour: :parcel(parcel.number) }
        expect parcels[other - 1].courses().has(mirror)
        if other > parcel.number { continue }
      }

      lines.push(line)
    }
  }

  for line in lines {
    expect not lines.any(other => {
      passes_through(line, other.from)
        or passes_through(line, other.to)
        or (separates(line, other) and separates(other, line))
    })
  }
}

fn Survey.stepped(self) -> Survey { Survey.new(@tract, Plan { ..@plan, is_stepped: true }) }

fn check_straightening(plat: Survey) { compare_with_steps(plat.parcels, plat.stepped().parcels) }

// The cuts may leave parts of any size.
fn check_maze(maze: Maze, cuts: [Cut] = []) {
  subdivision = cut.cut_all(maze.lots, cuts, maze.roads, Minimum { area: 1, frontage: 0 })
  compare_with_steps(
    traced(subdivision, maze.roads, maze.plan),
    traced(subdivision, maze.roads, Plan { ..maze.plan, is_stepped: true }),
  )
}

test "straight lines keep the areas and the outline, are shared, and never cross" (case: Case) {
  check_straightening(Survey.new(case.land(), case.plan(is_stepped: false)))
}

test "straight lines keep the areas, are shared, and never cross around a narrow inlet" {
  outline = "0 0\n60 0\n60 45\n31 45\n31 12\n30 12\n30 40\n0 40"
  (density, min_area) = each((8.0, 1), (60.0, 55), (600.0, 1), (600.0, 150), (5000.0, 9))
  for seed in 0..10 {
    check_straightening(survey_of(outline, density, seed: u64(seed), min_area: min_area))
  }
}

test "straight lines keep the areas, are shared, and never cross in a maze" (seed: u64) {
  var rng = random.new(seed)
  maze = Maze.new(edit rng, size: 14, max_area: 12)
  expect maze.lots.list.all(lot => lot.area >= maze.plan.min_area)
  check_maze(maze)
}

// This shows that the lines along a road stay as they are, and that no other line crosses one.
test "straight lines keep out of the roads" (case: Case) {
  for plan in case.accepted_plans() {
    check_straightening(Survey.new(case.land(), Plan { ..plan, is_stepped: false }))
  }
}

test "straight lines keep out of the roads in a maze" (seed: u64) {
  streets = [
    Bounds { west: 0, south: 3, east: 10, north: 4 },
    Bounds { west: 9, south: 4, east: 11, north: 9 },
    Bounds { west: 3, south: 8, east: 4, north: 20 },
  ]
  var rng = random.new(seed)
  check_maze(Maze.new(edit rng, size: 14, max_area: 6, streets: streets))
}

// --- Which cuts are made

fn Case.squares_by_parcel(self, plat: Survey) -> List<List<Point>> {
  squares = @squares()
  plat.parcels.map(parcel => squares.filter(square => holds(parcel.boundary, square)))
}

// Adds random cuts one after another, as a user would, and returns how many could be made.
fn Case.check_cuts(self, first_plan: Plan) -> Int {
  var rng = random.new(@seed), plat = Survey.new(@land(), first_plan)
  for _ in 0..6 {
    cut = random_cut(edit rng, plat.parcels)
    plan = Plan { ..plat.plan, cuts: plat.plan.cuts + [cut] }
    wanted = plain_cut(cut, @squares_by_parcel(plat), plan) else {
      expect Survey.new(@land(), plan) fails RefusedCut(_)
      continue
    }

    after = Survey.new(@land(), plan)
    expect @squares_by_parcel(after) == wanted and after.road_area == plat.road_area
    for k, parcel in after.parcels {
      expect parcel.area == wanted[k].size and parcel.frontage == edges_on_road(wanted[k], plan)
    }

    compare_with_steps(
      Survey.new(@land(), Plan { ..plan, is_stepped: false }).parcels,
      after.parcels,
    )
    plat = after
  }

  plat.plan.cuts.size
}

test "splits are made or refused as the plain rules say, and no lines cross" (case: Case) {
  _ = case.check_cuts(Plan { ..case.plan(is_stepped: true), min_area: 1 + case.min_area % 2 })
  if case.accepted_plans().first() is some(plan) { _ = case.check_cuts(plan) }
}

test "the generated cuts are sometimes made, and sometimes refused" {
  cases = fixed_cases(10, :seven, min_area: 2)
  expect 15 <= cases.sum(case => case.check_cuts(case.plan(is_stepped: true))) <= 45
  expect cases.sum(case => case.accepted_plans().sum(plan => case.check_cuts(plan))) >= 10
}

// --- The lines after a cut

fn meadow(seed: u64, min_area: Int) -> Survey {
  survey_of(rectangle(90, 70), density: 15.0, seed: seed, min_area: min_area)
}

fn Survey.after(self, cut: Cut) -> Survey {
  Survey.new(@tract, Plan { ..@plan, cuts: @plan.cuts + [cut] })
}

fn Survey.lines_between(self, parcel: Int, other: Int) -> List<Course> {
  @parcels[parcel - 1].courses().filter(line => line.neighbour is :parcel(next) and next == other)
}

fn Cut.misses(self, lines: [Course]) -> Bool {
  ends = lines.flat_map(line => [across(self, line.from), across(self, line.to)])
  ends.all(end => end < @at) or ends.all(end => end > @at)
}

fn Cut.check_other_lines(self, before: Survey, after: Survey) {
  stepped = before.stepped()
  drawn =
    Set.of(after.parcels.flat_map(parcel => parcel.courses()).map(line => (line.from, line.to)))
  for parcel in before.parcels {
    for line in parcel.courses() {
      :parcel(other) = line.neighbour else continue
      is_clear = (parcel.number != @parcel and other != @parcel)
        or @misses(
          before.lines_between(parcel.number, other) + stepped.lines_between(parcel.number, other)
        )
      if is_clear { expect drawn.has((line.from, line.to)) }
    }
  }
}

// The two parts share one line, which is on the cut's grid line.
fn Cut.check_is_straight(self, before: Survey, after: Survey) {
  (whole, stepped) = (before.stepped().parcels[@parcel - 1], after.stepped().parcels)
  parts = stepped.filter(part => {
    (corner, heading) = (part.boundary[0], part.boundary[0].step_toward(part.boundary[1]))
    holds(whole.boundary, trace.square_between(corner, heading, heading.turned_right()))
  })

  expect parts.size == 2
  lines = after.lines_between(parts[0].number, parts[1].number)
  expect lines.map(line => (across(self, line.from), across(self, line.to))) == [(@at, @at)]
}

test "a cut is drawn straight, and the boundaries that it doesn't meet stay as they were" {
  seed = u64(each(0..20))
  var rng = random.new(seed), plat = meadow(seed, min_area: 20)
  for _ in 0..10 {
    cut = random_cut(edit rng, plat.parcels)
    after = plat.after(cut) catch RefusedCut(_) { continue }
    cut.check_is_straight(plat, after)
    cut.check_other_lines(plat, after)
    plat = after
  }

  expect plat.plan.cuts.size > 0
}

// Each of these parcels has a boundary that straightens differently from its other end.
test "a boundary that no cut meets stays, even if its parcels' numbers change order" {
  (seed, cut) = each(
    (57, Cut { parcel: 7, axis: :y, at: 23 }),
    (257, Cut { parcel: 9, axis: :x, at: 77 }),
    (549, Cut { parcel: 6, axis: :x, at: 28 }),
  )
  plat = meadow(u64(seed), min_area: 200)
  cut.check_other_lines(plat, plat.after(cut))
}

test "no lines cross after any cut of a parcel in a maze" (seed: u64) {
  var rng = random.new(seed)
  maze = Maze.new(edit rng, size: 10, max_area: 12)
  parcel = 1 + rng.below(maze.lots.list.size)
  for at in 1..10 {
    for axis in Axis.all {
      check_maze(maze, [Cut { parcel, axis, at }]) catch RefusedCut(_) {}
    }
  }
}
