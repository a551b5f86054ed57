// Where a walk starts, and why cutting it into runs loses nothing.
part of trace

pub spec fn is_first_of(lots: Regions, number: Number, first: Point) -> Bool {
  lots.grid.is_whole()
    and number <= lots.list.size
    and first.x == x_at(lots.grid.bounds, lots.list[number - 1].first)
    and first.y == y_at(lots.grid.bounds, lots.list[number - 1].first)
}

pub proof fn first_is_in_top_row(lots: Regions, number: Number, first: Point) {
  require is_first_of(lots, number, first)
  claim is_in_top_row(lots.grid, first) and lots.grid.label_of(first.x, first.y) == number

  grid.index_has_square(lots.grid, lots.list[number - 1].first)
}

// Whether `after` is `before` with a lead-in at the start of its first run.
spec fn has_lead_in(before: [Run], after: [Run], lead_in: [Point]) -> Bool {
  is_chain(before)
    and after.size == before.size
    and after[0].path == lead_in + before[0].path[1..]
    and every k in 1..after.size { after[k].path == before[k].path }
}

proof fn lead_in_comes_first(before: [Run], after: [Run], lead_in: [Point]) {
  require has_lead_in(before, after, lead_in)
  claim joined(before).size > 0 and joined(after) == lead_in + joined(before)[1..]

  if before.size > 1 {
    lead_in_comes_first(before[..before.size - 1], after[..after.size - 1], lead_in)
  }
}

proof fn rotation_keeps_the_walk(before: [Run], after: [Run], lots: Grid, first: Point) {
  require is_chain(before) and is_walk_around(joined(before), lots, first)
  require has_lead_in(before[..before.size - 1], after, before[before.size - 1].path)
  claim is_chain(after) and is_walk_around(joined(after), lots, first)

  (rest, last) = (before[..before.size - 1], before[before.size - 1].path)
  lead_in_comes_first(rest, after, last)
  geometry.winding_joins(joined(rest), last, first.x, first.y)
  geometry.winding_joins(last, joined(rest), first.x, first.y)
}

// Whether `lines` can be drawn in place of `path`. If they're stepped, they follow it exactly.
pub spec fn stands_for(lines: [Point], path: [Point], is_stepped: Bool) -> Bool {
  moves_no_land(lines, path)
    and turns_on(lines, path)
    and (not is_stepped or moves_no_square(lines, path))
}

// The path that the first `count` runs make.
pub spec fn joined_up_to(runs: [Run], count: Int) -> [Point] {
  if count > 0 { joined(runs.first_items(count)) } else { joined(runs).first_items(1) }
}

pub proof fn run_is_part_of_walk(runs: [Run], at: Int) {
  require is_chain(runs) and 0 <= at < runs.size
  claim joined_up_to(runs, at).size > 0 and joined_up_to(runs, at).last() == runs[at].path.first()
  claim joined_up_to(runs, at + 1) == joined_up_to(runs, at) + runs[at].path[1..]
  claim if follows_grid(joined(runs)) { follows_grid(runs[at].path) }

  if at < runs.size - 1 { run_is_part_of_walk(runs[..runs.size - 1], at) }
}

pub proof fn stand_ins_join(
  lines: [Point],
  path: [Point],
  more_lines: [Point],
  more_path: [Point],
  is_stepped: Bool,
) {
  require stands_for(lines, path, is_stepped) and stands_for(more_lines, more_path, is_stepped)
  require path.last() == more_path.first()
  claim stands_for(lines + more_lines[1..], path + more_path[1..], is_stepped)

  geometry.swept_joins(lines, more_lines)
  geometry.swept_joins(path, more_path)
  if is_stepped {
    prove every x: Int {
      every y: Int {
        winding(lines + more_lines[1..], x, y) == winding(path + more_path[1..], x, y)
      }
    } by {
      geometry.winding_joins(lines, more_lines, x, y)
      geometry.winding_joins(path, more_path, x, y)
    }
  }
}
