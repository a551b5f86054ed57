// Takes the roads out of a tract, and checks that the blocks they leave can be divided.
part proofs/blocks

import ./coverage { Coverage, is_covered }
import ./frontage { frontage_of, is_known_around }
import ./geometry { Bounds, Point, north }
import ./grid {
  Grid, Label, has_no_hole, is_island, is_on_edge, keeps_together, outside, shares_side, x_at, y_at,
}
import ./minimum { Minimum, Shortfall }
import ./regions { Region, Regions }

// A stretch of road or a block is known by the north-west corner of its first square.
pub type LayoutError = cut_off(Point) | no_land | short_block(Point, Shortfall)

pub LayoutError is Shown {
  fn text(self) -> LogLine {
    match self {
      :cut_off(corner) => "the road at {corner} doesn't reach the outline"
      :no_land => "the roads cover the whole tract"
      :short_block(corner, shortfall) => "the block at {corner} is under {shortfall}"
    }
  }
}

// Whether each block, taken whole, would do as a parcel.
pub spec fn can_meet(land: Grid, rectangles: [Bounds], minimum: Minimum) -> Bool {
  every marks: List<Bool> {
    if is_island(marks, land.bounds, land.land()) and marks.has(true) {
      marks.count(mark => mark) >= minimum.area
        and frontage_of(marks, land.bounds, rectangles) >= minimum.frontage
    }
  }
}

// Whether `kept` is just the tract's squares that are road, or else those that aren't.
pub spec fn is_part(kept: Grid, tract: Grid, rectangles: [Bounds], is_road: Bool) -> Bool {
  kept.bounds == tract.bounds
    and kept.labels.size == tract.labels.size
    and every i, label in kept.labels {
      label == Int(
        tract.labels[i] != outside
          and is_covered(rectangles, x_at(tract.bounds, i), y_at(tract.bounds, i)) == is_road
      )
    }
}

// Whether each square is the tract's road.
pub spec fn road_marks(tract: Grid, rectangles: [Bounds]) -> [Bool] {
  range_list(0, tract.labels.size).map(i => {
    tract.labels.get(i) != outside
      and is_covered(rectangles, x_at(tract.bounds, i), y_at(tract.bounds, i))
  })
}

// Returns the land that the roads leave, and the area that they take.
pub fn left_by(roads: Coverage, take tract: Grid, minimum: Minimum) -> (Grid, Size) {
  proved require tract.is_solid() and is_known_around(roads, tract.bounds)
  claim if succeeds {
    is_part(result.0, old tract, roads.rectangles, false)
      and result.1 == road_marks(old tract, roads.rectangles).count(mark => mark)
      and result.0.land_area() + result.1 == (old tract).land_area()
  }

  claim if succeeds {
    has_no_hole(result.0.bounds, result.0.land()) and can_meet(result.0, roads.rectangles, minimum)
  }

  road_area = checked_road_area(tract, roads)
  if road_area == tract.land_area() { fail LayoutError.no_land }
  land = squares_where(tract, roads, is_road: false)
  check_blocks(land, roads, minimum)
  proof counts_add_up(tract.labels, land.labels, road_marks(tract, roads.rectangles))
  proof roads_leave_no_hole(tract, land, roads.rectangles)
  (land, road_area)
}

// The tract's road, in stretches that are connected side to side.
pub fn stretches(tract: Grid, roads: Coverage) -> Regions {
  claim if tract.is_whole() and is_known_around(roads, tract.bounds) {
    result.grid.bounds == tract.bounds and result.grid.land() == road_marks(tract, roads.rectangles)
  }

  Regions.of(squares_where(tract, roads, is_road: true))
}

// The tract's squares that are road, or else those that aren't.
fn squares_where(tract: Grid, roads: Coverage, is_road: Bool) -> Grid {
  claim if tract.is_whole() and is_known_around(roads, tract.bounds) {
    is_part(result, tract, roads.rectangles, is_road)
  }

  labels = List.filled_by(tract.labels.size, index => {
    is_kept = tract.labels[index] != outside and roads.has(tract.square_at(index)) == is_road
    if is_kept { Label(1) } else { outside }
  })

  Grid { bounds: tract.bounds, labels }
}

// Fails unless each stretch has an edge on the outline.
fn checked_road_area(tract: Grid, roads: Coverage) -> Size {
  proved require tract.is_whole() and is_known_around(roads, tract.bounds)
  claim if succeeds {
    result == road_marks(tract, roads.rectangles).count(mark => mark)
  }

  claim if succeeds { all_reach_outline(tract, roads.rectangles) }

  road = stretches(tract, roads)
  var reaches_outline = List.filled(road.list.size, false)
  for index, stretch in road.grid.labels {
    invariant have_ways_out(reaches_outline, road.grid.labels, tract)

    if stretch != outside and is_on_outline(tract, index) { reaches_outline[stretch - 1] = true }
  }

  if reaches_outline.find(false) is some(k) {
    fail LayoutError.cut_off(corner_of(road.list[k], tract))
  }

  proof stretches_reach_outline(road, reaches_outline, tract, roads.rectangles)
  road.list.sum(stretch => stretch.area)
}

fn is_on_outline(tract: Grid, index: Size) -> Bool {
  claim if tract.is_whole() and index < tract.labels.size and result {
    borders_outside(tract, index)
  }

  tract.beside(index)
    .any(side => if side is some(next) { tract.labels[next] == outside } else { true })
}

fn check_blocks(land: Grid, roads: Coverage, minimum: Minimum) {
  proved require land.is_whole() and is_known_around(roads, land.bounds)
  claim if succeeds { can_meet(land, roads.rectangles, minimum) }

  blocks = Regions.of(land)
  frontages = frontage.measure(blocks, roads)
  for k, region in blocks.list {
    if minimum.shortfall(region.area, frontages[k]) is some(shortfall) {
      fail LayoutError.short_block(corner_of(region, land), shortfall)
    }
  }

  proof each_island_holds_a_block(blocks, land, roads.rectangles, minimum)
}

fn corner_of(region: Region, squares: Grid) -> Point { squares.square_at(region.first).plus(north) }
