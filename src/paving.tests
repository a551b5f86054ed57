import vectors { vec2 }
import ./drawing { svg }
import ./drawn {
  Drawn, Sample, holds, road_outside, road_samples, roads_meeting_at_a_corner, small_ell,
  with_roads,
}
import ./pictures { grid_of }
import ./plain { is_road }
import ./samples { rectangle, survey_of }

// Each figure in the paths of a class has four corners.
fn Drawn.is_shaded(self, class: Str, spot: Spot) -> Bool {
  @sheet.all(class).any(path => path.spots("d").chunks(4).any(figure => holds(figure, spot)))
}

// --- The tract's road

test "the road is cut into rectangles, each of which knows its stretch" {
  found = strips_of(Regions.of(grid_of("1..1 1..1 111. 1... .... 1...")))
  expect found.map(
    it => (it.stretch, it.bounds.west, it.bounds.south, it.bounds.east, it.bounds.north)
  ) == [(1, 0, 4, 1, 6), (2, 3, 4, 4, 6), (1, 0, 3, 3, 4), (1, 0, 2, 1, 3), (3, 0, 0, 1, 1)]
}

test "the tract's road is shaded, no other square is, and no parcel is drawn over it" {
  drawn = each(road_samples).drawn()
  outline = drawn.sheet.only("tract").spots("points")
  polygons = drawn.sheet.all("parcel").map(polygon => polygon.spots("points"))
  figures = drawn.sheet.all("road").flat_map(path => path.spots("d"))
  window = drawn.plat.tract.bounds.widened(2)
  for x in window.west..window.east {
    for y in window.south..window.north {
      centre = drawn.spot(Point { x, y }) + vec2(0.5, -0.5).scale(drawn.scale)
      is_paved = is_road(Point { x, y }, drawn.plat.plan) and holds(outline, centre)
      expect figures.chunks(4).list().count(figure => holds(figure, centre)) == Int(is_paved)
      if is_paved { expect not polygons.any(polygon => holds(polygon, centre)) }
    }
  }
}

test "a plat with no roads says nothing of them" {
  expect not svg(small_ell.survey()).lower_ascii().contains("road")
}

// --- Its names

test "each stretch of road is named, on the road" {
  (sample, stretches) = each((with_roads, 2), (roads_meeting_at_a_corner, 2), (road_outside, 0))
  drawn = sample.drawn()
  road = blocks.stretches(drawn.plat.tract.squares(), drawn.plat.roads)
  var named = Set<Int>()
  for name in drawn.sheet.all("road-name") {
    expect name.text == "Road" and drawn.is_shaded("road", name.axes.origin)
    offset = (name.axes.origin - drawn.north_west).scale(1.0 / drawn.scale)
    (some(east), some(south)) =
      (offset.x.floor().to_int(), offset.y.floor().to_int()) else panic("it's finite")
    named.add(road.grid.labels[south * road.grid.bounds.width() + east])
  }

  expect named.size == stretches and not named.has(0)
}

test "an alley's name leaves room for the tags of its sides" {
  drawn = Drawn(survey_of(rectangle(200, 100), streets: "0 50 200 51"))
  expect drawn.sheet.all("road-name").size == 1
  expect drawn.sheet.all("tag").size == 4 and drawn.tabled(drawn.lines()).size == 4
}

// --- Roads outside

test "a band shows each part of the outline that has a road outside it, and no other" {
  drawn = each(road_samples).drawn()
  (squares, bounds) = (drawn.plat.tract.squares(), drawn.plat.tract.bounds)
  var has_band = false
  for x in bounds.west..bounds.east {
    for y in bounds.south..bounds.north {
      for (east, north) in [(1, 0), (-1, 0), (0, 1), (0, -1)] {
        beyond = Point { x: x + east, y: y + north }
        if squares.label_at(Point { x, y }) == outside or squares.label_at(beyond) != outside {
          continue
        }

        centre = drawn.spot(Point { x, y }) + vec2(0.5, -0.5).scale(drawn.scale)
        spot = centre + vec2(F64(east), F64(-north)).scale(drawn.scale / 2.0 + 4.0)
        expect drawn.is_shaded("outer-road", spot) == is_road(beyond, drawn.plat.plan)
        has_band = has_band or is_road(beyond, drawn.plat.plan)
      }
    }
  }

  expect drawn.sheet.all("key").size == Int(has_band)
}

test "the size of a road outside makes no difference to the plat" {
  narrow = Sample { ..road_outside, streets: "0 30 20 31" }
  expect svg(narrow.survey()) == svg(road_outside.survey())
}
