import ./drawn { Drawn, Sample, each_sample, is_near, small_ell }

test "each parcel is drawn by its corners, and has its number and area" {
  plat = small_ell.survey()
  picture = svg(plat)
  expect picture.count(`class="parcel"`) == plat.parcels.size
  for parcel in plat.parcels {
    points = parcel.boundary[1..].map(corner => "{corner.x + 20},{corner.y - 100}").join(" ")
    expect picture.contains("points=\"{points}\"")
    expect picture.contains(">{parcel.number}</text><text y=\"22\">{parcel.area} sq<")
  }
}

fn Drawn.expect_at(self, spots: [Spot], points: [Point]) {
  expect spots.size == points.size
  for at, point in points { expect is_near(spots[at], @spot(point)) }
}

test "the polygons are drawn to one scale with north up, and have a circle at each corner" {
  drawn = each_sample()
  drawn.expect_at(drawn.sheet.only("tract").spots("points"), drawn.plat.tract.outline[1..])
  polygons = drawn.sheet.all("parcel")
  expect polygons.size == drawn.plat.parcels.size
  for k, parcel in drawn.plat.parcels {
    drawn.expect_at(polygons[k].spots("points"), parcel.boundary[1..])
  }

  var corners = Set.of(drawn.plat.parcels.flat_map(parcel => parcel.boundary))
  for line in drawn.plat.road_ends() { corners.extend([line.from, line.to]) }
  drawn.expect_at(
    drawn.sheet.all("monument").map(circle => circle.spot("cx", "cy")),
    corners.keys(),
  )
}

test "neighbours have different tints" {
  parcels = Sample { ..small_ell, density: 200.0, min_area: 15 }.survey().parcels
  chosen = tint_choices(parcels)
  for k, parcel in parcels {
    for line in parcel.courses() {
      if line.neighbour is :parcel(other) { expect chosen[k] != chosen[other - 1] }
    }
  }
}
