import ./survey { Plan }
import ./tract

fn sample(density: F64, min_area: Int, is_stepped: Bool = false) -> Survey {
  land = tract.parse("-20 100\n40 100\n40 140\n0 140\n0 125\n-20 125")
  Survey(land, Plan { density, seed: 3, min_area, is_stepped })
}

test "each parcel is drawn by its corners, and has its number and area" {
  plat = sample(30.0, 100)
  picture = svg(plat)
  expect picture.count(`class="parcel"`) == plat.parcels.size
  for parcel in plat.parcels {
    points = parcel.boundary[1..].map(corner => "{corner.x + 20},{corner.y - 100}").join(" ")
    expect picture.contains("points=\"{points}\"")
    expect picture.contains(">{parcel.number}</text><text y=\"22\">{parcel.area} sq<")
  }
}

test "neighbours have different tints" {
  parcels = sample(200.0, 15).parcels
  chosen = tint_choices(parcels)
  for k, parcel in parcels {
    for line in parcel.courses() {
      if line.neighbour != outside { expect chosen[k] != chosen[line.neighbour - 1] }
    }
  }
}

test "the plat has the area table" {
  picture = svg(sample(30.0, 100))
  expect picture.contains(">Total</tspan>") and picture.contains(">2100</tspan>")
}
