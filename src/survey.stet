// Divides a tract into parcels.
import ./cells { Density }
import ./merge
import ./regions { Regions }
import ./tract { Tract }

pub type MinArea = Int where it >= 1, "has to be at least 1"

pub data Plan { density: Density, seed: u64, min_area: MinArea }

pub data TractTooSmall { area: Int, min_area: Int }

pub TractTooSmall is Shown {
  fn text(self) -> LogLine {
    "the minimum area is {@min_area}, but the whole tract is only {@area}"
  }
}

// A third of an average cell, or the whole tract if that's smaller.
pub fn default_min_area(land: Tract, density: Density) -> MinArea {
  (10_000.0 / density / 3.0).ceil().to_int_clamped(1, land.area)
}

pub data Parcel { number: Int, area: Int }

pub type Survey { pub readonly tract: Tract, pub readonly parcels: List<Parcel> }

pub fn Survey.new(land: Tract, plan: Plan) -> Survey {
  if plan.min_area > land.area {
    fail TractTooSmall { area: land.area, min_area: plan.min_area }
  }

  pieces = Regions.of(cells.label(land.squares(), plan.density, plan.seed))
  lots = Regions.of(merge.merged(pieces, plan.min_area))
  parcels = List.filled_by(lots.list.size, k => Parcel { number: k + 1, area: lots.list[k].area })
  Survey { tract: land, parcels }
}
