// Divides a tract into parcels.
import ./cells { Density }
import ./regions { Regions }
import ./tract { Tract }

pub data Plan { density: Density, seed: u64 }

pub data Parcel { number: Int, area: Int }

pub type Survey { pub readonly tract: Tract, pub readonly parcels: List<Parcel> }

pub fn Survey.new(land: Tract, plan: Plan) -> Survey {
  lots = Regions.of(cells.label(land.squares(), plan.density, plan.seed))
  parcels = List.filled_by(lots.list.size, k => Parcel { number: k + 1, area: lots.list[k].area })
  Survey { tract: land, parcels }
}
