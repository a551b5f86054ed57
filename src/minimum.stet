// What a parcel needs, whether it comes from merging, is a whole block or is part of a split.
import ./frontage { frontage_of }
import ./geometry { Bounds }
import ./regions { Regions }

// With no roads, the frontage is 0.
pub data Minimum { area: Int, frontage: Int }

// The area and frontage of some land that has too little of either, or of both.
pub data Shortfall { area: Int, frontage: Int, minimum: Minimum }

pub fn Minimum.shortfall(self, area: Int, frontage: Int) -> Shortfall? {
  if area >= @area and frontage >= @frontage { return none }
  Shortfall { area, frontage, minimum: self }
}

// This follows "is under".
pub Shortfall is Shown {
  fn text(self) -> LogLine {
    small: LogLine = "the minimum area of {@minimum.area}, with {@area}"
    narrow: LogLine = "the minimum frontage of {@minimum.frontage}, with {@frontage}"
    if @frontage >= @minimum.frontage { return small }
    if @area >= @minimum.area { return narrow }
    "{small}, and {narrow}"
  }
}

// Whether each region would do as a parcel. This checks `shortfall`, so it mustn't call it.
pub spec fn are_parcels(lots: Regions, rectangles: [Bounds], minimum: Minimum) -> Bool {
  lots.grid.is_whole() and lots.have_no_holes() and every k, lot in lots.list {
    lot.area >= minimum.area
      and frontage_of(lots.grid.squares_of(k + 1), lots.grid.bounds, rectangles) >= minimum.frontage
  }
}
