// A straight line of a boundary, and how a surveyor describes it.
import ./geometry { Point }
import ./grid { Number }

// What lies beyond a line. A road may be inside the tract or outside it.
pub type Neighbour = parcel(Number) | road | outside

// `neighbour` is what lies on the left.
pub data Course { from: Point, to: Point, neighbour: Neighbour }

// A quadrant bearing to the nearest second, such as N 36°52'12" E, or else a point of the compass.
pub fn Course.bearing(self) -> Text {
  step = @to.minus(@from)
  if step.x == 0 {
    return if step.y > 0 { "North" } else { "South" }
  }

  if step.y == 0 {
    return if step.x > 0 { "East" } else { "West" }
  }

  degrees = F64(step.x.abs()).atan2(F64(step.y.abs())).to_degrees()
  seconds = (degrees * 3600.0).round().to_int() else panic("an angle is finite")
  angle = "{(seconds / 3600).zero_pad(2)}°{(seconds / 60 % 60).zero_pad(2)}'{(seconds % 60).zero_pad(2)}\""
  pole = if step.y > 0 { "N" } else { "S" }
  side = if step.x > 0 { "E" } else { "W" }
  "{pole} {angle} {side}"
}

pub fn Course.length(self) -> F64 {
  step = @to.minus(@from)
  F64(step.x).hypot(F64(step.y))
}

pub fn Course.length_text(self) -> Text { @length().to_fixed(2) }
