// Letters the map. As on a real plat, a line that has no room for its bearing and length gets a tag
// such as L7, and they go in a table.
import markup
import vectors { vec2 }
import ./course { Course }
import ./geometry { Point }
import ./grid { Label }
import ./ink { Gap, Ink, Stroke }
import ./paving { Strip }
import ./sheet { Frame, Spot, px }
import ./survey { Parcel, Survey }

// `tagged` starts with the line that's tagged L1.
pub data Lettering { parts: List<Html>, tagged: List<Course> }

// These describe the type in style.html.
const char_width = 5.4
const text_radius = 4.5
const name_radius = 40.0

// These describe the type in road_style.html.
const road_name_width = 36.0
const road_name_radius = 7.0

// A stretch of road is only named again on a strip that's this long, and this far from other names.
const road_name_spacing = 120.0

// A parcel's name shrinks no further than this, even if it then spills over the boundary.
const min_name_size = 0.1

// From a line to the middle of the text beside it.
const text_offset = 8.0

pub fn letter(plat: Survey, frame: Frame, road: [Strip]) -> Lettering {
  lines = plat.lines()
  var page = Ink(), parts = List<Html>(), tagged = List<Course>()
  for line in lines {
    page.add(Stroke { from: frame.spot(line.from), to: frame.spot(line.to), radius: 2.0 })
  }

  for parcel in plat.parcels { parts.push(name(edit page, parcel, frame)) }
  parts.append(road_names(edit page, road, frame))
  for line in lines {
    if description(edit page, line, frame) is some(label) {
      parts.push(label)
    } else {
      tagged.push(line)
    }
  }

  parts.append(tags(edit page, tagged, frame))
  Lettering { parts, tagged }
}

fn tag_name(at: Int) -> Text { "L{at + 1}" }

// The line table's headings, and a row for each tagged line.
pub fn Lettering.line_rows(self) -> List<List<Text>> {
  var rows: List<List<Text>> = [["Line", "From", "Bearing", "Length"]]
  for at, line in @tagged {
    rows.push([tag_name(at), "{line.from}", line.bearing(), line.length_text()])
  }

  rows
}

// A parcel's number and area, which shrink if the parcel is too small for them.
fn name(edit page: Ink, parcel: Parcel, frame: Frame) -> Html {
  (spot, room) = sheet.roomiest_spot(parcel.boundary.map(corner => frame.spot(corner)))
  size = (room / name_radius).clamp(min_name_size, 1.0)
  page.add(Stroke { from: spot, to: spot, radius: name_radius * size * 0.85 })
  """
    <g class="name" transform="translate({px(spot.x)} {px(spot.y)}) scale({size.to_fixed(3)})">
    <text class="number" y="2">{parcel.number}</text><text y="22">{parcel.area} sq</text></g>

    """
}

// Names each stretch along its largest strip, however narrow that is, and then its other streets.
fn road_names(edit page: Ink, road: [Strip], frame: Frame) -> List<Html> {
  var names = List<Html>(), named = Set<Label>(), spacing = Ink()
  for strip in road.sorted_by(it => -it.bounds.width() * it.bounds.height()) {
    low = frame.spot(Point { x: strip.bounds.west, y: strip.bounds.north })
    high = frame.spot(Point { x: strip.bounds.east, y: strip.bounds.south })
    is_upright = strip.bounds.height() > strip.bounds.width()
    (along, angle) = if is_upright { (vec2(0.0, -1.0), -90) } else { (vec2(1.0, 0.0), 0) }
    length = (high - low).dot(along).abs()

    // The middle is left for the bearings or the tags of the strip's sides.
    spot = low.mix(high, 0.5) + along.scale(max(length - road_name_width, 0.0) / 4.0)
    berth = Stroke { from: spot, to: spot, radius: road_name_spacing / 2.0 }
    has_room = length >= road_name_spacing and spacing.is_clear(berth)
    if named.has(strip.stretch) and not has_room { continue }
    named.add(strip.stretch)
    spacing.add(berth)

    half = along.scale(road_name_width / 2.0 - road_name_radius)
    page.add(Stroke { from: spot - half, to: spot + half, radius: road_name_radius })
    names.push(road_name(spot, angle))
  }

  names
}

fn road_name(spot: Spot, angle: Int) -> Html {
  """
    <text class="road-name" y="5" transform="translate({px(spot.x)} {px(spot.y)}) rotate({angle})">Road</text>

    """
}

// Writes the bearing on one side of the line and the length on the other, if there's room. Text
// can clear a line that's very close to its own, so the gap between them has to be empty too.
fn description(edit page: Ink, line: Course, frame: Frame) -> Html? {
  (from, to) = (frame.spot(line.from), frame.spot(line.to))
  (bearing, length) = (line.bearing(), line.length_text())

  // The text reads from left to right, or upward, whichever way the line runs.
  is_forward = (line.from.x, line.from.y) < (line.to.x, line.to.y)
  along = (if is_forward { to - from } else { from - to }).normalize_or_zero()
  down = vec2(-along.y, along.x)
  spare = (to - from).length() - max(text_width(bearing), text_width(length))
  if spare < 0.0 { return none }

  for shift in [0.0, -0.25, 0.25, -0.5, 0.5] {
    middle = from.mix(to, 0.5) + along.scale(shift * spare)
    for offset in [-text_offset, text_offset] {
      words = [(bearing, middle + down.scale(offset)), (length, middle - down.scale(offset))]
      gaps = words.map(((text, word)) => Gap { from, to, word, word_width: text_width(text) })
      if gaps.any(gap => page.has_stroke_in(gap)) { continue }
      strokes = words.map(((text, word)) => text_stroke(text, word, along))
      if not page.add_if_clear(strokes) { continue }

      angle = along.y.atan2(along.x).to_degrees()
      return """
        <g class="course" transform="translate({px(middle.x)} {px(middle.y)}) rotate({px(angle)})">
        <text y="{baseline(offset)}">{bearing}</text><text y="{baseline(-offset)}">{length}</text></g>

        """
    }
  }

  none
}

// If even a tag has no room, the table still says where the line starts. Thousands of lines may be
// centred on one pixel, so once one of them has found no room, the rest don't look.
fn tags(edit page: Ink, lines: [Course], frame: Frame) -> List<Html> {
  var placed = List<Html>(), full_pixels = Set<(Int, Int)>()
  for at, line in lines {
    pixel = pixel_at(frame.spot(line.from).mix(frame.spot(line.to), 0.5))
    if full_pixels.has(pixel) { continue }
    if tag(edit page, tag_name(at), line, frame) is some(label) {
      placed.push(label)
    } else {
      full_pixels.add(pixel)
    }
  }

  placed
}

fn pixel_at(spot: Spot) -> (Int, Int) {
  (some(x), some(y)) =
    (spot.x.floor().to_int(), spot.y.floor().to_int()) else panic("the sheet's size is finite")
  (x, y)
}

// Puts a tag as near to the line as there's room, with a leader to the line's middle.
fn tag(edit page: Ink, text: Str, line: Course, frame: Frame) -> Html? {
  (from, to) = (frame.spot(line.from), frame.spot(line.to))
  middle = from.mix(to, 0.5)
  normal = (to - from).normalize_or_zero().perpendicular()
  for reach in [7.0, 16.0, 28.0, 44.0] {
    for degrees in [0.0, 180.0, 35.0, 215.0, -35.0, 145.0] {
      away = normal.rotate(vec2(degrees.to_radians().cos(), degrees.to_radians().sin()))
      tip = middle + away.scale(reach)
      centre = tip + vec2(away.x * (text_width(text) / 2.0 + 2.0), away.y * (text_radius + 2.0))
      leader = Stroke { from: middle + away.scale(4.0), to: tip, radius: 0.5 }
      if not page.add_if_clear([leader, text_stroke(text, centre, vec2(1.0, 0.0))]) { continue }

      return """
        <g class="tag"><path d="M{px(middle.x)} {px(middle.y)}L{px(tip.x)} {px(tip.y)}"/>
        <text x="{px(centre.x)}" y="{baseline(centre.y)}">{text}</text></g>

        """
    }
  }

  none
}

fn text_width(text: Str) -> F64 { F64(text.char_count()) * char_width }

// Where to write text so that its middle is at this height.
fn baseline(middle: F64) -> Text { px(middle + 3.5) }

fn text_stroke(text: Str, centre: Spot, along: Spot) -> Stroke {
  half = along.scale(text_width(text) / 2.0 - text_radius / 2.0)
  Stroke { from: centre - half, to: centre + half, radius: text_radius }
}
