// Keeps track of what's on the sheet, so that a label can find a clear place.
import vectors { vec2 }
import ./sheet { Spot, distance_to_segment }

// All that's within `radius` of a segment. This is close enough to the shape of a line or a word.
pub data Stroke { from: Spot, to: Spot, radius: F64 }

// The rectangle between a line and the middle of a word that's written along it.
pub data Gap { from: Spot, to: Spot, word: Spot, word_width: F64 }

// Each stroke is listed under every tile of the sheet that it may reach.
pub type Ink { by_tile: Map<(Int, Int), List<Stroke>> = Map() }

const tile_pixels = 128.0

pub fn Ink.new() -> Ink { Ink {} }

pub fn Ink.add(edit self, stroke: Stroke) {
  for tile in stroke.tiles() { @by_tile.get_or_insert(tile, []).push(stroke) }
}

pub fn Ink.is_clear(self, stroke: Stroke) -> Bool {
  not @any_near(stroke, other => other.overlaps(stroke))
}

// Whether any stroke runs through a gap. Its radius doesn't count, and nor does touching an edge,
// as the gap's own line does.
pub fn Ink.has_stroke_in(self, gap: Gap) -> Bool {
  radius = gap.word_width / 2.0 + distance_to_segment(gap.word, gap.from, gap.to)
  @any_near(Stroke { from: gap.word, to: gap.word, radius }, other => other.enters(gap))
}

fn Ink.any_near(self, stroke: Stroke, is_wanted: fn(Stroke) -> Bool) -> Bool {
  stroke.tiles().any(tile => @by_tile.get(tile) is some(others) and others.any(is_wanted))
}

// Adds all of the strokes if there's room for each, and returns whether it did.
pub fn Ink.add_if_clear(edit self, strokes: [Stroke]) -> Bool {
  if not strokes.all(stroke => @is_clear(stroke)) { return false }
  for stroke in strokes { @add(stroke) }
  true
}

fn Stroke.tiles(self) -> List<(Int, Int)> {
  (low, high) = (@from.min(@to), @from.max(@to))
  var tiles = List<(Int, Int)>()
  for x in tile_of(low.x - @radius)..=tile_of(high.x + @radius) {
    for y in tile_of(low.y - @radius)..=tile_of(high.y + @radius) { tiles.push((x, y)) }
  }

  tiles
}

fn tile_of(pixels: F64) -> Int {
  (pixels / tile_pixels).floor().to_int() else panic("the sheet's size is finite")
}

fn Stroke.overlaps(self, other: Stroke) -> Bool {
  reach = @radius + other.radius

  // Most of the strokes in a tile are far apart, which the boxes around them show quickly.
  apart =
    @from.min(@to).max(other.from.min(other.to)) - @from.max(@to).min(other.from.max(other.to))
  if apart.x > reach or apart.y > reach { return false }

  (@separates(other) and other.separates(self))
    or min(@distance_to_ends(other), other.distance_to_ends(self)) < reach
}

// Whether the other's ends are on opposite sides of this stroke's line.
fn Stroke.separates(self, other: Stroke) -> Bool {
  step = @to - @from
  step.cross(other.from - @from) * step.cross(other.to - @from) < 0.0
}

fn Stroke.distance_to_ends(self, other: Stroke) -> F64 {
  min(distance_to_segment(other.from, @from, @to), distance_to_segment(other.to, @from, @to))
}

fn Stroke.enters(self, gap: Gap) -> Bool {
  (from, to) = (gap.measure(@from), gap.measure(@to))
  (middle, half) = (gap.measure(gap.word).x, gap.word_width / 2.0 / (gap.to - gap.from).length())

  // A word may end just where its line does, and rounding mustn't carry it past the corner.
  (low, high) = (vec2(max(middle - half, 0.0), 0.0), vec2(min(middle + half, 1.0), 1.0))
  overlap = (from.max(to) - low).min(high - from.min(to))
  if overlap.x <= 0.0 or overlap.y <= 0.0 { return false }

  corners = [low, vec2(low.x, high.y), high, vec2(high.x, low.y)]
  sides = corners.map(corner => (to - from).cross(corner - from))
  sides.any(side => side < 0.0) and sides.any(side => side > 0.0)
}

// x goes from 0 to 1 along the line, and y from 0 on the line to 1 at the word. The line's own ends
// come out exactly, so no tolerance is needed, which a close enough line would slip under.
fn Gap.measure(self, spot: Spot) -> Spot {
  (step, offset) = (@to - @from, spot - @from)
  vec2(step.dot(offset) / step.dot(step), step.cross(offset) / step.cross(@word - @from))
}
