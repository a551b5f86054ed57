// Lets a test ask for a survey in the words that a user would, and leave out what doesn't matter.
import ./cut { Cut }
import ./roads
import ./split { Split }
import ./survey { Plan, RoadPlan, Survey }
import ./tract

// At this density, a cell is far larger than any test's tract.
pub const one_cell = 0.000001

pub const forty_acres = "0 0\n1320 0\n1320 1320\n0 1320"

// The outline of a tract whose south-west corner is at (0, 0).
pub fn rectangle(width: Int, height: Int) -> Text { "0 0\n{width} 0\n{width} {height}\n0 {height}" }

pub fn split_of(text: Str) -> Split { Split.read(text) else panic("the split {text} is mistyped") }

pub fn cuts_of(splits: [Text]) -> List<Cut> { splits.map(text => split_of(text).cut) }

// `streets` is the text of a roads file. By default, nothing is merged.
pub fn survey_of(
  outline: Str,
  density: F64 = one_cell,
  seed: u64 = 1,
  min_area: Int = 1,
  is_stepped: Bool = false,
  streets: Str? = none,
  min_frontage: Int = 1,
  splits: [Text] = [],
) -> Survey {
  Survey(tract.parse(outline), Plan {
    density,
    seed,
    min_area,
    is_stepped,
    road_plan: streets.map(text => RoadPlan { rectangles: roads.parse(text), min_frontage }),
    cuts: cuts_of(splits),
  })
}
