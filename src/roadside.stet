// Finds the parts of a tract's outline that have road on one side.
import ./course { Course }
import ./coverage { Coverage }
import ./geometry { shoelace }
import ./trace { square_between }
import ./tract { Tract }

pub type Side = inner | outer

// Each line runs clockwise around the tract, and is as long as it can be.
pub fn lines(land: Tract, roads: Coverage, side: Side) -> List<Course> {
  var found = List<Course>()
  if roads.rectangles.is_empty() { return found }

  corners = if shoelace(land.outline) > 0 { land.outline } else { land.outline.reversed() }
  var here = corners[0]
  for corner in corners {
    heading = here.step_toward(corner)
    across = if side == :inner { heading.turned_right() } else { heading.turned_left() }
    while here != corner {
      step = Course { from: here, to: here.plus(heading), neighbour: :outside }
      if roads.has(square_between(here, heading, across)) { extend(edit found, step) }
      here = step.to
    }
  }

  // The outline may have begun in the middle of a line.
  if found.size > 1 and carries_on(found[found.size - 1], found[0]) {
    last = found.remove(found.size - 1)
    found[0].from = last.from
  }

  found
}

fn extend(edit found: List<Course>, step: Course) {
  if found.last() is some(last) and carries_on(last, step) {
    found[found.size - 1].to = step.to
  } else {
    found.push(step)
  }
}

fn carries_on(line: Course, next: Course) -> Bool {
  line.to == next.from and line.from.step_toward(line.to) == next.from.step_toward(next.to)
}
