import random

fn neighbours_of(count: Int, borders: [(Label, Label)]) -> List<List<Label>> {
  var neighbours = List.filled(count, List<Label>())
  for (a, b) in borders.filter(((a, b)) => a != b) {
    neighbours[a].push_unique(b)
    neighbours[b].push_unique(a)
  }

  neighbours
}

// The groups that can be reached from the outside without crossing `barred`.
fn reached(neighbours: [List<Label>], barred: Label?) -> List<Label> {
  var groups: List<Label> = [outside], done = 0
  while done < groups.size {
    for next in neighbours[groups[done]] {
      if next != barred { groups.push_unique(next) }
    }

    done += 1
  }

  groups
}

// Bars each group in turn. The first one that cuts a group off is the nearest to the outside.
fn plain_rings(neighbours: [List<Label>]) -> List<Label> {
  all = reached(neighbours, none)
  List.filled_by(neighbours.size, at => {
    group = Label(at)
    ring = all[1..].first_where(barred => not reached(neighbours, barred).has(group))
    if all.has(group) { ring else group } else { group }
  })
}

test "a group goes to the outermost ring, and one with two ways out stays" {
  expect rings(neighbours_of(4, [(0, 1), (1, 2), (2, 3)])) == [0, 1, 1, 1]
  expect rings(neighbours_of(4, [(0, 1), (1, 2), (2, 3), (3, 1)])) == [0, 1, 1, 1]
  expect rings(neighbours_of(4, [(0, 1), (1, 2), (2, 3), (3, 0)])) == [0, 1, 2, 3]
}

test "the rings are those that barring each group in turn finds" (seed: u64) {
  var rng = random.new(seed), borders = List<(Label, Label)>()
  for _ in 0..20 {
    borders.push((Label(rng.below(10)), Label(rng.below(10))))
    neighbours = neighbours_of(10, borders)
    expect rings(neighbours) == plain_rings(neighbours)
  }
}
