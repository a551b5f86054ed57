import random
import ./geometry { Point }
import ./pictures { grid_of, picture_of, roads_of }

fn parcels_of(picture: Str, area: Int, frontage: Int = 0) -> Regions {
  merged(Regions.of(grid_of(picture)), roads_of(picture), Minimum { area, frontage })
}

fn after_merging(picture: Str, area: Int, frontage: Int = 0) -> Text {
  picture_of(parcels_of(picture, area, frontage).grid)
}

test "a piece of exactly the minimum area stays, and a smaller one goes" {
  expect after_merging("11222", 2) == "11222"
  expect after_merging("11222", 3) == "11111"
}

test "a sliver joins the neighbour with the longest shared boundary, and not the largest" {
  expect after_merging("1111 1111 2233 3333", 3) == "1111 1111 2222 2222"
}

test "a tie goes to the smaller neighbour, and then to the one that comes first" {
  expect after_merging("112333", 2) == "111222"
  expect after_merging("111233", 2) == "111222"
  expect after_merging("11233", 2) == "11122"
}

test "a field of single squares doesn't snowball into one parcel" {
  checkers = ("12".repeat(20) + " " + "21".repeat(20) + " ").repeat(20)
  parcels = parcels_of(checkers, 20)
  expect parcels.list.all(parcel => 20 <= parcel.area < 100)
}

test "a sliver doesn't join a piece that it only meets at a corner, or the outside" {
  expect after_merging("11. .23 ..3", 2) == "11. .12 ..2"
  expect after_merging("111. .223 .22.", 2) == "111. .222 .22."
}

test "the smallest sliver goes first, and two slivers may make a parcel" {
  expect after_merging("1111223 1111223", 5) == "1111222 1111222"
}

test "a sliver that has grown is merged again if it's still too small" {
  expect after_merging("1234444", 3) == "1112222"
  expect after_merging("1234444", 4) == "1111111"
}

test "a parcel that merging has surrounded is taken in" {
  expect after_merging("1111 1223 1223 1111", 2) == "1111 1223 1223 1111"
  expect after_merging("1111 1223 1221 1111", 2) == "1111 1111 1111 1111"
}

test "a ring that closes at a corner also takes in what it surrounds" {
  expect after_merging("1113 1213 1133", 1) == "1112 1112 1122"
}

test "a ring takes in several parcels, and rings inside rings" {
  expect after_merging("1111 1231 1111 4444", 1) == "1111 1111 1111 2222"
  expect after_merging("11111 12221 12321 12221 11111", 1) == "11111 11111 11111 11111 11111"
}

test "a parcel that two others surround stays" {
  expect after_merging("111 123 333", 1) == "111 123 333"
}

test "nothing merges across a road" {
  expect after_merging("112=22 112=22", 3, frontage: 1) == "111.22 111.22"
}

test "a parcel with exactly the minimum frontage stays, and one with less goes" {
  expect after_merging("11222 =====", 1, frontage: 2) == "11222 ....."
  expect after_merging("11222 =====", 1, frontage: 3) == "11111 ....."
}

test "a landlocked parcel joins its smallest neighbour that has frontage" {
  expect after_merging("1111 2223 ====", 1, frontage: 1) == "1111 2221 ...."
  expect after_merging("1111 2233 ====", 1, frontage: 1) == "1111 1122 ...."
}

test "a parcel short of frontage passes over a neighbour that it would join by too narrow a neck" {
  expect after_merging("1111. 22233 =====", 1, frontage: 2) == "1111. 11122 ....."
}

test "if no neighbour will do, a parcel short of frontage joins the one that a sliver would" {
  expect after_merging("11... 22233 22233 =====", 1, frontage: 2) == "11... 11122 11122 ....."
  expect after_merging("2211333 2211333 44..555 =======", 1, frontage: 2)
    == "1111222 1111222 11..222 ......."
}

test "the smallest parcel that's short goes first, and two may make enough frontage" {
  expect after_merging("11223 ==.==", 1, frontage: 2) == "11222 ....."
  expect after_merging("1111 2223 4.55 ====", 1, frontage: 1) == "1111 2221 2.11 ...."
}

test "slivers merge first, with no thought for frontage" {
  expect after_merging("=1111 =1221 =3344 =3344 =====", 3, frontage: 1)
    == ".1111 .1111 .2233 .2233 ....."
}

// The rules for merging with roads, measured afresh from the squares at every step.
type Model { groups: Grid, roads: Coverage }

// What's beyond each side of each of a group's squares.
fn Model.beyond(self, group: Label) -> List<Point> {
  var squares = List<Point>()
  for index, label in @groups.labels {
    if label != group { continue }
    for (x, y) in [(1, 0), (-1, 0), (0, 1), (0, -1)] {
      squares.push(@groups.square_at(index).plus(Point { x, y }))
    }
  }

  squares
}

fn Model.area(self, group: Label) -> Int { @groups.labels.count(label => label == group) }

fn Model.frontage(self, group: Label) -> Int { @beyond(group).count(square => @roads.has(square)) }

fn Model.shared(self, group: Label, other: Label) -> Int {
  @beyond(group).count(square => @groups.label_at(square) == other)
}

fn Model.by_size(self) -> List<Label> {
  Set.of(@groups.labels)
    .keys()
    .filter(group => group != outside)
    .sorted_by(group => (@area(group), group))
}

fn Model.closest(self, group: Label) -> Label {
  @by_size().filter(other => other != group).sorted_by(other => -@shared(group, other))[0]
}

fn Model.join(edit self, group: Label, other: Label) {
  @groups.labels = @groups.labels.map(label => if label == group { other } else { label })
}

fn Model.merge(edit self, minimum: Minimum) {
  while @by_size().first_where(group => @area(group) < minimum.area) is some(group) {
    @join(group, @closest(group))
  }

  while @by_size().first_where(group => @frontage(group) < minimum.frontage) is some(group) {
    fronting = @by_size().first_where(other => {
      other != group and @frontage(other) > 0 and @shared(group, other) >= minimum.frontage
    })

    @join(group, fronting else @closest(group))
  }
}

test "random pieces beside a street and a dead end merge as the plain rules say" (seed: u64) {
  var rng = random.new(seed), rows = List<Text>()
  for row in 0..8 {
    digits = List.filled_by(9, _ => "{1 + rng.below(3)}").join("")
    rows.push(if row == 2 { "===" + digits[3..] } else { digits })
  }

  picture = rows.join(" ") + " ========="
  minimum = Minimum { area: 1 + rng.below(5), frontage: 1 + rng.below(4) }
  var model = Model { groups: Regions.of(grid_of(picture)).grid, roads: roads_of(picture) }
  model.merge(minimum)
  expect parcels_of(picture, minimum.area, minimum.frontage).grid == Regions.of(model.groups).grid
}
