import ./pictures { picture_of }

test "an outline may run either way, be closed or not, and have comments and commas" {
  expect parse("0 0\n4 0\n4 3\n0 3").area == 12
  expect parse("0 0\n0 3\n4 3\n4 0\n0 0\n").area == 12
  expect parse("\u{feff}# An L\r\n-2, -2\r\n\r\n2,-2 # SE\r\n2 0\n0 0\n0\t2\n-2 2").area == 12
}

test "a corner may be repeated, or lie in the middle of a side" {
  expect parse("0 0\n2 0\n4 0\n4 0\n4 3\n0 3").area == 12
}

test "a tract may lie at the far end of the coordinates" {
  (near, far) = (each(999_999_998, -999_999_998), each(1, -1) * 999_999_998)
  expect parse("{near} {far}\n{near + 2} {far}\n{near + 2} {far - 2}\n{near} {far - 2}").area == 4
}

test "a line that isn't a corner is refused" {
  line = each("1", "1 2 3", "1.5 2", "x y", "1,,2", "1000000001 0", "0 -9223372036854775808")
  expect parse("0 0\n\n{line}") fails OutlineError.not_a_corner(3)
}

test "an outline that isn't a simple ring of grid lines is refused" {
  expect parse(each("", "1 1", "0 0\n1 0\n1 1\n0 0")) fails OutlineError.too_few_corners
  expect parse("0 1\n4 1\n4 3\n1 3") fails OutlineError.slanted(
    Point { x: 1, y: 3 },
    Point { x: 0, y: 1 },
  )

  // These cross, meet at a corner, and double back.
  expect parse("0 1\n2 1\n2 0\n1 0\n1 2\n0 2") fails OutlineError.touches_itself(Point {
    x: 1,
    y: 1,
  })

  expect parse("0 0\n1 0\n1 1\n2 1\n2 2\n1 2\n1 1\n0 1") fails OutlineError.touches_itself(Point {
    x: 1,
    y: 1,
  })

  expect parse("0 0\n1 0\n2 0\n3 0") fails OutlineError.touches_itself(Point { x: 2, y: 0 })
}

type Place = Int where -4 <= it <= 4

type Places = List<Place> where 1 <= it.size <= 8

// How many times a closed path along a line leaves a place, whether it turns there or not.
fn times_leaving(places: [Int], place: Int) -> Int {
  var count = 0
  for at, from in places {
    to = places[(at + 1) % places.size]
    if from <= place < to or to < place <= from { count += 1 }
  }

  count
}

test "an outline along one grid line is refused, at a point that it passes twice" (
  places: Places,
  across: Place,
  is_upright: Bool,
  is_long: Bool,
) {
  along = places.map(place => if is_long { place * 250_000_000 } else { place })
  corners = along.map(at => if is_upright {
    Point { x: across, y: at }
  } else {
    Point { x: at, y: across }
  })

  var ring = along + [along[0]]
  ring.dedup()
  _ = Tract.new(corners) catch e {
    if ring.size < 5 {
      expect e is :too_few_corners
      return
    }

    :touches_itself(Point { x, y }) = e else panic("it's refused as {e}")
    (at, beside) = if is_upright { (y, x) } else { (x, y) }
    expect beside == across and times_leaving(along, at) >= 2
    return
  }

  panic("it's accepted")
}

test "an outline with too many squares to label is refused" {
  far = each(31_623, 1_000_000_000)
  expect parse("0 0\n{far} 0\n{far} {far}\n0 {far}") fails OutlineError.too_large
}

test "the squares are those inside the outline" {
  hook = parse("-1 5\n4 5\n4 9\n1 9\n1 7\n2 7\n2 8\n3 8\n3 6\n0 6\n0 8\n-1 8")
  expect picture_of(hook.squares()) == "..111 1.1.1 1...1 11111"
}
