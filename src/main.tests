// These tests run the real main on a simulated machine. So do those in main_roads.tests,
// main_splits.tests and heading.tests.
import server/scenarios { CommandResult, check_all_or_nothing, read_file, run_command, write_file }
import ./samples { forty_acres }

// --- Running the program

const field = "0 0\n40 0\n40 30\n0 30\n"
pub const yard = "0 0\n12 0\n12 9\n0 9\n"

// A square around (0, 0).
pub const common = "-60 -60\n60 -60\n60 60\n-60 60\n"

const ranch: Str = embed "../examples/ranch.txt"
const ranch_roads: Str = embed "../examples/ranch-roads.txt"

pub fn with_tool(scene: fn()) {
  scenarios.run(main, autostart: false, files: [("field", field)], scene)
}

pub fn run_with_roads(outline: Str, rectangles: Str, options: Str) -> CommandResult {
  write_file("tract.txt", outline)
  write_file("roads.txt", rectangles)
  run_command("tract.txt --roads roads.txt {options}")
}

pub fn run_ranch(options: Str) -> CommandResult {
  run_with_roads(ranch, ranch_roads, "--density 10 --min-frontage 20 {options}")
}

pub fn run_forty_acres(options: Str) -> CommandResult {
  rectangles = "-100 -60 1500 0\n630 0 690 1320\n0 630 1320 690\n"
  run_with_roads(forty_acres, rectangles, "--density 0.23 --min-frontage 100 {options}")
}

pub fn refusal(message: Str) -> CommandResult {
  CommandResult { exit_code: 1, stderr: "plat: {message}\n" }
}

pub fn misuse(message: Str) -> CommandResult {
  CommandResult { exit_code: 2, stderr: "plat: {message} (see --help)\n" }
}

// --- The outline

test "reads the outline from a file or from standard input" with scenarios {
  with_tool(() => {
    expect run_command("-", input: field) == run_command("field")
  })
}

test "an outline may run clockwise, be closed, and have commas and comments" with scenarios {
  outline = """
    # An L, clockwise
    -40, -30
    -40, 90  # north-west

    20, 90
    20, 20
    110, 20
    110, -30
    -40, -30

    """
  stdout = """
    Parcel   Area    Share
         1   1835   15.68%
         2   1119    9.56%
         3   1948   16.65%
         4   1859   15.89%
         5    816    6.97%
         6   2486   21.25%
         7    668    5.71%
         8    969    8.28%
     Total  11700  100.00%

    """
  with_tool(() => {
    expect run_command("-", input: outline) == CommandResult { stdout }
  })
}

test "says what's wrong with an outline" with scenarios {
  with_tool(() => {
    expect run_command("lost") == refusal("\"lost\": no such file or folder")
    expect run_command("-", input: "0 0\n4 0\n4 3\n1 3")
      == refusal("the side from (1, 3) to (0, 0) slants, but each side has to follow a grid line")
    expect run_command("-", input: "0 0\n12 0\n12 9\n3 9\n")
      == refusal("the side from (3, 9) to (0, 0) slants, but each side has to follow a grid line")
    expect run_command("-", input: "0 0\n4 x")
      == refusal("line 2: expected x and y, as whole numbers from -1,000,000,000 to 1,000,000,000")
    expect run_command("-", input: "0 0\n4 0") == refusal("an outline needs at least four corners")
    expect run_command("-", input: "0 1\n2 1\n2 0\n1 0\n1 2\n0 2")
      == refusal("the outline touches itself at (1, 1)")
    expect run_command("-", input: "-1000000000 0\n1000000000 0\n5 0\n0 0\n")
      == refusal("the outline touches itself at (999999999, 0)")
    expect run_command("-", input: "0 0\n40000 0\n40000 40000\n0 40000")
      == refusal("the outline's width times its height is more than 1,000,000,000")
  })
}

// --- The density, the seed and the minimum area

test "the README's example prints the table that it shows" with scenarios {
  stdout = """
    Parcel   Area    Share
         1   7339   22.04%
         2   2456    7.38%
         3   4599   13.81%
         4   3251    9.76%
         5   3745   11.25%
         6   4329   13.00%
         7   3871   11.62%
         8   3710   11.14%
     Total  33300  100.00%

    """
  with_tool(() => {
    expect run_command("- --density 2 -o plat.svg", input: ranch) == CommandResult { stdout }
  })
}

test "prints the same area table on every run" with scenarios {
  areas = """
    Parcel  Area    Share
         1     4    0.33%
         2   186   15.50%
         3   265   22.08%
         4   184   15.33%
         5    28    2.33%
         6   177   14.75%
         7   247   20.58%
         8    33    2.75%
         9    76    6.33%
     Total  1200  100.00%

    """
  with_tool(() => {
    expect run_command("field --density 30 --min-area 1") == CommandResult { stdout: areas }
    expect run_command("field --density 30 --min-area 1 --seed 2").stdout != areas
  })
}

test "a density that's out of range is refused" with scenarios {
  density = each("0", "-1", "10001", "nan", "inf")
  with_tool(() => {
    expect run_command("field --density {density}").exit_code == 2
  })
}

test "by default, a sliver is anything under a third of an average cell" with scenarios {
  with_tool(() => {
    expect run_command("field --density 30") == run_command("field --density 30 --min-area 112")
    expect run_command("field --density 30").stdout.lines().size == 7
    expect run_command("field --density 0.001").stdout.contains(" 1  1200  100.00%")
  })
}

test "the minimum area may be the whole tract, but no more" with scenarios {
  with_tool(() => {
    expect run_command("field --min-area 1200").stdout.contains(" 1  1200  100.00%")
    expect run_command("field --min-area 1201")
      == refusal("the minimum area is 1201, but the whole tract is only 1200")
    expect run_command("- --min-area 109", input: yard)
      == refusal("the minimum area is 109, but the whole tract is only 108")
    expect run_command("field --min-area 0").exit_code == 2
  })
}

test "in a tie, pieces that have been merged count as the one that took the others in"
    with scenarios {
  stdout = """
    Parcel  Area    Share
         1     4   33.33%
         2     8   66.67%
     Total    12  100.00%

    """
  with_tool(() => {
    expect run_command("- --density 5000 --min-area 3 --seed 2", input: "0 0\n4 0\n4 3\n0 3\n")
      == CommandResult { stdout }
  })
}

// --- Courses

test "--courses describes each parcel after the area table" with scenarios {
  described = """
    Parcel  Area    Share
         1  1200  100.00%
     Total  1200  100.00%

    Parcel 1, area 1200
    From      To        Bearing  Length  Adjoins
    (0, 30)   (40, 30)  East      40.00        -
    (40, 30)  (40, 0)   South     30.00        -
    (40, 0)   (0, 0)    West      40.00        -
    (0, 0)    (0, 30)   North     30.00        -

    """
  with_tool(() => {
    expect run_command("field --min-area 1200 --courses") == CommandResult { stdout: described }
  })
}

test "--courses gives a slanting line opposite bearings in its two parcels" with scenarios {
  stdout = """
    Parcel  Area    Share
         1   496   41.33%
         2   704   58.67%
     Total  1200  100.00%

    Parcel 1, area 496
    From      To        Bearing        Length  Adjoins
    (12, 0)   (0, 0)    West            12.00        -
    (0, 0)    (0, 30)   North           30.00        -
    (0, 30)   (20, 30)  East            20.00        -
    (20, 30)  (23, 26)  S 36°52'12" E    5.00        2
    (23, 26)  (23, 25)  South            1.00        2
    (23, 25)  (18, 17)  S 32°00'19" W    9.43        2
    (18, 17)  (11, 7)   S 34°59'31" W   12.21        2
    (11, 7)   (11, 2)   South            5.00        2
    (11, 2)   (12, 0)   S 26°33'54" E    2.24        2

    Parcel 2, area 704
    From      To        Bearing        Length  Adjoins
    (20, 30)  (40, 30)  East            20.00        -
    (40, 30)  (40, 0)   South           30.00        -
    (40, 0)   (12, 0)   West            28.00        -
    (12, 0)   (11, 2)   N 26°33'54" W    2.24        1
    (11, 2)   (11, 7)   North            5.00        1
    (11, 7)   (18, 17)  N 34°59'31" E   12.21        1
    (18, 17)  (23, 25)  N 32°00'19" E    9.43        1
    (23, 25)  (23, 26)  North            1.00        1
    (23, 26)  (20, 30)  N 36°52'12" W    5.00        1

    """
  with_tool(() => {
    expect run_command("field --density 20 --seed 4 --courses") == CommandResult { stdout }
  })
}

// With these options, a yard of 8 by 6 is divided like this:
//
//     11222223
//     11122223
//     11122233
//     11122333
//     11123333
//     11113333
fn first_parcel_of_yard(options: Str) -> Text {
  printed = run_command("- --density 400 --courses{options}", input: "0 0\n8 0\n8 6\n0 6").stdout
  printed.split_text("\n\n").get(1) else panic("the first parcel follows the area table")
}

test "--stepped follows the squares' edges, and without it the steps are straightened"
    with scenarios {
  stepped = """
    Parcel 1, area 18
    From    To      Bearing  Length  Adjoins
    (4, 0)  (0, 0)  West       4.00        -
    (0, 0)  (0, 6)  North      6.00        -
    (0, 6)  (2, 6)  East       2.00        -
    (2, 6)  (2, 5)  South      1.00        2
    (2, 5)  (3, 5)  East       1.00        2
    (3, 5)  (3, 1)  South      4.00        2
    (3, 1)  (4, 1)  East       1.00        2
    (4, 1)  (4, 0)  South      1.00        3
    """
  straight = """
    Parcel 1, area 18
    From    To      Bearing        Length  Adjoins
    (4, 0)  (0, 0)  West             4.00        -
    (0, 0)  (0, 6)  North            6.00        -
    (0, 6)  (2, 6)  East             2.00        -
    (2, 6)  (2, 5)  South            1.00        2
    (2, 5)  (4, 1)  S 26°33'54" E    4.47        2
    (4, 1)  (4, 0)  South            1.00        3
    """
  with_tool(() => {
    expect first_parcel_of_yard(" --stepped") == stepped
    expect first_parcel_of_yard("") == straight
  })
}

// --- Saving the plat

test "a rerun saves the same plat" with scenarios {
  with_tool(() => {
    expect run_command("field --density 30 -o a.svg") == run_command("field --density 30")
    expect run_command("field --density 30 -o b.svg").exit_code == 0
    expect read_file("a.svg") is some(plat) and plat.starts_with("<svg ")
    expect read_file("a.svg") == read_file("b.svg")
  })
}

test "a plat that's sent to standard output has nothing after it" with scenarios {
  with_tool(() => {
    tables = run_command("field --courses -o a.svg").stdout
    plat = read_file("a.svg") else panic("the plat was saved")
    expect run_command("field --courses -o /dev/stdout")
      == CommandResult { stdout: plat, stderr: tables }
  })
}

test "whatever fails, the plat is saved whole or not at all" with scenarios {
  with_tool(() => check_all_or_nothing("field -o a.svg"))
}

test "the plat never replaces the outline" with scenarios {
  out = each("field", "./field")
  with_tool(() => {
    expect run_command("field -o {out}") == misuse("--out is the outline")
    expect read_file("field") == field
  })
}

test "the plat never replaces an outline that comes from standard input" with scenarios {
  with_tool(() => {
    expect run_command("- -o field", input: field) == misuse("--out is the outline")
    expect read_file("field") == field
  })
}

test "the plat never replaces the roads file" with scenarios {
  with_tool(() => {
    expect run_with_roads(yard, "0 4 12 6", "--min-area 1 -o ./roads.txt")
      == misuse("--out is the roads file")
    expect read_file("roads.txt") == "0 4 12 6"
  })
}
