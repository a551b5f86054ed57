// These tests run the real main on a simulated machine.
import server/scenarios { CommandResult, check_all_or_nothing, read_file, run_command, write_file }
import ./viewer

const field = "0 0\n40 0\n40 30\n0 30\n"

fn with_tool(scene: fn()) {
  scenarios.run(main, autostart: false, files: [("field", field)], scene)
}

fn refusal(message: Str) -> CommandResult {
  CommandResult { exit_code: 1, stderr: "plat: {message}\n" }
}

test "prints the same area table on every run" with scenarios {
  areas = """
    Parcel  Area    Share
         1     4    0.33%
         2   186   15.50%
         3   265   22.08%
         4   184   15.33%
         5    28    2.33%
         6   177   14.75%
         7   247   20.58%
         8    33    2.75%
         9    76    6.33%
     Total  1200  100.00%

    """
  with_tool(() => {
    expect run_command("field --density 30 --min-area 1") == CommandResult { stdout: areas }
    expect run_command("field --density 30 --min-area 1 --seed 2").stdout != areas
  })
}

test "reads the outline from a file or from standard input" with scenarios {
  with_tool(() => {
    expect run_command("-", input: field) == run_command("field")
  })
}

test "an outline may run clockwise, be closed, and have commas and comments" with scenarios {
  outline = """
    # An L, clockwise
    -40, -30
    -40, 90  # north-west

    20, 90
    20, 20
    110, 20
    110, -30
    -40, -30

    """
  stdout = """
    Parcel   Area    Share
         1   1835   15.68%
         2   1119    9.56%
         3   1948   16.65%
         4   1859   15.89%
         5    816    6.97%
         6   2486   21.25%
         7    668    5.71%
         8    969    8.28%
     Total  11700  100.00%

    """
  with_tool(() => {
    expect run_command("-", input: outline) == CommandResult { stdout }
  })
}

test "a density that's out of range is refused" with scenarios {
  density = each("0", "-1", "10001", "nan", "inf")
  with_tool(() => {
    expect run_command("field --density {density}").exit_code == 2
  })
}

test "says what's wrong with an outline" with scenarios {
  with_tool(() => {
    expect run_command("lost") == refusal("\"lost\": no such file or folder")
    expect run_command("-", input: "0 0\n4 0\n4 3\n1 3")
      == refusal("the side from (1, 3) to (0, 0) slants, but each side has to follow a grid line")
    expect run_command("-", input: "0 0\n12 0\n12 9\n3 9\n")
      == refusal("the side from (3, 9) to (0, 0) slants, but each side has to follow a grid line")
    expect run_command("-", input: "0 0\n4 x")
      == refusal("line 2: expected x and y, as whole numbers from -1,000,000,000 to 1,000,000,000")
    expect run_command("-", input: "0 0\n4 0") == refusal("an outline needs at least four corners")
    expect run_command("-", input: "0 1\n2 1\n2 0\n1 0\n1 2\n0 2")
      == refusal("the outline touches itself at (1, 1)")
    expect run_command("-", input: "-1000000000 0\n1000000000 0\n5 0\n0 0\n")
      == refusal("the outline touches itself at (999999999, 0)")
    expect run_command("-", input: "0 0\n40000 0\n40000 40000\n0 40000")
      == refusal("the outline's width times its height is more than 1,000,000,000")
  })
}

test "by default, a sliver is anything under a third of an average cell" with scenarios {
  with_tool(() => {
    expect run_command("field --density 30") == run_command("field --density 30 --min-area 112")
    expect run_command("field --density 30").stdout.lines().size == 7
    expect run_command("field --density 0.001").stdout.contains(" 1  1200  100.00%")
  })
}

test "the minimum area may be the whole tract, but no more" with scenarios {
  with_tool(() => {
    expect run_command("field --min-area 1200").stdout.contains(" 1  1200  100.00%")
    expect run_command("field --min-area 1201")
      == refusal("the minimum area is 1201, but the whole tract is only 1200")
    expect run_command("- --min-area 109", input: yard)
      == refusal("the minimum area is 109, but the whole tract is only 108")
    expect run_command("field --min-area 0").exit_code == 2
  })
}

test "in a tie, pieces that have been merged count as the one that took the others in"
    with scenarios {
  stdout = """
    Parcel  Area    Share
         1     4   33.33%
         2     8   66.67%
     Total    12  100.00%

    """
  with_tool(() => {
    expect run_command("- --density 5000 --min-area 3 --seed 2", input: "0 0\n4 0\n4 3\n0 3\n")
      == CommandResult { stdout }
  })
}

test "--courses describes each parcel after the area table" with scenarios {
  described = """
    Parcel  Area    Share
         1  1200  100.00%
     Total  1200  100.00%

    Parcel 1, area 1200
    From      To        Bearing  Length  Adjoins
    (0, 30)   (40, 30)  East      40.00        -
    (40, 30)  (40, 0)   South     30.00        -
    (40, 0)   (0, 0)    West      40.00        -
    (0, 0)    (0, 30)   North     30.00        -

    """
  with_tool(() => {
    expect run_command("field --min-area 1200 --courses") == CommandResult { stdout: described }
  })
}

test "--courses gives a slanting line opposite bearings in its two parcels" with scenarios {
  stdout = """
    Parcel  Area    Share
         1   496   41.33%
         2   704   58.67%
     Total  1200  100.00%

    Parcel 1, area 496
    From      To        Bearing        Length  Adjoins
    (12, 0)   (0, 0)    West            12.00        -
    (0, 0)    (0, 30)   North           30.00        -
    (0, 30)   (20, 30)  East            20.00        -
    (20, 30)  (23, 26)  S 36°52'12" E    5.00        2
    (23, 26)  (23, 25)  South            1.00        2
    (23, 25)  (18, 17)  S 32°00'19" W    9.43        2
    (18, 17)  (11, 7)   S 34°59'31" W   12.21        2
    (11, 7)   (11, 2)   South            5.00        2
    (11, 2)   (12, 0)   S 26°33'54" E    2.24        2

    Parcel 2, area 704
    From      To        Bearing        Length  Adjoins
    (20, 30)  (40, 30)  East            20.00        -
    (40, 30)  (40, 0)   South           30.00        -
    (40, 0)   (12, 0)   West            28.00        -
    (12, 0)   (11, 2)   N 26°33'54" W    2.24        1
    (11, 2)   (11, 7)   North            5.00        1
    (11, 7)   (18, 17)  N 34°59'31" E   12.21        1
    (18, 17)  (23, 25)  N 32°00'19" E    9.43        1
    (23, 25)  (23, 26)  North            1.00        1
    (23, 26)  (20, 30)  N 36°52'12" W    5.00        1

    """
  with_tool(() => {
    expect run_command("field --density 20 --seed 4 --courses") == CommandResult { stdout }
  })
}

// With these options, a yard of 8 by 6 is divided like this:
//
//     11222223
//     11122223
//     11122233
//     11122333
//     11123333
//     11113333
fn first_parcel_of_yard(options: Str) -> Text {
  printed = run_command("- --density 400 --courses{options}", input: "0 0\n8 0\n8 6\n0 6").stdout
  printed.split_text("\n\n").get(1) else panic("the first parcel follows the area table")
}

test "--stepped follows the squares' edges, and without it the steps are straightened"
    with scenarios {
  stepped = """
    Parcel 1, area 18
    From    To      Bearing  Length  Adjoins
    (4, 0)  (0, 0)  West       4.00        -
    (0, 0)  (0, 6)  North      6.00        -
    (0, 6)  (2, 6)  East       2.00        -
    (2, 6)  (2, 5)  South      1.00        2
    (2, 5)  (3, 5)  East       1.00        2
    (3, 5)  (3, 1)  South      4.00        2
    (3, 1)  (4, 1)  East       1.00        2
    (4, 1)  (4, 0)  South      1.00        3
    """
  straight = """
    Parcel 1, area 18
    From    To      Bearing        Length  Adjoins
    (4, 0)  (0, 0)  West             4.00        -
    (0, 0)  (0, 6)  North            6.00        -
    (0, 6)  (2, 6)  East             2.00        -
    (2, 6)  (2, 5)  South            1.00        2
    (2, 5)  (4, 1)  S 26°33'54" E    4.47        2
    (4, 1)  (4, 0)  South            1.00        3
    """
  with_tool(() => {
    expect first_parcel_of_yard(" --stepped") == stepped
    expect first_parcel_of_yard("") == straight
  })
}

test "a rerun saves the same plat" with scenarios {
  with_tool(() => {
    expect run_command("field --density 30 -o a.svg") == run_command("field --density 30")
    expect run_command("field --density 30 -o b.svg").exit_code == 0
    expect read_file("a.svg") is some(plat) and plat.starts_with("<svg ")
    expect read_file("a.svg") == read_file("b.svg")
  })
}

test "a plat that's sent to standard output has nothing after it" with scenarios {
  with_tool(() => {
    tables = run_command("field --courses -o a.svg").stdout
    plat = read_file("a.svg") else panic("the plat was saved")
    expect run_command("field --courses -o /dev/stdout")
      == CommandResult { stdout: plat, stderr: tables }
  })
}

test "the plat never replaces the outline" with scenarios {
  out = each("field", "./field")
  with_tool(() => {
    expect run_command("field -o {out}")
      == CommandResult { exit_code: 2, stderr: "plat: --out is the outline (see --help)\n" }
    expect read_file("field") == field
  })
}

test "nor does it when the outline comes from standard input" with scenarios {
  with_tool(() => {
    expect run_command("- -o field", input: field)
      == CommandResult { exit_code: 2, stderr: "plat: --out is the outline (see --help)\n" }
    expect read_file("field") == field
  })
}

test "whatever fails, the plat is saved whole or not at all" with scenarios {
  with_tool(() => check_all_or_nothing("field -o a.svg"))
}

const yard = "0 0\n12 0\n12 9\n0 9\n"

fn with_roads(outline: Str, rectangles: Str, options: Str) -> CommandResult {
  write_file("tract.txt", outline)
  write_file("roads.txt", rectangles)
  run_command("tract.txt --roads roads.txt {options}")
}

test "a ranch with a street, a dead end and a county road outside" with scenarios {
  outline = "0 0\n170 0\n170 30\n240 30\n240 160\n60 160\n60 110\n0 110\n"
  rectangles = """
    # The county road, south of the ranch
    -500 -12 500 0
    # A street, and a dead end off it
    100 0 110 160
    110 80 200 88

    """
  stdout = """
    Parcel   Area    Share  Frontage
         1   1948    5.85%        50
         2   1798    5.40%        53
         3   6217   18.67%        47
         4   1706    5.12%        62
         5   4538   13.63%        21
         6    555    1.67%        33
         7   2597    7.80%        32
         8   2066    6.20%        91
         9   1444    4.34%        24
        10   2239    6.72%        49
        11   1302    3.91%        47
        12    890    2.67%        23
        13   1528    4.59%        37
        14   1325    3.98%        27
        15    827    2.48%        64
      Road   2320    6.97%         -
     Total  33300  100.00%         -

    """
  with_tool(() => {
    expect with_roads(outline, rectangles, "--density 10 --min-frontage 20")
      == CommandResult { stdout }
  })
}

test "with roads, a line ends wherever frontage begins or ends" with scenarios {
  stdout = """
    Parcel  Area    Share  Frontage
         1    23   21.30%         9
         2    20   18.52%         4
         3    22   20.37%         4
         4    25   23.15%         5
      Road    18   16.67%         -
     Total   108  100.00%         -

    Parcel 1, area 23
    From    To      Bearing  Length  Adjoins
    (0, 8)  (0, 9)  North      1.00        -
    (0, 9)  (5, 9)  East       5.00        -
    (5, 9)  (5, 0)  South      9.00     Road
    (5, 0)  (4, 0)  West       1.00        -
    (4, 0)  (4, 1)  North      1.00        3
    (4, 1)  (3, 1)  West       1.00        3
    (3, 1)  (3, 5)  North      4.00        3
    (3, 5)  (2, 5)  West       1.00        3
    (2, 5)  (2, 8)  North      3.00        3
    (2, 8)  (0, 8)  West       2.00        3

    Parcel 2, area 20
    From     To       Bearing  Length  Adjoins
    (7, 9)   (12, 9)  East       5.00        -
    (12, 9)  (12, 4)  South      5.00        -
    (12, 4)  (11, 4)  West       1.00        4
    (11, 4)  (11, 5)  North      1.00        4
    (11, 5)  (10, 5)  West       1.00        4
    (10, 5)  (10, 6)  North      1.00        4
    (10, 6)  (9, 6)   West       1.00        4
    (9, 6)   (9, 5)   South      1.00        4
    (9, 5)   (7, 5)   West       2.00        4
    (7, 5)   (7, 9)   North      4.00     Road

    Parcel 3, area 22
    From    To      Bearing  Length  Adjoins
    (0, 8)  (2, 8)  East       2.00        1
    (2, 8)  (2, 5)  South      3.00        1
    (2, 5)  (3, 5)  East       1.00        1
    (3, 5)  (3, 1)  South      4.00        1
    (3, 1)  (4, 1)  East       1.00        1
    (4, 1)  (4, 0)  South      1.00        1
    (4, 0)  (0, 0)  West       4.00        -
    (0, 0)  (0, 2)  North      2.00        -
    (0, 2)  (0, 6)  North      4.00     Road
    (0, 6)  (0, 8)  North      2.00        -

    Parcel 4, area 25
    From     To       Bearing  Length  Adjoins
    (7, 5)   (9, 5)   East       2.00        2
    (9, 5)   (9, 6)   North      1.00        2
    (9, 6)   (10, 6)  East       1.00        2
    (10, 6)  (10, 5)  South      1.00        2
    (10, 5)  (11, 5)  East       1.00        2
    (11, 5)  (11, 4)  South      1.00        2
    (11, 4)  (12, 4)  East       1.00        2
    (12, 4)  (12, 0)  South      4.00        -
    (12, 0)  (7, 0)   West       5.00        -
    (7, 0)   (7, 5)   North      5.00     Road

    """
  with_tool(() => {
    expect with_roads(
      yard,
      "5 -3 7 20\n-4 2 0 6\n",
      "--density 400 --min-frontage 4 --stepped --courses",
    ) == CommandResult { stdout }
  })
}

test "a road outside may be any size, and takes no land" with scenarios {
  outline = "-60 -60\n60 -60\n60 60\n-60 60\n"
  rectangles = """
    -1000000000 60 1000000000 1000000000
    200 0 210 10

    """
  stdout = """
    Parcel   Area    Share  Frontage
         1   3031   21.05%         9
         2    706    4.90%        27
         3    408    2.83%        22
         4    767    5.33%        24
         5   4513   31.34%        24
         6   4975   34.55%        14
      Road      0    0.00%         -
     Total  14400  100.00%         -

    """
  with_tool(() => {
    expect with_roads(outline, rectangles, "--density 20 --seed 3") == CommandResult { stdout }
  })
}

test "the parcels inside a loop of road front on it too" with scenarios {
  outline = "-60 -60\n60 -60\n60 60\n-60 60\n"
  rectangles = """
    # A loop, and its way in
    -33,-33, 33,-27
    33 33 -33 27

    -33 33 -27 -33  # west
    27 -33 33 33
    -3 -60 3 -30

    """
  stdout = """
    Parcel   Area    Share  Frontage
         1    853    5.92%        15
         2    775    5.38%        26
         3    767    5.33%        15
         4   1160    8.06%        30
         5    924    6.42%        28
         6    778    5.40%        51
         7    700    4.86%        63
         8    487    3.38%        31
         9    768    5.33%        13
        10    657    4.56%        46
        11    927    6.44%        54
        12    781    5.42%        56
        13   1046    7.26%        36
        14   1455   10.10%        22
        15    720    5.00%        42
      Road   1602   11.13%         -
     Total  14400  100.00%         -

    """
  with_tool(() => {
    expect with_roads(outline, rectangles, "--density 15 --seed 2 --min-frontage 12")
      == CommandResult { stdout }
  })
}

test "a block may have exactly the minimum area and frontage" with scenarios {
  stdout = """
    Parcel  Area    Share  Frontage
         1    36   33.33%        12
         2    48   44.44%        12
      Road    24   22.22%         -
     Total   108  100.00%         -

    Parcel 1, area 36
    From     To       Bearing  Length  Adjoins
    (0, 6)   (0, 9)   North      3.00        -
    (0, 9)   (12, 9)  East      12.00        -
    (12, 9)  (12, 6)  South      3.00        -
    (12, 6)  (0, 6)   West      12.00     Road

    Parcel 2, area 48
    From     To       Bearing  Length  Adjoins
    (0, 4)   (12, 4)  East      12.00     Road
    (12, 4)  (12, 0)  South      4.00        -
    (12, 0)  (0, 0)   West      12.00        -
    (0, 0)   (0, 4)   North      4.00        -

    """
  with_tool(() => {
    expect with_roads(yard, "0 4 12 6\n", "--min-area 36 --min-frontage 12 --courses")
      == CommandResult { stdout }
  })
}

test "says what's wrong with the roads, and saves nothing" with scenarios {
  (rectangles, options, message) = each(
    (
      "# Main Street\n0 4 12 6\n3 0 3 9\n",
      "--density 400",
      "the roads file roads.txt, line 3: the rectangle has no area",
    ),
    (
      "2 2 3 3\n0 4 12",
      "--min-area 999",
      "the roads file roads.txt, line 2: expected x1 y1 x2 y2, as whole numbers from -1,000,000,000 to 1,000,000,000",
    ),
    ("0 4 5 6\n5 6 8 8\n", "--density 400", "the road at (5, 8) doesn't reach the outline"),
    ("2 2 3 3", "--min-area 999", "the road at (2, 3) doesn't reach the outline"),
    ("0 0 12 5\n-9 5 99 9", "--min-area 999", "the roads cover the whole tract"),
    ("0 4 12 6\n", "--min-area 37", "the block at (0, 9) is under the minimum area of 37, with 36"),
    (
      "0 9 12 10",
      "--min-area 999",
      "the block at (0, 9) is under the minimum area of 999, with 108",
    ),
    (
      "0 4 12 6",
      "--min-area 1 --min-frontage 13",
      "the block at (0, 9) is under the minimum frontage of 13, with 12",
    ),
    (
      "0 4 12 6\n",
      "--min-area 37 --min-frontage 13",
      "the block at (0, 9) is under the minimum area of 37, with 36, and the minimum frontage of 13, with 12",
    ),
    ("", "--density 400", "the block at (0, 9) is under the minimum frontage of 1, with 0"),
  )
  with_tool(() => {
    expect with_roads(yard, rectangles, "{options} -o a.svg") == refusal(message)
    expect read_file("a.svg") is none
  })
}

test "the roads file has to be there" with scenarios {
  with_tool(() => {
    expect run_command("field --roads lost") == refusal("\"lost\": no such file or folder")
  })
}

test "a minimum frontage is a whole number from 1, and needs roads" with scenarios {
  bad = each("0", "-1", "1.5")
  with_tool(() => {
    expect with_roads(yard, "0 4 12 6", "--min-frontage {bad}").exit_code == 2
    expect run_command("field --min-frontage 1")
      == CommandResult { exit_code: 2, stderr: "plat: --min-frontage needs --roads (see --help)\n" }
  })
}

test "the plat never replaces the roads file" with scenarios {
  with_tool(() => {
    expect with_roads(yard, "0 4 12 6", "--min-area 1 -o ./roads.txt")
      == CommandResult { exit_code: 2, stderr: "plat: --out is the roads file (see --help)\n" }
    expect read_file("roads.txt") == "0 4 12 6"
  })
}

fn with_ranch(splits: Str) -> CommandResult {
  outline = "0 0\n170 0\n170 30\n240 30\n240 160\n60 160\n60 110\n0 110\n"
  rectangles = "-500 -12 500 0\n100 0 110 160\n110 80 200 88\n"
  with_roads(outline, rectangles, "--density 10 --min-frontage 20 {splits}")
}

test "a split cuts one of the ranch's parcels in two, and leaves the rest" with scenarios {
  stdout = """
    Parcel   Area    Share  Frontage
         1   1948    5.85%        50
         2   1798    5.40%        53
         3   1392    4.18%        25
         4   4825   14.49%        22
         5   1706    5.12%        62
         6   4538   13.63%        21
         7    555    1.67%        33
         8   2597    7.80%        32
         9   2066    6.20%        91
        10   1444    4.34%        24
        11   2239    6.72%        49
        12   1302    3.91%        47
        13    890    2.67%        23
        14   1528    4.59%        37
        15   1325    3.98%        27
        16    827    2.48%        64
      Road   2320    6.97%         -
     Total  33300  100.00%         -

    """
  with_tool(() => {
    expect with_ranch("--split 3:x=178") == CommandResult { stdout }
  })
}

test "a second split goes by the numbers after the first" with scenarios {
  stdout = """
    Parcel   Area    Share  Frontage
         1   1948    5.85%        50
         2   1798    5.40%        53
         3   1392    4.18%        25
         4   4825   14.49%        22
         5   1706    5.12%        62
         6   4538   13.63%        21
         7    555    1.67%        33
         8   2597    7.80%        32
         9   1127    3.38%        67
        10   1444    4.34%        24
        11   2239    6.72%        49
        12   1302    3.91%        47
        13    939    2.82%        24
        14    890    2.67%        23
        15   1528    4.59%        37
        16   1325    3.98%        27
        17    827    2.48%        64
      Road   2320    6.97%         -
     Total  33300  100.00%         -

    """
  with_tool(() => {
    expect with_ranch("--split 3:x=178 --split 9:y=55") == CommandResult { stdout }
  })
}

test "a part can be split again" with scenarios {
  stdout = """
    Parcel  Area    Share
         1    45   41.67%
         2    35   32.41%
         3    28   25.93%
     Total   108  100.00%

    Parcel 1, area 45
    From    To      Bearing  Length  Adjoins
    (5, 0)  (0, 0)  West       5.00        -
    (0, 0)  (0, 9)  North      9.00        -
    (0, 9)  (5, 9)  East       5.00        -
    (5, 9)  (5, 4)  South      5.00        2
    (5, 4)  (5, 0)  South      4.00        3

    Parcel 2, area 35
    From     To       Bearing  Length  Adjoins
    (5, 9)   (12, 9)  East       7.00        -
    (12, 9)  (12, 4)  South      5.00        -
    (12, 4)  (5, 4)   West       7.00        3
    (5, 4)   (5, 9)   North      5.00        1

    Parcel 3, area 28
    From     To       Bearing  Length  Adjoins
    (5, 4)   (12, 4)  East       7.00        2
    (12, 4)  (12, 0)  South      4.00        -
    (12, 0)  (5, 0)   West       7.00        -
    (5, 0)   (5, 4)   North      4.00        1

    """
  with_tool(() => {
    expect run_command("- --min-area 20 --split 1:x=5 --split 2:y=4 --courses", input: yard)
      == CommandResult { stdout }
  })
}

test "a cut may end on the steps between two parcels" with scenarios {
  stdout = """
    Parcel  Area    Share
         1    18   16.67%
         2    37   34.26%
         3    34   31.48%
         4    19   17.59%
     Total   108  100.00%

    Parcel 1, area 18
    From    To      Bearing  Length  Adjoins
    (0, 4)  (0, 9)  North      5.00        -
    (0, 9)  (3, 9)  East       3.00        -
    (3, 9)  (3, 7)  South      2.00        2
    (3, 7)  (4, 7)  East       1.00        2
    (4, 7)  (4, 4)  South      3.00        2
    (4, 4)  (0, 4)  West       4.00        4

    Parcel 2, area 37
    From     To       Bearing  Length  Adjoins
    (3, 9)   (12, 9)  East       9.00        -
    (12, 9)  (12, 7)  South      2.00        -
    (12, 7)  (10, 7)  West       2.00        3
    (10, 7)  (10, 6)  South      1.00        3
    (10, 6)  (9, 6)   West       1.00        3
    (9, 6)   (9, 5)   South      1.00        3
    (9, 5)   (8, 5)   West       1.00        3
    (8, 5)   (8, 4)   South      1.00        3
    (8, 4)   (7, 4)   West       1.00        3
    (7, 4)   (7, 3)   South      1.00        3
    (7, 3)   (6, 3)   West       1.00        3
    (6, 3)   (6, 2)   South      1.00        3
    (6, 2)   (5, 2)   West       1.00        3
    (5, 2)   (5, 3)   North      1.00        4
    (5, 3)   (4, 3)   West       1.00        4
    (4, 3)   (4, 4)   North      1.00        4
    (4, 4)   (4, 7)   North      3.00        1
    (4, 7)   (3, 7)   West       1.00        1
    (3, 7)   (3, 9)   North      2.00        1

    Parcel 3, area 34
    From     To       Bearing  Length  Adjoins
    (5, 2)   (6, 2)   East       1.00        2
    (6, 2)   (6, 3)   North      1.00        2
    (6, 3)   (7, 3)   East       1.00        2
    (7, 3)   (7, 4)   North      1.00        2
    (7, 4)   (8, 4)   East       1.00        2
    (8, 4)   (8, 5)   North      1.00        2
    (8, 5)   (9, 5)   East       1.00        2
    (9, 5)   (9, 6)   North      1.00        2
    (9, 6)   (10, 6)  East       1.00        2
    (10, 6)  (10, 7)  North      1.00        2
    (10, 7)  (12, 7)  East       2.00        2
    (12, 7)  (12, 0)  South      7.00        -
    (12, 0)  (5, 0)   West       7.00        -
    (5, 0)   (5, 2)   North      2.00        4

    Parcel 4, area 19
    From    To      Bearing  Length  Adjoins
    (0, 4)  (4, 4)  East       4.00        1
    (4, 4)  (4, 3)  South      1.00        2
    (4, 3)  (5, 3)  East       1.00        2
    (5, 3)  (5, 2)  South      1.00        2
    (5, 2)  (5, 0)  South      2.00        3
    (5, 0)  (0, 0)  West       5.00        -
    (0, 0)  (0, 4)  North      4.00        -

    """
  with_tool(() => {
    expect run_command(
      "- --density 200 --min-area 12 --split 1:y=4 --stepped --courses",
      input: yard,
    ) == CommandResult { stdout }
  })
}

test "a cut's coordinate is the outline's own, and may be negative" with scenarios {
  stdout = """
    Parcel   Area    Share
         1   2247   15.60%
         2   2935   20.38%
         3    746    5.18%
         4   1351    9.38%
         5   2124   14.75%
         6   1465   10.17%
         7   1418    9.85%
         8   2114   14.68%
     Total  14400  100.00%

    """
  with_tool(() => {
    expect run_command("- --seed 3 --split 6:x=-35", input: "-60 -60\n60 -60\n60 60\n-60 60\n")
      == CommandResult { stdout }
  })
}

test "says why a split can't be made, and saves nothing" with scenarios {
  (options, message) = each(
    (
      "--min-area 20 --split 1:x=5 --split 3:y=4",
      "parcel 3 along y=4: there's no such parcel, as the last is number 2",
    ),
    ("--min-area 20 --split 1:y=9", "parcel 1 along y=9: all of it lies south of the line"),
    (
      "--split 1:x=-99999999999999999999",
      "parcel 1 along x=-99999999999999999999: all of it lies east of the line",
    ),
    (
      "--split 1:x=5",
      "parcel 1 along x=5: its west part would be under the minimum area of 108, with 45",
    ),
  )
  with_tool(() => {
    expect run_command("- {options} --courses -o a.svg", input: yard)
      == refusal("can't split {message}")
    expect read_file("a.svg") is none
  })
}

test "a split may not leave a part in pieces, and the refusal quotes it as typed" with scenarios {
  horseshoe = "0 0\n12 0\n12 3\n4 3\n4 6\n12 6\n12 9\n0 9\n"
  with_tool(() => {
    expect run_command("- --min-area 1 --split 01:x=+6", input: horseshoe)
      == refusal("can't split parcel 01 along x=+6: its east part would be in 2 pieces")
  })
}

test "a split may not leave a part with no frontage" with scenarios {
  why = "its north part would be under the minimum frontage of 1, with 0"
  with_tool(() => {
    expect with_roads(yard, "0 -1 12 0", "--min-area 20 --split 1:y=4")
      == refusal("can't split parcel 1 along y=4: {why}")
  })
}

test "a split is never let off the minimum frontage, however large the parcel" with scenarios {
  why = "its south part would be under the minimum frontage of 100, with 69"
  with_tool(() => {
    expect with_forty_acres("--split 4:y=1000")
      == refusal("can't split parcel 4 along y=1000: {why}")
  })
}

test "a malformed split is a bad command line" with scenarios {
  value = each("1:x=5.5", "1:z=5", "x=5", "0:x=5", "-1:x=5")
  with_tool(() => {
    ran = run_command("- --min-area 20 --split {value}", input: yard)
    expect ran.exit_code == 2 and ran.stdout == "" and ran.stderr.contains("--split")
  })
}

// The lines of the saved plat's heading that come between the minimums and the map's corner.
fn lines_of_splits() -> List<Text> {
  plat = viewer.open(read_file("a.svg") else panic("the plat was saved"))
  lines = plat.only("heading").named("text").map(line => line.text)
  copy lines[4..lines.size - 3]
}

fn with_forty_acres(options: Str) -> CommandResult {
  outline = "0 0\n1320 0\n1320 1320\n0 1320\n"
  rectangles = "-100 -60 1500 0\n630 0 690 1320\n0 630 1320 690\n"
  with_roads(outline, rectangles, "--density 0.23 --min-frontage 100 {options}")
}

test "the plat's heading gives its split" with scenarios {
  stdout = """
    Parcel     Area    Share  Frontage
         1    75555    4.34%       120
         2   150768    8.65%       260
         3   168158    9.65%       420
         4    81868    4.70%       208
         5    91795    5.27%       129
         6    96118    5.52%       286
         7    71319    4.09%       512
         8    16479    0.95%       271
         9    41740    2.40%       314
        10    68439    3.93%       303
        11    91884    5.27%       136
        12    21734    1.25%       250
        13    16757    0.96%       284
        14    36887    2.12%       308
        15    63624    3.65%       300
        16    17687    1.02%       205
        17    80893    4.64%       189
        18    99700    5.72%       251
        19    47558    2.73%       303
        20    38698    2.22%       155
        21    66820    3.83%       241
        22    56420    3.24%       121
        23    44080    2.53%       297
        24    42619    2.45%       437
      Road   154800    8.88%         -
     Total  1742400  100.00%         -

    """
  with_tool(() => {
    expect with_forty_acres("--split 1:y=1200 -o a.svg") == CommandResult { stdout }
    expect lines_of_splits() == ["Splits: 1:y=1200"]
  })
}

test "it gives them in order, with their numbers written plainly" with scenarios {
  stdout = """
    Parcel  Area    Share
         1    45   41.67%
         2    35   32.41%
         3    28   25.93%
     Total   108  100.00%

    """
  with_tool(() => {
    expect run_command("- -o a.svg --min-area 20 --split 1:x=+5 --split 2:y=04", input: yard)
      == CommandResult { stdout }
    expect lines_of_splits() == ["Splits: 1:x=5, 2:y=4"]
  })
}

test "a long list of splits goes on over more lines" with scenarios {
  splits = List.filled_by(30, k => "{k + 1}:x={2 * k + 2}")
  options = "--density 0.000001 --min-area 1 --split {splits.join(" --split ")}"
  rows = List.filled_by(31, k => "{k + 1}".pad_start(6) + "    20    3.23%\n")
  with_tool(() => {
    expect run_command("- -o a.svg {options}", input: "0 0\n62 0\n62 10\n0 10\n").stdout
      == "Parcel  Area    Share\n{rows.join("")} Total   620  100.00%\n"
    expect lines_of_splits().size > 1
    expect lines_of_splits().join(" ") == "Splits: {splits.join(", ")}"
  })
}

// The options that someone would type, who had only the saved plat's heading to go by.
fn options_in_heading() -> Text {
  plat = viewer.open(read_file("a.svg") else panic("the plat was saved"))
  words = plat.only("heading").named("text").flat_map(line => line.text.words().list())
  var options = ""
  for at in 1..words.size {
    (name, value) = (words[at - 1].lower_ascii(), words[at].replace(",", ""))
    match name {
      "density" | "seed" => options.add(" --{name} {value}")
      "area" | "frontage" => options.add(" --min-{name} {value}")
      else => if value.has('=') { options.add(" --split {value}") }
    }
  }

  options
}

type Few = Int where 1 <= it <= 4
type Offset = Int where -19 <= it <= 19

data TypedCut { parcel: Few, is_north_south: Bool, at: Offset, is_padded: Bool }

type Cuts = List<TypedCut> where it.size <= 10

data Choices { sevenths: u8, seed: u64, min_area: Few?, min_frontage: Few?, cuts: Cuts }

fn TypedCut.option(self) -> Text {
  (axis, sign) = (if @is_north_south { "x" } else { "y" }, if @at < 0 { "-" } else { "+" })
  if not @is_padded { return " --split {@parcel}:{axis}={@at}" }
  " --split +0{@parcel}:{axis}={sign}0{@at.abs()}"
}

test "the heading's settings give the same parcels and numbers again" (choices: Choices)
    with scenarios {
  with_tool(() => {
    write_file("tract.txt", "-20 -20\n20 -20\n20 20\n-20 20\n")
    write_file("roads.txt", "-20 20 20 21\n-20 -21 20 -20\n")
    roads = if choices.min_frontage is none { "" } else { " --roads roads.txt" }
    land = "tract.txt --courses{roads}"

    var options = " --density {(F64(choices.sevenths) + 0.001) / 7.0} --seed {choices.seed}"
    if choices.min_area is some(area) { options.add(" --min-area {area}") }
    if choices.min_frontage is some(edges) { options.add(" --min-frontage {edges}") }
    for cut in choices.cuts {
      if run_command(land + options + cut.option()).exit_code == 0 { options.add(cut.option()) }
    }

    first = run_command("{land}{options} -o a.svg")
    expect first.exit_code == 0
    expect run_command("{land}{options_in_heading()} -o b.svg") == first
    expect read_file("b.svg") == read_file("a.svg")
  })
}
