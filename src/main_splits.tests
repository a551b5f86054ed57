// Runs the real main with --split.
import server/scenarios { CommandResult, read_file, run_command }
import ./main { common, refusal, run_forty_acres, run_ranch, run_with_roads, with_tool, yard }

// --- Splits that are made

test "a split cuts one of the ranch's parcels in two, and leaves the rest" with scenarios {
  stdout = """
    Parcel   Area    Share  Frontage
         1   1948    5.85%        50
         2   1798    5.40%        53
         3   1392    4.18%        25
         4   4825   14.49%        22
         5   1706    5.12%        62
         6   4538   13.63%        21
         7    555    1.67%        33
         8   2597    7.80%        32
         9   2066    6.20%        91
        10   1444    4.34%        24
        11   2239    6.72%        49
        12   1302    3.91%        47
        13    890    2.67%        23
        14   1528    4.59%        37
        15   1325    3.98%        27
        16    827    2.48%        64
      Road   2320    6.97%         -
     Total  33300  100.00%         -

    """
  with_tool(() => {
    expect run_ranch("--split 3:x=178") == CommandResult { stdout }
  })
}

test "a second split goes by the numbers after the first" with scenarios {
  stdout = """
    Parcel   Area    Share  Frontage
         1   1948    5.85%        50
         2   1798    5.40%        53
         3   1392    4.18%        25
         4   4825   14.49%        22
         5   1706    5.12%        62
         6   4538   13.63%        21
         7    555    1.67%        33
         8   2597    7.80%        32
         9   1127    3.38%        67
        10   1444    4.34%        24
        11   2239    6.72%        49
        12   1302    3.91%        47
        13    939    2.82%        24
        14    890    2.67%        23
        15   1528    4.59%        37
        16   1325    3.98%        27
        17    827    2.48%        64
      Road   2320    6.97%         -
     Total  33300  100.00%         -

    """
  with_tool(() => {
    expect run_ranch("--split 3:x=178 --split 9:y=55") == CommandResult { stdout }
  })
}

test "a part of a split can be split again" with scenarios {
  stdout = """
    Parcel  Area    Share
         1    45   41.67%
         2    35   32.41%
         3    28   25.93%
     Total   108  100.00%

    Parcel 1, area 45
    From    To      Bearing  Length  Adjoins
    (5, 0)  (0, 0)  West       5.00        -
    (0, 0)  (0, 9)  North      9.00        -
    (0, 9)  (5, 9)  East       5.00        -
    (5, 9)  (5, 4)  South      5.00        2
    (5, 4)  (5, 0)  South      4.00        3

    Parcel 2, area 35
    From     To       Bearing  Length  Adjoins
    (5, 9)   (12, 9)  East       7.00        -
    (12, 9)  (12, 4)  South      5.00        -
    (12, 4)  (5, 4)   West       7.00        3
    (5, 4)   (5, 9)   North      5.00        1

    Parcel 3, area 28
    From     To       Bearing  Length  Adjoins
    (5, 4)   (12, 4)  East       7.00        2
    (12, 4)  (12, 0)  South      4.00        -
    (12, 0)  (5, 0)   West       7.00        -
    (5, 0)   (5, 4)   North      4.00        1

    """
  with_tool(() => {
    expect run_command("- --min-area 20 --split 1:x=5 --split 2:y=4 --courses", input: yard)
      == CommandResult { stdout }
  })
}

test "a cut may end on the steps between two parcels" with scenarios {
  stdout = """
    Parcel  Area    Share
         1    18   16.67%
         2    37   34.26%
         3    34   31.48%
         4    19   17.59%
     Total   108  100.00%

    Parcel 1, area 18
    From    To      Bearing  Length  Adjoins
    (0, 4)  (0, 9)  North      5.00        -
    (0, 9)  (3, 9)  East       3.00        -
    (3, 9)  (3, 7)  South      2.00        2
    (3, 7)  (4, 7)  East       1.00        2
    (4, 7)  (4, 4)  South      3.00        2
    (4, 4)  (0, 4)  West       4.00        4

    Parcel 2, area 37
    From     To       Bearing  Length  Adjoins
    (3, 9)   (12, 9)  East       9.00        -
    (12, 9)  (12, 7)  South      2.00        -
    (12, 7)  (10, 7)  West       2.00        3
    (10, 7)  (10, 6)  South      1.00        3
    (10, 6)  (9, 6)   West       1.00        3
    (9, 6)   (9, 5)   South      1.00        3
    (9, 5)   (8, 5)   West       1.00        3
    (8, 5)   (8, 4)   South      1.00        3
    (8, 4)   (7, 4)   West       1.00        3
    (7, 4)   (7, 3)   South      1.00        3
    (7, 3)   (6, 3)   West       1.00        3
    (6, 3)   (6, 2)   South      1.00        3
    (6, 2)   (5, 2)   West       1.00        3
    (5, 2)   (5, 3)   North      1.00        4
    (5, 3)   (4, 3)   West       1.00        4
    (4, 3)   (4, 4)   North      1.00        4
    (4, 4)   (4, 7)   North      3.00        1
    (4, 7)   (3, 7)   West       1.00        1
    (3, 7)   (3, 9)   North      2.00        1

    Parcel 3, area 34
    From     To       Bearing  Length  Adjoins
    (5, 2)   (6, 2)   East       1.00        2
    (6, 2)   (6, 3)   North      1.00        2
    (6, 3)   (7, 3)   East       1.00        2
    (7, 3)   (7, 4)   North      1.00        2
    (7, 4)   (8, 4)   East       1.00        2
    (8, 4)   (8, 5)   North      1.00        2
    (8, 5)   (9, 5)   East       1.00        2
    (9, 5)   (9, 6)   North      1.00        2
    (9, 6)   (10, 6)  East       1.00        2
    (10, 6)  (10, 7)  North      1.00        2
    (10, 7)  (12, 7)  East       2.00        2
    (12, 7)  (12, 0)  South      7.00        -
    (12, 0)  (5, 0)   West       7.00        -
    (5, 0)   (5, 2)   North      2.00        4

    Parcel 4, area 19
    From    To      Bearing  Length  Adjoins
    (0, 4)  (4, 4)  East       4.00        1
    (4, 4)  (4, 3)  South      1.00        2
    (4, 3)  (5, 3)  East       1.00        2
    (5, 3)  (5, 2)  South      1.00        2
    (5, 2)  (5, 0)  South      2.00        3
    (5, 0)  (0, 0)  West       5.00        -
    (0, 0)  (0, 4)  North      4.00        -

    """
  with_tool(() => {
    expect run_command(
      "- --density 200 --min-area 12 --split 1:y=4 --stepped --courses",
      input: yard,
    ) == CommandResult { stdout }
  })
}

test "a cut's coordinate is the outline's own, and may be negative" with scenarios {
  stdout = """
    Parcel   Area    Share
         1   2247   15.60%
         2   2935   20.38%
         3    746    5.18%
         4   1351    9.38%
         5   2124   14.75%
         6   1465   10.17%
         7   1418    9.85%
         8   2114   14.68%
     Total  14400  100.00%

    """
  with_tool(() => {
    expect run_command("- --seed 3 --split 6:x=-35", input: common) == CommandResult { stdout }
  })
}

// --- Splits that are refused

test "says why a split can't be made, and saves nothing" with scenarios {
  (options, message) = each(
    (
      "--min-area 20 --split 1:x=5 --split 3:y=4",
      "parcel 3 along y=4: there's no such parcel, as the last is number 2",
    ),
    ("--min-area 20 --split 1:y=9", "parcel 1 along y=9: all of it lies south of the line"),
    (
      "--split 1:x=-99999999999999999999",
      "parcel 1 along x=-99999999999999999999: all of it lies east of the line",
    ),
    (
      "--split 1:x=5",
      "parcel 1 along x=5: its west part would be under the minimum area of 108, with 45",
    ),
  )
  with_tool(() => {
    expect run_command("- {options} --courses -o a.svg", input: yard)
      == refusal("can't split {message}")
    expect read_file("a.svg") is none
  })
}

test "a split may not leave a part in pieces, and the refusal quotes it as typed" with scenarios {
  horseshoe = "0 0\n12 0\n12 3\n4 3\n4 6\n12 6\n12 9\n0 9\n"
  with_tool(() => {
    expect run_command("- --min-area 1 --split 01:x=+6", input: horseshoe)
      == refusal("can't split parcel 01 along x=+6: its east part would be in 2 pieces")
  })
}

test "a split may not leave a part with no frontage" with scenarios {
  why = "its north part would be under the minimum frontage of 1, with 0"
  with_tool(() => {
    expect run_with_roads(yard, "0 -1 12 0", "--min-area 20 --split 1:y=4")
      == refusal("can't split parcel 1 along y=4: {why}")
  })
}

test "a split is never let off the minimum frontage, however large the parcel" with scenarios {
  why = "its south part would be under the minimum frontage of 100, with 69"
  with_tool(() => {
    expect run_forty_acres("--split 4:y=1000")
      == refusal("can't split parcel 4 along y=1000: {why}")
  })
}

test "a malformed split is a bad command line" with scenarios {
  value = each("1:x=5.5", "1:z=5", "x=5", "0:x=5", "-1:x=5")
  with_tool(() => {
    ran = run_command("- --min-area 20 --split {value}", input: yard)
    expect ran.exit_code == 2 and ran.stdout == "" and ran.stderr.contains("--split")
  })
}
