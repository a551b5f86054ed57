// Runs the real main with --roads.
import server/scenarios { CommandResult, read_file, run_command }
import ./main { common, misuse, refusal, run_ranch, run_with_roads, with_tool, yard }

// --- Roads that are accepted

test "a ranch with a street, a dead end and a county road outside" with scenarios {
  stdout = """
    Parcel   Area    Share  Frontage
         1   1948    5.85%        50
         2   1798    5.40%        53
         3   6217   18.67%        47
         4   1706    5.12%        62
         5   4538   13.63%        21
         6    555    1.67%        33
         7   2597    7.80%        32
         8   2066    6.20%        91
         9   1444    4.34%        24
        10   2239    6.72%        49
        11   1302    3.91%        47
        12    890    2.67%        23
        13   1528    4.59%        37
        14   1325    3.98%        27
        15    827    2.48%        64
      Road   2320    6.97%         -
     Total  33300  100.00%         -

    """
  with_tool(() => { expect run_ranch("") == CommandResult { stdout } })
}

test "with roads, a line ends wherever frontage begins or ends" with scenarios {
  stdout = """
    Parcel  Area    Share  Frontage
         1    23   21.30%         9
         2    20   18.52%         4
         3    22   20.37%         4
         4    25   23.15%         5
      Road    18   16.67%         -
     Total   108  100.00%         -

    Parcel 1, area 23
    From    To      Bearing  Length  Adjoins
    (0, 8)  (0, 9)  North      1.00        -
    (0, 9)  (5, 9)  East       5.00        -
    (5, 9)  (5, 0)  South      9.00     Road
    (5, 0)  (4, 0)  West       1.00        -
    (4, 0)  (4, 1)  North      1.00        3
    (4, 1)  (3, 1)  West       1.00        3
    (3, 1)  (3, 5)  North      4.00        3
    (3, 5)  (2, 5)  West       1.00        3
    (2, 5)  (2, 8)  North      3.00        3
    (2, 8)  (0, 8)  West       2.00        3

    Parcel 2, area 20
    From     To       Bearing  Length  Adjoins
    (7, 9)   (12, 9)  East       5.00        -
    (12, 9)  (12, 4)  South      5.00        -
    (12, 4)  (11, 4)  West       1.00        4
    (11, 4)  (11, 5)  North      1.00        4
    (11, 5)  (10, 5)  West       1.00        4
    (10, 5)  (10, 6)  North      1.00        4
    (10, 6)  (9, 6)   West       1.00        4
    (9, 6)   (9, 5)   South      1.00        4
    (9, 5)   (7, 5)   West       2.00        4
    (7, 5)   (7, 9)   North      4.00     Road

    Parcel 3, area 22
    From    To      Bearing  Length  Adjoins
    (0, 8)  (2, 8)  East       2.00        1
    (2, 8)  (2, 5)  South      3.00        1
    (2, 5)  (3, 5)  East       1.00        1
    (3, 5)  (3, 1)  South      4.00        1
    (3, 1)  (4, 1)  East       1.00        1
    (4, 1)  (4, 0)  South      1.00        1
    (4, 0)  (0, 0)  West       4.00        -
    (0, 0)  (0, 2)  North      2.00        -
    (0, 2)  (0, 6)  North      4.00     Road
    (0, 6)  (0, 8)  North      2.00        -

    Parcel 4, area 25
    From     To       Bearing  Length  Adjoins
    (7, 5)   (9, 5)   East       2.00        2
    (9, 5)   (9, 6)   North      1.00        2
    (9, 6)   (10, 6)  East       1.00        2
    (10, 6)  (10, 5)  South      1.00        2
    (10, 5)  (11, 5)  East       1.00        2
    (11, 5)  (11, 4)  South      1.00        2
    (11, 4)  (12, 4)  East       1.00        2
    (12, 4)  (12, 0)  South      4.00        -
    (12, 0)  (7, 0)   West       5.00        -
    (7, 0)   (7, 5)   North      5.00     Road

    """
  with_tool(() => {
    expect run_with_roads(
      yard,
      "5 -3 7 20\n-4 2 0 6\n",
      "--density 400 --min-frontage 4 --stepped --courses",
    ) == CommandResult { stdout }
  })
}

test "a road outside may be any size, and takes no land" with scenarios {
  rectangles = """
    -1000000000 60 1000000000 1000000000
    200 0 210 10

    """
  stdout = """
    Parcel   Area    Share  Frontage
         1   3031   21.05%         9
         2    706    4.90%        27
         3    408    2.83%        22
         4    767    5.33%        24
         5   4513   31.34%        24
         6   4975   34.55%        14
      Road      0    0.00%         -
     Total  14400  100.00%         -

    """
  with_tool(() => {
    expect run_with_roads(common, rectangles, "--density 20 --seed 3") == CommandResult { stdout }
  })
}

test "the parcels both inside and outside a loop of road front on it" with scenarios {
  rectangles = """
    # A loop, and its way in
    -33,-33, 33,-27
    33 33 -33 27

    -33 33 -27 -33  # west
    27 -33 33 33
    -3 -60 3 -30

    """
  stdout = """
    Parcel   Area    Share  Frontage
         1    853    5.92%        15
         2    775    5.38%        26
         3    767    5.33%        15
         4   1160    8.06%        30
         5    924    6.42%        28
         6    778    5.40%        51
         7    700    4.86%        63
         8    487    3.38%        31
         9    768    5.33%        13
        10    657    4.56%        46
        11    927    6.44%        54
        12    781    5.42%        56
        13   1046    7.26%        36
        14   1455   10.10%        22
        15    720    5.00%        42
      Road   1602   11.13%         -
     Total  14400  100.00%         -

    """
  with_tool(() => {
    expect run_with_roads(common, rectangles, "--density 15 --seed 2 --min-frontage 12")
      == CommandResult { stdout }
  })
}

test "a block may have exactly the minimum area and frontage" with scenarios {
  stdout = """
    Parcel  Area    Share  Frontage
         1    36   33.33%        12
         2    48   44.44%        12
      Road    24   22.22%         -
     Total   108  100.00%         -

    Parcel 1, area 36
    From     To       Bearing  Length  Adjoins
    (0, 6)   (0, 9)   North      3.00        -
    (0, 9)   (12, 9)  East      12.00        -
    (12, 9)  (12, 6)  South      3.00        -
    (12, 6)  (0, 6)   West      12.00     Road

    Parcel 2, area 48
    From     To       Bearing  Length  Adjoins
    (0, 4)   (12, 4)  East      12.00     Road
    (12, 4)  (12, 0)  South      4.00        -
    (12, 0)  (0, 0)   West      12.00        -
    (0, 0)   (0, 4)   North      4.00        -

    """
  with_tool(() => {
    expect run_with_roads(yard, "0 4 12 6\n", "--min-area 36 --min-frontage 12 --courses")
      == CommandResult { stdout }
  })
}

// --- Roads that are refused

test "says what's wrong with the roads, and saves nothing" with scenarios {
  (rectangles, options, message) = each(
    (
      "# Main Street\n0 4 12 6\n3 0 3 9\n",
      "--density 400",
      "the roads file roads.txt, line 3: the rectangle has no area",
    ),
    (
      "2 2 3 3\n0 4 12",
      "--min-area 999",
      "the roads file roads.txt, line 2: expected x1 y1 x2 y2, as whole numbers from -1,000,000,000 to 1,000,000,000",
    ),
    ("0 4 5 6\n5 6 8 8\n", "--density 400", "the road at (5, 8) doesn't reach the outline"),
    ("2 2 3 3", "--min-area 999", "the road at (2, 3) doesn't reach the outline"),
    ("0 0 12 5\n-9 5 99 9", "--min-area 999", "the roads cover the whole tract"),
    ("0 4 12 6\n", "--min-area 37", "the block at (0, 9) is under the minimum area of 37, with 36"),
    (
      "0 9 12 10",
      "--min-area 999",
      "the block at (0, 9) is under the minimum area of 999, with 108",
    ),
    (
      "0 4 12 6",
      "--min-area 1 --min-frontage 13",
      "the block at (0, 9) is under the minimum frontage of 13, with 12",
    ),
    (
      "0 4 12 6\n",
      "--min-area 37 --min-frontage 13",
      "the block at (0, 9) is under the minimum area of 37, with 36, and the minimum frontage of 13, with 12",
    ),
    ("", "--density 400", "the block at (0, 9) is under the minimum frontage of 1, with 0"),
  )
  with_tool(() => {
    expect run_with_roads(yard, rectangles, "{options} -o a.svg") == refusal(message)
    expect read_file("a.svg") is none
  })
}

test "the roads file has to be there" with scenarios {
  with_tool(() => {
    expect run_command("field --roads lost") == refusal("\"lost\": no such file or folder")
  })
}

test "a minimum frontage is a whole number from 1, and needs roads" with scenarios {
  bad = each("0", "-1", "1.5")
  with_tool(() => {
    expect run_with_roads(yard, "0 4 12 6", "--min-frontage {bad}").exit_code == 2
    expect run_command("field --min-frontage 1") == misuse("--min-frontage needs --roads")
  })
}
