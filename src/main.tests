// These tests run the real main on a simulated machine.
import server/scenarios { CommandResult, check_all_or_nothing, read_file, run_command }

const field = "0 0\n40 0\n40 30\n0 30\n"

fn with_tool(scene: fn()) {
  scenarios.run(main, autostart: false, files: [("field", field)], scene)
}

fn refusal(message: Str) -> CommandResult {
  CommandResult { exit_code: 1, stderr: "plat: {message}\n" }
}

test "prints the same area table on every run" with scenarios {
  areas = """
    Parcel  Area    Share
         1     4    0.33%
         2   186   15.50%
         3   265   22.08%
         4   184   15.33%
         5    28    2.33%
         6   177   14.75%
         7   247   20.58%
         8    33    2.75%
         9    76    6.33%
     Total  1200  100.00%

    """
  with_tool(() => {
    expect run_command("field --density 30 --min-area 1") == CommandResult { stdout: areas }
    expect run_command("field --density 30 --min-area 1 --seed 2").stdout != areas
  })
}

test "reads the outline from a file or from standard input" with scenarios {
  with_tool(() => {
    expect run_command("-", input: field) == run_command("field")
  })
}

test "a density that's out of range is refused" with scenarios {
  density = each("0", "-1", "10001", "nan", "inf")
  with_tool(() => {
    expect run_command("field --density {density}").exit_code == 2
  })
}

test "says what's wrong with an outline" with scenarios {
  with_tool(() => {
    expect run_command("lost") == refusal("\"lost\": no such file or folder")
    expect run_command("-", input: "0 0\n4 0\n4 3\n1 3")
      == refusal("the side from (1, 3) to (0, 0) slants, but each side has to follow a grid line")
    expect run_command("-", input: "0 0\n4 x")
      == refusal("line 2: expected x and y, as whole numbers from -1,000,000,000 to 1,000,000,000")
    expect run_command("-", input: "0 0\n4 0") == refusal("an outline needs at least four corners")
    expect run_command("-", input: "0 1\n2 1\n2 0\n1 0\n1 2\n0 2")
      == refusal("the outline touches itself at (1, 1)")
    expect run_command("-", input: "0 0\n40000 0\n40000 40000\n0 40000")
      == refusal("the outline's width times its height is more than 1,000,000,000")
  })
}

test "by default, a sliver is anything under a third of an average cell" with scenarios {
  with_tool(() => {
    expect run_command("field --density 30") == run_command("field --density 30 --min-area 112")
    expect run_command("field --density 30").stdout.lines().size == 7
    expect run_command("field --density 0.001").stdout.contains(" 1  1200  100.00%")
  })
}

test "the minimum area may be the whole tract, but no more" with scenarios {
  with_tool(() => {
    expect run_command("field --min-area 1200").stdout.contains(" 1  1200  100.00%")
    expect run_command("field --min-area 1201")
      == refusal("the minimum area is 1201, but the whole tract is only 1200")
    expect run_command("field --min-area 0").exit_code == 2
  })
}

test "--courses describes each parcel after the area table" with scenarios {
  described = """
    Parcel  Area    Share
         1  1200  100.00%
     Total  1200  100.00%

    Parcel 1, area 1200
    From      To        Bearing  Length  Adjoins
    (0, 30)   (40, 30)  East      40.00        -
    (40, 30)  (40, 0)   South     30.00        -
    (40, 0)   (0, 0)    West      40.00        -
    (0, 0)    (0, 30)   North     30.00        -

    """
  with_tool(() => {
    expect run_command("field --min-area 1200 --courses") == CommandResult { stdout: described }
  })
}

// With these options, a yard of 8 by 6 is divided like this:
//
//     11222223
//     11122223
//     11122233
//     11122333
//     11123333
//     11113333
fn first_parcel_of_yard(options: Str) -> Text {
  printed = run_command("- --density 400 --courses{options}", input: "0 0\n8 0\n8 6\n0 6").stdout
  printed.split_text("\n\n").get(1) else panic("the first parcel follows the area table")
}

test "--stepped follows the squares' edges, and without it the steps are straightened"
    with scenarios {
  stepped = """
    Parcel 1, area 18
    From    To      Bearing  Length  Adjoins
    (4, 0)  (0, 0)  West       4.00        -
    (0, 0)  (0, 6)  North      6.00        -
    (0, 6)  (2, 6)  East       2.00        -
    (2, 6)  (2, 5)  South      1.00        2
    (2, 5)  (3, 5)  East       1.00        2
    (3, 5)  (3, 1)  South      4.00        2
    (3, 1)  (4, 1)  East       1.00        2
    (4, 1)  (4, 0)  South      1.00        3
    """
  straight = """
    Parcel 1, area 18
    From    To      Bearing        Length  Adjoins
    (4, 0)  (0, 0)  West             4.00        -
    (0, 0)  (0, 6)  North            6.00        -
    (0, 6)  (2, 6)  East             2.00        -
    (2, 6)  (2, 5)  South            1.00        2
    (2, 5)  (4, 1)  S 26°33'54" E    4.47        2
    (4, 1)  (4, 0)  South            1.00        3
    """
  with_tool(() => {
    expect first_parcel_of_yard(" --stepped") == stepped
    expect first_parcel_of_yard("") == straight
  })
}

test "a rerun saves the same plat" with scenarios {
  with_tool(() => {
    expect run_command("field --density 30 -o a.svg") == run_command("field --density 30")
    expect run_command("field --density 30 -o b.svg").exit_code == 0
    expect read_file("a.svg") is some(plat) and plat.starts_with("<svg ")
    expect read_file("a.svg") == read_file("b.svg")
  })
}

test "a plat that's sent to standard output has nothing after it" with scenarios {
  with_tool(() => {
    tables = run_command("field --courses -o a.svg").stdout
    plat = read_file("a.svg") else panic("the plat was saved")
    expect run_command("field --courses -o /dev/stdout")
      == CommandResult { stdout: plat, stderr: tables }
  })
}

test "the plat never replaces the outline" with scenarios {
  with_tool(() => {
    expect run_command("field -o ./field")
      == CommandResult { exit_code: 2, stderr: "plat: --out is the outline (see --help)\n" }
    expect read_file("field") == field
  })
}

test "nor does it when the outline comes from standard input" with scenarios {
  with_tool(() => {
    expect run_command("- -o field", input: field)
      == CommandResult { exit_code: 2, stderr: "plat: --out is the outline (see --help)\n" }
    expect read_file("field") == field
  })
}

test "whatever fails, the plat is saved whole or not at all" with scenarios {
  with_tool(() => check_all_or_nothing("field -o a.svg"))
}
