// The command line, and all of the program's input and output.
import cli
import io
import unix { Stderr }
import ./blocks { LayoutError }
import ./cells { Density }
import ./cut { RefusedCut }
import ./drawing
import ./report
import ./roads { RoadsFileError }
import ./split { Split }
import ./split_refusal
import ./survey { MinArea, MinFrontage, Plan, RoadPlan, Survey, TractTooSmall }
import ./tract { OutlineError }

// Splits a tract into irregular parcels, saves a plat of them and prints their areas.
data Options {
  outline: cli.FileOrDash,  // the tract's corners in order, with "x y" on each line
  out: cli.File?,  // where to save the SVG plat
  density: Density = 5.0,  // about how many parcels to make in 10,000 square units
  seed: u64 = 1,  // each seed gives a different subdivision
  min_area: MinArea?,  // merge any parcel that's smaller (a third of the average by default)
  roads: cli.File?,  // the roads as rectangles, with "x1 y1 x2 y2" on each line
  min_frontage: MinFrontage?,  // merge any parcel that has less frontage on a road (1 by default)
  splits: List<Split>,  // cut a parcel along a grid line, as in 4:x=1150 or 4:y=900
  stepped: Bool,  // follow the edges of the squares, and don't straighten the lines
  courses: Bool,  // also print each parcel's corners, bearings and lengths
} where min_frontage is none or roads is not none, "--min-frontage needs --roads"

Options is cli.Cli {
  outline as "OUTLINE", out as "-o --out", splits as "--split CUT"
}

type Overwrites = outline | roads

data BadRoadsFile { name: Text, problem: RoadsFileError }

// A pipe doesn't say which file it comes from, so an input's file is known by what's in it.
fn would_overwrite(options: Options, input: [u8]) -> Bool {
  out = options.out else return false
  stat = io.stat(out.path()) else return false
  stat.kind == :file and stat.size == input.size and io.read(out.path()) == input
}

// `io.save_or_print` knows two names for it, even on a system that has no such files. Under any
// other name a device doesn't count, so that `-o /dev/null > /dev/null` stays quiet.
fn is_standard_output(out: cli.File) -> Bool {
  if out.text() is "/dev/stdout" | "/dev/fd/1" { return true }
  io.is_same_file(out.path(), "/dev/stdout") and io.stat(out.path())?.kind != :char_device
}

type Stream = output | error

fn Stream.write(self, text: Str) {
  match self {
    :output => io.write_stdout(text)
    :error => if Stderr.write(text) is :failed(reason) {
      fail io.Error { path: "standard error", reason }
    }
  }
}

fn read_roads(options: Options) -> RoadPlan? {
  file = try options.roads
  text = io.reader(file.path()).read_all()
  if would_overwrite(options, text) { fail Overwrites.roads }
  rectangles = roads.parse(text.utf8_lossy()) catch problem {
    fail BadRoadsFile { name: file.text(), problem }
  }

  RoadPlan { rectangles, min_frontage: options.min_frontage else 1 }
}

fn run(options: Options) {
  outline = io.reader_or_stdin(options.outline.path()).read_all()
  land = tract.parse(outline.utf8_lossy())
  if would_overwrite(options, outline) { fail Overwrites.outline }

  min_area = options.min_area else survey.default_min_area(land, options.density)
  plan = Plan {
    density: options.density,
    seed: options.seed,
    min_area,
    is_stepped: options.stepped,
    road_plan: read_roads(options),
    cuts: options.splits.map(split => split.cut),
  }

  plat = Survey.new(land, plan)
  var tables_to = Stream.output
  if options.out is some(out) {
    if is_standard_output(out) { tables_to = :error }
    io.save_or_print(out.path(), add => add(drawing.svg(plat)))
  }

  tables_to.write(report.area_table(plat))
  if options.courses { tables_to.write(report.courses(plat)) }
}

fn main() -> u8 {
  options = cli.read<Options>("plat") catch e { return cli.report(e) }
  run(options) catch e {
    return match e {
      OutlineError(problem) => io.report(1, "plat: {problem}")
      TractTooSmall(problem) => io.report(1, "plat: {problem}")
      LayoutError(problem) => io.report(1, "plat: {problem}")
      RefusedCut { position, reason } =>
        io.report(1, "plat: {split_refusal.message(options.splits[position], reason)}")
      BadRoadsFile(bad) => io.report(1, "plat: the roads file {bad.name}, {bad.problem}")
      Overwrites(:outline) => cli.report(cli.invalid("plat", "--out is the outline"))
      Overwrites(:roads) => cli.report(cli.invalid("plat", "--out is the roads file"))
      io.Error(problem) => io.report(1, "plat: {problem}")
    }
  }

  0
}
