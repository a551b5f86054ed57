// The command line, and all of the program's input and output.
import cli
import io
import unix { Stderr }
import ./blocks { LayoutError }
import ./cells { Density }
import ./drawing
import ./report
import ./survey { MinArea, Plan, Survey, TractTooSmall }
import ./tract { OutlineError }

// Splits a tract into irregular parcels, saves a plat of them and prints their areas.
data Options {
  outline: cli.FileOrDash,  // the tract's corners in order, with "x y" on each line
  out: cli.File?,           // where to save the SVG plat
  density: Density = 5.0,   // about how many parcels to make in 10,000 square units
  seed: u64 = 1,            // each seed gives a different subdivision
  min_area: MinArea?,       // merge any parcel that's smaller (a third of the average by default)
  stepped: Bool,            // follow the edges of the squares, and don't straighten the lines
  courses: Bool,            // also print each parcel's corners, bearings and lengths
}

Options is cli.Cli { outline as "OUTLINE", out as "-o --out" }

type OverwritesOutline {}

// A pipe doesn't say which file it comes from, so the outline's file is known by what's in it.
fn holds_outline(file: Path, outline: [u8]) -> Bool {
  stat = io.stat(file) else return false
  stat.kind == :file and stat.size == outline.size and io.read(file) == outline
}

// `io.save_or_print` knows two names for it, even on a system that has no such files. Under any
// other name a device doesn't count, so that `-o /dev/null > /dev/null` stays quiet.
fn is_standard_output(out: cli.File) -> Bool {
  if out.text() is "/dev/stdout" | "/dev/fd/1" { return true }
  io.is_same_file(out.path(), "/dev/stdout") and io.stat(out.path())?.kind != :char_device
}

type Stream = output | error

fn Stream.write(self, text: Str) {
  match self {
    :output => io.write_stdout(text)
    :error => if Stderr.write(text) is :failed(reason) {
      fail io.Error { path: "standard error", reason }
    }
  }
}

fn run(options: Options) {
  outline = io.reader_or_stdin(options.outline.path()).read_all()
  land = tract.parse(outline.utf8_lossy())
  if options.out is some(out) and holds_outline(out.path(), outline) { fail OverwritesOutline {} }

  min_area = options.min_area else survey.default_min_area(land, options.density)
  plan = Plan {
    density: options.density,
    seed: options.seed,
    min_area,
    is_stepped: options.stepped,
  }

  plat = Survey.new(land, plan)
  var tables_to = Stream.output
  if options.out is some(out) {
    if is_standard_output(out) { tables_to = :error }
    io.save_or_print(out.path(), add => add(drawing.svg(plat)))
  }

  tables_to.write(report.area_table(plat))
  if options.courses { tables_to.write(report.courses(plat)) }
}

fn main() -> u8 {
  options = cli.read<Options>("plat") catch e { return cli.report(e) }
  run(options) catch e {
    return match e {
      OutlineError(problem) => io.report(1, "plat: {problem}")
      TractTooSmall(problem) => io.report(1, "plat: {problem}")
      LayoutError(problem) => io.report(1, "plat: {problem}")
      OverwritesOutline(_) => cli.report(cli.invalid("plat", "--out is the outline"))
      io.Error(problem) => io.report(1, "plat: {problem}")
    }
  }

  0
}
