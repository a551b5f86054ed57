// The command line, and all of the program's input and output.
import cli
import io
import ./cells { Density }
import ./drawing
import ./report
import ./survey { MinArea, Plan, Survey, TractTooSmall }
import ./tract { OutlineError }

// Splits a tract into irregular parcels, saves a plat of them and prints their areas.
data Options {
  outline: cli.FileOrDash,  // the tract's corners in order, with "x y" on each line
  out: cli.File?,           // where to save the SVG plat
  density: Density = 5.0,   // about how many parcels to make in 10,000 square units
  seed: u64 = 1,            // each seed gives a different subdivision
  min_area: MinArea?,       // merge any parcel that's smaller (a third of the average by default)
  stepped: Bool,            // follow the edges of the squares, and don't straighten the lines
  courses: Bool,            // also print each parcel's corners, bearings and lengths
}

Options is cli.Cli { outline as "OUTLINE", out as "-o --out" }

type OverwritesOutline {}

fn run(options: Options) {
  if options.out is some(out) and options.outline.path() is some(outline) {
    if io.is_same_file(out.path(), outline) { fail OverwritesOutline {} }
  }

  input = io.reader_or_stdin(options.outline.path())
  land = tract.parse(input.read_all().utf8_lossy())
  min_area = options.min_area else survey.default_min_area(land, options.density)
  plan = Plan {
    density: options.density,
    seed: options.seed,
    min_area,
    is_stepped: options.stepped,
  }

  plat = Survey.new(land, plan)
  if options.out is some(out) { io.save_or_print(out.path(), add => add(drawing.svg(plat))) }
  io.write_stdout(report.area_table(plat))
  if options.courses { io.write_stdout(report.courses(plat)) }
}

fn main() -> u8 {
  options = cli.read<Options>("plat") catch e { return cli.report(e) }
  run(options) catch e {
    return match e {
      OutlineError(problem) => io.report(1, "plat: {problem}")
      TractTooSmall(problem) => io.report(1, "plat: {problem}")
      OverwritesOutline(_) => cli.report(cli.invalid("plat", "--out is the outline"))
      io.Error(problem) => io.report(1, "plat: {problem}")
    }
  }

  0
}
