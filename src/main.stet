// The command line, and all of the program's input and output.
import cli
import io
import ./tract { OutlineError }

// Reads the outline of a tract, and prints its area.
data Options {
  outline: cli.FileOrDash,  // the tract's corners in order, with "x y" on each line
}

Options is cli.Cli { outline as "OUTLINE" }

fn run(options: Options) {
  input = io.reader_or_stdin(options.outline.path())
  land = tract.parse(input.read_all().utf8_lossy())
  io.write_stdout("{land.area()}\n")
}

fn main() -> u8 {
  options = cli.read<Options>("plat") catch e { return cli.report(e) }
  run(options) catch e {
    return match e {
      OutlineError(problem) => io.report(1, "plat: {problem}")
      io.Error(problem) => io.report(1, "plat: {problem}")
    }
  }

  0
}
