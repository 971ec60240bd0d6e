// The command itself. It reads the files and prints the report, and no other module uses a port.
import cli
import io
import system
import ./amount
import ./reader { Source }
import ./report

// Expands banquet recipes into prep sheets and allergen cards.
data Options {
  files: Files,                    // ingredients, recipes and the menu's dishes, in any order
  only: report.Selection?,         // print just the prep sheets, or just the allergen cards
  units: amount.System = :metric,  // the units to print amounts in
}

type Files = List<cli.File> where it.size > 0

Options is cli.Cli { files as "FILE", only as "--only", units as "--units" }

const mistake_in_files: u8 = 1
const unreadable_file: u8 = 2
const lost_output: u8 = 3

fn stop(exit_code: u8, message: Str) -> u8 {
  io.report(exit_code, "banquet: {system.unquoted_line(message)}")
}

fn main() -> u8 {
  options = cli.read<Options>("banquet") catch e { return cli.report(e) }
  sources = options.files.map(file => Source {
    name: file.text(),
    contents: io.read(file.path()),
  }) catch e {
    return stop(unreadable_file, "{e}")
  }

  book = reader.read(sources) catch problem { return stop(mistake_in_files, "{problem}") }
  if book.dishes.is_empty() {
    return stop(mistake_in_files, "these files have no dish, so there's nothing to make")
  }

  for warning in report.warnings(book) {
    Log.line("banquet: warning: {system.unquoted_line("{warning}")}")
  }

  output = report.written(book, options.units, options.only) catch problem {
    return stop(mistake_in_files, "{problem}")
  }

  io.with_stdout(add => add(output)) catch e {
    return stop(lost_output, "the output is incomplete: {e}")
  }

  0
}
