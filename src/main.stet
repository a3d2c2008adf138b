// The command: reads a tank's description, saves its pictures, and prints where its marks go.
import cli
import io
import system
import ./description
import ./fields { Mistake }
import ./gauge { Gauge }
import ./marks { Step }
import ./report
import ./section
import ./sheets { Paper }

// Draws the strips for a tank's dipstick, and prints a table of its marks.
data Options {
  tank: cli.File,    // the tank's description
  folder: cli.File,  // where to save the SVG files
  step: Step?,       // liters from one mark to the next (chosen to fit if it's left out)
  paper: Paper = :a4,
}

Options is cli.Cli {
  tank as "TANK", folder as "FOLDER", step as "-s --step LITERS", paper as "-p --paper"
}

// The ways that a run can fail. Each one holds the message for the user.
type Failure = refused(Text) | read_failed(Text) | write_failed(Text)

fn run(options: Options) {
  text = io.read_text(options.tank.path()) catch e { fail Failure.read_failed("{e}") }
  gauge = Gauge.of(description.parse(text), options.step) catch Mistake { message } {
    fail Failure.refused("{options.tank.text()}: {message}")
  }

  save_pictures(options.folder.path(), gauge, options.paper) catch e {
    fail Failure.write_failed("the pictures are incomplete: {e}")
  }

  io.write_stdout(report.table_of(gauge)) catch e {
    fail Failure.write_failed("the table is incomplete: {e}")
  }

  for warning in report.warnings(gauge) { io.print_error("dipstick: warning: {warning}") }
}

fn sheet_name(number: Int) -> Text { "strips-{number}.svg" }

// Whether this is a name that `sheet_name` gives.
fn is_sheet(name: Str) -> Bool {
  digits = name.trim_prefix("strips-").trim_suffix(".svg")
  digits.to_int() is some(number) and number > 0 and name == sheet_name(number)
}

fn save_pictures(folder: Path, gauge: Gauge, paper: Paper) {
  drawn = sheets.draw(gauge, paper)
  io.make_folders(folder)
  _lock = io.lock("{folder}/")  // Runs take turns, so that their pictures aren't mixed.

  // An earlier run's pictures go first. If one were left, it could be taken for one of the new
  // ones.
  for name in io.list_names(folder) {
    if is_sheet(name) or name == "section.svg" { io.remove("{folder}/{name}") }
  }

  for index, sheet in drawn { io.save("{folder}/{sheet_name(index + 1)}", sheet) }
  io.save("{folder}/section.svg", section.draw(gauge))
}

fn report_error(exit_code: u8, message: Str) -> u8 {
  io.report(exit_code, "dipstick: {system.unquoted_line(message)}")
}

fn main() -> u8 {
  options = cli.read<Options>("dipstick") catch e { return cli.report(e) }
  run(options) catch failure {
    return match failure {
      :refused(message) => report_error(1, message)
      :read_failed(message) => report_error(2, message)
      :write_failed(message) => report_error(3, message)
    }
  }

  0
}
