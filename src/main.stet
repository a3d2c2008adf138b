// The command: reads a tank's description, and prints where its marks go.
import cli
import io
import system
import ./description
import ./fields { Mistake }
import ./gauge { Gauge }
import ./marks { Step }
import ./report

// Works out the marks for a tank's dipstick.
data Options {
  tank: cli.File,  // the tank's description
  step: Step?,     // liters from one mark to the next (chosen to fit if it's left out)
}

Options is cli.Cli { tank as "TANK", step as "-s --step LITERS" }

// The ways that a run can fail. Each one holds the message for the user.
type Failure = refused(Text) | read_failed(Text) | write_failed(Text)

fn run(options: Options) {
  text = io.read_text(options.tank.path()) catch e { fail Failure.read_failed("{e}") }
  gauge = Gauge.of(description.parse(text), options.step) catch Mistake { message } {
    fail Failure.refused("{options.tank.text()}: {message}")
  }

  io.write_stdout(report.table_of(gauge)) catch e {
    fail Failure.write_failed("the table is incomplete: {e}")
  }

  for warning in report.warnings(gauge) { io.print_error("dipstick: warning: {warning}") }
}

fn report_error(exit_code: u8, message: Str) -> u8 {
  io.report(exit_code, "dipstick: {system.unquoted_line(message)}")
}

fn main() -> u8 {
  options = cli.read<Options>("dipstick") catch e { return cli.report(e) }
  run(options) catch failure {
    return match failure {
      :refused(message) => report_error(1, message)
      :read_failed(message) => report_error(2, message)
      :write_failed(message) => report_error(3, message)
    }
  }

  0
}
