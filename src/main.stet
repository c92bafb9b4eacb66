// The command line. This is the only module that reads or prints anything.
import cli
import io
import system
import ./outcome
import ./plan { InvalidPlan }
import ./report

// Compares server scaling rules by slow minutes, and by the date when real money would be needed.
data Options {
  plan: cli.FileOrDash,  // a JSON file of traffic, appeals, server types, grants and rules
}

Options is cli.Cli { plan as "PLAN" }

// The ways that a run can fail. Each one holds the message for the user.
type Failure = bad_input(Text) | write_failed(Text)

fn run(options: Options) {
  source = io.reader_or_stdin(options.plan.path()).read_all() catch e {
    fail Failure.bad_input("{e}")
  }

  given = plan.parse(source) catch InvalidPlan(e) { fail Failure.bad_input(e.message) }
  io.with_stdout(print => print(report.write(given, outcome.compare(given)))) catch e {
    fail Failure.write_failed("the output is incomplete: {e}")
  }
}

// Prints the message on standard error, with any control characters escaped, and returns the code.
fn report_error(exit_code: u8, message: Str) -> u8 {
  io.report(exit_code, "stretch: {system.unquoted_line(message)}")
}

fn main() -> u8 {
  options = cli.read<Options>("stretch") catch e { return cli.report(e) }
  run(options) catch failure {
    return match failure {
      :bad_input(message) => report_error(2, message)
      :write_failed(message) => report_error(3, message)
    }
  }

  0
}
