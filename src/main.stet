// The command line. This is the only module that reads or prints anything.
import cli
import io
import system
import time
import ./controller { Rule }
import ./minute_log
import ./outcome
import ./plan { InvalidPlan, Plan }
import ./report
import ./simulation { Simulation }

// Whatever the options, no rule is stepped through a plan of more than 7,305 days.
claim before Simulation.new(given, _) {
  given.end_minute() - given.first_minute() <= 7305 * 24 * 60
}

// Compares server scaling rules by slow minutes, and by the date when real money would be needed.
data Options {
  plan: cli.FileOrDash,  // a JSON file of traffic, appeals, server types, grants and rules
  trace: Text?,          // print each minute of this rule as CSV, in place of the comparison
  day: time.Date?,       // trace only this day
} where day is none or trace is not none, "--day needs --trace"

Options is cli.Cli { plan as "PLAN", trace as "--trace RULE", day as "--day DATE" }

// The ways that a run can fail. Each one holds the message for the user.
type Failure = bad_input(Text) | write_failed(Text)

// Returns the rule to trace, if any, and fails if the plan doesn't have that rule or that day.
fn traced_rule(options: Options, given: Plan) -> Rule? {
  name = try options.trace
  if options.day is some(day) and not given.start <= day <= given.last_day() {
    fail Failure.bad_input("--day must be from {given.start} to {given.last_day()}")
  }

  rule = given.rules.first_where(it => it.name == name) else {
    names = given.rules.map(it => it.name).join(", ")
    fail Failure.bad_input("no rule is named \"{name}\". The plan has: {names}")
  }

  rule
}

fn run(options: Options) {
  source = io.reader_or_stdin(options.plan.path()).read_all() catch e {
    fail Failure.bad_input("{e}")
  }

  given = plan.parse(source) catch InvalidPlan(e) { fail Failure.bad_input(e.message) }
  traced = traced_rule(options, given)
  io.with_stdout(print => {
    if traced is some(rule) {
      minute_log.write(given, rule, options.day, print)
    } else {
      print(report.write(given, outcome.compare(given)))
    }
  }) catch e {
    fail Failure.write_failed("the output is incomplete: {e}")
  }
}

// Prints the message on standard error, with any control characters escaped, and returns the code.
fn report_error(exit_code: u8, message: Str) -> u8 {
  io.report(exit_code, "stretch: {system.unquoted_line(message)}")
}

fn main() -> u8 {
  options = cli.read<Options>("stretch") catch e { return cli.report(e) }
  run(options) catch failure {
    return match failure {
      :bad_input(message) => report_error(2, message)
      :write_failed(message) => report_error(3, message)
    }
  }

  0
}
