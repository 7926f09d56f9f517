// The ways that a run can fail, with the message and the exit code of each.
part of main

table Refusal            | exit_code: u8 | message: Str {
  no_rows                | 1             | "the bill has no rows"
  bill_changed           | 2             | "the bill changed while it was read"
  overwrites_bill        | 2             | "an output would overwrite the bill"
  overwrites_spread_file | 2             | "an output would overwrite the spread file"
  overwrites_chart       | 2             | "the key would overwrite the chart"
}

// A BadLine is the bill's, unless it's inside one of these.
type BadSpreadFile { name: Text, bad_line: BadLine }

type RangeMissesBill { period: Period }
type ClosedStdout { error: io.Error }

// Returns the exit code.
fn run_and_report(options: Options) -> u8 {
  run(options) catch failure {
    return match failure {
      Refusal(e) => report_error(e.exit_code, e.message)
      BadLine(e) => report_error(1, "{e}")
      BadSpreadFile(e) => report_error(1, "\"{e.name}\": {e.bad_line}")
      RangeMissesBill(e) =>
        report_error(1, "the range has no day of the bill, which runs from {e.period}")
      ClosedStdout(closed) => {
        // No draft is left now, so a print can end the program by SIGPIPE, unless that's ignored.
        io.with_stdout(add => add("\n")) catch _ {}
        report_error(2, "{closed.error}")
      }
      io.Error(e) => report_error(2, "{e}")
    }
  }

  0
}

fn report_error(exit_code: u8, message: Str) -> u8 {
  io.report(exit_code, "strata: {system.unquoted_line(message)}")
}
