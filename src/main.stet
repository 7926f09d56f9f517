// The command, which is the only module that reads or writes anything.
import cli
import io
import system
import ./bill
import ./money

// Adds up a bill's charges and credits.
data Options {
  // a CSV file with the columns date, service and cost, or - for standard input
  bill: cli.FileOrDash,
}

Options is cli.Cli { bill as "BILL" }

fn run(options: Options) {
  costs = bill.read(io.reader_or_stdin(options.bill.path()).read_all())
  Console.print("charges {money.text(costs.total(:charges))}")
  Console.print("credits {money.text(costs.total(:credits))}")
}

fn report_error(exit_code: u8, message: Str) -> u8 {
  io.report(exit_code, "strata: {system.unquoted_line(message)}")
}

fn main() -> u8 {
  options = cli.read<Options>("strata") catch e { return cli.report(e) }
  run(options) catch failure {
    return match failure {
      bill.BadBill(e) => report_error(1, "{e}")
      io.Error(e) => report_error(2, "{e}")
    }
  }

  0
}
