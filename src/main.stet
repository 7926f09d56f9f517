// The command, which is the only module that reads or writes anything.
import cli
import io
import system
import ./bill
import ./chart { Chart }
import ./lettering { FontSize }

// Draws daily costs as a stacked chart, with charges above the axis and credits below.
data Options {
  // a CSV file with the columns date, service and cost, or - for standard input
  bill: cli.FileOrDash,
  chart: cli.File,             // where to write the chart, as a PNG file
  width: chart.Width = 1600,   // the chart's width in pixels
  height: chart.Height = 900,  // the chart's height in pixels
  // a size in pixels to offer for names, which can be given more than once
  sizes: List<FontSize> = [28, 22, 17, 13, 11, 9],
}

Options is cli.Cli {
  bill as "BILL",
  chart as "--chart FILE",
  width as "--width PIXELS",
  height as "--height PIXELS",
  sizes as "--size PIXELS"
}

type Refusal = no_rows | overwrites_bill

fn run(options: Options) {
  if options.bill.path() is some(path) and io.is_same_file(path, options.chart.path()) {
    fail Refusal.overwrites_bill
  }

  costs = bill.read(io.reader_or_stdin(options.bill.path()).read_all())
  period = costs.period else fail Refusal.no_rows
  png = Chart(costs, period, options.width, options.height, options.sizes).draw().png()
  io.save_or_print(options.chart.path(), add => add(png))
}

fn report_error(exit_code: u8, message: Str) -> u8 {
  io.report(exit_code, "strata: {system.unquoted_line(message)}")
}

fn main() -> u8 {
  options = cli.read<Options>("strata") catch e { return cli.report(e) }
  run(options) catch failure {
    return match failure {
      bill.BadBill(e) => report_error(1, "{e}")
      Refusal(:no_rows) => report_error(1, "the bill has no rows")
      Refusal(:overwrites_bill) => report_error(2, "an output would overwrite the bill")
      io.Error(e) => report_error(2, "{e}")
    }
  }

  0
}
