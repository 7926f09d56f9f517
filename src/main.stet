// The command. With its parts, it's the only module that reads or writes anything.
import backoff { Backoff }
import cli
import cores
import file_changes
import file_details
import io
import system
import tasks
import time { Date, DayNumber }
import ./bill
import ./book { Book, Period }
import ./cells { max_block }
import ./chart { Chart }
import ./key
import ./lettering { FontSize }
import ./names { Identity }
import ./pieces
import ./problems { BadLine }
import ./rules { Rules }
import ./spread { Report }

part failures, options, overwrites, reading, saving

fn run(options: Options) {
  // Nothing is written for a bill or a spread file that's refused.
  claim before save_outputs { read_bill returned some(_) }
  claim before save_outputs { options.spread is none or read_rules returned _ }
  claim never uses files except [files.read, save_outputs]

  // Only days in the range are drawn.
  claim before Chart.new(costs: drawn) {
    every day in drawn.period.first..drawn.period.last + 1 {
      book.is_between(day, options.from?.day_number(), options.to?.day_number())
    }
  }

  refuse_overwrites(options)
  given = options.spread.map(file => read_rules(file.path()))
  var costs = read_bill(options.bill.path()) else fail Refusal.no_rows
  shown = costs.period.between(options.from?.day_number(), options.to?.day_number())
    else fail RangeMissesBill { period: costs.period }
  report = spread_and_narrow(edit costs, given, shown)
  layout = Chart(costs, options.width, options.height, options.sizes, report)
  (png, page) = (layout.png(), key.page(layout))
  save_outputs(
    Output(options.chart.path(), png.map(part => part[..])),
    Output(options.key.path(), page.map(part => part.text().bytes)),
  )
}

// Leaves the book with the amounts to draw on the days shown. Only spreading gives a report.
fn spread_and_narrow(edit costs: Book, given: Rules?, shown: Period) -> Report? {
  claim costs.period == shown

  // Without a spread file, each of those days has what it was billed.
  claim every identity: Identity, day: DayNumber {
    if given is none and shown.first <= day <= shown.last {
      costs.amount(identity, day) == (old costs).amount(identity, day)
    }
  }

  if given is some(each) { return spread.apply(edit costs, each, shown) }
  costs.narrow(shown)
  none
}

fn main() -> u8 {
  options = cli.read<Options>("strata", reject_repeats: true) catch e { return cli.report(e) }
  run_and_report(options)
}
