// The command, which is the only module that reads or writes anything.
import backoff { Backoff }
import cli
import cores
import file_changes
import file_details
import io
import system
import tasks
import time { Date, DayNumber }
import ./bill
import ./book { Book, Period }
import ./cells { max_block }
import ./chart { Chart }
import ./key
import ./lettering { FontSize }
import ./names { Label }
import ./rules { BadRule, Rules }
import ./spread { Report }

// Draws daily costs as a stacked chart, with charges above the axis and credits below.
data Options {
  // a CSV file with the columns date, service and cost, or - for standard input
  bill: cli.FileOrDash,
  chart: cli.File,             // where to write the chart, as a PNG file
  key: cli.File,               // where to write the color key, as an HTML file
  width: chart.Width = 1600,   // the chart's width in pixels
  height: chart.Height = 900,  // the chart's height in pixels
  // a size to offer for names, in place of 28, 22, 17, 13, 11 and 9
  sizes: List<FontSize> = [28, 22, 17, 13, 11, 9],
  // a CSV file with the columns service and over, which says what lump sums to spread
  spread: cli.File?,
  from: Date?,  // the first day to show, written as 2026-01-31
  to: Date?,    // the last day to show
} where is_in_order(from, to), "--from is later than --to"

fn is_in_order(from: Date?, to: Date?) -> Bool {
  not (from is some(first) and to is some(last) and first > last)
}

Options is cli.Cli {
  bill as "BILL",
  chart as "--chart FILE",
  key as "--key FILE",
  width as "--width PIXELS",
  height as "--height PIXELS",
  sizes as "--size PIXELS",
  spread as "--spread FILE",
  from as "--from DATE",
  to as "--to DATE"
}

type Refusal = no_rows | bill_changed | overwrites_bill | overwrites_spread_file | overwrites_chart
type BadSpreadFile { name: Text, rule: BadRule }
type RangeMissesBill { period: Period }

fn run(options: Options) {
  // Nothing is written for a bill or a spread file that's refused.
  claim before save_outputs { read_bill returned some(_) }
  claim before save_outputs { options.spread is none or read_rules returned _ }
  claim never uses files except [files.read, save_outputs]

  // Only days in the range are drawn.
  claim before Chart.new(costs: drawn) {
    every day in drawn.period.first..drawn.period.last + 1 {
      book.is_between(day, options.from?.day_number(), options.to?.day_number())
    }
  }

  (chart_path, key_path) = (options.chart.path(), options.key.path())
  if is_bill(chart_path, options.bill) or is_bill(key_path, options.bill) {
    fail Refusal.overwrites_bill
  }

  if options.spread is some(file)
      and (io.is_same_file(file.path(), chart_path) or io.is_same_file(file.path(), key_path)) {
    fail Refusal.overwrites_spread_file
  }

  if is_one_file(chart_path, key_path) { fail Refusal.overwrites_chart }

  given = options.spread.map(file => read_rules(file.path()))
  var costs = read_bill(options.bill.path()) else fail Refusal.no_rows
  shown = costs.period.between(options.from?.day_number(), options.to?.day_number())
    else fail RangeMissesBill { period: costs.period }
  report = prepare(edit costs, given, shown)
  layout = Chart(costs, options.width, options.height, options.sizes, report)
  (png, page) = (layout.png(), key.page(layout))
  save_outputs(chart_path, png.map(part => part[..]), key_path, page.map(part => part.text().bytes))
}

// Leaves the book with the amounts to draw.
fn prepare(edit costs: Book, given: Rules?, shown: Period) -> Report? {
  claim costs.period == shown

  // Without a spread file, each of those days has what it was billed.
  claim every label: Label, day: DayNumber {
    if given is none and shown.first <= day <= shown.last {
      costs.amount(label, day) == (old costs).amount(label, day)
    }
  }

  if given is some(each) { return spread.apply(edit costs, each, shown) }
  costs.narrow(shown)
  none
}

fn is_bill(output: Path, input: cli.FileOrDash) -> Bool {
  if input.path() is some(path) { return io.is_same_file(path, output) }

  // A terminal can be both read and written, with nothing lost.
  io.stat("/dev/stdin")?.kind == :file and io.is_same_file("/dev/stdin", output)
}

// If other runs replace the outputs between two looks, a new key may have an old chart's inode. So
// their sizes and times are compared too.
fn is_one_file(chart_path: Path, key_path: Path) -> Bool {
  io.is_same_file(chart_path, key_path) and io.stat(chart_path) == io.stat(key_path)
}

// Replaces no file until both outputs have been written in full.
//
// Another run may replace the same files meanwhile. Each run looks at them after its own last
// replacement, and starts again if just one is its own. So whichever run replaces a file last has
// both in place. A lock would need a file of its own, or access to the outputs' whole folders.
fn save_outputs(chart_path: Path, png: [[u8]], key_path: Path, page: [[u8]]) {
  (chart_file, key_file) = (file_to_replace(chart_path), file_to_replace(key_path))
  var retries = Backoff(first_delay: 2ms)
  loop {
    replace_after(chart_file, png, () => replace_after(key_file, page, () => {
      // What's sent can't be taken back, so it waits until the files are ready.
      if chart_file is none { send(chart_path, png) }
      if key_file is none { send(key_path, page) }
    }))

    // Two names for a new file can only be compared now that it exists, since a disk may ignore
    // case or be mounted twice. An old file was refused by `run`, so this one is ours to remove.
    if is_one_file(chart_path, key_path) {
      if chart_file is some(file) { io.remove(file) }
      fail Refusal.overwrites_chart
    }

    (some(saved_chart), some(saved_key)) = (chart_file, key_file) else break
    if was_replaced(saved_chart, png) == was_replaced(saved_key, page) { break }
    _ = tasks.sleep(retries.next_delay())  // It's random, or two runs could collide every time.
  }

  // These waits for the disk come last, so that none falls between the two replacements.
  if chart_file is some(file) { io.sync_parent(file) }
  if key_file is some(file) { io.sync_parent(file) }
}

// Whether a file that was saved with `parts` is seen to hold something else.
fn was_replaced(file: Path, parts: [[u8]]) -> Bool {
  // A file that has been moved away, or may only be written, isn't a reason to fail.
  input = io.open(file) catch io.Error { reason: :missing | :denied, .. } { return false }
  found = input.reader().read_all()  // io.read fails if the file keeps being replaced.
  var rest = found[..]
  for part in parts { rest = rest.strip_prefix(part) else return true }
  not rest.is_empty()
}

// Returns where an output's links lead, or none if it's a pipe, a device or a standard stream.
fn file_to_replace(output: Path) -> Path? {
  target = file_details.resolve_link(output) catch e {
    // This is a link to a standard stream, or else a forbidden one, which `send` refuses.
    if e.reason is :denied { return none }
    if e.reason is :not_folder { return output }  // The save fails too, and says where it leads.
    fail e
  }

  // /dev/stdout is still a link here, even if it's redirected to a file.
  stat = io.stat_no_follow(target) else return target
  if stat.kind is :file | :folder { target } else { none }
}

// Writes `parts` to a hidden draft, which replaces `file` if `work` succeeds, and is removed if
// not. With no file, it only does the work.
fn replace_after<E>(file: Path?, parts: [[u8]], work: fn() fails E | io.Error) {
  path = file else return work()
  file_changes.save_by_writer(path, durable: false, draft => {
    for part in parts { draft.add(part) }
    draft.sync()  // A full disk may not show until now.
    work()
  })
}

type ClosedStdout { error: io.Error }

fn send(stream: Path, parts: [[u8]]) {
  if stream.display() is not "/dev/stdout" | "/dev/fd/1" {
    return io.save_or_print(stream, add => for part in parts { add(part) })
  }

  // If the reader had gone, save_or_print would end the program at once, and leave a draft behind.
  for part in parts {
    io.write_stdout(part) catch error {
      if error.reason is :closed { fail ClosedStdout { error } }
      fail error
    }
  }
}

fn read_rules(path: Path) -> Rules {
  var input = io.reader(path)
  rules.read(input.read_all()) catch BadRule(rule) {
    fail BadSpreadFile { name: path.display(), rule }
  }
}

// A smaller piece of a bill isn't worth a core.
const min_piece = 1 << 20

// Reads standard input if there's no path.
fn read_bill(path: Path?) -> Book? {
  file = if path is some(name) { some(io.open(name)) } else { io.open_stdin() }
  before = version_of(file)
  costs = read_costs(file) catch e {
    // A change can make a good bill look bad.
    if version_of(file) != before { fail Refusal.bill_changed }
    fail e
  }

  if version_of(file) != before { fail Refusal.bill_changed }
  costs
}

data Version { size: Int, modified: system.FileTime }

// With no file, this looks at standard input, which may still be one that's been partly read.
// Returns none for a pipe or a terminal, whose times change as it's used.
fn version_of(file: read io.File?) -> Version? {
  stat = if file is some(opened) { opened.stat() } else { try io.stat("/dev/stdin") }
  if stat.kind is :file { Version { size: stat.size, modified: stat.modified } } else { none }
}

fn read_costs(file: read io.File?) -> Book? {
  opened = file else return read_in_order(io.stdin())
  input = opened.reader()
  if input.size() is some(size) and size > min_piece { return read_on_cores(opened, size) }
  read_in_order(input)
}

fn read_in_order(take input: io.Reader) -> Book? {
  var reader = bill.Reader()
  while input.next() is some(bytes) { reader.add(bytes) }
  reader.finish()
}

// Huge pages take about 10 MB, and only save time for a bill of about this size or more.
const huge_bill = 1 << 29

fn read_on_cores(file: io.File, size: Size) -> Book? {
  if size >= huge_bill { cores.use_huge_pages() }
  piece_count = min(cores.count(), size / min_piece)
  bill.read_in_pieces(size, piece_count, max_block, (at, edit buffer) => {
    if file.read_at(at, edit buffer) < buffer.size { fail file.error(:busy) }  // It has shrunk.
  })
}

fn report_error(exit_code: u8, message: Str) -> u8 {
  io.report(exit_code, "strata: {system.unquoted_line(message)}")
}

fn main() -> u8 {
  options = cli.read<Options>("strata", reject_repeats: true) catch e { return cli.report(e) }
  run(options) catch failure {
    return match failure {
      bill.BadBill(e) => report_error(1, "{e}")
      BadSpreadFile(e) => report_error(1, "\"{e.name}\": {e.rule}")
      RangeMissesBill(e) =>
        report_error(1, "the range has no day of the bill, which runs from {e.period}")
      Refusal(:no_rows) => report_error(1, "the bill has no rows")
      Refusal(:bill_changed) => report_error(2, "the bill changed while it was read")
      Refusal(:overwrites_bill) => report_error(2, "an output would overwrite the bill")
      Refusal(:overwrites_spread_file) =>
        report_error(2, "an output would overwrite the spread file")
      Refusal(:overwrites_chart) => report_error(2, "the key would overwrite the chart")
      ClosedStdout(closed) => {
        // No draft is left now, so a print can end the program by SIGPIPE, unless that's ignored.
        io.with_stdout(add => add("\n")) catch _ {}
        report_error(2, "{closed.error}")
      }
      io.Error(e) => report_error(2, "{e}")
    }
  }

  0
}
