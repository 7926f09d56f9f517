// Reads a block of a bill's rows. Those that the roster doesn't recognize are read in full.
import time { DayNumber }
import ./batch { Batch, Table }
import ./cells { BlockSize, Cells, margin }
import ./digits { Costs, Format, lanes }
import ./ledger { Ledger, Unit }
import ./money
import ./roster { Roster, Row, date_size }

// Where each of the three cells is in a row, and how many cells a row has. The format is that of
// the first costs, and only affects speed and memory.
pub data Columns { date: Size, service: Size, cost: Size, count: Size, format: Format }
  where date < count and service < count and cost < count

// A date, and how it was written.
data Today { day: DayNumber, text: [u8; date_size] }

pub type QuickReader {
  pub readonly columns: Columns,
  roster: Roster = Roster(),
  today: Today? = none,  // The date of the last row that the roster was told about.

  // How many bytes to read in full, once the roster misses a row. This grows while it keeps
  // missing.
  pause: Size = 0,

  // The rest are only kept so that they needn't be made again each time.
  cells: Cells = Cells(),
  batch: Batch = Batch(),
  costs: Costs = Costs(),
  layers: List<u32> = [],
}

// Whether it can add rows to this ledger.
pub spec fn QuickReader.suits(self, ledger: Ledger) -> Bool {
  ledger.unit.size == @columns.format.unit_size()
}

// Returns a reader and an empty ledger, whose unit is the one that the format's costs are counted
// in.
pub fn start(columns: Columns) -> (QuickReader, Ledger) {
  claim result.0.suits(result.1)

  (QuickReader { columns }, Ledger(Unit(min(columns.format.places, money.places))))
}

// Recognizing fewer rows than this doesn't make up for the miss after them.
const min_streak = 16

// Adds the block's whole rows to the ledger, and returns their size and their number of lines. It
// may stop well before a row that's bad or unusual, and returns none if it has read nothing.
pub fn QuickReader.read(
  edit self,
  buffer: [u8],
  size: BlockSize,
  edit ledger: Ledger,
) -> (Size, Size)? {
  require buffer.size == cells.buffer_size
  proved require @suits(ledger)
  claim @suits(ledger)

  block = buffer[margin..margin + size]
  var at: Size = 0, lines: Size = 0
  loop {
    invariant @suits(ledger)

    streak = @read_known(buffer, edit at, size, edit ledger)
    lines += streak
    if not block[at..].has('\n') { break }
    @pause = if streak >= min_streak { 0 } else { min(2 * @pause + 32, cells.max_block) }
    from = min(at + @pause, size)
    end = min(from + block[from..].find_or_end('\n') + 1, size)
    if not @cells.split(buffer, at, end, @columns.count) { break }
    table = table_of(@cells, buffer, @columns)
    if @batch.add(table, @columns.format, edit ledger) is none { break }
    @teach_roster(buffer)
    (at, lines) = (@cells.offset_of(@cells.row_count), lines + @cells.line_count)
  }

  if at == 0 { none } else { (at, lines) }
}

// Reads the rows that the roster recognizes, and returns how many there were.
fn QuickReader.read_known(
  edit self,
  buffer: [u8],
  edit at: Size,
  size: BlockSize,
  edit ledger: Ledger,
) -> Size {
  format = @columns.format
  today = @today else return 0
  @layers.grow_to(roster.batch, 0)
  @costs.digits.grow_to(lanes * roster.batch, 0)
  var streak = 0
  loop {
    edit layers = @layers[..roster.batch]
    edit digits = @costs.digits[..lanes * roster.batch]
    (count, end) = @roster.read(buffer, at, size, today.text, format, edit layers, edit digits)
    if count == 0 { return streak }
    @costs.add_up(count, format)
    ledger.add_counts(@layers[..count], today.day, @costs.counts[..count])
    (at, streak) = (end, streak + count)
    if count < roster.batch { return streak }
  }
}

// Tells the roster about the rows that have just been read in full. It missed the first.
fn QuickReader.teach_roster(edit self, buffer: [u8]) {
  columns = @columns
  if columns.date > columns.cost or @cells.line_count != @cells.row_count { return }
  (dates, amounts) = (@cells.column(buffer, columns.date), @cells.column(buffer, columns.cost))
  for index in 0..@cells.row_count {
    layer = @batch.layers[index]
    if index > 0 and @roster.pass(layer) { continue }
    ((date_start, date_end), (cost_start, cost_end)) = (dates.bounds(index), amounts.bounds(index))
    if date_end - date_start != date_size or @batch.costs.is_odd(index) { continue }
    digits_start = cost_start + Int(buffer[cost_start] == '-')
    row = Row {
      head: buffer[margin + @cells.offset_of(index)..date_start],
      lead: buffer[date_end..digits_start],
      cost_size: u8(cost_end - digits_start),
      tail: buffer[cost_end..margin + @cells.offset_of(index + 1)],
      layer,
    }

    if @roster.needs(row) { @roster.add(row) } else { _ = @roster.pass(layer) }
  }

  (start, end) = dates.bounds(@cells.row_count - 1)
  if end - start == date_size {
    var text = [u8(0); date_size]
    text.copy_from(buffer[start..end])
    @today = Today { day: @batch.last_day(), text }
  }
}

fn table_of(found: Cells, buffer: [u8], columns: Columns) -> Table {
  Table {
    dates: found.column(buffer, columns.date),
    services: found.column(buffer, columns.service),
    costs: found.column(buffer, columns.cost),
    size: found.row_count,
    has_doubled_quotes: found.has_doubled_quotes,
  }
}
