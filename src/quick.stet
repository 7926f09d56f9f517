// Reads a block of a bill's rows. Those that the roster doesn't recognize are read a column at a
// time, so that each step is one short loop.
import time { Date, DayNumber }
import cpu/simd512
import ./cells { BlockSize, Cells, Column, margin }
import ./digits { Costs, Format, lanes }
import ./ledger { Amount, Ledger, Unit }
import ./money
import ./roster { Roster, Row, date_size }
import ./names { Key, Names, Side, max_short }

// Where each of the three cells is in a row, and how many cells a row has. The format is that of
// the first costs, and only affects speed and memory.
pub data Columns { date: Size, service: Size, cost: Size, count: Size, format: Format }
  where date < count and service < count and cost < count

// Returns an empty ledger, whose unit is the one that the format's costs are counted in.
pub fn Columns.ledger(self) -> Ledger { Ledger(Unit(min(@format.places, money.places))) }

// The rows before `end`, and after the last run, have this date.
data Run { day: DayNumber, end: Size }

// A date, and how it was written.
data Today { day: DayNumber, text: [u8; date_size] }

pub type QuickReader {
  roster: Roster = Roster(),
  today: Today? = none,  // The date of the last row that the roster was told about.

  // How many bytes to read in full, once the roster misses a row. This grows while it keeps
  // missing.
  pause: Size = 0,

  // The rest are only kept so that they needn't be made again each time.
  cells: Cells = Cells(),
  runs: List<Run> = [],
  costs: Costs = Costs(),
  odd_amounts: List<Amount> = [],  // One for each of the costs' odd rows.
  lookups: List<Lookup> = [],
  layers: List<u32> = [],
}

pub fn QuickReader.new() -> QuickReader { QuickReader {} }

// Recognizing fewer rows than this doesn't make up for the miss after them.
const min_streak = 16

// Adds the block's whole rows to the ledger, and returns their size and their number of lines. It
// may stop well before a row that's bad or unusual, and returns none if it has read nothing.
pub fn QuickReader.read(
  edit self,
  buffer: [u8],
  size: BlockSize,
  columns: Columns,
  edit ledger: Ledger,
) -> (Size, Size)? {
  require buffer.size == cells.buffer_size

  block = buffer[margin..margin + size]
  var at: Size = 0, lines: Size = 0
  loop {
    streak = @read_known(buffer, edit at, size, columns.format, edit ledger)
    lines += streak
    if not block[at..].has('\n') { break }
    @pause = if streak >= min_streak { 0 } else { min(2 * @pause + 32, cells.max_block) }
    from = min(at + @pause, size)
    end = min(from + block[from..].find_or_end('\n') + 1, size)
    if @read_in_full(buffer, at, end, columns, edit ledger) is none { break }
    @teach_roster(buffer, columns)
    (at, lines) = (@cells.offset_of(@cells.row_count), lines + @cells.line_count)
  }

  if at == 0 { none } else { (at, lines) }
}

// Reads the rows that the roster recognizes, and returns how many there were.
fn QuickReader.read_known(
  edit self,
  buffer: [u8],
  edit at: Size,
  size: BlockSize,
  format: Format,
  edit ledger: Ledger,
) -> Size {
  today = @today else return 0
  @layers.grow_to(roster.batch, 0)
  @costs.digits.grow_to(lanes * roster.batch, 0)
  var streak = 0
  loop {
    edit layers = @layers[..roster.batch]
    edit digits = @costs.digits[..lanes * roster.batch]
    (count, end) = @roster.read(buffer, at, size, today.text, format, edit layers, edit digits)
    if count == 0 { return streak }
    @costs.add_up(count, format)
    ledger.add_counts(@layers[..count], today.day, @costs.counts[..count])
    (at, streak) = (end, streak + count)
    if count < roster.batch { return streak }
  }
}

// Tells the roster about the rows that have just been read in full. It missed the first.
fn QuickReader.teach_roster(edit self, buffer: [u8], columns: Columns) {
  if columns.date > columns.cost or @cells.line_count != @cells.row_count { return }
  (dates, amounts) = (@cells.column(buffer, columns.date), @cells.column(buffer, columns.cost))
  for index in 0..@cells.row_count {
    layer = @layers[index]
    if index > 0 and @roster.pass(layer) { continue }
    ((date_start, date_end), (cost_start, cost_end)) = (dates.bounds(index), amounts.bounds(index))
    if date_end - date_start != date_size or @costs.is_odd(index) { continue }
    digits_start = cost_start + Int(buffer[cost_start] == '-')
    row = Row {
      head: buffer[margin + @cells.offset_of(index)..date_start],
      lead: buffer[date_end..digits_start],
      cost_size: u8(cost_end - digits_start),
      tail: buffer[cost_end..margin + @cells.offset_of(index + 1)],
      layer,
    }

    if @roster.needs(row) { @roster.add(row) } else { _ = @roster.pass(layer) }
  }

  (start, end) = dates.bounds(@cells.row_count - 1)
  if end - start == date_size {
    var text = [u8(0); date_size]
    text.copy_from(buffer[start..end])
    @today = Today { day: @runs[@runs.size - 1].day, text }
  }
}

// Adds the whole rows from offset `from` up to `size`. Returns none, and adds no cost, if there are
// none, or if there's a bad row or an unusual one.
fn QuickReader.read_in_full(
  edit self,
  buffer: [u8],
  from: Size,
  size: BlockSize,
  columns: Columns,
  edit ledger: Ledger,
) -> ()? {
  if not @cells.split(buffer, from, size, columns.count) { return none }
  try read_dates(@cells.column(buffer, columns.date), @cells.row_count, edit @runs)
  try @read_costs(buffer, columns)
  try @read_names(buffer, columns.service, edit ledger)

  var start = 0, odd = 0
  for run in @runs {
    ledger.add_counts(@layers[start..run.end], run.day, @costs.counts[start..run.end])
    while @costs.odd_rows.get(odd) is some(row) and row < run.end {
      ledger.add_amount(@layers[row], run.day, @odd_amounts[odd], row_count: 0)
      odd += 1
    }

    start = run.end
  }

  some(())
}

fn read_dates(dates: Column, count: Size, edit runs: List<Run>) -> ()? {
  runs.clear()
  var row = 0
  while row < count {
    day = (try Date.parse(dates.text(row))).day_number()
    row = dates.end_of_run(row, count)
    runs.push(Run { day, end: row })
  }

  some(())
}

fn QuickReader.read_costs(edit self, buffer: [u8], columns: Columns) -> ()? {
  column = @cells.column(buffer, columns.cost)
  @costs.read(column, @cells.row_count, columns.format)
  @odd_amounts.clear()
  for index in 0..@costs.odd_rows.size {
    row = @costs.odd_rows[index]
    cost = try money.parse(column.text(row))
    @costs.sides[row] = if cost < 0 { :credits } else { :charges }
    @odd_amounts.push(cost.abs())
  }

  some(())
}

// A name's key, and where it starts in the block.
data Lookup { key: Key, offset: u16 }

fn QuickReader.read_names(edit self, buffer: [u8], column: Size, edit ledger: Ledger) -> ()? {
  (services, count) = (@cells.column(buffer, column), @cells.row_count)
  @lookups.grow_to(count, Lookup { key: names.no_key, offset: 0 })
  @layers.grow_to(count, 0)
  make_lookups(services, @costs.sides[..count], ledger.names, edit @lookups[..count])
  var row = 0
  loop {
    // With its quotes doubled, one name may be spelled like another.
    if not @cells.has_doubled_quotes {
      row += look_up(buffer, @lookups[row..count], ledger.names, edit @layers[row..count])
    }

    if row == count { return some(()) }
    name = services.text(row)
    if name.is_empty() { return none }
    @layers[row] = if name.has('"') {
      ledger.number(name.replace("\"\"", "\""), @costs.sides[row])
    } else {
      ledger.number(name, @costs.sides[row])
    }

    row += 1
  }
}

// This also starts to fetch each name's bucket, which is otherwise the longest wait.
simd fn make_lookups(services: Column, sides: [Side], known: Names, edit lookups: [Lookup]) {
  require lookups.size == sides.size

  for row, side in sides {
    (start, end) = services.bounds(row)
    key = if 0 <= end - start <= max_short {
      Key.of(services.buffer[start..][..max_short], end - start, side)
    } else {
      names.no_key
    }

    known.prefetch(key)
    lookups[row] = Lookup { key, offset: u16(start - margin) }
  }
}

// Stops at the first name that it can't find, and returns how many it found.
simd fn look_up(buffer: [u8], lookups: [Lookup], known: Names, edit layers: [u32]) -> Size {
  require buffer.size == cells.buffer_size, layers.size == lookups.size

  simd512.enable()
  for row, lookup in lookups {
    window = buffer[margin + lookup.offset..][..max_short]
    layers[row] = known.find_quickly(window, lookup.key) else return row
  }

  lookups.size
}
