// Reads a block of a bill's rows. Those that the roster doesn't recognize are read in full.
import time { DayNumber }
import ./batch { Batch, Table }
import ./cells { BlockSize, Cells, margin }
import ./digits { Costs, Format, lanes }
import ./ledger { Ledger, Unit }
import ./money
import ./names { Identity }
import ./quotes
import ./roster { Pattern, Roster, Row, Sighting, are_in, date_size, end_of }
import ./written { Written, day_in, has_gained }

// Where each of the three cells is in a row, and how many cells a row has. The format is that of
// the first costs, and only affects speed and memory.
pub data Columns { date: Size, service: Size, cost: Size, count: Size, format: Format }
  where date < count and service < count and cost < count

// A date, and how it was written.
type Today { day: DayNumber, text: [u8; date_size] }
  claim day_in(@text.trim()) == @day

pub type QuickReader {
  pub readonly columns: Columns,
  roster: Roster,
  today: Today? = none,  // The date of the last row that the roster was told about.

  // How many bytes to read in full, once the roster misses a row. This grows while it keeps
  // missing.
  pause: Size = 0,

  // The rest are only kept so that they needn't be made again each time.
  cells: Cells = Cells(),
  batch: Batch = Batch(),
  costs: Costs = Costs(),
  layers: List<u32> = [],
}
  claim identical(@roster.format, @columns.format)

// Whether it can add rows to this ledger.
pub spec fn QuickReader.suits(self, ledger: Ledger) -> Bool {
  ledger.unit.size == @columns.format.unit_size() and are_known(@roster, ledger.names.identities)
}

spec fn are_known(known: Roster, identities: [Identity]) -> Bool {
  every _, pattern in known.patterns { is_known(pattern, identities) }
}

// Whether a pattern is for a service's credits if its cost has a minus, or else for its charges.
spec fn is_known(pattern: Pattern, identities: [Identity]) -> Bool {
  pattern.layer < identities.size
    and identities[pattern.layer].0.size > 0
    and (identities[pattern.layer].1 is :credits) == pattern.lead.ends_with("-")
}

// Returns a reader and an empty ledger, whose unit is the one that the format's costs are counted
// in.
pub fn start(columns: Columns) -> (QuickReader, Ledger) {
  claim result.0.suits(result.1)

  (
    QuickReader { columns, roster: Roster(proof_only(columns.format)) },
    Ledger(Unit(min(columns.format.places, money.places))),
  )
}

// Recognizing fewer rows than this doesn't make up for the miss after them.
const min_streak = 16

// Adds the block's whole rows to the ledger, and returns their size and their number of lines. It
// may stop well before a row that's bad or unusual, and returns none if it has read nothing.
pub fn QuickReader.read(
  edit self,
  buffer: [u8],
  size: BlockSize,
  edit ledger: Ledger,
) -> (Size, Size)? {
  require buffer.size == cells.buffer_size
  proved require @suits(ledger)
  claim @suits(ledger)

  block = buffer[margin..margin + size]
  var at: Size = 0, lines: Size = 0
  loop {
    streak = @read_known(buffer, edit at, size, edit ledger)
    lines += streak
    if not block[at..].has('\n') { break }
    @pause = if streak >= min_streak { 0 } else { min(2 * @pause + 32, cells.max_block) }
    from = min(at + @pause, size)
    end = min(from + block[from..].find_or_end('\n') + 1, size)
    if not @cells.split(buffer, at, end, @columns.count) { break }
    if block_hides_rows(@cells, buffer, @columns) { break }
    table = table_of(@cells, buffer, @columns)
    if @batch.add(table, @columns.format, edit ledger) is none { break }
    if @columns.date < @columns.cost and @cells.line_count == table.size {
      teach(edit @roster, @cells, table, @batch, proof_only(ledger.names.identities))
      if last_date(table, @batch) is some(today) { @today = today }
    }

    (at, lines) = (@cells.offset_of(@cells.row_count), lines + @cells.line_count)
  }

  if at == 0 { none } else { (at, lines) }
}

// Reads the rows that the roster recognizes, and returns how many there were.
fn QuickReader.read_known(
  edit self,
  buffer: [u8],
  edit at: Size,
  size: BlockSize,
  edit ledger: Ledger,
) -> Size {
  proved require @suits(ledger)
  claim @suits(ledger)

  var streak = 0
  while @today is some(today) {
    (count, end, _) = @read_batch(buffer, at, size, today, edit ledger)
    (at, streak) = (end, streak + count)
    if count < roster.batch { break }
  }

  streak
}

// What a recognized row says: today's date, the name in the row that the roster was taught, and the
// cost with any minus before it.
spec fn written_in(
  seen: [Sighting],
  buffer: [u8],
  today: Today,
  identities: [Identity],
) -> List<Written> {
  seen.map(row => Written {
    date: today.text.trim(),
    name: if row.pattern.layer < identities.size {
      identities[row.pattern.layer].0.bytes
    } else {
      []
    },
    cost: if row.pattern.lead.ends_with("-") {
      ['-'] + row.digits(buffer)
    } else {
      row.digits(buffer)
    },
  })
}

// Returns how many rows it has recognized, and the offset after them.
fn QuickReader.read_batch(
  edit self,
  buffer: [u8],
  from: Size,
  size: BlockSize,
  today: Today,
  edit ledger: Ledger,
) -> (Size, Size, ProofOnly<List<Sighting>>) {
  proved require @suits(ledger)
  claim @suits(ledger)

  // It passes over no byte that isn't in one of these rows.
  claim result.0 == result.2.size and result.1 == end_of(result.2, result.0, from)
  claim are_in(result.2, buffer, from, today.text)
    and every row in result.2 { (old @roster).has(row.pattern) }

  // Each is valid, and its cost goes in full to the side that its sign says.
  claim written_in(result.2, buffer, today, ledger.names.identities).all(row => row.is_valid())
  claim has_gained(ledger, old ledger, written_in(result.2, buffer, today, ledger.names.identities))

  format = @columns.format
  @layers.grow_to(roster.batch, 0)
  @costs.digits.grow_to(lanes * roster.batch, 0)
  edit layers = @layers[..roster.batch]
  edit lined_up = @costs.digits[..lanes * roster.batch]
  (count, end, seen) =
    @roster.read(buffer, from, size, today.text, format, edit layers, edit lined_up)
  if count == 0 { return (0, end, seen) }

  spec (rows, identities, found) = (
    written_in(seen, buffer, today, ledger.names.identities),
    ledger.names.identities,
    @costs.digits,
  )

  @costs.add_up(count, format)
  prove every at, row in rows {
    row.is_read_as(identities, @layers[at], today.day, @costs.counts[at] * ledger.unit.size)
      and row.is_valid()
  } by {
    digits.lanes_and_sign_are_the_cost(
      format,
      found,
      at,
      seen[at].digits(buffer),
      seen[at].pattern.lead.ends_with("-"),
    )
  }

  written.add_counts(
    proof_only(rows),
    @layers[..count],
    today.day,
    @costs.counts[..count],
    edit ledger,
  )
  (count, end, seen)
}

// Tells the roster about the rows that have just been read in full. It missed the first.
fn teach(
  edit known: Roster,
  found: Cells,
  table: Table,
  added: Batch,
  identities: ProofOnly<List<Identity>>,
) {
  proved require added.has_read(table, known.format, identities) and are_known(known, identities)
  claim are_known(known, identities) and identical(known.format, (old known).format)

  for index in 0..table.size {
    layer = added.layers[index]
    if index > 0 and known.pass(layer) { continue }
    if added.costs.is_odd(index) { continue }
    line = (margin + found.offset_of(index), margin + found.offset_of(index + 1))
    row = row_in(table, index, line, layer) else continue
    if known.needs(row) { known.add(row) } else { _ = known.pass(layer) }
  }
}

// Returns none if the last row's date has spaces around it.
fn last_date(table: Table, added: Batch) -> Today? {
  proved require added.has_dates(table)

  (start, end) = table.dates.bounds(table.size - 1)
  if end - start != date_size { return none }
  var text = [u8(0); date_size]
  text.copy_from(table.dates.buffer[start..end])
  Today { day: added.last_day(proof_only(table)), text }
}

// Cuts a row's line around its date and its cost. Returns none if the date has spaces around it.
fn row_in(table: Table, index: Size, line: (Size, Size), layer: u32) -> Row? {
  claim if result is some(row) and table.costs.cell(index).size > 0 {
    row.layer == layer
      and row.lead.ends_with("-") == table.costs.cell(index).starts_with("-")
      and row.cost_size == money.unsigned(table.costs.cell(index)).size
  }

  buffer = table.costs.buffer
  ((date_start, date_end), (cost_start, cost_end)) =
    (table.dates.bounds(index), table.costs.bounds(index))
  if date_end - date_start != date_size { return none }
  if cost_start <= date_end or buffer[cost_start - 1] == '-' {
    panic("a comma or a quote comes before a cell")
  }

  digits_start = cost_start + Int(buffer[cost_start] == '-')
  Row {
    head: buffer[line.0..date_start],
    lead: buffer[date_end..digits_start],
    cost_size: u8(cost_end - digits_start),
    tail: buffer[cost_end..line.1],
    layer,
  }
}

fn block_hides_rows(found: Cells, buffer: [u8], columns: Columns) -> Bool {
  if found.line_count == found.row_count { return false }
  for index in 0..columns.count {
    column = found.column(buffer, index)
    for row in 0..found.row_count {
      (start, end) = column.bounds(row)
      if quotes.cell_hides_rows(buffer[start..end], columns.date, columns.count) { return true }
    }
  }

  false
}

fn table_of(found: Cells, buffer: [u8], columns: Columns) -> Table {
  Table {
    dates: found.column(buffer, columns.date),
    services: found.column(buffer, columns.service),
    costs: found.column(buffer, columns.cost),
    size: found.row_count,
    has_doubled_quotes: found.has_doubled_quotes,
  }
}
