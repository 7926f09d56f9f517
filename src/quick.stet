// Reads a block of a bill's rows a column at a time, so that each step is one short loop.
import time { Date, DayNumber }
import ./cells { BlockSize, Cells, Column }
import ./digits { Costs, Format }
import ./ledger { Amount, Ledger, Unit }
import ./money
import ./names { Key, Names, Side, max_short }

// Where each of the three cells is in a row, and how many cells a row has. The format is that of
// the first costs, and only affects speed and memory.
pub data Columns { date: Size, service: Size, cost: Size, count: Size, format: Format }

// Returns an empty ledger, whose unit is the one that the format's costs are counted in.
pub fn Columns.ledger(self) -> Ledger { Ledger(Unit(min(@format.places, money.places))) }

// The rows before `end`, and after the last run, have this date.
data Run { day: DayNumber, end: Size }

// Its lists are only kept so that they needn't be made again for each block.
pub type QuickReader {
  cells: Cells = Cells(),
  runs: List<Run> = [],
  costs: Costs = Costs(),
  odd_amounts: List<Amount> = [],  // One for each of the costs' odd rows.
  lookups: List<Lookup> = [],
  layers: List<u32> = [],
}

pub fn QuickReader.new() -> QuickReader { QuickReader {} }

// Adds the block's whole rows to the ledger, and returns their size and their number of lines.
// Returns none, and adds no cost, if there's a bad row or an unusual one.
pub fn QuickReader.read(
  edit self,
  buffer: [u8],
  size: BlockSize,
  columns: Columns,
  edit ledger: Ledger,
) -> (Size, Size)? {
  require buffer.size == cells.buffer_size

  if not @cells.split(buffer, size, columns.count) { return none }
  try read_dates(@cells.column(buffer, columns.date), @cells.row_count, edit @runs)
  try @read_costs(buffer, columns)
  try @read_names(buffer, columns.service, edit ledger.names)

  unit = ledger.unit
  var start = 0, odd = 0
  for run in @runs {
    edit day = ledger.open_day(run.day, run.end - start)
    day.add_counts(@layers[start..run.end], @costs.counts[start..run.end], unit)
    while @costs.odd_rows.get(odd) is some(row) and row < run.end {
      day.add(@layers[row], @odd_amounts[odd], unit)
      odd += 1
    }

    start = run.end
  }

  (@cells.size(), @cells.line_count)
}

fn read_dates(dates: Column, count: Size, edit runs: List<Run>) -> ()? {
  runs.clear()
  var row = 0
  while row < count {
    day = (try Date.parse(dates.text(row))).day_number()
    row = dates.end_of_run(row, count)
    runs.push(Run { day, end: row })
  }

  some(())
}

fn QuickReader.read_costs(edit self, buffer: [u8], columns: Columns) -> ()? {
  column = @cells.column(buffer, columns.cost)
  @costs.read(column, @cells.row_count, columns.format)
  @odd_amounts.clear()
  for index in 0..@costs.odd_rows.size {
    row = @costs.odd_rows[index]
    cost = try money.parse(column.text(row))
    @costs.sides[row] = if cost < 0 { :credits } else { :charges }
    @odd_amounts.push(cost.abs())
  }

  some(())
}

// A name's key, and where it starts in the block.
data Lookup { key: Key, offset: u16 }

fn QuickReader.read_names(edit self, buffer: [u8], column: Size, edit known: Names) -> ()? {
  (services, count) = (@cells.column(buffer, column), @cells.row_count)
  @lookups.grow_to(count, Lookup { key: names.no_key, offset: 0 })
  @layers.grow_to(count, 0)
  make_lookups(services, @costs.sides[..count], known, edit @lookups[..count])
  var row = 0
  loop {
    // With its quotes doubled, one name may be spelled like another.
    if not @cells.has_doubled_quotes {
      row += look_up(buffer, @lookups[row..count], known, edit @layers[row..count])
    }

    if row == count { return some(()) }
    name = services.text(row)
    if name.is_empty() { return none }
    @layers[row] = if name.has('"') {
      known.number(name.replace("\"\"", "\""), @costs.sides[row])
    } else {
      known.number(name, @costs.sides[row])
    }

    row += 1
  }
}

// This also starts to fetch each name's bucket, which is otherwise the longest wait.
simd fn make_lookups(services: Column, sides: [Side], known: Names, edit lookups: [Lookup]) {
  require lookups.size == sides.size

  for row, side in sides {
    (start, end) = services.bounds(row)
    key = if 0 <= end - start <= max_short {
      Key.of(services.buffer[start..][..max_short], end - start, side)
    } else {
      names.no_key
    }

    known.prefetch(key)
    lookups[row] = Lookup { key, offset: u16(start - cells.margin) }
  }
}

// Stops at the first name that it can't find, and returns how many it found.
simd fn look_up(buffer: [u8], lookups: [Lookup], known: Names, edit layers: [u32]) -> Size {
  require buffer.size == cells.buffer_size, layers.size == lookups.size

  for row, lookup in lookups {
    window = buffer[cells.margin + lookup.offset..][..max_short]
    layers[row] = known.find_quickly(window, lookup.key) else return row
  }

  lookups.size
}
