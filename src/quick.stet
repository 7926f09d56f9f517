// Reads a block of a bill's rows a column at a time, so that each step is one short loop.
import time { Date, DayNumber }
import ./cells { BlockSize, Cells, Column }
import ./ledger { Amount, Ledger }
import ./money
import ./names { Side }

// Where each of the three cells is in a row, and how many cells a row has. `places` is how many
// decimal places the first costs have, which only affects speed and memory.
pub data Columns { date: Size, service: Size, cost: Size, count: Size, places: Size }

// The rows before `end`, and after the last run, have this date.
data Run { day: DayNumber, end: Size }

// Its lists are only kept so that they needn't be made again for each block.
pub type QuickReader {
  cells: Cells = Cells(),
  runs: List<Run> = [],
  amounts: List<Amount> = [],
  sides: List<Side> = [],
  layers: List<u32> = [],
}

pub fn QuickReader.new() -> QuickReader { QuickReader {} }

// Adds the block's whole rows to the ledger, and returns their size and their number of lines.
// Returns none, and adds no cost, if there's a bad row or an unusual one.
pub fn QuickReader.read(
  edit self,
  buffer: [u8],
  size: BlockSize,
  columns: Columns,
  edit costs: Ledger,
) -> (Size, Size)? {
  require buffer.size == cells.buffer_size

  if not @cells.split(buffer, size, columns.count) { return none }
  count = @cells.row_count
  @amounts.grow_to(count, 0)
  @sides.grow_to(count, :charges)
  @layers.grow_to(count, 0)
  try read_dates(@cells.column(buffer, columns.date), count, edit @runs)
  try read_costs(@cells.column(buffer, columns.cost), edit @amounts[..count], edit @sides[..count])
  services = @cells.column(buffer, columns.service)
  for row in 0..count {
    name = services.text(row)
    if name.is_empty() { return none }
    @layers[row] = if @cells.has_doubled_quotes {
      costs.names.number(name.replace("\"\"", "\""), @sides[row])
    } else {
      costs.names.number(name, @sides[row])
    }
  }

  var start = 0
  for run in @runs {
    costs.add_all(run.day, @layers[start..run.end], @amounts[start..run.end])
    start = run.end
  }

  (@cells.size(), @cells.line_count)
}

fn read_dates(dates: Column, count: Size, edit runs: List<Run>) -> ()? {
  runs.clear()
  var row = 0
  while row < count {
    day = (try Date.parse(dates.text(row))).day_number()
    row = dates.end_of_run(row, count)
    runs.push(Run { day, end: row })
  }

  some(())
}

fn read_costs(costs: Column, edit amounts: [Amount], edit sides: [Side]) -> ()? {
  for row, edit amount in amounts {
    cost = try money.parse(costs.text(row))
    (amount, sides[row]) = (cost.abs(), if cost < 0 { :credits } else { :charges })
  }

  some(())
}
