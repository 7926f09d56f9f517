// Collects the rows of a bill, or of one piece of it, by day. A service's charges and its credits
// are separate layers, so every amount is positive and none can cancel another.
import time { DayNumber }
import ./money { Cost }
import ./names { Names }

pub type Amount = Cost where it >= 0
pub type Places = Int where 0 <= it <= money.places

// The last decimal place of a bill's costs. Counted in that, most amounts fit in four bytes.
pub type Unit { pub readonly size: UnitSize }
type UnitSize = Int where 1 <= it <= money.one

pub fn Unit.new(places: Places) -> Unit { Unit { size: Int(10).pow(money.places - places) } }

pub data Extra { layer: u32, amount: Amount }

// A layer's amount on this day is its cell, in units, plus its extras. A day with few rows has no
// cells, and the cells may stop short of the last layer or go past it.
pub data Day {
  number: DayNumber,
  row_count: Size = 0,
  cells: List<u32> = [],
  extras: List<Extra> = [],
}

spec fn Day.amount(self, layer: Int, unit: Unit) -> Int {
  cell_of(layer, @cells) * unit.size + sum_of(@extras, @extras.size, layer)
}

// What the first `count` extras add to a layer.
spec fn sum_of(extras: [Extra], count: Size, layer: Int) -> Int {
  require count <= extras.size
  decreases count

  if count == 0 { return 0 }
  last = extras[count - 1]
  sum_of(extras, count - 1, layer) + if last.layer == layer { last.amount } else { 0 }
}

pub fn Day.add(edit self, layer: u32, amount: Amount, unit: Unit) {
  // An amount is added in full to its own layer, and takes nothing from any other.
  claim every other: Int {
    @amount(other, unit) == (old self).amount(other, unit) + if other == layer { amount } else { 0 }
  }

  if amount % unit.size != 0 or not add_to_cell(edit @cells, layer, u64(amount / unit.size)) {
    @extras.push(Extra { layer, amount })
  }
}

// Adds amounts that are counted in units.
pub fn Day.add_counts(edit self, layers: [u32], counts: [u64], unit: Unit) {
  require layers.size == counts.size

  // Each is added in full to its own layer, and takes nothing from any other.
  claim every layer: Int {
    @amount(layer, unit)
      == (old self).amount(layer, unit) + count_for(layer, layers, counts, layers.size) * unit.size
  }

  var done: Size = 0
  loop {
    invariant every layer: Int {
      @amount(layer, unit)
        == (old self).amount(layer, unit) + count_for(layer, layers, counts, done) * unit.size
    }

    done = add_to_cells(edit @cells, layers, counts, done)
    if done == layers.size { return }
    @extras.push(Extra { layer: layers[done], amount: Int(counts[done]) * unit.size })
    done += 1
  }
}

// What the rows before `end` count for a layer.
spec fn count_for(layer: Int, layers: [u32], counts: [u64], end: Int) -> Int {
  require end <= layers.size, end <= counts.size
  decreases end

  if end <= 0 { return 0 }
  count_for(layer, layers, counts, end - 1)
    + if layers[end - 1] == layer { counts[end - 1] } else { 0 }
}

spec fn cell_of(layer: Int, cells: [u32]) -> Int {
  if 0 <= layer < cells.size { cells[layer] } else { 0 }
}

// Adds the rows from `first` until one doesn't fit, and returns where it stopped.
fn add_to_cells(edit cells: [u32], layers: [u32], counts: [u64], first: Size) -> Size {
  require layers.size == counts.size, first <= layers.size
  claim first <= result <= layers.size
  claim every layer: Int {
    cell_of(layer, cells) - cell_of(layer, old cells)
      == count_for(layer, layers, counts, result) - count_for(layer, layers, counts, first)
  }

  for row in first..layers.size {
    if not add_to_cell(edit cells, layers[row], counts[row]) { return row }
  }

  layers.size
}

// Returns false, and changes nothing, if the layer has no cell or the cell would overflow.
inline fn add_to_cell(edit cells: [u32], layer: u32, count: u64) -> Bool {
  if layer >= cells.size or count > u32.max_value() - cells[layer] { return false }
  cells[layer] += u32(count)
  true
}

pub type Ledger {
  pub readonly unit: Unit,
  pub names: Names = Names(),
  days: Map<DayNumber, Day> = Map(),

  // Each row allows a few cells, so a sparse bill takes no more memory than its extras would.
  spare_cells: Int = 0,
}

const cells_per_row = 4

pub fn Ledger.new(unit: Unit) -> Ledger { Ledger { unit } }

pub fn Ledger.add(edit self, name: Str, day: DayNumber, cost: Cost) {
  layer = @names.number(name, if cost < 0 { :credits } else { :charges })
  unit = @unit
  @open_day(day, 1).add(layer, cost.abs(), unit)
}

// Returns a day, with cells if it should have them, to add this many rows to.
pub fn Ledger.open_day(edit self, number: DayNumber, row_count: Size) -> edit Day {
  edit day = @days.get_or_insert_by(number, () => Day { number })
  day.row_count += row_count
  @spare_cells += cells_per_row * row_count
  if day.cells.size < @names.size() {
    // This leaves room for the services that start today.
    size = max(@names.size() + @names.size() / 128, day.cells.size + day.cells.size / 4)
    if size - day.cells.size <= @spare_cells {
      @spare_cells -= size - day.cells.size
      day.cells.reserve_exact(size - day.cells.size)
      day.cells.grow_to(size, 0)
    }
  }

  day
}

// Removes the days, and returns them in no order.
pub fn Ledger.take_days(edit self) -> List<Day> {
  var days = List<Day>()
  for _, day in take replace(edit @days, Map()) { days.push(day) }
  days
}
