// Collects the rows of a bill, or of one piece of it, by day. A service's charges and its credits
// are separate layers, so every amount is positive and none can cancel another.
import time { DayNumber }
import ./money { Cost }
import ./names { Names }

pub type Amount = Cost where it >= 0
pub type Places = Int where 0 <= it <= money.places

// The last decimal place of a bill's costs. Counted in that, most amounts fit in four bytes.
pub type Unit { pub readonly size: u32, places_below: Places, inverse: u32 }

pub fn Unit.new(places: Places) -> Unit {
  places_below = money.places - places
  var inverse: u32 = 1
  for _ in 0..places_below { inverse = inverse *% 0xcccc_cccd }  // Five times that wraps to 1.
  Unit { size: u32(Int(10).pow(places_below)), places_below, inverse }
}

// Divides without a division. The answer is only right if it's a whole number that fits.
fn Unit.guess_count(self, amount: Amount) -> u32 { u32.wrap(amount >> @places_below) *% @inverse }

pub data Extra { layer: u32, amount: Amount }

// A layer's amount on this day is its cell, in units, plus its extras. A day with few rows has no
// cells, and the cells may stop short of the last layer or go past it.
pub data Day {
  number: DayNumber,
  row_count: Size = 0,
  cells: List<u32> = [],
  extras: List<Extra> = [],
}

spec fn Day.amount(self, layer: Int, unit: Unit) -> Int {
  in_cell = if 0 <= layer < @cells.size { Int(@cells[layer]) * unit.size } else { 0 }
  in_cell + sum_of(@extras, @extras.size, layer)
}

// What the first `count` extras add to a layer.
spec fn sum_of(extras: [Extra], count: Size, layer: Int) -> Int {
  require count <= extras.size
  decreases count

  if count == 0 { return 0 }
  last = extras[count - 1]
  sum_of(extras, count - 1, layer) + if last.layer == layer { last.amount } else { 0 }
}

pub fn Day.add(edit self, layer: u32, amount: Amount, unit: Unit) {
  // An amount is added in full to its own layer, and takes nothing from any other.
  tested claim every other in 0..max(@cells.size, layer + 2) {
    @amount(other, unit) == (old self).amount(other, unit) + if other == layer { amount } else { 0 }
  }

  if not add_to_cell(edit @cells, layer, amount, unit) { @extras.push(Extra { layer, amount }) }
}

// Returns false, and changes nothing, if the layer has no cell or the cell can't hold the amount.
inline fn add_to_cell(edit cells: [u32], layer: u32, amount: Amount, unit: Unit) -> Bool {
  count = unit.guess_count(amount)
  if layer >= cells.size or u64(count) * unit.size != amount { return false }
  cells[layer] = cells[layer].checked_add(count) else return false
  true
}

pub type Ledger {
  pub readonly unit: Unit,
  pub names: Names = Names(),
  days: Map<DayNumber, Day> = Map(),

  // Each row allows a few cells, so a sparse bill takes no more memory than its extras would.
  spare_cells: Int = 0,
}

const cells_per_row = 4

pub fn Ledger.new(unit: Unit) -> Ledger { Ledger { unit } }

pub fn Ledger.add(edit self, name: Str, day: DayNumber, cost: Cost) {
  layer = @names.number(name, if cost < 0 { :credits } else { :charges })
  @add_all(day, [layer], [cost.abs()])
}

// Adds rows that have the same date.
pub fn Ledger.add_all(edit self, number: DayNumber, layers: [u32], amounts: [Amount]) {
  require layers.size == amounts.size

  edit day = @days.get_or_insert_by(number, () => Day { number })
  day.row_count += layers.size
  @spare_cells += cells_per_row * layers.size
  if day.cells.size < @names.size() {
    // This leaves room for the services that start today.
    size = max(@names.size() + @names.size() / 128, day.cells.size + day.cells.size / 4)
    if size - day.cells.size <= @spare_cells {
      @spare_cells -= size - day.cells.size
      day.cells.reserve_exact(size - day.cells.size)
      day.cells.grow_to(size, 0)
    }
  }

  var done = 0
  loop {
    done += add_to_cells(edit day.cells, layers[done..], amounts[done..], @unit)
    if done == layers.size { return }
    day.add(layers[done], amounts[done], @unit)
    done += 1
  }
}

// Stops at the first amount that doesn't fit, and returns how many it added.
fn add_to_cells(edit cells: [u32], layers: [u32], amounts: [Amount], unit: Unit) -> Size {
  require layers.size == amounts.size

  for row, layer in layers {
    if not add_to_cell(edit cells, layer, amounts[row], unit) { return row }
  }

  layers.size
}

// Removes the days, and returns them in no order.
pub fn Ledger.take_days(edit self) -> List<Day> {
  var days = List<Day>()
  for _, day in take replace(edit @days, Map()) { days.push(day) }
  days
}
