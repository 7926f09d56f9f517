// Collects the rows of a bill, or of one piece of it, by day. A service's charges and its credits
// are separate layers, so every amount is positive and none can cancel another.
import time { DayNumber }
import ./money { Cost }
import ./names { Identity, Names, Side, layer_of }

pub type Amount = Cost where it >= 0
pub type Places = Int where 0 <= it <= money.places

// The last decimal place of a bill's costs. Counted in that, most amounts fit in four bytes.
pub type Unit { pub readonly size: UnitSize }
type UnitSize = Int where 1 <= it <= money.one

pub fn Unit.new(places: Places) -> Unit {
  claim result.size == pow10(money.places - places)

  Unit { size: Int(10).pow(money.places - places) }
}

pub data Extra { layer: u32, amount: Amount }

// A layer's amount on this day is its cell, in units, plus its extras. A day with few rows has no
// cells, and the cells may stop short of the last layer or go past it.
pub data Day {
  number: DayNumber,
  row_count: Size = 0,
  cells: List<u32> = [],
  extras: List<Extra> = [],
}

pub spec fn Day.amount(self, layer: Int, unit: Unit) -> Int {
  cell_of(layer, @cells) * unit.size + sum_of(@extras, layer)
}

// What these extras add to a layer.
pub spec fn sum_of(extras: [Extra], layer: Int) -> Int {
  claim result >= 0 and (layer >= 0 or result == 0)

  extras.sum(extra => if extra.layer == layer { extra.amount } else { 0 })
}

pub fn Day.add(edit self, layer: u32, amount: Amount, unit: Unit) {
  // An amount is added in full to its own layer, and takes nothing from any other.
  claim every other: Int {
    @amount(other, unit) == (old self).amount(other, unit) + if other == layer { amount } else { 0 }
  }

  claim @cells.size == old @cells.size and @number == old @number

  if amount % unit.size != 0 or not add_to_cell(edit @cells, layer, u64(amount / unit.size)) {
    @extras.push(Extra { layer, amount })
  }
}

// Adds amounts that are counted in units.
fn Day.add_counts(edit self, layers: [u32], counts: [u64], unit: Unit) {
  require layers.size == counts.size

  // Each is added in full to its own layer, and takes nothing from any other.
  claim every layer: Int {
    @amount(layer, unit)
      == (old self).amount(layer, unit) + count_for(layer, layers, counts, layers.size) * unit.size
  }

  var done: Size = 0
  loop {
    invariant every layer: Int {
      @amount(layer, unit)
        == (old self).amount(layer, unit) + count_for(layer, layers, counts, done) * unit.size
    }

    done = add_to_cells(edit @cells, layers, counts, done)
    if done == layers.size { return }
    @extras.push(Extra { layer: layers[done], amount: Int(counts[done]) * unit.size })
    done += 1
  }
}

// What the rows before `end` count for a layer.
pub spec fn count_for(layer: Int, layers: [u32], counts: [u64], end: Int) -> Int {
  require end <= layers.size, end <= counts.size
  decreases end

  if end <= 0 { return 0 }
  count_for(layer, layers, counts, end - 1)
    + if layers[end - 1] == layer { counts[end - 1] } else { 0 }
}

pub spec fn cell_of(layer: Int, cells: [u32]) -> Int {
  if 0 <= layer < cells.size { cells[layer] } else { 0 }
}

// Adds the rows from `first` until one doesn't fit, and returns where it stopped.
fn add_to_cells(edit cells: [u32], layers: [u32], counts: [u64], first: Size) -> Size {
  require layers.size == counts.size, first <= layers.size
  claim first <= result <= layers.size
  claim every layer: Int {
    cell_of(layer, cells) - cell_of(layer, old cells)
      == count_for(layer, layers, counts, result) - count_for(layer, layers, counts, first)
  }

  for row in first..layers.size {
    if not add_to_cell(edit cells, layers[row], counts[row]) { return row }
  }

  layers.size
}

// Returns false, and changes nothing, if the layer has no cell or the cell would overflow.
inline fn add_to_cell(edit cells: [u32], layer: u32, count: u64) -> Bool {
  if layer >= cells.size or count > u32.max_value() - cells[layer] { return false }
  cells[layer] += u32(count)
  true
}

// Gives the day cells if it should have them, before this many rows are added to it.
fn Day.make_room(edit self, row_count: Size, layer_count: Size, edit spare_cells: Int) {
  claim every layer: Int { cell_of(layer, @cells) == cell_of(layer, old @cells) }

  @row_count += row_count
  spare_cells += cells_per_row * row_count
  if @cells.size < layer_count {
    // This leaves room for the services that start today.
    size = max(layer_count + layer_count / 128, @cells.size + @cells.size / 4)
    if size - @cells.size <= spare_cells {
      spare_cells -= size - @cells.size
      @cells.reserve_exact(size - @cells.size)
      @cells.grow_to(size, 0)
    }
  }
}

pub type Ledger {
  pub readonly unit: Unit,
  pub readonly names: Names = Names(),
  days: Map<DayNumber, Day> = Map(),

  // Each row allows a few cells, so a sparse bill takes no more memory than its extras would.
  spare_cells: Int = 0,
}
  claim every number, day in @days { day.number == number }

  // No amount is without a name.
  claim every _, day in @days {
    every layer: Int {
      layer < @names.identities.size or day.amount(layer, @unit) == 0
    }
  }

const cells_per_row = 4

pub fn Ledger.new(unit: Unit) -> Ledger {
  claim result.unit == unit and result.names.identities.size == 0

  Ledger { unit }
}

pub spec fn Ledger.in_layer(self, layer: Int, day: DayNumber) -> Int {
  amount_in(@days.values(), layer, day, @unit)
}

// What a service's charges or credits come to on a day.
pub spec fn Ledger.amount(self, identity: Identity, day: DayNumber) -> Int {
  @in_layer(layer_of(@names.identities, identity), day)
}

// What a row's cost should add to one side of its service.
pub spec fn part_for(side: Side, cost: Int) -> Int {
  match side {
    :charges => max(cost, 0)
    :credits => max(-cost, 0)
  }
}

pub fn Ledger.add(edit self, name: Str, day: DayNumber, cost: Cost) {
  // A cost goes in full to its service's charges if it's positive, or to its credits if it's
  // negative, on its own day. It changes nothing else.
  claim every identity: Identity, other: DayNumber {
    @amount(identity, other)
      == (old self).amount(identity, other)
        + if identity.0 == name and other == day { part_for(identity.1, cost) } else { 0 }
  }

  // A name is kept even if it costs nothing.
  claim @follows(old self) and any identity in @names.identities { identity.0 == name }

  layer = @number(name, if cost < 0 { :credits } else { :charges })
  @add_amount(layer, day, cost.abs())
}

// Whether this has an earlier ledger's unit, and its layers with the same numbers.
pub spec fn Ledger.follows(self, earlier: Ledger) -> Bool {
  @unit == earlier.unit and earlier.names.identities.is_prefix_of(@names.identities)
}

// Returns a layer's number, and adds the layer if it's new.
pub fn Ledger.number(edit self, name: Str, side: Side) -> u32 {
  claim result < @names.identities.size and @names.identities[result] == (name, side)
  claim @follows(old self)
  claim every identity: Identity, day: DayNumber {
    @amount(identity, day) == (old self).amount(identity, day)
  }

  @names.number(name, side)
}

pub fn Ledger.add_amount(edit self, layer: u32, day: DayNumber, amount: Amount) {
  proved require layer < @names.identities.size
  claim every each: Int, other: DayNumber {
    @in_layer(each, other)
      == (old self).in_layer(each, other) + if each == layer and other == day { amount } else { 0 }
  }

  edit found = @days.get_or_insert_by(day, () => Day { number: day })
  found.make_room(1, @names.size(), edit @spare_cells)
  found.add(layer, amount, @unit)
}

// Adds rows whose amounts are counted in units.
pub fn Ledger.add_counts(edit self, layers: [u32], day: DayNumber, counts: [u64]) {
  require layers.size == counts.size
  proved require every layer in layers { layer < @names.identities.size }
  claim every each: Int, other: DayNumber {
    @in_layer(each, other)
      == (old self).in_layer(each, other)
        + if other == day { count_for(each, layers, counts, layers.size) * @unit.size } else { 0 }
  }

  edit found = @days.get_or_insert_by(day, () => Day { number: day })
  found.make_room(layers.size, @names.size(), edit @spare_cells)
  prove every each: Int {
    each < @names.identities.size or count_for(each, layers, counts, layers.size) == 0
  }

  found.add_counts(layers, counts, @unit)
}

// A ledger that's been taken apart. Its days are in no order.
pub data Piece { names: Names, days: List<Day> }

// What these days have for a layer on one date.
pub spec fn amount_in(days: [Day], layer: Int, number: Int, unit: Unit) -> Int {
  days.sum(day => if day.number == number { day.amount(layer, unit) } else { 0 })
}

pub fn Ledger.into_piece(take self) -> Piece {
  claim result.names.identities == (old self).names.identities
  claim every layer: Int, day: DayNumber {
    amount_in(result.days, layer, day, (old self).unit) == (old self).in_layer(layer, day)
  }

  spec whole = self
  Ledger { names, days, .. } = take self
  var found = List<Day>()
  for _, day in take days { found.push(day) }
  prove found == whole.days.values()
  Piece { names, days: found }
}
