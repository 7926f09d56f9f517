part of layers

proof fn order_is_transitive(a: Layer, b: Layer, c: Layer) {
  require a.total > 0, b.total > 0, c.total > 0
  claim not belongs_before(a, c) or belongs_before(a, b) or belongs_before(b, c)

  // Over a common denominator, the three wobbles are just numbers.
  prove is_steadier(a, b) == (a.movement * b.total * c.total < b.movement * a.total * c.total)
}

pub proof fn numbers_differ(stacked: [Layer], costs: Book, side: Side) {
  require are_stacked(stacked, costs, side)
  claim every i in 0..stacked.size {
    every j in i + 1..stacked.size { stacked[i].number != stacked[j].number }
  }
}

spec fn are_measured(measured: [Layer], costs: Book, first: Int) -> Bool {
  every at, layer in measured { layer.number == first + at and layer.is_measured(costs) }
}

spec fn is_group(group: [Layer], costs: Book, first: Int, size: Int) -> Bool {
  group.size == min(size, costs.totals.size - first) and are_measured(group, costs, first)
}

// The sums that the movement follows from.
type Stat = high_days | high_total | kept

// What one of a cell's sums is multiplied by.
spec fn Stat.worth(self, unit: Unit) -> Int {
  if self is :high_days { 1 } else { unit.size }
}

spec fn Sums.of(self, stat: Stat) -> Int {
  match stat {
    :high_days => @high_days
    :high_total => @high_total
    :kept => @kept
  }
}

spec fn CellSums.of(self, stat: Stat, at: Int) -> Int {
  match stat {
    :high_days => @high_days.get(at) else 0
    :high_total => @high_totals.get(at) else 0
    :kept => @kept.get(at) else 0
  }
}

// Whether the layers from `first` up to `end` have had these days added, and the others haven't.
spec fn CellSums.has_added(
  self,
  earlier: CellSums,
  pairs: [Pair],
  averages: [u32],
  first: Int,
  end: Int,
) -> Bool {
  every at, average in averages {
    every stat: Stat {
      @of(stat, at)
        == earlier.of(stat, at)
          + if first <= at < end { from_pairs(pairs, stat, at, average) } else { 0 }
    }
  }
}

// What one day adds to a sum.
spec fn term(stat: Stat, amount: Int, before: Int, is_high: Bool) -> Int {
  match stat {
    :high_days => Int(is_high)
    :high_total => if is_high { amount } else { 0 }
    :kept => min(amount, before)
  }
}

spec fn from_pairs(pairs: [Pair], stat: Stat, at: Int, average: Int) -> Int {
  pairs.sum(
    pair => term(
      stat,
      cell_of(at, pair.today),
      cell_of(at, pair.before),
      cell_of(at, pair.today) > average,
    )
  )
}

spec fn is_next_day(sheets: [Sheet], index: Int) -> Bool {
  0 < index < sheets.size and sheets[index].day == sheets[index - 1].day + 1
}

spec fn cell_before(sheets: [Sheet], layer: Int, index: Int) -> Int {
  if is_next_day(sheets, index) { cell_of(layer, sheets[index - 1].cells) } else { 0 }
}

spec fn amount_before(costs: Book, layer: Int, index: Int) -> Int {
  if is_next_day(costs.sheets, index) {
    costs.sheets[index - 1].of_layer(layer, costs.unit)
  } else {
    0
  }
}

// What an entry has in common with the next day's cell.
spec fn kept_onward(costs: Book, layer: Int, index: Int, amount: Int) -> Int {
  if is_next_day(costs.sheets, index + 1) {
    min(amount, cell_of(layer, costs.sheets[index + 1].cells) * costs.unit.size)
  } else {
    0
  }
}

spec fn average_of(costs: Book, layer: Int) -> Int {
  min(total_of(costs, layer) / (day_count_of(costs) * costs.unit.size), u32.max_value())
}

spec fn is_high(costs: Book, layer: Int, amount: Int) -> Bool {
  amount * day_count_of(costs) > total_of(costs, layer)
}

// These three are a sum over the first `count` sheets: of the cells, of the entries and of both.
spec fn from_cells(costs: Book, stat: Stat, layer: Int, count: Int) -> Int {
  require count <= costs.sheets.size
  decreases count

  if count <= 0 { return 0 }
  cell = cell_of(layer, costs.sheets[count - 1].cells)
  from_cells(costs, stat, layer, count - 1)
    + term(stat, cell, cell_before(costs.sheets, layer, count - 1), cell > average_of(costs, layer))
}

spec fn from_entries(costs: Book, stat: Stat, layer: Int, count: Int) -> Int {
  require count <= costs.sheets.size
  decreases count

  if count <= 0 { return 0 }
  from_entries(costs, stat, layer, count - 1)
    + entry_term(costs, stat, layer, count - 1, in_entries(costs.sheets[count - 1].entries, layer))
}

spec fn from_sheets(costs: Book, stat: Stat, layer: Int, count: Int) -> Int {
  require count <= costs.sheets.size
  decreases count

  if count <= 0 { return 0 }
  amount = costs.sheets[count - 1].of_layer(layer, costs.unit)
  from_sheets(costs, stat, layer, count - 1)
    + term(stat, amount, amount_before(costs, layer, count - 1), is_high(costs, layer, amount))
}

spec fn entry_term(costs: Book, stat: Stat, layer: Int, index: Int, amount: Int) -> Int {
  if amount == 0 { return 0 }
  term(stat, amount, amount_before(costs, layer, index), is_high(costs, layer, amount))
    + if stat is :kept { kept_onward(costs, layer, index, amount) } else { 0 }
}

proof fn total_is_positive(costs: Book, layer: Int) { claim total_of(costs, layer) >= 0 }

pub proof fn cell_or_entry(sheet: Sheet, layer: Int) {
  claim in_entries(sheet.entries, layer) >= 0
  claim in_entries(sheet.entries, layer) == 0 or cell_of(layer, sheet.cells) == 0
}

proof fn high_cells_are_high(costs: Book, layer: Int, cell: Int) {
  require 0 <= cell <= u32.max_value()
  claim (cell > average_of(costs, layer)) == is_high(costs, layer, cell * costs.unit.size)

  total_is_positive(costs, layer)
}

// Summing the cells and the entries apart comes to the same. The last entry is a day ahead.
proof fn apart_or_together(costs: Book, stat: Stat, layer: Int, count: Int) {
  require 0 <= count <= costs.sheets.size
  claim stat.worth(costs.unit) * from_cells(costs, stat, layer, count)
      + from_entries(costs, stat, layer, count)
    == from_sheets(costs, stat, layer, count)
      + if stat is :kept and count > 0 {
        kept_onward(costs, layer, count - 1, in_entries(costs.sheets[count - 1].entries, layer))
      } else {
        0
      }

  decreases count

  if count > 0 {
    apart_or_together(costs, stat, layer, count - 1)
    (cell, before) =
      (cell_of(layer, costs.sheets[count - 1].cells), cell_before(costs.sheets, layer, count - 1))
    cell_or_entry(costs.sheets[count - 1], layer)
    if count > 1 { cell_or_entry(costs.sheets[count - 2], layer) }
    high_cells_are_high(costs, layer, cell)
    total_is_positive(costs, layer)
    prove costs.unit.size * min(cell, before)
      == min(cell * costs.unit.size, before * costs.unit.size)
  }
}

pub proof fn sheets_are_in_order(costs: Book) {
  claim every i in 0..costs.sheets.size {
    every j in i + 1..costs.sheets.size { costs.sheets[i].day < costs.sheets[j].day }
  }
}

// The first `count` sheets are those before `day`.
spec fn are_before(sheets: [Sheet], count: Int, day: Int) -> Bool {
  0 <= count <= sheets.size
    and (count == 0 or sheets[count - 1].day < day)
    and (count == sheets.size or day <= sheets[count].day)
}

proof fn amount_is_on_its_sheet(costs: Book, layer: Int, count: Int, day: Int) {
  require are_before(costs.sheets, count, day + 1)
  claim amount_at(costs, layer, day)
    == if count > 0 and costs.sheets[count - 1].day == day {
      costs.sheets[count - 1].of_layer(layer, costs.unit)
    } else {
      0
    }

  claim amount_at(costs, layer, day) >= 0

  sheets_are_in_order(costs)
}

// The rearranged formula holds after each day.
proof fn sums_until(costs: Book, layer: Int, count: Int, end: Int) {
  require 0 <= end, are_before(costs.sheets, count, end)

  spec so_far = book.total_in(costs.sheets[..count], layer, costs.unit)
  claim drift_until(costs, layer, end)
    == end * total_of(costs, layer) - day_count_of(costs) * so_far + 2 * (
      from_sheets(costs, :high_total, layer, count) * day_count_of(costs)
        - total_of(costs, layer) * from_sheets(costs, :high_days, layer, count)
    )
  claim if end > 0 {
    change_until(costs, layer, end)
      == 2 * so_far
        - amount_at(costs, layer, 0)
        - amount_at(costs, layer, end - 1)
        - 2 * from_sheets(costs, :kept, layer, count)
  }

  decreases end

  if end > 0 {
    earlier = if count > 0 and costs.sheets[count - 1].day == end - 1 { count - 1 } else { count }
    sums_until(costs, layer, earlier, end - 1)
    amount_is_on_its_sheet(costs, layer, count, end - 1)
    amount_is_on_its_sheet(costs, layer, earlier, end - 2)
    total_is_positive(costs, layer)
    prove so_far
      == book.total_in(costs.sheets[..earlier], layer, costs.unit)
        + amount_at(costs, layer, end - 1)
  }
}

proof fn sums_give_movement(costs: Book, layer: Int, sums: Sums) {
  require every stat: Stat {
    sums.of(stat)
      == stat.worth(costs.unit) * from_cells(costs, stat, layer, costs.sheets.size)
        + from_entries(costs, stat, layer, costs.sheets.size)
  }

  spec days = day_count_of(costs)
  spec whole = total_of(costs, layer)
  claim drift_until(costs, layer, days) == 2 * (sums.high_total * days - whole * sums.high_days)
  claim change_until(costs, layer, days)
    == 2 * whole
      - costs.sheets[0].of_layer(layer, costs.unit)
      - costs.sheets[costs.sheets.size - 1].of_layer(layer, costs.unit)
      - 2 * sums.kept

  count = costs.sheets.size
  prove every stat: Stat { sums.of(stat) == from_sheets(costs, stat, layer, count) } by {
    apart_or_together(costs, stat, layer, count)
  }

  prove sums.of(:high_days) == sums.high_days
    and sums.of(:high_total) == sums.high_total
    and sums.of(:kept) == sums.kept
  sums_until(costs, layer, count, days)
  amount_is_on_its_sheet(costs, layer, count, days - 1)
}
