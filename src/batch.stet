// Reads rows that have been split into cells. It takes a column at a time, so that each step is one
// short loop.
import time { Date, DayNumber }
import cpu/simd512
import ./cells { Column, margin }
import ./digits { Costs, Format, is_cost }
import ./ledger { Amount, Ledger }
import ./money
import ./names { Key, Identity, Names, Side, max_short }
import ./written { Written, day_in, has_gained }

pub data Table {
  dates: Column,
  services: Column,
  costs: Column,
  size: Size,
  has_doubled_quotes: Bool,
}

pub spec fn Table.name(self, row: Int) -> [u8] {
  name = @services.cell(row).trim()
  if @has_doubled_quotes and name.has('"') { name.replace("\"\"", "\"") } else { name }
}

pub spec fn Table.rows(self) -> List<Written> {
  opaque

  claim result.size == @size
  claim every at, row in result {
    row.date == @dates.cell(at).trim()
      and row.name == @name(at)
      and row.cost == @costs.cell(at).trim()
  }

  range_list(0, @size).map(at => Written {
    date: @dates.cell(at).trim(),
    name: @name(at),
    cost: @costs.cell(at).trim(),
  })
}

// The rows before `end`, and after the last run, have this date.
data Run { day: DayNumber, end: Size }

// A name's key, and where it starts in the block.
data Lookup { key: Key, offset: u16 }

// What was found in the last table. Its lists are used again for the next.
pub type Batch {
  runs: List<Run> = [],
  pub readonly costs: Costs = Costs(),
  odd_amounts: List<Amount> = [],  // One for each of the costs' odd rows.
  lookups: List<Lookup> = [],
  pub readonly layers: List<u32> = [],
}

pub fn Batch.new() -> Batch { Batch {} }

// Returns none if there's a bad row.
pub fn Batch.add(edit self, table: Table, format: Format, edit ledger: Ledger) -> ()? {
  proved require ledger.unit.size == format.unit_size()

  // It takes only rows that the careful reader would, and adds what that would add. If it takes
  // none, it adds nothing.
  claim if result is none {
    has_gained(ledger, old ledger, [])
  } else {
    table.rows().all(row => row.is_valid()) and has_gained(ledger, old ledger, table.rows())
  }

  claim result is none or @has_read(table, format, ledger.names.identities)

  try read_dates(table, edit @runs)
  try read_costs(table, format, edit @costs, edit @odd_amounts)
  @lookups.grow_to(table.size, Lookup { key: names.no_key, offset: 0 })
  @layers.grow_to(table.size, 0)
  try read_names(
    table,
    @costs.sides[..table.size],
    edit @lookups[..table.size],
    edit @layers[..table.size],
    edit ledger,
  )
  @enter(table, edit ledger)
  some(())
}

// What the roster needs to know of the rows that have been added.
pub spec fn Batch.has_read(self, table: Table, format: Format, identities: [Identity]) -> Bool {
  @has_dates(table)
    and are_names(table, @costs.sides, @layers, identities, table.size)
    and are_signs(table, @costs, format)
}

pub spec fn Batch.has_dates(self, table: Table) -> Bool { are_dates(table, @runs, table.size) }

pub fn Batch.last_day(self, table: ProofOnly<Table>) -> DayNumber {
  claim if @has_dates(table) { day_in(table.dates.cell(table.size - 1).trim()) == result }

  @runs[@runs.size - 1].day
}

fn Batch.enter(self, table: Table, edit ledger: Ledger) {
  proved require are_dates(table, @runs, table.size)
  proved require are_costs(table, @costs, @odd_amounts, ledger.unit.size)
  proved require are_names(table, @costs.sides, @layers, ledger.names.identities, table.size)
  claim table.rows().all(row => row.is_valid()) and has_gained(ledger, old ledger, table.rows())
  claim ledger.names.identities == (old ledger).names.identities

  spec rows = table.rows()
  var at: Size = 0, run: Size = 0, odd: Size = 0
  while at < table.size {
    invariant at <= table.size and has_gained(ledger, old ledger, rows[..at])
    invariant run <= @runs.size
      and start_of(@runs, run) <= at
      and (run == @runs.size or at < @runs[run].end)
    invariant odd <= @costs.odd_rows.size
      and every index, row in @costs.odd_rows { (row < at) == (index < odd) }

    spec (before, start) = (ledger, at)
    day = @runs[run].day
    end = min(@costs.odd_rows.get(odd) else table.size, @runs[run].end)
    if end > at {
      written.add_counts(
        proof_only(rows[at..end]),
        @layers[at..end],
        day,
        @costs.counts[at..end],
        edit ledger,
      )
      at = end
    } else {
      proof written.row_is_its_amount(rows[at], ledger, @layers[at], day, @odd_amounts[odd])
      ledger.add_amount(@layers[at], day, @odd_amounts[odd])
      (at, odd) = (at + 1, odd + 1)
    }

    proof written.gains_add_up(ledger, before, old ledger, rows[..start], rows[start..at])
    if at == @runs[run].end { run += 1 }
  }
}

spec fn start_of(runs: [Run], at: Int) -> Int {
  if 0 < at <= runs.size { runs[at - 1].end } else { 0 }
}

// Whether the runs have the dates of the first `count` rows.
spec fn are_dates(table: Table, runs: [Run], count: Int) -> Bool {
  start_of(runs, runs.size) == count and every at, run in runs {
    start_of(runs, at) < run.end <= count and every row in start_of(runs, at)..run.end {
      day_in(table.dates.cell(row).trim()) == run.day
    }
  }
}

fn read_dates(table: Table, edit runs: List<Run>) -> ()? {
  claim result is none or are_dates(table, runs, table.size)

  runs.clear()
  var row = 0
  while row < table.size {
    day = (try Date.parse(table.dates.text(row))).day_number()
    row = table.dates.end_of_run(row, table.size)
    runs.push(Run { day, end: row })
  }

  some(())
}

// Whether each row has the side and the amount that its cost says, as a count or as an odd amount.
spec fn are_costs(table: Table, costs: Costs, odd_amounts: [Amount], unit_size: Int) -> Bool {
  costs.has_rows(table.size)
    and table.size <= costs.sides.size
    and odd_amounts.size == costs.odd_rows.size
    and (every index, row in costs.odd_rows {
      is_cost(table.costs.cell(row).trim(), costs.sides[row], odd_amounts[index])
    })
    and every row in 0..table.size {
      costs.odd_rows.has(row)
        or is_cost(table.costs.cell(row).trim(), costs.sides[row], costs.counts[row] * unit_size)
    }
}

// Whether each cost that's in the format is a credit just when it starts with a minus.
spec fn are_signs(table: Table, costs: Costs, format: Format) -> Bool {
  costs.has_rows(table.size) and table.size <= costs.sides.size and every row in 0..table.size {
    costs.odd_rows.has(row)
      or ((costs.sides[row] is :credits) == table.costs.cell(row).starts_with("-")
        and format.allows(money.unsigned(table.costs.cell(row)).size))
  }
}

fn read_costs(
  table: Table,
  format: Format,
  edit costs: Costs,
  edit odd_amounts: List<Amount>,
) -> ()? {
  claim result is none or are_costs(table, costs, odd_amounts, format.unit_size())
  claim result is none or are_signs(table, costs, format)

  costs.read(table.costs, table.size, format)
  spec plain_sides = costs.sides
  odd_amounts.clear()
  for index in 0..costs.odd_rows.size {
    invariant costs.sides.size == plain_sides.size and odd_amounts.size == index

    invariant every done in 0..index {
      is_cost(
        table.costs.cell(costs.odd_rows[done]).trim(),
        costs.sides[costs.odd_rows[done]],
        odd_amounts[done],
      )
    }

    row = costs.odd_rows[index]
    cost = try money.parse(table.costs.text(row))
    costs.sides[row] = if cost < 0 { :credits } else { :charges }
    odd_amounts.push(cost.abs())
  }

  some(())
}

spec fn is_layer(identities: [Identity], layer: Int, name: [u8], side: Side) -> Bool {
  name.size > 0
    and 0 <= layer < identities.size
    and identities[layer].0 == name
    and identities[layer].1 == side
}

// Whether each of the first `count` rows has the layer for its name and its side.
spec fn are_names(
  table: Table,
  sides: [Side],
  layers: [u32],
  identities: [Identity],
  count: Int,
) -> Bool {
  count <= sides.size and count <= layers.size and every row in 0..count {
    is_layer(identities, layers[row], table.name(row), sides[row])
  }
}

fn read_names(
  table: Table,
  sides: [Side],
  edit lookups: [Lookup],
  edit layers: [u32],
  edit ledger: Ledger,
) -> ()? {
  require sides.size == table.size, lookups.size == table.size, layers.size == table.size
  claim result is none or are_names(table, sides, layers, ledger.names.identities, table.size)
  claim has_gained(ledger, old ledger, [])

  make_lookups(table.services, sides, ledger.names, edit lookups)
  var row: Size = 0
  loop {
    invariant row <= table.size and are_names(table, sides, layers, ledger.names.identities, row)

    // With its quotes doubled, one name may be spelled like another.
    if not table.has_doubled_quotes {
      row = look_up(table.services, proof_only(sides), lookups, ledger.names, row, edit layers)
    }

    if row == table.size { return some(()) }
    name = table.services.text(row)
    if name.is_empty() { return none }
    layers[row] = if table.has_doubled_quotes and name.has('"') {
      unquoted = name.replace("\"\"", "\"")
      if unquoted.is_empty() { panic("a quote is left") }
      ledger.number(unquoted, sides[row])
    } else {
      ledger.number(name, sides[row])
    }

    row += 1
  }
}

// Whether a lookup is for a row's name, if it can find anything.
spec fn is_lookup(lookup: Lookup, services: Column, row: Int, side: Side) -> Bool {
  name = services.cell(row)
  lookup.key == names.no_key
    or (lookup.key.is_for(name.size, side)
      and margin + lookup.offset == services.span(row).0
      and name.size > 0
      and name.trim() == name)
}

// This also starts to fetch each name's bucket, which is otherwise the longest wait.
simd fn make_lookups(services: Column, sides: [Side], known: Names, edit lookups: [Lookup]) {
  require lookups.size == sides.size
  claim every row, side in sides { is_lookup(lookups[row], services, row, side) }

  for row, side in sides {
    (start, end) = services.bounds(row)
    buffer = services.buffer
    key = if 0 < end - start <= max_short and min(buffer[start], buffer[end - 1]) > ' ' {
      Key.of(buffer[start..][..max_short], end - start, side)
    } else {
      names.no_key
    }

    known.prefetch(key)
    lookups[row] = Lookup { key, offset: u16(start - margin) }
  }
}

// Stops at the first name from row `first` that it can't find, and returns that row.
simd fn look_up(
  services: Column,
  sides: ProofOnly<List<Side>>,
  lookups: [Lookup],
  known: Names,
  first: Size,
  edit layers: [u32],
) -> Size {
  require layers.size == lookups.size, first <= lookups.size
  proved require sides.size == lookups.size
    and every row, side in sides { is_lookup(lookups[row], services, row, side) }
  claim first <= result <= lookups.size
    and every row in 0..first { layers[row] == (old layers)[row] }
  claim every row in first..result {
    is_layer(known.identities, layers[row], services.cell(row).trim(), sides[row])
  }

  simd512.enable()
  buffer = services.buffer
  for row in first..lookups.size {
    window = buffer[margin + lookups[row].offset..][..max_short]
    layer = known.find_quickly(window, lookups[row].key) else return row
    layers[row] = layer
  }

  lookups.size
}
