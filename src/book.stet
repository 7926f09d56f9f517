// Joins the ledgers of a bill's pieces into one table, with a sheet for each day that has a row.
import parallel
import time { Date, DayNumber }
import cpu/simd
import ./ledger { Day, Ledger, Piece, Unit }
import ./money { Total }
import ./names { Names, Side }

// The days from `first` to `last`, including both.
pub data Period { first: DayNumber, last: DayNumber } where first <= last

pub Period is Shown {
  fn text(self) -> Text {
    "{Date.from_day_number(@first)} to {Date.from_day_number(@last)}"
  }
}

pub fn Period.days(self) -> Size { @last - @first + 1 }

pub data Entry { layer: u32, amount: Total }

// What each layer comes to on one day. That's added up exactly, so the order of the bill's rows
// doesn't matter. A layer's amount is either in its cell or in an entry, and never in both.
pub data Sheet {
  day: Size,             // This counts from the first day of the period.
  cells: List<u32>,      // These are in units. There's one for every layer, or none at all.
  entries: List<Entry>,  // These are in the order of their layers, and none is zero.
  totals: [Total; 2],    // The charges and the credits.
}

// Returns the entries of the layers from `first` up to `end`.
pub fn Sheet.entries_of(self, first: Int, end: Int) -> [Entry] {
  rest = @entries[@entries.partition_point(entry => entry.layer < first)..]
  rest[..rest.partition_point(entry => entry.layer < end)]
}

pub fn Sheet.in_cell(self, layer: Int, unit: Unit) -> Total {
  if @cells.is_empty() { 0 } else { i128(@cells[layer]) * unit.size }
}

pub fn Sheet.amount(self, layer: Int, unit: Unit) -> Total {
  if @entries_of(layer, layer + 1) is [entry] { entry.amount } else { @in_cell(layer, unit) }
}

pub data Book {
  period: Period,
  unit: Unit,
  names: Names,
  totals: List<Total>,  // Each layer's, which is zero if it only has rows that cost nothing.
  sheets: List<Sheet>,  // These are in order.
}

// How a piece's numbers for the layers compare with the book's.
data Numbering { to_book: List<u32>, from_book: List<u32> }

const absent = u32.max_value()

// What the pieces have for one day.
data Parts { number: DayNumber, days: List<(Size, Day)> = [] }

// A day has cells if it has a row for at least one layer in this many.
const max_cells_per_row = 8

// Each batch of days keeps a total for every layer.
const batch_count = 16

// Returns none if there are no rows. The pieces must all have the same unit.
pub fn Book.of(take ledgers: List<Ledger>) -> Book? {
  unit = (try ledgers.first()).unit
  var pieces = List<Piece>()
  for each in take ledgers { pieces.push(each.into_piece()) }
  var parts = parts_by_day(edit pieces)
  period = Period { first: (try parts.first()).number, last: (try parts.last()).number }
  (names, numberings) = joined_names(pieces)
  sides = List.filled_by(names.size(), layer => names.side(layer))
  credit_masks = sides.map(side => if side is :credits { u32.max_value() } else { 0 })

  bounds = List.filled_by(batch_count + 1, batch => parts.size * batch / batch_count)
  batches = parallel.map_parts(edit parts, bounds, (_, edit batch) => {
    var sheets = List<Sheet>(), counts = List<u64>()
    for edit part in batch {
      var sheet = sheet_of(joined_day(edit part, numberings, sides.size, unit), period, unit)
      counts.grow_to(sheet.cells.size, 0)
      sheet.totals = tally(sheet.cells, credit_masks, unit, edit counts)
      for entry in sheet.entries { sheet.totals[Int(sides[entry.layer])] += entry.amount }
      sheets.push(sheet)
    }

    (sheets, counts)
  })

  var totals = List.filled(names.size(), i128(0)), sheets = List<Sheet>()
  for (batch, counts) in take batches {
    for layer, count in counts { totals[layer] += i128(count) * unit.size }
    for sheet in batch {
      for entry in sheet.entries { totals[entry.layer] += entry.amount }
    }

    sheets.append(batch)
  }

  Book { period, unit, names, totals, sheets }
}

fn parts_by_day(edit pieces: [Piece]) -> List<Parts> {
  var days = List<(Size, Day)>(), parts = List<Parts>()
  for index, edit piece in pieces {
    for day in take piece.days.take() { days.push((index, day)) }
  }

  days.sort_by_int(((_, day)) => day.number)
  for (index, day) in take days {
    if parts.last()?.number != day.number { parts.push(Parts { number: day.number }) }
    parts[parts.size - 1].days.push((index, day))
  }

  parts
}

// The piece with the most names usually has nearly all of them, so the others only look them up.
fn joined_names(take pieces: List<Piece>) -> (Names, List<Numbering>) {
  largest = pieces.find_max_by(piece => piece.names.size()) else panic("there's a piece")
  var names = replace(edit pieces[largest].names, Names())
  var numbers = parallel.map(pieces, piece => List.filled_by(piece.names.size(), layer => {
    names.find(piece.names.name(layer), piece.names.side(layer)) else absent
  }))

  numbers[largest] = List.filled_by(names.size(), layer => u32(layer))
  for index, piece in pieces {
    for layer, edit number in numbers[index] {
      if number == absent {
        number = names.number(piece.names.name(layer), piece.names.side(layer))
      }
    }
  }

  numberings = numbers.map(to_book => {
    var from_book = List.filled(names.size(), absent)
    for layer, number in to_book { from_book[number] = u32(layer) }
    Numbering { to_book, from_book }
  })

  (names, numberings)
}

// Empties `parts` as it goes, so that the bill is never in memory twice.
fn joined_day(edit parts: Parts, numberings: [Numbering], layer_count: Size, unit: Unit) -> Day {
  var whole = Day { number: parts.number }
  has_cells = layer_count <= max_cells_per_row * parts.days.sum(((_, day)) => day.row_count)
  for (piece, day) in take parts.days.take() {
    numbering = numberings[piece]
    if has_cells and whole.cells.is_empty() {
      whole.cells = renumbered(day.cells, numbering.from_book)
    } else {
      for layer, count in day.cells {
        if count > 0 {
          whole.add(numbering.to_book[layer], Int(count) * unit.size, unit)
        }
      }
    }

    for extra in day.extras {
      whole.add(numbering.to_book[extra.layer], extra.amount, unit)
    }
  }

  whole
}

simd fn renumbered(cells: [u32], sources: [u32]) -> List<u32> {
  simd.enable_gathers()
  var found = List.filled(sources.size, u32(0))
  if cells.is_empty() { return found }
  last = u32(cells.size - 1)
  whole = sources.size - sources.size % 8
  for at in 0..whole by 8 {
    cells.prefetch(at + 512)
    var wanted = [u32(0); 8], fetched = [u32(0); 8]
    for k in 0..8 { wanted[k] = sources[at + k] }
    for k in 0..8 { fetched[k] = cells[Int(min(wanted[k], last))] }
    for k in 0..8 {
      found[at + k] = if wanted[k] <= last { fetched[k] } else { 0 }
    }
  }

  for at in whole..sources.size { found[at] = cells.get(sources[at]) else 0 }
  found
}

// Adds up each layer's extras, and moves its cell in with them.
fn sheet_of(take day: Day, period: Period, unit: Unit) -> Sheet {
  day.extras.retain(extra => extra.amount > 0)
  day.extras.sort_by_int(extra => extra.layer)
  entries = day.extras.chunks_by(extra => extra.layer).map(extras => {
    layer = extras[0].layer
    count = if day.cells.is_empty() { 0 } else { replace(edit day.cells[layer], 0) }
    Entry { layer, amount: i128(count) * unit.size + extras.sum(extra => i128(extra.amount)) }
  })

  Sheet { day: day.number - period.first, cells: take day.cells, entries, totals: [0, 0] }
}

// Adds each cell to its layer's count, and returns the total of each side's cells.
simd fn tally(cells: [u32], credit_masks: [u32], unit: Unit, edit counts: [u64]) -> [Total; 2] {
  require cells.size <= credit_masks.size, cells.size <= counts.size, cells.size < 1 << 32

  var all: u64 = 0, credits: u64 = 0
  for layer, cell in cells {
    counts[layer] += cell
    all += cell
    credits += cell & credit_masks[layer]
  }

  [i128(all - credits) * unit.size, i128(credits) * unit.size]
}

// Returns the services whose costs are all zero, in order.
pub fn Book.names_without_cost(self) -> List<Text> {
  var found = List<Text>()
  for layer, total in @totals {
    if total > 0 { continue }
    name = @names.name(layer)
    if @names.find(name, @names.side(layer).opposite) is some(other) and @totals[other] > 0 {
      continue
    }

    found.push(name)
  }

  found.sort()
  found.dedup()
  found
}
