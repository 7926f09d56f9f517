// The amounts to draw, as a table of days by layers. It's joined from the ledgers of a bill's
// pieces, and may then be narrowed to a range or have its lump sums spread. The first and last days
// always have a sheet, but any other day with no amounts may have none.
import parallel
import time { Date, DayNumber }
import cpu/simd
import ./ledger { Day, Extra, Ledger, Piece, Unit, amount_in, cell_of, sum_of }
import ./money { Total }
import ./names { Identity, Names, Side, layer_of }

part range, series, proofs/book, proofs/series

// The days from `first` to `last`, including both.
pub data Period { first: DayNumber, last: DayNumber } where first <= last

pub Period is Shown {
  fn text(self) -> Text {
    "{Date.from_day_number(@first)} to {Date.from_day_number(@last)}"
  }
}

pub fn Period.days(self) -> Size { @last - @first + 1 }

pub data Entry { layer: u32, amount: Total }

// What each layer comes to on one day. That's added up exactly, so the order of the bill's rows
// doesn't matter.
pub type Sheet {
  pub readonly day: Size,  // This counts from the first day of the period.
  // These are in units. There's one for every layer, or none at all.
  pub readonly cells: List<u32>,
  pub readonly entries: List<Entry>,
  pub readonly totals: [Total; 2],  // The charges and the credits.
}
  claim are_entries(@entries, @cells)

fn Sheet.empty(day: Size) -> Sheet { Sheet { day, cells: [], entries: [], totals: [0, 0] } }

// Whether the entries are in the order of their layers, none is zero, and none has a cell as well.
pub spec fn are_entries(entries: [Entry], cells: [u32]) -> Bool {
  (every entry in entries { entry.amount > 0 and cell_of(entry.layer, cells) == 0 })
    and every i in 0..entries.size {
      every j in i + 1..entries.size { entries[i].layer < entries[j].layer }
    }
}

pub spec fn in_entries(entries: [Entry], layer: Int) -> Int {
  claim if every entry in entries { entry.amount > 0 } { result >= 0 }

  entries.sum(entry => if entry.layer == layer { entry.amount } else { 0 })
}

pub spec fn Sheet.of_layer(self, layer: Int, unit: Unit) -> Int {
  cell_of(layer, @cells) * unit.size + in_entries(@entries, layer)
}

pub spec fn Sheet.has_layers(self, count: Int) -> Bool {
  (@cells.size == 0 or @cells.size == count) and every entry in @entries { entry.layer < count }
}

// Returns the entries of the layers from `first` up to `end`.
pub fn Sheet.entries_of(self, first: Int, end: Int) -> [Entry] {
  claim are_entries(result, @cells) and every entry in result { first <= entry.layer < end }
  claim every layer in first..end { in_entries(result, layer) == in_entries(@entries, layer) }

  low = @entries.partition_point(entry => entry.layer < first)
  high = max(@entries.partition_point(entry => entry.layer < end), low)

  @entries[low..high]
}

pub fn Sheet.in_cell(self, layer: Int, unit: Unit) -> Total {
  claim result == cell_of(layer, @cells) * unit.size

  if @cells.is_empty() { 0 } else { i128(@cells[layer]) * unit.size }
}

pub fn Sheet.amount(self, layer: Int, unit: Unit) -> Total {
  claim result == @of_layer(layer, unit)

  found = @entries_of(layer, layer + 1)
  if found is [entry] { entry.amount } else { @in_cell(layer, unit) }
}

// Frees its memory.
pub fn Sheet.clear(edit self) { (@cells, @entries) = ([], []) }

pub type Book {
  pub readonly period: Period,
  pub readonly unit: Unit,
  pub readonly names: Names,

  // Each layer's sum over the period. It's zero if the layer's rows cost nothing, or if narrowing
  // or spreading has left it nothing on these days.
  pub readonly totals: List<Total>,
  pub readonly sheets: List<Sheet>,
}
  claim @sheets.size > 0
    and @sheets[0].day == 0
    and @sheets[@sheets.size - 1].day == @period.last - @period.first
  claim every at in 1..@sheets.size { @sheets[at - 1].day < @sheets[at].day }
  claim @totals.size == @names.identities.size
    and every sheet in @sheets { sheet.has_layers(@totals.size) }
  claim every layer, total in @totals { total == total_in(@sheets, layer, @unit) }

pub spec fn total_in(sheets: [Sheet], layer: Int, unit: Unit) -> Int {
  sheets.sum(sheet => sheet.of_layer(layer, unit))
}

// What a layer comes to on a day, which counts from the first of the period.
pub spec fn on_day(sheets: [Sheet], layer: Int, day: Int, unit: Unit) -> Int {
  sheets.sum(sheet => if sheet.day == day { sheet.of_layer(layer, unit) } else { 0 })
}

// What a service's charges or credits come to on a date.
pub spec fn Book.amount(self, identity: Identity, day: DayNumber) -> Int {
  on_day(@sheets, layer_of(@names.identities, identity), day - @period.first, @unit)
}

// Returns the charges and the credits.
pub fn Book.side_totals(self) -> [Total; 2] {
  var sums: [Total; 2] = [0, 0]
  for layer, total in @totals { sums[Int(@names.side(layer))] += total }
  sums
}

pub fn Book.into_sheets(take self) -> List<Sheet> {
  claim result == (old self).sheets

  take @sheets
}

// How a piece's numbers for the layers compare with the book's.
type Numbering { to_book: List<u32>, from_book: List<u32> }
  claim @to_book.size < absent
  claim every layer, number in @to_book { number < @from_book.size and @from_book[number] == layer }
  claim every number, layer in @from_book {
    layer == absent or (layer < @to_book.size and @to_book[layer] == number)
  }

const absent = u32.max_value()

// The piece's number for one of the book's layers, or -1 if it has none.
spec fn Numbering.source(self, layer: Int) -> Int {
  if 0 <= layer < @from_book.size and @from_book[layer] != absent { @from_book[layer] } else { -1 }
}

// What one piece has for a day, and what they all have.
data Part { piece: Size, day: Day }
data Parts { number: DayNumber, days: List<Part> = [] }

// A day has cells if it has a row for at least one layer in this many.
const max_cells_per_row = 8

// Each batch of days keeps a count of every layer's cells.
data DayBatch { parts: List<Parts>, sheets: List<Sheet> = [], counts: List<u64> = [] }

const batch_count = 16

// Returns none if there are no rows.
pub fn Book.of(take ledgers: List<Ledger>) -> Book? {
  require every each in ledgers { each.unit == ledgers[0].unit }

  // Every amount stays with its own service, side and day.
  claim every identity: Identity, day: DayNumber {
    (old ledgers).sum(each => each.amount(identity, day))
      == if result is some(book) { book.amount(identity, day) } else { 0 }
  }

  // No name is lost, even if it costs nothing.
  claim if result is some(book) {
    every each in old ledgers {
      every identity in each.names.identities { book.names.identities.has(identity) }
    }
  }

  unit = (try ledgers.first()).unit
  spec given = ledgers
  var pieces = pieces_of(ledgers, unit)
  spec whole = pieces
  (names, numberings) = joined_names(edit pieces)
  proof pieces_are_ledgers(given, whole, pieces, numberings, names, unit)

  parts = parts_by_day(pieces, proof_only(numberings), proof_only(unit))
  if parts.is_empty() { return none }
  period = Period { first: parts[0].number, last: parts[parts.size - 1].number }
  spec days = parts
  (sheets, totals) = sheets_of(parts, Joining { numberings, sides: sides_of(names), period, unit })
  prove every layer: Int, day: DayNumber {
    on_day(sheets, layer, day - period.first, unit) == in_parts(days, numberings, layer, day, unit)
  } by {
    sheets_are_parts(sheets, days, numberings, period, unit, layer, day, days.size)
  }

  Book { period, unit, names, totals, sheets }
}

fn pieces_of(take ledgers: List<Ledger>, unit: Unit) -> List<Piece> {
  proved require every each in ledgers { each.unit == unit }
  claim result.size == (old ledgers).size
    and every at, piece in result { is_piece_of(piece, (old ledgers)[at], unit) }

  spec given = ledgers
  var pieces = List<Piece>()
  for at, each in take ledgers {
    invariant pieces.size == at
      and every done, piece in pieces { is_piece_of(piece, given[done], unit) }

    pieces.push(each.into_piece())
  }

  pieces
}

fn sides_of(names: Names) -> List<Side> {
  claim result.size == names.identities.size

  List.filled_by(names.size(), layer => names.side(layer))
}

fn parts_by_day(
  take pieces: List<Piece>,
  numberings: ProofOnly<List<Numbering>>,
  unit: ProofOnly<Unit>,
) -> List<Parts> {
  claim every at in 1..result.size { result[at - 1].number < result[at].number }
  claim every layer: Int, number: DayNumber {
    in_parts(result, numberings, layer, number, unit)
      == in_pieces(old pieces, numberings, layer, number, unit, (old pieces).size)
  }

  spec given = pieces
  var days = List<Part>()
  for index, piece in take pieces {
    invariant every layer: Int, number: DayNumber {
      on_date(days, numberings, layer, number, unit)
        == in_pieces(given, numberings, layer, number, unit, index)
    }

    add_parts(take piece.days, index, edit days, numberings, unit)
  }

  days.sort_by_int(part => part.day.number)
  grouped(days, numberings, unit)
}

fn add_parts(
  take days: List<Day>,
  piece: Size,
  edit parts: List<Part>,
  numberings: ProofOnly<List<Numbering>>,
  unit: ProofOnly<Unit>,
) {
  claim every layer: Int, number: DayNumber {
    on_date(parts, numberings, layer, number, unit)
      == on_date(old parts, numberings, layer, number, unit)
        + amount_in(old days, source_in(numberings, piece, layer), number, unit)
  }

  for day in take days { parts.push(Part { piece, day }) }
}

fn grouped(
  take days: List<Part>,
  numberings: ProofOnly<List<Numbering>>,
  unit: ProofOnly<Unit>,
) -> List<Parts> {
  proved require every at in 1..days.size { days[at - 1].day.number <= days[at].day.number }
  claim every at in 1..result.size { result[at - 1].number < result[at].number }
  claim every layer: Int, number: DayNumber {
    in_parts(result, numberings, layer, number, unit)
      == on_date(old days, numberings, layer, number, unit)
  }

  spec given = days
  var parts = List<Parts>()
  for at, part in take days {
    invariant if at == 0 {
      parts.size == 0
    } else {
      parts.size > 0 and parts[parts.size - 1].number == given[at - 1].day.number
    }

    invariant every layer: Int, number: DayNumber {
      in_parts(parts, numberings, layer, number, unit)
        == on_date(given[..at], numberings, layer, number, unit)
    }

    if parts.last()?.number != part.day.number { parts.push(Parts { number: part.day.number }) }
    parts[parts.size - 1].days.push(part)
  }

  parts
}

// The piece with the most names usually has nearly all of them, so the others only look them up.
fn joined_names(edit pieces: [Piece]) -> (Names, List<Numbering>) {
  claim result.1.size == pieces.size and every at, piece in old pieces {
    pieces[at].days == piece.days
      and result.1[at].is_for(piece.names.identities, result.0.identities)
  }

  spec given = pieces
  largest = pieces.find_max_by(piece => piece.names.size()) else panic("there's a piece")
  var numbers = parallel.filled_by(pieces.size, at => {
    if at == largest {
      List.filled_by(pieces[at].names.size(), layer => u32(layer))
    } else {
      look_up(pieces[at].names, pieces[largest].names)
    }
  })

  var names = replace(edit pieces[largest].names, Names())
  for at in 0..pieces.size {
    invariant numbers.size == pieces.size and every each in 0..pieces.size {
      are_numbers(numbers[each], given[each].names.identities, names.identities)
        and (each >= at or not numbers[each].has(absent))
    }

    if at != largest { add_absent(pieces[at].names, edit numbers[at], edit names) }
    if numbers[at].has(absent) { panic("there are fewer layers than that") }
  }

  var numberings = List<Numbering>()
  for at in 0..numbers.size {
    invariant numberings.size == at and every done, numbering in numberings {
      numbering.is_for(given[done].names.identities, names.identities)
    }

    numberings.push(Numbering(numbers[at], proof_only(given[at].names), names))
  }

  (names, numberings)
}

fn look_up(wanted: Names, known: Names) -> List<u32> {
  claim are_numbers(result, wanted.identities, known.identities)

  var numbers = List<u32>()
  numbers.reserve_exact(wanted.size())
  for layer in 0..wanted.size() {
    numbers.push(known.find(wanted.name(layer), wanted.side(layer)) else absent)
  }

  numbers
}

fn add_absent(wanted: Names, edit numbers: [u32], edit known: Names) {
  proved require are_numbers(numbers, wanted.identities, known.identities)
  claim are_numbers(numbers, wanted.identities, known.identities)
    and (old known).identities.is_prefix_of(known.identities)

  for layer in 0..numbers.size {
    if numbers[layer] == absent {
      numbers[layer] = known.number(wanted.name(layer), wanted.side(layer))
    }
  }
}

fn Numbering.new(to_book: [u32], piece: ProofOnly<Names>, book: Names) -> Numbering {
  require to_book.size < absent
  proved require are_numbers(to_book, piece.identities, book.identities) and not to_book.has(absent)
  claim result.is_for(piece.identities, book.identities)

  var from_book = List.filled(book.size(), absent)
  for layer, number in to_book { from_book[number] = u32(layer) }

  Numbering { to_book: copy to_book, from_book }
}

// What every day is joined by.
data Joining { numberings: [Numbering], sides: List<Side>, period: Period, unit: Unit }

// Returns a sheet for each day, and each layer's total.
fn sheets_of(take parts: List<Parts>, joining: Joining) -> (List<Sheet>, List<Total>) {
  proved require joining.is_valid()
  claim are_sheets_of(result.0, old parts, joining)
  claim result.1.size == joining.sides.size
    and every layer, total in result.1 { total == total_in(result.0, layer, joining.unit) }

  spec given = parts
  var batches = in_batches(parts)
  spec before = batches
  credit_masks = joining.sides.map(side => if side is :credits { u32.max_value() } else { 0 })
  batches.parallel_each((at, edit batch) => {
    invariant every done in 0..at { batches[done].is_joined(before[done].parts, joining) }

    (batch.sheets, batch.counts) = join_batch(batch.parts.take(), joining, credit_masks)
  })

  var totals = List.filled(joining.sides.size, i128(0)), sheets = List<Sheet>()
  spec joined = batches
  for at, batch in take batches {
    invariant are_sheets_of(sheets, parts_in(before, at), joining)
    invariant totals.size == joining.sides.size
      and every layer, total in totals { total == total_in(sheets, layer, joining.unit) }

    add_totals(batch.sheets, batch.counts, joining.unit, edit totals)
    proof sheets_join(sheets, parts_in(before, at), batch.sheets, before[at].parts, joining)
    sheets.append(take batch.sheets)
  }

  (sheets, totals)
}

fn in_batches(take parts: List<Parts>) -> List<DayBatch> {
  claim parts_in(result, result.size) == old parts

  size = max(parts.size.ceil_div(batch_count), 1)
  var batches = List<DayBatch>()
  while not parts.is_empty() {
    rest = parts.split_off(min(size, parts.size))
    batches.push(DayBatch { parts: replace(edit parts, rest) })
  }

  batches
}

// Returns the sheets, and the sum of each layer's cells.
fn join_batch(
  take parts: List<Parts>,
  joining: Joining,
  credit_masks: [u32],
) -> (List<Sheet>, List<u64>) {
  proved require joining.is_valid()
  claim are_sheets_of(result.0, old parts, joining) and are_counts(result.1, result.0)

  spec given = parts
  var sheets = List<Sheet>(), counts = List<u64>()
  for at, each in take parts {
    invariant are_sheets_of(sheets, given[..at], joining) and are_counts(counts, sheets)

    var sheet = sheet_of(joined_day(each, joining), joining.period, joining.unit)
    counts.grow_to(sheet.cells.size, 0)
    sheet.totals = tally(sheet.cells, credit_masks, joining.unit, edit counts)
    for index, entry in sheet.entries {
      invariant every done in 0..index { sheet.entries[done].layer < joining.sides.size }

      sheet.totals[Int(joining.sides[entry.layer])] += entry.amount
    }

    sheets.push(sheet)
  }

  (sheets, counts)
}

fn add_totals(sheets: [Sheet], counts: [u64], unit: Unit, edit totals: [Total]) {
  proved require are_counts(counts, sheets)
  claim every layer, total in totals {
    total == (old totals)[layer] + total_in(sheets, layer, unit)
  } by {
    cells_and_entries(sheets, layer, unit)
  }

  for layer, count in counts { totals[layer] += i128(count) * unit.size }
  spec with_cells = totals

  for at, sheet in sheets {
    invariant every layer, total in totals {
      total == with_cells[layer] + sheets[..at].sum(each => in_entries(each.entries, layer))
    }

    spec before = totals
    for index, entry in sheet.entries {
      invariant every layer, total in totals {
        total == before[layer] + in_entries(sheet.entries[..index], layer)
      }

      totals[entry.layer] += entry.amount
    }
  }
}

// Drops each part as it goes, so that the bill is never in memory twice.
fn joined_day(take parts: Parts, joining: Joining) -> Day {
  proved require joining.is_valid()
  claim result.number == (old parts).number
    and (result.cells.size == 0 or result.cells.size == joining.sides.size)
  claim every layer: Int {
    result.amount(layer, joining.unit)
      == in_days((old parts).days, joining.numberings, layer, joining.unit)
  }

  spec given = parts.days
  var whole = Day { number: parts.number }
  has_cells = joining.sides.size <= max_cells_per_row * parts.days.sum(part => part.day.row_count)
  for at, part in take parts.days {
    invariant every layer: Int {
      whole.amount(layer, joining.unit)
        == in_days(given[..at], joining.numberings, layer, joining.unit)
    }

    numbering = joining.numberings[part.piece]
    if has_cells and whole.cells.is_empty() {
      whole.cells = renumbered(part.day.cells, numbering)
    } else {
      add_cells(part.day.cells, numbering, joining.unit, edit whole)
    }

    add_extras(part.day.extras, numbering, joining.unit, edit whole)
  }

  whole
}

fn add_cells(cells: [u32], numbering: Numbering, unit: Unit, edit whole: Day) {
  claim whole.number == (old whole).number and whole.cells.size == (old whole).cells.size
  claim every layer: Int {
    whole.amount(layer, unit)
      == (old whole).amount(layer, unit) + cell_of(numbering.source(layer), cells) * unit.size
  }

  for at, count in cells {
    if count > 0 {
      whole.add(numbering.to_book[at], Int(count) * unit.size, unit)
    }
  }
}

fn add_extras(extras: [Extra], numbering: Numbering, unit: Unit, edit whole: Day) {
  claim whole.number == (old whole).number and whole.cells.size == (old whole).cells.size
  claim every layer: Int {
    whole.amount(layer, unit)
      == (old whole).amount(layer, unit) + sum_of(extras, numbering.source(layer))
  }

  for extra in extras {
    whole.add(numbering.to_book[extra.layer], extra.amount, unit)
  }
}

fn renumbered(cells: [u32], numbering: Numbering) -> List<u32> {
  claim result.size == numbering.from_book.size
  claim every layer: Int {
    cell_of(layer, result) == cell_of(numbering.source(layer), cells)
  }

  gathered(cells.first_items(numbering.to_book.size), numbering.from_book)
}

simd fn gathered(cells: [u32], sources: [u32]) -> List<u32> {
  claim result.size == sources.size
    and every at, source in sources { result[at] == cell_of(source, cells) }

  simd.enable_gathers()
  var found = List.filled(sources.size, u32(0))
  if cells.is_empty() { return found }
  last = u32(cells.size - 1)
  for batch in 0..sources.size / 8 {
    at = 8 * batch
    cells.prefetch(at + 512)
    var wanted = [u32(0); 8], fetched = [u32(0); 8]
    for k in 0..8 { wanted[k] = sources[at + k] }
    for k in 0..8 { fetched[k] = cells[Int(min(wanted[k], last))] }
    for k in 0..8 {
      found[at + k] = if wanted[k] <= last { fetched[k] } else { 0 }
    }
  }

  for at in sources.size / 8 * 8..sources.size { found[at] = cells.get(sources[at]) else 0 }
  found
}

// Adds up each layer's extras, and moves its cell in with them.
fn sheet_of(take day: Day, period: Period, unit: Unit) -> Sheet {
  claim result.day == (old day).number - period.first and result.cells.size == (old day).cells.size
  claim every layer: Int {
    result.of_layer(layer, unit) == (old day).amount(layer, unit)
  }

  Day { number, cells: given, extras: unsorted, .. } = take day
  var cells = given, extras = unsorted, entries = List<Entry>()
  extras.sort_by_int(extra => extra.layer)
  for at, extra in extras {
    invariant every entry in entries { at > 0 and entry.layer <= extras[at - 1].layer }
    invariant every layer: Int {
      cell_of(layer, cells) * unit.size + in_entries(entries, layer)
        == cell_of(layer, (old day).cells) * unit.size + sum_of(extras[..at], layer)
    }

    if extra.amount == 0 { continue }
    if entries.last()?.layer == extra.layer {
      entries[entries.size - 1].amount += extra.amount
    } else {
      count = if cells.is_empty() { 0 } else { replace(edit cells[extra.layer], 0) }
      entries.push(Entry { layer: extra.layer, amount: i128(count) * unit.size + extra.amount })
    }
  }

  entries.shrink_to_fit()
  Sheet { day: number - period.first, cells, entries, totals: [0, 0] }
}

// Adds each cell to its layer's count, and returns the total of each side's cells.
simd fn tally(cells: [u32], credit_masks: [u32], unit: Unit, edit counts: [u64]) -> [Total; 2] {
  require cells.size <= credit_masks.size, cells.size <= counts.size, cells.size < 1 << 32
  claim every layer: Int {
    count_at(counts, layer) == count_at(old counts, layer) + cell_of(layer, cells)
  }

  var all: u64 = 0, credits: u64 = 0
  for layer, cell in cells {
    counts[layer] += cell
    all += cell
    credits += cell & credit_masks[layer]
  }

  [i128(all - credits) * unit.size, i128(credits) * unit.size]
}
