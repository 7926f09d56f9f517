// Narrows a book to a range of its days.
part of book

pub fn Period.has(self, day: Int) -> Bool { @first <= day <= @last }

pub fn Period.covers(self, other: Period) -> Bool { @has(other.first) and @has(other.last) }

// Returns its days from `from` to `to`, or none if it has none of them. Either end may be left
// open.
pub fn Period.between(self, from: DayNumber?, to: DayNumber?) -> Period? {
  (first, last) = (max(@first, from else @first), min(@last, to else @last))
  if first <= last { Period { first, last } } else { none }
}

// What a layer comes to on some of the book's days.
pub spec fn Book.total_during(self, layer: Int, shown: Period) -> Int {
  @sheets.sum(sheet => {
    if shown.first <= @period.first + sheet.day <= shown.last {
      sheet.of_layer(layer, @unit)
    } else {
      0
    }
  })
}

// Drops the other days. Every name stays, even if it has no cost left.
pub fn Book.narrow(edit self, shown: Period) {
  require @period.covers(shown)

  if shown == @period { return }
  var sheets = sheets_between(@sheets.take(), shown.first - @period.first, shown.days())

  // A book has a sheet for each end of its period.
  if sheets.first()?.day != 0 { sheets.insert(0, Sheet.empty(0)) }
  if sheets.last()?.day != shown.days() - 1 { sheets.push(Sheet.empty(shown.days() - 1)) }

  (@period, @totals) = (shown, totals_of(sheets, @totals.size, @unit))
  @sheets = sheets
}

// Returns the sheets of `count` days, and counts their days from `first`.
fn sheets_between(take sheets: List<Sheet>, first: Size, count: Size) -> List<Sheet> {
  var kept = List<Sheet>()
  for sheet in take sheets {
    if first <= sheet.day < first + count { kept.push(Sheet { ..sheet, day: sheet.day - first }) }
  }

  kept
}

fn totals_of(sheets: [Sheet], layer_count: Size, unit: Unit) -> List<Total> {
  var counts = List.filled(layer_count, u64(0)), totals = List.filled(layer_count, i128(0))
  for sheet in sheets { count_cells(sheet.cells, edit counts) }
  add_totals(sheets, counts, unit, edit totals)
  totals
}

simd fn count_cells(cells: [u32], edit counts: [u64]) {
  require cells.size <= counts.size

  for layer, cell in cells { counts[layer] += cell }
}
