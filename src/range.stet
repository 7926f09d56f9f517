// Narrows a book to a range of its days.
part of book

pub fn Period.has(self, day: Int) -> Bool { @first <= day <= @last }

pub fn Period.covers(self, other: Period) -> Bool { @has(other.first) and @has(other.last) }

pub spec fn is_between(day: Int, from: DayNumber?, to: DayNumber?) -> Bool {
  (if from is some(first) { first <= day }) and if to is some(last) { day <= last }
}

// Returns its days from `from` to `to`, or none if it has none of them. Either end may be left
// open.
pub fn Period.between(self, from: DayNumber?, to: DayNumber?) -> Period? {
  claim every day: Int {
    (result is some(shown) and shown.first <= day <= shown.last)
      == (@first <= day <= @last and is_between(day, from, to))
  }

  (first, last) = (max(@first, from else @first), min(@last, to else @last))
  if first <= last { Period { first, last } } else { none }
}

// What a layer comes to on some of the book's days.
pub spec fn Book.total_during(self, layer: Int, shown: Period) -> Int {
  @sheets.sum(sheet => {
    if shown.first <= @period.first + sheet.day <= shown.last {
      sheet.of_layer(layer, @unit)
    } else {
      0
    }
  })
}

// Drops the other days. Every name stays, even if it has no cost left.
pub fn Book.narrow(edit self, shown: Period) {
  require @period.covers(shown)
  claim @period == shown and @unit == old @unit and @names.identities == old @names.identities

  // Each day that's shown keeps its amounts, and no other day has any.
  claim every layer: Int, day: Int {
    on_day(@sheets, layer, day - shown.first, @unit)
      == if shown.first <= day <= shown.last {
        on_day(old @sheets, layer, day - (old @period).first, @unit)
      } else {
        0
      }
  }

  claim every layer, total in @totals { total == (old self).total_during(layer, shown) }

  // A range that covers the whole book changes nothing.
  claim if shown == old @period { identical(self, old self) }

  if shown == @period { return }
  spec whole = self
  var sheets =
    sheets_between(@sheets.take(), shown.first - @period.first, shown.days(), proof_only(whole))

  // A book has a sheet for each end of its period.
  if sheets.first()?.day != 0 { sheets.insert(0, Sheet.empty(0)) }
  if sheets.last()?.day != shown.days() - 1 { sheets.push(Sheet.empty(shown.days() - 1)) }

  (@period, @totals) = (shown, totals_of(sheets, @totals.size, @unit))
  @sheets = sheets
}

// Whether `kept` has just the amounts of `count` days of the sheets, and counts them from `first`.
spec fn are_days_of(kept: [Sheet], sheets: [Sheet], first: Int, count: Int, unit: Unit) -> Bool {
  (every layer: Int, day: Int {
    on_day(kept, layer, day, unit)
      == if 0 <= day < count { on_day(sheets, layer, first + day, unit) } else { 0 }
  })
    and every layer: Int {
      total_in(kept, layer, unit) == sheets.sum(sheet => if first <= sheet.day < first + count {
        sheet.of_layer(layer, unit)
      } else {
        0
      })
    }
}

// Returns the sheets of `count` days, and counts their days from `first`.
fn sheets_between(
  take sheets: List<Sheet>,
  first: Size,
  count: Size,
  whole: ProofOnly<Book>,
) -> List<Sheet> {
  proved require sheets == whole.sheets
  claim are_days_of(result, whole.sheets, first, count, whole.unit)
  claim are_ascending(result)
    and every sheet in result { sheet.day < count and sheet.has_layers(whole.totals.size) }

  var kept = List<Sheet>()
  for at, sheet in take sheets {
    invariant are_days_of(kept, whole.sheets[..at], first, count, whole.unit)
    invariant are_ascending(kept) and every each in kept {
      each.day < count
        and each.has_layers(whole.totals.size)
        and at > 0
        and first + each.day <= whole.sheets[at - 1].day
    }

    if first <= sheet.day < first + count { kept.push(Sheet { ..sheet, day: sheet.day - first }) }
  }

  kept
}

fn totals_of(sheets: [Sheet], layer_count: Size, unit: Unit) -> List<Total> {
  claim result.size == layer_count
    and every layer, total in result { total == total_in(sheets, layer, unit) }

  var counts = List.filled(layer_count, u64(0)), totals = List.filled(layer_count, i128(0))
  for sheet in sheets { count_cells(sheet.cells, edit counts) }
  add_totals(sheets, counts, unit, edit totals)
  totals
}

simd fn count_cells(cells: [u32], edit counts: [u64]) {
  require cells.size <= counts.size
  claim every layer: Int {
    count_at(counts, layer) == count_at(old counts, layer) + cell_of(layer, cells)
  }

  for layer, cell in cells { counts[layer] += cell }
}
