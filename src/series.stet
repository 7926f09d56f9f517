// Replaces a book's amounts a layer at a time.
part of book

pub data Dated { day: DayNumber, amount: Total }

// Whether the amounts are in the period, in the order of their days, and none is zero.
pub spec fn are_dated(amounts: [Dated], period: Period) -> Bool {
  (every each in amounts { each.amount > 0 and period.first <= each.day <= period.last })
    and every i in 0..amounts.size {
      every j in i + 1..amounts.size { amounts[i].day < amounts[j].day }
    }
}

pub spec fn dated_on(amounts: [Dated], day: Int) -> Int {
  amounts.sum(each => if each.day == day { each.amount } else { 0 })
}

// All of one layer's amounts.
pub data Series { layer: u32, amounts: List<Dated> }

// Whether these are for some of the first `count` layers, in the order of their numbers.
pub spec fn are_series(changes: [Series], period: Period, count: Int) -> Bool {
  (every change in changes { change.layer < count and are_dated(change.amounts, period) })
    and every i in 0..changes.size {
      every j in i + 1..changes.size { changes[i].layer < changes[j].layer }
    }
}

pub spec fn is_changed(changes: [Series], layer: Int) -> Bool {
  any change in changes { change.layer == layer }
}

fn Series.on(self, day: Int, period: ProofOnly<Period>) -> Total {
  proved require are_dated(@amounts, period)
  claim result == dated_on(@amounts, day) and result >= 0

  at = @amounts.partition_point(each => each.day < day)
  if @amounts.get(at) is some(found) and found.day == day { found.amount } else { 0 }
}

pub fn Book.replace(edit self, changes: [Series]) {
  proved require are_series(changes, @period, @totals.size)
  claim @period == old @period and @unit == old @unit and @names.identities == old @names.identities

  // These layers have just their new amounts, and the others keep theirs.
  claim every change in changes {
    @totals[change.layer] == change.amounts.sum(each => each.amount) and every day: Int {
      on_day(@sheets, change.layer, day, @unit) == dated_on(change.amounts, @period.first + day)
    }
  }

  claim every layer, total in @totals {
    is_changed(changes, layer)
      or (total == (old @totals)[layer] and every day: Int {
        on_day(@sheets, layer, day, @unit) == on_day(old @sheets, layer, day, @unit)
      })
  }

  spec given = self
  (period, unit, sides) = (@period, @unit, sides_of(@names))
  var sheets = with_sheets_for(changes, period, @sheets.take(), proof_only(given))
  spec before = sheets
  sheets.parallel_each((at, edit sheet) => {
    invariant every each in 0..sheets.size {
      if each < at {
        is_replaced(sheets[each], before[each], changes, period, unit, sides.size)
      } else {
        sheets[each] == before[each]
      }
    }

    sheet.replace(changes, period, sides, unit)
  })

  proof sheets_are_replaced(sheets, before, changes, period, unit, sides.size)
  @sheets = sheets
  for change in changes {
    @totals[change.layer] = change.amounts.sum(each => each.amount)
  }
}

// Adds an empty sheet for each day that has a new amount and no sheet.
fn with_sheets_for(
  changes: [Series],
  period: Period,
  take sheets: List<Sheet>,
  whole: ProofOnly<Book>,
) -> List<Sheet> {
  proved require sheets == whole.sheets and period == whole.period
  claim are_sheets_for(result, changes, period, whole.totals.size)
  claim have_same_amounts(result, whole.sheets, whole.unit)

  is_needed = days_with_amounts(changes, period)
  var all = List<Sheet>(), next: Size = 0
  for at, sheet in take sheets {
    invariant next == if at == 0 { 0 } else { whole.sheets[at - 1].day + 1 }
    invariant if at == 0 {
      all.size == 0
    } else {
      all.size > 0 and all[0].day == 0 and all[all.size - 1].day == next - 1
    }

    invariant cover_days(all, is_needed, next, whole.totals.size)
    invariant have_same_amounts(all, whole.sheets[..at], whole.unit)

    for day in next..sheet.day {
      invariant if at == 0 { all.size == 0 } else { all.size > 0 and all[0].day == 0 }
      invariant cover_days(all, is_needed, day, whole.totals.size)
      invariant have_same_amounts(all, whole.sheets[..at], whole.unit)

      if is_needed[day] { all.push(Sheet.empty(day)) }
    }

    next = sheet.day + 1
    all.push(sheet)
  }

  all
}

fn days_with_amounts(changes: [Series], period: Period) -> List<Bool> {
  claim result.size == period.last - period.first + 1 and are_marked(result, changes, period)

  var marks = List.filled(period.days(), false)
  for change in changes {
    for each in change.amounts { marks[each.day - period.first] = true }
  }

  marks
}

// The new amounts are all entries, since few of them are whole numbers of units.
fn Sheet.replace(edit self, changes: [Series], period: Period, sides: [Side], unit: Unit) {
  proved require are_series(changes, period, sides.size) and @has_layers(sides.size)
  claim is_replaced(self, old self, changes, period, unit, sides.size)

  var entries = List<Entry>(), totals = @totals, next = 0
  for at, change in changes {
    invariant next == if at == 0 { 0 } else { changes[at - 1].layer + 1 }
    invariant are_merged(entries, @entries, changes[..at], period.first + @day, next)

    entries.extend(@entries_of(next, change.layer))
    amount = change.on(period.first + @day, proof_only(period))
    if amount > 0 { entries.push(Entry { layer: change.layer, amount }) }
    totals[Int(sides[change.layer])] += amount - @amount(change.layer, unit)
    next = Int(change.layer) + 1
  }

  entries.extend(@entries_of(next, sides.size))
  entries.shrink_to_fit()
  prove are_merged(entries, @entries, changes, period.first + @day, sides.size)
  if not @cells.is_empty() { clear_cells(edit @cells, changes) }
  (@entries, @totals) = (entries, totals)
}

fn clear_cells(edit cells: [u32], changes: [Series]) {
  claim every layer: Int {
    cell_of(layer, cells) == if is_changed(changes, layer) { 0 } else { cell_of(layer, old cells) }
  }

  for change in changes { cells[change.layer] = 0 }
}
