part of book

spec fn are_ascending(sheets: [Sheet]) -> Bool {
  every i in 0..sheets.size {
    every j in i + 1..sheets.size { sheets[i].day < sheets[j].day }
  }
}

spec fn has_day(sheets: [Sheet], day: Int) -> Bool {
  any sheet in sheets { sheet.day == day }
}

spec fn are_marked(marks: [Bool], changes: [Series], period: Period) -> Bool {
  every change in changes {
    every each in change.amounts {
      0 <= each.day - period.first < marks.size and marks[each.day - period.first]
    }
  }
}

// Whether the sheets are in order, and have each day before `end` that's marked.
spec fn cover_days(sheets: [Sheet], marks: [Bool], end: Int, count: Int) -> Bool {
  are_ascending(sheets)
    and (every sheet in sheets { sheet.day < end and sheet.has_layers(count) })
    and every day, is_marked in marks { day >= end or not is_marked or has_day(sheets, day) }
}

// Whether the sheets are fit for a book, and have each day that has a new amount.
spec fn are_sheets_for(sheets: [Sheet], changes: [Series], period: Period, count: Int) -> Bool {
  sheets.size > 0
    and sheets[0].day == 0
    and sheets[sheets.size - 1].day == period.last - period.first
    and are_ascending(sheets)
    and (every sheet in sheets { sheet.has_layers(count) })
    and every change in changes {
      every each in change.amounts { has_day(sheets, each.day - period.first) }
    }
}

spec fn has_same_amounts(sheets: [Sheet], others: [Sheet], layer: Int, unit: Unit) -> Bool {
  total_in(sheets, layer, unit) == total_in(others, layer, unit) and every day: Int {
    on_day(sheets, layer, day, unit) == on_day(others, layer, day, unit)
  }
}

spec fn have_same_amounts(sheets: [Sheet], others: [Sheet], unit: Unit) -> Bool {
  every layer: Int { has_same_amounts(sheets, others, layer, unit) }
}

// Whether `entries` has the new amounts, and the old entries of the other layers before `end`.
spec fn are_merged(
  entries: [Entry],
  before: [Entry],
  changes: [Series],
  day: Int,
  end: Int,
) -> Bool {
  are_entries(entries, [])
    and (every entry in entries {
      entry.layer < end and (is_changed(changes, entry.layer) or before.has(entry))
    })
    and (every change in changes {
      in_entries(entries, change.layer) == dated_on(change.amounts, day)
    })
    and every layer in 0..end {
      is_changed(changes, layer) or in_entries(entries, layer) == in_entries(before, layer)
    }
}

spec fn is_replaced(
  sheet: Sheet,
  before: Sheet,
  changes: [Series],
  period: Period,
  unit: Unit,
  count: Int,
) -> Bool {
  sheet.day == before.day
    and sheet.has_layers(count)
    and (every change in changes {
      sheet.of_layer(change.layer, unit) == dated_on(change.amounts, period.first + sheet.day)
    })
    and every layer in 0..count {
      is_changed(changes, layer) or sheet.of_layer(layer, unit) == before.of_layer(layer, unit)
    }
}

proof fn same_days_same_total(sheets: [Sheet], change: Series, first: Int, unit: Unit, end: Int) {
  require end >= 0, every each in change.amounts { each.day >= first }
  require every day: Int {
    on_day(sheets, change.layer, day, unit) == dated_on(change.amounts, first + day)
  }

  claim sheets_until(sheets, change.layer, end, unit) == dated_until(change.amounts, first + end)
  decreases end

  if end > 0 {
    same_days_same_total(sheets, change, first, unit, end - 1)
    one_more_sheet_day(sheets, change.layer, end - 1, unit)
  }
}

pub spec fn sheets_until(sheets: [Sheet], layer: Int, end: Int, unit: Unit) -> Int {
  sheets.sum(sheet => if sheet.day < end { sheet.of_layer(layer, unit) } else { 0 })
}

proof fn one_more_sheet_day(sheets: [Sheet], layer: Int, day: Int, unit: Unit) {
  claim sheets_until(sheets, layer, day + 1, unit)
    == sheets_until(sheets, layer, day, unit) + on_day(sheets, layer, day, unit)
}

pub spec fn dated_until(amounts: [Dated], end: Int) -> Int {
  amounts.sum(each => if each.day < end { each.amount } else { 0 })
}

spec fn has_series(sheets: [Sheet], change: Series, period: Period, unit: Unit) -> Bool {
  total_in(sheets, change.layer, unit) == change.amounts.sum(each => each.amount)
    and every day: Int {
      on_day(sheets, change.layer, day, unit) == dated_on(change.amounts, period.first + day)
    }
}

proof fn layer_is_replaced(sheets: [Sheet], change: Series, period: Period, unit: Unit) {
  require are_ascending(sheets), are_dated(change.amounts, period)
  require every each in change.amounts { has_day(sheets, each.day - period.first) }
  require every sheet in sheets {
    sheet.day <= period.last - period.first
      and sheet.of_layer(change.layer, unit) == dated_on(change.amounts, period.first + sheet.day)
  }

  claim has_series(sheets, change, period, unit)

  same_days_same_total(sheets, change, period.first, unit, period.last - period.first + 1)
}

proof fn sheets_are_replaced(
  sheets: [Sheet],
  before: [Sheet],
  changes: [Series],
  period: Period,
  unit: Unit,
  count: Int,
) {
  require are_series(changes, period, count), are_sheets_for(before, changes, period, count)
  require sheets.size == before.size
  require every at, sheet in sheets { is_replaced(sheet, before[at], changes, period, unit, count) }
  claim every change in changes { has_series(sheets, change, period, unit) } by {
    layer_is_replaced(sheets, change, period, unit)
  }

  claim every layer in 0..count {
    if not is_changed(changes, layer) { has_same_amounts(sheets, before, layer, unit) }
  }
}
