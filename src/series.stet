// Reads and replaces a book's amounts a layer at a time.
part of book

pub data Dated { day: DayNumber, amount: Total }

// All of one layer's amounts that aren't zero, in the order of their days.
pub data Series { layer: u32, amounts: List<Dated> }

fn Series.on(self, day: Int) -> Total {
  at = @amounts.partition_point(each => each.day < day)
  if @amounts.get(at) is some(found) and found.day == day { found.amount } else { 0 }
}

pub fn Book.amounts_of(self, layer: u32) -> List<Dated> {
  var amounts = List<Dated>()
  for sheet in @sheets {
    amount = sheet.amount(layer, @unit)
    if amount > 0 {
      amounts.push(Dated { day: @period.first + sheet.day, amount })
    }
  }

  amounts
}

// Gives these layers new amounts. They have to be in the order of their numbers.
pub fn Book.replace(edit self, changes: [Series]) {
  var sheets = with_sheets_for(changes, @period, @sheets.take())
  sides = sides_of(@names)
  (period, unit) = (@period, @unit)
  sheets.parallel_each((_, edit sheet) => sheet.replace(changes, period, sides, unit))
  @sheets = sheets
  for change in changes {
    @totals[change.layer] = change.amounts.sum(each => each.amount)
  }
}

// Adds an empty sheet for each day that has a new amount and no sheet.
fn with_sheets_for(changes: [Series], period: Period, take sheets: List<Sheet>) -> List<Sheet> {
  var is_needed = List.filled(period.days(), false)
  for change in changes {
    for each in change.amounts { is_needed[each.day - period.first] = true }
  }

  var all = List<Sheet>(), next: Size = 0
  for sheet in take sheets {
    for day in next..sheet.day {
      if is_needed[day] {
        all.push(Sheet { day, cells: [], entries: [], totals: [0, 0] })
      }
    }

    next = sheet.day + 1
    all.push(sheet)
  }

  all
}

// The new amounts are all entries, since few of them are whole numbers of units.
fn Sheet.replace(edit self, changes: [Series], period: Period, sides: [Side], unit: Unit) {
  var entries = List<Entry>(), totals = @totals, next = 0
  for change in changes {
    entries.extend(@entries_of(next, change.layer))
    amount = change.on(period.first + @day)
    if amount > 0 { entries.push(Entry { layer: change.layer, amount }) }
    totals[Int(sides[change.layer])] += amount - @amount(change.layer, unit)
    next = Int(change.layer) + 1
  }

  entries.extend(@entries_of(next, sides.size))
  entries.shrink_to_fit()
  if not @cells.is_empty() {
    for change in changes { @cells[change.layer] = 0 }
  }

  (@entries, @totals) = (entries, totals)
}
