// Small generated bills, with so few services and days that rows often meet.
import ./book { Book, Period }
import ./ledger { Ledger, Unit }
import ./money { Total }
import ./names { Side }

pub type Name = api | backup | cache | database
pub type SmallDay = Int where 0 <= it < 7
pub data Row { name: Name, day: SmallDay, cost: i16 }

pub const week = Period { first: 0, last: 6 }

// Its cells hold the amounts that are whole numbers of `unit`, and the rest are extras.
pub fn book_of(rows: [Row], unit: Unit = Unit(9)) -> Book {
  var costs = Ledger(unit)
  for row in rows { costs.add(row.name.name, row.day, row.cost) }
  closed(costs, week)
}

// Adds rows that cost nothing, so that the book has this period.
pub fn closed(take costs: Ledger, period: Period) -> Book {
  for day in [period.first, period.last] { costs.add("idle", day, 0) }
  Book.of([costs]) else panic("it has rows")
}

// Returns every amount in the book that isn't zero, by name, side and day number.
pub fn amounts_in(costs: Book) -> Map<(Text, Side, Int), Total> {
  var amounts = Map<(Text, Side, Int), Total>()
  for sheet in costs.sheets {
    for layer in 0..costs.names.size() {
      key = (costs.names.name(layer), costs.names.side(layer), costs.period.first + sheet.day)
      amount = sheet.amount(layer, costs.unit)
      if amount > 0 { amounts[key] = amount }
    }
  }

  amounts
}

// Returns a service's charges on one day, or its credits if `sign` is -1.
pub fn amount_on(rows: [Row], name: Str, day: Int, sign: Int) -> Int {
  rows
    .filter(row => row.name.name == name and row.day == day)
    .sum(row => max(sign * Int(row.cost), 0))
}
