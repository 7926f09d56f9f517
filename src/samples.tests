// Small generated bills, with so few services and days that rows often meet.
import ./bill
import ./blend { Light, Mix, steps }
import ./book { Book, Period }
import ./layers { Layer }
import ./ledger { Ledger, Unit }
import ./money { Total }
import ./names { Side }
import ./pile { Order }
import ./stack { Plan, Stack }

pub type Name = api | backup | cache | database
pub type SmallDay = Int where 0 <= it < 7
pub data Row { name: Name, day: SmallDay, cost: i16 }

pub const week = Period { first: 0, last: 6 }

// Its cells hold the amounts that are whole numbers of `unit`, and the rest are extras.
pub fn book_of(rows: [Row], unit: Unit = Unit(9)) -> Book {
  var costs = Ledger(unit)
  for row in rows { costs.add(row.name.name, row.day, row.cost) }
  closed(costs, week)
}

// Reads a bill that's known to be good, and to have a row.
pub fn read_bill(text: Str) -> Book { bill.read(text) else panic("there's a row") }

// The same, for rows that have a date, a service and a cost, with no header.
pub fn read_rows(rows: Str) -> Book { read_bill("date,service,cost\n{rows}") }

// Adds rows that cost nothing, so that the book has this period.
pub fn closed(take costs: Ledger, period: Period) -> Book {
  for day in [period.first, period.last] { costs.add("idle", day, 0) }
  Book.of([costs]) else panic("it has rows")
}

// Returns every amount in the book that isn't zero, by name, side and day number.
pub fn amounts_in(costs: Book) -> Map<(Text, Side, Int), Total> {
  var amounts = Map<(Text, Side, Int), Total>()
  for sheet in costs.sheets {
    for layer in 0..costs.names.size() {
      key = (costs.names.name(layer), costs.names.side(layer), costs.period.first + sheet.day)
      amount = sheet.amount(layer, costs.unit)
      if amount > 0 { amounts[key] = amount }
    }
  }

  amounts
}

// Returns a service's charges on one day, or its credits if `sign` is -1.
pub fn amount_on(rows: [Row], name: Str, day: Int, sign: Int) -> Int {
  rows
    .filter(row => row.name.name == name and row.day == day)
    .sum(row => max(sign * Int(row.cost), 0))
}

pub fn stack_one(costs: Book, stacked: [Layer], lights: [Light], scale: F64, rows: Int) -> Stack {
  plan = Plan(Order(stacked, costs.totals.size), copy lights, rows)
  stack.stack_all(copy costs.sheets, costs.unit, costs.period.days(), [plan], scale)[0]
}

// Makes a stack from the top of each layer on each day, in steps. A layer may be missing.
pub fn stack_of(days: [List<Int?>], lights: [Light], rows: Int) -> Stack {
  var costs = Ledger(Unit(9))
  for layer in 0..lights.size { costs.add("{layer}", 0, 0) }
  for day, tops in days {
    var bottom = 0
    for layer, top in tops {
      if top is some(height) {
        costs.add("{layer}", day, height - replace(edit bottom, height))
      }
    }
  }

  stacked = List.filled_by(lights.size, number => {
    Layer { name: "", number: u32(number), day_count: 1, total: 1, movement: 0 }
  })

  period = Period { first: 0, last: days.size - 1 }
  stack_one(closed(costs, period), stacked, lights, 1.0 / F64(steps), rows)
}

// Returns all of column x, starting at the axis.
pub fn column(piled: Stack, x: Int, width: Int) -> List<Mix> {
  var pixels = List<Mix>()
  found = piled.columns(width).last_where(each => each.x <= x) else panic("the first is at 0")
  piled.mix(found, width, edit pixels)
  pixels.grow_to(piled.rows, Mix {})
  pixels
}
