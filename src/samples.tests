// Small generated bills, with so few services and days that rows often meet.
import ./ledger { Ledger, Period }

pub type Name = api | backup | cache | database
pub type SmallDay = Int where 0 <= it < 7
pub data Row { name: Name, day: SmallDay, cost: i16 }

pub const week = Period { first: 0, last: 6 }

pub fn ledger_of(rows: [Row]) -> Ledger {
  var costs = Ledger()
  for row in rows { costs.add(row.name.name, row.day, row.cost) }
  costs
}

// Returns a service's charges on one day, or its credits if `sign` is -1.
pub fn amount_on(rows: [Row], name: Str, day: Int, sign: Int) -> Int {
  rows
    .filter(row => row.name.name == name and row.day == day)
    .sum(row => max(sign * Int(row.cost), 0))
}
