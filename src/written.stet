// Says what a bill's row means. Both readers are proved against this.
import time { Date, DayNumber }
import ./ledger { part_for }
import ./money
import ./names { Label }

// A row's three cells, without their quotes or the spaces around them.
pub spec data Written { date: [u8], name: [u8], cost: [u8] }

pub spec fn Written.is_valid(self) -> Bool {
  Date.parse(@date) is not none and @name.size > 0 and money.cost_in(@cost) is not none
}

// What the row adds to one service's charges or credits, on one day.
pub spec fn Written.amount(self, label: Label, day: DayNumber) -> Int {
  if Date.parse(@date) is some(date)
      and date.day_number() == day
      and label.0 == @name
      and money.cost_in(@cost) is some(cost) {
    part_for(label.1, cost)
  } else {
    0
  }
}
