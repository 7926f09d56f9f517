// Says what a bill's row means. Both readers are proved against this.
import time { Date, DayNumber }
import ./digits { is_cost }
import ./ledger { Ledger, count_for, part_for }
import ./money
import ./names { Identity, layer_of }

// A row's three cells, without their quotes or the spaces around them.
pub spec data Written { date: [u8], name: [u8], cost: [u8] }

pub spec fn day_in(text: [u8]) -> Int? {
  if text.size <= Size.max_items() and Date.parse(text) is some(date) {
    date.day_number()
  } else {
    none
  }
}

pub spec fn Written.is_valid(self) -> Bool {
  day_in(@date) is not none and @name.size > 0 and money.cost_in(@cost) is not none
}

// What the row adds to one service's charges or credits, on one day.
pub spec fn Written.amount(self, identity: Identity, day: DayNumber) -> Int {
  if day_in(@date) == day and identity.0 == @name and money.cost_in(@cost) is some(cost) {
    part_for(identity.1, cost)
  } else {
    0
  }
}

pub spec fn total(rows: [Written], identity: Identity, day: DayNumber) -> Int {
  rows.sum(row => row.amount(identity, day))
}

// Whether a ledger has gained just what these rows say.
pub spec fn has_gained(ledger: Ledger, earlier: Ledger, rows: [Written]) -> Bool {
  ledger.follows(earlier) and every identity: Identity, day: DayNumber {
    ledger.amount(identity, day) == earlier.amount(identity, day) + total(rows, identity, day)
  }
}

// Whether a row is valid, and comes to this amount for this layer on this day.
pub spec fn Written.is_read_as(
  self,
  identities: [Identity],
  layer: Int,
  day: DayNumber,
  amount: Int,
) -> Bool {
  day_in(@date) == day
    and 0 <= layer < identities.size
    and identities[layer].0 == @name
    and @name.size > 0
    and is_cost(@cost, identities[layer].1, amount)
}

pub proof fn row_is_its_amount(
  row: Written,
  ledger: Ledger,
  layer: Int,
  day: DayNumber,
  amount: Int,
) {
  require row.is_read_as(ledger.names.identities, layer, day, amount)
  claim row.is_valid()
  claim every identity: Identity, other: DayNumber {
    row.amount(identity, other)
      == if other == day and layer_of(ledger.names.identities, identity) == layer {
        amount
      } else {
        0
      }
  }
}

pub proof fn rows_are_their_counts(
  rows: [Written],
  ledger: Ledger,
  layers: [u32],
  day: DayNumber,
  counts: [u64],
  end: Int,
) {
  require 0 <= end <= rows.size, rows.size == layers.size, rows.size == counts.size
  require every at, row in rows {
    row.is_read_as(ledger.names.identities, layers[at], day, counts[at] * ledger.unit.size)
  }

  claim every identity: Identity, other: DayNumber {
    total(rows[..end], identity, other)
      == if other == day {
        count_for(layer_of(ledger.names.identities, identity), layers, counts, end)
          * ledger.unit.size
      } else {
        0
      }
  }

  decreases end

  if end > 0 {
    rows_are_their_counts(rows, ledger, layers, day, counts, end - 1)
  }
}

// Adds rows that have one date, and whose amounts are counted in units.
pub inline fn add_counts(
  rows: ProofOnly<List<Written>>,
  layers: [u32],
  day: DayNumber,
  counts: [u64],
  edit ledger: Ledger,
) {
  proved require rows.size == layers.size and rows.size == counts.size
  proved require every at, row in rows {
    row.is_read_as(ledger.names.identities, layers[at], day, counts[at] * ledger.unit.size)
  }

  claim has_gained(ledger, old ledger, rows)
    and ledger.names.identities == (old ledger).names.identities

  proof rows_are_their_counts(rows, ledger, layers, day, counts, rows.size)

  ledger.add_counts(layers, day, counts)
}

pub proof fn gains_add_up(
  last: Ledger,
  middle: Ledger,
  first: Ledger,
  earlier: [Written],
  later: [Written],
) {
  require has_gained(middle, first, earlier), has_gained(last, middle, later)
  claim has_gained(last, first, earlier + later)
}
