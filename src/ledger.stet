// Holds each service's costs, with its charges and its credits kept apart.
import time { Date, DayNumber }
import ./money { Cost }

pub table Side | title: Str {
  charges      | "Charges"
  credits      | "Credits"
}

// A charge or a credit, whose amount is positive either way.
pub data Entry { day: DayNumber, amount: Amount }
pub type Amount = Cost where it > 0

// The entries are in the order that they were read, and a day may have several.
pub type Service {
  pub readonly name: Text,
  pub readonly charges: List<Entry> = [],
  pub readonly credits: List<Entry> = [],
}

pub fn Service.entries(self, side: Side) -> [Entry] {
  match side {
    :charges => @charges
    :credits => @credits
  }
}

fn Service.record(edit self, day: DayNumber, cost: Cost) {
  // A cost is added in full to its own side, and takes nothing from the other.
  claim @charges
    == if cost > 0 { old @charges + [Entry { day, amount: cost }] } else { old @charges }
  claim @credits
    == if cost < 0 { old @credits + [Entry { day, amount: -cost }] } else { old @credits }

  if cost > 0 { @charges.push(Entry { day, amount: cost }) }
  if cost < 0 { @credits.push(Entry { day, amount: -cost }) }
}

// The days from `first` to `last`, including both.
pub data Period { first: DayNumber, last: DayNumber } where first <= last

pub Period is Shown {
  fn text(self) -> Text {
    "{Date.from_day_number(@first)} to {Date.from_day_number(@last)}"
  }
}

pub fn Period.days(self) -> Size { @last - @first + 1 }

fn Period.including(self, day: DayNumber) -> Period {
  Period { first: min(@first, day), last: max(@last, day) }
}

pub type Ledger {
  pub readonly services: List<Service> = [],
  pub readonly period: Period? = none,  // This is none until there's a row.
  positions: Map<Text, Size> = Map(),
}

pub fn Ledger.new() -> Ledger { Ledger {} }

pub fn Ledger.add(edit self, name: Str, day: DayNumber, cost: Cost) {
  position = @position_of(name)
  @services[position].record(day, cost)
  @period = (@period else Period { first: day, last: day }).including(day)
}

// Adds the service if it's new.
fn Ledger.position_of(edit self, name: Str) -> Size {
  if @positions.get(name) is some(position) { return position }
  @positions[name] = @services.size
  @services.push(Service { name })
  @services.size - 1
}
