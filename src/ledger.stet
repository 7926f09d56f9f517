// Holds each service's costs, with its charges and its credits kept apart.
import time { Date, DayNumber }
import ./money { Cost }

pub table Side | title: Str {
  charges      | "Charges"
  credits      | "Credits"
}

// A charge or a credit, whose amount is positive either way.
pub data Entry { day: DayNumber, amount: Amount }
pub type Amount = Cost where it > 0

// The entries are in the order that they were read, and a day may have several.
pub type Service {
  pub readonly name: Text,
  pub readonly charges: List<Entry> = [],
  pub readonly credits: List<Entry> = [],
}

pub fn Service.entries(self, side: Side) -> [Entry] {
  match side {
    :charges => @charges
    :credits => @credits
  }
}

fn Service.record(edit self, day: DayNumber, cost: Cost) {
  // A cost is added in full to its own side, and takes nothing from the other.
  claim @charges
    == if cost > 0 { old @charges + [Entry { day, amount: cost }] } else { old @charges }
  claim @credits
    == if cost < 0 { old @credits + [Entry { day, amount: -cost }] } else { old @credits }

  if cost > 0 { @charges.push(Entry { day, amount: cost }) }
  if cost < 0 { @credits.push(Entry { day, amount: -cost }) }
}

// The days from `first` to `last`, including both.
pub data Period { first: DayNumber, last: DayNumber } where first <= last

pub Period is Shown {
  fn text(self) -> Text {
    "{Date.from_day_number(@first)} to {Date.from_day_number(@last)}"
  }
}

pub fn Period.days(self) -> Size { @last - @first + 1 }

pub type Ledger {
  pub readonly services: List<Service> = [],
  pub readonly period: Period? = none,  // This is none until there's a row.
  positions: Map<Text, Size> = Map(),
  latest: Size = 0,  // The position of the service on the last row.
}

pub fn Ledger.new() -> Ledger { Ledger {} }

pub fn Ledger.add(edit self, name: Str, day: DayNumber, cost: Cost) {
  @latest = @guess_position(name) else @position_of(name)
  @services[@latest].record(day, cost)
  @include(day)
}

fn Ledger.include(edit self, day: DayNumber) {
  period = @period else Period { first: day, last: day }
  @period = Period { first: min(period.first, day), last: max(period.last, day) }
}

// Most bills list the services in the same order each day, or all of one service's days together.
fn Ledger.guess_position(self, name: Str) -> Size? {
  for position in [@latest + 1, @latest] {
    if position < @services.size and @services[position].name == name { return position }
  }

  none
}

// Adds the service if it's new.
fn Ledger.position_of(edit self, name: Str) -> Size {
  if @positions.get(name) is some(position) { return position }
  @positions[name] = @services.size
  @services.push(Service { name })
  @services.size - 1
}

// Returns the ledger that all of the pieces' rows would make, in that order.
pub fn Ledger.joined(pieces: [Ledger]) -> Ledger {
  var whole = Ledger {}
  for piece in pieces {
    for service in piece.services { _ = whole.position_of(service.name) }
    if piece.period is some(period) {
      whole.include(period.first)
      whole.include(period.last)
    }
  }

  whole.services.parallel_each((_, edit service) => {
    for piece in pieces {
      position = piece.positions.get(service.name) else continue
      service.charges.extend(piece.services[position].charges)
      service.credits.extend(piece.services[position].credits)
    }
  })

  whole
}
