// Spreads a book's lump sums over the days that they pay for, and accounts for every share.
import parallel
import time { DayNumber }
import ./book { Book, Period, Series, are_dated, dated_on, on_day, sheets_until }
import ./lumps { Lump, share_before, share_on, sum_before, sum_on }
import ./money { Total }
import ./names { Side }
import ./rules { Cover, Rule, Rules }
import ./span { Days }

part proofs/spread

// Where all of a service's charges or credits went.
pub data Account {
  name: Text,
  side: Side,
  billed: Total,
  before: Total,
  drawn: Total,
  after: Total,
}

pub data Report {
  accounts: List<Account>,  // There's one for each layer that had a cost spread.
  unused: List<Rule>,

  // All the charges, and all the credits, that fall before the chart or after it, spread or not.
  outside: [Total; 2],
}

spec fn rule_on(cover: Cover, day: Int) -> Rule? {
  number = try DayNumber.of(day)
  if cover.has(number) { cover[number] } else if cover.has(none) { cover[none] } else { none }
}

// The days that a day's costs pay for. If no rule covers them, that's their own day.
spec fn days_paid(cover: Cover, day: Int) -> Days {
  number = DayNumber.of(day) else return Days { first: 0, end: 1 }
  if rule_on(cover, day) is some(rule) {
    rule.span.days_for(number)
  } else {
    Days { first: day, end: day + 1 }
  }
}

// What a layer's costs come to on a day once they're spread, and before that day.
spec fn spread_on(costs: Book, layer: Int, cover: Cover, day: Int) -> Int {
  costs.sheets.sum(sheet => {
    share_on(
      sheet.of_layer(layer, costs.unit),
      days_paid(cover, costs.period.first + sheet.day),
      day,
    )
  })
}

spec fn spread_before(costs: Book, layer: Int, cover: Cover, day: Int) -> Int {
  costs.sheets.sum(sheet => {
    share_before(
      sheet.of_layer(layer, costs.unit),
      days_paid(cover, costs.period.first + sheet.day),
      day,
    )
  })
}

spec fn amount_on(costs: Book, layer: Int, day: Int) -> Int {
  on_day(costs.sheets, layer, day - costs.period.first, costs.unit)
}

// Whether it says what this layer was billed and what falls before the chart, and adds up.
spec fn Account.is_for(self, costs: Book, layer: Int, given: Rules, shown: Period) -> Bool {
  0 <= layer < costs.totals.size
    and costs.names.identities[layer] == (@name, @side)
    and @billed == costs.totals[layer]
    and given.covers.get((@name, @side)) is some(cover)
    and @before == spread_before(costs, layer, cover, shown.first)
    and @before + @drawn + @after == @billed
    and @before >= 0
    and @after >= 0
}

// Leaves the book with the amounts to draw on the days that are shown. A cost that's billed on
// another day may still have shares on them.
pub fn apply(edit costs: Book, given: Rules, shown: Period) -> Report {
  require costs.period.covers(shown)
  claim costs.period == shown and costs.names.identities == (old costs).names.identities

  // Each day has just the shares that fall on it.
  claim every layer, identity in costs.names.identities {
    every day in costs.period.first..costs.period.last + 1 {
      amount_on(costs, layer, day)
        == if given.covers.get(identity) is some(cover) {
          spread_on(old costs, layer, cover, day)
        } else {
          amount_on(old costs, layer, day)
        }
    }
  }

  // No money is made or lost: a layer has all that it was billed on these days, or else it has an
  // account that adds up.
  claim every layer, identity in costs.names.identities {
    costs.totals[layer] == (old costs).total_during(layer, shown)
      or any account in result.accounts { (account.name, account.side) == identity }
  }

  claim every account in result.accounts {
    any layer, total in costs.totals {
      account.is_for(old costs, layer, given, shown) and account.drawn == total
    }
  }

  // A cost that no rule covers is still on its own day, in full.
  claim every layer, identity in costs.names.identities {
    every day in costs.period.first..costs.period.last + 1 {
      if given.covers.get(identity) is some(cover) and rule_on(cover, day) is none {
        amount_on(costs, layer, day) >= amount_on(old costs, layer, day)
      }
    }
  } by {
    if given.covers.get(identity) is some(cover) {
      uncovered_cost_stays(old costs, layer, cover, day)
    }
  }

  billed = costs.side_totals()
  (changes, accounts, unused) = spread_all(costs, given, shown)
  costs.narrow(shown)
  costs.replace(changes)
  drawn = costs.side_totals()
  Report { accounts, unused, outside: [billed[0] - drawn[0], billed[1] - drawn[1]] }
}

// Returns the new amounts of each layer that has a rule, the accounts, and the unused rules.
fn spread_all(
  costs: Book,
  given: Rules,
  shown: Period,
) -> (List<Series>, List<Account>, List<Rule>) {
  claim book.are_series(result.0, shown, costs.totals.size)
  claim every change in result.0 { is_spread(change, costs, given, shown) }
  claim every layer, identity in costs.names.identities {
    not given.covers.has(identity) or book.is_changed(result.0, layer)
  }

  claim are_accounts(result.1, result.0, costs, given, shown)

  covered = covered_layers(costs, given)
  outcomes = parallel.map(covered, layer => spread_layer(costs, layer, given, shown))
  spec all = outcomes
  prove every at, outcome in all { outcome.is_for(costs, covered[at], given, shown) }
  var changes = List<Series>(), accounts = List<Account>(), used_lines = Set<Int>()
  for at, outcome in take outcomes {
    invariant changes.size == at and every done, change in changes { change == all[done].series }

    if not outcome.used_lines.is_empty() { accounts.push(outcome.account) }
    used_lines.add_all(outcome.used_lines)
    changes.push(take outcome.series)
  }

  unused = given.rows.filter(rule => not used_lines.has(rule.line))
  (changes, accounts, unused)
}

fn covered_layers(costs: Book, given: Rules) -> List<u32> {
  claim are_covered(result, costs, given, costs.totals.size)

  var found = List<u32>()
  for layer in 0..costs.names.size() {
    if given.covers.has((costs.names.name(layer), costs.names.side(layer))) {
      found.push(u32(layer))
    }
  }

  found
}

data Outcome { series: Series, account: Account, used_lines: Set<Int> }

fn spread_layer(costs: Book, layer: u32, given: Rules, shown: Period) -> Outcome {
  claim result.is_for(costs, layer, given, shown)

  (name, side) = (costs.names.name(layer), costs.names.side(layer))
  (sums, used_lines) = lumps_of(costs, layer, given.covers[(name, side)])
  amounts = lumps.daily(sums, shown)
  (before, after) = lumps.outside(sums, shown)
  drawn = amounts.sum(each => each.amount)
  proof billed_between(costs, layer, shown)
  account = Account { name, side, billed: costs.totals[layer], before, drawn, after }
  Outcome { series: Series { layer, amounts }, account, used_lines }
}

// Returns a lump for each day's costs, and the lines of the rules that cover any of them. A cost
// that no rule covers pays for its own day.
fn lumps_of(costs: Book, layer: u32, cover: Cover) -> (List<Lump>, Set<Int>) {
  claim every day: Int { sum_on(result.0, day) == spread_on(costs, layer, cover, day) }
  claim every day: Int {
    sum_before(result.0, day) == spread_before(costs, layer, cover, day)
  }

  claim result.0.sum(lump => lump.amount) == book.total_in(costs.sheets, layer, costs.unit)
  claim if result.1.is_empty() {
    every day: Int {
      sum_before(result.0, day)
        == sheets_until(costs.sheets, layer, day - costs.period.first, costs.unit)
    }
  }

  var found = List<Lump>(), used_lines = Set<Int>()
  for at, sheet in costs.sheets {
    invariant every day: Int {
      sum_on(found, day) == costs.sheets[..at].sum(each => {
        share_on(
          each.of_layer(layer, costs.unit),
          days_paid(cover, costs.period.first + each.day),
          day,
        )
      })
    }

    invariant every day: Int {
      sum_before(found, day) == costs.sheets[..at].sum(each => {
        share_before(
          each.of_layer(layer, costs.unit),
          days_paid(cover, costs.period.first + each.day),
          day,
        )
      })
    }

    invariant found.sum(lump => lump.amount) == book.total_in(costs.sheets[..at], layer, costs.unit)
    invariant if used_lines.is_empty() {
      every day: Int {
        sum_before(found, day)
          == sheets_until(costs.sheets[..at], layer, day - costs.period.first, costs.unit)
      }
    }

    (billed_on, amount) = (costs.period.first + sheet.day, sheet.amount(layer, costs.unit))
    if amount == 0 { continue }
    var days = Days { first: billed_on, end: billed_on + 1 }
    if rules.rule_for(cover, billed_on) is some(rule) {
      days = rule.span.days_for(billed_on)
      used_lines.add(rule.line)
    }

    prove days == days_paid(cover, billed_on)
    proof one_day_is_whole(amount, days)
    found.push(Lump { amount, days })
  }

  (found, used_lines)
}
