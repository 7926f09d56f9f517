// Spreads a book's lump sums over the days that they pay for, and accounts for every share.
import parallel
import ./book { Book, Dated, Series }
import ./lumps { Lump }
import ./money { Total }
import ./names { Side }
import ./rules { Cover, Rule, Rules }
import ./span { Days }

// Where all of a service's charges or credits went.
pub data Account {
  name: Text,
  side: Side,
  billed: Total,
  before: Total,
  drawn: Total,
  after: Total,
}

pub data Report {
  accounts: List<Account>,  // There's one for each layer that had a cost spread.
  unused: List<Rule>,
}

// Returns one side's shares that fall before the chart or after it.
pub fn Report.outside(self, side: Side) -> Total {
  @accounts.sum(account => if account.side == side { account.before + account.after } else { 0 })
}

// Leaves the book with the amounts to draw, over the same period.
pub fn apply(edit costs: Book, given: Rules) -> Report {
  outcomes = parallel.map(covered_layers(costs, given), layer => {
    spread_layer(costs, layer, given.covers[(costs.names.name(layer), costs.names.side(layer))])
  })

  var changes = List<Series>(), accounts = List<Account>(), used_lines = Set<Int>()
  for outcome in take outcomes {
    if not outcome.used_lines.is_empty() { accounts.push(outcome.account) }
    used_lines.add_all(outcome.used_lines)
    changes.push(take outcome.series)
  }

  costs.replace(changes)
  Report { accounts, unused: given.rows.filter(rule => not used_lines.has(rule.line)) }
}

fn covered_layers(costs: Book, given: Rules) -> List<u32> {
  var found = List<u32>()
  for layer in 0..costs.names.size() {
    if given.covers.has((costs.names.name(layer), costs.names.side(layer))) {
      found.push(u32(layer))
    }
  }

  found
}

data Outcome { series: Series, account: Account, used_lines: Set<Int> }

fn spread_layer(costs: Book, layer: u32, cover: Cover) -> Outcome {
  (sums, used_lines) = lumps_of(costs.amounts_of(layer), cover)
  amounts = lumps.daily(sums, costs.period)
  account = Account {
    name: costs.names.name(layer),
    side: costs.names.side(layer),
    billed: costs.totals[layer],
    before: sums.sum(lump => lump.before(costs.period.first)),
    drawn: amounts.sum(each => each.amount),
    after: sums.sum(lump => lump.amount - lump.before(costs.period.last + 1)),
  }

  Outcome { series: Series { layer, amounts }, account, used_lines }
}

// Returns a lump for each day's costs, and the lines of the rules that cover any of them. A cost
// that no rule covers pays for its own day.
fn lumps_of(billed: [Dated], cover: Cover) -> (List<Lump>, Set<Int>) {
  var found = List<Lump>(), used_lines = Set<Int>()
  for each in billed {
    var days = Days { first: each.day, end: each.day + 1 }
    if rules.rule_for(cover, each.day) is some(rule) {
      days = rule.span.days_for(each.day)
      used_lines.add(rule.line)
    }

    found.push(Lump { amount: each.amount, days })
  }

  (found, used_lines)
}
