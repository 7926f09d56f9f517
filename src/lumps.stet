// Splits amounts equally over their days, and adds up each day's shares.
import ./book { Dated, Period }
import ./money { Total }
import ./span { Days }

pub data Lump { amount: Total, days: Days } where amount >= 0

// Returns what each day gets, and how many of the earliest get a leftover billionth as well.
fn Lump.split(self) -> (Total, Int) {
  count = @days.end - @days.first
  (@amount / count, Int(@amount % count))
}

// Returns the part that falls before a day.
pub fn Lump.before(self, day: Int) -> Total {
  (each, leftover) = @split()
  count = day.clamp(@days.first, @days.end) - @days.first
  each * count + min(count, leftover)
}

// From this day on, each day's amount is higher by `change`.
data Step { day: Int, change: Total }

// Returns the sum of the shares on each day of the period that has any.
//
// A service may have a lump on every day, each for ten years. So the work goes by the days on which
// the sum changes, and not by each lump's days.
pub fn daily(lumps: [Lump], period: Period) -> List<Dated> {
  steps = steps_of(lumps)
  var amounts = List<Dated>(), amount: Total = 0
  for at in 1..steps.size {
    amount += steps[at - 1].change
    if amount == 0 { continue }
    for day in max(steps[at - 1].day, period.first)..min(steps[at].day, period.last + 1) {
      amounts.push(Dated { day, amount })
    }
  }

  amounts
}

// Returns them in the order of their days.
fn steps_of(lumps: [Lump]) -> List<Step> {
  var steps = List<Step>()
  for lump in lumps {
    (each, leftover) = lump.split()
    steps.push(Step { day: lump.days.first, change: each + 1 })
    steps.push(Step { day: lump.days.first + leftover, change: -1 })
    steps.push(Step { day: lump.days.end, change: -each })
  }

  steps.sort_by_int(step => step.day)
  steps
}
