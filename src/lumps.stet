// Splits amounts equally over their days, and adds up each day's shares.
import ./book { Dated, Period, are_dated, dated_on, dated_until }
import ./money { Total }
import ./span { Days }

part proofs/lumps

pub data Lump { amount: Total, days: Days } where amount >= 0

// One day's share of an amount. Leftover billionths go one each to the earliest days.
pub spec fn share_on(amount: Int, days: Days, day: Int) -> Int {
  claim amount < 0 or result >= 0

  if day < days.first or day >= days.end { return 0 }
  count = days.end - days.first
  amount / count + if day - days.first < amount % count { 1 } else { 0 }
}

// The sum of the shares before a day.
pub spec fn share_before(amount: Int, days: Days, day: Int) -> Int {
  claim amount != 0 or result == 0
  decreases day - days.first

  if day <= days.first {
    0
  } else {
    share_before(amount, days, day - 1) + share_on(amount, days, day - 1)
  }
}

pub spec fn sum_on(lumps: [Lump], day: Int) -> Int {
  lumps.sum(lump => share_on(lump.amount, lump.days, day))
}

pub spec fn sum_before(lumps: [Lump], day: Int) -> Int {
  lumps.sum(lump => share_before(lump.amount, lump.days, day))
}

// Returns what each day gets, and how many of the earliest get a leftover billionth as well.
fn Lump.split(self) -> (Total, Int) {
  count = @days.end - @days.first
  (@amount / count, Int(@amount % count))
}

// Returns the part that falls before a day.
fn Lump.before(self, day: Int) -> Total {
  claim result == share_before(@amount, @days, day) and 0 <= result <= @amount by {
    shares_add_up(@amount, @days, day)
  }

  // The shares add up to the whole amount.
  claim if day >= @days.end { result == @amount }

  (each, leftover) = @split()
  count = day.clamp(@days.first, @days.end) - @days.first
  each * count + min(count, leftover)
}

pub spec fn are_within(lumps: [Lump], period: Period) -> Bool {
  every lump in lumps {
    period.first <= lump.days.first and lump.days.end <= period.last + 1
  }
}

// Returns the sum of the shares before the period, and that of those after it.
pub fn outside(lumps: [Lump], period: Period) -> (Total, Total) {
  claim result.0 == sum_before(lumps, period.first) and result.0 >= 0 and result.1 >= 0
  claim result.1 == lumps.sum(lump => lump.amount) - sum_before(lumps, period.last + 1)
  claim if are_within(lumps, period) { result.0 == 0 and result.1 == 0 }

  var before: Total = 0, after: Total = 0
  for at, lump in lumps {
    invariant after
      == lumps[..at].sum(each => each.amount) - sum_before(lumps[..at], period.last + 1)

    before += lump.before(period.first)
    after += lump.amount - lump.before(period.last + 1)
  }

  (before, after)
}

// From this day on, each day's amount is higher by `change`.
data Step { day: Int, change: Total }

// Returns the sum of the shares on each day of the period that has any.
//
// A service may have a lump on every day, each for ten years. So the work goes by the days on which
// the sum changes, and not by each lump's days.
pub fn daily(lumps: [Lump], period: Period) -> List<Dated> {
  claim are_dated(result, period)
  claim every day in period.first..period.last + 1 { dated_on(result, day) == sum_on(lumps, day) }
  claim result.sum(each => each.amount)
    == sum_before(lumps, period.last + 1) - sum_before(lumps, period.first)

  steps = steps_of(lumps)
  var amounts = List<Dated>(), amount: Total = 0
  for at in 1..steps.size {
    invariant amount == steps[..at - 1].sum(step => step.change)
    invariant steps.size == 0 or are_sums_until(amounts, lumps, period, steps[at - 1].day)

    amount += steps[at - 1].change
    proof level_between(steps, at)
    if amount == 0 { continue }
    for day in max(steps[at - 1].day, period.first)..min(steps[at].day, period.last + 1) {
      invariant are_sums_until(amounts, lumps, period, day)

      amounts.push(Dated { day, amount })
    }
  }

  prove are_sums_until(amounts, lumps, period, period.last + 1)
  proof days_add_up(amounts, lumps, period, period.last + 1)
  amounts
}

// Returns them in the order of their days.
fn steps_of(lumps: [Lump]) -> List<Step> {
  claim are_in_order(result) and result.sum(step => step.change) == 0
  claim every day: Int { level_on(result, day) == sum_on(lumps, day) }

  var steps = List<Step>()
  for lump in lumps {
    invariant steps.sum(step => step.change) == 0

    (each, leftover) = lump.split()
    steps.push(Step { day: lump.days.first, change: each + 1 })
    steps.push(Step { day: lump.days.first + leftover, change: -1 })
    steps.push(Step { day: lump.days.end, change: -each })
  }

  steps.sort_by_int(step => step.day)
  steps
}
