part of lumps

proof fn shares_add_up(amount: Int, days: Days, day: Int) {
  require amount >= 0
  claim share_before(amount, days, day)
    == amount / (days.end - days.first) * days_before(days, day)
      + min(days_before(days, day), amount % (days.end - days.first))
  decreases day - days.first

  if day > days.first { shares_add_up(amount, days, day - 1) }
}

spec fn days_before(days: Days, day: Int) -> Int { max(min(day, days.end) - days.first, 0) }

spec fn are_in_order(steps: [Step]) -> Bool {
  every i in 0..steps.size {
    every j in i + 1..steps.size { steps[i].day <= steps[j].day }
  }
}

spec fn level_on(steps: [Step], day: Int) -> Int {
  steps.sum(step => if step.day <= day { step.change } else { 0 })
}

proof fn level_between(steps: [Step], at: Int) {
  require are_in_order(steps), 0 < at < steps.size
  claim every day in steps[at - 1].day..steps[at].day {
    level_on(steps, day) == steps[..at].sum(step => step.change)
  }
}

// Whether the amounts are right for each of the period's days before `end`, and stop there.
spec fn are_sums_until(amounts: [Dated], lumps: [Lump], period: Period, end: Int) -> Bool {
  are_dated(amounts, period)
    and (every each in amounts { each.day < end })
    and every day in period.first..min(end, period.last + 1) {
      dated_on(amounts, day) == sum_on(lumps, day)
    }
}

proof fn one_more_day(lumps: [Lump], day: Int) {
  claim sum_before(lumps, day + 1) == sum_before(lumps, day) + sum_on(lumps, day)
}

proof fn days_add_up(amounts: [Dated], lumps: [Lump], period: Period, end: Int) {
  require are_sums_until(amounts, lumps, period, period.last + 1)
  require period.first <= end <= period.last + 1
  claim dated_until(amounts, end) == sum_before(lumps, end) - sum_before(lumps, period.first)
  decreases end - period.first

  if end > period.first {
    days_add_up(amounts, lumps, period, end - 1)
    one_more_day(lumps, end - 1)
  }
}
