part of spread

// Whether these are the layers before `end` that have any rule, in order.
spec fn are_covered(numbers: [u32], costs: Book, given: Rules, end: Int) -> Bool {
  (every number in numbers { number < end })
    and (every layer, identity in costs.names.identities {
      layer >= end or not given.covers.has(identity) or any number in numbers { number == layer }
    })
    and every i in 0..numbers.size {
      every j in i + 1..numbers.size { numbers[i] < numbers[j] }
    }
}

spec fn Outcome.is_for(self, costs: Book, layer: Int, given: Rules, shown: Period) -> Bool {
  @series.layer == layer
    and are_dated(@series.amounts, shown)
    and @account.is_for(costs, layer, given, shown)
    and @account.drawn == @series.amounts.sum(each => each.amount)
    and (not @used_lines.is_empty() or @account.drawn == costs.total_during(layer, shown))
    and is_spread(@series, costs, given, shown)
}

spec fn is_spread(change: Series, costs: Book, given: Rules, shown: Period) -> Bool {
  change.layer < costs.totals.size
    and given.covers.get(costs.names.identities[change.layer]) is some(cover)
    and every day in shown.first..shown.last + 1 {
      dated_on(change.amounts, day) == spread_on(costs, change.layer, cover, day)
    }
}

// Whether each account is for one of the changes, and each change of a layer's total has one.
spec fn are_accounts(
  accounts: [Account],
  changes: [Series],
  costs: Book,
  given: Rules,
  shown: Period,
) -> Bool {
  (every account in accounts {
    any change in changes {
      account.is_for(costs, change.layer, given, shown)
        and account.drawn == change.amounts.sum(each => each.amount)
    }
  })
    and every change in changes {
      change.layer < costs.totals.size
        and (change.amounts.sum(each => each.amount) == costs.total_during(change.layer, shown)
          or any account in accounts { account.is_for(costs, change.layer, given, shown) })
    }
}

proof fn uncovered_cost_stays(costs: Book, layer: Int, cover: Cover, day: Int) {
  require costs.period.first <= day <= costs.period.last
  claim if rule_on(cover, day) is none {
    spread_on(costs, layer, cover, day) >= amount_on(costs, layer, day)
  }
}

proof fn billed_between(costs: Book, layer: Int, shown: Period) {
  claim costs.total_during(layer, shown)
    == sheets_until(costs.sheets, layer, shown.last + 1 - costs.period.first, costs.unit)
      - sheets_until(costs.sheets, layer, shown.first - costs.period.first, costs.unit)
}

proof fn one_day_is_whole(amount: Int, days: Days) {
  claim if amount >= 0 and days.end == days.first + 1 {
    every day: Int {
      share_before(amount, days, day) == if days.first < day { amount } else { 0 }
    }
  }
}
