import ./samples { Row, SmallDay, amounts_in, book_of }

test "replaced layers have their new amounts, and the others keep theirs" (
  rows: List<Row>,
  new_amounts: List<[u8; 7]?>,
) {
  // In tens, most amounts are entries, and otherwise they're cells.
  var costs = book_of(rows, Unit(each(8, 9)))
  var expected = amounts_in(costs), changes = List<Series>()
  for layer in 0..costs.names.size() {
    some(some(week)) = new_amounts.get(layer) else continue
    (name, side) = (costs.names.name(layer), costs.names.side(layer))
    var amounts = List<Dated>()
    for day, amount in week {
      _ = expected.swap_remove((name, side, day))
      if amount % 2 == 0 { continue }
      amounts.push(Dated { day, amount })
      expected[(name, side, day)] = amount
    }

    changes.push(Series { layer: u32(layer), amounts })
  }

  costs.replace(changes)
  expect amounts_in(costs) == expected
  for layer, total in costs.totals {
    expect total == costs.sheets.sum(sheet => sheet.amount(layer, costs.unit))
  }

  for sheet in costs.sheets {
    expect sheet.totals[..] == Side.all.map(side => {
      expected
        .map((key, amount) => if (key.1, key.2) == (side, sheet.day) { amount } else { 0 })
        .sum()
    })
  }
}

test "a day gets a sheet only if it has an amount" {
  var costs = book_of([])
  costs.replace([Series { layer: 0, amounts: [Dated { day: 3, amount: 5 }] }])
  expect costs.sheets.map(sheet => sheet.day) == [0, 3, 6]
}

test "a range has just the period's days that are between its ends" {
  from: DayNumber? = each(none, -2, -1, 0, 3, 6, 7)
  to: DayNumber? = each(none, -1, 0, 2, 3, 6, 7, 8)
  days = List.filled_by(7, day => day).filter(day => (from else day) <= day <= (to else day))
  expect samples.week.between(from, to).map(shown => (shown.first, shown.last))
    == days.first().map(first => (first, first + days.size - 1))
}

fn identities_in(costs: Book) -> List<Identity> {
  List.filled_by(costs.names.size(), layer => (costs.names.name(layer), costs.names.side(layer)))
}

test "a narrowed book has its own days' amounts and totals, and every name" (
  rows: List<Row>,
  ends: (SmallDay, SmallDay),
) {
  shown = Period { first: min(ends.0, ends.1), last: max(ends.0, ends.1) }
  var costs = book_of(rows, Unit(each(8, 9)))
  var expected = amounts_in(costs)
  expected.retain((key, _) => shown.first <= key.2 <= shown.last)
  identities = identities_in(costs)

  costs.narrow(shown)
  expect costs.period == shown
    and amounts_in(costs) == expected
    and identities_in(costs) == identities
  expect costs.totals == identities.map(identity => {
    expected.map((key, amount) => if (key.0, key.1) == identity { amount } else { 0 }).sum()
  })
}

test "a range keeps its ends, even if they have no rows" {
  (first, last, days) = each((1, 5, "0 2 4"), (3, 4, "0 1"), (1, 2, "0 1"), (4, 4, "0"))
  var costs = book_of([Row { name: :api, day: 3, cost: 5 }])
  costs.narrow(Period { first, last })
  expect costs.sheets.map(sheet => "{sheet.day}").join(" ") == days
}
