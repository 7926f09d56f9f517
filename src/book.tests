import ./samples { Row, amounts_in, book_of }

test "replaced layers have their new amounts, and the others keep theirs" (
  rows: List<Row>,
  new_amounts: List<[u8; 7]?>,
) {
  // In tens, most amounts are entries, and otherwise they're cells.
  var costs = book_of(rows, Unit(each(8, 9)))
  var expected = amounts_in(costs), changes = List<Series>()
  for layer in 0..costs.names.size() {
    some(some(week)) = new_amounts.get(layer) else continue
    (name, side) = (costs.names.name(layer), costs.names.side(layer))
    var amounts = List<Dated>()
    for day, amount in week {
      _ = expected.swap_remove((name, side, day))
      if amount % 2 == 0 { continue }
      amounts.push(Dated { day, amount })
      expected[(name, side, day)] = amount
    }

    changes.push(Series { layer: u32(layer), amounts })
  }

  costs.replace(changes)
  expect amounts_in(costs) == expected
  for layer, total in costs.totals {
    expect total == costs.sheets.sum(sheet => sheet.amount(layer, costs.unit))
  }

  for sheet in costs.sheets {
    expect sheet.totals[..] == Side.all.map(side => {
      expected
        .map((key, amount) => if (key.1, key.2) == (side, sheet.day) { amount } else { 0 })
        .sum()
    })
  }
}

test "a day gets a sheet only if it has an amount" {
  var costs = book_of([])
  costs.replace([Series { layer: 0, amounts: [Dated { day: 3, amount: 5 }] }])
  expect costs.sheets.map(sheet => sheet.day) == [0, 3, 6]
}
