import ./samples { Name, Row, amount_on, ledger_of, week }

test "layers hold every amount, and the steadier ones come first" (rows: List<Row>, side: Side) {
  sign = if side is :charges { 1 } else { -1 }
  layers = steadiest_first(ledger_of(rows), week, side)
  for name in Name.all {
    has_layer = rows.any(row => row.name == name and sign * Int(row.cost) > 0)
    expect layers.count(layer => layer.name == name.name) == Int(has_layer)
  }

  var previous_change = 0, previous_total = 1
  for layer in layers {
    amounts = List.filled_by(7, day => amount_on(rows, layer.name, day, sign))
    expect layer.days == List
      .filled_by(7, day => Daily { day, amount: F64(amounts[day]) })
      .filter(daily => daily.amount > 0.0)
    expect layer.total == amounts.sum()

    change = List.filled_by(6, day => (amounts[day + 1] - amounts[day]).abs()).sum()
    expect change * previous_total >= previous_change * amounts.sum()
    (previous_change, previous_total) = (change, amounts.sum())
  }
}

test "the order of the rows doesn't matter" (rows: List<Row>, side: Side) {
  expect steadiest_first(ledger_of(rows), week, side)
    == steadiest_first(ledger_of(rows.reversed()), week, side)
}

test "a tie goes to the larger layer, and then to the name" {
  var costs = Ledger()
  for day in 0..7 {
    costs.add("jumpy", day, 1 + day % 2)
    costs.add("large", day, 1000 + day)
    for (name, cost) in [("flat b", 5), ("flat a", 5), ("flat c", 6)] { costs.add(name, day, cost) }
  }

  layers = steadiest_first(costs, week, :charges)
  expect layers.map(layer => layer.name) == ["flat c", "flat a", "flat b", "large", "jumpy"]
  expect peak(layers, 7) == 1023.0
}
