import ./samples { Name, Row, amount_on, ledger_of, week }

test "layers hold every amount, and the steadier ones come first" (rows: List<Row>, side: Side) {
  sign = if side is :charges { 1 } else { -1 }
  layers = steadiest_first(ledger_of(rows), week, side)
  for name in Name.all {
    has_layer = rows.any(row => row.name == name and sign * Int(row.cost) > 0)
    expect layers.count(layer => layer.name == name.name) == Int(has_layer)
  }

  var previous_movement = 0, previous_total = 1
  for layer in layers {
    amounts = List.filled_by(7, day => amount_on(rows, layer.name, day, sign))
    expect layer.days == List
      .filled_by(7, day => Daily { day, amount: F64(amounts[day]) })
      .filter(daily => daily.amount > 0.0)
    expect layer.total == amounts.sum()

    change = List.filled_by(6, day => (amounts[day + 1] - amounts[day]).abs()).sum()

    // This is in sevenths, so that the average is a whole number.
    movement = amounts.sum(amount => (7 * amount - amounts.sum()).abs()) + 7 * 7 * change
    expect movement * previous_total >= previous_movement * amounts.sum()
    (previous_movement, previous_total) = (movement, amounts.sum())
  }
}

test "the order of the rows doesn't matter" (rows: List<Row>, side: Side) {
  expect steadiest_first(ledger_of(rows), week, side)
    == steadiest_first(ledger_of(rows.reversed()), week, side)
}

test "a tie goes to the larger layer, and then to the name" {
  var costs = Ledger()
  for day in 0..7 {
    costs.add("jumpy", day, 1 + day % 2)
    costs.add("large", day, 1000 + day)
    for (name, cost) in [("flat b", 5), ("flat a", 5), ("flat c", 6)] { costs.add(name, day, cost) }
  }

  layers = steadiest_first(costs, week, :charges)
  expect layers.map(layer => layer.name) == ["flat c", "flat a", "flat b", "large", "jumpy"]
  expect peak(layers, 7) == 1023.0
}

test "over three years, noise is steadier than growth, a weekly rhythm or a shutdown" {
  var costs = Ledger()
  for day in 0..1096 {
    costs.add("shut down", day, if day < 500 { 1000 } else { 0 })
    costs.add("weekly", day, if day % 7 < 2 { 800 } else { 1000 })
    costs.add("growing", day, 1000 + day)
    costs.add("noisy", day, 1000 + day % 2 * 10)
  }

  expect steadiest_first(costs, Period { first: 0, last: 1095 }, :charges).map(layer => layer.name)
    == ["noisy", "growing", "weekly", "shut down"]
}
