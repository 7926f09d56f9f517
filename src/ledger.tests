type Count = Int where 0 <= it <= 1 << 33

test "an amount goes in its cell just when it's a whole number of units that fits" (
  places: Places,
  count: Count,
  held: u32,
) {
  unit = Unit(places)
  over = each(0, 1, Int(unit.size) / 2) % unit.size
  var day = Day { number: 0, cells: [7, held] }
  day.add(1, count * unit.size + over, unit)
  if over == 0 and count + held < 1 << 32 {
    expect day.cells == [7, u32(count + held)] and day.extras.is_empty()
  } else {
    expect day.cells == [7, held]
    expect day.extras == [Extra { layer: 1, amount: count * unit.size + over }]
  }
}

test "a sparse bill has few cells, and a full one has no extras" {
  var sparse = Ledger(Unit(9)), full = Ledger(Unit(9))
  for n in 0..400 {
    sparse.add("order {n}", n, 5)
    full.add("service {n % 20}", n / 20, 5)
  }

  expect sparse.into_piece().days.sum(day => day.cells.size) <= cells_per_row * 400
  expect full.into_piece().days.all(day => day.extras.is_empty())
}
