import ./samples { week }

fn lump(amount: Total, first: Int, count: Int) -> Lump {
  Lump { amount, days: Days { first, end: first + count } }
}

fn in_week(lumps: [Lump]) -> List<(Int, Total)> {
  daily(lumps, week).map(each => (each.day, each.amount))
}

test "leftover billionths go one each to the earliest days" {
  expect in_week([lump(8, 1, 3)]) == [(1, 3), (2, 3), (3, 2)]
  expect in_week([lump(2, 1, 5)]) == [(1, 1), (2, 1)]
}

test "spans that overlap add up, and days between them have nothing" {
  expect in_week([lump(7, 5, 1), lump(20, 0, 2), lump(2, 1, 2)])
    == [(0, 10), (1, 11), (2, 1), (5, 7)]
}

test "shares outside the period aren't squeezed in" {
  expect in_week([lump(32, -2, 3), lump(32, 6, 3)]) == [(0, 10), (6, 11)]
  expect in_week([lump(9, -3, 3), lump(9, 7, 3)]).is_empty()
}

test "a day's amount can be larger than any one cost" {
  expect in_week([lump(1 << 100, 0, 2)]) == [(0, 1 << 99), (1, 1 << 99)]
}

type Start = Int where -6 <= it <= 9
type Count = Int where 1 <= it <= 15

test "the shares are as if the billionths were dealt out in turn" (
  given: List<(u8, Start, Count)>,
) {
  var dealt = Map<Int, Total>()
  for (amount, first, count) in given {
    for billionth in 0..Int(amount) { dealt.get_or_insert(first + billionth % count, 0) += 1 }
  }

  lumps = given.map(((amount, first, count)) => lump(amount, first, count))
  all = dealt.map((day, amount) => (day, amount)).sorted()
  expect in_week(lumps) == all.filter(((day, _)) => week.first <= day <= week.last)
  for end in -7..26 {
    expect lumps.sum(each => each.before(end))
      == all.filter(((day, _)) => day < end).sum(((_, amount)) => amount)
  }
}
