test "amounts are round, and stay on their side's rows" {
  scale = Scale.fitting(202, 3000.0 * F64(money.one), 1000.0 * F64(money.one))
  expect amounts(scale).map(tick => (tick.offset, tick.text))
    == [(0, "0"), (50, "1k"), (-50, "−1k"), (100, "2k"), (150, "3k")]
  expect amounts(Scale.fitting(202, 0.0, 0.0)).size == 1
}

test short {
  5                          => "0.000000005"
  250_000_000_000            => "250"
  1_500_000_000_000_000      => "1.5M"
  20_000_000_000_000_000_000 => "20B"
}

fn period_of(first: Str, last: Str) -> Period {
  [from, to] = [first, last].filter_map(Date.parse) else panic("they're dates")
  Period { first: from.day_number(), last: to.day_number() }
}

fn marks(first: Str, last: Str) -> Text {
  dates(period_of(first, last), 400).map(tick => tick.text).join(", ")
}

test marks {
  "2026-01-31", "2026-01-31" => "Jan 31"
  "2026-02-01", "2026-02-28" => "Feb 2, Feb 9, Feb 16, Feb 23"
  "2026-01-02", "2027-01-01" => "Apr 2026, Jul 2026, Oct 2026, Jan 2027"
  "1965-06-01", "1974-06-01" => "1966, 1968, 1970, 1972, 1974"
}

test "there's always a date, and dates never crowd each other" (first: i16, extra_days: u8) {
  ticks = dates(Period { first, last: Int(first) + Int(extra_days) * each(1, 9) }, 270)
  expect not ticks.is_empty() and ticks.all(tick => 0 <= tick.offset < 270)
  expect every i in 1..ticks.size { ticks[i].offset - ticks[i - 1].offset >= min_date_gap }
}
