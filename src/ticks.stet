// Chooses the round amounts and dates that are marked along the chart's edges.
import decimal
import time { Date }
import zone
import ./book { Period }
import ./money { Total }
import ./stack { Scale }

// `offset` is in pixels: up from the axis for an amount, and from the plot's left for a date.
pub data Tick { offset: Int, text: Text }

const min_amount_gap = 36.0
const min_date_gap = 72

pub fn amounts(scale: Scale) -> List<Tick> {
  var ticks: List<Tick> = [Tick { offset: 0, text: "0" }]
  if scale.pixels_per_amount == 0.0 { return ticks }

  step = round_amount(min_amount_gap / scale.pixels_per_amount)
  var amount = step
  loop {
    rows =
      (F64(amount) * scale.pixels_per_amount).round().to_int() else panic("it's near the chart")
    if rows > max(scale.rows_above, scale.rows_below) { return ticks }
    if rows <= scale.rows_above { ticks.push(Tick { offset: rows, text: short(amount) }) }
    if rows <= scale.rows_below { ticks.push(Tick { offset: -rows, text: "−{short(amount)}" }) }
    amount += step
  }
}

// Returns the first of 1, 2, 5, 10, 20 and so on that's at least `least`.
fn round_amount(least: F64) -> Total {
  var power: Total = 1
  loop {
    for digit in [1, 2, 5] {
      if F64(power * digit) >= least { return power * digit }
    }

    power *= 10
  }
}

fn short(amount: Total) -> Text {
  (places, suffix) = match amount / money.one {
    0..=999 => (9, "")
    1000..=999_999 => (12, "k")
    1_000_000..=999_999_999 => (15, "M")
    else => (18, "B")
  }

  decimal.text(amount, places).without_trailing_zeros().with_commas() + suffix
}

type Interval = days(Int) | months(Int) | years(Int)

const intervals: List<Interval> = [
  :days(1),
  :days(2),
  :days(7),
  :days(14),
  :months(1),
  :months(3),
  :months(6),
] + [1, 2, 5, 10, 20, 50, 100, 200, 500, 1000, 2000, 5000].map(count => Interval.years(count))

fn Interval.fewest_days(self) -> Int {
  match self {
    :days(count) => count
    :months(count) => 28 * count
    :years(count) => 365 * count
  }
}

// Returns the date's text, if one of these intervals starts on it.
fn Interval.mark(self, date: Date) -> Text? {
  first_monday = 4
  (starts, pattern) = match self {
    :days(count) => ((date.day_number() - first_monday) % count == 0, "%b %-d")
    :months(count) => (date.day == 1 and (date.month - 1) % count == 0, "%b %Y")
    :years(count) => (date.day == 1 and date.month == 1 and date.year % count == 0, "%Y")
  }

  if starts { zone.format(pattern, date.start_of_day()) } else { none }
}

// Each tick is in the middle of its day.
pub fn dates(period: Period, width: Int) -> List<Tick> {
  interval = intervals.first_where(
    each => each.fewest_days() * width >= min_date_gap * period.days()
  ) else panic("dates span 10,000 years at most, and a plot is wide enough for two of them")

  var ticks = List<Tick>()
  for day in 0..period.days() {
    text = interval.mark(Date.from_day_number(period.first + day)) else continue
    ticks.push(Tick { offset: (2 * day + 1) * width / (2 * period.days()), text })
  }

  ticks
}
