test "a span is read with or without its last s" {
  expect Span.parse("this month") == :this_month and Span.parse("last month") == :last_month
  expect Span.parse(each("1 day", "1 days")) == :days(1)
  expect Span.parse(each("3660 day", "3660 days")) == :days(3660)
  expect Span.parse(each("1 month", "1 months")) == :months(1)
  expect Span.parse(each("120 month", "120 months")) == :months(120)
}

test "a span that's out of range or misspelled isn't read" {
  expect Span.parse(each("0 days", "3661 days", "0 months", "121 months")) is none
  expect Span.parse(each("-1 days", "+1 days", "1.5 days", "99999999999999999999 days")) is none
  expect Span.parse(each("", "7", "days", " days", "7days", "7  days", "7 dayss", "1 year")) is none
  expect Span.parse(each("this months", "next month", "This month", "7 days ago")) is none
}

fn day_of(date: Str) -> DayNumber { (Date.parse(date) else panic("it's a date")).day_number() }

fn dates_for(span: Span, date: Str) -> Text {
  days = span.days_for(day_of(date))
  "{Date.from_day_number(days.first)} to {Date.from_day_number(days.end - 1)}"
}

expect dates_for(:this_month, "2024-02-10") == "2024-02-01 to 2024-02-29"
expect dates_for(:last_month, "2026-01-31") == "2025-12-01 to 2025-12-31"
expect dates_for(:days(3), "2026-02-27") == "2026-02-27 to 2026-03-01"
expect dates_for(:months(12), "2026-01-06") == "2026-01-06 to 2027-01-05"
expect dates_for(:months(1), "2026-01-28") == "2026-01-28 to 2026-02-27"
expect dates_for(:months(1), "2026-01-29") == "2026-01-29 to 2026-02-28"
expect dates_for(:months(1), "2026-01-31") == "2026-01-31 to 2026-02-28"
expect dates_for(:months(12), "2024-02-29") == "2024-02-29 to 2025-02-28"

test "a span can reach past the first and the last date" {
  (first, last) = (day_of("0000-01-01"), day_of("9999-12-31"))
  expect Span.last_month.days_for(first) == Days { first: first - 31, end: first }
  expect Span.this_month.days_for(last) == Days { first: last - 30, end: last + 1 }
  expect Span.days(3660).days_for(last) == Days { first: last, end: last + 3660 }

  // The years 10,000, 10,004 and 10,008 are leap years.
  expect Span.months(120).days_for(last) == Days { first: last, end: last + 3653 }
}

test "months agree with the time library's, on each day around the turn of a century" {
  count = each(1, 2, 12, 120)
  century = each(1900, 2000)
  for day in day_of("{century - 11}-01-01")..day_of("{century + 5}-01-01") {
    date = Date.from_day_number(day)
    month = date.year_month()
    (some(before), some(later)) =
      (month.plus_months(-1), month.plus_months(count)) else panic("they're in range")
    last = if Date.of(later.year, later.month, date.day) is some(same) {
      same.day_number() - 1
    } else {
      later.last_day().day_number()
    }

    expect Span.months(count).days_for(day) == Days { first: day, end: last + 1 }
    expect dates_for(:this_month, "{date}") == "{month.first_day()} to {month.last_day()}"
    expect dates_for(:last_month, "{date}") == "{before.first_day()} to {before.last_day()}"
  }
}
