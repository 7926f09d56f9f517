// Says which days a cost pays for.
import time { Date, DayNumber }

pub const max_days = 3660
pub const max_months = 120
type DayCount = Int where 1 <= it <= max_days
type MonthCount = Int where 1 <= it <= max_months

pub type Span = this_month | last_month | days(DayCount) | months(MonthCount)

pub fn Span.parse(text: Str) -> Span? {
  if text == "this month" { return :this_month }
  if text == "last month" { return :last_month }
  (number, unit) = text.cut(' ')
  count = try number.parse_digits(10)
  match try unit {
    "day" | "days" => :days(try DayCount.of(count))
    "month" | "months" => :months(try MonthCount.of(count))
    else => none
  }
}

// The days from `first` up to `end`. They're numbered as dates are, but may be too early or too
// late to be dates.
pub data Days { first: Int, end: Int } where first < end

// Returns the days that are paid for by a cost that's billed on this day.
pub fn Span.days_for(self, day: DayNumber) -> Days {
  date = Date.from_day_number(day)
  month = 12 * date.year + date.month - 1
  match self {
    :this_month => Days { first: start_of(month), end: start_of(month + 1) }
    :last_month => Days { first: start_of(month - 1), end: start_of(month) }
    :days(count) => Days { first: day, end: day + count }
    :months(count) => {
      same_day = start_of(month + count) + date.day - 1
      Days { first: day, end: min(same_day, start_of(month + count + 1)) }
    }
  }
}

// The calendar repeats every 400 years.
const months_per_cycle = 4800
const days_per_cycle = 146_097

// Returns the first day of any month, which counts from January of the year 0.
fn start_of(month: Int) -> Int {
  in_cycle = month.floor_mod(months_per_cycle)
  Date { year: in_cycle / 12, month: in_cycle % 12 + 1, day: 1 }.day_number()
    + month.floor_div(months_per_cycle) * days_per_cycle
}
