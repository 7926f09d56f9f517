// Reads and writes amounts of money, which are whole numbers of billionths of the bill's currency.
// Cloud bills have prices far below a cent, and whole numbers add up the same in any order.
import decimal

pub const places = 9
pub const one = 1_000_000_000

// The cost on one row, which is negative for a credit.
pub type Cost = Int where -9_000_000_000 * one <= it <= 9_000_000_000 * one

// A sum of any number of costs.
pub type Total = i128

// Reads a number such as 12.5, -0.07 or 1.2E-7, to the nearest billionth. Returns none if it isn't
// a number, or is out of range.
pub fn parse(text: Str) -> Cost? {
  Cost.of(try (decimal.read(text, places) else read_rounded(text)))
}

// Reads a number that has too many decimal places. A half is rounded away from zero.
fn read_rounded(text: Str) -> Int? {
  written = try decimal.split(text)
  (digits, exponent) = written.significant()
  kept = digits.size + exponent + places
  if kept < 0 { return 0 }
  if kept >= digits.size { return none }  // It has no places to lose, so it's too large.

  whole = if kept == 0 { 0 } else { try digits[..kept].to_int() }
  rounded = try whole.checked_add(Int(digits[kept] >= '5'))
  if written.is_negative { -rounded } else { rounded }
}

// Writes a total to the cent, or in full if it's under a cent, so that only zero reads as zero.
pub fn text(total: Total) -> Text {
  require total >= 0

  cent = one / 100
  if 0 < total < cent { return decimal.text(total, places).without_trailing_zeros() }
  decimal.text((total + cent / 2) / cent, 2).with_commas()
}
