// Reads and writes amounts of money, which are whole numbers of billionths of the bill's currency.
// Cloud bills have prices far below a cent, and whole numbers add up the same in any order.
import decimal

pub const places = 9
pub const one = 1_000_000_000

// The cost on one row, which is negative for a credit.
pub type Cost = Int where -9_000_000_000 * one <= it <= 9_000_000_000 * one

// A sum of any number of costs.
pub type Total = i128

// Reads a number such as 12.5, -0.07 or 1.2E-7, to the nearest billionth. Returns none if it isn't
// a number, or is out of range.
pub fn parse(text: [u8]) -> Cost? {
  claim result == cost_in(text)

  is_negative = text.starts_with("-")
  amount = read_plain(text[Int(is_negative)..]) else return read_any(text)
  if is_negative { -amount } else { amount }
}

pub spec fn cost_in(text: [u8]) -> Int? {
  opaque

  if text.size > Size.max_items() { return none }
  digits = unsigned(text)
  if not is_plain(digits, places_in(digits)) { return read_any(text) }
  amount = in_billionths(count_in(digits, digits.size), places_in(digits))
  if digits.size < text.size { -amount } else { amount }
}

pub spec fn unsigned(text: [u8]) -> [u8] {
  if text.size > 0 and text[0] == '-' { text[1..] } else { text }
}

spec fn places_in(text: [u8]) -> Int {
  if text.find('.') is some(at) { text.size - 1 - at } else { 0 }
}

// A plain number is in range, because it has no more than this many digits before its point.
pub const max_whole_digits = 9
pub const max_plain_size = 16

// Whether the text is only digits, with a point before the last `decimals` if there are any.
pub spec fn is_plain(text: [u8], decimals: Int) -> Bool {
  point = text.size - if decimals == 0 { 0 } else { decimals + 1 }
  0 <= decimals
    and 1 <= point <= max_whole_digits
    and text.size <= max_plain_size
    and every at, byte in text {
      if at == point { byte == '.' } else { '0' <= byte <= '9' }
    }
}

// The number that the first `size` bytes spell, leaving out any point.
pub spec fn count_in(text: [u8], size: Int) -> Int {
  require size <= text.size
  decreases size

  if size <= 0 { return 0 }
  before = count_in(text, size - 1)
  if text[size - 1] == '.' { before } else { 10 * before + (Int(text[size - 1]) - '0') }
}

// A count of some decimal place, to the nearest billionth. A half is rounded up.
pub spec fn in_billionths(count: Int, decimals: Int) -> Int {
  if decimals <= places { return count * pow10(places - decimals) }
  (count + pow10(decimals - places) / 2) / pow10(decimals - places)
}

fn read_plain(text: [u8]) -> Cost? {
  claim if is_plain(text, places_in(text)) {
    result == in_billionths(count_in(text, text.size), places_in(text))
  } else {
    result is none
  }

  point = text.find('.') else text.size
  if not (1 <= point <= max_whole_digits) or point == text.size - 1 or text.size > max_plain_size {
    return none
  }

  var count = 0
  for at, byte in text {
    invariant count == count_in(text, at)

    if at == point { continue }
    if not byte.is_digit() { return none }
    count = 10 * count + (byte - '0')
  }

  decimals = max(text.size - 1 - point, 0)
  if decimals <= places { return Cost(count * Int(10).pow(places - decimals)) }
  step = Int(10).pow(decimals - places)
  Cost((count + step / 2) / step)
}

fn read_any(bytes: [u8]) -> Cost? {
  text = try bytes.utf8()
  Cost.of(try (decimal.read(text, places) else read_rounded(text)))
}

// A plain cost has no spaces to trim, and is read as its digits say.
pub proof fn plain_cost(text: [u8], decimals: Int) {
  require is_plain(unsigned(text), decimals)
  claim text.trim() == text
  claim in_billionths(count_in(unsigned(text), unsigned(text).size), decimals) >= 0
  claim cost_in(text)
    == in_billionths(count_in(unsigned(text), unsigned(text).size), decimals)
      * if text[0] == '-' { -1 } else { 1 }

  digits = unsigned(text)
  prove places_in(digits) == decimals
  prove every size in 0..digits.size + 1 { count_in(digits, size) >= 0 }
}

// Reads a number that has too many decimal places, or a zero with a long exponent. A half is
// rounded away from zero.
fn read_rounded(text: Str) -> Int? {
  written = try decimal.split(text)
  (digits, exponent) = written.significant()
  kept = digits.size + exponent + places
  if digits.is_empty() or kept < 0 { return 0 }

  // With no places to lose, it's too large, or its exponent has more than three digits.
  if kept >= digits.size { return none }

  whole = if kept == 0 { 0 } else { try digits[..kept].to_int() }
  rounded = try whole.checked_add(Int(digits[kept] >= '5'))
  if written.is_negative { -rounded } else { rounded }
}

// Writes a total to the cent, or in full if it's under a cent, so that only zero reads as zero.
pub fn text(total: Total) -> Text {
  require total >= 0

  cent = one / 100
  if 0 < total < cent { return decimal.text(total, places).without_trailing_zeros() }
  decimal.text((total + cent / 2) / cent, 2).with_commas()
}

// Writes a total to the cent, and further if it has more digits.
pub fn exact_text(total: Total) -> Text {
  require total >= 0

  if total % (one / 100) == 0 { return text(total) }
  decimal.text(total, places).without_trailing_zeros().with_commas()
}
