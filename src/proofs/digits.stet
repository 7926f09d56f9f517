part of digits

spec fn tail_size(places: Int) -> Int {
  if places == 0 { 0 } else { places + 1 }
}

spec fn is_point(places: Int, lane: Int) -> Bool {
  places > 0 and lane % lanes == lanes - 1 - places
}

// The radix of `count` lanes together.
spec fn radix(places: Int, first: Int, count: Int) -> Int {
  decreases count

  if count <= 0 { return 1 }
  before = radix(places, first, count - 1)
  if is_point(places, first + count - 1) { before } else { 10 * before }
}

// The number that `count` lanes stand for.
spec fn value(digits: [u8], places: Int, first: Int, count: Int) -> Int {
  decreases count

  if count <= 0 { return 0 }
  (before, last) = (value(digits, places, first, count - 1), first + count - 1)
  (if is_point(places, last) { before } else { 10 * before }) + (digits.get(last) else 0)
}

proof fn radix_is_a_power(places: Places, first: Int, count: Int) {
  require 0 <= first, 0 <= count, first % lanes + count <= lanes
  claim radix(places, first, count)
    == pow10(count - Int(places > 0 and 0 <= lanes - 1 - places - first % lanes < count))
  decreases count

  if count > 0 { radix_is_a_power(places, first, count - 1) }
}

proof fn same_radix(places: Int, first: Int, other: Int, count: Int) {
  require 0 <= first, 0 <= other, first % lanes == other % lanes
  claim radix(places, first, count) == radix(places, other, count)
  decreases count

  if count > 0 { same_radix(places, first, other, count - 1) }
}

proof fn same_value(a: [u8], first: Int, b: [u8], other: Int, places: Int, count: Int) {
  require 0 <= first, 0 <= other, first % lanes == other % lanes
  require first + count <= a.size, other + count <= b.size
  require every k in 0..count { a[first + k] == b[other + k] }
  claim value(a, places, first, count) == value(b, places, other, count)
  decreases count

  if count > 0 { same_value(a, first, b, other, places, count - 1) }
}

proof fn value_joins(digits: [u8], places: Int, first: Int, left: Int, right: Int) {
  require 0 <= left, 0 <= right
  claim value(digits, places, first, left + right)
    == value(digits, places, first, left) * radix(places, first + left, right)
      + value(digits, places, first + left, right)
  decreases right

  if right > 0 { value_joins(digits, places, first, left, right - 1) }
}

spec fn lists_odd_rows(odd_rows: [Size], format: Format, digits: [u8], count: Int) -> Bool {
  (every row in odd_rows { row < count })
    and (every row in 0..count { odd_rows.has(row) != format.are_digits(digits, row) })
    and every i in 0..odd_rows.size {
      every j in i + 1..odd_rows.size { odd_rows[i] < odd_rows[j] }
    }
}

pub proof fn lanes_are_the_cost(format: Format, digits: [u8], row: Int, cell: [u8], side: Side) {
  require is_lined_up(format, digits, row, cell, side), format.are_digits(digits, row)
  claim cell.trim() == cell and is_cost(cell, side, format.amount(digits, row))

  text = unsigned(cell)
  skipped = lanes - text.size
  prove every at, byte in text {
    if is_point(format.places, skipped + at) {
      byte == '.' and digits[lanes * row + (skipped + at)] == 0
    } else {
      '0' <= byte <= '9' and digits[lanes * row + (skipped + at)] == Int(byte) - '0'
    }
  } by {
    flipped_digit(byte)
  }

  prove every count in 0..lanes + 1 {
    value(digits, format.places, lanes * row, count) == count_in(text, count - skipped)
  }

  money.plain_cost(cell, format.places)
}

// The same, for digits whose sign is known some other way.
pub proof fn lanes_and_sign_are_the_cost(
  format: Format,
  digits: [u8],
  row: Int,
  text: [u8],
  has_minus: Bool,
) {
  require format.has_lanes(digits, row, text), format.are_digits(digits, row)
  claim is_cost(
    if has_minus { ['-'] + text } else { text },
    if has_minus { :credits } else { :charges },
    format.amount(digits, row),
  )

  flipped_digit(text[0])
  cell: [u8] = if has_minus { ['-'] + text } else { text }
  lanes_are_the_cost(format, digits, row, cell, if has_minus { :credits } else { :charges })
}

proof fn flipped_digit(byte: u8) {
  claim if byte ^ '0' <= 9 { '0' <= byte <= '9' and byte ^ '0' == Int(byte) - '0' }
  claim if byte ^ '.' == 0 { byte == '.' }
}
