// Reads the costs of a block together, if they're written in the bill's usual way: perhaps a minus,
// some digits, and a fixed number of decimal places.
import masks
import ./cells { Column }
import ./money { count_in, in_billionths, is_plain, max_whole_digits, unsigned }
import ./names { Side }

part proofs/digits

// Each cost is lined up at the right of this many lanes, and four are read at once.
pub const lanes = money.max_plain_size
const group = 4

type CostSize = Int where 1 <= it <= lanes
pub type Places = Int where 0 <= it <= lanes - 2

// The radixes of one, two and four lanes.
type OneRadix = u8 where it <= 10
type TwoRadix = u8 where it <= 100
type FourRadix = u16 where it <= 10_000

// The point is read as a digit that can only be zero, and whose radix is one.
pub type Format {
  pub readonly places: Places,
  min_size: CostSize,
  max_size: CostSize,
  zeros: [u8; lanes] = ['0'; lanes],  // How each lane's zero is written.
  largest: [u8; group * lanes] = [0; group * lanes],

  // The radix of the second in each two lanes, pairs, fours and eights.
  pair_radixes: [OneRadix; 32] = [0; 32],
  four_radixes: [TwoRadix; 16] = [0; 16],
  eight_radixes: [FourRadix; 8] = [0; 8],
  last_radix: u32,
}
  claim @min_size == tail_size(@places) + 1
    and @max_size == min(tail_size(@places) + max_whole_digits, lanes)
  claim every k in 0..lanes {
    @zeros[k] == if is_point(@places, k) { '.' } else { '0' }
  }
  claim every k in 0..group * lanes {
    @largest[k] == if is_point(@places, k) { 0 } else { 9 }
  }
  claim every k in 0..32 { @pair_radixes[k] == radix(@places, 2 * k + 1, 1) }
  claim every k in 0..16 { @four_radixes[k] == radix(@places, 4 * k + 2, 2) }
  claim every k in 0..8 { @eight_radixes[k] == radix(@places, 8 * k + 4, 4) }
  claim @last_radix == radix(@places, 8, 8)

// What a count of one is worth, in billionths.
pub spec fn Format.unit_size(self) -> Int { pow10(money.places - min(@places, money.places)) }

pub fn Format.new(places: Places) -> Format {
  claim result.places == places

  tail = if places == 0 { 0 } else { places + 1 }
  var format = Format {
    places,
    min_size: tail + 1,
    max_size: min(tail + max_whole_digits, lanes),
    last_radix: u32(radix_of(places, 8, 8)),
  }

  if places > 0 { format.zeros[lanes - tail] = '.' }
  for k, edit digit in format.largest { digit = u8(radix_of(places, k, 1) - 1) }
  for k, edit each in format.pair_radixes { each = OneRadix(radix_of(places, 2 * k + 1, 1)) }
  for k, edit each in format.four_radixes { each = TwoRadix(radix_of(places, 4 * k + 2, 2)) }
  for k, edit each in format.eight_radixes { each = FourRadix(radix_of(places, 8 * k + 4, 4)) }
  format
}

// Returns the radix of `count` lanes together.
fn radix_of(places: Places, first: Size, count: Size) -> Int {
  require first % lanes + count <= lanes
  claim result == radix(places, first, count)
  claim if count == 1 {
    result == if is_point(places, first) { 1 } else { 10 }
  }

  has_point = places > 0 and 0 <= lanes - 1 - places - first % lanes < count
  proof radix_is_a_power(places, first, count)
  Int(10).pow(count - Int(has_point))
}

// Its lists can be used again for the next block. They may have more items than it has rows.
pub type Costs {
  // Each cost without its sign, in the format's last place, or in billionths if that's smaller.
  pub readonly counts: List<u64> = [],
  pub sides: List<Side> = [],

  // The rows that aren't in the format, in order. Their counts are zero.
  pub readonly odd_rows: List<Size> = [],
  pub digits: List<u8> = [],
}

pub fn Costs.new() -> Costs { Costs {} }

// Whether the odd rows are in order, and count for nothing.
pub spec fn Costs.has_rows(self, row_count: Int) -> Bool {
  row_count <= @counts.size
    and (every row in @odd_rows { row < row_count and @counts[row] == 0 })
    and every i in 0..@odd_rows.size {
      every j in i + 1..@odd_rows.size { @odd_rows[i] < @odd_rows[j] }
    }
}

// Whether the text is a cost that the careful reader would give this side and this amount.
pub spec fn is_cost(text: [u8], side: Side, amount: Int) -> Bool {
  amount >= 0 and money.cost_in(text) == if side is :credits { -amount } else { amount }
}

pub fn Costs.read(edit self, column: Column, row_count: Size, format: Format) {
  claim @has_rows(row_count) and row_count <= @sides.size

  // A row is either left as odd, or has the side and the amount that its text says.
  claim every row in 0..row_count {
    if not @odd_rows.has(row) {
      is_cost(column.cell(row).trim(), @sides[row], @counts[row] * format.unit_size())
        and (@sides[row] is :credits) == column.cell(row).starts_with("-")
        and format.allows(unsigned(column.cell(row)).size)
    }
  }

  @sides.grow_to(row_count, :charges)
  @digits.grow_to(lanes * row_count, 0)
  line_up_all(column, format, edit @digits[..lanes * row_count], edit @sides[..row_count])
  spec lined_up = @digits
  prove every row in 0..row_count {
    is_lined_up(format, lined_up, row, column.cell(row), @sides[row])
  }

  @add_up(row_count, format)
  prove every row in 0..row_count {
    if not @odd_rows.has(row) {
      is_cost(column.cell(row).trim(), @sides[row], @counts[row] * format.unit_size())
    }
  } by {
    lanes_are_the_cost(format, lined_up, row, column.cell(row), @sides[row])
  }
}

pub fn Costs.is_odd(self, row: Size) -> Bool {
  claim if @has_rows(@counts.size) { result == @odd_rows.has(row) }

  @odd_rows.get(@odd_rows.partition_point(odd => odd < row)) == row
}

// Works out the counts and the odd rows, from digits that have been lined up.
pub fn Costs.add_up(edit self, row_count: Size, format: Format) {
  require lanes * row_count <= @digits.size
  claim @has_rows(row_count)
  claim every row in 0..row_count {
    if format.are_digits(old @digits, row) {
      not @odd_rows.has(row)
        and @counts[row] * format.unit_size() == format.amount(old @digits, row)
    } else {
      @odd_rows.has(row)
    }
  }

  spec given = @digits
  padded = row_count.round_up(group)
  @counts.grow_to(padded, 0)
  @digits.grow_to(lanes * padded, 0)
  @digits[lanes * row_count..lanes * padded].fill(0)
  @odd_rows.clear()
  if not add_up_all(@digits[..lanes * padded], format, edit @counts[..padded]) {
    find_odd_rows(@digits[..lanes * row_count], format, edit @odd_rows)
    for row in @odd_rows { @counts[row] = 0 }
  }

  prove every row in 0..row_count {
    if format.are_digits(given, row) {
      not @odd_rows.has(row) and @counts[row] == value(given, format.places, lanes * row, lanes)
    } else {
      @odd_rows.has(row) and @counts[row] == 0
    }
  }

  if format.places > money.places { round_all(edit @counts[..row_count], format.places) }
}

fn round_all(edit counts: [u64], places: Places) {
  require places > money.places
  claim every row, count in counts { count == in_billionths((old counts)[row], places) }
  claim every row, count in counts { (old counts)[row] > 0 or count == 0 }

  step = u64(10).pow(places - money.places)
  for edit count in counts { count = (count + step / 2) / step }
}

// The 16 of these from n keep the last n lanes, and clear the rest.
const keep: List<u8> = List.filled_by(256 + lanes, at => if at < lanes { u8(0) } else { u8(255) })

// Whether a row's lanes have been lined up from these bytes.
pub spec fn Format.has_lanes(self, digits: [u8], row: Int, text: [u8]) -> Bool {
  @min_size <= text.size <= @max_size
    and 0 <= row
    and lanes * (row + 1) <= digits.size
    and every k in 0..lanes {
      digits[lanes * row + k]
        == if k < lanes - text.size { 0 } else { text[k - lanes + text.size] ^ @zeros[k] }
    }
}

pub spec fn Format.are_digits(self, digits: [u8], row: Int) -> Bool {
  0 <= row
    and lanes * (row + 1) <= digits.size
    and every k in 0..lanes { digits[lanes * row + k] <= @largest[k] }
}

// What a row's lanes come to, in billionths.
pub spec fn Format.amount(self, digits: [u8], row: Int) -> Int {
  in_billionths(value(digits, @places, lanes * row, lanes), @places)
}

pub inline fn Format.allows(self, size: Int) -> Bool { @min_size <= size <= @max_size }

// Puts the digits of the `size` bytes before `end` in the lanes. Returns whether they're a cost in
// this format, given that it allows their size.
pub inline fn Format.line_up(self, text: [u8], end: Size, size: u8, edit out: [u8]) -> Bool {
  require out.size == lanes
  claim if @allows(size) {
    size <= end <= text.size and @has_lanes(out, 0, text[end - size..end])
  }

  claim if result { @are_digits(out, 0) }

  var lined_up = [u8(0); lanes]
  for k in 0..lanes {
    lined_up[k] = (text[end - lanes + k] ^ @zeros[k]) & keep[Int(size) + k]
  }

  for k in 0..lanes { out[k] = lined_up[k] }
  @fits(lined_up)
}

inline fn Format.fits(self, part: [u8]) -> Bool {
  require part.size == lanes
  claim result == every k in 0..lanes { part[k] <= @largest[k] }

  masks.bitmask_x16(k => part[k] > @largest[k]) == 0
}

// Returns how many digits and points there are from `start`, if a cost could be that long.
pub inline fn Format.size_at(self, text: [u8], start: Size) -> u8? {
  claim if result is some(size) { @allows(size) }

  others = masks.bitmask_x32(k => ((text[start + k] ^ '0') > 9) & (text[start + k] != '.'))
  size = masks.first_set_bit(others)
  if @allows(size) { u8(size) } else { none }
}

simd fn line_up_all(column: Column, format: Format, edit digits: [u8], edit sides: [Side]) {
  require digits.size == lanes * sides.size
  claim every row, side in sides { is_lined_up(format, digits, row, column.cell(row), side) }

  for row in 0..sides.size {
    sides[row] = line_up_one(column, row, format, edit digits.chunk(row, lanes))
  }
}

inline fn line_up_one(column: Column, row: Size, format: Format, edit out: [u8]) -> Side {
  require out.size == lanes
  claim is_lined_up(format, out, 0, column.cell(row), result)

  (start, end) = column.bounds(row)
  is_credit = column.buffer[start] == '-'
  size = end - start - Int(is_credit)
  if format.allows(size) {
    _ = format.line_up(column.buffer, end, u8(size), edit out)
  } else {
    out.fill(255)
  }

  if is_credit { :credits } else { :charges }
}

// Whether a row has a cell's digits and the side that its sign says, unless it's marked as odd.
pub spec fn is_lined_up(format: Format, digits: [u8], row: Int, cell: [u8], side: Side) -> Bool {
  0 <= row
    and lanes * (row + 1) <= digits.size
    and (digits[lanes * row] == 255
      or (format.has_lanes(digits, row, unsigned(cell)) and (side is :credits) == (cell[0] == '-')))
}

// Returns false if any lane isn't a digit.
simd fn add_up_all(digits: [u8], format: Format, edit counts: [u64]) -> Bool {
  require digits.size == lanes * counts.size, counts.size % group == 0
  claim every row, count in counts { count == value(digits, format.places, lanes * row, lanes) }
  claim if result {
    every row in 0..counts.size { format.are_digits(digits, row) }
  }

  var wrong: u64 = 0
  for batch in 0..counts.size / group {
    invariant if wrong == 0 {
      every row in 0..group * batch { format.are_digits(digits, row) }
    }

    first = group * batch
    part = digits[lanes * first..][..group * lanes]
    misfits = masks.bitmask_x64(k => part[k] > format.largest[k])

    wrong |= misfits
    found = add_up_group(part, format)
    prove every k in 0..group {
      found[k] == value(digits, format.places, lanes * (first + k), lanes)
    } by {
      same_value(part, lanes * k, digits, lanes * (first + k), format.places, lanes)
    }

    for k in 0..group { counts[first + k] = found[k] }
  }

  wrong == 0
}

inline fn add_up_group(part: [u8], format: Format) -> [u64; group] {
  require part.size == group * lanes
  claim every k in 0..group { result[k] == value(part, format.places, lanes * k, lanes) }

  var pairs = [u16(0); 32], fours = [u32(0); 16], eights = [u64(0); 8], counts = [u64(0); group]
  for k in 0..32 {
    invariant every done in 0..k { pairs[done] == value(part, format.places, 2 * done, 2) }

    pairs[k] = u16(part[2 * k]) * format.pair_radixes[k] + part[2 * k + 1]
  }

  for k in 0..16 {
    invariant every done in 0..k { fours[done] == value(part, format.places, 4 * done, 4) }

    proof value_joins(part, format.places, 4 * k, 2, 2)
    fours[k] = u32(pairs[2 * k]) * format.four_radixes[k] + pairs[2 * k + 1]
  }

  for k in 0..8 {
    invariant every done in 0..k { eights[done] == value(part, format.places, 8 * done, 8) }

    proof value_joins(part, format.places, 8 * k, 4, 4)
    eights[k] = u64(fours[2 * k]) * format.eight_radixes[k] + fours[2 * k + 1]
  }

  for k in 0..group {
    proof value_joins(part, format.places, lanes * k, 8, 8)
    proof same_radix(format.places, 8, lanes * k + 8, 8)
    counts[k] = u64(u32(eights[2 * k])) * format.last_radix + eights[2 * k + 1]
  }

  counts
}

simd fn find_odd_rows(digits: [u8], format: Format, edit odd_rows: List<Size>) {
  require odd_rows.is_empty()
  claim lists_odd_rows(odd_rows, format, digits, digits.size / lanes)

  for row in 0..digits.size / lanes {
    part = digits[lanes * row..][..lanes]
    if not format.fits(part) { odd_rows.push(row) }
  }
}
