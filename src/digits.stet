// Reads the costs of a block together, if they're written in the bill's usual way: perhaps a minus,
// some digits, and a fixed number of decimal places.
import masks
import ./cells { Column }
import ./money
import ./names { Side }

// Each cost is lined up at the right of this many lanes, and four are read at once.
pub const lanes = 16
const group = 4

// A cost with no more than this many digits before its point is in range.
const max_whole_digits = 9

type CostSize = Int where 1 <= it <= lanes
pub type Places = Int where 0 <= it <= lanes - 2

// The radixes of one, two and four lanes.
type OneRadix = u8 where it <= 10
type TwoRadix = u8 where it <= 100
type FourRadix = u16 where it <= 10_000

// The point is read as a digit that can only be zero, and whose radix is one.
pub type Format {
  pub readonly places: Places,
  min_size: CostSize,
  max_size: CostSize,
  zeros: [u8; lanes] = ['0'; lanes],  // How each lane's zero is written.
  largest: [u8; group * lanes] = [0; group * lanes],

  // The radix of the second in each two lanes, pairs, fours and eights.
  pair_radixes: [OneRadix; 32] = [0; 32],
  four_radixes: [TwoRadix; 16] = [0; 16],
  eight_radixes: [FourRadix; 8] = [0; 8],
  last_radix: u32,
}

pub fn Format.new(places: Places) -> Format {
  point = if places == 0 { none } else { some(lanes - 1 - places) }
  tail = if places == 0 { 0 } else { places + 1 }
  var format = Format {
    places,
    min_size: tail + 1,
    max_size: min(tail + max_whole_digits, lanes),
    last_radix: u32(radix_of(8, 8, point)),
  }

  if point is some(lane) { format.zeros[lane] = '.' }
  for k, edit digit in format.largest { digit = u8(radix_of(k, 1, point) - 1) }
  for k, edit radix in format.pair_radixes { radix = OneRadix(radix_of(2 * k + 1, 1, point)) }
  for k, edit radix in format.four_radixes { radix = TwoRadix(radix_of(4 * k + 2, 2, point)) }
  for k, edit radix in format.eight_radixes { radix = FourRadix(radix_of(8 * k + 4, 4, point)) }
  format
}

// Returns the radix of `count` lanes together.
fn radix_of(first: Size, count: Size, point: Int?) -> Int {
  has_point = point is some(lane) and 0 <= lane - first % lanes < count
  Int(10).pow(count - Int(has_point))
}

// Its lists can be used again for the next block. They may have more items than it has rows.
pub type Costs {
  // Each cost without its sign, in the format's last place, or in billionths if that's smaller.
  pub readonly counts: List<u64> = [],
  pub sides: List<Side> = [],

  // The rows that aren't in the format, in order. Their counts are zero.
  pub readonly odd_rows: List<Size> = [],
  pub digits: List<u8> = [],
}

pub fn Costs.new() -> Costs { Costs {} }

pub fn Costs.read(edit self, column: Column, row_count: Size, format: Format) {
  @sides.grow_to(row_count, :charges)
  @digits.grow_to(lanes * row_count, 0)
  line_up_all(column, format, edit @digits[..lanes * row_count], edit @sides[..row_count])
  @add_up(row_count, format)
}

pub fn Costs.is_odd(self, row: Size) -> Bool {
  @odd_rows.get(@odd_rows.partition_point(odd => odd < row)) == row
}

// Works out the counts and the odd rows, from digits that have been lined up.
pub fn Costs.add_up(edit self, row_count: Size, format: Format) {
  padded = row_count.round_up(group)
  @counts.grow_to(padded, 0)
  @digits.grow_to(lanes * padded, 0)
  @digits[lanes * row_count..lanes * padded].fill(0)
  @odd_rows.clear()
  if not add_up_all(@digits[..lanes * padded], format, edit @counts[..padded]) {
    find_odd_rows(@digits[..lanes * padded], format, edit @odd_rows)
    for row in @odd_rows { @counts[row] = 0 }
  }

  if format.places > money.places {
    step = u64(10).pow(format.places - money.places)
    for edit count in @counts[..row_count] { count = (count + step / 2) / step }
  }
}

// The 16 of these from n keep the last n lanes, and clear the rest.
const keep: List<u8> = List.filled_by(256 + lanes, at => if at < lanes { u8(0) } else { u8(255) })

inline fn Format.allows(self, size: Int) -> Bool { @min_size <= size <= @max_size }

// Puts the digits of the `size` bytes before `end` in the lanes. Returns whether they're a cost in
// this format, given that it allows their size.
pub inline fn Format.line_up(self, text: [u8], end: Size, size: u8, edit out: [u8]) -> Bool {
  require out.size == lanes

  var lined_up = [u8(0); lanes]
  for k in 0..lanes {
    lined_up[k] = (text[end - lanes + k] ^ @zeros[k]) & keep[Int(size) + k]
  }

  for k in 0..lanes { out[k] = lined_up[k] }
  masks.bitmask_x16(k => lined_up[k] <= @largest[k]) == 0xffff
}

// Returns how many digits and points there are from `start`, if a cost could be that long.
pub inline fn Format.size_at(self, text: [u8], start: Size) -> u8? {
  others = masks.bitmask_x32(k => ((text[start + k] ^ '0') > 9) & (text[start + k] != '.'))
  size = masks.first_set_bit(others)
  if @allows(size) { u8(size) } else { none }
}

simd fn line_up_all(column: Column, format: Format, edit digits: [u8], edit sides: [Side]) {
  require digits.size == lanes * sides.size

  for row, edit side in sides {
    (start, end) = column.bounds(row)
    is_credit = column.buffer[start] == '-'
    side = if is_credit { :credits } else { :charges }
    size = end - start - Int(is_credit)
    edit out = digits.chunk(row, lanes)
    if format.allows(size) {
      _ = format.line_up(column.buffer, end, u8(size), edit out)
    } else {
      out.fill(255)
    }
  }
}

// Returns false if any lane isn't a digit.
simd fn add_up_all(digits: [u8], format: Format, edit counts: [u64]) -> Bool {
  require digits.size == lanes * counts.size, counts.size % group == 0

  var wrong: u64 = 0
  for row in 0..counts.size by group {
    part = digits[lanes * row..][..group * lanes]
    wrong |= masks.bitmask_x64(k => part[k] > format.largest[k])
    var pairs = [u16(0); 32], fours = [u32(0); 16], eights = [u64(0); 8]
    for k in 0..32 {
      pairs[k] = u16(part[2 * k]) * format.pair_radixes[k] + part[2 * k + 1]
    }

    for k in 0..16 {
      fours[k] = u32(pairs[2 * k]) * format.four_radixes[k] + pairs[2 * k + 1]
    }

    for k in 0..8 {
      eights[k] = u64(fours[2 * k]) * format.eight_radixes[k] + fours[2 * k + 1]
    }

    for k in 0..group {
      counts[row + k] = u64(u32(eights[2 * k])) * format.last_radix + eights[2 * k + 1]
    }
  }

  wrong == 0
}

simd fn find_odd_rows(digits: [u8], format: Format, edit odd_rows: List<Size>) {
  for row in 0..digits.size / lanes {
    part = digits[lanes * row..][..lanes]
    if masks.bitmask_x16(k => part[k] > format.largest[k]) != 0 { odd_rows.push(row) }
  }
}
