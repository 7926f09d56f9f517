// Finds the cells in a block of CSV text, 64 bytes at a time. It only accepts rows that the csv
// library would read in the same way, and leaves anything unusual to that.
import masks

// A block is small enough to stay in the processor's cache, and for two bytes to hold a position.
pub const max_block = 65_408
pub type BlockSize = Int where 1 <= it <= max_block

// A block starts at `margin` in its buffer, which has room to look past any position.
pub const margin = 64
pub const buffer_size = margin + 65_536 + 1024

// Position 1 is the block's first byte, so that 0 can stand for the line break before it.
pub const origin = margin - 1

pub type Cells {
  // The positions of the line break before the first row, and of the comma or line break after each
  // cell.
  ends: List<u16> = [],
  column_count: Size = 1,
  pub readonly row_count: Size = 0,
  pub readonly line_count: Size = 0,
  pub readonly has_doubled_quotes: Bool = false,
  has_crs: Bool = false,  // Every row ends in CR LF.
  is_bare: Bool = true,   // There are no quotes, control characters or characters beyond ASCII.
}

pub fn Cells.new() -> Cells { Cells {} }

// The offset in the block at which a row starts, or the last one ends.
pub fn Cells.offset_of(self, row: Size) -> Size { @ends[row * @column_count] }

// Finds the whole rows from offset `from` up to `size`. Returns false if there are none, or if
// they aren't all well-formed rows of `column_count` cells with the same line ending.
pub fn Cells.split(
  edit self,
  buffer: [u8],
  from: Size,
  size: BlockSize,
  column_count: Size,
) -> Bool {
  require buffer.size == buffer_size, from < size

  @ends.grow_to(size + 2 * 64, 0)
  @ends[0] = u16(from)
  @column_count = column_count
  if @is_bare {
    (count, lows, quotes) = find_bare(buffer, from, size, edit @ends)
    (@row_count, @line_count, @has_crs, @has_doubled_quotes) = (lows, lows, false, false)

    // If every low byte ends a row, then they're all line breaks.
    if quotes == 0 and @has_even_rows(buffer, count) { return true }
  }

  found = find_any(buffer, from, size, edit @ends)
  (@row_count, @has_doubled_quotes) = (found.rows, found.has_doubled_quotes)
  (@has_crs, @is_bare) = (found.crlfs > 0, found.is_bare)
  if not found.is_valid or (@has_crs and found.crlfs != found.rows) { return false }
  if not @has_even_rows(buffer, found.count) { return false }
  text = buffer[margin + from..margin + @offset_of(@row_count)]
  @line_count = if found.has_quoted_lines { text.count(byte => byte == '\n') } else { found.rows }
  found.is_ascii or text.utf8() is not none
}

fn Cells.has_even_rows(self, buffer: [u8], end_count: Size) -> Bool {
  require buffer.size == buffer_size

  if @row_count == 0 or @row_count * @column_count >= end_count { return false }
  ends = @ends[..@row_count * @column_count + 1]
  var at = @column_count
  while at < ends.size {
    if buffer[origin + ends[at]] != '\n' { return false }
    at += @column_count
  }

  true
}

// Returns a bit for each of the 64 bytes from `at` that passes the test.
inline fn bits_where(buffer: [u8], at: Size, test: fn(u8) -> Bool) -> u64 {
  require margin + at + 64 <= buffer.size

  masks.bitmask_x64(k => test(buffer[margin + at + k]))
}

// Returns a bit for each of the 64 bytes from `at` that's in the block.
inline fn bits_within(at: Size, size: Size) -> u64 {
  require at < size

  u64.max_value() >> max(64 - (size - at), 0)
}

// Writing a few ends whether or not they're there saves a branch that can't be predicted.
const usual_ends = 5

inline fn add_ends(bits: u64, at: Size, edit ends: [u16], edit count: Size) {
  require at < max_block

  edit next = ends[count..][..64]
  var rest = bits
  for k in 0..usual_ends {
    next[k] = u16(at + 1 + masks.first_set_bit(rest))
    rest = masks.clear_first_set_bit(rest)
  }

  if rest != 0 {
    for k in usual_ends..bits.count_ones() {
      next[k] = u16(at + 1 + masks.first_set_bit(rest))
      rest = masks.clear_first_set_bit(rest)
    }
  }

  count += bits.count_ones()
}

// Takes every low byte for a line break. That's a control character up to CR, or a byte beyond
// ASCII. Returns the number of ends and of low bytes, and some bits if there are quotes.
simd fn find_bare(
  buffer: [u8],
  from: Size,
  size: BlockSize,
  edit ends: [u16],
) -> (Size, Size, u64) {
  require buffer.size == buffer_size, from < size

  var count: Size = 1, low_count: Size = 0, quotes: u64 = 0
  last = from + (size - from - 1) / 64 * 64
  for at in from..last by 64 {
    lows = bits_where(buffer, at, byte => i8.wrap(byte) <= '\r')
    add_ends(lows | bits_where(buffer, at, byte => byte == ','), at, edit ends, edit count)
    low_count += lows.count_ones()
    quotes |= bits_where(buffer, at, byte => byte == '"')
  }

  within = bits_within(last, size)
  lows = bits_where(buffer, last, byte => i8.wrap(byte) <= '\r') & within
  add_ends(
    lows | (bits_where(buffer, last, byte => byte == ',') & within),
    last,
    edit ends,
    edit count,
  )
  quotes |= bits_where(buffer, last, byte => byte == '"') & within
  (count, low_count + lows.count_ones(), quotes)
}

data Found {
  count: Size,
  rows: Size,
  crlfs: Size,
  is_valid: Bool,
  is_bare: Bool,
  is_ascii: Bool,
  has_doubled_quotes: Bool,
  has_quoted_lines: Bool,
}

simd fn find_any(buffer: [u8], from: Size, size: BlockSize, edit ends: [u16]) -> Found {
  require buffer.size == buffer_size, from < size

  var count: Size = 1, rows: Size = 0, crlfs: Size = 0
  var wrong: u64 = 0, unusual: u64 = 0, high: u64 = 0, doubled: u64 = 0, quoted_lines: u64 = 0

  // These are the masks of the previous 64 bytes.
  var was_inside: u64 = 0, old_ends = u64(1) << 63, old_closing: u64 = 0, old_crs: u64 = 0
  for at in from..size by 64 {
    within = bits_within(at, size)
    quotes = bits_where(buffer, at, byte => byte == '"') & within
    line_breaks = bits_where(buffer, at, byte => byte == '\n') & within
    inside = odd_so_far(quotes) ^ if was_inside >> 63 == 1 { u64.max_value() } else { 0 }
    outside = within & ~inside
    crs = bits_where(buffer, at, byte => byte == '\r') & outside
    cell_ends = (line_breaks | bits_where(buffer, at, byte => byte == ',')) & outside
    (opening, closing) = (quotes & inside, quotes & outside)
    (after_closing, after_cr) = (next_bits(closing, old_closing), next_bits(crs, old_crs))

    // A quote opens at the start of a cell and closes at its end, unless it's doubled.
    wrong |= opening & ~(next_bits(cell_ends, old_ends) | after_closing)
    wrong |= after_closing & within & ~(cell_ends | crs | opening)
    wrong |= after_cr & within & ~line_breaks

    add_ends(cell_ends, at, edit ends, edit count)
    rows += (line_breaks & outside).count_ones()
    crlfs += (line_breaks & after_cr).count_ones()
    doubled |= opening & after_closing
    quoted_lines |= line_breaks & inside
    high |= bits_where(buffer, at, byte => byte >= 128) & within
    unusual |= quotes | (bits_where(buffer, at, byte => byte <= '\r') & within & ~line_breaks)
    (was_inside, old_ends, old_closing, old_crs) = (inside, cell_ends, closing, crs)
  }

  Found {
    count,
    rows,
    crlfs,
    is_valid: wrong == 0,
    is_bare: unusual | high == 0,
    is_ascii: high == 0,
    has_doubled_quotes: doubled != 0,
    has_quoted_lines: quoted_lines != 0,
  }
}

// Sets each bit that has an odd number of set bits at or below it.
inline fn odd_so_far(bits: u64) -> u64 {
  var odd = bits
  for step in 0..6 { odd ^= odd <<% (1 << step) }
  odd
}

// Moves each bit to the byte after it.
inline fn next_bits(bits: u64, earlier: u64) -> u64 { (bits <<% 1) | (earlier >> 63) }

// One cell of each row.
pub data Column {
  buffer: [u8],
  ends: [u16],
  step: Size,
  has_crs: Bool,  // Each cell is followed by a CR.
} where buffer.size == buffer_size

pub fn Cells.column(self, buffer: [u8], index: Size) -> Column {
  require buffer.size == buffer_size

  has_crs = @has_crs and index == @column_count - 1
  Column { buffer, ends: @ends[index..], step: @column_count, has_crs }
}

// Where a cell starts and ends, without its outer quotes.
pub spec fn Column.span(self, row: Int) -> (Int, Int) {
  at = row * @step
  if not (0 <= at < @ends.size - 1) { return (0, 0) }
  (start, end) = (origin + 1 + @ends[at], origin + @ends[at + 1] - Int(@has_crs))
  if @buffer[start] == '"' { (start + 1, end - 1) } else { (start, end) }
}

pub spec fn Column.cell(self, row: Int) -> [u8] {
  (start, end) = @span(row)
  if 0 <= start <= end <= @buffer.size { @buffer[start..end] } else { [] }
}

// Returns where a cell starts and ends in the buffer, with any quotes.
inline fn Column.outer_bounds(self, row: Size) -> (Size, Size) {
  at = row * @step
  (origin + 1 + @ends[at], origin + @ends[at + 1] - Int(@has_crs))
}

// The same, without its outer quotes. Any quotes inside it are still doubled.
pub inline fn Column.bounds(self, row: Size) -> (Size, Size) {
  claim result.0 == @span(row).0 and result.1 == @span(row).1

  (start, end) = @outer_bounds(row)
  if @buffer[start] != '"' { return (start, end) }
  (start + 1, end - 1)
}

// Returns what's within a cell's bounds, without spaces around it.
pub fn Column.text(self, row: Size) -> Str {
  claim result == @cell(row).trim()

  (start, end) = @bounds(row)
  @buffer[start..end].trim().utf8() else panic("the block is UTF-8")
}

// Returns the first row after `first` whose cell may differ from that one's, or else `end`.
pub fn Column.end_of_run(self, first: Size, end: Size) -> Size {
  require first < end
  claim first < result <= end and every row in first..result { @cell(row) == @cell(first) }

  (start, stop) = @outer_bounds(first)

  // Two words cover the cell and the byte that ends it.
  last_word = stop + 1 - start - 8
  if not (0 <= last_word <= 8) { return first + 1 }
  (head, tail) = (@buffer.load_le64(start), @buffer.load_le64(start + last_word))
  for row in first + 1..end {
    (at, until) = @outer_bounds(row)
    if until - at != stop - start { return row }
    if @buffer.load_le64(at) != head or @buffer.load_le64(at + last_word) != tail { return row }
  }

  end
}
