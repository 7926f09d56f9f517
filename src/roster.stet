// Reads rows by recognizing them. Most exports list the same rows in the same order every day, with
// only the date and the cost changed, and some rows left out.
//
// A record holds the rest of a row that has been read in full. A later row with the same bytes, a
// date that has been read and a cost that's all digits is just as valid, and is for the same layer.
// So it needn't be split into cells, checked or looked up. The records form a ring, in the order
// that they're expected, and a wrong guess about that only costs time.
import masks
import cpu/simd512
import ./cells { BlockSize, margin }
import ./digits { Format, lanes }

part proofs/roster

pub const date_size = 10

// A row is its head, its date, its lead, its cost and its tail. A minus is the end of the lead, and
// the line ending is part of the tail. The cost is in the bill's format.
pub data Row { head: [u8], lead: [u8], cost_size: u8, tail: [u8], layer: u32 }

// The part of a row that has to be the same again.
pub data Pattern { head: List<u8>, lead: List<u8>, tail: List<u8>, layer: u32 }

pub spec fn Row.pattern(self) -> Pattern {
  Pattern { head: @head, lead: @lead, tail: @tail, layer: @layer }
}

// A row that's been recognized, and its offset in the block.
pub spec data Sighting { pattern: Pattern, start: Int, cost_size: Int }

pub spec fn Sighting.cost_at(self) -> Int {
  margin + @start + @pattern.head.size + date_size + @pattern.lead.size
}

// The offset after the first `count` rows.
pub spec fn end_of(seen: [Sighting], count: Int, from: Int) -> Int {
  if not (0 < count <= seen.size) { return from }
  row = seen[count - 1]
  row.cost_at() + row.cost_size + row.pattern.tail.size - margin
}

// Whether the buffer has just the pattern's bytes there, around this date and the cost.
pub spec fn Sighting.is_in(self, buffer: [u8], date: [u8]) -> Bool {
  date_at = margin + @start + @pattern.head.size
  @cost_size > 0
    and appears_at(buffer, @pattern.head, margin + @start)
    and appears_at(buffer, date, date_at)
    and appears_at(buffer, @pattern.lead, date_at + date_size)
    and appears_at(buffer, @pattern.tail, @cost_at() + @cost_size)
}

// The cost, without its sign.
pub spec fn Sighting.digits(self, buffer: [u8]) -> [u8] {
  if 0 <= @cost_at() <= @cost_at() + @cost_size <= buffer.size {
    buffer[@cost_at()..@cost_at() + @cost_size]
  } else {
    []
  }
}

// Whether these rows follow each other from offset `from`, with no byte left out.
pub spec fn are_in(seen: [Sighting], buffer: [u8], from: Int, date: [u8]) -> Bool {
  every at, row in seen {
    row.start == end_of(seen, at, from) and row.is_in(buffer, date)
  }
}

// Where each field is in a record. The text is the head, the lead and the tail.
const next_at = 0    // The next record in the ring.
const likely_at = 4  // The record whose row came next last time, which is tried first.
const layer_at = 8
const head_size_at = 12
const lead_size_at = 13
const tail_size_at = 14
const cost_size_at = 15
const text_at = 16

// The records are followed by this many spare bytes, so that each can be read as if it were the
// longest.
const spare = text_at + 3 * 255 + 64

// A row is looked for in this many records.
const reach = 32

// A tail of up to four bytes, as a number.
data ShortTail { bytes: u32, mask: u32 }

fn Row.short_tail(self) -> ShortTail? {
  claim if result is some(tail) { tail.is_for(@pattern()) }

  if not @head.is_empty() or @tail.size > 4 { return none }
  ShortTail { bytes: u32(@tail.load_le64_padded()), mask: u32((u64(1) << (8 * @tail.size)) - 1) }
}

pub type Roster {
  records: List<u8> = List.filled(spare, 0),
  starts: List<u32?> = [],        // Each layer's latest record.
  last: u32 = 0,                  // The record of the row before the next.
  usual_tail: ShortTail? = none,  // The tail of every record, if none has a head.
  count: Size = 0,
  added: Size = 0,    // The records that have been added since they were put in order,
  matched: Size = 0,  // and the rows that have been recognized.
  pub readonly format: ProofOnly<Format>,
  // By where each record starts.
  pub readonly patterns: ProofOnly<SpecMap<u32, Pattern>> = proof_only(SpecMap<u32, Pattern>()),
}
  claim is_ring(@records, @patterns, @format)
  claim if @count == 0 {
    @patterns.size() == 0 and @last == 0 and @records.size == spare
  } else {
    @patterns.has(@last)
  }
  claim every found in @starts {
    if found is some(start) { @patterns.has(start) }
  }
  claim if @usual_tail is some(tail) {
    every _, pattern in @patterns { tail.is_for(pattern) }
  }

pub fn Roster.new(format: ProofOnly<Format>) -> Roster {
  claim identical(result.format, format) and result.patterns.size() == 0

  Roster { format }
}

pub spec fn Roster.has(self, pattern: Pattern) -> Bool {
  any _, each in @patterns { each == pattern }
}

// Whether it has learned nothing that an earlier roster didn't know.
pub spec fn Roster.is_within(self, earlier: Roster) -> Bool {
  identical(@format, earlier.format) and every _, pattern in @patterns { earlier.has(pattern) }
}

// Whether `layers` and `digits` have each row's layer and its cost, which is all digits.
pub spec fn are_read(
  seen: [Sighting],
  buffer: [u8],
  format: Format,
  layers: [u32],
  digits: [u8],
) -> Bool {
  seen.size <= layers.size and every at, row in seen {
    layers[at] == row.pattern.layer
      and format.has_lanes(digits, at, row.digits(buffer))
      and format.are_digits(digits, at)
  }
}

// The rows are read this many at a time.
pub const batch = 256

// Reads rows with this date from offset `from` in a block, for as long as they're recognized. Fills
// in their layers and their costs' digits, and returns their number and the offset after them.
pub simd fn Roster.read(
  edit self,
  buffer: [u8],
  from: Size,
  size: BlockSize,
  date: [u8; date_size],
  format: Format,
  edit layers: [u32],
  edit digits: [u8],
) -> (Size, Size, ProofOnly<List<Sighting>>) {
  require buffer.size == cells.buffer_size, from <= size
  require layers.size == batch, digits.size == lanes * batch
  proved require identical(format, @format)
  claim @is_within(old self)
  claim result.0 == result.2.size
    and result.1 == end_of(result.2, result.0, from)
    and result.1 <= size

  // Each row that it takes is one that it was taught, but for the date and the cost's digits.
  claim are_in(result.2, buffer, from, date)
    and every row in result.2 { (old self).has(row.pattern) }
  claim are_read(result.2, buffer, format, layers, digits)

  simd512.enable()

  // Once it has paid for itself, put the records in order, so that they're fetched ahead.
  if @matched > @count and @added > @count / 32 { @put_in_order() }
  if @count == 0 { return (0, from, proof_only([])) }

  // Most exports start each row with its date and end it with its cost, and that has its own code.
  (row_count, end, seen) = if @usual_tail is some(tail) {
    @recognize(buffer, from, size, date, format, some(tail), edit layers, edit digits)
  } else {
    @recognize(buffer, from, size, date, format, none, edit layers, edit digits)
  }

  @matched += row_count
  (row_count, end, seen)
}

// If there's a `usual_tail`, every record has that tail, and no head.
inline fn Roster.recognize(
  edit self,
  buffer: [u8],
  from: Size,
  size: BlockSize,
  date: [u8; date_size],
  format: Format,
  usual_tail: ShortTail?,
  edit layers: [u32],
  edit digits: [u8],
) -> (Size, Size, ProofOnly<List<Sighting>>) {
  proved require identical(format, @format)
    and usual_tail == @usual_tail
    and @count > 0
    and from <= size
  claim identical(@patterns, old @patterns) and identical(@format, old @format)
  claim result.0 == result.2.size
    and result.1 == end_of(result.2, result.0, from)
    and result.1 <= size
  claim are_in(result.2, buffer, from, date) and every row in result.2 { @has(row.pattern) }
  claim are_read(result.2, buffer, format, layers, digits)

  edit records = @records[..]
  spec patterns = @patterns
  spec var seen = List<Sighting>()
  var at = from, last = @last, start = records.load_le32(last + likely_at)
  var row_count = 0, skipped = 0
  while row_count < batch {
    invariant is_ring(records, patterns, format) and patterns.has(start) and patterns.has(last)

    // The rows so far follow each other up to `at`, and their layers and digits are filled in.
    invariant row_count == seen.size and at == end_of(seen, row_count, from) and at <= size
    invariant are_in(seen, buffer, from, date) and are_read(seen, buffer, format, layers, digits)

    records.prefetch(Int(start) + 1024)
    record = records[Int(start)..Int(start) + spare]
    spec pattern = patterns[start]
    proof record_is_found(records, patterns, format, start)
    head = if usual_tail is none { Int(record[head_size_at]) } else { 0 }
    (lead, date_at) = (Int(record[lead_size_at]), margin + at + head)
    onward = record.load_le32(next_at)
    if is_same(buffer, date_at + date_size, record, text_at + head, lead)
        and (head == 0 or is_same(buffer, margin + at, record, text_at, head)) {
      // A cost is usually as long as it was, and guessing that lets the next row start at once.
      (cost_size, tail) = (record[cost_size_at], Int(record[tail_size_at]))
      cost_end = date_at + date_size + lead + cost_size
      if has_tail(buffer, cost_end, record, text_at + head + lead, usual_tail, proof_only(pattern))
          and format.line_up(buffer, cost_end, cost_size, edit digits.chunk(row_count, lanes)) {
        end = cost_end + tail - margin
        if end > size or not has_date(buffer, date_at, date) { break }
        layers[row_count] = record.load_le32(layer_at)
        spec row = Sighting { pattern, start: at, cost_size }
        spec seen = seen + [row]
        (at, last, start, skipped) = (end, start, record.load_le32(likely_at), 0)
        row_count += 1
        continue
      }

      if format.size_at(buffer, cost_end - cost_size) is some(actual) and actual != cost_size {
        set_cost_size(edit records, start, actual, proof_only(patterns), proof_only(format))
        continue
      }
    }

    if skipped >= reach { break }
    nearest = records.load_le32(last + next_at)
    proof record_is_found(records, patterns, format, last)
    (start, skipped) =
      (if skipped == 0 and start != nearest { nearest } else { onward }, skipped + 1)
    set_link(edit records, last, likely_at, start, proof_only(patterns), proof_only(format))
  }

  @last = last
  (row_count, at, proof_only(seen))
}

inline fn has_date(buffer: [u8], at: Size, date: [u8; date_size]) -> Bool {
  claim if result { appears_at(buffer, date, at) }

  buffer.load_le64(at) == date.load_le64(0) and buffer.load_le16(at + 8) == date.load_le16(8)
}

// The record's tail starts at `text`.
inline fn has_tail(
  buffer: [u8],
  at: Size,
  record: [u8],
  text: Size,
  usual_tail: ShortTail?,
  pattern: ProofOnly<Pattern>,
) -> Bool {
  proved require record.size > tail_size_at
    and record[tail_size_at] == pattern.tail.size
    and appears_at(record, pattern.tail, text)
  proved require if usual_tail is some(usual) { usual.is_for(pattern) }
  claim if result { appears_at(buffer, pattern.tail, at) }

  usual = usual_tail else return is_same(buffer, at, record, text, record[tail_size_at])
  buffer.load_le32(at) & usual.mask == usual.bytes
}

inline fn set_cost_size(
  edit records: [u8],
  start: u32,
  size: u8,
  patterns: ProofOnly<SpecMap<u32, Pattern>>,
  format: ProofOnly<Format>,
) {
  proved require is_ring(records, patterns, format) and patterns.has(start) and format.allows(size)
  claim is_ring(records, patterns, format)

  records[start + cost_size_at] = size
}

inline fn set_link(
  edit records: [u8],
  from: u32,
  field: Size,
  to: u32,
  patterns: ProofOnly<SpecMap<u32, Pattern>>,
  format: ProofOnly<Format>,
) {
  proved require is_ring(records, patterns, format) and patterns.has(from) and patterns.has(to)
  proved require field == next_at or field == likely_at
  claim is_ring(records, patterns, format)

  spec before = records
  records.store_le32(from + field, to)
  proof ring_is_kept(before, records, patterns, format, from)
}

inline fn is_same(buffer: [u8], at: Size, record: [u8], text: Size, size: Size) -> Bool {
  claim if result {
    at + size <= buffer.size
      and text + size <= record.size
      and every k in 0..size { buffer[at + k] == record[text + k] }
  }

  first = same_size(buffer, at, record, text)
  if first >= size { return true }
  if first < 64 { return false }
  var skip = 64
  while skip < size {
    invariant at + skip <= buffer.size
      and text + skip <= record.size
      and every k in 0..skip { buffer[at + k] == record[text + k] }

    same = same_size(buffer, at + skip, record, text + skip)
    if same < 64 { return skip + same >= size }
    skip += 64
  }

  true
}

// Returns how many of 64 bytes are the same, before the first that differs.
inline fn same_size(buffer: [u8], at: Size, record: [u8], text: Size) -> Size {
  require at + 64 <= buffer.size, text + 64 <= record.size
  claim result <= 64 and every k in 0..result { buffer[at + k] == record[text + k] }

  masks.first_set_bit(masks.bitmask_x64(k => buffer[at + k] != record[text + k]))
}

// Notes that a row came next, if its layer has a record. Returns false if it doesn't.
pub fn Roster.pass(edit self, layer: u32) -> Bool {
  claim identical(@patterns, old @patterns) and identical(@format, old @format)

  @last = (@starts.get(layer) else none) else return false
  true
}

// Whether a row that wasn't recognized should have a new record. It shouldn't if its record is
// right, and is only too far away.
pub fn Roster.needs(self, row: Row) -> Bool {
  var start = (@starts.get(row.layer) else none) else return true
  known = @row_at(start)
  if (known.head, known.lead, known.tail) != (row.head, row.lead, row.tail) { return true }
  for _ in 0..reach {
    if start == @last { return true }
    start = @records.load_le32(start + next_at)
  }

  false
}

// Expects this row after the last one from now on. A row that's too long for a record is ignored.
pub fn Roster.add(edit self, row: Row) {
  proved require @format.allows(row.cost_size)
  claim identical(@format, old @format)
  claim every _, pattern in @patterns { pattern == row.pattern() or (old self).has(pattern) }

  start = u32.of(@records.size - spare) else return
  if max(row.head.size, max(row.lead.size, row.tail.size)) > 255 { return }
  spec (before, known) = (@records, @patterns)
  next = if @count == 0 { start } else { @records.load_le32(@last + next_at) }
  add_record(edit @records, row, next)
  proof ring_grows(before, @records, known, @format, start, row.pattern())
  @patterns = proof_only(known.with_entry(start, row.pattern()))
  set_link(edit @records, @last, next_at, start, @patterns, @format)
  set_link(edit @records, @last, likely_at, start, @patterns, @format)
  @starts.grow_to(row.layer + 1, none)
  (@starts[row.layer], @last) = (start, start)
  tail = row.short_tail()
  @usual_tail = if @count == 0 or @usual_tail == tail { tail } else { none }
  @count += 1
  @added += 1
}

// The record takes the place of the spare bytes, and more are added after it.
fn add_record(edit records: List<u8>, row: Row, next: u32) {
  require records.size >= spare, max(row.head.size, max(row.lead.size, row.tail.size)) <= 255
  claim records.size == (old records).size + size_of(row.pattern())
  claim every at in 0..(old records).size - spare { records[at] == (old records)[at] }
  claim has_pattern(records, (old records).size - spare, row.pattern())
  claim word_at(records, (old records).size - spare + next_at) == next
  claim word_at(records, (old records).size - spare + likely_at) == next
  claim records[(old records).size - spare + cost_size_at] == row.cost_size

  start = records.size - spare
  lead_at = start + text_at + row.head.size
  tail_at = lead_at + row.lead.size
  records.grow_to(tail_at + row.tail.size + spare, 0)
  records[start + text_at..lead_at].copy_from(row.head)
  records[lead_at..tail_at].copy_from(row.lead)
  records[tail_at..tail_at + row.tail.size].copy_from(row.tail)
  records[start + head_size_at] = u8(row.head.size)
  records[start + lead_size_at] = u8(row.lead.size)
  records[start + tail_size_at] = u8(row.tail.size)
  records[start + cost_size_at] = row.cost_size
  records.store_le32(start + next_at, next)
  records.store_le32(start + likely_at, next)
  records.store_le32(start + layer_at, row.layer)
}

fn Roster.row_at(self, start: u32) -> Row {
  claim if @patterns.get(start) is some(pattern) {
    result.pattern() == pattern and @format.allows(result.cost_size)
  }

  record = @records[start..]
  lead_at = text_at + Int(record[head_size_at])
  tail_at = lead_at + record[lead_size_at]
  Row {
    head: record[text_at..lead_at],
    lead: record[lead_at..tail_at],
    cost_size: record[cost_size_at],
    tail: record[tail_at..][..record[tail_size_at]],
    layer: record.load_le32(layer_at),
  }
}

// Copies the ring into consecutive bytes, and drops the records that have been replaced.
fn Roster.put_in_order(edit self) {
  claim @is_within(old self)

  var ordered = Roster(@format), start = @last
  ordered.records.reserve_exact(@records.size + @records.size / 16)
  for _ in 0..@count {
    start = @records.load_le32(start + next_at)
    row = @row_at(start)
    if @starts[row.layer] == start { ordered.add(row) }
  }

  ordered.added = 0
  self = ordered
}
