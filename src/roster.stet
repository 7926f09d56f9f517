// Reads rows by recognizing them. Most exports list the same rows in the same order every day, with
// only the date and the cost changed, and some rows left out.
//
// A record holds the rest of a row that has been read in full. A later row with the same bytes, a
// date that has been read and a cost that's all digits is just as valid, and is for the same layer.
// So it needn't be split into cells, checked or looked up. The records form a ring, in the order
// that they're expected, and a wrong guess about that only costs time.
import masks
import cpu/simd512
import ./cells { BlockSize, margin }
import ./digits { Format, lanes }

pub const date_size = 10

// A row is its head, its date, its lead, its cost and its tail. A minus is the end of the lead, and
// the line ending is part of the tail. The cost is in the bill's format.
pub data Row { head: [u8], lead: [u8], cost_size: u8, tail: [u8], layer: u32 }

// Where each field is in a record. The text is the head, the lead and the tail.
const next_at = 0    // The next record in the ring.
const likely_at = 4  // The record whose row came next last time, which is tried first.
const layer_at = 8
const head_size_at = 12
const lead_size_at = 13
const tail_size_at = 14
const cost_size_at = 15
const text_at = 16

// The records are followed by this many spare bytes, so that each can be read as if it were the
// longest.
const spare = text_at + 3 * 255 + 64

// A row is looked for in this many records.
const reach = 32

// A tail of up to four bytes, as a number.
data ShortTail { bytes: u32, mask: u32 }

fn Row.short_tail(self) -> ShortTail? {
  if not @head.is_empty() or @tail.size > 4 { return none }
  ShortTail { bytes: u32(@tail.load_le64_padded()), mask: u32((u64(1) << (8 * @tail.size)) - 1) }
}

pub type Roster {
  records: List<u8> = List.filled(spare, 0),
  starts: List<u32?> = [],        // Each layer's latest record.
  last: u32 = 0,                  // The record of the row before the next.
  usual_tail: ShortTail? = none,  // The tail of every record, if none has a head.
  count: Size = 0,
  added: Size = 0,    // The records that have been added since they were put in order,
  matched: Size = 0,  // and the rows that have been recognized.
}

pub fn Roster.new() -> Roster { Roster {} }

// The rows are read this many at a time.
pub const batch = 256

// Reads rows with this date from offset `from` in a block, for as long as they're recognized. Fills
// in their layers and their costs' digits, and returns their number and the offset after them.
pub simd fn Roster.read(
  edit self,
  buffer: [u8],
  from: Size,
  size: BlockSize,
  date: [u8; date_size],
  format: Format,
  edit layers: [u32],
  edit digits: [u8],
) -> (Size, Size) {
  require buffer.size == cells.buffer_size, from <= size
  require layers.size == batch, digits.size == lanes * batch

  simd512.enable()
  if @count == 0 { return (0, from) }

  // Once it has paid for itself, put the records in order, so that they're fetched ahead.
  if @matched > @count and @added > @count / 32 { @put_in_order() }

  // Most exports start each row with its date and end it with its cost, and that has its own code.
  (row_count, end) = if @usual_tail is some(tail) {
    @recognize(buffer, from, size, date, format, some(tail), edit layers, edit digits)
  } else {
    @recognize(buffer, from, size, date, format, none, edit layers, edit digits)
  }

  @matched += row_count
  (row_count, end)
}

// If there's a `usual_tail`, every record has that tail, and no head.
inline fn Roster.recognize(
  edit self,
  buffer: [u8],
  from: Size,
  size: BlockSize,
  date: [u8; date_size],
  format: Format,
  usual_tail: ShortTail?,
  edit layers: [u32],
  edit digits: [u8],
) -> (Size, Size) {
  edit records = @records[..]
  (year, day) = (date.load_le64(0), date.load_le16(8))
  var at = from, last = @last, start = records.load_le32(last + likely_at)
  var row_count = 0, skipped = 0
  while row_count < batch {
    records.prefetch(Int(start) + 1024)
    edit record = records[Int(start)..Int(start) + spare]
    head = if usual_tail is none { Int(record[head_size_at]) } else { 0 }
    (lead, date_at) = (Int(record[lead_size_at]), margin + at + head)
    if is_same(buffer, date_at + date_size, record, text_at + head, lead)
        and (head == 0 or is_same(buffer, margin + at, record, text_at, head)) {
      // A cost is usually as long as it was, and guessing that lets the next row start at once.
      (cost_size, tail) = (record[cost_size_at], Int(record[tail_size_at]))
      cost_end = date_at + date_size + lead + cost_size
      has_tail = match usual_tail {
        some(usual) => buffer.load_le32(cost_end) & usual.mask == usual.bytes
        none => is_same(buffer, cost_end, record, text_at + head + lead, tail)
      }

      if has_tail
          and format.line_up(buffer, cost_end, cost_size, edit digits.chunk(row_count, lanes)) {
        end = cost_end + tail - margin
        if end > size { break }
        if buffer.load_le64(date_at) != year or buffer.load_le16(date_at + 8) != day { break }
        layers[row_count] = record.load_le32(layer_at)
        (at, last, start, skipped) = (end, start, record.load_le32(likely_at), 0)
        row_count += 1
        continue
      }

      if format.size_at(buffer, cost_end - cost_size) is some(actual) and actual != cost_size {
        record[cost_size_at] = actual
        continue
      }
    }

    if skipped >= reach { break }
    (onward, nearest) = (record.load_le32(next_at), records.load_le32(last + next_at))
    (start, skipped) =
      (if skipped == 0 and start != nearest { nearest } else { onward }, skipped + 1)
    records.store_le32(last + likely_at, start)
  }

  @last = last
  (row_count, at)
}

inline fn is_same(buffer: [u8], at: Size, record: [u8], text: Size, size: Size) -> Bool {
  same_size = masks.first_set_bit(masks.bitmask_x64(k => buffer[at + k] != record[text + k]))
  if same_size >= size { return true }
  if same_size < 64 { return false }
  var skip = 64
  while skip < size {
    differences = masks.bitmask_x64(k => buffer[at + skip + k] != record[text + skip + k])
    if differences != 0 { return skip + masks.first_set_bit(differences) >= size }
    skip += 64
  }

  true
}

// Notes that a row came next, if its layer has a record. Returns false if it doesn't.
pub fn Roster.pass(edit self, layer: u32) -> Bool {
  @last = (@starts.get(layer) else none) else return false
  true
}

// Whether a row that wasn't recognized should have a new record. It shouldn't if its record is
// right, and is only too far away.
pub fn Roster.needs(self, row: Row) -> Bool {
  var start = (@starts.get(row.layer) else none) else return true
  known = @row_at(start)
  if (known.head, known.lead, known.tail) != (row.head, row.lead, row.tail) { return true }
  for _ in 0..reach {
    if start == @last { return true }
    start = @records.load_le32(start + next_at)
  }

  false
}

// Expects this row after the last one from now on. A row that's too long for a record is ignored.
pub fn Roster.add(edit self, row: Row) {
  start = u32.of(@records.size - spare) else return
  if max(row.head.size, max(row.lead.size, row.tail.size)) > 255 { return }
  @records.truncate(start)
  next = if @count == 0 { start } else { @records.load_le32(@last + next_at) }
  for field in [next, next, row.layer] { @records.put_le32(field) }
  @records.extend([u8(row.head.size), u8(row.lead.size), u8(row.tail.size), row.cost_size])
  for part in [row.head, row.lead, row.tail] { @records.extend(part) }
  @records.grow_by(spare, 0)
  link(edit @records, @last, start)
  @starts.grow_to(row.layer + 1, none)
  (@starts[row.layer], @last) = (start, start)
  @usual_tail = if @count == 0 or @usual_tail == row.short_tail() { row.short_tail() } else { none }
  @count += 1
  @added += 1
}

fn link(edit records: [u8], from: u32, to: u32) {
  for field in [next_at, likely_at] { records.store_le32(from + field, to) }
}

fn Roster.row_at(self, start: u32) -> Row {
  record = @records[start..]
  lead_at = text_at + Int(record[head_size_at])
  tail_at = lead_at + record[lead_size_at]
  Row {
    head: record[text_at..lead_at],
    lead: record[lead_at..tail_at],
    cost_size: record[cost_size_at],
    tail: record[tail_at..][..record[tail_size_at]],
    layer: record.load_le32(layer_at),
  }
}

// Copies the ring into consecutive bytes, and drops the records that have been replaced.
fn Roster.put_in_order(edit self) {
  var ordered = List<u8>(), start = @last, last: u32 = 0, count = 0
  ordered.reserve_exact(@records.size + @records.size / 16)
  var starts = List<u32?>.filled(@starts.size, none)
  for _ in 0..@count {
    start = @records.load_le32(start + next_at)
    row = @row_at(start)
    if @starts[row.layer] != start { continue }
    last = u32(ordered.size)
    starts[row.layer] = last
    ordered.extend(@records[start..][..text_at + row.head.size + row.lead.size + row.tail.size])
    link(edit ordered, last, u32(ordered.size))
    count += 1
  }

  link(edit ordered, last, 0)
  ordered.grow_by(spare, 0)
  self = Roster { records: ordered, starts, last, usual_tail: @usual_tail, count }
}
