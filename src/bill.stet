// Reads a bill: a CSV file with the columns date, service and cost, in any order and among others.
// It gathers the bytes into blocks, and gives each to the quick reader, or else to the careful one.
import csv
import ./book { Book }
import ./careful
import ./cells { BlockSize, margin, max_block }
import ./csv_file { count_of, next_row, text_of }
import ./ledger { Ledger }
import ./problems { BadLine }
import ./quick { Columns, QuickReader }

// The rows so far, and what's been learned from them.
type Body { quick: QuickReader, costs: Ledger }
  claim @quick.suits(@costs)

fn Body.new(columns: Columns) -> Body {
  (reader, costs) = quick.start(columns)
  Body { quick: reader, costs }
}

fn Body.read_quickly(edit self, buffer: [u8], size: BlockSize) -> (Size, Size)? {
  @quick.read(buffer, size, edit @costs)
}

fn Body.read_carefully(edit self, edit rows: csv.Reader) fails BadLine {
  careful.add_rows(edit @costs, edit rows, @quick.columns)
}

fn Body.into_ledger(take self) -> Ledger { take @costs }

// Reads a bill, or a piece of one, a block at a time.
pub type Reader {
  block_size: BlockSize,
  body: Body?,  // This is none until the header has been read.

  // The text that's waiting starts a row, and is at `margin..margin + waiting` in the buffer.
  buffer: List<u8>,
  waiting: Size = 0,
  capacity: Size,  // This is more than a block only while a row is that long.
  line: Int = 1,   // The line on which the waiting text starts.
  is_at_start: Bool,

  // After a bad row, the rest is only checked for text that isn't UTF-8, which is reported first.
  bad_row: BadLine? = none,
}

pub fn Reader.new(block_size: BlockSize = max_block, columns: Columns? = none) -> Reader {
  var buffer = List.filled(cells.buffer_size, u8(0))
  buffer[margin - 1] = '\n'
  body = columns.map(known => Body(known))
  Reader { block_size, body, buffer, capacity: block_size, is_at_start: columns is none }
}

pub fn Reader.add(edit self, bytes: [u8]) fails BadLine {
  var at = 0
  while at < bytes.size {
    part = bytes[at..].first_items(@space().size)
    @space()[..part.size].copy_from(part)
    @advance(part.size)
    at += part.size
  }
}

// Returns none if the bill has no rows.
pub fn Reader.finish(take self) -> Book? fails BadLine { Book.of([@into_ledger()]) }

pub fn Reader.into_ledger(take self) -> Ledger fails BadLine { @into_body().into_ledger() }

pub fn Reader.into_columns_and_ledger(take self) -> (Columns, Ledger) fails BadLine {
  body = @into_body()
  columns = body.quick.columns
  (columns, body.into_ledger())
}

// Returns the place for the next bytes. Once they're there, call `advance`.
pub fn Reader.space(self) -> edit [u8] { @buffer[margin + @waiting..margin + @capacity] }

pub fn Reader.advance(edit self, count: Size) fails BadLine {
  @waiting += count
  if @waiting < @capacity { return }
  size = @read_quickly() else @read_carefully()
  @buffer.copy_items(margin + size, margin, @waiting - size)
  @waiting -= size
  @capacity = max(@block_size, 2 * @waiting)
  @buffer.grow_to(margin + @capacity, 0)
}

// These two return how many of the waiting bytes they've read.
fn Reader.read_quickly(edit self) -> Size? {
  if @bad_row is not none { return none }
  buffer = @buffer[..cells.buffer_size]
  edit body = @body else return none
  (size, lines) = try body.read_quickly(buffer, try BlockSize.of(@waiting))
  @line += lines
  size
}

fn Reader.read_carefully(edit self) -> Size fails BadLine {
  size = whole_rows(@buffer[margin..][..@waiting])
  if size > 0 { @read_block(size) }
  size
}

// Reads the text that's still waiting, now that there's no more to come.
fn Reader.into_body(take self) -> Body fails BadLine {
  @read_block(replace(edit @waiting, 0))
  if @bad_row is some(bad_row) { fail bad_row }
  @body.take() else fail BadLine { line: 1, problem: :needs_column("date") }
}

// Returns the size of the whole rows that the text starts with. A line break ends a row if it has
// an even number of quotes before it.
simd fn whole_rows(text: [u8]) -> Size {
  var quotes = count_of('"', text)
  for at in reverse 0..text.size {
    if text[at] == '\n' and quotes % 2 == 0 { return at + 1 }
    quotes -= Int(text[at] == '"')
  }

  0
}

fn Reader.read_block(edit self, size: Size) fails BadLine {
  // A later block keeps the line break before it, so that it can't be taken for the start of a
  // file, where a byte-order mark is dropped.
  kept = Int(not replace(edit @is_at_start, false))
  bytes = @buffer[margin - kept..margin + size]
  lines_before = @line - kept - 1
  @line += count_of('\n', bytes) - kept
  text = text_of(bytes, lines_before)
  if @bad_row is not none { return }
  read_rows(text, edit @body) catch e { @bad_row = BadLine { ..e, line: lines_before + e.line } }
}

fn read_rows(text: Str, edit found: Body?) fails BadLine {
  var rows = csv.reader(text, ',')
  if found is none and next_row(edit rows) { found = Body(careful.read_header(rows)) }
  if edit found is some(body) { body.read_carefully(edit rows) }
}
