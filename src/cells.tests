import csv

table Piece | text: Str {
  plain     | "abc,1\n"
  long      | "a cell that's long enough to cross from one vector to the next,2\n"
  quoted    | "\"a,b\",\"\"\n"
  doubled   | "x,\"say \"\"hi\"\"\"\n"
  two_lines | "\"a\r\nb\",é\t\n"
  commas    | ",\n,\n,\n,\n"
}

// Returns the rows that `split` finds, and their size and lines. Other bytes follow the text.
fn split_rows(text: [u8], edit cells: Cells) -> (List<List<Text>>, Size, Size)? {
  var buffer = List.filled(buffer_size, u8('\n'))
  split_in(edit buffer, text, edit cells)
}

fn split_in(edit buffer: [u8], text: [u8], edit cells: Cells) -> (List<List<Text>>, Size, Size)? {
  buffer[margin..][..text.size].copy_from(text)
  if not cells.split(buffer, 0, try BlockSize.of(text.size), 2) { return none }
  rows = List.filled_by(cells.row_count, row => List.filled_by(2, index => {
    cell = cells.column(buffer, index).text(row)
    expect cells.has_doubled_quotes or not cell.has('"')
    cell.replace("\"\"", "\"")
  }))

  (rows, cells.offset_of(cells.row_count), cells.line_count)
}

fn plain_rows(text: [u8]) -> (List<List<Text>>, Size, Size)? {
  rows = csv.rows(try text.utf8(), ',') catch _ { return none }
  (rows.map(row => row.map(cell => "{cell.trim()}")), text.size, text.count(byte => byte == '\n'))
}

fn text_of(pieces: [Piece], has_crs: Bool) -> List<u8> {
  text = pieces.map(piece => piece.text).join("")
  copy (if has_crs { text.replace("\n", "\r\n") } else { text }).bytes
}

test "well-formed rows are split, up to an unfinished one" (pieces: List<Piece>, has_crs: Bool) {
  if pieces.is_empty() { return }
  text = text_of(pieces, has_crs)
  var cells = Cells()
  for rest in ["", "a,b", "\"a\n,", "a,b\r", ""] {
    expect split_rows(concat([text, rest]), edit cells) == plain_rows(text)
  }
}

test "damaged rows are declined, or else read as the csv library reads them" (
  pieces: List<Piece>,
  has_crs: Bool,
  at: u16,
) {
  var text = text_of(pieces, has_crs), cells = Cells()
  text.insert(at % (text.size + 1), each(u8('"'), ',', '\r', '\n', '\t', ' ', 0, 0xc3))
  if split_rows(text, edit cells) is some(found) { expect plain_rows(text[..found.1]) == found }
}

// One byte of each kind that the splitter tells apart in ASCII text.
const kinds: [u8] = "a,\"\r\n"

// Returns the text of `size` bytes that has this number.
fn text_numbered(number: Int, size: Size) -> List<u8> {
  List.filled_by(size, at => kinds[number / kinds.size.pow(at) % kinds.size])
}

test "every short text is declined, or else read as the csv library reads it, across two vectors" {
  set_time_limit(120s)
  (ending, in_first_vector) = (each("\n", "\r\n"), each(0..8))
  first_row = "x".repeat(64 - in_first_vector - 1 - ending.size) + "," + ending
  var buffer = List.filled(buffer_size, u8('\n')), cells = Cells(), taken = 0
  for size in in_first_vector..=7 {
    for number in 0..kinds.size.pow(size) {
      text = concat([first_row, text_numbered(number, size), ending])
      found = split_in(edit buffer, text, edit cells) else continue
      expect plain_rows(text[..found.1]) == found
      taken += Int(found.1 == text.size)
    }
  }

  expect taken > 50
}
