// Reads a bill: a CSV file with the columns date, service and cost, in any order and among others.
import csv
import parallel
import time
import ./ledger { Ledger }
import ./money

pub data BadBill { line: Int, problem: Problem }

pub type Problem =
  | not_utf8
  | not_csv(csv.ErrorKind)
  | needs_column(Text)
  | bad_date(Text)
  | no_name
  | bad_cost(Text)

BadBill is Shown {
  fn text(self) -> Text {
    reason: Text = match @problem {
      :not_utf8 => "the text isn't UTF-8"
      :not_csv(kind) => "{kind.message()}"
      :needs_column(name) => "the header needs one column called {name}"
      :bad_date(cell) => "expected a date such as 2026-01-31, but found \"{cell}\""
      :no_name => "the service has no name"
      :bad_cost(cell) => "expected a cost between -9 billion and 9 billion, but found \"{cell}\""
    }

    "line {@line}: {reason}"
  }
}

// Where each of the three cells is in a row, and how many cells a row has.
data Columns { date: Size, service: Size, cost: Size, count: Size }

// Reads up to `piece_count` pieces of the bill side by side. The answer doesn't depend on that.
pub fn read(input: [u8], piece_count: Size = 8) -> Ledger fails BadBill {
  text = input.utf8() else fail BadBill { line: first_line_not_utf8(input), problem: :not_utf8 }
  columns = read_header(text)
  pieces = parallel.map(split_rows(text, piece_count), ((start, end)) => {
    read_rows(text[start..end], columns, has_header: start == 0) catch e {
      fail BadBill { ..e, line: e.line + text[..start].count("\n") }
    }
  })

  Ledger.joined(pieces)
}

fn first_line_not_utf8(input: [u8]) -> Int {
  index = input.split('\n').list().find_where(line => line.utf8() is none)
    else panic("a line break is never inside a character")
  index + 1
}

fn next_row(edit rows: csv.Reader) -> Bool fails BadBill {
  rows.next() catch e { fail BadBill { line: e.line, problem: :not_csv(e.kind) } }
}

fn read_header(text: Str) -> Columns fails BadBill {
  var rows = csv.reader(text, ',')
  if not next_row(edit rows) { fail BadBill { line: 1, problem: :needs_column("date") } }
  Columns {
    date: find_column(rows, "date"),
    service: find_column(rows, "service"),
    cost: find_column(rows, "cost"),
    count: rows.row.size,
  }
}

fn find_column(header: csv.Reader, name: Str) -> Size {
  matches = header.row.map(cell => cell.trim().equals_no_case_ascii(name))
  if matches.count(is_match => is_match) == 1 and matches.find(true) is some(at) { return at }
  fail BadBill { line: header.line, problem: :needs_column(name) }
}

// Returns the start and end of each piece. They're cut after the header, at line breaks that have
// an even number of quotes before them, which are the ones between rows. Both pieces keep that line
// break, so that a row can't be taken for the start of a file.
fn split_rows(text: [u8], piece_count: Size) -> List<(Size, Size)> {
  var pieces = List<(Size, Size)>(), start: Size = 0
  for piece in 1..piece_count {
    var at = max(start + 1, max(text.find_or_end(','), text.size / piece_count * piece))
    if at >= text.size { break }
    var is_quoted = count_quotes(text[start..at]) % 2 == 1
    while at < text.size and (is_quoted or text[at] != '\n') {
      if text[at] == '"' { is_quoted = not is_quoted }
      at += 1
    }

    if at == text.size { break }
    pieces.push((start, at + 1))
    start = at
  }

  pieces + [(start, text.size)]
}

simd fn count_quotes(text: [u8]) -> Int {
  if text.has('"') { text.count(byte => byte == '"') } else { 0 }
}

fn read_rows(text: Str, columns: Columns, has_header: Bool) -> Ledger fails BadBill {
  var rows = csv.reader(text, ','), costs = Ledger()
  if has_header { _ = next_row(edit rows) }
  while next_row(edit rows) {
    add_row(edit costs, rows.row, columns) catch problem {
      fail BadBill { line: rows.line, problem }
    }
  }

  costs
}

fn add_row(edit costs: Ledger, row: [Text], columns: Columns) {
  if row.size != columns.count { fail Problem.not_csv(:wrong_cell_count) }
  date = time.Date.parse(row[columns.date].trim()) else fail Problem.bad_date(row[columns.date])
  name = row[columns.service].trim()
  if name.is_empty() { fail Problem.no_name }
  cost = money.parse(row[columns.cost].trim()) else fail Problem.bad_cost(row[columns.cost])
  costs.add(name, date.day_number(), cost)
}
