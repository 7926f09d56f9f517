// Reads a bill: a CSV file with the columns date, service and cost, in any order and among others.
import csv
import time
import ./ledger { Ledger }
import ./money

pub data BadBill { line: Int, problem: Problem }

pub type Problem =
  | not_utf8
  | not_csv(csv.ErrorKind)
  | needs_column(Text)
  | bad_date(Text)
  | no_name
  | bad_cost(Text)

BadBill is Shown {
  fn text(self) -> Text {
    reason: Text = match @problem {
      :not_utf8 => "the text isn't UTF-8"
      :not_csv(kind) => "{kind.message()}"
      :needs_column(name) => "the header needs one column called {name}"
      :bad_date(cell) => "expected a date such as 2026-01-31, but found \"{cell}\""
      :no_name => "the service has no name"
      :bad_cost(cell) => "expected a cost between -9 billion and 9 billion, but found \"{cell}\""
    }

    "line {@line}: {reason}"
  }
}

// Where each of the three cells is in a row.
data Columns { date: Size, service: Size, cost: Size }

pub fn read(input: [u8]) -> Ledger fails BadBill {
  text = input.utf8() else fail BadBill { line: first_line_not_utf8(input), problem: :not_utf8 }
  read_rows(text) catch csv.ParseError(e) {
    fail BadBill { line: e.line, problem: :not_csv(e.kind) }
  }
}

fn first_line_not_utf8(input: [u8]) -> Int {
  index = input.split('\n').list().find_where(line => line.utf8() is none)
    else panic("a line break is never inside a character")
  index + 1
}

fn read_rows(text: Str) -> Ledger {
  var rows = csv.named_reader(text, ','), costs = Ledger()
  columns = Columns {
    date: find_column(rows.names, "date"),
    service: find_column(rows.names, "service"),
    cost: find_column(rows.names, "cost"),
  }

  while rows.next() {
    add_row(edit costs, rows.row, columns) catch problem {
      fail BadBill { line: rows.line, problem }
    }
  }

  costs
}

fn find_column(header: [Text], name: Str) -> Size {
  matches = header.map(cell => cell.trim().equals_no_case_ascii(name))
  if matches.count(is_match => is_match) == 1 and matches.find(true) is some(at) { return at }
  fail BadBill { line: 1, problem: :needs_column(name) }
}

fn add_row(edit costs: Ledger, row: [Text], columns: Columns) {
  date = time.Date.parse(row[columns.date].trim()) else fail Problem.bad_date(row[columns.date])
  name = row[columns.service].trim()
  if name.is_empty() { fail Problem.no_name }
  cost = money.parse(row[columns.cost].trim()) else fail Problem.bad_cost(row[columns.cost])
  costs.add(name, date.day_number(), cost)
}
