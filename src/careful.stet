// The careful reader, which takes a bill row by row with the csv library. It reads the header, and
// any rows that the quick reader declines, so it's the one that says what's wrong with a row.
import csv
import time { DayNumber }
import ./csv_file { find_column, next_row }
import ./digits { Format, Places }
import ./ledger { Ledger }
import ./money
import ./names { Identity }
import ./problems { BadLine, Problem }
import ./quick { Columns }
import ./quotes
import ./written { Written }

pub fn read_header(header: csv.Reader) -> Columns fails BadLine {
  date = find_column(header, "date")

  // A stray quote can swallow another column's name, so this comes first, to report the real cause.
  // It can't come any sooner, since a hidden row is known by its date.
  if row_hides_rows(header.row, date, header.row.size) {
    fail BadLine { line: header.line, problem: :hides_rows }
  }

  (service, cost) = (find_column(header, "service"), find_column(header, "cost"))
  format = Format(usual_places(copy header, cost))
  Columns { date, service, cost, count: header.row.size, format }
}

// Returns the most common number of digits after the point, in the next rows' costs.
fn usual_places(take rows: csv.Reader, cost: Size) -> Places {
  var counts = Map<Places, Int>()
  for _ in 0..100 {
    if not (rows.next() catch _ { false }) { break }  // A bad row is reported once it's read.
    cell = rows.row.get(cost) else continue
    if Places.of(cell.trim().cut('.').1?.size else 0) is some(places) { counts.increment(places) }
  }

  counts.keys().max_by(places => counts[places]) else 0
}

pub fn add_rows(edit costs: Ledger, edit rows: csv.Reader, columns: Columns) fails BadLine {
  claim costs.follows(old costs)

  while next_row(edit rows) {
    add_row(edit costs, rows.row, columns) catch problem {
      fail BadLine { line: rows.line, problem }
    }
  }
}

fn add_row(edit costs: Ledger, row: [Text], columns: Columns) {
  // A row is refused just when it's bad. Otherwise its cost goes to its own service, side and day.
  claim succeeds
    == (not row_hides_rows(row, columns.date, columns.count)
      and row.size == columns.count
      and cells_of(row, columns).is_valid())
  claim every identity: Identity, day: DayNumber {
    costs.amount(identity, day)
      == (old costs).amount(identity, day)
        + if succeeds { cells_of(row, columns).amount(identity, day) } else { 0 }
  }

  claim costs.follows(old costs)

  if row_hides_rows(row, columns.date, columns.count) { fail Problem.hides_rows }
  if row.size != columns.count { fail Problem.not_csv(:wrong_cell_count) }
  date = time.Date.parse(row[columns.date].trim()) else fail Problem.bad_date(row[columns.date])
  name = row[columns.service].trim()
  if name.is_empty() { fail Problem.no_name }
  cost = money.parse(row[columns.cost].trim()) else fail Problem.bad_cost(row[columns.cost])
  costs.add(name, date.day_number(), cost)
}

fn row_hides_rows(row: [Text], date: Size, count: Size) -> Bool {
  row.any(cell => quotes.cell_hides_rows(cell, date, count))
}

spec fn cells_of(row: [Text], columns: Columns) -> Written {
  require columns.date < row.size, columns.service < row.size, columns.cost < row.size

  Written {
    date: row[columns.date].trim(),
    name: row[columns.service].trim(),
    cost: row[columns.cost].trim(),
  }
}
