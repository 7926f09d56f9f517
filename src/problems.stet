// Says what's wrong with a line of the bill or of the spread file.
import csv
import ./span

pub data BadLine { line: Int, problem: Problem }

pub type Problem =
  // Either file can have these.
  | not_utf8
  | not_csv(csv.ErrorKind)
  | needs_column(Text)
  | bad_date(Text)
  | no_name
  // These are the bill's.
  | hides_rows
  | bad_cost(Text)
  // These are the spread file's.
  | bad_span(Text)
  | bad_side(Text)
  | repeats(line: Int)

const spans = "this month, last month, 1 to {span.max_days} days or 1 to {span.max_months} months"

fn Problem.reason(self) -> Text {
  match self {
    :not_utf8 => "the text isn't UTF-8"
    :not_csv(kind) => "{kind.message()}"
    :needs_column(name) => "the header needs one column called {name}"
    :bad_date(cell) => "expected a date such as 2026-01-31, but found \"{cell}\""
    :no_name => "the service has no name"
    :hides_rows => "a quote may be hiding rows, since a line inside a quoted cell looks like one"
    :bad_cost(cell) => "expected a cost between -9 billion and 9 billion, but found \"{cell}\""
    :bad_span(cell) => "expected {spans}, but found \"{cell}\""
    :bad_side(cell) => "expected charges, credits or a blank, but found \"{cell}\""
    :repeats(earlier) => "the row on line {earlier} already covers these costs"
  }
}

BadLine is Shown {
  fn text(self) -> Text { "line {@line}: {@problem.reason()}" }
}
