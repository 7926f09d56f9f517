// Reads a spread file, whose rows say which costs to spread, and over what.
import csv
import time { Date, DayNumber }
import ./csv_file { find_column, next_row, optional_column, text_of }
import ./names { Identity, Side }
import ./problems { BadLine, Problem }
import ./span { Span }

// One row. With no side it covers both, and with no day it covers every day.
pub data Rule { line: Int, service: Text, span: Span, side: Side?, day: DayNumber? }

// The rules for one service's charges or credits, by their days.
pub type Cover = Map<DayNumber?, Rule>

pub type Rules {
  pub readonly rows: List<Rule> = [],
  pub readonly covers: Map<Identity, Cover> = Map(),
}

// Returns the rule for the costs that are billed on a day.
pub fn rule_for(cover: Cover, day: DayNumber) -> read Rule? { cover.get(day) else cover.get(none) }

data Columns { service: Size, over: Size, side: Size?, date: Size?, count: Size }

pub fn read(bytes: [u8]) -> Rules fails BadLine {
  var rows = csv.reader(text_of(bytes, 0), ','), rules = Rules {}
  if not next_row(edit rows) { fail BadLine { line: 1, problem: :needs_column("service") } }
  columns = Columns {
    service: find_column(rows, "service"),
    over: find_column(rows, "over"),
    side: optional_column(rows, "side"),
    date: optional_column(rows, "date"),
    count: rows.row.size,
  }

  while next_row(edit rows) {
    rules.add(rule_of(rows.row, rows.line, columns)) catch problem {
      fail BadLine { line: rows.line, problem }
    }
  }

  rules
}

fn rule_of(row: [Text], line: Int, columns: Columns) -> Rule {
  if row.size != columns.count { fail Problem.not_csv(:wrong_cell_count) }
  service = row[columns.service].trim()
  if service.is_empty() { fail Problem.no_name }
  over = Span.parse(row[columns.over].trim()) else fail Problem.bad_span(row[columns.over])
  var rule = Rule { line, service, span: over, side: none, day: none }
  if columns.side is some(at) and not row[at].trim().is_empty() {
    rule.side = Side.from_name(row[at].trim()) else fail Problem.bad_side(row[at])
  }

  if columns.date is some(at) and not row[at].trim().is_empty() {
    date = Date.parse(row[at].trim()) else fail Problem.bad_date(row[at])
    rule.day = date.day_number()
  }

  rule
}

fn Rules.add(edit self, rule: Rule) {
  for side in Side.all {
    if rule.side == side.opposite { continue }
    edit cover = @covers.get_or_insert((rule.service, side), Map())
    if cover.get(rule.day) is some(earlier) { fail Problem.repeats(earlier.line) }
    cover[rule.day] = rule
  }

  @rows.push(rule)
}
