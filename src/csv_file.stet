// The steps that reading the bill and reading the spread file have in common.
import csv
import ./problems { BadLine }

pub fn text_of(bytes: [u8], lines_before: Int) -> Str fails BadLine {
  bytes.utf8() else {
    valid = bytes[..bytes.find_invalid_utf8() else panic("it isn't UTF-8")]
    fail BadLine { line: lines_before + count_of('\n', valid) + 1, problem: :not_utf8 }
  }
}

pub simd fn count_of(wanted: u8, text: [u8]) -> Int { text.count(byte => byte == wanted) }

pub fn next_row(edit rows: csv.Reader) -> Bool fails BadLine {
  rows.next() catch e { fail BadLine { line: e.line, problem: :not_csv(e.kind) } }
}

pub fn find_column(header: csv.Reader, name: Str) -> Size fails BadLine {
  optional_column(header, name)
    else fail BadLine { line: header.line, problem: :needs_column(name) }
}

// The column may be missing, but not doubled.
pub fn optional_column(header: csv.Reader, name: Str) -> Size? fails BadLine {
  matches = header.row.map(cell => cell.trim().equals_no_case_ascii(name))
  if matches.count(is_match => is_match) > 1 {
    fail BadLine { line: header.line, problem: :needs_column(name) }
  }

  matches.find(true)
}
