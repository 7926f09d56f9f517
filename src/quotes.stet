// Two stray quotes make valid CSV, in which the rows between them are one cell.
import time { Date }
import ./roster { date_size }

// Whether a line of the cell, after its first, looks like a row of `count` cells with a date at
// index `date`. It makes no difference whether the cell's quotes are still doubled.
pub inline fn cell_hides_rows(cell: [u8], date: Size, count: Size) -> Bool {
  // Most cells are too short for a date, the commas and a line break.
  if cell.size < date_size + count { return false }
  (_, some(later)) = cell.cut('\n') else return false
  later.split('\n').any(line => {
    line.count(byte => byte == ',') + 1 == count
      and line.split(',').get(date) is some(text)
      and Date.parse(text.trim()) is not none
  })
}
