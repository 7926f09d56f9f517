import sim
import ./book { Period }
import ./exports { fill_in, layouts }
import ./no_cost
import ./pieces
import ./plain
import ./problems { Problem }
import ./samples { amounts_in }
import ./money

const header = "date,service,cost\n"

// Reads a bill that's all in memory.
pub fn read(input: [u8], block_size: BlockSize = max_block) -> Book? fails BadLine {
  var reader = Reader(block_size)
  reader.add(input)
  reader.finish()
}

test "a credit on the day of a charge cancels nothing" {
  costs =
    read("{header}1970-01-03,db,5\n1970-01-03,db,-5\n1970-01-02,idle,0\n") else panic("it has rows")
  expect no_cost.services(costs, none) == ["idle"]
  expect amounts_in(costs)
    == Map.of_pairs([(("db", :charges, 2), 5 * money.one), (("db", :credits, 2), 5 * money.one)])
  expect costs.period == Period { first: 1, last: 2 }
}

test "a spreadsheet's export is read" {
  costs = read(
    "\u{feff}Cost,Team, Service ,DATE\r\n 1.5,a,\"Queue, \"\"fast\"\"\",2026-02-28\r\n\r\n"
  ) else panic("it has a row")
  expect amounts_in(costs) == Map.of_pairs([((`Queue, "fast"`, :charges, 20_512), 1_500_000_000)])
}

fn complaint(input: [u8]) -> Text {
  _ = read(input) catch e { return "{e}" }
  "none"
}

test "a bad row is named" {
  start = "{header}2026-01-01,\"two\nlines\",1\n"
  expect complaint(start) == "none"
  expect complaint("{start}2026-02-30,a,1")
    == `line 4: expected a date such as 2026-01-31, but found "2026-02-30"`
  expect complaint("{start}2026-01-01,a,")
    == `line 4: expected a cost between -9 billion and 9 billion, but found ""`
  expect complaint("{start}2026-01-01, ,1") == "line 4: the service has no name"
  expect complaint(concat([start, [u8(0xff)]])) == "line 4: the text isn't UTF-8"
  expect read("{start}2026-01-01,a") fails BadLine { line: 4, problem: :not_csv(:wrong_cell_count) }
  expect read("{start}2026-01-01,\"a,1") fails BadLine {
    line: 4,
    problem: :not_csv(:unclosed_quote),
  }
}

test "a bad row is named after a long run of recognized ones" {
  rows = List.filled_by(4900, n => "2026-01-0{1 + n / 700},s{n % 700},1.50\n").join("")
  expect read("{header}{rows}2026-01-07,,1\n{rows}", 20_000) fails BadLine {
    line: 4902,
    problem: :no_name,
  }
}

test "a column that's missing or ambiguous is named" {
  expect complaint("") == "line 1: the header needs one column called date"
  expect complaint("date,service,cost,Cost\n") == "line 1: the header needs one column called cost"
}

table Fragment | text: Str {
  charge       | "2026-01-02,a,1\n"
  credit       | "2026-01-01,a,-2\r\n"
  other        | "2026-01-03,b,3\n"
  quoted       | "2026-01-04,\"c\n2026-01-32,\"\"d\"\",9\n\",4\n"
  hiding       | "2026-01-04,\"c\n2026-01-05,\"\"d\"\",9\n\",4\n"
  blank        | "\n"
  mark         | "\u{feff}"
  quote        | "\""
  cell         | ","
}

fn read_split(input: [u8], piece_count: Size, block_size: BlockSize) -> Book? fails BadLine {
  pieces.read(input.size, piece_count, block_size, (at, edit buffer) => {
    buffer.copy_from(input[at..][..buffer.size])
  })
}

// Checks for the plain version's answer, or its complaint.
fn expect_plain(input: [u8], piece_count: Size, block_size: BlockSize) {
  rows = plain.read(input) catch e {
    expect read_split(input, piece_count, block_size) fails BadLine { line, problem }
      and (line, problem) == (e.line, e.problem)
    expect read(input, block_size) fails BadLine { line, problem }
      and (line, problem) == (e.line, e.problem)
    return
  }

  amounts = plain.day_sums(rows)
  paid = Set.of(amounts.keys().map(key => key.0))
  unpaid = Set.of(rows.map(row => row.name)).difference(paid).keys().sorted()
  for found in [read_split(input, piece_count, block_size), read(input, block_size)] {
    expect found?.period == plain.period_of(rows)
    costs = found else continue
    expect amounts_in(costs) == amounts and no_cost.services(costs, none) == unpaid
  }
}

test "an export of any shape is read as the plain version reads it" (_run: u8) {
  set_time_limit(120s)
  text = exports.any_bill(60, 9)
  trace(text)
  expect_plain(text, sim.one_of([1, 3, 7]), sim.one_of([max_block, 200, 1500]))
}

test "a bill reads the same in any number of pieces, even a bad one" (
  fragments: List<Fragment>,
  ends_badly: Bool,
) {
  text = each("", "\u{feff}\n\n") + header + fragments.map(fragment => fragment.text).join("")
  input = concat([text, List.filled(Int(ends_badly), u8(0xc3))])
  expect_plain(input, each(1, 2, 5, 1000), each(1, 30, max_block))
}

// Returns the header and 8 days of rows. The services take turns to be missing, one has a credit,
// and one starts late.
fn repeating_bill(layout: Str) -> Text {
  var text = fill_in(layout, "date", "service", "cost")
  for day in 1..=8 {
    for service in 0..24 {
      if (day + service) % 7 == 0 or (service == 9 and day < 5) { continue }
      (date, name) =
        ("2026-01-0{day}", "s{service}" + "x".repeat(if service == 5 { 70 } else { 0 }))
      text += fill_in(layout, date, name, "{day * service}.25")
      if service == 3 { text += fill_in(layout, date, name, "-{day}.50") }
    }
  }

  text
}

test "a row that's nearly like an earlier one is read as the plain version reads it" (
  at: u16,
  removed: Bool,
) {
  set_time_limit(120s)
  text = repeating_bill(sim.one_of(layouts))
  cut = text.size - 1 - at % (text.size / 2)
  damage = sim.one_of(["", "0", "7", ".", "-", ",", "\"", "\r", "\n", " ", "x", "\0"])
  input = concat([text.bytes[..cut], damage, text.bytes[cut + Int(removed)..]])
  expect_plain(input, sim.one_of([1, 2]), sim.one_of([130, 700]))
}

test "no byte of a repeated row can change unnoticed" {
  set_time_limit(120s)
  layout = each(layouts[..4])
  rows = List.filled_by(5, day => fill_in(layout, "2026-01-01", "s", "-1{day}.25"))
  start = fill_in(layout, "date", "service", "cost") + rows.join("").repeat(8)
  for at in 0..rows[0].size {
    for byte in [u8('3'), ',', '\n', 0xff] {
      var row = copy rows[0].bytes
      row[at] = byte
      expect_plain(concat([start, row, rows.join("")]), 1, 100)
    }
  }
}

// N stands for a note.
const noted_layouts: List<Text> = ["D,S,C,N\n", "S,D,C,N\r\n", "N,C,S,D\r\n", "D,N,S,C\n"]

test "no whole row is lost between two stray quotes, wherever they are" (at: u8, gap: u8) {
  layout = each(noted_layouts)
  var lines = repeating_bill(layout).split('\n').map(line => "{line}")
  opening = at % (lines.size - 3)
  closing = opening + 2 + gap % (lines.size - 3 - opening)
  for index in [opening, closing] { lines[index] = lines[index].replace("N", "\"") }
  input = lines.join("\n")
  swallows_header = opening == 0 and layout.starts_with("N")
  reason: Problem = if swallows_header { :needs_column("date") } else { :hides_rows }
  expect read_split(input, each(1, 5), each(130, 700, max_block)) fails BadLine { line, problem }
    and (line, problem) == (opening + 1, reason)
}

// What a line of a note may have for its date, and after its last cell.
const near_dates: List<Text> = ["2026-01-05", " 2026-01-05\t", "2026-02-30", "\"2026-01-05\"", ""]
const near_ends: List<Text> = ["", "", ",", "\r"]

test "a cell with lines that are nearly rows is read as the plain version reads it" (_run: u8) {
  layout = sim.one_of(noted_layouts)
  lines = List.filled_by(1 + Sim.below(3), _ => {
    cells = sim.one_of([layout.trim(), layout.trim(), layout.trim().cut_last(',').0])
    fill_in(cells, sim.one_of(near_dates), sim.one_of(["s", "", "\"a,b\""]), "x")
      + sim.one_of(near_ends)
  })

  cell = "\"{lines.join("\n").replace("\"", "\"\"")}\""
  row = fill_in(
    layout.replace(sim.one_of(["N", "N", "S", "C", "D"]), "@"),
    "2026-01-08",
    "s1",
    "1.25",
  )
  rows = repeating_bill(layout).split('\n').map(line => "{line}\n")
  at = Sim.below(rows.size)
  input = rows[..at].join("") + row.replace("@", cell) + rows[at..].join("")
  expect_plain(input, sim.one_of([1, 3]), sim.one_of([130, 700, max_block]))
}
