import ./book { Book }
import ./exports { fill_in, layouts }
import ./plain
import ./samples { amounts_in }

fn start_for(layout: Str) -> (QuickReader, Ledger) {
  header = layout.split(',').list()
  [date, service, cost] = ["D", "S", "C"].map(letter => {
    header.find_where(cell => cell.contains(letter)) else panic("a layout has all three")
  }) else panic("there are three")

  start(Columns { date, service, cost, count: header.size, format: Format(2) })
}

// Returns how many of the block's bytes are read.
fn QuickReader.read_text(edit self, block: [u8], edit buffer: [u8], edit costs: Ledger) -> Size {
  buffer[margin..][..block.size].copy_from(block)
  @read(buffer, block.size, edit costs)?.0 else 0
}

fn new_buffer() -> List<u8> { List.filled(cells.buffer_size, u8('\n')) }

// Checks that the plain version takes these rows too, and finds the ledger's amounts.
fn expect_plain(layout: Str, rows: [u8], take costs: Ledger) {
  amounts = plain.day_sums(plain.read(concat([fill_in(layout, "date", "service", "cost"), rows])))
  expect amounts_in(Book.of([costs]) else panic("it has rows")) == amounts
}

// The claims would all hold of a reader that left everything to the careful one.
test "ordinary rows are all read quickly, and are then recognized" {
  layout = each(layouts)
  var (reader, costs) = start_for(layout)
  var block = "", buffer = new_buffer()
  for day in 1..=9 {
    for service in 0..60 {
      for sign in ["", "-"] {
        block += fill_in(layout, "2026-01-0{day}", "s{service}", "{sign}{day * service}.25")
      }
    }
  }

  expect reader.read_text(block, edit buffer, edit costs) == block.size
  expect_plain(layout, block, costs)
  if reader.columns.date < reader.columns.cost {
    rows =
      fill_in(layout, "2026-01-09", "s0", "7.50") + fill_in(layout, "2026-01-09", "s1", "-17.50")
    buffer[margin..][..rows.size].copy_from(rows)
    var at: Size = 0
    expect reader.read_known(buffer, edit at, rows.size, edit costs) == 2
  }
}

test "a known row with any byte changed is left, or else read as the plain version reads it" {
  set_time_limit(120s)
  layout = each(layouts)
  known = fill_in(layout, "2026-01-01", "s", each("12.25", "-12.25"))
  var (taught, costs) = start_for(layout)
  var buffer = new_buffer()
  expect taught.read_text(known, edit buffer, edit costs) == known.size
  for at in 0..known.size {
    for byte in 0..256 {
      var row = copy known.bytes, reader = copy taught, more = copy costs
      row[at] = u8(byte)
      size = reader.read_text(row, edit buffer, edit more)
      expect_plain(layout, concat([known, row[..size]]), more)
    }
  }
}
