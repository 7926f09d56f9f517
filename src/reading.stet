// Reads the spread file and the bill, from a file or a pipe.
part of main

fn read_rules(path: Path) -> Rules {
  var input = io.reader(path)
  rules.read(input.read_all()) catch BadLine(bad_line) {
    fail BadSpreadFile { name: path.display(), bad_line }
  }
}

// A smaller piece of a bill isn't worth a core.
const min_piece = 1 << 20

// Reads standard input if there's no path.
fn read_bill(path: Path?) -> Book? {
  file = if path is some(name) { some(io.open(name)) } else { io.open_stdin() }
  before = version_of(file)
  costs = read_costs(file) catch e {
    // A change can make a good bill look bad.
    if version_of(file) != before { fail Refusal.bill_changed }
    fail e
  }

  if version_of(file) != before { fail Refusal.bill_changed }
  costs
}

data Version { size: Int, modified: system.FileTime }

// With no file, this looks at standard input, which may still be one that's been partly read.
// Returns none for a pipe or a terminal, whose times change as it's used.
fn version_of(file: read io.File?) -> Version? {
  stat = if file is some(opened) { opened.stat() } else { try io.stat("/dev/stdin") }
  if stat.kind is :file { Version { size: stat.size, modified: stat.modified } } else { none }
}

fn read_costs(file: read io.File?) -> Book? {
  opened = file else return read_in_order(io.stdin())
  input = opened.reader()
  if input.size() is some(size) and size > min_piece { return read_on_cores(opened, size) }
  read_in_order(input)
}

fn read_in_order(take input: io.Reader) -> Book? {
  var reader = bill.Reader()
  while input.next() is some(bytes) { reader.add(bytes) }
  reader.finish()
}

// Huge pages take about 10 MB, and only save time for a bill of about this size or more.
const huge_bill = 1 << 29

fn read_on_cores(file: io.File, size: Size) -> Book? {
  if size >= huge_bill { cores.use_huge_pages() }
  piece_count = min(cores.count(), size / min_piece)
  pieces.read(size, piece_count, max_block, (at, edit buffer) => {
    if file.read_at(at, edit buffer) < buffer.size { fail file.error(:busy) }  // It has shrunk.
  })
}
