// Cuts a bill into pieces at its line breaks, so that they can be read on several cores.
import cores
import ./bill { Reader }
import ./book { Book }
import ./cells { BlockSize }
import ./ledger { Ledger }
import ./problems { BadLine }

// Reads a bill of `size` bytes, in up to `piece_count` pieces side by side. The answer doesn't
// depend on that. `read_at` fills a buffer from an offset.
pub inline fn read<E: Copy>(
  size: Size,
  piece_count: Size,
  block_size: BlockSize,
  read_at: concurrent fn(Size, edit [u8]) fails E,
) -> Book? fails BadLine | E {
  // The first piece is one block, which gives the others their columns.
  var cuts: List<Size> = [0]
  for piece in 0..piece_count {
    cut = next_line(max(block_size, size / piece_count * piece), size, read_at)
    if cut < size { cuts.push_unique(cut) }
  }

  cuts.push(size)
  pieces = read_between(cuts, block_size, read_at) catch BadLine(_) {
    // Either a cut is inside a quoted cell, or the bill is bad. Reading it in order settles which,
    // and finds its first mistake.
    [read_range(Reader(block_size), 0, size, read_at).into_ledger()]
  }

  Book.of(pieces)
}

// Returns where the first line after `from` starts, or `size` if there's none.
inline fn next_line<E>(from: Size, size: Size, read_at: fn(Size, edit [u8]) fails E) -> Size
    fails E {
  var window = [u8(0); 4096]
  for at in from..size by window.size {
    edit part = window.first_items(size - at)
    read_at(at, edit part)
    if part.find('\n') is some(end) { return at + end + 1 }
  }

  size
}

inline fn read_between<E: Copy>(
  cuts: [Size],
  block_size: BlockSize,
  read_at: concurrent fn(Size, edit [u8]) fails E,
) -> List<Ledger> fails BadLine | E {
  (columns, first) = read_range(Reader(block_size), 0, cuts[1], read_at).into_columns_and_ledger()
  var rest = cores.map(List.filled_by(cuts.size - 2, piece => piece + 1), piece => {
    read_range(Reader(block_size, columns), cuts[piece], cuts[piece + 1], read_at).into_ledger()
  })

  rest.push(first)
  rest
}

inline fn read_range<E>(
  take reader: Reader,
  start: Size,
  end: Size,
  read_at: fn(Size, edit [u8]) fails E,
) -> Reader fails BadLine | E {
  var at = start
  while at < end {
    count = min(reader.space().size, end - at)
    read_at(at, edit reader.space()[..count])
    reader.advance(count)
    at += count
  }

  reader
}
