fn compress(input: [u8], piece_size: Size = 1 << 18) -> List<u8> {
  join(input.chunks(piece_size).map(compress_piece)).flatten()
}

fn plain_adler32(input: [u8]) -> u32 {
  var sum = 1, sum_of_sums = 0
  for byte in input {
    sum = (sum + byte) % 65_521
    sum_of_sums = (sum_of_sums + sum) % 65_521
  }

  u32((sum_of_sums << 16) + sum)
}

// The tables of RFC 1951, which the compressor works out in another way.
const length_bases = [
  3, 4, 5, 6, 7, 8, 9, 10, 11, 13, 15, 17, 19, 23, 27, 31, 35, 43, 51, 59, 67, 83, 99, 115, 131,
  163, 195, 227, 258,
]

const distance_bases = [
  1, 2, 3, 4, 5, 7, 9, 13, 17, 25, 33, 49, 65, 97, 129, 193, 257, 385, 513, 769, 1025, 1537, 2049,
  3073, 4097, 6145, 8193, 12_289, 16_385, 24_577,
]

fn read_code(edit bits: low_bits.Reader, size: Int) -> Int {
  var code = 0
  for _ in 0..size { code = 2 * code + bits.unsigned(1) }
  code
}

fn read_symbol(edit bits: low_bits.Reader) -> Int {
  seven = read_code(edit bits, 7)
  if seven < 24 { return 256 + seven }
  eight = 2 * seven + bits.unsigned(1)
  if eight < 192 { return eight - 48 }
  if eight < 200 { return 280 + eight - 192 }
  144 + 2 * eight + bits.unsigned(1) - 400
}

// A plain decompressor, for fixed blocks and empty stored ones.
fn expand(compressed: [u8]) -> List<u8> {
  var bits = low_bits.reader(compressed[2..]), output = List<u8>(), is_last = false
  while not is_last {
    is_last = bits.unsigned(1) == 1
    if bits.unsigned(2) == 0 {
      _ = bits.align()
      expect bits.unsigned(32) == 0xffff_0000
      continue
    }

    loop {
      symbol = read_symbol(edit bits)
      if symbol == 256 { break }
      if symbol < 256 {
        output.push(u8(symbol))
        continue
      }

      length = length_bases[symbol - 257]
        + bits.unsigned(if 265 <= symbol < 285 { (symbol - 261) / 4 } else { 0 })
      code = read_code(edit bits, 5)
      distance = distance_bases[code] + bits.unsigned(max(code / 2 - 1, 0))
      for _ in 0..length { output.push(output[output.size - distance]) }
    }
  }

  _ = bits.align()
  expect bits.remaining() == 32 and compressed.be32(compressed.size - 4) == plain_adler32(output)
  output
}

test "what's compressed expands to the same bytes" (runs: List<(u8, u8)>, piece_size: u8) {
  input = runs.flat_map(((byte, count)) => List.filled(count, byte))
  expect expand(compress(input, Int(piece_size) + 1)) == input
}

test "matches of every length" {
  for size in 0..300 {
    expect expand(compress(List.filled(size, u8(200)))) == List.filled(size, u8(200))
  }
}

test "a match at each end of each distance's range, and just out of reach" {
  distance = each(distance_bases[each(5..30)], window + 1) - each(0, 1)
  input = concat(["mark", List.filled(distance - 4, u8(0)), "mark"])
  expect expand(compress(input)) == input
}

test "a run is small" { expect compress(List.filled(100_000, u8(7))).size < 1000 }

expect Sums.of("Wikipedia").adler32() == 0x11e6_0398

test "the checksum of the largest bytes doesn't overflow" {
  input = List.filled(300_001, u8(255))
  expect Sums.of(input).adler32() == plain_adler32(input)
}
