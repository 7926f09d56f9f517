// Compresses bytes for a PNG file (RFC 1950 and 1951). A chart is mostly repeats, so a greedy
// search and DEFLATE's fixed codes are enough.
import parallel
import cursor/low_bits { Writer }

const window = 32_768
const min_match = 4
const max_match = 258
const end_of_block = 256
const hash_bits = 15

// Pieces of `piece_size` bytes are compressed side by side.
pub fn compress(input: [u8], piece_size: Size = 1 << 18) -> List<u8> {
  var output: List<u8> = [0x78, 0x01]
  for piece in take parallel.map(input.chunks(piece_size).list(), compress_piece) {
    output.append(piece)
  }

  output.extend([0x03, 0x00])  // An empty block, which is marked as the last.
  output.put_be32(adler32(input))
  output
}

fn compress_piece(input: [u8]) -> List<u8> {
  var bits = Writer.new(), last_seen = List.filled(1 << hash_bits, 0), at = 0
  bits.put(0b010, 3)  // A block with the fixed codes, which isn't the last.
  while at < input.size {
    var length = 0, distance = 0
    if input.le32(at) is some(word) {
      hash = (word *% 0x9e37_79b1) >> (32 - hash_bits)
      distance = at - replace(edit last_seen[hash], at)
      if 0 < distance <= window { length = shared_length(input[at - distance..], input[at..]) }
    }

    if length >= min_match {
      put_match(edit bits, length, distance)
      at += length
    } else {
      put_symbol(edit bits, input[at])
      at += 1
    }
  }

  // An empty stored block ends the piece on a whole byte, so that pieces can be joined.
  put_symbol(edit bits, end_of_block)
  bits.put(0, 3)
  bits.align()
  bits.put(0xffff_0000, 32)
  bits.finish()
}

fn shared_length(earlier: [u8], later: [u8]) -> Int {
  require later.size <= earlier.size

  limit = min(later.size, max_match)
  var length = 0
  while length + 8 <= limit and earlier.load_le64(length) == later.load_le64(length) { length += 8 }
  while length < limit and earlier[length] == later[length] { length += 1 }
  length
}

// A length or a distance is a symbol for its highest bits, and then its other bits as they are.
fn put_match(edit bits: Writer, length: Int, distance: Int) {
  require 3 <= length <= max_match, 1 <= distance <= window

  if length == max_match {
    put_symbol(edit bits, 285)
  } else {
    length_bits = max(u64(length - 3).bit_width() - 3, 0)
    put_symbol(edit bits, 257 + 4 * length_bits + ((length - 3) >> length_bits))
    bits.put(length - 3, length_bits)
  }

  distance_bits = max(u64(distance - 1).bit_width() - 2, 0)
  bits.put(distance_codes[2 * distance_bits + ((distance - 1) >> distance_bits)], 5)
  bits.put(distance - 1, distance_bits)
}

fn put_symbol(edit bits: Writer, symbol: Int) {
  bits.put(symbol_codes[symbol].bits, symbol_codes[symbol].size)
}

// Codes are written highest bit first, unlike everything else, so they're kept reversed.
data Code { bits: Int, size: Int }

const distance_codes: List<Int> = List.filled_by(30, symbol => reversed(symbol, 5).bits)

const symbol_codes: List<Code> = List.filled_by(286, symbol => match symbol {
  0..=143 => reversed(0x30 + symbol, 8)
  144..=255 => reversed(0x190 + symbol - 144, 9)
  256..=279 => reversed(symbol - 256, 7)
  else => reversed(0xc0 + symbol - 280, 8)
})

fn reversed(code: Int, size: Int) -> Code {
  var bits = 0
  for i in 0..size { bits = 2 * bits + ((code >> i) & 1) }
  Code { bits, size }
}

fn adler32(input: [u8]) -> u32 {
  var sum = 1, sum_of_sums = 0
  for start in 0..input.size by 1 << 16 {
    for byte in input[start..min(start + (1 << 16), input.size)] {
      sum += byte
      sum_of_sums += sum
    }

    (sum, sum_of_sums) = (sum % 65_521, sum_of_sums % 65_521)
  }

  u32((sum_of_sums << 16) + sum)
}
