// Compresses bytes for a PNG file (RFC 1950 and 1951). A chart is mostly repeats, so a greedy
// search and DEFLATE's fixed codes are enough.
import cursor/low_bits { Writer }

const window = 32_768
const min_match = 4
const max_match = 258
const end_of_block = 256
const hash_bits = 15

// A piece of the input, which was compressed by itself.
pub type Piece { bytes: List<u8>, sums: Sums }

pub fn compress_piece(input: [u8]) -> Piece {
  Piece { bytes: deflate(input), sums: Sums.of(input) }
}

pub fn join(pieces: [Piece]) -> List<u8> {
  var output: List<u8> = [0x78, 0x01], sums = Sums {}
  for piece in pieces {
    output.extend(piece.bytes)
    sums = sums.then(piece.sums)
  }

  output.extend([0x03, 0x00])  // An empty block, which is marked as the last.
  output.put_be32(sums.adler32())
  output
}

fn deflate(input: [u8]) -> List<u8> {
  var bits = Writer.new(), last_seen = List.filled(1 << hash_bits, 0), at = 0
  bits.put(0b010, 3)  // A block with the fixed codes, which isn't the last.
  while at < input.size {
    var length = 0, distance = 0
    if input.le32(at) is some(word) {
      hash = (word *% 0x9e37_79b1) >> (32 - hash_bits)
      distance = at - replace(edit last_seen[hash], at)
      if 0 < distance <= window { length = shared_length(input[at - distance..], input[at..]) }
    }

    if length >= min_match {
      put_match(edit bits, length, distance)
      at += length
    } else {
      put_symbol(edit bits, input[at])
      at += 1
    }
  }

  // An empty stored block ends the piece on a whole byte, so that pieces can be joined.
  put_symbol(edit bits, end_of_block)
  bits.put(0, 3)
  bits.align()
  bits.put(0xffff_0000, 32)
  bits.finish()
}

fn shared_length(earlier: [u8], later: [u8]) -> Int {
  require later.size <= earlier.size

  limit = min(later.size, max_match)
  var length = 0
  while length + 8 <= limit and earlier.load_le64(length) == later.load_le64(length) { length += 8 }
  while length < limit and earlier[length] == later[length] { length += 1 }
  length
}

// A length or a distance is a symbol for its highest bits, and then its other bits as they are.
fn put_match(edit bits: Writer, length: Int, distance: Int) {
  require 3 <= length <= max_match, 1 <= distance <= window

  if length == max_match {
    put_symbol(edit bits, 285)
  } else {
    length_bits = max(u64(length - 3).bit_width() - 3, 0)
    put_symbol(edit bits, 257 + 4 * length_bits + ((length - 3) >> length_bits))
    bits.put(length - 3, length_bits)
  }

  distance_bits = max(u64(distance - 1).bit_width() - 2, 0)
  bits.put(distance_codes[2 * distance_bits + ((distance - 1) >> distance_bits)], 5)
  bits.put(distance - 1, distance_bits)
}

fn put_symbol(edit bits: Writer, symbol: Int) {
  bits.put(symbol_codes[symbol].bits, symbol_codes[symbol].size)
}

// Codes are written highest bit first, unlike everything else, so they're kept reversed.
data Code { bits: Int, size: Int }

const distance_codes: List<Int> = List.filled_by(30, symbol => reversed(symbol, 5).bits)

const symbol_codes: List<Code> = List.filled_by(286, symbol => match symbol {
  0..=143 => reversed(0x30 + symbol, 8)
  144..=255 => reversed(0x190 + symbol - 144, 9)
  256..=279 => reversed(symbol - 256, 7)
  else => reversed(0xc0 + symbol - 280, 8)
})

fn reversed(code: Int, size: Int) -> Code {
  var bits = 0
  for i in 0..size { bits = 2 * bits + ((code >> i) & 1) }
  Code { bits, size }
}

const modulus = 65_521

// What the checksum needs from some bytes: their sum, and the sum of that after each of them.
data Sums { size: Size = 0, sum: Int = 0, sum_of_sums: Int = 0 }

fn Sums.then(self, later: Sums) -> Sums {
  Sums {
    size: @size + later.size,
    sum: (@sum + later.sum) % modulus,
    sum_of_sums: (@sum_of_sums + @sum * (later.size % modulus) + later.sum_of_sums) % modulus,
  }
}

fn Sums.adler32(self) -> u32 {
  all = Sums { sum: 1 }.then(self)
  u32((all.sum_of_sums << 16) + all.sum)
}

const lanes = 32

// A lane's sum of sums fits for this many vectors of 255s.
const max_vectors = 4096

simd fn Sums.of(input: [u8]) -> Sums {
  var all = Sums {}
  whole = input.size - input.size % lanes
  for part in input[..whole].chunks(lanes * max_vectors) {
    var sums = [u32(0); lanes], sums_of_sums = [u32(0); lanes]
    for at in 0..part.size by lanes {
      vector = part[at..][..lanes]
      for k in 0..lanes {
        sums[k] +%= u32(vector[k])
        sums_of_sums[k] +%= sums[k]
      }
    }

    var added = Sums { size: part.size }
    for k in 0..lanes {
      added.sum += sums[k]
      added.sum_of_sums += lanes * Int(sums_of_sums[k]) - k * Int(sums[k])
    }

    all = all.then(added)
  }

  for byte in input[whole..] {
    all = all.then(Sums { size: 1, sum: byte, sum_of_sums: byte })
  }

  all
}
