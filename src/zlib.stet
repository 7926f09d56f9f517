// Compresses bytes for a PNG file (RFC 1950 and 1951). A chart is mostly repeats, so a greedy
// search and DEFLATE's fixed codes are enough.
import masks
import cursor/low_bits

const window = 32_768
const min_match = 4
const max_match = 258
const end_of_block = 256
const hash_bits = 15

// A piece of the input, which was compressed by itself.
pub type Piece { bytes: List<u8>, sums: Sums }

pub fn compress_piece(input: [u8]) -> Piece {
  Piece { bytes: deflate(input), sums: Sums.of(input) }
}

// Returns the parts of the whole stream, which are left apart so that they needn't be copied.
pub fn join(take pieces: List<Piece>) -> List<List<u8>> {
  var parts: List<List<u8>> = [[0x78, 0x01]], sums = Sums {}
  for piece in take pieces {
    sums = sums.then(piece.sums)
    parts.push(take piece.bytes)
  }

  parts.push([0x03, 0x00])  // An empty block, which is marked as the last.
  parts.push(sums.adler32().be_bytes().list())
  parts
}

// The bits of this many symbols are collected before they're added to the output.
const batch = 1024

simd fn deflate(input: [u8]) -> List<u8> {
  require input.size < 1 << 32

  var output = List<u8>(), last_seen = List.filled(1 << hash_bits, u32(0)), at = 0
  var pending = [u8(0); 4 * batch + 16]

  // A block with the fixed codes, which isn't the last.
  var word: u64 = 0b010, bit_count = 3
  while at < input.size {
    var filled = 0
    while at < input.size and filled < 4 * batch {
      var length = 0, distance = 0
      if input.le32(at) is some(start) {
        hash = (start *% 0x9e37_79b1) >> (32 - hash_bits)
        earlier = Int(replace(edit last_seen[hash], u32(at)))
        distance = at - earlier
        if (input.load_le32(earlier) == start) & (0 < distance) & (distance <= window) {
          length = shared_length(input, earlier, at)
        }
      }

      code = if length >= min_match {
        match_code(length, distance)
      } else {
        symbol_codes[input[at]]
      }

      low_bits.add_bits(edit word, edit bit_count, code.bits, code.size)
      low_bits.flush_bytes(edit pending, edit filled, edit word, edit bit_count)
      at += max(length, 1)
    }

    output.extend(pending[..filled])
  }

  // An empty stored block ends the piece on a whole byte, so that pieces can be joined.
  var bits = low_bits.Writer.append_to(output)
  bits.put(Int(word), bit_count)
  bits.put(symbol_codes[end_of_block].bits, symbol_codes[end_of_block].size)
  bits.put(0, 3)
  bits.align()
  bits.put(0xffff_0000, 32)
  bits.finish()
}

inline fn shared_length(input: [u8], earlier: Size, later: Size) -> Int {
  require earlier < later

  var length = 0
  while length < max_match and later + length + 32 <= input.size {
    (one, other) = (input[earlier + length..][..32], input[later + length..][..32])
    same = masks.bitmask_x32(k => one[k] == other[k])
    if same != u32.max_value() { return min(length + (~same).trailing_zeros(), max_match) }
    length += 32
  }

  while length < max_match
      and later + length < input.size
      and input[earlier + length] == input[later + length] {
    length += 1
  }

  min(length, max_match)
}

// A length or a distance is a symbol for its highest bits, and then its other bits as they are.
inline fn match_code(length: Int, distance: Int) -> Code {
  require 3 <= length <= max_match, 1 <= distance <= window

  extra = max(u64(distance - 1).bit_width() - 2, 0)
  symbol = distance_codes[2 * extra + ((distance - 1) >> extra)]
  length_codes[length - 3].then(symbol).then(Code.lowest(distance - 1, extra))
}

const length_codes: List<Code> = List.filled_by(max_match - 2, above_3 => {
  if above_3 + 3 == max_match { return symbol_codes[285] }
  extra = max(u64(above_3).bit_width() - 3, 0)
  symbol_codes[257 + 4 * extra + (above_3 >> extra)].then(Code.lowest(above_3, extra))
})

// A match takes the most bits, which is 31.
data Code { bits: u32, size: CodeSize }
type CodeSize = Int where 0 <= it < 32

inline fn Code.then(self, next: Code) -> Code {
  Code { bits: @bits | u32(u64(next.bits) << @size), size: @size + next.size }
}

inline fn Code.lowest(number: Size, size: CodeSize) -> Code {
  Code { bits: u32(number & ((1 << size) - 1)), size }
}

const distance_codes: List<Code> = List.filled_by(30, symbol => reversed(symbol, 5))

const symbol_codes: List<Code> = List.filled_by(286, symbol => match symbol {
  0..=143 => reversed(0x30 + symbol, 8)
  144..=255 => reversed(0x190 + symbol - 144, 9)
  256..=279 => reversed(symbol - 256, 7)
  else => reversed(0xc0 + symbol - 280, 8)
})

// Codes are written highest bit first, unlike everything else, so they're kept reversed.
fn reversed(code: Int, size: CodeSize) -> Code {
  Code { bits: u32(code).reverse_bits() >> (32 - size), size }
}

const modulus = 65_521

// What the checksum needs from some bytes: their sum, and the sum of that after each of them.
data Sums { size: Size = 0, sum: Int = 0, sum_of_sums: Int = 0 }

fn Sums.then(self, later: Sums) -> Sums {
  Sums {
    size: @size + later.size,
    sum: (@sum + later.sum) % modulus,
    sum_of_sums: (@sum_of_sums + @sum * (later.size % modulus) + later.sum_of_sums) % modulus,
  }
}

fn Sums.adler32(self) -> u32 {
  all = Sums { sum: 1 }.then(self)
  u32((all.sum_of_sums << 16) + all.sum)
}

const lanes = 32

// A lane's sum of sums fits for this many vectors of 255s.
const max_vectors = 4096

simd fn Sums.of(input: [u8]) -> Sums {
  var all = Sums {}
  whole = input.size - input.size % lanes
  for part in input[..whole].chunks(lanes * max_vectors) {
    var sums = [u32(0); lanes], sums_of_sums = [u32(0); lanes]
    for at in 0..part.size by lanes {
      vector = part[at..][..lanes]
      for k in 0..lanes {
        sums[k] += vector[k]
        sums_of_sums[k] += sums[k]
      }
    }

    var added = Sums { size: part.size }
    for k in 0..lanes {
      added.sum += sums[k]
      added.sum_of_sums += lanes * Int(sums_of_sums[k]) - k * Int(sums[k])
    }

    all = all.then(added)
  }

  for byte in input[whole..] {
    all = all.then(Sums { size: 1, sum: byte, sum_of_sums: byte })
  }

  all
}
