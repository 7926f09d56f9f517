// Numbers the layers, each of which is a service's charges or its credits.
//
// A name is looked up for every row of a bill, so a name that fits in one vector is hashed and
// compared without a loop. Longer names, and any that crowd a bucket, are left to an ordinary Map.
import masks

pub table Side | title: Str | opposite: Side {
  charges      | "Charges"  | :credits
  credits      | "Credits"  | :charges
}

pub const max_short = 64
type ShortSize = Int where 0 <= it <= max_short

// An empty slot has zeros.
data Bucket { hashes: [u32; 8] = [0; 8], starts: [u32; 8] = [0; 8] }

const names_per_bucket = 3

// A record has a layer's number, its shape and its name.
const shape_at = 4
const name_at = 5

// Twice the size of a name, plus its side. Every long name counts as one byte too long.
inline fn shape_of(size: Size, side: Side) -> u8 { u8(2 * min(size, max_short + 1) + Int(side)) }

pub type Names {
  // These start with a record that matches nothing, and end with a vector of spare bytes. They're
  // in the order that the layers were met, which is how a bill usually goes on to ask for them.
  records: List<u8> = List.filled(name_at + max_short, 255),
  starts: List<Size> = [name_at],  // Where each record starts, and where the last one ends.
  buckets: List<Bucket> = [Bucket {}],
  others: Map<(Text, Side), u32> = Map(),
}

pub fn Names.new() -> Names { Names {} }

pub fn Names.size(self) -> Size { @starts.size - 1 }

pub fn Names.name(self, layer: Int) -> Str {
  @records[@starts[layer] + name_at..@starts[layer + 1]].utf8() else panic("it was added as text")
}

pub fn Names.side(self, layer: Int) -> Side {
  if @records[@starts[layer] + shape_at] % 2 == Int(Side.credits) { :credits } else { :charges }
}

// What's needed to look up a short name, apart from its bytes.
pub data Key { hash: u32, shape: u8 }

// No layer has this key.
pub const no_key = Key { hash: 0, shape: 254 }

// Any 64 of these keep the first bytes of a vector, and clear the rest.
const keep: List<u8> = List.filled_by(2 * max_short, at => if at < max_short { u8(255) } else { 0 })

// These are odd, and otherwise random.
const multipliers: [u32; 16] = [
  0x9e37_79b1, 0x85eb_ca6b, 0xc2b2_ae35, 0x27d4_eb2f, 0x1656_67b1, 0xd3a2_646d, 0xfd70_46c5,
  0xb55a_4f09, 0x7feb_352d, 0x846c_a68b, 0xcc9e_2d51, 0x1b87_3593, 0xed5a_d4bb, 0xac4c_1b51,
  0x3184_8bab, 0x2c1b_3c6d,
]

// The name is the first `size` bytes of the window.
pub inline fn Key.of(window: [u8], size: ShortSize, side: Side) -> Key {
  require window.size == max_short

  mask = keep[max_short - size..][..max_short]
  var sum: u32 = 0
  for k in 0..16 {
    sum +%= (window.load_le32(4 * k) & mask.load_le32(4 * k)) *% multipliers[k]
  }

  Key { hash: sum +% u32(Int(side)), shape: shape_of(size, side) }
}

inline fn bucket_of(key: Key, bucket_count: Size) -> Size {
  Int((u64(key.hash) *% 0x9e37_79b9_7f4a_7c15).mul_high(u64(bucket_count)))
}

pub inline fn Names.prefetch(self, key: Key) { @buckets.prefetch(bucket_of(key, @buckets.size)) }

// Finds nearly every short name that has a number. The name starts the window.
pub inline fn Names.find_quickly(self, window: [u8], key: Key) -> u32? {
  require window.size == max_short

  bucket = @buckets[bucket_of(key, @buckets.size)]
  var hits: u8 = 0x80  // If no hash matches, then nor will the last slot's name.
  for k in 0..8 {
    hits |= if bucket.hashes[k] == key.hash { u8(1) << k } else { 0 }
  }

  record = @records[bucket.starts[hits.trailing_zeros()]..][..name_at + max_short]
  same_size = masks.first_set_bit(masks.bitmask_x64(k => record[name_at + k] != window[k]))
  if record[shape_at] != key.shape or same_size < key.shape / 2 { return none }
  record.load_le32(0)
}

simd fn key_for(name: [u8], side: Side, edit window: [u8; max_short]) -> Key? {
  size = try ShortSize.of(name.size)
  window[..size].copy_from(name)
  Key.of(window, size, side)
}

pub simd fn Names.find(self, name: Str, side: Side) -> u32? {
  var window = [u8(0); max_short]
  if key_for(name, side, edit window) is some(key) and @find_quickly(window, key) is some(layer) {
    return layer
  }

  @others.get((name, side))
}

// Gives the layer the next number if it's new.
pub fn Names.number(edit self, name: Str, side: Side) -> u32 {
  if @find(name, side) is some(layer) { return layer }
  layer = u32(@size())
  @records.truncate(@starts[layer])
  @records.put_le32(layer)
  @records.push(shape_of(name.size, side))
  @records.extend(name)
  @starts.push(@records.size)
  @records.grow_by(max_short, 0)
  if @size() <= names_per_bucket * @buckets.size {
    @index(layer)
  } else {
    (@buckets, @others) = (List.filled(2 * @buckets.size, Bucket {}), Map())
    for each in 0..@size() { @index(u32(each)) }
  }

  layer
}

simd fn Names.index(edit self, layer: u32) {
  (start, side) = (@starts[layer], @side(layer))
  if ShortSize.of(@starts[layer + 1] - start - name_at) is some(size) {
    key = Key.of(@records[start + name_at..][..max_short], size, side)
    edit bucket = @buckets[bucket_of(key, @buckets.size)]
    if not bucket.hashes.has(key.hash)
        and bucket.starts.find(0) is some(slot)
        and u32.of(start) is some(near) {
      (bucket.hashes[slot], bucket.starts[slot]) = (key.hash, near)
      return
    }
  }

  @others[(@name(layer), side)] = layer
}
