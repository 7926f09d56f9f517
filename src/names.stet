// Numbers the layers, each of which is a service's charges or its credits.
//
// A name is looked up for every row of a bill, so a name that fits in one vector is hashed and
// compared without a loop. Longer names, and any that crowd a bucket, are left to an ordinary Map.
import masks

part proofs/names

pub table Side | title: Str | opposite: Side {
  charges      | "Charges"  | :credits
  credits      | "Credits"  | :charges
}

// A service's name and a side, which together say what a layer is.
pub type Identity = (Text, Side)

// The layer that has an identity, or -1 if none does.
pub spec fn layer_of(identities: [Identity], identity: Identity) -> Int {
  claim if result >= 0 {
    result < identities.size and identities[result] == identity
  } else {
    result == -1 and not identities.has(identity)
  }

  identities.find(identity) else -1
}

pub const max_short = 64
type ShortSize = Int where 0 <= it <= max_short

// An empty slot has zeros.
data Bucket { hashes: [u32; 8] = [0; 8], starts: [u32; 8] = [0; 8] }

const names_per_bucket = 3

// A record has a layer's number, its shape and its name.
const shape_at = 4
const name_at = 5

// Twice the size of a name, plus its side. Every long name counts as one byte too long.
inline fn shape_of(size: Size, side: Side) -> u8 { u8(2 * min(size, max_short + 1) + Int(side)) }

pub type Names {
  // These start with a record that matches nothing, and end with a vector of spare bytes. They're
  // in the order that the layers were met, which is how a bill usually goes on to ask for them.
  records: List<u8> = List.filled(name_at + max_short, 255),
  starts: List<Size> = [name_at],  // Where each record starts, and where the last one ends.
  buckets: List<Bucket> = [Bucket {}],
  others: Map<Identity, u32> = Map(),
  pub readonly identities: ProofOnly<List<Identity>> = proof_only([]),
}
  // No two layers have the same name and side.
  claim every i in 0..@identities.size {
    every j in i + 1..@identities.size { @identities[i] != @identities[j] }
  }
  claim has_records(@records, @starts, @identities)
  claim is_index(@buckets, @others, @starts, @identities, @identities.size)

pub fn Names.new() -> Names {
  claim result.identities.size == 0

  Names {}
}

pub fn Names.size(self) -> Size {
  claim result == @identities.size

  @starts.size - 1
}

pub fn Names.name(self, layer: Int) -> Str {
  claim 0 <= layer < @identities.size and result == @identities[layer].0

  name_in(@records, @starts, layer)
}

pub fn Names.side(self, layer: Int) -> Side {
  claim if 0 <= layer < @identities.size { result == @identities[layer].1 }

  side_in(@records, @starts, layer)
}

fn name_in(records: [u8], starts: [Size], layer: Int) -> Str {
  records[starts[layer] + name_at..starts[layer + 1]].utf8() else panic("it was added as text")
}

fn side_in(records: [u8], starts: [Size], layer: Int) -> Side {
  if records[starts[layer] + shape_at] % 2 == Int(Side.credits) { :credits } else { :charges }
}

// What's needed to look up a short name, apart from its bytes.
pub data Key { hash: u32, shape: u8 } where shape < 255

// Whether the key is for a short name of this size, on this side.
pub spec fn Key.is_for(self, size: Int, side: Side) -> Bool {
  size <= max_short and @shape == 2 * size + Int(side)
}

// No layer has this key.
pub const no_key = Key { hash: 0, shape: 254 }

// Any 64 of these keep the first bytes of a vector, and clear the rest.
const keep: List<u8> = List.filled_by(2 * max_short, at => if at < max_short { u8(255) } else { 0 })

// These are odd, and otherwise random.
const multipliers: [u32; 16] = [
  0x9e37_79b1, 0x85eb_ca6b, 0xc2b2_ae35, 0x27d4_eb2f, 0x1656_67b1, 0xd3a2_646d, 0xfd70_46c5,
  0xb55a_4f09, 0x7feb_352d, 0x846c_a68b, 0xcc9e_2d51, 0x1b87_3593, 0xed5a_d4bb, 0xac4c_1b51,
  0x3184_8bab, 0x2c1b_3c6d,
]

// The name is the first `size` bytes of the window.
pub inline fn Key.of(window: [u8], size: ShortSize, side: Side) -> Key {
  require window.size == max_short
  claim result.is_for(size, side)

  mask = keep[max_short - size..][..max_short]
  var sum: u32 = 0
  for k in 0..16 {
    sum +%= (window.load_le32(4 * k) & mask.load_le32(4 * k)) *% multipliers[k]
  }

  Key { hash: sum +% u32(Int(side)), shape: shape_of(size, side) }
}

inline fn bucket_of(key: Key, bucket_count: Size) -> Size {
  claim bucket_count == 0 or result < bucket_count

  Int((u64(key.hash) *% 0x9e37_79b9_7f4a_7c15).mul_high(u64(bucket_count)))
}

pub inline fn Names.prefetch(self, key: Key) { @buckets.prefetch(bucket_of(key, @buckets.size)) }

pub spec fn matches(identity: Identity, window: [u8], key: Key) -> Bool {
  key.is_for(identity.0.size, identity.1)
    and identity.0.size <= window.size
    and every k in 0..identity.0.size { window[k] == identity.0[k] }
}

// Finds nearly every short name that has a number. The name starts the window.
pub inline fn Names.find_quickly(self, window: [u8], key: Key) -> u32? {
  require window.size == max_short
  claim if result is some(layer) {
    layer < @identities.size and matches(@identities[layer], window, key)
  }

  claim every layer, identity in @identities {
    if is_in_bucket(@buckets, key, @starts[layer]) and matches(identity, window, key) {
      result is not none
    }
  }

  bucket = @buckets[bucket_of(key, @buckets.size)]
  slot = first_slot(bucket, key.hash)

  record = @records[bucket.starts[slot]..][..name_at + max_short]
  same_size = masks.first_set_bit(masks.bitmask_x64(k => record[name_at + k] != window[k]))
  if record[shape_at] != key.shape or same_size < key.shape / 2 { return none }
  record.load_le32(0)
}

// Returns the last slot if no hash matches, and then nor will that slot's name.
inline fn first_slot(bucket: Bucket, hash: u32) -> Int {
  claim 0 <= result < 8 and (result == 7 or bucket.hashes[result] == hash)
  claim every slot in 0..result { bucket.hashes[slot] != hash }

  var hits: u8 = 0x80
  for k in 0..8 {
    hits |= if bucket.hashes[k] == hash { u8(1) << k } else { 0 }
  }

  hits.trailing_zeros()
}

inline fn padded(name: [u8]) -> [u8; max_short] {
  require name.size <= max_short
  claim every k, byte in name { result[k] == byte }

  var window = [u8(0); max_short]
  window[..name.size].copy_from(name)
  window
}

simd fn key_for(name: [u8], side: Side) -> Key {
  claim if name.size <= max_short { result.is_for(name.size, side) }

  size = ShortSize.of(name.size) else return no_key
  Key.of(padded(name), size, side)
}

pub simd fn Names.find(self, name: Str, side: Side) -> u32? {
  claim if result is some(layer) {
    layer < @identities.size and @identities[layer] == (name, side)
  } else {
    not @identities.has((name, side))
  }

  if name.size <= max_short and @find_quickly(padded(name), key_for(name, side)) is some(layer) {
    return layer
  }

  @others.get((name, side))
}

// Gives the layer the next number if it's new.
pub fn Names.number(edit self, name: Str, side: Side) -> u32 {
  claim result < @identities.size and @identities[result] == (name, side)
  claim @identities
    == if (old @identities).has((name, side)) {
      old @identities
    } else {
      old @identities + [(name, side)]
    }

  if @find(name, side) is some(layer) { return layer }
  layer = u32(@size())
  add_record(edit @records, edit @starts, name, side, @identities)
  @identities = proof_only(@identities + [(name, side)])
  if layer < names_per_bucket * @buckets.size {
    index(edit @buckets, edit @others, @records, @starts, layer, @identities)
  } else {
    (@buckets, @others) = (List.filled(2 * @buckets.size, Bucket {}), Map())
    for each in 0..layer + 1 {
      index(edit @buckets, edit @others, @records, @starts, u32(each), @identities)
    }
  }

  layer
}

fn add_record(
  edit records: List<u8>,
  edit starts: List<Size>,
  name: Str,
  side: Side,
  identities: ProofOnly<List<Identity>>,
) {
  proved require has_records(records, starts, identities)
  claim has_records(records, starts, identities + [(name, side)])
  claim starts == old starts + [starts[starts.size - 1]]

  layer = u32(starts.size - 1)
  records.truncate(starts[layer])
  records.put_le32(layer)
  records.push(shape_of(name.size, side))
  records.extend(name)
  starts.push(records.size)
  records.grow_by(max_short, 0)
}

fn index(
  edit buckets: [Bucket],
  edit others: Map<Identity, u32>,
  records: [u8],
  starts: [Size],
  layer: u32,
  identities: ProofOnly<List<Identity>>,
) {
  proved require has_records(records, starts, identities) and layer < identities.size
  proved require is_index(buckets, others, starts, identities, layer)
  claim is_index(buckets, others, starts, identities, layer + 1)

  (name, side) = (name_in(records, starts, layer), side_in(records, starts, layer))
  if name.size <= max_short {
    key = key_for(name, side)
    edit bucket = buckets[bucket_of(key, buckets.size)]
    if not bucket.hashes.has(key.hash)
        and bucket.starts.find(0) is some(slot)
        and u32.of(starts[layer]) is some(near) {
      (bucket.hashes[slot], bucket.starts[slot]) = (key.hash, near)
      return
    }
  }

  others[(name, side)] = layer
}
