part of names

spec fn is_record(records: [u8], start: Int, layer: Int, identity: Identity) -> Bool {
  0 <= start
    and start + name_at + identity.0.size <= records.size
    and little_endian(records[start..start + 4]) == layer
    and records[start + shape_at] == 2 * min(identity.0.size, max_short + 1) + Int(identity.1)
    and records[start + name_at..start + name_at + identity.0.size] == identity.0
}

spec fn has_records(records: [u8], starts: [Size], identities: [Identity]) -> Bool {
  starts.size == identities.size + 1
    and records.size == starts[identities.size] + max_short
    and (every start in starts { name_at <= start <= starts[identities.size] })
    and records[shape_at] == 255
    and every layer, identity in identities {
      starts[layer + 1] == starts[layer] + name_at + identity.0.size
        and is_record(records, starts[layer], layer, identity)
    }
}

// Whether the first slot that has the key's hash leads to this record.
spec fn is_in_bucket(buckets: [Bucket], key: Key, start: Int) -> Bool {
  if not (0 < buckets.size <= 1 << 48) { return false }
  bucket = buckets[bucket_of(key, buckets.size)]
  start > 0 and any slot in 0..8 {
    bucket.hashes[slot] == key.hash
      and bucket.starts[slot] == start
      and every k in 0..slot { bucket.hashes[k] != key.hash }
  }
}

// Whether all that's in the index is right, and each of the first `count` layers can be found by
// it.
spec fn is_index(
  buckets: [Bucket],
  others: Map<Identity, u32>,
  starts: [Size],
  identities: [Identity],
  count: Int,
) -> Bool {
  buckets.size > 0
    and count <= identities.size < starts.size
    and (every bucket in buckets {
      every slot in 0..8 {
        bucket.starts[slot] == 0 or any layer in 0..count { starts[layer] == bucket.starts[slot] }
      }
    })
    and (every identity, layer in others { layer < count and identities[layer] == identity })
    and every layer in 0..count {
      others.has(identities[layer])
        or (identities[layer].0.size <= max_short
          and is_in_bucket(
            buckets,
            key_for(identities[layer].0, identities[layer].1),
            starts[layer],
          ))
    }
}
