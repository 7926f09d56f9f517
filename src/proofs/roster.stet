part of roster

spec fn ShortTail.is_for(self, pattern: Pattern) -> Bool {
  tail = pattern.tail
  pattern.head.size == 0
    and tail.size <= 4
    and @mask == [0, 0xff, 0xffff, 0xff_ffff, 0xffff_ffff][tail.size]
    and @bytes == word_at(tail + [0, 0, 0, 0], 0)
}

spec fn word_at(bytes: [u8], at: Int) -> Int {
  if not (0 <= at <= bytes.size - 4) { return -1 }
  Int(bytes[at])
    + 0x100 * Int(bytes[at + 1])
    + 0x1_0000 * Int(bytes[at + 2])
    + 0x100_0000 * Int(bytes[at + 3])
}

spec fn size_of(pattern: Pattern) -> Int {
  text_at + pattern.head.size + pattern.lead.size + pattern.tail.size
}

spec fn has_pattern(records: [u8], start: Int, pattern: Pattern) -> Bool {
  0 <= start
    and start + size_of(pattern) <= records.size
    and word_at(records, start + layer_at) == pattern.layer
    and records[start + head_size_at] == pattern.head.size
    and records[start + lead_size_at] == pattern.lead.size
    and records[start + tail_size_at] == pattern.tail.size
    and appears_at(records, pattern.head, start + text_at)
    and appears_at(records, pattern.lead, start + text_at + pattern.head.size)
    and appears_at(records, pattern.tail, start + text_at + pattern.head.size + pattern.lead.size)
}

// Whether the fields that can change are still right: the two links and the cost's size.
spec fn has_guesses(
  records: [u8],
  patterns: SpecMap<u32, Pattern>,
  format: Format,
  start: Int,
) -> Bool {
  0 <= start
    and start + text_at <= records.size
    and patterns.has(u32(word_at(records, start + next_at)))
    and patterns.has(u32(word_at(records, start + likely_at)))
    and format.allows(records[start + cost_size_at])
}

// Whether each pattern has a record of its own, whose links lead to others.
spec fn is_ring(records: [u8], patterns: SpecMap<u32, Pattern>, format: Format) -> Bool {
  opaque

  records.size >= spare
    and (every start, pattern in patterns {
      start + size_of(pattern) + spare <= records.size
        and has_pattern(records, start, pattern)
        and has_guesses(records, patterns, format, start)
    })
    and every start, pattern in patterns {
      every later, _ in patterns { later <= start or start + size_of(pattern) <= later }
    }
}

proof fn record_is_found(
  records: [u8],
  patterns: SpecMap<u32, Pattern>,
  format: Format,
  start: u32,
) {
  require is_ring(records, patterns, format), patterns.has(start)
  claim start + size_of(patterns[start]) + spare <= records.size
  claim has_pattern(records, start, patterns[start])
    and has_guesses(records, patterns, format, start)
  claim has_pattern(records[start..start + spare], 0, patterns[start])
}

// Changing one record's guesses harms no other.
proof fn ring_is_kept(
  before: [u8],
  after: [u8],
  patterns: SpecMap<u32, Pattern>,
  format: Format,
  changed: u32,
) {
  require is_ring(before, patterns, format), patterns.has(changed), after.size == before.size
  require every at in 0..after.size {
    changed <= at < changed + layer_at or at == changed + cost_size_at or after[at] == before[at]
  }

  require has_guesses(after, patterns, format, changed)
  claim is_ring(after, patterns, format)

  prove every start, pattern in patterns {
    has_pattern(after, start, pattern) and has_guesses(after, patterns, format, start)
  }
}

proof fn ring_grows(
  before: [u8],
  after: [u8],
  patterns: SpecMap<u32, Pattern>,
  format: Format,
  added: u32,
  new: Pattern,
) {
  require is_ring(before, patterns, format),
    added == before.size - spare,
    after.size == before.size + size_of(new)
  require every at in 0..added { after[at] == before[at] }
  require has_pattern(after, added, new),
    has_guesses(after, patterns.with_entry(added, new), format, added)
  claim is_ring(after, patterns.with_entry(added, new), format)

  more = patterns.with_entry(added, new)
  prove every start, pattern in patterns {
    has_pattern(after, start, pattern) and has_guesses(after, more, format, start)
  }
}
