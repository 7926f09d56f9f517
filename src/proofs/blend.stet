part of blend

// The bands leave no gap and don't overlap, so their areas add up to the height that they reach.
pub proof fn areas_add_up(bands: Bands, lights: [Light], row: Int, count: Int) {
  require 0 <= row, 0 <= count <= lights.size
  claim bands.light(lights, :covered, row, count)
    == max(0, min(bands.edge(count) - row * steps, steps))
  decreases count

  if count > 0 { areas_add_up(bands, lights, row, count - 1) }
}

proof fn light_is_limited(bands: Bands, lights: [Light], channel: Channel, row: Int, count: Int) {
  require 0 <= row, 0 <= count
  claim 0
    <= bands.light(lights, channel, row, count)
    <= 65_535 * max(0, min(bands.edge(count) - row * steps, steps))
  decreases count

  if count > 0 { light_is_limited(bands, lights, channel, row, count - 1) }
}

pub proof fn nothing_below(bands: Bands, lights: [Light], row: Int, count: Int) {
  require 0 <= row, 0 <= count, bands.edge(count) <= row * steps
  claim every channel: Channel { bands.light(lights, channel, row, count) == 0 }
}

proof fn nothing_above(bands: Bands, lights: [Light], row: Int, count: Int) {
  require 0 <= row, 0 <= count, lights.size == bands.count()
  require bands.edge(count) >= min((row + 1) * steps, bands.top())
  claim every channel: Channel {
    bands.light(lights, channel, row, lights.size) == bands.light(lights, channel, row, count)
  }

  claim bands.light(lights, :covered, row, count)
    == max(0, min(bands.edge(count) - row * steps, steps))

  areas_add_up(bands, lights, row, lights.size)
}

proof fn lone_band(bands: Bands, lights: [Light], band: Int, row: Int, shares: Shares) {
  require 0 <= row, 0 <= band < lights.size, lights.size == bands.count()
  require bands.edge(band) <= row * steps, (row + 1) * steps <= bands.edge(band + 1)
  require every channel: Channel {
    shares.of_channel(channel) == steps * light_of(lights, band, channel)
  }

  claim bands.gives(lights, row, shares)

  nothing_below(bands, lights, row, band)
  nothing_above(bands, lights, row, band + 1)
}

// One vector of shares and lights carries the sum on, and it still fits in 32 bits.
proof fn next_lanes(
  bands: Bands,
  lights: [Light],
  channel: Channel,
  row: Int,
  first: Int,
  shares: [u32],
  parts: [u16],
) {
  require 0 <= row, 0 <= first, shares.size == parts.size
  require every k in 0..shares.size { shares[k] == bands.area(first + k, row) }
  require every k in 0..parts.size { parts[k] == light_of(lights, first + k, channel) }
  claim bands.light(lights, channel, row, first) + weighted(shares, parts, shares.size)
    == bands.light(lights, channel, row, first + shares.size)
  claim bands.light(lights, channel, row, first + shares.size) <= u32.max_value()

  light_is_limited(bands, lights, channel, row, first + shares.size)
  prove every n in 0..shares.size + 1 {
    bands.light(lights, channel, row, first) + weighted(shares, parts, n)
      == bands.light(lights, channel, row, first + n)
  }
}

proof fn reciprocal_is_exact(n: u64, divisor: Int, reciprocal: u64) {
  require 0 < divisor < 1 << 23, 0 <= Int(reciprocal) * divisor - (1 << 64) < divisor
  claim if n.mul_high(reciprocal) <= 65_535 { n.mul_high(reciprocal) == Int(n) / divisor }

  quotient = Int(n) / divisor
  prove Int(n) * Int(reciprocal) >= quotient * (1 << 64)
  if quotient <= 65_535 {
    prove Int(n) * (Int(reciprocal) * divisor - (1 << 64)) < 1 << 64
    prove Int(n) * Int(reciprocal) * divisor < (quotient + 1) * divisor * (1 << 64)
  }
}
