// Shares each pixel of a column among the layers that pass through it, by the area that they cover.
//
// Painting each layer over the last would let the background through at every edge, and would favor
// whichever came last. Here every share is a whole number, and the pixel is rounded just once.
import colors { Color }
import masks
import cpu/simd512

part proofs/blend

// A pixel is this many steps high.
pub const steps = 65_536

pub const max_pixels = 16_384
pub type Pixels = Int where 0 <= it <= max_pixels

// A color as amounts of light, in which half of a pixel gives half as much.
pub data Light { red: u16, green: u16, blue: u16 }

// What's added up for a pixel. The first is the area alone, as if every light were 1.
pub type Channel = covered | red | green | blue

pub spec fn Light.of_channel(self, channel: Channel) -> Int {
  claim 0 <= result <= 65_535

  match channel {
    :covered => 1
    :red => @red
    :green => @green
    :blue => @blue
  }
}

const light_of_level: List<u16> = List.filled_by(256, level => {
  u16((colors.srgb_to_linear(F64(level) / 255.0) * 65_535.0).round().to_int_clamped(0, 65_535))
})

const level_of_light: List<u8> = List.filled_by(65_536, light => {
  u8((colors.linear_to_srgb(F64(light) / 65_535.0) * 255.0).round().to_int_clamped(0, 255))
})

pub fn Light.of(color: Color) -> Light {
  Light {
    red: light_of_level[color.red()],
    green: light_of_level[color.green()],
    blue: light_of_level[color.blue()],
  }
}

// The shares that a pixel has given out, and the sum of each share times its light.
pub data Mix { covered: Int = 0, red: Int = 0, green: Int = 0, blue: Int = 0 }

pub spec fn Mix.of_channel(self, channel: Channel) -> Int {
  match channel {
    :covered => @covered
    :red => @red
    :green => @green
    :blue => @blue
  }
}

pub fn Mix.add_day(edit self, shares: Shares, day_width: Pixels) {
  claim every channel: Channel {
    @of_channel(channel) == (old self).of_channel(channel) + day_width * shares.of_channel(channel)
  }

  @covered += Int(shares.covered) * day_width
  @red += Int(shares.red) * day_width
  @green += Int(shares.green) * day_width
  @blue += Int(shares.blue) * day_width
}

// A pixel's area, in the units of `Mix.covered`. A column is as many units wide as there are days.
pub type Whole { pub readonly area: Int, reciprocal: u64 }
  claim @area % steps == 0 and 0 < @area / steps < 1 << 22
  claim 0 <= Int(@reciprocal) * 2 * (@area / steps) - (1 << 64) < 2 * (@area / steps)

pub fn Whole.new(day_count: Size) -> Whole {
  require 0 < day_count < 1 << 22  // Dates span 10,000 years at most.
  claim result.area == day_count * steps

  Whole { area: day_count * steps, reciprocal: u64.max_value() / u64(2 * day_count) + 1 }
}

// Divides by the area, to the nearest whole number. Once half of `steps` has been divided out, the
// rest is small enough for the reciprocal to be exact.
fn Whole.average(self, sum: Int) -> u64 {
  claim if result <= 65_535 { result == (sum + @area / 2) / @area }

  halves = u64(sum + @area / 2) / (steps / 2)
  proof reciprocal_is_exact(halves, 2 * (@area / steps), @reciprocal)
  halves.mul_high(@reciprocal)
}

// One channel's level, if the layers give it this light and `under` has what they don't cover.
pub spec fn level_of(light: Int, covered: Int, under: u8, area: Int) -> Int {
  opaque

  if area <= 0 { return 0 }
  level_of_light.get((light + (area - covered) * light_of_level[under] + area / 2) / area) else 0
}

// Returns a pixel's color. The background has what no layer covers.
pub fn Mix.over(self, background: Color, whole: Whole) -> Color {
  require 0 <= @covered <= whole.area
  claim result.red() == level_of(@red, @covered, background.red(), whole.area)
  claim result.green() == level_of(@green, @covered, background.green(), whole.area)
  claim result.blue() == level_of(@blue, @covered, background.blue(), whole.area)

  bare = whole.area - @covered
  colors.rgb(
    whole.level(@red, bare, background.red()),
    whole.level(@green, bare, background.green()),
    whole.level(@blue, bare, background.blue()),
  )
}

inline fn Whole.level(self, light: Int, bare: Int, under: u8) -> u8 {
  claim result == level_of(light, @area - bare, under, @area)

  level_of_light[@average(light + bare * light_of_level[under])]
}

// The same as a Mix, for one day alone. A pixel's height in the brightest light just fits.
pub data Shares { covered: u32, red: u32, green: u32, blue: u32 }

pub spec fn Shares.of_channel(self, channel: Channel) -> Int {
  match channel {
    :covered => @covered
    :red => @red
    :green => @green
    :blue => @blue
  }
}

// This many bands are shared out at once.
const lanes = 16

// Each band's light, a channel at a time, followed by a vector of spare lanes.
pub type Lights {
  red: List<u16>,
  green: List<u16>,
  blue: List<u16>,
  pub readonly given: ProofOnly<List<Light>>,
}
  claim @red.size == @green.size == @blue.size == @given.size + lanes
  claim every band in 0..@red.size { @red[band] == light_of(@given, band, :red) }
  claim every band in 0..@green.size { @green[band] == light_of(@given, band, :green) }
  claim every band in 0..@blue.size { @blue[band] == light_of(@given, band, :blue) }

pub fn Lights.of(lights: [Light]) -> Lights {
  claim result.given == lights

  padded = lights + [Light { red: 0, green: 0, blue: 0 }; lanes]
  Lights {
    red: padded.map(light => light.red),
    green: padded.map(light => light.green),
    blue: padded.map(light => light.blue),
    given: proof_only(lights),
  }
}

// One day's bands. Band n lies between edges n and n + 1, which are in steps from the axis, so
// bands can't overlap or leave a gap. The last edge is repeated, to fill a vector.
pub type Bands { edges: List<u32> = List.filled(1 + lanes, 0) }
  claim @edges.size > lanes and @edges[0] == 0
  claim @edges[@edges.size - 1] == @edges[@edges.size - 1 - lanes]
  claim every i in 0..@edges.size {
    every j in i..@edges.size { @edges[i] <= @edges[j] }
  }

pub fn Bands.new() -> Bands { Bands {} }

pub fn Bands.count(self) -> Int { @edges.size - 1 - lanes }

pub fn Bands.top(self) -> Int { @edges[@count()] }

pub spec fn Bands.edge(self, n: Int) -> Int { @edges[max(0, min(n, @edges.size - 1))] }

// How many steps of a row of pixels a band covers.
pub spec fn Bands.area(self, band: Int, row: Int) -> Int {
  max(min(@edge(band + 1), (row + 1) * steps) - max(@edge(band), row * steps), 0)
}

// What a row of pixels should get from the first `count` bands: each one's area times its light.
pub spec fn Bands.light(self, lights: [Light], channel: Channel, row: Int, count: Int) -> Int {
  decreases count

  if count <= 0 { return 0 }
  @light(lights, channel, row, count - 1)
    + @area(count - 1, row) * light_of(lights, count - 1, channel)
}

pub spec fn light_of(lights: [Light], band: Int, channel: Channel) -> Int {
  claim 0 <= result <= 65_535

  if 0 <= band < lights.size { lights[band].of_channel(channel) } else { 0 }
}

pub spec fn Bands.gives(self, lights: [Light], row: Int, shares: Shares) -> Bool {
  every channel: Channel {
    shares.of_channel(channel) == @light(lights, channel, row, lights.size)
  }
}

// A height, to the nearest step.
pub spec fn in_steps(height: F64, steps_per_amount: F64) -> Int {
  (height * steps_per_amount + 0.5).to_int_clamped(0, max_pixels * steps)
}

// Makes a band for each height. Rounding the running height, and not each thickness, keeps errors
// from adding up.
pub simd fn Bands.fill(edit self, heights: [F64], steps_per_amount: F64, rows: Pixels) {
  claim @count() == heights.size and @top() <= rows * steps
  claim every at, height in heights { @edge(at + 1) == in_steps(height, steps_per_amount) }

  simd512.enable()
  if ((heights.last() else 0.0) * steps_per_amount + 0.5).to_int(0, rows * steps) is none {
    panic("the scale has room for the highest day")
  }

  @edges.grow_to(1 + heights.size + lanes, 0)
  @edges.truncate(1 + heights.size + lanes)

  // No height is above the last, so the clamp changes nothing.
  edit tops = @edges[1..][..heights.size]
  for at, height in heights {
    tops[at] = u32((height * steps_per_amount + 0.5).to_int_clamped(0, max_pixels * steps))
  }

  last = @edges[heights.size]
  @edges[1 + heights.size..].fill(last)
  if ever_falls(@edges) { panic("no band is thinner than nothing") }
}

inline fn ever_falls(edges: [u32]) -> Bool {
  claim if not result {
    every i in 0..edges.size {
      every j in i..edges.size { edges[i] <= edges[j] }
    }
  }

  var most: u32 = 0
  for at in 1..edges.size { most = max(most, u32(edges[at - 1] > edges[at])) }

  most > 0
}

// The rows before `end`, and after the last run, are all shared out alike.
pub data Run { end: u16, shares: Shares }

// Whether some run has this row, and has given out all of it.
spec fn is_filled(runs: [Run], row: Int) -> Bool {
  any at in 0..runs.size {
    start_of(runs, at) <= row < runs[at].end and runs[at].shares.covered == steps
  }
}

pub spec fn start_of(runs: [Run], at: Int) -> Int {
  if 0 < at <= runs.size { runs[at - 1].end } else { 0 }
}

// The rows from `low` up to `high`, which one band has all to itself.
pub data Stretch { band: u32, low: u16, high: u16 }

// Whether a stretch is just the whole rows that a band covers.
pub spec fn Bands.has_stretch(self, band: Int, stretch: Stretch) -> Bool {
  0 <= band < @count()
    and stretch.low == (@edge(band) + steps - 1) / steps
    and stretch.high == @edge(band + 1) / steps
}

// Whether a band covers a whole row.
pub spec fn Bands.is_thick(self, band: Int) -> Bool {
  (@edge(band) + steps - 1) / steps < @edge(band + 1) / steps
}

pub spec fn are_in_order(stretches: [Stretch]) -> Bool {
  every i in 0..stretches.size {
    every j in i + 1..stretches.size { stretches[i].band < stretches[j].band }
  }
}

// Whether the runs have each row that the bands reach into, with just the shares that they give it.
pub spec fn Bands.has_runs(self, lights: [Light], runs: [Run]) -> Bool {
  start_of(runs, runs.size) * steps >= @top() and every at, run in runs {
    start_of(runs, at) < run.end
      and every row in start_of(runs, at)..run.end { @gives(lights, row, run.shares) }
  }
}

// Returns the rows that the bands reach into, starting at the axis.
pub simd fn share_out(bands: Bands, lights: Lights) -> (List<Run>, List<Stretch>) {
  require lights.red.size == bands.count() + lanes

  // Each band colors each row by the area that it covers, however thin it is.
  claim bands.has_runs(lights.given, result.0)

  // The shares of a row that the bands cover add up to its whole height.
  claim every row in 0..bands.top() / steps { is_filled(result.0, row) }

  // Each band that has a row to itself has one stretch, with all such rows and no others.
  claim are_in_order(result.1)
  claim every stretch in result.1 { bands.has_stretch(stretch.band, stretch) }
  claim every band in 0..bands.count() {
    if bands.is_thick(band) {
      any stretch in result.1 { stretch.band == band }
    }
  }

  simd512.enable()
  var runs = List<Run>(), stretches = List<Stretch>(), row = 0, next: Size = 0
  while row * steps < bands.top() {
    invariant row == start_of(runs, runs.size)
    invariant every done in 0..min(row, bands.top() / steps) { is_filled(runs, done) }
    invariant every at, run in runs {
      start_of(runs, at) < run.end and every done in start_of(runs, at)..run.end {
        bands.gives(lights.given, done, run.shares)
      }
    }

    invariant are_in_order(stretches)
    invariant every stretch in stretches {
      bands.has_stretch(stretch.band, stretch) and stretch.low < stretch.high <= row
    }

    invariant every band in 0..bands.count() {
      if bands.is_thick(band) and bands.edge(band) <= (row - 1) * steps {
        any stretch in stretches { stretch.band == band }
      }
    }

    while bands.edges[next + 1] <= row * steps { next += 1 }

    end = Int(bands.edges[next + 1]) / steps
    if end > row {
      shares = Shares {
        covered: steps,
        red: u32(lights.red[next]) * steps,
        green: u32(lights.green[next]) * steps,
        blue: u32(lights.blue[next]) * steps,
      }

      prove every inside in row..end { bands.gives(lights.given, inside, shares) } by {
        lone_band(bands, lights.given, next, inside, shares)
      }

      runs.push(Run { end: u16(end), shares })
      stretches.push(Stretch { band: u32(next), low: u16(row), high: u16(end) })
      row = end
    } else {
      runs.push(Run { end: u16(row + 1), shares: share_pixel(bands, lights, row, edit next) })
      row += 1
    }
  }

  runs.shrink_to_fit()
  (runs, stretches)
}

// Shares out one pixel. `next` is the first band that reaches into it, and moves on to the first
// that reaches past it.
inline fn share_pixel(bands: Bands, lights: Lights, row: Pixels, edit next: Size) -> Shares {
  proved require lights.given.size == bands.count() and next + 1 < bands.edges.size
  proved require bands.edges[next] <= row * steps < bands.edges[next + 1]
  claim next < bands.edges.size and bands.edges[next] <= (row + 1) * steps
  claim if bands.top() >= (row + 1) * steps { result.covered == steps }
  claim result.covered <= steps

  // None of the sums wraps.
  claim bands.gives(lights.given, row, result)

  (floor, ceiling) = (u32(row * steps), u32((row + 1) * steps))
  var covered = [u32(0); lanes], red = [u32(0); lanes]
  var green = [u32(0); lanes], blue = [u32(0); lanes]
  loop {
    // The shares so far reach from the floor to this band.
    invariant total_of(covered) == max(bands.edges[next], floor) - floor
    invariant total_of(red) == bands.light(lights.given, :red, row, next)
    invariant total_of(green) == bands.light(lights.given, :green, row, next)
    invariant total_of(blue) == bands.light(lights.given, :blue, row, next)

    edges = bands.edges[next..][..lanes + 1]
    shares = add_shares(edges, floor, ceiling, edit covered)
    proof next_lanes(bands, lights.given, :red, row, next, shares, lights.red[next..][..lanes])
    add_light(shares, lights.red[next..][..lanes], edit red)
    proof next_lanes(bands, lights.given, :green, row, next, shares, lights.green[next..][..lanes])
    add_light(shares, lights.green[next..][..lanes], edit green)
    proof next_lanes(bands, lights.given, :blue, row, next, shares, lights.blue[next..][..lanes])
    add_light(shares, lights.blue[next..][..lanes], edit blue)

    spec reached = next + lanes
    passed = min(masks.first_set_bit(masks.bitmask_x16(k => edges[k + 1] > ceiling)), lanes)
    next += passed
    if passed < lanes or next >= bands.count() {
      proof nothing_above(bands, lights.given, row, reached)
      break
    }
  }

  Shares { covered: sum_of(covered), red: sum_of(red), green: sum_of(green), blue: sum_of(blue) }
}

// Returns how much of each band is between the floor and the ceiling, and adds that to `covered`.
// Each share starts where the last one ended, so they add up to the distance that's gained.
inline fn add_shares(
  edges: [u32],
  floor: u32,
  ceiling: u32,
  edit covered: [u32; lanes],
) -> [u32; lanes] {
  proved require edges.size == lanes + 1 and every k in 0..lanes { edges[k] <= edges[k + 1] }
  proved require floor <= ceiling and edges[0] <= ceiling and edges[1] > floor
  proved require total_of(covered) == max(edges[0], floor) - floor
  claim total_of(covered) == min(edges[lanes], ceiling) - floor
  claim every k in 0..lanes { covered[k] == (old covered)[k] + result[k] }
  claim every k in 0..lanes {
    result[k] == max(min(edges[k + 1], ceiling) - max(edges[k], floor), 0)
  }

  var shares = [u32(0); lanes]
  for k in 0..lanes {
    shares[k] = min(edges[k + 1], ceiling) -% min(max(edges[k], floor), ceiling)
    covered[k] +%= shares[k]
  }

  shares
}

// The arithmetic is only written as wrapping so that it's done in vectors.
inline fn add_light(shares: [u32; lanes], lights: [u16], edit sums: [u32; lanes]) {
  proved require lights.size == lanes
  proved require total_of(sums) + weighted(shares, lights, lanes) <= u32.max_value()
  claim total_of(sums) == total_of(old sums) + weighted(shares, lights, lanes)

  spec before = sums
  for k in 0..lanes {
    invariant total_of(sums) == total_of(before) + weighted(shares, lights, k)

    sums[k] +%= shares[k] *% lights[k]
  }
}

spec fn weighted(shares: [u32], lights: [u16], count: Int) -> Int {
  require count <= shares.size, count <= lights.size
  claim result >= 0
  decreases count

  if count <= 0 { return 0 }
  weighted(shares, lights, count - 1) + Int(shares[count - 1]) * Int(lights[count - 1])
}

spec fn total_of(parts: [u32; lanes]) -> Int { parts.sum() }

inline fn sum_of(parts: [u32; lanes]) -> u32 {
  claim if total_of(parts) < 1 << 32 { result == total_of(parts) }

  var sum: u32 = 0
  for k in 0..lanes { sum +%= parts[k] }
  sum
}
