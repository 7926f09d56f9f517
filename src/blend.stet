// Shares each pixel of a column among the layers that pass through it, by the area that they cover.
//
// Painting each layer over the last would let the background through at every edge, and would favor
// whichever came last. Here every share is a whole number, and the pixel is rounded just once.
import colors { Color }
import masks
import cpu/simd512

// A pixel is this many steps high.
pub const steps = 65_536

pub const max_pixels = 16_384
pub type Pixels = Int where 0 <= it <= max_pixels

// A color as amounts of light, in which half of a pixel gives half as much.
pub data Light { red: u16, green: u16, blue: u16 }

const light_of_level: List<u16> = List.filled_by(256, level => {
  u16((colors.srgb_to_linear(F64(level) / 255.0) * 65_535.0).round().to_int_clamped(0, 65_535))
})

const level_of_light: List<u8> = List.filled_by(65_536, light => {
  u8((colors.linear_to_srgb(F64(light) / 65_535.0) * 255.0).round().to_int_clamped(0, 255))
})

pub fn Light.of(color: Color) -> Light {
  Light {
    red: light_of_level[color.red()],
    green: light_of_level[color.green()],
    blue: light_of_level[color.blue()],
  }
}

// The shares that a pixel has given out, and the sum of each share times its light.
pub data Mix { covered: Int = 0, red: Int = 0, green: Int = 0, blue: Int = 0 }

fn Mix.add(edit self, light: Light, share: Int) {
  require share >= 0

  @covered += share
  @red += share * light.red
  @green += share * light.green
  @blue += share * light.blue
}

pub fn Mix.add_day(edit self, shares: Shares, day_width: Pixels) {
  @covered += Int(shares.covered) * day_width
  @red += Int(shares.red) * day_width
  @green += Int(shares.green) * day_width
  @blue += Int(shares.blue) * day_width
}

// A pixel's area, in the units of `Mix.covered`. A column is as many units wide as there are days.
pub type Whole { pub readonly area: Int, reciprocal: u64 }

pub fn Whole.new(day_count: Size) -> Whole {
  require 0 < day_count < 1 << 22  // Dates span 10,000 years at most.

  Whole { area: day_count * steps, reciprocal: u64.max_value() / u64(2 * day_count) + 1 }
}

// Divides by the area, to the nearest whole number. Once half of `steps` has been divided out, the
// rest is small enough for the reciprocal to be exact.
fn Whole.average(self, sum: Int) -> u64 {
  (u64(sum + @area / 2) / (steps / 2)).mul_high(@reciprocal)
}

// Returns a pixel's color. The background has what no layer covers.
pub fn Mix.over(self, background: Color, whole: Whole) -> Color {
  require 0 <= @covered <= whole.area

  var mix = self
  if @covered < whole.area { mix.add(Light.of(background), whole.area - @covered) }
  colors.rgb(
    level_of_light[whole.average(mix.red)],
    level_of_light[whole.average(mix.green)],
    level_of_light[whole.average(mix.blue)],
  )
}

// The same as a Mix, for one day alone. A pixel's height in the brightest light just fits.
pub data Shares { covered: u32, red: u32, green: u32, blue: u32 }

// This many bands are shared out at once.
const lanes = 16

// Each band's light, a channel at a time, followed by a vector of spare lanes.
pub type Lights { red: List<u16>, green: List<u16>, blue: List<u16> }

pub fn Lights.of(lights: [Light]) -> Lights {
  padded = lights + [Light { red: 0, green: 0, blue: 0 }; lanes]
  Lights {
    red: padded.map(light => light.red),
    green: padded.map(light => light.green),
    blue: padded.map(light => light.blue),
  }
}

// One day's bands. Band n lies between edges n and n + 1, which are in steps from the axis, so
// bands can't overlap or leave a gap. The last edge is repeated, to fill a vector.
pub type Bands { edges: List<u32> = List.filled(1 + lanes, 0) }
  claim @edges.size > lanes and @edges[0] == 0
  claim every i in 0..@edges.size {
    every j in i..@edges.size { @edges[i] <= @edges[j] }
  }

pub fn Bands.new() -> Bands { Bands {} }

fn Bands.count(self) -> Int { @edges.size - 1 - lanes }

fn Bands.top(self) -> Int { @edges[@count()] }

// Makes a band for each height. Rounding the running height, and not each thickness, keeps errors
// from adding up.
pub simd fn Bands.fill(edit self, heights: [F64], steps_per_amount: F64, rows: Pixels) {
  simd512.enable()
  last = ((heights.last() else 0.0) * steps_per_amount + 0.5).to_int(0, rows * steps)
    else panic("the scale has room for the highest day")
  @edges.grow_to(1 + heights.size + lanes, 0)
  @edges.truncate(1 + heights.size + lanes)
  @edges[1 + heights.size..].fill(u32(last))

  // No height is above the last, so the clamp changes nothing.
  edit tops = @edges[1..][..heights.size]
  for at, height in heights {
    tops[at] = u32((height * steps_per_amount + 0.5).to_int_clamped(0, max_pixels * steps))
  }

  if ever_falls(@edges) { panic("no band is thinner than nothing") }
}

inline fn ever_falls(edges: [u32]) -> Bool {
  claim if not result {
    every i in 0..edges.size {
      every j in i..edges.size { edges[i] <= edges[j] }
    }
  }

  var most: u32 = 0
  for at in 1..edges.size { most = max(most, u32(edges[at - 1] > edges[at])) }

  most > 0
}

// The rows before `end`, and after the last run, are all shared out alike.
pub data Run { end: u16, shares: Shares }

// Whether some run has this row, and has given out all of it.
pub spec fn is_filled(runs: [Run], row: Int) -> Bool {
  any at in 0..runs.size {
    start_of(runs, at) <= row < runs[at].end and runs[at].shares.covered == steps
  }
}

pub spec fn start_of(runs: [Run], at: Int) -> Int {
  if 0 < at <= runs.size { runs[at - 1].end } else { 0 }
}

// The rows from `low` up to `high`, which one band has all to itself.
pub data Stretch { band: u32, low: u16, high: u16 }

// Returns the rows that the bands reach into, starting at the axis.
pub simd fn share_out(bands: Bands, lights: Lights) -> (List<Run>, List<Stretch>) {
  // The shares of a row that the bands cover add up to its whole height.
  claim every row in 0..bands.top() / steps { is_filled(result.0, row) }

  simd512.enable()
  var runs = List<Run>(), stretches = List<Stretch>(), row = 0, next: Size = 0
  while row * steps < bands.top() {
    invariant row == start_of(runs, runs.size)
    invariant every done in 0..min(row, bands.top() / steps) { is_filled(runs, done) }

    while bands.edges[next + 1] <= row * steps { next += 1 }

    end = Int(bands.edges[next + 1]) / steps
    if end > row {
      shares = Shares {
        covered: steps,
        red: u32(lights.red[next]) * steps,
        green: u32(lights.green[next]) * steps,
        blue: u32(lights.blue[next]) * steps,
      }

      runs.push(Run { end: u16(end), shares })
      stretches.push(Stretch { band: u32(next), low: u16(row), high: u16(end) })
      row = end
    } else {
      runs.push(Run { end: u16(row + 1), shares: share_pixel(bands, lights, row, edit next) })
      row += 1
    }
  }

  runs.shrink_to_fit()
  (runs, stretches)
}

// Shares out one pixel. `next` is the first band that reaches into it, and moves on to the first
// that reaches past it.
inline fn share_pixel(bands: Bands, lights: Lights, row: Pixels, edit next: Size) -> Shares {
  proved require next + 1 < bands.edges.size
  proved require bands.edges[next] <= row * steps < bands.edges[next + 1]
  claim next < bands.edges.size and bands.edges[next] <= (row + 1) * steps
  claim if bands.top() >= (row + 1) * steps { result.covered == steps }
  claim result.covered <= steps

  (floor, ceiling) = (u32(row * steps), u32((row + 1) * steps))
  var covered = [u32(0); lanes], red = [u32(0); lanes]
  var green = [u32(0); lanes], blue = [u32(0); lanes]
  loop {
    // The shares so far reach from the floor to this band.
    invariant total_of(covered) == max(bands.edges[next], floor) - floor

    edges = bands.edges[next..][..lanes + 1]
    shares = add_shares(edges, floor, ceiling, edit covered)

    // The shares add up to at most `steps`, and no light is above 65,535, so nothing wraps.
    reds = lights.red[next..][..lanes]
    greens = lights.green[next..][..lanes]
    blues = lights.blue[next..][..lanes]
    for k in 0..lanes {
      red[k] +%= shares[k] *% reds[k]
      green[k] +%= shares[k] *% greens[k]
      blue[k] +%= shares[k] *% blues[k]
    }

    passed = min(masks.first_set_bit(masks.bitmask_x16(k => edges[k + 1] > ceiling)), lanes)
    next += passed
    if passed < lanes or next >= bands.count() { break }
  }

  Shares { covered: sum_of(covered), red: sum_of(red), green: sum_of(green), blue: sum_of(blue) }
}

// Returns how much of each band is between the floor and the ceiling, and adds that to `covered`.
// Each share starts where the last one ended, so they add up to the distance that's gained.
inline fn add_shares(
  edges: [u32],
  floor: u32,
  ceiling: u32,
  edit covered: [u32; lanes],
) -> [u32; lanes] {
  proved require edges.size == lanes + 1 and every k in 0..lanes { edges[k] <= edges[k + 1] }
  proved require floor <= ceiling and edges[0] <= ceiling and edges[1] > floor
  proved require total_of(covered) == max(edges[0], floor) - floor
  claim total_of(covered) == min(edges[lanes], ceiling) - floor
  claim every k in 0..lanes { covered[k] == (old covered)[k] + result[k] }

  var shares = [u32(0); lanes]
  for k in 0..lanes {
    shares[k] = min(edges[k + 1], ceiling) -% min(max(edges[k], floor), ceiling)
    covered[k] +%= shares[k]
  }

  shares
}

spec fn total_of(parts: [u32; lanes]) -> Int { parts.sum() }

inline fn sum_of(parts: [u32; lanes]) -> u32 {
  claim if total_of(parts) < 1 << 32 { result == total_of(parts) }

  var sum: u32 = 0
  for k in 0..lanes { sum +%= parts[k] }
  sum
}
