// Shares each pixel of a column among the layers that pass through it, by the area that they cover.
//
// Painting each layer over the last would let the background through at every edge, and would favor
// whichever came last. Here every share is a whole number, and the pixel is rounded just once.
import colors { Color }
import masks
import cpu/simd512

// A pixel is this many steps high.
pub const steps = 65_536

pub const max_pixels = 16_384
pub type Pixels = Int where 0 <= it <= max_pixels

// A color as amounts of light, in which half of a pixel gives half as much.
pub data Light { red: u16, green: u16, blue: u16 }

const light_of_level: List<u16> = List.filled_by(256, level => {
  u16((colors.srgb_to_linear(F64(level) / 255.0) * 65_535.0).round().to_int_clamped(0, 65_535))
})

const level_of_light: List<u8> = List.filled_by(65_536, light => {
  u8((colors.linear_to_srgb(F64(light) / 65_535.0) * 255.0).round().to_int_clamped(0, 255))
})

pub fn Light.of(color: Color) -> Light {
  Light {
    red: light_of_level[color.red()],
    green: light_of_level[color.green()],
    blue: light_of_level[color.blue()],
  }
}

// The shares that a pixel has given out, and the sum of each share times its light.
pub data Mix { covered: Int = 0, red: Int = 0, green: Int = 0, blue: Int = 0 }

fn Mix.add(edit self, light: Light, share: Int) {
  require share >= 0

  @covered += share
  @red += share * light.red
  @green += share * light.green
  @blue += share * light.blue
}

pub fn Mix.add_day(edit self, shares: Shares, day_width: Pixels) {
  @covered += Int(shares.covered) * day_width
  @red += Int(shares.red) * day_width
  @green += Int(shares.green) * day_width
  @blue += Int(shares.blue) * day_width
}

// A pixel's area, in the units of `Mix.covered`. A column is as many units wide as there are days.
pub type Whole { pub readonly area: Int, reciprocal: u64 }

pub fn Whole.new(day_count: Size) -> Whole {
  require 0 < day_count < 1 << 22  // Dates span 10,000 years at most.

  Whole { area: day_count * steps, reciprocal: u64.max_value() / u64(2 * day_count) + 1 }
}

// Divides by the area, to the nearest whole number. Once half of `steps` has been divided out, the
// rest is small enough for the reciprocal to be exact.
fn Whole.average(self, sum: Int) -> u64 {
  (u64(sum + @area / 2) / (steps / 2)).mul_high(@reciprocal)
}

// Returns a pixel's color. The background has what no layer covers.
pub fn Mix.over(self, background: Color, whole: Whole) -> Color {
  require 0 <= @covered <= whole.area

  var mix = self
  if @covered < whole.area { mix.add(Light.of(background), whole.area - @covered) }
  colors.rgb(
    level_of_light[whole.average(mix.red)],
    level_of_light[whole.average(mix.green)],
    level_of_light[whole.average(mix.blue)],
  )
}

// The same as a Mix, for one day alone. A pixel's height in the brightest light just fits.
pub data Shares { covered: u32, red: u32, green: u32, blue: u32 }

// This many bands are shared out at once.
const lanes = 16

// Each band's light, a channel at a time, followed by a vector of spare lanes.
pub type Lights { red: List<u16>, green: List<u16>, blue: List<u16> }

pub fn Lights.of(lights: [Light]) -> Lights {
  padded = lights + [Light { red: 0, green: 0, blue: 0 }; lanes]
  Lights {
    red: padded.map(light => light.red),
    green: padded.map(light => light.green),
    blue: padded.map(light => light.blue),
  }
}

// One day's bands. Band n lies between edges n and n + 1, which are in steps from the axis, so
// bands can't overlap or leave a gap. The last edge is repeated, to fill a vector.
pub type Bands { edges: List<u32> = [] }

pub fn Bands.new() -> Bands { Bands {} }

fn Bands.count(self) -> Int { @edges.size - 1 - lanes }

fn Bands.top(self) -> Int { @edges[@count()] }

// Makes a band for each height. Rounding the running height, and not each thickness, keeps errors
// from adding up.
pub simd fn Bands.fill(edit self, heights: [F64], steps_per_amount: F64, rows: Pixels) {
  simd512.enable()
  last = ((heights.last() else 0.0) * steps_per_amount + 0.5).to_int(0, rows * steps)
    else panic("the scale has room for the highest day")
  @edges.grow_to(1 + heights.size + lanes, 0)
  @edges.truncate(1 + heights.size + lanes)
  @edges[1 + heights.size..].fill(u32(last))

  // No height is above the last, so the clamp changes nothing.
  edit tops = @edges[1..][..heights.size]
  for at, height in heights {
    tops[at] = u32((height * steps_per_amount + 0.5).to_int_clamped(0, max_pixels * steps))
  }

  var falls: u32 = 0
  for at in 0..heights.size + 1 { falls |= u32(@edges[at] > @edges[at + 1]) }
  if falls != 0 { panic("no band is thinner than nothing") }
}

// The rows before `end`, and after the last run, are all shared out alike.
pub data Run { end: u16, shares: Shares }

// The rows from `low` up to `high`, which one band has all to itself.
pub data Stretch { band: u32, low: u16, high: u16 }

// Returns the rows that the bands reach into, starting at the axis.
pub simd fn share_out(bands: Bands, lights: Lights) -> (List<Run>, List<Stretch>) {
  // The runs cover those rows, and the shares of a fully covered one add up to its whole height.
  tested claim (result.0.last()?.end else 0) * steps >= bands.top()
  tested claim every run in result.0 {
    if run.end * steps <= bands.top() { run.shares.covered == steps }
  }

  simd512.enable()
  var runs = List<Run>(), stretches = List<Stretch>(), row = 0, next: Size = 0
  while row * steps < bands.top() {
    while bands.edges[next + 1] <= row * steps { next += 1 }
    end = Int(bands.edges[next + 1]) / steps
    if end > row {
      shares = Shares {
        covered: steps,
        red: u32(lights.red[next]) * steps,
        green: u32(lights.green[next]) * steps,
        blue: u32(lights.blue[next]) * steps,
      }

      runs.push(Run { end: u16(end), shares })
      stretches.push(Stretch { band: u32(next), low: u16(row), high: u16(end) })
      row = end
    } else {
      runs.push(Run { end: u16(row + 1), shares: share_pixel(bands, lights, row, edit next) })
      row += 1
    }
  }

  runs.shrink_to_fit()
  (runs, stretches)
}

// Shares out one pixel. `next` is the first band that reaches into it, and moves on to the first
// that reaches past it.
inline fn share_pixel(bands: Bands, lights: Lights, row: Pixels, edit next: Size) -> Shares {
  (floor, ceiling) = (u32(row * steps), u32((row + 1) * steps))
  var covered = [u32(0); lanes], red = [u32(0); lanes]
  var green = [u32(0); lanes], blue = [u32(0); lanes]
  loop {
    edges = bands.edges[next..][..lanes + 1]
    reds = lights.red[next..][..lanes]
    greens = lights.green[next..][..lanes]
    blues = lights.blue[next..][..lanes]

    // The edges never fall, and each share starts where the last one ended. So they add up to at
    // most `steps`, and nothing can wrap.
    for k in 0..lanes {
      share = min(edges[k + 1], ceiling) -% min(max(edges[k], floor), ceiling)
      covered[k] +%= share
      red[k] +%= share *% reds[k]
      green[k] +%= share *% greens[k]
      blue[k] +%= share *% blues[k]
    }

    passed = masks.bitmask_x16(k => edges[k + 1] <= ceiling).count_ones()
    next += passed
    if passed < lanes or next >= bands.count() { break }
  }

  Shares { covered: sum_of(covered), red: sum_of(red), green: sum_of(green), blue: sum_of(blue) }
}

inline fn sum_of(parts: [u32; lanes]) -> u32 {
  var sum: u32 = 0
  for k in 0..lanes { sum +%= parts[k] }
  sum
}
