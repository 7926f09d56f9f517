// Shares each pixel of a column among the layers that pass through it, by the area that they cover.
//
// Painting each layer over the last would let the background through at every edge, and would favor
// whichever came last. Here every share is a whole number, and the pixel is rounded just once.
import colors { Color }
import ./stack { Band, Stack, steps }

// A color as amounts of light, in which half of a pixel gives half as much.
pub data Light { red: u16, green: u16, blue: u16 }

const light_of_level: List<u16> = List.filled_by(256, level => {
  u16((colors.srgb_to_linear(F64(level) / 255.0) * 65_535.0).round().to_int_clamped(0, 65_535))
})

const level_of_light: List<u8> = List.filled_by(65_536, light => {
  u8((colors.linear_to_srgb(F64(light) / 65_535.0) * 255.0).round().to_int_clamped(0, 255))
})

pub fn Light.of(color: Color) -> Light {
  Light {
    red: light_of_level[color.red()],
    green: light_of_level[color.green()],
    blue: light_of_level[color.blue()],
  }
}

// The shares that a pixel has given out, and the sum of each share times its light.
pub data Mix { covered: Int = 0, red: Int = 0, green: Int = 0, blue: Int = 0 }

fn Mix.add(edit self, light: Light, share: Int) {
  require share >= 0

  @covered += share
  @red += share * light.red
  @green += share * light.green
  @blue += share * light.blue
}

fn Mix.add_times(edit self, other: Mix, times: Int) {
  @covered += other.covered * times
  @red += other.red * times
  @green += other.green * times
  @blue += other.blue * times
}

// Returns the color of a pixel whose area is `whole`. The background has what no layer covers.
pub fn Mix.over(self, background: Color, whole: Int) -> Color {
  require 0 <= @covered <= whole

  if @covered == 0 { return background }
  var mix = self
  mix.add(Light.of(background), whole - @covered)
  colors.rgb(level(mix.red, whole), level(mix.green, whole), level(mix.blue, whole))
}

fn level(sum: Int, whole: Int) -> u8 { level_of_light[(sum + whole / 2) / whole] }

// A pixel's area, in the units of `Mix.covered`.
pub fn whole_pixel(stack: Stack) -> Int { stack.days.size * steps }

// Whether a day's stack reaches the far edge of a row.
spec fn fills(bands: [Band], row: Int) -> Bool {
  bands.size > 0 and bands[bands.size - 1].top >= (row + 1) * steps
}

// Whether any part of a day is in column x.
spec fn is_shown(day: Int, day_count: Int, x: Int, width: Int) -> Bool {
  day * width < (x + 1) * day_count and x * day_count < (day + 1) * width
}

// Returns the pixels of column x, starting at the axis. `lights` has each layer's color.
pub fn column(stack: Stack, lights: [Light], x: Int, width: Int) -> List<Mix> {
  require stack.days.size > 0
  claim result.size == stack.rows

  // The shares of a fully covered pixel add up to exactly one whole.
  claim every row, pixel in result {
    if (every day, bands in stack.days {
      if is_shown(day, stack.days.size, x, width) { fills(bands, row) }
    }) {
      pixel.covered == stack.days.size * steps
    }
  }

  var pixels = List.filled(stack.rows, Mix {})
  (first, end) = stack.days_in(x, width)
  for day in first..end {
    // A pixel that every day has filled so far is covered up to this day's left edge.
    invariant every row, pixel in pixels {
      if (every done in first..day { fills(stack.days[done], row) }) {
        pixel.covered == steps * (min(max(day * width - x * stack.days.size, 0), stack.days.size))
      }
    }

    add_day(stack.days[day], lights, stack.overlap(day, x, width), edit pixels)
  }

  pixels
}

// Walks the bands and the pixels together, so it takes one step for each band and each pixel.
fn add_day(bands: [Band], lights: [Light], day_width: Int, edit pixels: [Mix]) {
  claim every row, pixel in pixels {
    if fills(bands, row) {
      pixel.covered == (old pixels)[row].covered + day_width * steps
    }
  }

  var next: Size = 0
  for row, edit pixel in pixels {
    if next == bands.size { break }
    pixel.add_times(share_pixel(bands, lights, row * steps, edit next), day_width)
  }
}

// Shares out the pixel that starts `floor` steps from the axis. `next` is the first band that
// reaches into it, and moves on to the first that reaches past it.
fn share_pixel(bands: [Band], lights: [Light], floor: Int, edit next: Size) -> Mix {
  require next < bands.size
  claim next <= bands.size and (next == old next or bands[next - 1].top <= floor + steps)
  claim if bands[bands.size - 1].top >= floor + steps { result.covered == steps }

  ceiling = floor + steps
  var mix = Mix {}, bottom = floor
  while next < bands.size {
    // Each share starts where the last one ended, so they add up to the distance from the floor.
    invariant mix.covered == bottom - floor

    band = bands[next]
    if band.top > ceiling {
      mix.add(lights[band.layer], ceiling - bottom)
      break
    }

    mix.add(lights[band.layer], Int(band.top) - bottom)
    bottom = band.top
    next += 1
  }

  mix
}
