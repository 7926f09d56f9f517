// Piles one side's layers on the axis, day by day. Heights are measured away from the axis, so the
// same code serves the charges above it and the credits below.
import ./book { Book }
import ./layers { Layer, Order, Pile }

// A pixel is this many steps high.
pub const steps = 65_536

pub const max_pixels = 16_384
pub type Pixels = Int where 0 <= it <= max_pixels

// Both sides are drawn to one scale, and each has the rows of pixels that its highest day needs.
pub data Scale { pixels_per_amount: F64, rows_above: Pixels, rows_below: Pixels }

pub fn Scale.fitting(rows: Pixels, peak_charges: F64, peak_credits: F64) -> Scale {
  require rows > 2

  // Each side's peak is rounded up to a whole row, which takes the two that are held back here.
  span = peak_charges + peak_credits
  pixels_per_amount = if span > 0.0 { F64(rows - 2) / span } else { 0.0 }
  rows_below = (peak_credits * pixels_per_amount).ceil().to_int(0, rows)
    else panic("the credits are a part of the span")
  Scale { pixels_per_amount, rows_above: rows - rows_below, rows_below }
}

// A layer on one day. It starts where the band before it ends, or at the axis, so bands can't
// overlap or leave a gap. `top` is in steps from the axis.
pub data Band { layer: u32, top: u32 }

pub data Stack {
  rows: Pixels,
  days: List<List<Band>>,  // Each day has a band for each layer that has an amount, in their order.
}

pub fn Stack.new(costs: Book, stacked: [Layer], pixels_per_amount: F64, rows: Pixels) -> Stack {
  var days = List.filled(costs.period.days(), List<Band>()), pile = Pile()
  order = Order(stacked, costs.totals.size)
  steps_per_amount = pixels_per_amount * F64(steps)
  for sheet in costs.sheets {
    pile.fill(sheet, order, costs.unit)
    days[sheet.day] = List.filled_by(pile.heights.size, at => {
      // Rounding the running height, and not each thickness, keeps errors from adding up.
      top = (pile.heights[at] * steps_per_amount + 0.5).to_int(0, rows * steps)
        else panic("the scale has room for the highest day")
      Band { layer: if pile.ranks is some(ranks) { ranks[at] } else { u32(at) }, top: u32(top) }
    })
  }

  Stack { rows, days }
}

// Each day has an equal part of the chart's width. To keep that exact, a column is counted as
// `days.size` units wide, and a day as `width` units.
//
// Returns the first day that column x shows, and the day after its last.
pub fn Stack.days_in(self, x: Int, width: Int) -> (Int, Int) {
  require 0 <= x < width

  (x * @days.size / width, ((x + 1) * @days.size).ceil_div(width))
}

// Returns how many units of column x one of its days has.
pub fn Stack.overlap(self, day: Int, x: Int, width: Int) -> Int {
  min((day + 1) * width, (x + 1) * @days.size) - max(day * width, x * @days.size)
}
