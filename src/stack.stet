// Piles one side's layers on the axis, day by day. Heights are measured away from the axis, so the
// same code serves the charges above it and the credits below.
import parallel
import ./blend { Bands, Light, Lights, Mix, Pixels, Run, Stretch, steps }
import ./book { Book, Sheet }
import ./layers { Layer, Order, Pile }

// Both sides are drawn to one scale, and each has the rows of pixels that its highest day needs.
pub data Scale { pixels_per_amount: F64, rows_above: Pixels, rows_below: Pixels }

pub fn Scale.fitting(rows: Pixels, peak_charges: F64, peak_credits: F64) -> Scale {
  require rows > 2

  // Each side's peak is rounded up to a whole row, which takes the two that are held back here.
  span = peak_charges + peak_credits
  pixels_per_amount = if span > 0.0 { F64(rows - 2) / span } else { 0.0 }
  rows_below = (peak_credits * pixels_per_amount).ceil().to_int(0, rows)
    else panic("the credits are a part of the span")
  Scale { pixels_per_amount, rows_above: rows - rows_below, rows_below }
}

// The rows of pixels on one day. Each stretch has its layer's rank in place of its band's number.
pub data Day { number: Size, runs: List<Run>, stretches: List<Stretch> }

pub data Stack {
  rows: Pixels,
  day_count: Size,
  days: List<Day>,  // These are in order, and may leave out the days with nothing.
}

// The days are piled in this many batches, each with its own space to work in.
const batch_count = 32

// `lights` has each layer's color.
pub fn Stack.new(
  costs: Book,
  stacked: [Layer],
  lights: [Light],
  pixels_per_amount: F64,
  rows: Pixels,
) -> Stack {
  (order, all_lights) = (Order(stacked, costs.totals.size), Lights.of(lights))
  batches = costs.sheets.chunks(costs.sheets.size.ceil_div(batch_count)).list()
  piled = parallel.map(batches, sheets => {
    var pile = Pile(), bands = Bands()
    sheets.map(sheet => {
      pile.fill(sheet, order, costs.unit)
      bands.fill(pile.heights, pixels_per_amount * F64(steps), rows)
      if pile.ranks is some(ranks) {
        var day = Day.of(sheet, bands, Lights.of(ranks.map(rank => lights[rank])))
        for edit stretch in day.stretches { stretch.band = ranks[stretch.band] }
        day
      } else {
        Day.of(sheet, bands, all_lights)
      }
    })
  })

  var days = List<Day>()
  for batch in take piled { days.append(batch) }
  Stack { rows, day_count: costs.period.days(), days }
}

fn Day.of(sheet: Sheet, bands: Bands, lights: Lights) -> Day {
  (runs, stretches) = blend.share_out(bands, lights)
  Day { number: sheet.day, runs, stretches }
}

// Each day has an equal part of the chart's width. To keep that exact, a column is counted as
// `day_count` units wide, and a day as `width` units.
//
// Returns the first day that column x shows, and the day after its last.
pub fn Stack.days_in(self, x: Int, width: Int) -> (Int, Int) {
  require 0 <= x < width

  (x * @day_count / width, ((x + 1) * @day_count).ceil_div(width))
}

// Returns how many units of column x one of its days has.
pub fn Stack.overlap(self, day: Int, x: Int, width: Int) -> Int {
  min((day + 1) * width, (x + 1) * @day_count) - max(day * width, x * @day_count)
}

// `count` neighboring columns from x, which show the stack's days from `first` up to `end`. There
// are several if they lie within one day, and so look alike.
pub data Column { x: Size, count: Size, first: Size, end: Size, has_every_day: Bool }

pub fn Stack.columns(self, width: Int) -> List<Column> {
  var columns = List<Column>(), x = 0
  while x < width {
    (first_day, end_day) = @days_in(x, width)
    first = @days.partition_point(day => day.number < first_day)
    end = @days.partition_point(day => day.number < end_day)
    count = if end_day == first_day + 1 { end_day * width / @day_count - x } else { 1 }
    columns.push(Column { x, count, first, end, has_every_day: end - first == end_day - first_day })
    x += count
  }

  columns
}

// A pixel's area, in the units of `Mix.covered`.
pub fn Stack.whole_pixel(self) -> Int { @day_count * steps }

spec fn Day.fills(self, row: Int) -> Bool {
  @runs.first_where(run => run.end > row) is some(run) and run.shares.covered == steps
}

// Whether the column has each day that it shows, and each of them fills the row.
spec fn Stack.fills(self, column: Column, width: Int, row: Int) -> Bool {
  require column.x < width

  (first_day, end_day) = @days_in(column.x, width)
  column.end <= @days.size
    and column.end - column.first == end_day - first_day
    and every at in column.first..column.end {
      @days[at].number == first_day + (at - column.first) and @days[at].fills(row)
    }
}

// Works out some of a column's pixels, from row `low` outward.
pub fn Stack.mix(self, column: Column, width: Int, low: Int, edit pixels: [Mix]) {
  require column.x < width

  // If a row is fully covered on each of the column's days, its shares add up to exactly one whole.
  tested claim every at, pixel in pixels {
    if @fills(column, width, low + at) { pixel.covered == @whole_pixel() }
  }

  pixels.fill(Mix {})
  for day in @days[column.first..column.end] {
    day_width = @overlap(day.number, column.x, width)
    var at = 0
    for run in day.runs[day.runs.partition_point(run => run.end <= low)..] {
      end = min(run.end - low, pixels.size)
      for edit pixel in pixels[at..end] { pixel.add_day(run.shares, day_width) }
      if end == pixels.size { break }
      at = end
    }
  }
}
