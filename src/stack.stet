// Piles one side's layers on the axis, day by day. Heights are measured away from the axis, so the
// same code serves the charges above it and the credits below.
import colors { Color }
import parallel
import ./blend {
  Bands, Light, Lights, Mix, Pixels, Run, Stretch, Whole, is_filled, start_of, steps,
}
import ./book { Sheet }
import ./layers { Order, Pile }
import ./ledger { Unit }

// Both sides are drawn to one scale, and each has the rows of pixels that its highest day needs.
pub data Scale { pixels_per_amount: F64, rows_above: Pixels, rows_below: Pixels }

pub fn Scale.fitting(rows: Pixels, peak_charges: F64, peak_credits: F64) -> Scale {
  require rows > 2

  // Each side's peak is rounded up to a whole row, which takes the two that are held back here.
  span = peak_charges + peak_credits
  pixels_per_amount = if span > 0.0 { F64(rows - 2) / span } else { 0.0 }
  rows_below = (peak_credits * pixels_per_amount).ceil().to_int(0, rows)
    else panic("the credits are a part of the span")
  Scale { pixels_per_amount, rows_above: rows - rows_below, rows_below }
}

// The rows of pixels on one day. Each stretch has its layer's rank in place of its band's number.
pub data Day { number: Size, runs: List<Run>, stretches: List<Stretch> }

pub data Stack {
  rows: Pixels,
  day_count: Size,
  days: List<Day>,  // These are in order, and may leave out the days with nothing.
}

// What's needed to stack one side. `lights` has each layer's color, starting at the axis.
pub type Plan { order: Order, lights: List<Light>, all_lights: Lights, rows: Pixels }

pub fn Plan.new(take order: Order, take lights: List<Light>, rows: Pixels) -> Plan {
  Plan { order, all_lights: Lights.of(lights), lights, rows }
}

// The days are piled in this many batches, each with its own space to work in.
const batch_count = 64

// Returns a stack for each plan. Each sheet is fetched from memory once, and then dropped.
pub fn stack_all(
  take sheets: List<Sheet>,
  unit: Unit,
  day_count: Size,
  plans: [Plan],
  pixels_per_amount: F64,
) -> List<Stack> {
  bounds = List.filled_by(batch_count + 1, batch => sheets.size * batch / batch_count)
  var batches = parallel.map_parts(edit sheets, bounds, (_, edit batch) => {
    var days = List.filled(plans.size, List<Day>()), spaces = plans.map(_ => (Pile(), Bands()))
    for at in 0..batch.size {
      next = batch[min(at + 1, batch.size - 1)].cells[..]
      for side, plan in plans {
        edit pile = spaces[side].0
        edit bands = spaces[side].1
        pile.fill(batch[at], plan.order, unit, next)
        bands.fill(pile.heights, pixels_per_amount * F64(steps), plan.rows)
        days[side].push(plan.day_of(batch[at].day, pile, bands))
      }

      (batch[at].cells, batch[at].entries) = ([], [])
    }

    days
  })

  List.filled_by(plans.size, side => {
    var days = List<Day>()
    for edit batch in batches { days.append(batch[side].take()) }
    Stack { rows: plans[side].rows, day_count, days }
  })
}

fn Plan.day_of(self, number: Size, pile: Pile, bands: Bands) -> Day {
  ranks = pile.ranks else return Day.of(number, bands, @all_lights)
  var day = Day.of(number, bands, Lights.of(ranks.map(rank => @lights[rank])))
  for edit stretch in day.stretches { stretch.band = ranks[stretch.band] }
  day
}

fn Day.of(number: Size, bands: Bands, lights: Lights) -> Day {
  (runs, stretches) = blend.share_out(bands, lights)
  Day { number, runs, stretches }
}

// Each day has an equal part of the chart's width. To keep that exact, a column is counted as
// `day_count` units wide, and a day as `width` units.
//
// Returns the first day that column x shows, and the day after its last.
pub fn Stack.days_in(self, x: Int, width: Int) -> (Int, Int) {
  require 0 <= x < width

  (x * @day_count / width, ((x + 1) * @day_count).ceil_div(width))
}

// Returns how many units of column x one of its days has.
pub fn Stack.overlap(self, day: Int, x: Int, width: Int) -> Int {
  min((day + 1) * width, (x + 1) * @day_count) - max(day * width, x * @day_count)
}

// `count` neighboring columns from x, which show the stack's days from `first` up to `end`. There
// are several if they lie within one day, and so look alike.
pub data Column { x: Size, count: Size, first: Size, end: Size, has_every_day: Bool }

pub fn Stack.columns(self, width: Int) -> List<Column> {
  var columns = List<Column>(), x = 0
  while x < width {
    (first_day, end_day) = @days_in(x, width)
    first = @days.partition_point(day => day.number < first_day)
    end = @days.partition_point(day => day.number < end_day)
    count = if end_day == first_day + 1 { end_day * width / @day_count - x } else { 1 }
    columns.push(Column { x, count, first, end, has_every_day: end - first == end_day - first_day })
    x += count
  }

  columns
}

pub fn Stack.whole_pixel(self) -> Whole { Whole(@day_count) }

spec fn covered_at(pixels: [Mix], row: Int) -> Int {
  if 0 <= row < pixels.size { pixels[row].covered } else { 0 }
}

// Whether the column has each day that it shows, and each of them fills the row.
spec fn Stack.fills(self, column: Column, width: Int, row: Int) -> Bool {
  require column.x < width

  first_day = column.x * @day_count / width
  end_day = ((column.x + 1) * @day_count + width - 1) / width
  column.end <= @days.size
    and column.end - column.first == end_day - first_day
    and every at in column.first..column.end {
      @days[at].number == first_day + (at - column.first) and is_filled(@days[at].runs, row)
    }
}

// Works out a column's pixels, from the axis out to the highest that any of its days reaches.
pub fn Stack.mix(self, column: Column, width: Int, edit pixels: List<Mix>) {
  require column.x < width, @day_count > 0

  // If a row is fully covered on each of the column's days, its shares add up to exactly one whole.
  claim every row: Int {
    if @fills(column, width, row) { covered_at(pixels, row) == @day_count * steps }
  }

  pixels.clear()
  spec first_day = column.x * @day_count / width
  for at in column.first..column.end {
    // Such a row is covered up to this day's left edge.
    invariant every row: Int {
      if @fills(column, width, row) {
        covered_at(pixels, row)
          == steps * min(
            max((first_day + at - column.first) * width - column.x * @day_count, 0),
            @day_count,
          )
      }
    }

    add_day(@days[at].runs, @overlap(@days[at].number, column.x, width), edit pixels)
  }
}

fn add_day(runs: [Run], day_width: Pixels, edit pixels: List<Mix>) {
  claim every row: Int {
    if is_filled(runs, row) {
      covered_at(pixels, row) == covered_at(old pixels, row) + day_width * steps
    }
  }

  pixels.grow_to(runs.last()?.end else 0, Mix {})
  var start = 0
  for at, run in runs {
    invariant start == start_of(runs, at)
    invariant every row: Int {
      if row >= start { covered_at(pixels, row) == covered_at(old pixels, row) }
    }

    for edit pixel in pixels[start..run.end] { pixel.add_day(run.shares, day_width) }
    start = run.end
  }
}

// Returns the colors of each column, as far out as `mix` goes. `backgrounds` has one for each row.
pub fn Stack.paint(self, columns: [Column], width: Int, backgrounds: [Color]) -> List<List<Color>> {
  whole = @whole_pixel()
  var painted = List.filled(columns.size, List<Color>())
  painted.parallel_chunks(16, (first, edit group) => {
    var pixels = List<Mix>()
    for at, edit paints in group {
      @mix(columns[first + at], width, edit pixels)

      // Inside a thick band, each pixel is like the last.
      var last: Color? = none
      paints = List.filled_by(pixels.size, row => {
        if last is some(color) and pixels[row] == pixels[row - 1] { return color }
        color = pixels[row].over(backgrounds[row], whole)
        last = if pixels[row].covered == whole.area { color } else { none }
        color
      })
    }
  })

  painted
}
