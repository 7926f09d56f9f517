// Piles one side's layers on the axis, day by day. Heights are measured away from the axis, so the
// same code serves the charges above it and the credits below.
import colors { Color }
import parallel
import ./blend {
  Bands, Channel, Light, Lights, Mix, Pixels, Run, Stretch, Whole, level_of, start_of, steps,
}
import ./book { Sheet }
import ./layers { Order, Pile, rank_of }
import ./ledger { Unit }

part proofs/stack

// Both sides are drawn to one scale, and each has the rows of pixels that its highest day needs.
pub data Scale { pixels_per_amount: F64, rows_above: Pixels, rows_below: Pixels }

pub fn Scale.fitting(rows: Pixels, peak_charges: F64, peak_credits: F64) -> Scale {
  require rows > 2

  // Each side's peak is rounded up to a whole row, which takes the two that are held back here.
  span = peak_charges + peak_credits
  pixels_per_amount = if span > 0.0 { F64(rows - 2) / span } else { 0.0 }
  rows_below = (peak_credits * pixels_per_amount).ceil().to_int(0, rows)
    else panic("the credits are a part of the span")
  Scale { pixels_per_amount, rows_above: rows - rows_below, rows_below }
}

// The rows of pixels on one day. Each stretch has its layer's rank in place of its band's number.
pub type Day {
  pub readonly number: Size,
  pub readonly runs: List<Run>,
  pub readonly stretches: List<Stretch>,
  pub readonly bands: ProofOnly<Bands>,
  pub readonly lights: ProofOnly<List<Light>>,
  pub readonly ranks: ProofOnly<List<u32>?>,  // Each band's layer, or none if it has them all.
}
  claim @lights.size == @bands.count() and @bands.has_runs(@lights, @runs)
  claim blend.are_in_order(@stretches)
  claim every rank: Int, row: Size {
    owns(@bands, @ranks, rank, row)
      == any stretch in @stretches { stretch.band == rank and stretch.low <= row < stretch.high }
  }

// Whether the layer with this rank covers the whole of a row.
pub spec fn owns(bands: Bands, ranks: List<u32>?, rank: Int, row: Int) -> Bool {
  any band in 0..bands.count() {
    rank_of(ranks, band) == rank and bands.area(band, row) == steps
  }
}

// What the day's bands give to a row: each one's area times its light.
pub spec fn Day.light(self, channel: Channel, row: Int) -> Int {
  @bands.light(@lights, channel, row, @lights.size)
}

// Its days are in order, and may leave out those with nothing.
pub data Stack { rows: Pixels, day_count: Size, days: List<Day> }
  where every at in 1..days.size { days[at - 1].number < days[at].number }

// What's needed to stack one side. `lights` has each layer's color, starting at the axis.
pub type Plan { order: Order, lights: List<Light>, all_lights: Lights, rows: Pixels }

pub fn Plan.new(take order: Order, take lights: List<Light>, rows: Pixels) -> Plan {
  Plan { order, all_lights: Lights.of(lights), lights, rows }
}

// The days are piled in this many batches, each with its own space to work in.
const batch_count = 64

// Returns a stack for each plan. Each sheet is fetched from memory once, and then dropped.
pub fn stack_all(
  take sheets: List<Sheet>,
  unit: Unit,
  day_count: Size,
  plans: [Plan],
  pixels_per_amount: F64,
) -> List<Stack> {
  bounds = List.filled_by(batch_count + 1, batch => sheets.size * batch / batch_count)
  var batches = parallel.map_parts(edit sheets, bounds, (_, edit batch) => {
    var days = List.filled(plans.size, List<Day>()), spaces = plans.map(_ => (Pile(), Bands()))
    for at in 0..batch.size {
      next = batch[min(at + 1, batch.size - 1)].cells[..]
      for side, plan in plans {
        edit pile = spaces[side].0
        edit bands = spaces[side].1
        pile.fill(batch[at], plan.order, unit, next)
        bands.fill(pile.heights, pixels_per_amount * F64(steps), plan.rows)
        days[side].push(plan.day_of(batch[at].day, pile, bands))
      }

      batch[at].clear()
    }

    days
  })

  List.filled_by(plans.size, side => {
    var days = List<Day>()
    for edit batch in batches { days.append(batch[side].take()) }
    Stack { rows: plans[side].rows, day_count, days }
  })
}

fn Plan.day_of(self, number: Size, pile: Pile, bands: Bands) -> Day {
  ranks = pile.ranks else return Day.of(number, bands, @all_lights, pile)
  Day.of(number, bands, Lights.of(ranks.map(rank => @lights[rank])), pile)
}

fn Day.of(number: Size, bands: Bands, lights: Lights, pile: Pile) -> Day {
  require bands.count() == pile.heights.size

  (runs, found) = blend.share_out(bands, lights)
  stretches = found.map(stretch => Stretch { ..stretch, band: pile.rank(stretch.band) })
  proof stretches_are_owned(bands, pile, found, stretches)
  Day {
    number,
    runs,
    stretches,
    bands: proof_only(bands),
    lights: proof_only(lights.given),
    ranks: proof_only(pile.ranks),
  }
}

// Each day has an equal part of the chart's width. To keep that exact, a column is counted as
// `day_count` units wide, and a day as `width` units.
//
// Returns the first day that column x shows, and the day after its last.
pub fn Stack.days_in(self, x: Int, width: Int) -> (Int, Int) {
  require 0 <= x < width
  claim result.0 * width <= x * @day_count < (result.0 + 1) * width
  claim (result.1 - 1) * width < (x + 1) * @day_count <= result.1 * width

  (x * @day_count / width, ((x + 1) * @day_count).ceil_div(width))
}

// Returns how many units of column x one of its days has.
pub fn Stack.overlap(self, day: Int, x: Int, width: Int) -> Int {
  min((day + 1) * width, (x + 1) * @day_count) - max(day * width, x * @day_count)
}

// `count` neighboring columns from x, which show the stack's days from `first` up to `end`. There
// are several if they lie within one day, and so look alike.
pub data Column { x: Size, count: Size, first: Size, end: Size, has_every_day: Bool }

// How many units of column x a day has, which is zero if the column doesn't show it.
pub spec fn Stack.width_of(self, day: Int, x: Int, width: Int) -> Int {
  claim result >= 0

  max(min((day + 1) * width, (x + 1) * @day_count) - max(day * width, x * @day_count), 0)
}

// Whether the stack has each day that column x shows.
pub spec fn Stack.has_every_day(self, x: Int, width: Int) -> Bool {
  every number in 0..@day_count {
    if @width_of(number, x, width) > 0 {
      any day in @days { day.number == number }
    }
  }
}

// Whether each of a column's pixel columns shows just its days, and by as much as the first does.
pub spec fn Stack.has_column(self, column: Column, width: Int) -> Bool {
  column.count > 0
    and column.x + column.count <= width
    and column.first <= column.end <= @days.size
    and (not column.has_every_day or column.first < column.end)
    and every x in column.x..column.x + column.count {
      column.has_every_day == @has_every_day(x, width) and every at, day in @days {
        (@width_of(day.number, x, width) > 0) == (column.first <= at < column.end)
          and @width_of(day.number, x, width) == @width_of(day.number, column.x, width)
      }
    }
}

// Whether these are the stack's columns, side by side across the whole width.
pub spec fn Stack.has_columns(self, columns: [Column], width: Int) -> Bool {
  @day_count > 0 and left_of(columns, columns.size) == width and every at, column in columns {
    column.x == left_of(columns, at) and @has_column(column, width)
  }
}

pub spec fn left_of(columns: [Column], at: Int) -> Int {
  if 0 < at <= columns.size { columns[at - 1].x + columns[at - 1].count } else { 0 }
}

pub fn Stack.columns(self, width: Size) -> List<Column> {
  require @day_count > 0
  claim @has_columns(result, width)

  var columns = List<Column>(), x = 0
  while x < width {
    invariant x == left_of(columns, columns.size) and x <= width
    invariant every at, column in columns {
      column.x == left_of(columns, at) and @has_column(column, width)
    }

    column = @column_at(x, width)
    columns.push(column)
    x += column.count
  }

  columns
}

fn Stack.column_at(self, x: Size, width: Size) -> Column {
  require x < width, @day_count > 0
  claim result.x == x and @has_column(result, width)

  (first_day, end_day) = @days_in(x, width)
  first = @days.partition_point(day => day.number < first_day)
  end = @days.partition_point(day => day.number < end_day)
  count = if end_day == first_day + 1 { end_day * width / @day_count - x } else { 1 }
  proof days_are_in_order(self)
  prove every at, day in @days { (first_day <= day.number < end_day) == (first <= at < end) }
  proof columns_look_alike(self, x, width, first_day, end_day, count)
  proof days_are_counted(self, first_day, end_day, first, end)
  prove every other in x..x + count {
    @has_every_day(other, width) == (end - first == end_day - first_day)
  }

  Column { x, count, first, end, has_every_day: end - first == end_day - first_day }
}

pub fn Stack.whole_pixel(self) -> Whole { Whole(@day_count) }

// What a pixel of column x should get from the first `count` days: each one's light times its
// width.
pub spec fn Stack.light(self, channel: Channel, x: Int, width: Int, row: Int, count: Int) -> Int {
  require count <= @days.size
  decreases count

  if count <= 0 { return 0 }
  day = @days[count - 1]
  @light(channel, x, width, row, count - 1)
    + @width_of(day.number, x, width) * day.light(channel, row)
}

// Whether the stack has each day that column x shows, and the bands cover the row on all of them.
spec fn Stack.fills(self, x: Int, width: Int, row: Int) -> Bool {
  every number in 0..@day_count {
    if @width_of(number, x, width) > 0 {
      any day in @days {
        day.number == number and day.bands.top() >= (row + 1) * steps
      }
    }
  }
}

spec fn light_at(pixels: [Mix], channel: Channel, row: Int) -> Int {
  if 0 <= row < pixels.size { pixels[row].of_channel(channel) } else { 0 }
}

// Works out a column's pixels, from the axis out to the highest that any of its days reaches.
pub fn Stack.mix(self, column: Column, width: Int, edit pixels: List<Mix>) {
  proved require @has_column(column, width)

  // In each of the columns, each band of each day colors each pixel by the area that it covers.
  claim every x in column.x..column.x + column.count {
    every row: Size, channel: Channel {
      light_at(pixels, channel, row) == @light(channel, x, width, row, @days.size)
    }
  } by {
    same_light(self, column, width, x)
  }

  // The shares of a pixel that's covered on each day that it shows add up to exactly one whole.
  claim every x in column.x..column.x + column.count {
    every row: Size {
      if @fills(x, width, row) { light_at(pixels, :covered, row) == @day_count * steps }
    }
  } by {
    same_light(self, column, width, x)
    filled_pixels_are_whole(self, x, width)
  }

  pixels.clear()
  proof no_light_before(self, column, width)
  for at in column.first..column.end {
    invariant every row: Size, channel: Channel {
      light_at(pixels, channel, row) == @light(channel, column.x, width, row, at)
    }

    add_day(@days[at], @overlap(@days[at].number, column.x, width), edit pixels)
  }
}

fn add_day(day: Day, day_width: Pixels, edit pixels: List<Mix>) {
  claim every row: Size, channel: Channel {
    light_at(pixels, channel, row)
      == light_at(old pixels, channel, row) + day_width * day.light(channel, row)
  }

  pixels.grow_to(day.runs.last()?.end else 0, Mix {})
  var start = 0
  for at, run in day.runs {
    invariant start == start_of(day.runs, at)
    invariant every row: Size, channel: Channel {
      light_at(pixels, channel, row)
        == light_at(old pixels, channel, row)
          + if row < start { day_width * day.light(channel, row) } else { 0 }
    }

    for edit pixel in pixels[start..run.end] { pixel.add_day(run.shares, day_width) }
    start = run.end
  }

  proof no_light_past_runs(day)
}

// Whether `paints` has the colors of column x, out to where the layers end.
spec fn Stack.is_painted(self, paints: [Color], x: Int, width: Int, backgrounds: [Color]) -> Bool {
  paints.size <= backgrounds.size and every row: Size {
    if row < paints.size {
      is_mixed(
        paints[row],
        @light(:covered, x, width, row, @days.size),
        @light(:red, x, width, row, @days.size),
        @light(:green, x, width, row, @days.size),
        @light(:blue, x, width, row, @days.size),
        backgrounds[row],
        @day_count * steps,
      )
    } else {
      @light(:covered, x, width, row, @days.size) == 0
    }
  }
}

spec fn is_mixed(
  color: Color,
  covered: Int,
  red: Int,
  green: Int,
  blue: Int,
  under: Color,
  area: Int,
) -> Bool {
  color.red() == level_of(red, covered, under.red(), area)
    and color.green() == level_of(green, covered, under.green(), area)
    and color.blue() == level_of(blue, covered, under.blue(), area)
}

// Returns the colors of each column, as far out as `mix` goes. `backgrounds` has one for each row.
pub fn Stack.paint(self, columns: [Column], width: Int, backgrounds: [Color]) -> List<List<Color>> {
  proved require @has_columns(columns, width)
  claim result.size == columns.size and every at, column in columns {
    every x in column.x..column.x + column.count { @is_painted(result[at], x, width, backgrounds) }
  }

  var painted = List.filled(columns.size, List<Color>())
  painted.parallel_chunks(16, (first, edit group) => {
    var pixels = List<Mix>()
    for at, edit paints in group {
      paints = @paint_one(columns[first + at], width, backgrounds, edit pixels)
    }
  })

  painted
}

// `pixels` is space to work in.
fn Stack.paint_one(
  self,
  column: Column,
  width: Int,
  backgrounds: [Color],
  edit pixels: List<Mix>,
) -> List<Color> {
  proved require @has_column(column, width)
  claim every x in column.x..column.x + column.count { @is_painted(result, x, width, backgrounds) }

  @mix(column, width, edit pixels)
  colors_of(pixels, backgrounds[..pixels.size], @whole_pixel())
}

fn colors_of(pixels: [Mix], backgrounds: [Color], whole: Whole) -> List<Color> {
  require backgrounds.size == pixels.size
  claim result.size == pixels.size and every row, pixel in pixels {
    is_mixed(
      result[row],
      pixel.covered,
      pixel.red,
      pixel.green,
      pixel.blue,
      backgrounds[row],
      whole.area,
    )
  }

  // Inside a thick band, each pixel is like the last.
  var paints = List.filled(pixels.size, colors.rgb(0, 0, 0))
  for row, pixel in pixels {
    is_repeat = row > 0 and pixel.covered == whole.area and pixel == pixels[row - 1]
    paints[row] = if is_repeat { paints[row - 1] } else { pixel.over(backgrounds[row], whole) }
  }

  paints
}
