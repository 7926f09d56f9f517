// Piles one side's layers on the axis, day by day. Heights are measured away from the axis, so the
// same code serves the charges above it and the credits below.
import colors { Color }
import ./blend {
  Bands, Channel, Light, Lights, Mix, Pixels, Run, Stretch, Whole, level_of, start_of, steps,
}
import ./book { Sheet }
import ./ledger { Unit }
import ./pile { Order, Pile }

part proofs/stack

// Both sides are drawn to one scale, and each has the rows of pixels that its highest day needs.
pub data Scale { pixels_per_amount: F64, rows_above: Pixels, rows_below: Pixels }

pub fn Scale.fitting(rows: Pixels, peak_charges: F64, peak_credits: F64) -> Scale {
  require rows > 2

  // Each side's peak is rounded up to a whole row, which takes the two that are held back here.
  span = peak_charges + peak_credits
  pixels_per_amount = if span > 0.0 { F64(rows - 2) / span } else { 0.0 }
  rows_below = (peak_credits * pixels_per_amount).ceil().to_int(0, rows)
    else panic("the credits are a part of the span")
  Scale { pixels_per_amount, rows_above: rows - rows_below, rows_below }
}

// The rows of pixels on one day. Each stretch has its layer's rank in place of its band's number.
pub type StackedDay {
  pub readonly number: Size,
  pub readonly runs: List<Run>,
  pub readonly stretches: List<Stretch>,
  pub readonly bands: ProofOnly<Bands>,
  pub readonly lights: ProofOnly<List<Light>>,
  pub readonly pile: ProofOnly<Pile>,
}
  claim @lights.size == @bands.count() and @bands.has_runs(@lights, @runs)
  claim blend.are_in_order(@stretches)
  claim every rank: Int, row: Size {
    owns(@bands, @pile, rank, row)
      == any stretch in @stretches { stretch.band == rank and stretch.low <= row < stretch.high }
  }

// Whether the layer with this rank covers the whole of a row.
pub spec fn owns(bands: Bands, piled: Pile, rank: Int, row: Int) -> Bool {
  any band in 0..bands.count() {
    piled.rank_of(band) == rank and bands.area(band, row) == steps
  }
}

// What the day's bands give to a row: each one's area times its light.
pub spec fn StackedDay.light(self, channel: Channel, row: Int) -> Int {
  @bands.light(@lights, channel, row, @lights.size)
}

// Its days are in order, and may leave out those with nothing.
pub data Stack { rows: Pixels, day_count: Size, days: List<StackedDay> }
  where every at in 1..days.size { days[at - 1].number < days[at].number }

// What's needed to stack one side. `lights` has each layer's color, starting at the axis.
pub type Plan {
  pub readonly order: Order,
  pub readonly lights: List<Light>,
  all_lights: Lights,
  rows: Pixels,
}
  claim @all_lights.given == @lights

pub fn Plan.new(take order: Order, take lights: List<Light>, rows: Pixels) -> Plan {
  claim result.order.numbers == (old order).numbers and result.lights == old lights

  Plan { order, all_lights: Lights.of(lights), lights, rows }
}

// Whether a day has each of these layers in its own color and at its full thickness, in this order.
pub spec fn StackedDay.shows(
  self,
  sheet: Sheet,
  numbers: [u32],
  lights: [Light],
  unit: Unit,
  scale: F64,
) -> Bool {
  opaque

  @number == sheet.day
    and @pile.has_all(sheet, numbers, unit)
    and @bands.count() == @pile.heights.size
    and every band, height in @pile.heights {
      @bands.edge(band + 1) == blend.in_steps(height, scale * F64(steps))
        and @pile.rank_of(band) < lights.size
        and @lights[band] == lights[@pile.rank_of(band)]
    }
}

// Whether the stack shows each sheet. `scale` is in pixels for each amount.
pub spec fn Stack.shows(
  self,
  sheets: [Sheet],
  numbers: [u32],
  lights: [Light],
  unit: Unit,
  scale: F64,
) -> Bool {
  @days.size == sheets.size
    and every at, sheet in sheets { @days[at].shows(sheet, numbers, lights, unit, scale) }
}

// A sheet, and then what it's become for each plan.
data Slot { sheet: Sheet, days: List<StackedDay> = [] }

spec fn are_days_of(
  days: [StackedDay],
  sheet: Sheet,
  plans: [Plan],
  unit: Unit,
  scale: F64,
) -> Bool {
  days.size == plans.size and every side, plan in plans {
    days[side].shows(sheet, plan.order.numbers, plan.lights, unit, scale)
  }
}

// The days are piled in this many batches, each with its own space to work in.
const batch_count = 64

// Returns a stack for each plan. Each sheet is fetched from memory once, and then dropped.
pub fn stack_all(
  take sheets: List<Sheet>,
  unit: Unit,
  day_count: Size,
  plans: [Plan],
  pixels_per_amount: F64,
) -> List<Stack> {
  claim result.size == plans.size and every side, plan in plans {
    result[side].day_count == day_count
      and result[side].shows(old sheets, plan.order.numbers, plan.lights, unit, pixels_per_amount)
  }

  spec given = sheets
  var slots = List<Slot>()
  for at, sheet in take sheets {
    invariant slots.size == at and every done, slot in slots { slot.sheet == given[done] }

    slots.push(Slot { sheet })
  }

  slots.parallel_chunks(max(slots.size.ceil_div(batch_count), 1), (first, edit batch) => {
    invariant every at, slot in slots {
      if at < first {
        are_days_of(slot.days, given[at], plans, unit, pixels_per_amount)
      } else {
        slot.sheet == given[at]
      }
    }

    stack_batch(edit batch, plans, unit, pixels_per_amount)
  })

  spec stacked = slots
  var stacks = List<Stack>()
  for side, plan in plans {
    invariant slots.size == given.size
      and every at, slot in slots { identical(slot.days, stacked[at].days[side..]) }
    invariant stacks.size == side and every done, each in stacks {
      each.day_count == day_count
        and each.shows(
          given,
          plans[done].order.numbers,
          plans[done].lights,
          unit,
          pixels_per_amount,
        )
    }

    stacks.push(Stack { rows: plan.rows, day_count, days: take_first_days(edit slots) })
  }

  stacks
}

fn take_first_days(edit slots: [Slot]) -> List<StackedDay> {
  claim result.size == slots.size and every at, slot in old slots {
    slot.days.size > 0
      and identical(result[at], slot.days[0])
      and identical(slots[at].days, slot.days[1..])
  }

  var days = List<StackedDay>()
  for at in 0..slots.size { days.push(slots[at].days.remove(0)) }

  days
}

fn stack_batch(edit batch: [Slot], plans: [Plan], unit: Unit, scale: F64) {
  claim every at, slot in old batch { are_days_of(batch[at].days, slot.sheet, plans, unit, scale) }

  var spaces = plans.map(_ => (Pile(), Bands()))
  for at in 0..batch.size {
    next = batch[min(at + 1, batch.size - 1)].sheet.cells[..]
    var days = List<StackedDay>()
    for side, plan in plans {
      invariant are_days_of(days, batch[at].sheet, plans[..side], unit, scale)

      edit space = spaces[side]
      days.push(plan.day_of(batch[at].sheet, unit, scale, next, edit space.0, edit space.1))
    }

    batch[at].days = days
    batch[at].sheet.clear()
  }
}

// `piled` and `bands` are space to work in.
fn Plan.day_of(
  self,
  sheet: Sheet,
  unit: Unit,
  scale: F64,
  next: [u32],
  edit piled: Pile,
  edit bands: Bands,
) -> StackedDay {
  claim result.shows(sheet, @order.numbers, @lights, unit, scale)

  piled.fill(sheet, @order, unit, next)
  bands.fill(piled.heights, scale * F64(steps), @rows)
  ranks = piled.ranks else return StackedDay.of(sheet.day, bands, @all_lights, piled)
  StackedDay.of(sheet.day, bands, Lights.of(ranks.map(rank => @lights[rank])), piled)
}

fn StackedDay.of(number: Size, bands: Bands, lights: Lights, piled: Pile) -> StackedDay {
  require bands.count() == piled.heights.size
  claim result.number == number
    and result.bands == bands
    and result.lights == lights.given
    and identical(result.pile, piled)

  (runs, found) = blend.share_out(bands, lights)
  stretches = found.map(stretch => Stretch { ..stretch, band: piled.rank(stretch.band) })
  proof stretches_are_owned(bands, piled, found, stretches)
  StackedDay {
    number,
    runs,
    stretches,
    bands: proof_only(bands),
    lights: proof_only(lights.given),
    pile: proof_only(piled),
  }
}

// Each day has an equal part of the chart's width. To keep that exact, a column is counted as
// `day_count` units wide, and a day as `width` units.
//
// Returns the first day that column x shows, and the day after its last.
pub fn Stack.days_in(self, x: Int, width: Int) -> (Int, Int) {
  require 0 <= x < width
  claim result.0 * width <= x * @day_count < (result.0 + 1) * width
  claim (result.1 - 1) * width < (x + 1) * @day_count <= result.1 * width

  (x * @day_count / width, ((x + 1) * @day_count).ceil_div(width))
}

// Returns how many units of column x one of its days has.
pub fn Stack.overlap(self, day: Int, x: Int, width: Int) -> Int {
  min((day + 1) * width, (x + 1) * @day_count) - max(day * width, x * @day_count)
}

// `count` neighboring columns from x, which show the stack's days from `first` up to `end`. There
// are several if they lie within one day, and so look alike.
pub data PixelColumn { x: Size, count: Size, first: Size, end: Size, has_every_day: Bool }

// How many units of column x a day has, which is zero if the column doesn't show it.
pub spec fn Stack.width_of(self, day: Int, x: Int, width: Int) -> Int {
  claim result >= 0

  max(min((day + 1) * width, (x + 1) * @day_count) - max(day * width, x * @day_count), 0)
}

// Whether the stack has each day that column x shows.
pub spec fn Stack.has_every_day(self, x: Int, width: Int) -> Bool {
  every number in 0..@day_count {
    if @width_of(number, x, width) > 0 {
      any day in @days { day.number == number }
    }
  }
}

// Whether each of a column's pixel columns shows just its days, and by as much as the first does.
pub spec fn Stack.has_column(self, column: PixelColumn, width: Int) -> Bool {
  column.count > 0
    and column.x + column.count <= width
    and column.first <= column.end <= @days.size
    and (not column.has_every_day or column.first < column.end)
    and every x in column.x..column.x + column.count {
      column.has_every_day == @has_every_day(x, width) and every at, day in @days {
        (@width_of(day.number, x, width) > 0) == (column.first <= at < column.end)
          and @width_of(day.number, x, width) == @width_of(day.number, column.x, width)
      }
    }
}

// Whether these are the stack's columns, side by side across the whole width.
pub spec fn Stack.has_columns(self, columns: [PixelColumn], width: Int) -> Bool {
  @day_count > 0 and left_of(columns, columns.size) == width and every at, column in columns {
    column.x == left_of(columns, at) and @has_column(column, width)
  }
}

pub spec fn left_of(columns: [PixelColumn], at: Int) -> Int {
  if 0 < at <= columns.size { columns[at - 1].x + columns[at - 1].count } else { 0 }
}

pub fn Stack.columns(self, width: Size) -> List<PixelColumn> {
  require @day_count > 0
  claim @has_columns(result, width)

  var columns = List<PixelColumn>(), x = 0
  while x < width {
    invariant x == left_of(columns, columns.size) and x <= width

    column = @column_at(x, width)
    columns.push(column)
    x += column.count
  }

  columns
}

fn Stack.column_at(self, x: Size, width: Size) -> PixelColumn {
  require x < width, @day_count > 0
  claim result.x == x and @has_column(result, width)

  (first_day, end_day) = @days_in(x, width)
  first = @days.partition_point(day => day.number < first_day)
  end = @days.partition_point(day => day.number < end_day)
  count = if end_day == first_day + 1 { end_day * width / @day_count - x } else { 1 }
  proof days_are_in_order(self)
  proof columns_look_alike(self, x, width, first_day, end_day, count)
  proof days_are_counted(self, first_day, end_day, first, end)

  PixelColumn { x, count, first, end, has_every_day: end - first == end_day - first_day }
}

pub fn Stack.whole_pixel(self) -> Whole { Whole(@day_count) }

// What a pixel of column x should get from the first `count` days: each one's light times its
// width.
pub spec fn Stack.light(self, channel: Channel, x: Int, width: Int, row: Int, count: Int) -> Int {
  require count <= @days.size
  decreases count

  if count <= 0 { return 0 }
  day = @days[count - 1]
  @light(channel, x, width, row, count - 1)
    + @width_of(day.number, x, width) * day.light(channel, row)
}

// Whether the stack has each day that column x shows, and the bands cover the row on all of them.
spec fn Stack.fills(self, x: Int, width: Int, row: Int) -> Bool {
  every number in 0..@day_count {
    if @width_of(number, x, width) > 0 {
      any day in @days {
        day.number == number and day.bands.top() >= (row + 1) * steps
      }
    }
  }
}

spec fn light_at(pixels: [Mix], channel: Channel, row: Int) -> Int {
  if 0 <= row < pixels.size { pixels[row].of_channel(channel) } else { 0 }
}

// Works out a column's pixels, from the axis out to the highest that any of its days reaches.
pub fn Stack.mix(self, column: PixelColumn, width: Int, edit pixels: List<Mix>) {
  proved require @has_column(column, width)

  // In each of the columns, each band of each day colors each pixel by the area that it covers.
  claim every x in column.x..column.x + column.count {
    every row: Size, channel: Channel {
      light_at(pixels, channel, row) == @light(channel, x, width, row, @days.size)
    }
  } by {
    same_light(self, column, width, x)
  }

  // The shares of a pixel that's covered on each day that it shows add up to exactly one whole.
  claim every x in column.x..column.x + column.count {
    every row: Size {
      if @fills(x, width, row) { light_at(pixels, :covered, row) == @day_count * steps }
    }
  } by {
    filled_pixels_are_whole(self, x, width)
  }

  pixels.clear()
  proof no_light_before(self, column, width)
  for at in column.first..column.end {
    invariant every row: Size, channel: Channel {
      light_at(pixels, channel, row) == @light(channel, column.x, width, row, at)
    }

    add_day(@days[at], @overlap(@days[at].number, column.x, width), edit pixels)
  }
}

fn add_day(day: StackedDay, day_width: Pixels, edit pixels: List<Mix>) {
  claim every row: Size, channel: Channel {
    light_at(pixels, channel, row)
      == light_at(old pixels, channel, row) + day_width * day.light(channel, row)
  }

  pixels.grow_to(day.runs.last()?.end else 0, Mix {})
  var start = 0
  for at, run in day.runs {
    invariant start == start_of(day.runs, at)
    invariant every row: Size, channel: Channel {
      light_at(pixels, channel, row)
        == light_at(old pixels, channel, row)
          + if row < start { day_width * day.light(channel, row) } else { 0 }
    }

    for edit pixel in pixels[start..run.end] { pixel.add_day(run.shares, day_width) }
    start = run.end
  }

  proof no_light_past_runs(day)
}

// Whether `paints` has the colors of column x, out to where the layers end.
spec fn Stack.is_painted(self, paints: [Color], x: Int, width: Int, backgrounds: [Color]) -> Bool {
  paints.size <= backgrounds.size and every row: Size {
    if row < paints.size {
      is_mixed(
        paints[row],
        @light(:covered, x, width, row, @days.size),
        @light(:red, x, width, row, @days.size),
        @light(:green, x, width, row, @days.size),
        @light(:blue, x, width, row, @days.size),
        backgrounds[row],
        @day_count * steps,
      )
    } else {
      @light(:covered, x, width, row, @days.size) == 0
    }
  }
}

spec fn is_mixed(
  color: Color,
  covered: Int,
  red: Int,
  green: Int,
  blue: Int,
  under: Color,
  area: Int,
) -> Bool {
  color.red() == level_of(red, covered, under.red(), area)
    and color.green() == level_of(green, covered, under.green(), area)
    and color.blue() == level_of(blue, covered, under.blue(), area)
}

// Returns the colors of each column, as far out as `mix` goes. `backgrounds` has one for each row.
pub fn Stack.paint(
  self,
  columns: [PixelColumn],
  width: Int,
  backgrounds: [Color],
) -> List<List<Color>> {
  proved require @has_columns(columns, width)
  claim result.size == columns.size and every at, column in columns {
    every x in column.x..column.x + column.count { @is_painted(result[at], x, width, backgrounds) }
  }

  var painted = List.filled(columns.size, List<Color>())
  painted.parallel_chunks(16, (first, edit group) => {
    var pixels = List<Mix>()
    for at, edit paints in group {
      paints = @paint_one(columns[first + at], width, backgrounds, edit pixels)
    }
  })

  painted
}

// `pixels` is space to work in.
fn Stack.paint_one(
  self,
  column: PixelColumn,
  width: Int,
  backgrounds: [Color],
  edit pixels: List<Mix>,
) -> List<Color> {
  proved require @has_column(column, width)
  claim every x in column.x..column.x + column.count { @is_painted(result, x, width, backgrounds) }

  @mix(column, width, edit pixels)
  colors_of(pixels, backgrounds[..pixels.size], @whole_pixel())
}

fn colors_of(pixels: [Mix], backgrounds: [Color], whole: Whole) -> List<Color> {
  require backgrounds.size == pixels.size
  claim result.size == pixels.size and every row, pixel in pixels {
    is_mixed(
      result[row],
      pixel.covered,
      pixel.red,
      pixel.green,
      pixel.blue,
      backgrounds[row],
      whole.area,
    )
  }

  // Inside a thick band, each pixel is like the last.
  var paints = List.filled(pixels.size, colors.rgb(0, 0, 0))
  for row, pixel in pixels {
    is_repeat = row > 0 and pixel.covered == whole.area and pixel == pixels[row - 1]
    paints[row] = if is_repeat { paints[row - 1] } else { pixel.over(backgrounds[row], whole) }
  }

  paints
}
