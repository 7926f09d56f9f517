// Lays out the chart and draws it.
import colors { Color }
import parallel
import ./blend { Light, max_pixels }
import ./book { Book, Period }
import ./frame { Frame }
import ./labels
import ./layers { Layer }
import ./lettering { FontSize, Lettering, Stamp }
import ./names { Side }
import ./neighbors
import ./no_cost
import ./palette
import ./picture { Area, Picture }
import ./pile { Order }
import ./room { Fit }
import ./spread { Report }
import ./stack { PixelColumn, Plan, Scale, Stack }

pub type Width = Int where 400 <= it <= max_pixels
pub type Height = Int where 200 <= it <= max_pixels

// The charges or the credits. Each list has an item for each layer, starting at the axis.
pub type Half {
  pub readonly side: Side,
  pub readonly layers: List<Layer>,
  pub readonly colors: List<Color>,
  pub readonly labels: List<Fit?>,
  stack: Stack,
  width: Size,
  columns: List<PixelColumn>,
}
  claim @stack.has_columns(@columns, @width)

// Whether it has all of one side's layers in the right order, each at its full thickness on each
// day and in the color that's listed for it, and with its name where it belongs.
spec fn Half.shows(self, costs: Book, side: Side, scale: Scale, sizes: [FontSize]) -> Bool {
  @side == side
    and layers.are_stacked(@layers, costs, side)
    and @stack.day_count == costs.period.days()
    and @stack.shows(
      costs.sheets,
      @layers.map(layer => layer.number),
      @colors.map(Light.of),
      costs.unit,
      scale.pixels_per_amount,
    )
    and labels.are_placed(@labels, @layers, @stack, @width, sizes)
}

pub data Chart {
  width: Width,
  height: Height,
  period: Period,
  names_without_cost: List<Text>,
  report: Report?,  // This is none unless there's a spread file.
  plot: Area,
  scale: Scale,
  charges: Half,
  credits: Half,
}

pub fn Chart.new(
  take costs: Book,
  width: Width,
  height: Height,
  sizes: [FontSize],
  take report: Report? = none,
) -> Chart {
  // Charges and credits are drawn apart, to one scale.
  claim result.charges.shows(old costs, :charges, result.scale, sizes)
  claim result.credits.shows(old costs, :credits, result.scale, sizes)
  claim result.charges.width == result.plot.width and result.credits.width == result.plot.width

  (charges, credits) = layers.steadiest_first(costs)
  orders = (Order(charges, costs.totals.size), Order(credits, costs.totals.size))
  peaks = (pile.peak(costs, :charges, orders.0), pile.peak(costs, :credits, orders.1))
  scale = Scale.fitting(frame.rows_for_layers(height), peaks.0, peaks.1)
  plot = frame.plot_area(width, scale)

  var credit_colors = colors_for(costs, credits.reversed() + charges, scale)
  charge_colors = credit_colors.split_off(credits.size)
  credit_colors.reverse()

  plans = [
    Plan(orders.0, charge_colors.map(Light.of), scale.rows_above),
    Plan(orders.1, credit_colors.map(Light.of), scale.rows_below),
  ]

  (period, unit, names_without_cost) = (costs.period, costs.unit, no_cost.services(costs, report))
  var stacks =
    stack.stack_all(costs.into_sheets(), unit, period.days(), plans, scale.pixels_per_amount)

  Chart {
    width,
    height,
    period,
    names_without_cost,
    report,
    plot,
    scale,
    credits: Half(:credits, credits, credit_colors, stacks.remove(1), plot.width, sizes),
    charges: Half(:charges, charges, charge_colors, stacks.remove(0), plot.width, sizes),
  }
}

fn Half.new(
  side: Side,
  take stacked: List<Layer>,
  take paints: List<Color>,
  take piled: Stack,
  width: Size,
  sizes: [FontSize],
) -> Half {
  claim result.side == side and result.layers == old stacked and result.colors == old paints
  claim identical(result.stack, old piled) and result.width == width
  claim labels.are_placed(result.labels, result.layers, result.stack, width, sizes)

  columns = piled.columns(width)
  places = labels.place_all(stacked, piled, columns, width, sizes)
  Half { side, layers: stacked, colors: paints, labels: places, stack: piled, width, columns }
}

fn Half.paint(self, backgrounds: [Color]) -> List<List<Color>> {
  @stack.paint(@columns, @width, backgrounds)
}

// The layers go from the bottom of the chart to its top.
fn colors_for(costs: Book, upward: [Layer], scale: Scale) -> List<Color> {
  pairs = neighbors.pairs_in(costs, upward.map(layer => layer.number), scale.pixels_per_amount)
  palette.assign(are_thick(upward, scale), pairs)
}

// Whether each layer's band is thick on its average day.
fn are_thick(stacked: [Layer], scale: Scale) -> List<Bool> {
  stacked.map(
    layer => F64(layer.total) * scale.pixels_per_amount
      >= neighbors.thick_pixels * F64(layer.day_count)
  )
}

fn Chart.axis_y(self) -> Int { @plot.top + @scale.rows_above }

// Returns the parts of the file.
pub fn Chart.png(self) -> List<List<u8>> {
  marks = @marks()
  picture.png(@width, @height, palette.paper, (edit strip) => @draw_on(marks, edit strip))
}

// All that's drawn. It's worked out once, and then put on each strip.
data Marks {
  lines: List<(Area, Color)>,
  charges: List<List<Color>>,  // These two have the pixels of each column, starting at the axis.
  credits: List<List<Color>>,
  stamps: List<Stamp>,
}

fn Chart.frame(self) -> Frame {
  (charged, credited) = (layers.total(@charges.layers), layers.total(@credits.layers))
  Frame(@period, charged, credited, @report, @scale, @plot)
}

fn Chart.marks(self) -> Marks {
  around = @frame()
  var stamps = parallel.map(around.captions, caption => caption.stamp())
  stamps.append(@name_stamps(@charges))
  stamps.append(@name_stamps(@credits))
  above = around.backgrounds[..@scale.rows_above].reversed()
  below = around.backgrounds[@scale.rows_above + 1..]
  Marks {
    lines: around.lines,
    charges: @charges.paint(above),
    credits: @credits.paint(below),
    stamps,
  }
}

fn Chart.draw_on(self, marks: Marks, edit strip: Picture) {
  for (area, color) in marks.lines { strip.fill(area, color) }
  @draw_layers(@charges, marks.charges, edit strip)
  @draw_layers(@credits, marks.credits, edit strip)
  for stamp in marks.stamps { stamp.draw(edit strip) }
}

// Returns where a side's rows are in the picture. They start `first` rows from the axis.
fn Chart.rows_of(self, side: Side, first: Int, count: Int) -> Area {
  top = match side {
    :charges => @axis_y() - first - count
    :credits => @axis_y() + 1 + first
  }

  Area { ..@plot, top, height: count }
}

fn Chart.draw_layers(self, half: Half, painted: [List<Color>], edit strip: Picture) {
  area = strip.part_of(@rows_of(half.side, 0, half.stack.rows))
  if area.height == 0 { return }
  (inner, step) = match half.side {
    :charges => (area.top + area.height - 1, -1)
    :credits => (area.top, 1)
  }

  low = (inner - @axis_y()).abs() - 1
  for at, column in half.columns {
    // Each column is far from the last in memory.
    if painted.get(at + 6) is some(later) {
      for row in low..low + area.height + 15 by 16 { later.prefetch(row) }
    }

    if painted[at].size <= low { continue }
    pixels = painted[at][low..].first_items(area.height)
    strip.set_columns(area.left + column.x, column.count, inner, step, pixels)
  }
}

fn Chart.name_stamps(self, half: Half) -> List<Stamp> {
  var named = List<(Size, Fit)>()
  for index, label in half.labels {
    if label is some(fit) { named.push((index, fit)) }
  }

  parallel.map(named, ((index, fit)) => {
    name = Lettering.of(half.layers[index].name) else panic("the name was measured")
    rows = @rows_of(half.side, fit.row, fit.offer.height)
    (left, top) = (rows.left + fit.x + labels.padding, rows.top + labels.padding)
    name.stamp(fit.offer.size, left, top, palette.ink)
  })
}
