// Lays out the chart and draws it.
import colors { Color }
import parallel
import ./blend { Light, Mix, max_pixels }
import ./book { Book, Period }
import ./frame { Frame }
import ./labels
import ./layers { Layer }
import ./lettering { FontSize, Lettering, Stamp }
import ./names { Side }
import ./palette
import ./picture { Area, Picture }
import ./room { Fit }
import ./stack { Column, Scale, Stack }

pub type Width = Int where 400 <= it <= max_pixels
pub type Height = Int where 200 <= it <= max_pixels

// The charges or the credits. Each list has an item for each layer, starting at the axis.
pub data Half {
  side: Side,
  layers: List<Layer>,
  colors: List<Color>,
  labels: List<Fit?>,
  stack: Stack,
  columns: List<Column>,
}

pub data Chart {
  width: Width,
  height: Height,
  period: Period,
  names_without_cost: List<Text>,
  plot: Area,
  scale: Scale,
  charges: Half,
  credits: Half,
}

pub fn Chart.new(costs: Book, width: Width, height: Height, sizes: [FontSize]) -> Chart {
  (charges, credits) = layers.steadiest_first(costs)
  peaks = (layers.peak(costs, :charges, charges), layers.peak(costs, :credits, credits))
  scale = Scale.fitting(frame.rows_for_layers(height), peaks.0, peaks.1)
  plot = frame.plot_area(width, scale)

  var credit_colors =
    palette.assign(are_thick(credits, scale).reversed() + are_thick(charges, scale))
  charge_colors = credit_colors.split_off(credits.size)
  credit_colors.reverse()

  Chart {
    width,
    height,
    period: costs.period,
    names_without_cost: costs.names_without_cost(),
    plot,
    scale,
    charges: Half(costs, :charges, charges, charge_colors, scale, plot.width, sizes),
    credits: Half(costs, :credits, credits, credit_colors, scale, plot.width, sizes),
  }
}

fn Half.new(
  costs: Book,
  side: Side,
  take stacked: List<Layer>,
  take paints: List<Color>,
  scale: Scale,
  width: Int,
  sizes: [FontSize],
) -> Half {
  rows = if side is :charges { scale.rows_above } else { scale.rows_below }
  stack = Stack(costs, stacked, paints.map(Light.of), scale.pixels_per_amount, rows)
  columns = stack.columns(width)
  places = labels.place_all(stacked, stack, columns, sizes)
  Half { side, layers: stacked, colors: paints, labels: places, stack, columns }
}

// A layer is thick if it's two pixels high on its average day.
fn are_thick(stacked: [Layer], scale: Scale) -> List<Bool> {
  stacked.map(layer => F64(layer.total) * scale.pixels_per_amount >= 2.0 * F64(layer.day_count))
}

fn Chart.axis_y(self) -> Int { @plot.top + @scale.rows_above }

pub fn Chart.png(self) -> List<u8> {
  marks = @marks()
  picture.png(@width, @height, palette.paper, (edit strip) => @draw_on(marks, edit strip))
}

// All that's drawn apart from the layers. It's worked out once, and then drawn on each strip.
data Marks { lines: List<(Area, Color)>, stamps: List<Stamp> }

fn Chart.marks(self) -> Marks {
  (charged, credited) = (layers.total(@charges.layers), layers.total(@credits.layers))
  around = Frame(@period, charged, credited, @scale, @plot)
  var stamps = parallel.map(around.captions, caption => caption.stamp())
  stamps.append(@name_stamps(@charges))
  stamps.append(@name_stamps(@credits))
  Marks { lines: around.lines, stamps }
}

fn Chart.draw_on(self, marks: Marks, edit strip: Picture) {
  for (area, color) in marks.lines { strip.fill(area, color) }
  @draw_layers(@charges, edit strip)
  @draw_layers(@credits, edit strip)
  for stamp in marks.stamps { stamp.draw(edit strip) }
}

// Returns where a side's rows are in the picture. They start `first` rows from the axis.
fn Chart.rows_of(self, side: Side, first: Int, count: Int) -> Area {
  top = match side {
    :charges => @axis_y() - first - count
    :credits => @axis_y() + 1 + first
  }

  Area { ..@plot, top, height: count }
}

fn Chart.draw_layers(self, half: Half, edit strip: Picture) {
  area = strip.part_of(@rows_of(half.side, 0, half.stack.rows))
  if area.height == 0 { return }
  is_above = half.side is :charges
  low = if is_above { @axis_y() - area.top - area.height } else { area.top - @axis_y() - 1 }

  // The grid's lines run right across, so each line of pixels has one background.
  backgrounds = List.filled_by(area.height, down => strip.at(area.left, area.top + down))
  whole = half.stack.whole_pixel()
  var mixes = List.filled(area.height, Mix {}), paints = copy backgrounds
  for column in half.columns {
    half.stack.mix(column, area.width, low, edit mixes)
    if mixes[0].covered == 0 { continue }  // No day's stack reaches this far.
    if is_above { mixes.reverse() }
    for down, mix in mixes { paints[down] = mix.over(backgrounds[down], whole) }
    strip.set_columns(area.left + column.x, column.count, area.top, paints)
  }
}

fn Chart.name_stamps(self, half: Half) -> List<Stamp> {
  var named = List<(Size, Fit)>()
  for index, label in half.labels {
    if label is some(fit) { named.push((index, fit)) }
  }

  parallel.map(named, ((index, fit)) => {
    name = Lettering.of(half.layers[index].name) else panic("the name was measured")
    rows = @rows_of(half.side, fit.row, fit.offer.height)
    (left, top) = (rows.left + fit.x + labels.padding, rows.top + labels.padding)
    name.stamp(fit.offer.size, left, top, palette.ink)
  })
}
