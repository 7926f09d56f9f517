// Lays out the chart and draws it.
import colors { Color }
import ./blend { Light, Mix, max_pixels }
import ./book { Book, Period }
import ./frame
import ./labels
import ./layers { Layer }
import ./lettering { FontSize, Lettering }
import ./names { Side }
import ./palette
import ./picture { Area, Picture }
import ./room { Fit }
import ./stack { Scale, Stack }

pub type Width = Int where 400 <= it <= max_pixels
pub type Height = Int where 200 <= it <= max_pixels

// The charges or the credits. Each list has an item for each layer, starting at the axis.
pub data Half {
  side: Side,
  layers: List<Layer>,
  colors: List<Color>,
  labels: List<Fit?>,
  stack: Stack,
}

pub data Chart {
  width: Width,
  height: Height,
  period: Period,
  names_without_cost: List<Text>,
  plot: Area,
  scale: Scale,
  charges: Half,
  credits: Half,
}

pub fn Chart.new(costs: Book, width: Width, height: Height, sizes: [FontSize]) -> Chart {
  (charges, credits) = layers.steadiest_first(costs)
  peaks = (layers.peak(costs, :charges, charges), layers.peak(costs, :credits, credits))
  scale = Scale.fitting(frame.rows_for_layers(height), peaks.0, peaks.1)
  plot = frame.plot_area(width, scale)

  var credit_colors =
    palette.assign(are_thick(credits, scale).reversed() + are_thick(charges, scale))
  charge_colors = credit_colors.split_off(credits.size)
  credit_colors.reverse()

  per_amount = scale.pixels_per_amount
  above = Stack(costs, charges, charge_colors.map(Light.of), per_amount, scale.rows_above)
  below = Stack(costs, credits, credit_colors.map(Light.of), per_amount, scale.rows_below)
  charge_labels = labels.place_all(charges, above, plot.width, sizes)
  credit_labels = labels.place_all(credits, below, plot.width, sizes)

  Chart {
    width,
    height,
    period: costs.period,
    names_without_cost: costs.names_without_cost(),
    plot,
    scale,
    charges: Half {
      side: :charges,
      layers: charges,
      colors: charge_colors,
      labels: charge_labels,
      stack: above,
    },
    credits: Half {
      side: :credits,
      layers: credits,
      colors: credit_colors,
      labels: credit_labels,
      stack: below,
    },
  }
}

// A layer is thick if it's two pixels high on its average day.
fn are_thick(stacked: [Layer], scale: Scale) -> List<Bool> {
  stacked.map(layer => F64(layer.total) * scale.pixels_per_amount >= 2.0 * F64(layer.day_count))
}

fn Chart.axis_y(self) -> Int { @plot.top + @scale.rows_above }

pub fn Chart.draw(self) -> Picture {
  var picture = Picture(@width, @height, palette.paper)
  (charged, credited) = (layers.total(@charges.layers), layers.total(@credits.layers))
  frame.draw_heading(@period, charged, credited, @plot, edit picture)
  frame.draw_axes(@period, @scale, @plot, edit picture)
  @draw_layers(@charges, edit picture)
  @draw_layers(@credits, edit picture)
  @draw_names(@charges, edit picture)
  @draw_names(@credits, edit picture)
  picture
}

// Returns where a side's rows are in the picture. They start `first` rows from the axis.
fn Chart.rows_of(self, side: Side, first: Int, count: Int) -> Area {
  top = match side {
    :charges => @axis_y() - first - count
    :credits => @axis_y() + 1 + first
  }

  Area { ..@plot, top, height: count }
}

fn Chart.draw_layers(self, half: Half, edit picture: Picture) {
  (columns, whole) = (half.stack.columns(@plot.width), half.stack.whole_pixel())
  picture.each_column(@rows_of(half.side, 0, half.stack.rows), (x, edit pixels) => {
    var mixes = List.filled(half.stack.rows, Mix {})
    half.stack.mix(columns[x], @plot.width, 0, edit mixes)
    for row, mix in mixes {
      y = if half.side is :charges { pixels.size - 1 - row } else { row }
      pixels[y] = mix.over(pixels[y], whole)
    }
  })
}

fn Chart.draw_names(self, half: Half, edit picture: Picture) {
  for index, label in half.labels {
    fit = label else continue
    name = Lettering.of(half.layers[index].name) else panic("the name was measured")
    rows = @rows_of(half.side, fit.row, fit.offer.height)
    (left, top) = (rows.left + fit.x + labels.padding, rows.top + labels.padding)
    name.draw(fit.offer.size, left, top, palette.ink, edit picture)
  }
}
