// Lays out what surrounds the layers: the heading, the axis, the grid and their numbers.
import colors { Color }
import ./book { Period }
import ./lettering { FontSize, Lettering, Stamp }
import ./money { Total }
import ./palette
import ./picture { Area }
import ./spread { Report }
import ./stack { Scale }
import ./ticks

const heading_height = 68
const footer_height = 32
const side_margin = 32
const tick_size = 12
const tick_gap = 8

// The rows that are left for the layers. The axis has a row to itself, so that it can't hide the
// layers next to it.
pub fn rows_for_layers(height: Int) -> Int { height - heading_height - footer_height - 1 }

// Returns the area of the layers and the axis, which leaves room for the widest amount.
pub fn plot_area(width: Int, scale: Scale) -> Area {
  widest = ticks.amounts(scale).map(tick => text_width(tick.text, tick_size)).max() else 0
  left = max(widest + 2 * tick_gap, side_margin)
  Area {
    left,
    top: heading_height,
    width: width - left - side_margin,
    height: scale.rows_above + 1 + scale.rows_below,
  }
}

// A line of text, with its left edge and its baseline.
pub data Caption { text: Text, size: FontSize, left: Int, baseline: Int, color: Color }

pub fn Caption.stamp(self) -> Stamp {
  letters = lettering_of(@text)
  letters.stamp(@size, @left, @baseline - letters.extent(@size).above, @color)
}

// The lines go under the layers, so that the grid changes no pixel that they cover.
pub data Frame {
  lines: List<(Area, Color)> = [],
  backgrounds: List<Color>,  // What the lines leave on each row of the plot, from the top down.
  captions: List<Caption> = [],
}

pub fn Frame.new(
  period: Period,
  charges: Total,
  credits: Total,
  report: Report?,
  scale: Scale,
  plot: Area,
) -> Frame {
  var frame = Frame { backgrounds: List.filled(plot.height, palette.paper) }
  frame.add_heading(period, charges, credits, report, plot)
  frame.add_axes(period, scale, plot)
  frame
}

// The totals are given apart, since a credit may be too thin to see.
fn Frame.add_heading(
  edit self,
  period: Period,
  charges: Total,
  credits: Total,
  report: Report?,
  plot: Area,
) {
  title = "Daily cost by service, {period}"
  totals =
    "Charges above the axis: {money.text(charges)}    Credits below it: {money.text(credits)}"
  spreading = report else {
    @add_line(title, 18, plot, 30, palette.ink)
    @add_line(totals, 13, plot, 52, palette.pale_ink)
    return
  }

  // The three lines share the room of two, so that nothing below them moves.
  [charges_outside, credits_outside] = spreading.outside
  outside = "Charges outside these dates: {money.text(charges_outside)}    "
    + "Credits outside them: {money.text(credits_outside)}"
  @add_line("{title}, with lump sums spread", 18, plot, 22, palette.ink)
  @add_line(totals, 13, plot, 41, palette.pale_ink)
  @add_line(outside, 13, plot, 58, palette.pale_ink)
}

fn Frame.add_line(
  edit self,
  text: Str,
  largest: FontSize,
  plot: Area,
  baseline: Int,
  color: Color,
) {
  @write(text, size_within(text, largest, plot.width), plot.left, baseline, color)
}

fn Frame.add_axes(edit self, period: Period, scale: Scale, plot: Area) {
  for tick in ticks.amounts(scale) {
    y = plot.top + scale.rows_above - tick.offset
    color = if tick.offset == 0 { palette.ink } else { palette.grid }
    @lines.push((Area { ..plot, top: y, height: 1 }, color))
    @backgrounds[y - plot.top] = color
    left = plot.left - tick_gap - text_width(tick.text, tick_size)
    @write(tick.text, tick_size, left, y + 5, palette.pale_ink)
  }

  bottom = plot.top + plot.height
  for tick in ticks.dates(period, plot.width) {
    x = plot.left + tick.offset
    @lines.push((Area { left: x, top: bottom + 2, width: 1, height: 5 }, palette.pale_ink))
    left = x - text_width(tick.text, tick_size) / 2
    @write(tick.text, tick_size, left, bottom + 21, palette.pale_ink)
  }
}

fn Frame.write(edit self, text: Str, size: FontSize, left: Int, baseline: Int, color: Color) {
  @captions.push(Caption { text, size, left, baseline, color })
}

fn size_within(text: Str, largest: FontSize, width: Int) -> FontSize {
  var size = largest
  while text_width(text, size) > width { size -= 1 }
  size
}

fn text_width(text: Str, size: FontSize) -> Int { lettering_of(text).extent(size).width }

fn lettering_of(text: Str) -> Lettering {
  Lettering.of(text) else panic("the font has the program's own words")
}
