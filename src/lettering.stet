// Measures a line of text at any size, and draws it.
import colors { Color }
import ./font { Point, Segment }
import ./picture { Area, Picture }

// The height of the font's em, in pixels.
pub type FontSize = Int where 4 <= it <= 400

pub type Lettering { segments: List<Segment>, bottom_left: Point, top_right: Point }

// The whole pixels that the ink touches. `above` of its rows are above the baseline.
pub data Extent { width: Size, height: Size, above: Int } where height > 0

// Returns none if the font can't draw the text, or if it has no ink.
pub fn Lettering.of(text: Str) -> Lettering? {
  segments = try font.outline(text)
  var low = (try segments.first()).to, high = low
  for segment in segments {
    low = Point { x: min(low.x, segment.to.x), y: min(low.y, segment.to.y) }
    high = Point { x: max(high.x, segment.to.x), y: max(high.y, segment.to.y) }
  }

  Lettering { segments, bottom_left: low, top_right: high }
}

pub fn Lettering.extent(self, size: FontSize) -> Extent {
  above = rounded_up(in_pixels(@top_right.y, size))
  Extent {
    width: rounded_up(in_pixels(@top_right.x - @bottom_left.x, size)),
    height: above + rounded_up(in_pixels(-@bottom_left.y, size)),
    above,
  }
}

fn in_pixels(units: F64, size: FontSize) -> F64 { units * F64(size) / F64(font.units_per_em) }
fn rounded_up(pixels: F64) -> Int { pixels.ceil().to_int() else panic("an outline is finite") }
fn rounded_down(pixels: F64) -> Int { -rounded_up(-pixels) }

// Text that has been given a size, a place and a color.
pub type Stamp { area: Area, color: Color, coverage: List<List<F64>> }

// Puts the corner of the text's extent at (left, top).
pub fn Lettering.stamp(self, size: FontSize, left: Int, top: Int, color: Color) -> Stamp {
  extent = @extent(size)
  area = Area { left, top, width: extent.width, height: extent.height }
  Stamp { area, color, coverage: @coverage(size) }
}

// Changes no pixel outside the text's extent.
pub fn Stamp.draw(self, edit picture: Picture) {
  part = picture.part_of(@area)
  for y in part.top..part.top + part.height {
    for right, coverage in @coverage[y - @area.top] {
      if coverage == 0.0 { continue }
      under = picture.at(part.left + right, y)
      color = colors.rgb(
        mixed(under.red(), @color.red(), coverage),
        mixed(under.green(), @color.green(), coverage),
        mixed(under.blue(), @color.blue(), coverage),
      )

      picture.set(part.left + right, y, color)
    }
  }
}

// This mixes levels and not light, as fonts expect. Small dark text would otherwise look faint.
fn mixed(under: u8, over: u8, coverage: F64) -> u8 {
  u8(rounded_down(F64(under) + (F64(over) - F64(under)) * coverage + 0.5))
}

// Returns how much of each pixel is ink, from 0 to 1, by rows. Each segment records how it changes
// the coverage of the pixels to its right, and a running sum along each row adds those up.
fn Lettering.coverage(self, size: FontSize) -> List<List<F64>> {
  extent = @extent(size)
  var rows = List.filled(extent.height, List.filled(extent.width + 2, 0.0))
  for segment in @segments {
    add_segment(@placed(segment.from, size, extent), @placed(segment.to, size, extent), edit rows)
  }

  for edit row in rows {
    var sum = 0.0
    row.truncate(extent.width)
    for edit cell in row {
      sum += cell
      cell = min(sum.abs(), 1.0)  // Where two strokes overlap, the sum is above 1.
    }
  }

  rows
}

// Returns a point in pixels from the extent's top left corner, with y going down.
fn Lettering.placed(self, point: Point, size: FontSize, extent: Extent) -> Point {
  Point {
    x: in_pixels(point.x - @bottom_left.x, size),
    y: F64(extent.above) - in_pixels(point.y, size),
  }
}

fn add_segment(from: Point, to: Point, edit rows: [List<F64>]) {
  if from.y == to.y { return }
  (top, bottom) = (min(from.y, to.y), max(from.y, to.y))
  for y in rounded_down(top)..rounded_up(bottom) {
    (enter, leave) = (max(top, F64(y)), min(bottom, F64(y + 1)))
    (one_x, other_x) = (x_at(from, to, enter), x_at(from, to, leave))
    rise = (leave - enter).copysign(to.y - from.y)
    add_crossing(min(one_x, other_x), max(one_x, other_x), rise, edit rows[y])
  }
}

// The clamp only undoes rounding, which could put the answer just past an end.
fn x_at(from: Point, to: Point, y: F64) -> F64 {
  (from.x + (to.x - from.x) * (y - from.y) / (to.y - from.y)).clamp(
    min(from.x, to.x),
    max(from.x, to.x),
  )
}

// Adds the part of a segment that's in one row, where it runs from `left` to `right`.
fn add_crossing(left: F64, right: F64, rise: F64, edit row: [F64]) {
  for x in rounded_down(left)..=rounded_down(right) {
    (start, end) = (max(left, F64(x)), min(right, F64(x + 1)))
    part = if left == right { rise } else { rise * (end - start) / (right - left) }
    uncovered = (start + end) / 2.0 - F64(x)
    row[x] += part * (1.0 - uncovered)
    row[x + 1] += part * uncovered
  }
}
