// A picture's pixels, and its PNG file. The file is drawn and compressed in strips of a few lines,
// so the whole picture is never in memory.
import colors { Color }
import crc
import parallel
import ./blend { Pixels }
import ./zlib

// The lines of a picture from `top` up to `bottom`, as they are in the file. Each is a 0, which
// means that it isn't filtered, and then its pixels.
pub type Picture {
  pub readonly width: Pixels,
  pub readonly top: Pixels,
  pub readonly bottom: Pixels,
  lines: List<u8>,
}

pub data Area { left: Int, top: Int, width: Int, height: Int }

fn line_size(width: Pixels) -> Size { 1 + 3 * width }

pub fn Picture.new(width: Pixels, height: Pixels, background: Color, top: Pixels = 0) -> Picture {
  line = [u8(0)] + bytes_of(background).repeat(width)
  Picture { width, top, bottom: top + height, lines: line.repeat(height) }
}

inline fn bytes_of(color: Color) -> [u8; 3] { [color.red(), color.green(), color.blue()] }

inline fn Picture.offset_of(self, x: Int, y: Int) -> Size {
  require 0 <= x < @width, @top <= y < @bottom

  (y - @top) * line_size(@width) + 1 + 3 * x
}

pub fn Picture.at(self, x: Int, y: Int) -> Color {
  pixel = @lines[@offset_of(x, y)..][..3]
  colors.rgb(pixel[0], pixel[1], pixel[2])
}

pub fn Picture.set(edit self, x: Int, y: Int, color: Color) {
  at = @offset_of(x, y)
  @lines[at..][..3].copy_from(bytes_of(color))
}

// Returns the part of the area that's on these lines, which may have no height.
pub fn Picture.part_of(self, area: Area) -> Area {
  top = max(area.top, @top)
  Area { ..area, top, height: max(min(area.top + area.height, @bottom) - top, 0) }
}

// Fills the part of the area that's on these lines.
pub fn Picture.fill(edit self, area: Area, color: Color) {
  part = @part_of(area)
  for y in part.top..part.top + part.height {
    for x in part.left..part.left + part.width { @set(x, y, color) }
  }
}

// Sets `count` neighboring columns to the same colors, which start on line y. They go down if
// `step` is 1, and up if it's -1.
pub fn Picture.set_columns(
  edit self,
  left: Int,
  count: Pixels,
  y: Int,
  step: Int,
  column: [Color],
) {
  require count > 0, left + count <= @width, step.abs() == 1

  stride = step * line_size(@width)
  var at: Int = @offset_of(left, y)
  for color in column {
    edit pixels = @lines[at..at + 3 * count]
    bytes = color.rgba.swap_bytes()

    // The fourth byte is replaced by the next pixel's first.
    var x = 0
    while x + 4 <= pixels.size {
      pixels.store_le32(x, bytes)
      x += 3
    }

    pixels[x..][..3].copy_from(bytes_of(color))
    at += stride
  }
}

// The lines are compressed in pieces of this many bytes, on all cores.
const piece_size = 1 << 18

// Returns the parts of a PNG file. `draw` is given each strip, filled with the background.
pub fn png(
  width: Pixels,
  height: Pixels,
  background: Color,
  draw: pure fn(edit Picture),
) -> List<List<u8>> {
  require width > 0, height > 0

  (line, size) = (line_size(width), line_size(width) * height)
  pieces = parallel.filled_by(size.ceil_div(piece_size), index => {
    (start, end) = (index * piece_size, min((index + 1) * piece_size, size))
    top = start / line
    var strip = Picture(width, end.ceil_div(line) - top, background, top)
    draw(edit strip)
    zlib.compress_piece(strip.lines[start - top * line..end - top * line])
  })

  var header = List<u8>()
  header.put_be32(u32(width))
  header.put_be32(u32(height))
  header.extend([8, 2, 0, 0, 0])  // Eight bits each of red, green and blue, and no interlacing.

  var file: List<List<u8>> = [[0x89, 'P', 'N', 'G', '\r', '\n', 0x1a, '\n']]
  put_chunk(edit file, "IHDR", [header])
  put_chunk(edit file, "sRGB", [[0]])
  put_chunk(edit file, "IDAT", zlib.join(pieces))
  put_chunk(edit file, "IEND", [])
  file
}

fn put_chunk(edit file: List<List<u8>>, kind: Str, take parts: List<List<u8>>) {
  var checksum = crc.crc32(0, kind)
  for part in parts { checksum = crc.crc32(checksum, part) }
  file.push(concat([u32(parts.sum(part => part.size)).be_bytes(), kind]))
  file.append(parts)
  file.push(checksum.be_bytes().list())
}
