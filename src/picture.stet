// A picture in memory, and its PNG file.
import colors { Color }
import crc
import ./blend { Pixels }
import ./zlib

// The pixels are kept a column at a time, each from the top down, since that's how they're drawn.
pub type Picture { pub readonly width: Pixels, pub readonly height: Pixels, pixels: List<Color> }

pub data Area { left: Int, top: Int, width: Int, height: Int }

pub fn Picture.new(width: Pixels, height: Pixels, background: Color) -> Picture {
  Picture { width, height, pixels: List.filled(width * height, background) }
}

pub fn Picture.at(self, x: Int, y: Int) -> edit Color {
  require 0 <= x < @width, 0 <= y < @height

  @pixels[x * @height + y]
}

pub fn Picture.fill(edit self, area: Area, color: Color) {
  for x in area.left..area.left + area.width {
    for y in area.top..area.top + area.height { @at(x, y) = color }
  }
}

// Calls `draw` once for each of the area's columns, on all cores, with its position in the area.
pub fn Picture.each_column(edit self, area: Area, draw: pure fn(Int, edit [Color])) {
  height = @height
  edit columns = @pixels[area.left * height..(area.left + area.width) * height]
  columns.parallel_chunks(height, (start, edit column) => {
    draw(start / height, edit column[area.top..area.top + area.height])
  })
}

pub fn Picture.png(self) -> List<u8> {
  require @width > 0, @height > 0

  var header = List<u8>()
  header.put_be32(u32(@width))
  header.put_be32(u32(@height))
  header.extend([8, 2, 0, 0, 0])  // Eight bits each of red, green and blue, and no interlacing.

  var file: List<u8> = [0x89, 'P', 'N', 'G', '\r', '\n', 0x1a, '\n']
  put_chunk(edit file, "IHDR", header)
  put_chunk(edit file, "sRGB", [0])
  put_chunk(edit file, "IDAT", zlib.compress(@scanlines()))
  put_chunk(edit file, "IEND", [])
  file
}

// Each line is a 0, which means that it isn't filtered, and then its pixels.
fn Picture.scanlines(self) -> List<u8> {
  line_size = 1 + 3 * @width
  var lines = List.filled(line_size * @height, u8(0))

  // Turning 16 lines at a time reads each column a whole cache line at once.
  lines.parallel_chunks(16 * line_size, (start, edit group) => {
    top = start / line_size
    line_count = group.size / line_size
    for x in 0..@width {
      for line, color in @pixels[x * @height + top..][..line_count] {
        at = line * line_size + 1 + 3 * x
        group[at..at + 3].copy_from([color.red(), color.green(), color.blue()])
      }
    }
  })

  lines
}

fn put_chunk(edit file: List<u8>, kind: Str, contents: [u8]) {
  file.put_be32(u32(contents.size))
  file.extend(kind)
  file.extend(contents)
  file.put_be32(crc.crc32(crc.crc32(0, kind), contents))
}
