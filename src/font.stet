// Reads the outlines of letters from the built-in TrueType font. It reads only what that one file
// uses, and the tests try every character in it.
import cursor { Cursor }
import unicode

const file: [u8] = embed "../font/DejaVuSans.ttf"
const character_map = find_character_map()
const glyph_offsets = table_start("loca")
const glyphs = table_start("glyf")
const metrics = table_start("hmtx")
const metric_count = u16_at(table_start("hhea") + 34)
pub const units_per_em = u16_at(table_start("head") + 18)

// Longer text doesn't fit on the widest chart at the smallest size, and a letter's outline takes
// thousands of bytes.
const max_ems = 5000

// In the font's units, from the start of the text's baseline, with y going up.
pub data Point { x: F64, y: F64 }
pub data Segment { from: Point, to: Point }

// Returns closed loops of straight segments around the text's ink. Returns none if the text can't
// be drawn correctly, by setting this font's glyphs from left to right, or on any chart.
pub fn outline(text: Str) -> List<Segment>? {
  var segments = List<Segment>(), pen = 0
  for character in unicode.nfc(text).chars {
    if character.is_unsafe_to_print() { return none }
    if unicode.is_default_ignorable(character) { continue }  // It's meant to be invisible.
    if not stands_alone(character) { return none }
    if pen > max_ems * units_per_em { return none }
    glyph = try glyph_of(character)
    add_glyph(glyph, pen, 0, edit segments)
    pen += u16_at(metrics + 4 * min(glyph, metric_count - 1))  // The last advance is repeated.
  }

  segments
}

// Three of the font's scripts run from right to left. A private character, which has no script,
// means something else in each font. A mark would have to be moved to suit its letter.
fn stands_alone(character: Char) -> Bool {
  unicode.script(character) is not :arabic | :hebrew | :nko | :unknown
    and unicode.category(character) is not :nonspacing_mark | :spacing_mark | :enclosing_mark
}

fn u16_at(at: Int) -> Int { file.load_be16(at) }
fn u32_at(at: Int) -> Int { file.load_be32(at) }

fn table_start(tag: Str) -> Int {
  for index in 0..u16_at(4) {
    record = 12 + 16 * index
    if file[record..].starts_with(tag) { return u32_at(record + 8) }
  }

  panic("the font has no {tag} table")
}

// Finds the map in format 12, which is a sorted list of runs of characters.
fn find_character_map() -> Int {
  maps = table_start("cmap")
  for index in 0..u16_at(maps + 2) {
    start = maps + u32_at(maps + 8 + 8 * index)
    if u16_at(start) == 12 { return start }
  }

  panic("the font has no character map in format 12")
}

fn glyph_of(character: Char) -> Int? {
  code = Int(character)
  for index in 0..u32_at(character_map + 12) {
    run = character_map + 16 + 12 * index
    if code < u32_at(run) { break }
    if code <= u32_at(run + 4) { return u32_at(run + 8) + code - u32_at(run) }
  }

  none
}

fn add_glyph(glyph: Int, x: Int, y: Int, edit segments: List<Segment>) {
  start = glyphs + u32_at(glyph_offsets + 4 * glyph)
  end = glyphs + u32_at(glyph_offsets + 4 * glyph + 4)
  if start == end { return }  // It's a space.

  loop_count = i16.wrap(u16_at(start))
  var input = cursor.new(file[start + 10..end])
  if loop_count < 0 {
    add_parts(edit input, x, y, edit segments) catch _ { panic("glyph {glyph} is cut short") }
  } else {
    add_loops(edit input, loop_count, x, y, edit segments) catch _ {
      panic("glyph {glyph} is cut short")
    }
  }
}

// A glyph such as ü is made of other glyphs, each at an offset.
fn add_parts(edit input: Cursor, x: Int, y: Int, edit segments: List<Segment>) {
  loop {
    flags = input.be16()
    part = input.be16()
    is_wide = flags & 0x01 != 0
    has_more = flags & 0x20 != 0
    right: Int = if is_wide { i16.wrap(input.be16()) } else { i8.wrap(input.u8()) }
    up: Int = if is_wide { i16.wrap(input.be16()) } else { i8.wrap(input.u8()) }
    add_glyph(part, x + right, y + up, edit segments)
    if not has_more { return }
  }
}

data Node { point: Point, is_on_curve: Bool }

fn add_loops(edit input: Cursor, loop_count: Int, x: Int, y: Int, edit segments: List<Segment>) {
  ends = List.filled_by(loop_count, _ => Int(input.be16()) + 1)
  instruction_bytes = input.be16()
  _ = input.bytes(instruction_bytes)

  var flags = List<u8>()
  while flags.size < (ends.last() else 0) {
    flag = input.u8()
    repeats = if flag & 0x08 != 0 { Int(input.u8()) } else { 0 }
    flags.grow_by(1 + repeats, flag)
  }

  xs = read_coordinates(edit input, flags, x, 0x02, 0x10)
  ys = read_coordinates(edit input, flags, y, 0x04, 0x20)
  nodes = List.filled_by(flags.size, i => {
    Node { point: Point { x: xs[i], y: ys[i] }, is_on_curve: flags[i] & 0x01 != 0 }
  })

  var start = 0
  for end in ends {
    add_loop(nodes[start..end], edit segments)
    start = end
  }
}

// Each coordinate is a change from the last. For a short one, `same_bit` means that it's positive,
// and otherwise that there's no change.
fn read_coordinates(
  edit input: Cursor,
  flags: [u8],
  origin: Int,
  short_bit: u8,
  same_bit: u8,
) -> List<F64> {
  var position = origin
  flags.map(flag => {
    position += match (flag & short_bit != 0, flag & same_bit != 0) {
      (true, true) => Int(input.u8())
      (true, false) => -Int(input.u8())
      (false, true) => 0
      (false, false) => Int(i16.wrap(input.be16()))
    }

    F64(position)
  })
}

// A node that's off the curve controls a parabola. Between two of those, the curve passes halfway.
fn add_loop(nodes: [Node], edit segments: List<Segment>) {
  for i, node in nodes {
    before = nodes[(i + nodes.size - 1) % nodes.size]
    after = nodes[(i + 1) % nodes.size]
    if not node.is_on_curve {
      add_curve(curve_end(node, before), node.point, curve_end(node, after), edit segments)
    } else if after.is_on_curve and after.point != node.point {
      segments.push(Segment { from: node.point, to: after.point })
    }
  }
}

fn curve_end(control: Node, neighbor: Node) -> Point {
  if neighbor.is_on_curve { neighbor.point } else { between(control.point, neighbor.point, 0.5) }
}

fn add_curve(start: Point, control: Point, end: Point, edit segments: List<Segment>) {
  var from = start
  for eighths in 1..=8 {
    part = F64(eighths) / 8.0
    to = between(between(start, control, part), between(control, end, part), part)
    segments.push(Segment { from, to })
    from = to
  }
}

fn between(from: Point, to: Point, part: F64) -> Point {
  Point { x: from.x + (to.x - from.x) * part, y: from.y + (to.y - from.y) * part }
}
