test "an I is a rectangle, and the next one follows it" {
  segments = outline("II") else panic("the font has an I")
  corners = segments.map(segment => (segment.from.x, segment.from.y))
  expect corners[..4] == [(201.0, 1493.0), (403.0, 1493.0), (403.0, 0.0), (201.0, 0.0)]
  expect corners[4] == (805.0, 1493.0) and corners.size == 8
}

test "an accent is drawn the same however it's encoded" {
  expect outline("\u{fc}") is not none and outline("u\u{308}") == outline("\u{fc}")
  expect outline("\u{fc}") != outline("u")
}

test "text that would be drawn wrongly has no outline" {
  expect outline(each("数据库", "db שלום", "سلام", "two\nlines", "a\u{202e}b")) is none
}

// The claims about names would all hold if no name could be drawn.
test "every character is drawn or passed over, unless NOTES.md leaves its name to the key" {
  set_time_limit(120s)
  without = outline("|")
  var wrong = List<Int>()
  for number in 0..0xf_0000 {
    character = Char.of(u32(number)) else continue
    category = unicode.category(character).label
    is_invisible = unicode.is_default_ignorable(character)
    if number >= 0x2_0000 and not is_invisible { continue }  // The font stops before this.
    found = outline("|{character}")
    is_right = if character.is_unsafe_to_print() {
      found is none
    } else if is_invisible {
      found == without
    } else if category.starts_with("M") or category == "Co" {
      found is none
    } else if unicode.script(character) is :arabic | :hebrew | :nko {
      found is none
    } else {
      (found is not none)
        == unicode.nfc("{character}").chars.all(part => glyph_of(part) is not none)
    }

    if not is_right { wrong.push(number) }
  }

  expect wrong.first_items(5).map(number => number.hex(4)) == []
}

test "every character's loops are closed, and lie in the box that the font gives" {
  set_time_limit(120s)
  var drawn = 0
  for index in 0..u32_at(character_map + 12) {
    run = character_map + 16 + 12 * index
    for code in u32_at(run)..=u32_at(run + 4) {
      glyph = glyph_of(Char.of(u32(code)) else panic("it's a character")) else panic("it's mapped")
      var segments = List<Segment>(), drift = (0.0, 0.0)
      add_glyph(glyph, 0, 0, edit segments)
      header = glyphs + u32_at(glyph_offsets + 4 * glyph)
      box = List.filled_by(4, i => F64(i16.wrap(u16_at(header + 2 + 2 * i))))
      for segment in segments {
        drift = (drift.0 + segment.to.x - segment.from.x, drift.1 + segment.to.y - segment.from.y)
        expect box[0] - 1.0 <= segment.to.x <= box[2] + 1.0
          and box[1] - 1.0 <= segment.to.y <= box[3] + 1.0
      }

      expect drift == (0.0, 0.0)
      drawn += 1
    }
  }

  expect drawn > 5000
}

test "text that no chart has room for has no outline" {
  expect outline("I".repeat(16_000)) is not none  // At 4 pixels, this is wider than any chart.
  expect outline("I".repeat(100_000)) is none
}
