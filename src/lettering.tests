fn lettering_of(text: Str) -> Lettering { Lettering.of(text) else panic("the font can draw it") }

test "the extent is that of the ink" {
  // An I is 202 by 1,493 units, of 2,048.
  expect lettering_of(" I ").extent(100) == Extent { width: 10, height: 73, above: 73 }
  expect lettering_of("Ig").extent(100).height > 90
  expect Lettering.of(each("", " ", "\u{a0}")) is none
}

test "the ink on the pixels adds up to the outline's area" (size: u8) {
  font_size = 4 + Int(size) % 40
  text = lettering_of(each("S3", "Zürich", "Ωж", "_", "'"))
  var doubled_area = 0.0, ink = 0.0
  for segment in text.segments {
    doubled_area += segment.from.x * segment.to.y - segment.to.x * segment.from.y
  }

  for row in text.coverage(font_size) {
    for cell in row { ink += cell }
  }

  expect (ink - in_pixels(in_pixels(doubled_area.abs() / 2.0, font_size), font_size)).abs() < 1e-6
}

test "an L is drawn the right way up, in its extent" {
  (white, black) = (colors.rgb(255, 255, 255), colors.rgb(0, 0, 0))
  text = lettering_of("L")
  extent = text.extent(40)
  var picture = Picture(40, 40, white)
  text.stamp(40, 3, 4, black).draw(edit picture)
  (right, bottom) = (3 + extent.width, 4 + extent.height)
  expect picture.at(4, 6) == black and picture.at(right - 2, bottom - 1) == black
  expect picture.at(right - 2, 6) == white
  for x in 0..40 {
    for y in 0..40 {
      if not (3 <= x < right and 4 <= y < bottom) { expect picture.at(x, y) == white }
    }
  }
}

test "any character that has lettering can be drawn" (character: Char, size: FontSize) {
  if Lettering.of("{character}") is some(text) {
    expect text.coverage(size).size == text.extent(size).height
  }
}

// The search for names passes over the bands that only have room for the padding.
test "every character that has ink is at least a pixel high" {
  set_time_limit(120s)
  for number in 0..0x2_0000 {
    character = Char.of(u32(number)) else continue
    if Lettering.of("{character}") is some(letters) { expect letters.extent(4).height > 0 }
  }
}
