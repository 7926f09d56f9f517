const paper = colors.rgb(255, 255, 255)

test "what's drawn by columns is written by lines" {
  var picture = Picture(3, 35, paper)
  for x in 0..2 {
    picture.set_columns(1 + x, 1, 2, 1, List.filled_by(32, y => colors.rgb(u8(x), u8(y), 9)))
  }

  var expected = List<u8>()
  for y in 0..35 {
    expected.extend([0, 255, 255, 255])
    for x in 0..2 {
      expected.extend(if 2 <= y < 34 { [u8(x), u8(y - 2), 9] } else { [255, 255, 255] })
    }
  }

  expect picture.lines == expected
}

test "a fill stays in its area" {
  var picture = Picture(4, 4, paper)
  picture.fill(Area { left: 1, top: 2, width: 2, height: 1 }, colors.rgb(0, 0, 0))
  for x in 0..4 {
    for y in 0..4 {
      expect (picture.at(x, y) != paper) == (1 <= x <= 2 and y == 2)
    }
  }
}

test "a PNG file has its signature, its size and its end" {
  file = png(300, 2, paper, (edit _) => {}).flatten()
  expect file[1..4] == "PNG".bytes and file[12..16] == "IHDR".bytes
  expect file.be32(16) == 300 and file.be32(20) == 2
  expect file.ends_with([0, 0, 0, 0, 'I', 'E', 'N', 'D', 0xae, 0x42, 0x60, 0x82])
}
