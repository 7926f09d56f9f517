const black = Light { red: 0, green: 0, blue: 0 }
const white = Light { red: 65_535, green: 65_535, blue: 65_535 }

type Thickness = absent | hairline(u8) | thin(u16) | one_pixel | thick(u16)
type Days = List<[Thickness; 5]> where 1 <= it.size <= 9
type Width = Int where 1 <= it <= 7

fn stack_of(thicknesses: Days) -> Stack {
  days = thicknesses.map(day => {
    var bands = List<Band>(), top = 0
    for layer, thickness in day {
      top += match thickness {
        :absent => continue
        :hairline(n) => Int(n)
        :thin(n) => Int(n)
        :one_pixel => steps
        :thick(n) => steps + n
      }

      bands.push(Band { layer: u32(layer), top: u32(top) })
    }

    bands
  })

  Stack { rows: 10, days }
}

// The plain version: cuts the column into strips one unit wide, and measures the layer in each.
fn plain_share(stack: Stack, layer: Int, x: Int, row: Int, width: Int) -> Int {
  var area = 0
  for strip in x * stack.days.size..(x + 1) * stack.days.size {
    var bottom = 0
    for band in stack.days[strip / width] {
      if band.layer == layer {
        area += max(min(Int(band.top), (row + 1) * steps) - max(bottom, row * steps), 0)
      }

      bottom = band.top
    }
  }

  area
}

test "a layer's share of a pixel is the area that it covers" (days: Days, width: Width) {
  stack = stack_of(days)
  for layer in 0..5 {
    lights =
      List.filled_by(5, i => if i == layer { Light { red: 1, green: 2, blue: 3 } } else { black })
    for x in 0..width {
      for row, pixel in column(stack, lights, x, width) {
        area = plain_share(stack, layer, x, row, width)
        expect (pixel.red, pixel.green, pixel.blue) == (area, 2 * area, 3 * area)
      }
    }
  }
}

test "no background shows through a pixel that the stack covers" (days: Days, width: Width) {
  stack = stack_of(days)
  for x in 0..width {
    for row, pixel in column(stack, List.filled(5, black), x, width) {
      is_covered = every strip in x * days.size..(x + 1) * days.size {
        stack.days[strip / width].any(band => band.top >= (row + 1) * steps)
      }

      expect (pixel.covered == whole_pixel(stack)) == is_covered
      if is_covered {
        expect pixel.over(colors.rgb(255, 255, 255), whole_pixel(stack)) == colors.rgb(0, 0, 0)
      }
    }
  }
}

test "4,096 black and white hairlines in one pixel give half the light" {
  bands = List.filled_by(4096, i => Band { layer: u32(i % 2), top: u32((i + 1) * 16) })
  stack = Stack { rows: 1, days: [bands] }
  pixel = column(stack, [black, white], 0, 1)[0]
  expect pixel.covered == whole_pixel(stack)
  expect pixel.over(colors.rgb(255, 0, 0), whole_pixel(stack)) == colors.rgb(188, 188, 188)
}

test "a pixel inside one layer has exactly that layer's color" {
  for level in 0..256 {
    color = colors.rgb(u8(level), u8(255 - level), 7)
    var mix = Mix {}
    mix.add(Light.of(color), 3 * steps)
    expect mix.over(colors.rgb(1, 2, 3), 3 * steps) == color
  }
}
