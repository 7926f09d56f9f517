import ./samples { column, stack_of }

const black = Light { red: 0, green: 0, blue: 0 }
const white = Light { red: 65_535, green: 65_535, blue: 65_535 }

type Thickness = absent | hairline(u8) | thin(u16) | one_pixel | thick(u16)
type Days = List<[Thickness; 5]> where 1 <= it.size <= 9
type Width = Int where 1 <= it <= 7

fn tops_of(days: Days) -> List<List<Int?>> {
  days.map(day => {
    var top = 0
    day.map(thickness => {
      top += match thickness {
        :absent => return none
        :hairline(n) => Int(n)
        :thin(n) => Int(n)
        :one_pixel => steps
        :thick(n) => steps + n
      }

      some(top)
    })
  })
}

// The plain version: cuts the column into strips one unit wide, and measures the layer in each.
fn plain_share(tops: [List<Int?>], layer: Int, x: Int, row: Int, width: Int) -> Int {
  var area = 0
  for strip in x * tops.size..(x + 1) * tops.size {
    day = tops[strip / width]
    top = day[layer] else continue
    bottom = day[..layer].filter_map(below => below).last() else 0
    area += max(min(top, (row + 1) * steps) - max(bottom, row * steps), 0)
  }

  area
}

test "a layer's share of a pixel is the area that it covers" (days: Days, width: Width) {
  tops = tops_of(days)
  for layer in 0..5 {
    lights =
      List.filled_by(5, i => if i == layer { Light { red: 1, green: 2, blue: 3 } } else { black })
    stack = stack_of(tops, lights, 10)
    for x in 0..width {
      for row, pixel in column(stack, x, width) {
        area = plain_share(tops, layer, x, row, width)
        expect (pixel.red, pixel.green, pixel.blue) == (area, 2 * area, 3 * area)
      }
    }
  }
}

test "no background shows through a pixel that the stack covers" (days: Days, width: Width) {
  tops = tops_of(days)
  stack = stack_of(tops, List.filled(5, black), 10)
  for x in 0..width {
    for row, pixel in column(stack, x, width) {
      is_covered = every strip in x * days.size..(x + 1) * days.size {
        tops[strip / width].any(top => (top else 0) >= (row + 1) * steps)
      }

      expect (pixel.covered == stack.whole_pixel().area) == is_covered
      if is_covered {
        expect pixel.over(colors.rgb(255, 255, 255), stack.whole_pixel()) == colors.rgb(0, 0, 0)
      }
    }
  }
}

test "any number of white hairlines give a pixel as much light as they cover" (sizes: List<u16>) {
  var top = 0
  tops = sizes.repeat(5).map(size => {
    top += size / 8
    some(top)
  })

  stack = stack_of([tops], List.filled(tops.size, white), top / steps + 1)
  for row, pixel in column(stack, 0, 1) {
    covered = min(top - row * steps, steps)
    light = covered * 65_535
    expect pixel == Mix { covered, red: light, green: light, blue: light }
  }
}

test "4,096 black and white hairlines in one pixel give half the light" {
  tops = List.filled_by(4096, i => some((i + 1) * 16))
  stack = stack_of([tops], [black, white].repeat(2048), 1)
  pixel = column(stack, 0, 1)[0]
  expect pixel.covered == stack.whole_pixel().area
  expect pixel.over(colors.rgb(255, 0, 0), stack.whole_pixel()) == colors.rgb(188, 188, 188)
}

test "a pixel inside one layer has exactly that layer's color" {
  for level in 0..256 {
    color = colors.rgb(u8(level), u8(255 - level), 7)
    (light, covered) = (Light.of(color), 3 * steps)
    mix = Mix {
      covered,
      red: covered * light.red,
      green: covered * light.green,
      blue: covered * light.blue,
    }

    expect mix.over(colors.rgb(1, 2, 3), Whole(3)) == color
  }
}

type DayCount = Int where 1 <= it < 1 << 22

test "an average is exact, on both sides of where it's rounded" (day_count: DayCount, light: u16) {
  whole = Whole(day_count)
  sum = max(light * whole.area - whole.area / 2 + each(-1, 0, 1, whole.area / 2), 0)
  expect whole.average(sum) == (sum + whole.area / 2) / whole.area
}
