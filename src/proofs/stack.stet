part of stack

pub proof fn days_are_in_order(stack: Stack) {
  claim every i in 0..stack.days.size {
    every j in i..stack.days.size { stack.days[i].number + (j - i) <= stack.days[j].number }
  }
}

// Column x shows the days from `first` up to `end`, and so do the rest of `count` columns.
proof fn columns_look_alike(stack: Stack, x: Int, width: Int, first: Int, end: Int, count: Int) {
  require 0 <= x < width, stack.day_count > 0
  require first * width <= x * stack.day_count < (first + 1) * width
  require (end - 1) * width < (x + 1) * stack.day_count <= end * width
  require count == if end == first + 1 { end * width / stack.day_count - x } else { 1 }
  claim 0 <= first < end <= stack.day_count and count > 0 and x + count <= width
  claim every other in x..x + count {
    every day: Size {
      (stack.width_of(day, other, width) > 0) == (first <= day < end)
        and stack.width_of(day, other, width) == stack.width_of(day, x, width)
    }
  }
}

proof fn no_light_past_runs(day: StackedDay) {
  claim every row: Size, channel: Channel {
    if row >= start_of(day.runs, day.runs.size) { day.light(channel, row) == 0 }
  }
}

proof fn no_light_before(stack: Stack, column: PixelColumn, width: Int) {
  require stack.has_column(column, width)
  claim every row: Size, channel: Channel {
    stack.light(channel, column.x, width, row, column.first) == 0
  }

  prove every row: Size, channel: Channel {
    stack.light(channel, column.x, width, row, column.first) == 0
  } by {
    prove every n in 0..column.first + 1 { stack.light(channel, column.x, width, row, n) == 0 }
  }
}

proof fn same_light(stack: Stack, column: PixelColumn, width: Int, x: Int) {
  require stack.has_column(column, width), column.x <= x < column.x + column.count
  claim every row: Size, channel: Channel {
    stack.light(channel, x, width, row, stack.days.size)
      == stack.light(channel, column.x, width, row, column.end)
  }

  prove every row: Size, channel: Channel {
    stack.light(channel, x, width, row, stack.days.size)
      == stack.light(channel, column.x, width, row, column.end)
  } by {
    prove every n in 0..stack.days.size + 1 {
      stack.light(channel, x, width, row, n)
        == stack.light(channel, column.x, width, row, min(n, column.end))
    }
  }
}

proof fn filled_pixels_are_whole(stack: Stack, x: Int, width: Int) {
  require 0 <= x < width
  claim every row: Size {
    if stack.fills(x, width, row) {
      stack.light(:covered, x, width, row, stack.days.size) == stack.day_count * steps
    }
  }

  prove every row: Size {
    if stack.fills(x, width, row) {
      stack.light(:covered, x, width, row, stack.days.size) == stack.day_count * steps
    }
  } by {
    filled_so_far(stack, x, width, row, stack.days.size)
    no_width_between(
      stack,
      x,
      width,
      row,
      stack.days.size,
      max(stack.day_count, stack.number_after(stack.days.size)),
    )
  }
}

// The number of the day that follows the first `count` of the stack's.
spec fn Stack.number_after(self, count: Int) -> Int {
  if 0 < count <= @days.size { @days[count - 1].number + 1 } else { 0 }
}

// How many units of column x come before a day.
spec fn Stack.width_before(self, day: Int, x: Int, width: Int) -> Int {
  max(0, min(day * width - x * @day_count, @day_count))
}

proof fn one_more_day(stack: Stack, day: Int, x: Int, width: Int) {
  require 0 <= x < width
  claim stack.width_before(day + 1, x, width)
    == stack.width_before(day, x, width) + stack.width_of(day, x, width)
  claim if day >= stack.day_count { stack.width_of(day, x, width) == 0 }
}

// A column that's filled shows none of the days that the stack leaves out.
proof fn no_width_between(stack: Stack, x: Int, width: Int, row: Int, count: Int, day: Int) {
  require 0 <= x < width, 0 <= count <= stack.days.size, stack.fills(x, width, row)
  require stack.number_after(count) <= day,
    count == stack.days.size or day <= stack.days[count].number
  claim stack.width_before(day, x, width) == stack.width_before(stack.number_after(count), x, width)
  decreases day

  if day > stack.number_after(count) {
    no_width_between(stack, x, width, row, count, day - 1)
    one_more_day(stack, day - 1, x, width)
    days_are_in_order(stack)
  }
}

proof fn filled_so_far(stack: Stack, x: Int, width: Int, row: Int, count: Int) {
  require 0 <= x < width, 0 <= row, 0 <= count <= stack.days.size, stack.fills(x, width, row)
  claim stack.light(:covered, x, width, row, count)
    == steps * stack.width_before(stack.number_after(count), x, width)
  decreases count

  if count > 0 {
    day = stack.days[count - 1]
    filled_so_far(stack, x, width, row, count - 1)
    no_width_between(stack, x, width, row, count - 1, day.number)
    days_are_in_order(stack)
    blend.areas_add_up(day.bands, day.lights, row, day.lights.size)
    prove if stack.width_of(day.number, x, width) > 0 { day.bands.top() >= (row + 1) * steps }
  }
}

// No two days have the same number, so counting them tells whether any is missing.
proof fn days_are_counted(stack: Stack, first_day: Int, end_day: Int, first: Int, end: Int) {
  require first_day < end_day, 0 <= first <= end <= stack.days.size
  require every at, day in stack.days { (first_day <= day.number < end_day) == (first <= at < end) }
  claim (end - first == end_day - first_day) == every number in first_day..end_day {
    any day in stack.days { day.number == number }
  }

  if end - first == end_day - first_day {
    prove every number in first_day..end_day {
      stack.days[first + number - first_day].number == number
    }
  } else if every number in first_day..end_day {
    any day in stack.days { day.number == number }
  } {
    prove every number in first_day..end_day {
      first + number - first_day < end and stack.days[first + number - first_day].number == number
    }
  }
}

proof fn stretches_are_owned(bands: Bands, piled: Pile, found: [Stretch], ranked: [Stretch]) {
  require bands.count() == piled.heights.size, blend.are_in_order(found), ranked.size == found.size
  require every stretch in found { bands.has_stretch(stretch.band, stretch) }
  require every band in 0..bands.count() {
    if bands.is_thick(band) {
      any stretch in found { stretch.band == band }
    }
  }

  require every at, stretch in found {
    ranked[at].band == piled.rank_of(stretch.band)
      and ranked[at].low == stretch.low
      and ranked[at].high == stretch.high
  }

  claim blend.are_in_order(ranked)
  claim every rank: Int, row: Size {
    owns(bands, piled, rank, row)
      == any stretch in ranked { stretch.band == rank and stretch.low <= row < stretch.high }
  }
}
