import ./blend { max_pixels }
import ./book { Period }
import ./layers { steadiest_first }
import ./ledger { Ledger, Unit }
import ./pile { peak }
import ./samples { Row, amount_on, book_of, closed, stack_one }

type Rows = Int where 3 <= it <= max_pixels

test "charges and credits each have their full thickness, on one scale" (
  rows: List<Row>,
  height: Rows,
) {
  costs = book_of(rows, Unit(each(9, 8)))
  (charges, credits) = steadiest_first(costs)
  scale = Scale.fitting(
    height,
    peak(costs, :charges, Order(charges, costs.totals.size)),
    peak(costs, :credits, Order(credits, costs.totals.size)),
  )
  expect scale.rows_above + scale.rows_below == height

  is_above = each(true, false)
  (shown, side_rows, sign) = if is_above {
    (charges, scale.rows_above, 1)
  } else {
    (credits, scale.rows_below, -1)
  }

  for index, layer in shown {
    lights = List.filled_by(shown.size, at => Light { red: u16(at == index), green: 0, blue: 0 })
    stack = stack_one(costs, shown, lights, scale.pixels_per_amount, side_rows)
    for number in 0..7 {
      thickness = stack.days.first_where(day => day.number == number)?.red_steps() else 0
      exact = F64(amount_on(rows, layer.name, number, sign)) * scale.pixels_per_amount * F64(steps)
      expect (F64(thickness) - exact).abs() <= 1.0
    }
  }
}

// The thickness of the layers that have one unit of red light, if the others have none.
fn StackedDay.red_steps(self) -> Int {
  var row = 0
  @runs.sum(run => (run.end - replace(edit row, run.end)) * Int(run.shares.red))
}

test "layers that are thinner than a step still add up" {
  var hairlines = Ledger(Unit(9))
  for n in 0..1000 { hairlines.add("{n}", 0, 1) }
  costs = closed(hairlines, Period { first: 0, last: 0 })
  lights = List.filled(1000, Light { red: 1, green: 0, blue: 0 })
  stack = stack_one(costs, steadiest_first(costs).0, lights, 0.25 / F64(steps), 1)
  expect stack.days[0].red_steps() == 250
}

test "the smallest credit beside the largest charge has a row" {
  expect Scale.fitting(500, 9e18, 1.0).rows_below == 1
  expect Scale.fitting(500, 1.0, 9e18).rows_above >= 1
  expect Scale.fitting(500, 1.0, 0.0).rows_below == 0
}

test "the days fill each column, and the columns fill each day" {
  width = each(1..8)
  day_count = each(1..12)
  stack = Stack { rows: 1, day_count, days: [] }
  var day_widths = List.filled(day_count, 0)
  for x in 0..width {
    (first, end) = stack.days_in(x, width)
    var column_width = 0
    for day in first..end {
      expect stack.overlap(day, x, width) > 0
      column_width += stack.overlap(day, x, width)
      day_widths[day] += stack.overlap(day, x, width)
    }

    expect column_width == day_count
  }

  expect day_widths == List.filled(day_count, width)
}
