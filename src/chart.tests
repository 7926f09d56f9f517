import sim
import time
import ./bill
import ./exports
import ./ledger { Ledger, Unit }
import ./key
import ./plain
import ./rules
import ./samples { Row, book_of, read_bill, read_rows }

// Draws the whole chart as one strip.
fn Chart.draw(self) -> Picture {
  var whole = Picture(@width, @height, palette.paper)
  @draw_on(@marks(), edit whole)
  whole
}

fn chart_of(rows: Str, sizes: [FontSize] = []) -> Chart { Chart(read_rows(rows), 400, 252, sizes) }

// Returns the colors in one of the plot's columns, from the top down.
fn colors_down(chart: Chart, picture: Picture, x: Int) -> List<Color> {
  List.filled_by(chart.plot.height, y => picture.at(chart.plot.left + x, chart.plot.top + y))
}

test "a charge that's refunded on the same day is as thick above the axis as below" {
  chart = chart_of("2026-01-01,a,7\n2026-01-01,a,-7")
  column = colors_down(chart, chart.draw(), each(0, chart.plot.width - 1))
  axis = column.find(palette.ink) else panic("there's an axis")
  rows = (chart.plot.height - 3) / 2
  expect column[..axis].count(color => color == chart.charges.colors[0]) == rows
  expect column[axis..].count(color => color == chart.credits.colors[0]) == rows
}

test "the axis doesn't hide a credit that's thinner than a pixel" {
  chart = chart_of("2026-01-01,a,1000\n2026-01-01,b,-1")
  [.., charge, axis, credit] = colors_down(chart, chart.draw(), 0) else panic("it's tall enough")
  expect charge == chart.charges.colors[0] and axis == palette.ink and credit != palette.paper
}

test "the steady layer touches the axis on both sides, and a day with no rows is empty" {
  rows = ["01,steady,5", "03,jumpy,9", "03,steady,5", "04,steady,5"]
  chart = chart_of(rows.map(row => "2026-01-{row}\n2026-01-{row.replace("y,", "y,-")}\n").join(""))
  picture = chart.draw()
  axis = chart.scale.rows_above
  expect chart.charges.layers[0].name == "steady" and chart.credits.layers[0].name == "steady"
  third_day = colors_down(chart, picture, chart.plot.width * 5 / 8)
  expect third_day[axis - 1] == chart.charges.colors[0] and third_day[3] == chart.charges.colors[1]
  expect third_day[axis + 1] == chart.credits.colors[0]
  expect third_day[third_day.size - 3] == chart.credits.colors[1]
  second_day = colors_down(chart, picture, chart.plot.width * 3 / 8)
  expect not second_day.any(color => (chart.charges.colors + chart.credits.colors).has(color))
}

test "a one-off charge stands out from the steady layer that it lies on" {
  rows = List.filled_by(365, day => {
    date = time.Date.from_day_number(day)
    "{date},base,100\n{date},job {day},60\n"
  })

  paints = chart_of(rows.join("")).charges.colors
  for paint in paints[1..] { expect palette.distance(paint, paints[0]) > 0.15 }
}

// Up to 12 services, each of which is thick, a hairline or missing on each of 3 days.
fn patchy_bill() -> Text {
  var text = "date,service,cost\n"
  for service in 0..1 + Sim.below(12) {
    sign = sim.one_of(["", "-"])
    for day in 1..=3 {
      text += "2026-01-0{day},s{service},{sign}{sim.one_of(["0", "1", "900", "700.5"])}\n"
    }
  }

  text
}

test "bands that are thick on one day, with only hairlines between them, differ clearly" (
  _run: u8,
) {
  set_time_limit(120s)
  text = patchy_bill()
  trace(text)
  rows = plain.read(text)
  chart = Chart(read_bill(text), 400, 200, [])
  for half in [chart.charges, chart.credits] {
    stacked = plain.layers(rows, chart.period, half.side)
    for day in 0..chart.period.days() {
      var below: Color? = none
      for rank, layer in stacked {
        if F64(layer.amounts[day]) * chart.scale.pixels_per_amount < 2.0 { continue }
        if below is some(other) { expect palette.distance(half.colors[rank], other) > 0.1 }
        below = half.colors[rank]
      }
    }
  }
}

fn label_sizes(half: Half) -> List<Int?> { half.labels.map(label => label?.offer.size) }

test "a name is as large as its band's height and width allow" {
  rows = [("TALL", 300), ("LOW", 60), ("TOO THIN", 1), ("WWWWWWWWWWWWWWWWWW", 200), ("数据库", 100)]
  chart = chart_of(rows.map(((name, cost)) => "2026-01-01,{name},{cost}\n").join(""), [8, 30, 18])
  expect chart.charges.layers.map(layer => layer.name[..3]) == ["TAL", "WWW", "数", "LOW", "TOO"]
  expect label_sizes(chart.charges) == [30, 18, none, 8, none]
}

test "a name that the font has every sign for is on the chart" {
  chart = chart_of("2026-01-01,{each("☁\u{fe0f} Cloud", "ᓄᓇᕗᑦ", "ⵜⴰⵎⴰⵣⵉⵖⵜ")},1", [18])
  expect label_sizes(chart.charges) == [18]
}

test "a soft hyphen isn't drawn as a hyphen" {
  (soft, bare) =
    (chart_of("2026-01-01,Daten\u{ad}bank,1", [18]), chart_of("2026-01-01,Datenbank,1", [18]))
  expect soft.png() == bare.png()
}

// This judges the finished picture, and knows nothing of how the names were placed.
test "a name's ink and padding are all on its own color" (rows: List<Row>) {
  set_time_limit(120s)
  bare = Chart(book_of(rows), 400, 200, []).draw()
  chart = Chart(book_of(rows), 400, 200, [9, 30, 14])
  named = chart.draw()
  var inked = Set<u32>()
  for x in 0..400 {
    for y in 0..200 {
      if named.at(x, y) == bare.at(x, y) { continue }
      inked.add(bare.at(x, y).rgba)
      expect every right in -1..2 {
        every down in -1..2 { bare.at(x + right, y + down) == bare.at(x, y) }
      }
    }
  }

  var labeled = Set<u32>()
  for half in [chart.charges, chart.credits] {
    for index, label in half.labels {
      if label is not none { labeled.add(half.colors[index].rgba) }
    }
  }

  expect inked == labeled
}

test "the frame has room for the largest, the smallest and the longest bills" {
  set_time_limit(120s)
  chart = chart_of(
    each(
      "2026-01-01,a,0",
      "2026-01-01,a,-1e-9",
      "2026-01-01,a,9e9\n2026-01-01,b,-9e9\n".repeat(500),
      "2026-03-01,a,1\n2026-09-01,a,1",
      "0001-01-01,a,1\n0101-01-01,a,1",
    )
  )

  expect colors_down(chart, chart.draw(), 0).count(color => color == palette.ink) == 1
}

test "the layers, pixels and names are those of the plain version" (_run: u8) {
  set_time_limit(120s)

  // With 500 days, a column shows several.
  text = if Sim.below(4) == 3 { exports.any_bill(4, 500) } else { exports.any_bill(60, 9) }
  trace(text)
  rows = plain.read(text)
  period = plain.period_of(rows) else return
  sizes: List<FontSize> = [4, 9, 20]
  costs = read_bill(text)
  (bare, chart) = (Chart(costs, 400, 200, []), Chart(costs, 400, 200, sizes))
  (charges, credits) = (plain.layers(rows, period, :charges), plain.layers(rows, period, :credits))
  expect chart.scale
    == Scale.fitting(99, plain.peak(charges, period.days()), plain.peak(credits, period.days()))

  var empty = Picture(400, 200, palette.paper)
  for (area, color) in chart.marks().lines { empty.fill(area, color) }
  picture = bare.draw()
  for (half, stacked) in [(chart.charges, charges), (chart.credits, credits)] {
    expect half.layers.map(layer => (layer.name, layer.total, layer.movement))
      == stacked.map(layer => (layer.name, layer.total, layer.movement))
    expect are_thick(half.layers, chart.scale) == stacked.map(layer => {
      days = layer.amounts.count(amount => amount > 0)
      F64(layer.total) * chart.scale.pixels_per_amount >= 2.0 * F64(days)
    })

    model = plain.Stack(stacked, period.days(), chart.scale.pixels_per_amount)
    ys = List.filled_by(half.stack.rows, row => chart.rows_of(half.side, row, 1).top)
    for x in Sim.below(7)..chart.plot.width by 7 {
      under = ys.map(y => empty.at(chart.plot.left + x, y))
      expect ys.map(y => picture.at(chart.plot.left + x, y))
        == model.column(half.colors, under, x, chart.plot.width)
    }

    expect half.labels == List.filled_by(stacked.size, index => {
      name = try Lettering.of(stacked[index].name)
      room.largest_fit(
        model.rooms_of(index, chart.plot.width),
        sizes.map(size => {
          extent = name.extent(size)
          room.Offer { size, width: extent.width + 2, height: extent.height + 2 }
        }),
      )
    })
  }
}

test "a strip has the same pixels as the whole chart" (rows: List<Row>, top: u8, height: u8) {
  set_time_limit(120s)
  chart = Chart(book_of(rows), 400, 200, [9, 30])
  whole = chart.draw()
  var strip = Picture(400, min(1 + height % 30, 200 - top % 200), palette.paper, top % 200)
  chart.draw_on(chart.marks(), edit strip)
  for y in strip.top..strip.bottom {
    expect every x in 0..400 { strip.at(x, y) == whole.at(x, y) }
  }
}

fn spread_chart_of(rows: Str, rule_rows: Str) -> Chart {
  (costs, report) = spread.spread_of(rows, rule_rows)
  Chart(costs, 400, 200, [], report)
}

fn heading_of(chart: Chart) -> List<Text> {
  chart.frame().captions
    .filter(caption => caption.baseline < chart.plot.top)
    .map(caption => caption.text)
}

test "the heading gives what's drawn, and the charges and the credits outside, apart" {
  rows = "2026-01-03,a,310\n2026-01-12,a,-62\n2026-01-12,b,5"
  expect heading_of(spread_chart_of(rows, "a,this month,,")) == [
    "Daily cost by service, 2026-01-03 to 2026-01-12, with lump sums spread",
    "Charges above the axis: 105.00    Credits below it: 20.00",
    "Charges outside these dates: 210.00    Credits outside them: 42.00",
  ]

  expect heading_of(chart_of(rows)) == [
    "Daily cost by service, 2026-01-03 to 2026-01-12",
    "Charges above the axis: 315.00    Credits below it: 62.00",
  ]
}

test "with a range, the heading has its dates, and still adds up to the bill" {
  var costs = read_rows("2026-01-03,a,310\n2026-01-12,a,-62\n2026-01-05,b,7\n2026-01-12,b,5")
  shown = Period { first: costs.period.first + 1, last: costs.period.first + 2 }
  report = spread.apply(edit costs, rules.read("service,over\na,this month"), shown)
  expect heading_of(Chart(costs, 400, 200, [], report)) == [
    "Daily cost by service, 2026-01-04 to 2026-01-05, with lump sums spread",
    "Charges above the axis: 27.00    Credits below it: 4.00",
    "Charges outside these dates: 295.00    Credits outside them: 58.00",
  ]
}

test "the heading has room for the largest amounts, and a chart may have nothing left to draw" {
  rows = "2026-01-01,a,9e9\n2026-01-01,a,-9e9\n".repeat(500)
  chart = spread_chart_of(rows, each("a,2 days,,", "a,last month,,"))
  expect colors_down(chart, chart.draw(), 0).count(color => color == palette.ink) == 1
}

test "below its heading, a spread chart is that of a bill of the drawn amounts" (_run: u8) {
  set_time_limit(120s)
  (text, given) = (spread.any_bill(), spread.any_rules())
  trace((text, given.rows))
  var costs = read_bill(text)
  period = each(costs.period, spread.any_range(costs.period))
  report = spread.apply(edit costs, given, period)
  chart = Chart(costs, 400, 200, [9, 20], report)

  var drawn = Ledger(Unit(9))
  for row in plain.spread_out(plain.read(text), period, given.rows).0 {
    drawn.add(row.name, row.day, row.cost)
  }

  expected = Chart(samples.closed(drawn, period), 400, 200, [9, 20])
  (picture, wanted) = (chart.draw(), expected.draw())
  for y in chart.plot.top - 6..200 {
    expect every x in 0..400 { picture.at(x, y) == wanted.at(x, y) }
  }

  for (half, other) in [(chart.charges, expected.charges), (chart.credits, expected.credits)] {
    expect half.layers.map(layer => (layer.name, layer.total))
      == other.layers.map(layer => (layer.name, layer.total))
    expect half.colors == other.colors and half.labels == other.labels
  }
}

test "a range's chart and key are those of a bill with only its days' costs" (_run: u8) {
  set_time_limit(120s)
  text = if Sim.below(2) == 0 { spread.any_bill() } else { exports.any_bill(20, 9) }
  trace(text)
  var costs = bill.read(text) else return
  shown = spread.any_range(costs.period)
  costs.narrow(shown)

  // A row from another day leaves only its name.
  var cut = Ledger(Unit(9))
  rows = plain.read(text)
  for row in rows {
    is_shown = shown.first <= row.day <= shown.last
    if is_shown { cut.add(row.name, row.day, row.cost) } else { cut.add(row.name, shown.last, 0) }
  }

  cut.add(rows[0].name, shown.first, 0)
  cut.add(rows[0].name, shown.last, 0)
  expected = Chart(Book.of([cut]) else panic("it has rows"), 400, 200, [9, 20])
  chart = Chart(costs, 400, 200, [9, 20])
  expect chart.png() == expected.png()
  expect key.page_text(chart) == key.page_text(expected)
}
