// The plain version of the program, from a bill's text to the pixels and names of its layers. It
// keeps every row and every band, and does one thing at a time.
import big { Integer }
import colors { Color }
import csv
import time
import ./book { Period }
import ./names { Side }
import ./money { Total }
import ./problems { BadLine, Problem }
import ./room { Room }
import ./rules { Rule }
import ./span { Span }
import ./spread { Account, Report }
import ./blend { steps }

pub data Row { name: Text, day: Int, cost: Int }

pub fn read(input: [u8]) -> List<Row> fails BadLine {
  for index, line in input.split('\n') {
    if line.utf8() is none { fail BadLine { line: index + 1, problem: :not_utf8 } }
  }

  var reader = csv.reader(input.utf8() else panic("every line is UTF-8"), ','), rows = List<Row>()
  if not next_row(edit reader) { fail BadLine { line: 1, problem: :needs_column("date") } }
  header = reader.row.map(cell => cell.trim().lower_ascii())
  date = column_of("date", header, reader.line)
  refuse_hidden_rows(reader, header.size, date)
  columns = ["date", "service", "cost"].map(name => column_of(name, header, reader.line))
  while next_row(edit reader) {
    refuse_hidden_rows(reader, header.size, date)
    row = row_of(reader.row, header.size, columns) catch problem {
      fail BadLine { line: reader.line, problem }
    }

    rows.push(row)
  }

  rows
}

fn column_of(name: Str, header: [Text], line: Int) -> Int fails BadLine {
  if header.count(cell => cell == name) == 1 and header.find(name) is some(at) { return at }
  fail BadLine { line, problem: :needs_column(name) }
}

fn refuse_hidden_rows(reader: csv.Reader, count: Size, date: Int) fails BadLine {
  for cell in reader.row {
    for index, line in cell.split('\n') {
      cells = line.split(',').list()
      if index > 0 and cells.size == count and time.Date.parse(cells[date].trim()) is not none {
        fail BadLine { line: reader.line, problem: :hides_rows }
      }
    }
  }
}

fn next_row(edit reader: csv.Reader) -> Bool fails BadLine {
  reader.next() catch e { fail BadLine { line: e.line, problem: :not_csv(e.kind) } }
}

fn row_of(cells: [Text], count: Size, columns: [Int]) -> Row fails Problem {
  if cells.size != count { fail Problem.not_csv(:wrong_cell_count) }
  (date, name, cost) = (cells[columns[0]], cells[columns[1]].trim(), cells[columns[2]])
  day = time.Date.parse(date.trim()) else fail Problem.bad_date(date)
  if name.is_empty() { fail Problem.no_name }
  amount = money.parse(cost.trim()) else fail Problem.bad_cost(cost)
  Row { name, day: day.day_number(), cost: amount }
}

pub fn period_of(rows: [Row]) -> Period? {
  days = rows.map(row => row.day)
  Period { first: try days.min(), last: try days.max() }
}

// Returns every sum that isn't zero, by name, side and day.
pub fn day_sums(rows: [Row]) -> Map<(Text, Side, Int), Total> {
  var found = Map<(Text, Side, Int), Total>()
  for row in rows {
    side: Side = if row.cost < 0 { :credits } else { :charges }
    if row.cost != 0 {
      found.get_or_insert((row.name, side, row.day), 0) += row.cost.abs()
    }
  }

  found
}

// Returns a bill of the drawn amounts, and the report, with its accounts by name and side.
pub fn spread_out(rows: [Row], period: Period, given: [Rule]) -> (List<Row>, Report) {
  var drawn = List<Row>(), accounts = Map<(Text, Side), Account>()
  var unused = copy given, were_spread = Set<(Text, Side)>()
  for (name, side, day), amount in day_sums(rows) {
    own = given.filter(rule => rule.service == name and (rule.side else side) == side)
    var days: List<Int> = [day]
    if (own.first_where(each => each.day == day) else own.first_where(each => each.day is none))
        is some(rule) {
      days = days_in(rule.span, time.Date.from_day_number(day))
      unused.retain(each => each != rule)
      were_spread.add((name, side))
    }

    blank = Account { name, side, billed: 0, before: 0, drawn: 0, after: 0 }
    edit account = accounts.get_or_insert((name, side), blank)
    account.billed += amount
    for at, each in days {
      share = Int(amount / days.size) + Int(at < amount % days.size)
      if each < period.first {
        account.before += share
      } else if each > period.last {
        account.after += share
      } else {
        account.drawn += share
        drawn.push(Row { name, day: each, cost: if side is :credits { -share } else { share } })
      }
    }
  }

  identities = were_spread.keys().sorted_by(identity => (identity.0[..], Int(identity.1)))
  var outside: [Total; 2] = [0, 0]
  for _, account in accounts { outside[Int(account.side)] += account.before + account.after }
  (drawn, Report { accounts: identities.map(identity => accounts[identity]), unused, outside })
}

fn days_in(over: Span, date: time.Date) -> List<Int> {
  (first, last) = match over {
    :this_month => (date.year_month().first_day(), date.year_month().last_day())
    :last_month => (month_from(date, -1).first_day(), month_from(date, -1).last_day())
    :days(count) => return List.filled_by(count, at => date.day_number() + at)
    :months(count) => {
      later = month_from(date, count)
      same_day = time.Date.of(later.year, later.month, date.day)
      (date, same_day?.plus_days(-1) else later.last_day())
    }
  }

  first.through(last).map(each => Int(each.day_number()))
}

fn month_from(date: time.Date, count: Int) -> time.YearMonth {
  date.year_month().plus_months(count) else panic("the tests keep to ordinary years")
}

// `amounts` has every day of the period. The movement is multiplied by the number of days.
pub data Layer { name: Text, amounts: List<Total>, total: Total, movement: Total }

// Returns one side's layers, starting at the axis.
pub fn layers(rows: [Row], period: Period, side: Side) -> List<Layer> {
  var by_name = Map<Text, List<Total>>()
  for row in rows {
    amount = if side is :charges { row.cost } else { -row.cost }
    if amount <= 0 { continue }
    edit amounts = by_name.get_or_insert_by(row.name, () => List.filled(period.days(), i128(0)))
    amounts[row.day - period.first] += amount
  }

  var found = by_name.map((name, amounts) => {
    total = amounts.sum()
    var movement = amounts.sum(amount => (amount * amounts.size - total).abs())
    for day in 1..amounts.size {
      movement += 7 * amounts.size * (amounts[day] - amounts[day - 1]).abs()
    }

    Layer { name, amounts, total, movement }
  })

  found.sort_with((a, b) => {
    by_wobble = product(a.movement, b.total).compare(product(b.movement, a.total))
    (by_wobble, b.total, a.name[..]) < (0, a.total, b.name[..])
  })

  found
}

fn product(a: Total, b: Total) -> Integer { Integer.from_i128(a).mul(Integer.from_i128(b)) }

// Returns the axis and the top of each layer, on one day.
fn heights(stacked: [Layer], day: Int) -> List<F64> {
  var found: List<F64> = [0.0]
  for index, layer in stacked { found.push(found[index] + F64(layer.amounts[day])) }
  found
}

pub fn peak(stacked: [Layer], day_count: Size) -> F64 {
  List.filled_by(day_count, day => heights(stacked, day)[stacked.size]).max() else 0.0
}

// On each day, layer n lies between edges n and n + 1, which are in steps from the axis.
pub data Stack { edges: List<List<Int>> }

pub fn Stack.new(stacked: [Layer], day_count: Size, pixels_per_amount: F64) -> Stack {
  steps_per_amount = pixels_per_amount * F64(steps)
  Stack {
    edges: List.filled_by(day_count, day => heights(stacked, day).map(height => {
      (height * steps_per_amount + 0.5).to_int() else panic("it's on the chart")
    })),
  }
}

// Returns each day that column x shows, with its width. The column is as wide as there are days.
fn Stack.days_in(self, x: Int, width: Int) -> List<(Int, Int)> {
  count = @edges.size
  List
    .filled_by(count, day => {
      (day, min((day + 1) * width, (x + 1) * count) - max(day * width, x * count))
    })
    .filter(((_, overlap)) => overlap > 0)
}

// Returns column x from the axis outward, given the layers' colors and what's under each pixel.
pub fn Stack.column(self, paints: [Color], under: [Color], x: Int, width: Int) -> List<Color> {
  whole = @edges.size * steps
  var shares = List.filled(under.size, List<(Color, Int)>())
  for (day, overlap) in @days_in(x, width) {
    for rank, paint in paints {
      (bottom, top) = (@edges[day][rank], @edges[day][rank + 1])
      for row in bottom / steps..top.ceil_div(steps) {
        shares[row].push(
          (paint, overlap * (min(top, (row + 1) * steps) - max(bottom, row * steps)))
        )
      }
    }
  }

  List.filled_by(under.size, row => {
    all = shares[row] + [(under[row], whole - shares[row].sum(((_, share)) => share))]
    colors.rgb(
      mixed(all, whole, Color.red),
      mixed(all, whole, Color.green),
      mixed(all, whole, Color.blue),
    )
  })
}

fn mixed(shares: [(Color, Int)], whole: Int, channel: fn(Color) -> u8) -> u8 {
  sum = shares.sum(((color, share)) => {
    share * rounded(colors.srgb_to_linear(F64(channel(color)) / 255.0) * 65_535.0)
  })

  u8(rounded(colors.linear_to_srgb(F64((sum + whole / 2) / whole) / 65_535.0) * 255.0))
}

fn rounded(number: F64) -> Int { number.round().to_int() else panic("it's finite") }

// Returns the pixels of each column that the layer has all to itself.
pub fn Stack.rooms_of(self, rank: Int, width: Int) -> List<Room> {
  List.filled_by(width, x => {
    days = @days_in(x, width).map(((day, _)) => @edges[day])
    Room {
      low: i32(days.map(edges => edges[rank].ceil_div(steps)).max() else 0),
      high: i32(days.map(edges => edges[rank + 1] / steps).min() else 0),
    }
  })
}
