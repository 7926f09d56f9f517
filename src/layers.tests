import big { Integer }
import ./book { Period }
import ./ledger { Ledger }
import ./pile { Order, peak }
import ./samples { Name, Row, SmallDay, amount_on, amounts_in, book_of, closed, week }

fn side_of(costs: Book, side: Side) -> List<Layer> {
  (charges, credits) = steadiest_first(costs)
  if side is :charges { charges } else { credits }
}

test "layers hold every amount, and the steadier ones come first" (rows: List<Row>, side: Side) {
  sign = if side is :charges { 1 } else { -1 }
  costs = book_of(rows, Unit(each(9, 8)))
  (layers, held) = (side_of(costs, side), amounts_in(costs))
  for name in Name.all {
    has_layer = rows.any(row => row.name == name and sign * Int(row.cost) > 0)
    expect layers.count(layer => layer.name == name.name) == Int(has_layer)
  }

  var previous_movement = 0, previous_total = 1
  for layer in layers {
    amounts = List.filled_by(7, day => amount_on(rows, layer.name, day, sign))
    expect List.filled_by(7, day => held.get((layer.name, side, day)) else 0)
      == amounts.map(amount => i128(amount))
    expect layer.day_count == amounts.count(amount => amount > 0)
    expect layer.total == amounts.sum()

    change = List.filled_by(6, day => (amounts[day + 1] - amounts[day]).abs()).sum()

    // This is in sevenths, so that the average is a whole number.
    movement = amounts.sum(amount => (7 * amount - amounts.sum()).abs()) + 7 * 7 * change
    expect layer.movement == movement
    expect movement * previous_total >= previous_movement * amounts.sum()
    (previous_movement, previous_total) = (movement, amounts.sum())
  }
}

// Unrelated services hardly ever tie, so these are all made from one week's pattern of costs.
data Variation {
  name: Name,
  factor: Factor,
  repeats: Repeats,  // Each row is given this many times, so a day can exceed the largest cost.
  is_mirrored: Bool,
  is_late: Bool,      // It ends on the period's last day, rather than starting on its first.
  nudged: SmallDay?,  // This day gets one more billionth.
}

type Factor = Int where 1 <= it <= 9_000_000_000 * money.one / 255
type Repeats = Int where 1 <= it <= 40
type DayCount = Int where 7 <= it <= 40

fn Variation.rows(self, pattern: [u8; 7], day_count: DayCount) -> List<(Int, Int)> {
  start = if @is_late { day_count - 7 } else { 0 }
  var rows = List
    .filled_by(7, day => (start + day, @factor * pattern[if @is_mirrored { 6 - day } else { day }]))
    .repeat(@repeats)
  if @nudged is some(day) { rows.push((start + day, 1)) }
  rows
}

// A layer's measure as NOTES.md gives it, in integers of any size. The movement is multiplied by
// the number of days, so that the average is a whole number.
data Measured { name: Text, movement: Integer, total: Integer }

fn measure(name: Str, rows: [(Int, Int)], day_count: DayCount) -> Measured {
  var amounts = List.filled(day_count, Integer.from_int(0)), total = Integer.from_int(0)
  for (day, cost) in rows {
    amounts[day] = amounts[day].add_int(cost)
    total = total.add_int(cost)
  }

  var movement = Integer.from_int(0)
  for day, amount in amounts {
    movement = movement.add(amount.mul_int(day_count).sub(total).abs())
    if day > 0 {
      movement = movement.add(amount.sub(amounts[day - 1]).abs().mul_int(7 * day_count))
    }
  }

  Measured { name, movement, total }
}

test "layers of any shape and size go by exact wobble, then largest first, then by name" (
  pattern: [u8; 7],
  variations: List<Variation>,
  day_count: DayCount,
  side: Side,
) {
  var costs = Ledger(Unit(9)), measured = Map<Text, Measured>()
  for index, variation in variations {
    (name, rows) = ("{variation.name} {index}", variation.rows(pattern, day_count))
    for (day, cost) in rows {
      costs.add(name, day, if side is :charges { cost } else { -cost })
    }

    if rows.any(((_, cost)) => cost > 0) { measured[name] = measure(name, rows, day_count) }
  }

  layers = side_of(closed(costs, Period { first: 0, last: day_count - 1 }), side)
  expect layers.map(layer => layer.name).sorted() == measured.keys().sorted()
  stacked = layers.filter_map(layer => measured.get(layer.name))
  for at in 1..stacked.size {
    (inner, outer) = (stacked[at - 1], stacked[at])
    by_wobble = inner.movement.mul(outer.total).compare(outer.movement.mul(inner.total))
    by_size = outer.total.compare(inner.total)
    expect (by_wobble, by_size, inner.name[..]) < (0, 0, outer.name[..])
  }
}

test "the order of the rows doesn't matter" (rows: List<Row>, side: Side) {
  // Layers are numbered in the order that they're met.
  expect side_of(book_of(rows), side).map(layer => Layer { ..layer, number: 0 })
    == side_of(book_of(rows.reversed()), side).map(layer => Layer { ..layer, number: 0 })
}

test "a tie goes to the larger layer, and then to the name" {
  var costs = Ledger(Unit(9))
  for day in 0..7 {
    costs.add("jumpy", day, 1 + day % 2)
    costs.add("large", day, 1000 + day)
    for (name, cost) in [("flat b", 5), ("flat a", 5), ("flat c", 6)] { costs.add(name, day, cost) }
  }

  layers = side_of(closed(costs, week), :charges)
  expect layers.map(layer => layer.name) == ["flat c", "flat a", "flat b", "large", "jumpy"]
  expect peak(closed(costs, week), :charges, Order(layers, 6)) == 1023.0
}

test "the order is exact for the largest costs over the longest period" {
  var costs = Ledger(Unit(9))
  for (name, rows) in [("small", 1000), ("large", 3000), ("larger", 4000), ("steadier", 500)] {
    for _ in 0..rows { costs.add(name, rows, 9_000_000_000 * money.one) }
  }

  // A billionth on a second day brings that day a little nearer the average.
  costs.add("steadier", 0, 1)
  layers = side_of(closed(costs, Period { first: -719_528, last: 2_932_896 }), :charges)
  expect layers.map(layer => layer.name) == ["steadier", "larger", "large", "small"]
}

test "over three years, noise is steadier than growth, a weekly rhythm or a shutdown" {
  var costs = Ledger(Unit(9))
  for day in 0..1096 {
    costs.add("shut down", day, if day < 500 { 1000 } else { 0 })
    costs.add("weekly", day, if day % 7 < 2 { 800 } else { 1000 })
    costs.add("growing", day, 1000 + day)
    costs.add("noisy", day, 1000 + day % 2 * 10)
  }

  expect side_of(closed(costs, Period { first: 0, last: 1095 }), :charges).map(layer => layer.name)
    == ["noisy", "growing", "weekly", "shut down"]
}
