// Makes a layer of each service's charges or credits, and puts the steadiest nearest the axis.
import big { Integer }
import parallel
import ./ledger { Entry, Ledger, Period, Side }
import ./money { Total }

// A change from one day to the next is this many times as disturbing as a slow one.
const change_weight = 7

// What a layer comes to on one day, counting from the first day of the chart. It's added up exactly
// before it becomes a float, so the order of the bill's rows doesn't matter.
pub data Daily { day: Size, amount: F64 }

// A layer's wobble is its movement divided by its total. The two are kept apart, as whole numbers,
// because any rounding would split ties and hide slight differences.
pub data Layer {
  name: Text,
  days: List<Daily>,  // These are in order, and leave out the days with nothing.
  total: Total,
  movement: Total,  // This is 0 for a layer that's the same every day.
}

// Returns one side's layers, starting at the axis.
//
// A layer's changes shake every layer beyond it, and a thick layer is shaken over a larger area. So
// the order goes by how much each one moves for its size.
pub fn steadiest_first(costs: Ledger, period: Period, side: Side) -> List<Layer> {
  var layers = parallel.map(costs.services, service => {
    layer_of(service.name, service.entries(side), period)
  })

  layers.retain(layer => layer.total > 0)
  layers.sort_with(goes_before)
  layers
}

spec fn is_steadier(a: Layer, b: Layer) -> Bool { a.movement * b.total < b.movement * a.total }

fn goes_before(a: Layer, b: Layer) -> Bool {
  // The steadier layer goes first, however slight the difference. A claim's arithmetic is exact.
  claim if is_steadier(a, b) { result }
  claim if is_steadier(b, a) { not result }

  // Equally steady layers go largest first, and then by name.
  claim if not is_steadier(a, b) and not is_steadier(b, a) {
    result == (a.total > b.total or (a.total == b.total and a.name < b.name))
  }

  by_wobble = compare_products(a.movement, b.total, b.movement, a.total)
  if by_wobble != 0 { return by_wobble < 0 }
  if a.total != b.total { return a.total > b.total }
  a.name < b.name
}

// Returns -1, 0 or 1, as a * b is less than, equal to or greater than c * d.
fn compare_products(a: Total, b: Total, c: Total, d: Total) -> Int {
  if a.checked_mul(b) is some(left) and c.checked_mul(d) is some(right) {
    return if left < right { -1 } else { Int(left > right) }
  }

  wide_product(a, b).compare(wide_product(c, d))
}

fn wide_product(a: Total, b: Total) -> Integer { Integer.from_i128(a).mul(Integer.from_i128(b)) }

// A layer's movement adds up how far each day is from its average (the drift), and from the day
// before (the change). With only the first, a weekly rhythm would put teeth in every layer beyond
// it. With only the second, slight noise would count for more than a service that shuts down.
//
// Both are multiplied by the number of days, so that the average is a whole number. That comes to
// at most 16 * day_count * total, which fits until one service has 300 billion rows.
fn layer_of(name: Str, entries: [Entry], period: Period) -> Layer {
  if any i in 1..entries.size { entries[i - 1].day > entries[i].day } {
    return layer_of(name, entries.sorted_by(entry => entry.day), period)
  }

  total: Total = entries.sum(entry => i128(entry.amount))
  day_count = period.days()
  var days = List<Daily>(), drift: Total = 0, change: Total = 0
  var previous_day = period.first, previous: Total = 0, at = 0
  days.reserve_exact(min(entries.size, day_count))
  while at < entries.size {
    day = entries[at].day
    var amount: Total = 0
    while at < entries.size and entries[at].day == day {
      amount += entries[at].amount
      at += 1
    }

    // Over a gap, the layer falls to nothing and rises again.
    if day == previous_day + 1 { change += (amount - previous).abs() }
    if day > previous_day + 1 { change += previous + amount }
    drift += (amount * day_count - total).abs()
    days.push(Daily { day: day - period.first, amount: F64(amount) })
    (previous_day, previous) = (day, amount)
  }

  if previous_day < period.last { change += previous }
  drift += total * (day_count - days.size)
  Layer { name, days, total, movement: drift + change_weight * change * day_count }
}

// Returns the height of the stack on its highest day.
pub fn peak(layers: [Layer], days: Size) -> F64 {
  var heights = List.filled(days, 0.0)
  for layer in layers {
    for daily in layer.days { heights[daily.day] += daily.amount }
  }

  heights.max() else 0.0
}

pub fn total(layers: [Layer]) -> Total { layers.sum(layer => layer.total) }
