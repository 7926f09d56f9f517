// Makes a layer of each service's charges or credits, and puts the steadiest nearest the axis.
import parallel
import ./ledger { Entry, Ledger, Period, Side }
import ./money { Total }

// A change from one day to the next is this many times as disturbing as a slow one.
const change_weight = 7.0

// What a layer comes to on one day, counting from the first day of the chart. It's added up exactly
// before it becomes a float, so the order of the bill's rows doesn't matter.
pub data Daily { day: Size, amount: F64 }

pub data Layer {
  name: Text,
  days: List<Daily>,  // These are in order, and leave out the days with nothing.
  total: Total,
  wobble: F64,  // This is 0 for a layer that's the same every day.
}

// Returns one side's layers, starting at the axis.
//
// A layer's changes shake every layer beyond it, and a thick layer is shaken over a larger area. So
// the order goes by how much each one moves for its size.
pub fn steadiest_first(costs: Ledger, period: Period, side: Side) -> List<Layer> {
  var layers = parallel.map(costs.services, service => {
    layer_of(service.name, service.entries(side), period)
  })

  layers.retain(layer => layer.total > 0)
  layers.sort_by(layer => (layer.wobble, -layer.total, layer.name[..]))
  layers
}

fn layer_of(name: Str, entries: [Entry], period: Period) -> Layer {
  if any i in 1..entries.size { entries[i - 1].day > entries[i].day } {
    return layer_of(name, entries.sorted_by(entry => entry.day), period)
  }

  var days = List<Daily>(), total: Total = 0, change: Total = 0
  var previous_day = period.first, previous: Total = 0, at = 0
  days.reserve_exact(min(entries.size, period.days()))
  while at < entries.size {
    day = entries[at].day
    var amount: Total = 0
    while at < entries.size and entries[at].day == day {
      amount += entries[at].amount
      at += 1
    }

    // Over a gap, the layer falls to nothing and rises again.
    if day == previous_day + 1 { change += (amount - previous).abs() }
    if day > previous_day + 1 { change += previous + amount }
    days.push(Daily { day: day - period.first, amount: F64(amount) })
    total += amount
    (previous_day, previous) = (day, amount)
  }

  if previous_day < period.last { change += previous }
  Layer { name, days, total, wobble: wobble(days, total, change, period.days()) }
}

// Adds up how far each day is from the layer's average, and from the day before, as a fraction of
// its total. With only the first, a weekly rhythm would put teeth in every layer beyond it. With
// only the second, slight noise would count for more than a service that shuts down.
fn wobble(days: [Daily], total: Total, change: Total, day_count: Size) -> F64 {
  if total == 0 { return 0.0 }
  average = F64(total) / F64(day_count)
  var drift = average * F64(day_count - days.size)
  for daily in days { drift += (daily.amount - average).abs() }
  (drift + change_weight * F64(change)) / F64(total)
}

// Returns the height of the stack on its highest day.
pub fn peak(layers: [Layer], days: Size) -> F64 {
  var heights = List.filled(days, 0.0)
  for layer in layers {
    for daily in layer.days { heights[daily.day] += daily.amount }
  }

  heights.max() else 0.0
}

pub fn total(layers: [Layer]) -> Total { layers.sum(layer => layer.total) }
