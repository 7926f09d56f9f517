// Makes a layer of each service's charges or credits, and puts the steadiest nearest the axis.
import parallel
import ./ledger { Entry, Ledger, Period, Side }
import ./money { Total }

// What a layer comes to on one day, counting from the first day of the chart. It's added up exactly
// before it becomes a float, so the order of the bill's rows doesn't matter.
pub data Daily { day: Size, amount: F64 }

pub data Layer {
  name: Text,
  days: List<Daily>,  // These are in order, and leave out the days with nothing.
  total: Total,
  wobble: F64,  // The sum of the changes from each day to the next, as a fraction of the total.
}

// Returns one side's layers, starting at the axis.
//
// A layer's changes shake every layer beyond it, and a thick layer is shaken over a larger area.
// Sorting by change over size is the order that gives the least of that, unless changes cancel.
pub fn steadiest_first(costs: Ledger, period: Period, side: Side) -> List<Layer> {
  var layers = parallel.map(costs.services, service => {
    layer_of(service.name, service.entries(side), period)
  })

  layers.retain(layer => layer.total > 0)
  layers.sort_by(layer => (layer.wobble, -layer.total, layer.name[..]))
  layers
}

fn layer_of(name: Str, entries: [Entry], period: Period) -> Layer {
  if any i in 1..entries.size { entries[i - 1].day > entries[i].day } {
    return layer_of(name, entries.sorted_by(entry => entry.day), period)
  }

  var days = List<Daily>(), total: Total = 0, change: Total = 0
  var previous_day = period.first, previous: Total = 0, at = 0
  days.reserve_exact(min(entries.size, period.days()))
  while at < entries.size {
    day = entries[at].day
    var amount: Total = 0
    while at < entries.size and entries[at].day == day {
      amount += entries[at].amount
      at += 1
    }

    // Over a gap, the layer falls to nothing and rises again.
    if day == previous_day + 1 { change += (amount - previous).abs() }
    if day > previous_day + 1 { change += previous + amount }
    days.push(Daily { day: day - period.first, amount: F64(amount) })
    total += amount
    (previous_day, previous) = (day, amount)
  }

  if previous_day < period.last { change += previous }
  Layer { name, days, total, wobble: if total == 0 { 0.0 } else { F64(change) / F64(total) } }
}

// Returns the height of the stack on its highest day.
pub fn peak(layers: [Layer], days: Size) -> F64 {
  var heights = List.filled(days, 0.0)
  for layer in layers {
    for daily in layer.days { heights[daily.day] += daily.amount }
  }

  heights.max() else 0.0
}

pub fn total(layers: [Layer]) -> Total { layers.sum(layer => layer.total) }
