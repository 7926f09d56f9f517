// Makes a layer of each service's charges or credits, and puts the steadiest nearest the axis.
import big { Integer }
import parallel
import cpu/simd512
import ./book { Book, Sheet }
import ./ledger { Unit }
import ./money { Total }
import ./names { Side }

// A change from one day to the next is this many times as disturbing as a slow one.
const change_weight = 7

// A layer's wobble is its movement divided by its total. The two are kept apart, as whole numbers,
// because any rounding would split ties and hide slight differences.
pub data Layer {
  name: Text,
  number: u32,      // Its number in the book.
  day_count: Size,  // This leaves out the days with nothing.
  total: Total,
  movement: Total,  // This is 0 for a layer that's the same every day.
}

// Returns the layers of the charges and those of the credits, each starting at the axis.
//
// A layer's changes shake every layer beyond it, and a thick layer is shaken over a larger area. So
// the order goes by how much each one moves for its size.
pub fn steadiest_first(costs: Book) -> (List<Layer>, List<Layer>) {
  count = costs.totals.size
  size = max(count.ceil_div(32), 1024)  // The sums of this many layers stay in the nearest cache.
  groups = parallel.filled_by(count.ceil_div(size), group => {
    measure_group(costs, group * size, min((group + 1) * size, count))
  })

  var sides = [List<Layer>(), List<Layer>()]
  for group in take groups {
    for layer in take group { sides[Int(costs.names.side(layer.number))].push(layer) }
  }

  for edit side in sides { parallel.sort_owned(edit side, goes_before) }
  (sides[Int(Side.charges)].take(), sides[Int(Side.credits)].take())
}

spec fn is_steadier(a: Layer, b: Layer) -> Bool { a.movement * b.total < b.movement * a.total }

fn goes_before(a: Layer, b: Layer) -> Bool {
  // The steadier layer goes first, however slight the difference. A claim's arithmetic is exact.
  claim if is_steadier(a, b) { result }
  claim if is_steadier(b, a) { not result }

  // Equally steady layers go largest first, and then by name.
  claim if not is_steadier(a, b) and not is_steadier(b, a) {
    result == (a.total > b.total or (a.total == b.total and a.name < b.name))
  }

  by_wobble = compare_products(a.movement, b.total, b.movement, a.total)
  if by_wobble != 0 { return by_wobble < 0 }
  if a.total != b.total { return a.total > b.total }
  a.name < b.name
}

// Returns -1, 0 or 1, as a * b is less than, equal to or greater than c * d.
fn compare_products(a: Total, b: Total, c: Total, d: Total) -> Int {
  if a.checked_mul(b) is some(left) and c.checked_mul(d) is some(right) {
    return if left < right { -1 } else { Int(left > right) }
  }

  wide_product(a, b).compare(wide_product(c, d))
}

fn wide_product(a: Total, b: Total) -> Integer { Integer.from_i128(a).mul(Integer.from_i128(b)) }

// The sums over a layer's days from which its movement follows.
data Sums {
  days: Size = 0,
  high_days: Size = 0,  // The days that are above its average.
  high_total: Total = 0,
  kept: Total = 0,  // The smaller of each two neighboring days.
}

// The same for the cells of many layers, in units.
data CellSums { days: List<Int>, high_days: List<Int>, high_totals: List<Int>, kept: List<Int> }

// Returns the layers that are numbered from `first` up to `end`, apart from those with no cost.
fn measure_group(costs: Book, first: Size, end: Size) -> List<Layer> {
  (unit, day_count) = (costs.unit, costs.period.days())
  totals = costs.totals[first..end]
  cells = sum_cells(costs, first, end)
  var sums = List.filled_by(totals.size, at => Sums {
    days: cells.days[at],
    high_days: cells.high_days[at],
    high_total: i128(cells.high_totals[at]) * unit.size,
    kept: i128(cells.kept[at]) * unit.size,
  })

  for index, sheet in costs.sheets {
    for entry in sheet.entries_of(first, end) {
      edit sum = sums[entry.layer - first]
      sum.days += 1
      if entry.amount * day_count > costs.totals[entry.layer] {
        sum.high_days += 1
        sum.high_total += entry.amount
      }

      // If the next day has an entry too, that one counts the pair.
      if neighbor(costs.sheets, index, -1) is some(before) {
        sum.kept += min(entry.amount, before.amount(entry.layer, unit))
      }

      if neighbor(costs.sheets, index, 1) is some(after) {
        sum.kept += min(entry.amount, after.in_cell(entry.layer, unit))
      }
    }
  }

  var measured = List<Layer>()
  for at, total in totals {
    if total == 0 { continue }
    number = u32(first + at)
    ends = costs.sheets[0].amount(number, unit)
      + costs.sheets[costs.sheets.size - 1].amount(number, unit)
    measured.push(Layer {
      name: costs.names.name(number),
      number,
      day_count: sums[at].days,
      total,
      movement: movement_of(sums[at], total, ends, day_count),
    })
  }

  measured
}

// A layer's movement adds up how far each day is from its average (the drift), and from the day
// before (the change). With only the first, a weekly rhythm would put teeth in every layer beyond
// it. With only the second, slight noise would count for more than a service that shuts down.
//
// Both are multiplied by the number of days, so that the average is a whole number. That comes to
// at most 16 * day_count * total, which fits until one service has 300 billion rows.
//
// `ends` is the first day's amount plus the last day's.
fn movement_of(sums: Sums, total: Total, ends: Total, day_count: Size) -> Total {
  // The low days fall short of the average by as much as the high days exceed it.
  drift = 2 * (sums.high_total * day_count - total * sums.high_days)

  // Two days differ by their sum less twice the smaller, and each day but the ends is in two pairs.
  change = 2 * total - ends - 2 * sums.kept
  drift + change_weight * change * day_count
}

// Returns the sheet for the day after the one at `index`, or before it if `step` is -1.
fn neighbor(sheets: [Sheet], index: Size, step: Int) -> read Sheet? {
  other = try sheets.get(index + step)
  if other.day == sheets[index].day + step { other } else { none }
}

fn sum_cells(costs: Book, first: Size, end: Size) -> CellSums {
  // These are rounded down, and no cell is above an average that's too large for one.
  averages = costs.totals[first..end].map(total => {
    u32.of(total / (costs.period.days() * costs.unit.size)) else u32.max_value()
  })

  (nothing, zeros) = (List.filled(end - first, u32(0)), List.filled(end - first, 0))
  var sums = CellSums { days: zeros, high_days: zeros, high_totals: zeros, kept: zeros }

  // Each day's cells, and the day before's.
  var pairs = List<([u32], [u32])>()
  for index, sheet in costs.sheets {
    if sheet.cells.is_empty() { continue }
    before = match neighbor(costs.sheets, index, -1) {
      some(other) if not other.cells.is_empty() => other.cells[first..end]
      else => nothing[..]
    }

    pairs.push((sheet.cells[first..end], before))
  }

  for part in pairs.chunks(days_at_once) { sums.add(part, averages) }
  sums
}

// The sums of this many layers stay in registers, for this many days.
const lanes = 8
const days_at_once = 8

simd fn CellSums.add(edit self, pairs: [([u32], [u32])], averages: [u32]) {
  require pairs.size <= days_at_once

  simd512.enable()
  whole = averages.size - averages.size % lanes
  for at in 0..whole by lanes { @add_lanes<lanes>(pairs, averages, at) }
  for at in whole..averages.size { @add_lanes<1>(pairs, averages, at) }
}

inline fn CellSums.add_lanes<n>(edit self, pairs: [([u32], [u32])], averages: [u32], at: Size) {
  require pairs.size <= days_at_once

  var days = [0; n], high_days = [0; n], high_totals = [0; n], kept = [0; n], average = [0; n]
  for k in 0..n { average[k] = averages[at + k] }
  for day in 0..days_at_once {
    if day < pairs.size {
      var cells = [0; n], before = [0; n]
      (today, yesterday) = (pairs[day].0[at..at + n], pairs[day].1[at..at + n])
      for k in 0..n { cells[k] = today[k] }
      for k in 0..n { before[k] = yesterday[k] }
      for k in 0..n {
        days[k] += min(cells[k], 1)
        high_days[k] += if cells[k] > average[k] { 1 } else { 0 }
        high_totals[k] += if cells[k] > average[k] { cells[k] } else { 0 }
        kept[k] += min(cells[k], before[k])
      }
    }
  }

  add_to(edit @days[at..at + n], days)
  add_to(edit @high_days[at..at + n], high_days)
  add_to(edit @high_totals[at..at + n], high_totals)
  add_to(edit @kept[at..at + n], kept)
}

inline fn add_to<n>(edit sums: [Int], more: [Int; n]) {
  for k in 0..n { sums[k] += more[k] }
}

// Returns the height of one side's stack on its highest day. Heights are floats, which are added up
// from the axis outward.
pub fn peak(costs: Book, side: Side, order: Order) -> F64 {
  heights = parallel.map(costs.sheets, sheet => {
    total = sheet.totals[Int(side)]
    if total <= 1 << 53 { return F64(total) }  // Nothing is rounded, so the order doesn't matter.
    var pile = Pile()
    pile.fill(sheet, order, costs.unit)
    pile.height()
  })

  heights.max() else 0.0
}

// One side's layers, starting at the axis. A layer's rank is its position among them.
pub data Order { numbers: List<u32>, ranks: List<u32?> }

pub fn Order.new(stacked: [Layer], layer_count: Size) -> Order {
  var ranks = List<u32?>.filled(layer_count, none)
  for rank, layer in stacked { ranks[layer.number] = u32(rank) }
  Order { numbers: stacked.map(layer => layer.number), ranks }
}

// The height at which each layer ends, on one day. It can be filled again for another day.
pub type Pile {
  pub readonly heights: List<F64> = [],
  pub readonly ranks: List<u32>? = none,  // The layers that it has, or none if it has them all.
}
  claim if @ranks is some(ranks) {
    ranks.size == @heights.size and every i in 0..ranks.size {
      every j in i + 1..ranks.size { ranks[i] < ranks[j] }
    }
  }

type Rising = List<u32> where every at in 1..it.size { it[at - 1] < it[at] }

// The layer that has a band, given a pile's `ranks`.
pub spec fn rank_of(ranks: List<u32>?, band: Int) -> Int {
  if ranks is some(some_ranks) and 0 <= band < some_ranks.size { some_ranks[band] } else { band }
}

pub fn Pile.rank(self, band: u32) -> u32 {
  claim result == rank_of(@ranks, band)

  if @ranks is some(ranks) { ranks[band] } else { band }
}

pub fn Pile.new() -> Pile { Pile {} }

pub fn Pile.height(self) -> F64 { @heights.last() else 0.0 }

// It starts to fetch the cells in `ahead`, since they won't be read in order when their turn comes.
pub fn Pile.fill(edit self, sheet: Sheet, order: Order, unit: Unit, ahead: [u32] = []) {
  var entries =
    sheet.entries.filter_map(entry => { (try order.ranks[entry.layer], F64(entry.amount)) })

  entries.sort_by_int(((rank, _)) => rank)
  var height = 0.0
  if sheet.cells.is_empty() {
    @ranks = Rising(entries.map(((rank, _)) => rank))
    @heights = entries.map(((_, amount)) => {
      height += amount
      height
    })

    return
  }

  @ranks = none
  @heights.grow_to(order.numbers.size, 0.0)
  @heights.truncate(order.numbers.size)
  var next = 0
  for (rank, amount) in entries {
    numbers = order.numbers[next..rank]
    height = add_up(sheet.cells, numbers, unit, height, edit @heights[next..rank], ahead, next)
    height += amount
    @heights[rank] = height
    next = rank + 1
  }

  _ = add_up(sheet.cells, order.numbers[next..], unit, height, edit @heights[next..], ahead, next)
}

// Piles these layers on `base`, and returns the height of the last.
simd fn add_up(
  cells: [u32],
  numbers: [u32],
  unit: Unit,
  base: F64,
  edit heights: [F64],
  ahead: [u32],
  fetched: Size,
) -> F64 {
  require heights.size == numbers.size

  var height = base
  for at, number in numbers {
    ahead.prefetch(fetched + at)
    height += F64(cells[number]) * F64(unit.size)
    heights[at] = height
  }

  height
}

pub fn total(layers: [Layer]) -> Total { layers.sum(layer => layer.total) }
