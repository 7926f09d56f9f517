// Makes a layer of each service's charges or credits, and puts the steadiest nearest the axis.
import big { Integer }
import parallel
import cpu/simd512
import ./book { Book, Entry, Sheet, in_entries, on_day }
import ./ledger { Unit, cell_of }
import ./money { Total }
import ./names { Side }

part proofs/layers

// A change from one day to the next is this many times as disturbing as a slow one.
const change_weight = 7

// A layer's wobble is its movement divided by its total. The two are kept apart, as whole numbers,
// because any rounding would split ties and hide slight differences.
pub data Layer {
  name: Text,
  number: u32,      // Its number in the book.
  day_count: Size,  // This leaves out the days with nothing.
  total: Total,
  movement: Total,  // This is 0 for a layer that's the same every day.
}

// The measure in NOTES.md: how far each day is from the layer's average, plus seven times how far
// it is from the day before. It's multiplied by the number of days, so that it's a whole number.
pub spec fn movement_in(costs: Book, layer: Int) -> Int {
  days = day_count_of(costs)
  drift_until(costs, layer, days) + 7 * days * change_until(costs, layer, days)
}

spec fn drift_until(costs: Book, layer: Int, end: Int) -> Int {
  decreases end

  if end <= 0 { return 0 }
  drift_until(costs, layer, end - 1)
    + (amount_at(costs, layer, end - 1) * day_count_of(costs) - total_of(costs, layer)).abs()
}

spec fn change_until(costs: Book, layer: Int, end: Int) -> Int {
  decreases end

  if end <= 1 { return 0 }
  change_until(costs, layer, end - 1)
    + (amount_at(costs, layer, end - 1) - amount_at(costs, layer, end - 2)).abs()
}

spec fn day_count_of(costs: Book) -> Int { costs.period.last - costs.period.first + 1 }

spec fn amount_at(costs: Book, layer: Int, day: Int) -> Int {
  on_day(costs.sheets, layer, day, costs.unit)
}

spec fn total_of(costs: Book, layer: Int) -> Int { book.total_in(costs.sheets, layer, costs.unit) }

spec fn Layer.is_measured(self, costs: Book) -> Bool {
  @number < costs.totals.size
    and @name == costs.names.identities[@number].0
    and @total == costs.totals[@number]
    and @movement == movement_in(costs, @number)
}

// Whether the book has a layer with this number on this side, which costs something.
pub spec fn is_on_side(costs: Book, number: Int, side: Side) -> Bool {
  0 <= number < costs.totals.size
    and costs.totals[number] > 0
    and costs.names.identities[number].1 == side
}

// Whether these are all of one side's layers, with each before all that are less steady.
pub spec fn are_stacked(stacked: [Layer], costs: Book, side: Side) -> Bool {
  (every layer in stacked {
    layer.is_measured(costs) and is_on_side(costs, layer.number, side)
  })
    and (every number in 0..costs.totals.size {
      if is_on_side(costs, number, side) {
        any layer in stacked { layer.number == number }
      }
    })
    and every i in 0..stacked.size {
      every j in i + 1..stacked.size { belongs_before(stacked[i], stacked[j]) }
    }
}

// Returns the layers of the charges and those of the credits, each starting at the axis.
//
// A layer's changes shake every layer beyond it, and a thick layer is shaken over a larger area. So
// the order goes by how much each one moves for its size.
pub fn steadiest_first(costs: Book) -> (List<Layer>, List<Layer>) {
  claim are_stacked(result.0, costs, :charges) and are_stacked(result.1, costs, :credits)

  all = measure_all(costs)
  (in_order(all, costs, :charges), in_order(all, costs, :credits))
}

// Returns every layer, by its number.
fn measure_all(costs: Book) -> List<Layer> {
  claim result.size == costs.totals.size and are_measured(result, costs, 0)

  count = costs.totals.size
  size = max(count.ceil_div(32), 1024)  // The sums of this many layers stay in the nearest cache.
  var groups = List.filled(count.ceil_div(size), List<Layer>())
  groups.parallel_each((at, edit group) => {
    invariant every done in 0..at { is_group(groups[done], costs, done * size, size) }

    group = measure_group(costs, at * size, min(at * size + size, count))
  })

  var all = List<Layer>()
  for at, group in take groups {
    invariant all.size == min(at * size, count) and are_measured(all, costs, 0)

    all.append(group)
  }

  all
}

fn in_order(all: [Layer], costs: Book, side: Side) -> List<Layer> {
  proved require all.size == costs.totals.size and are_measured(all, costs, 0)
  claim are_stacked(result, costs, side)

  var numbers = List<Size>()
  for number, layer in all {
    invariant every each in numbers { each < number and is_on_side(costs, each, side) }
    invariant every each in 0..number { not is_on_side(costs, each, side) or numbers.has(each) }
    invariant every i in 0..numbers.size {
      every j in i + 1..numbers.size { numbers[i] != numbers[j] }
    }

    if layer.total > 0 and costs.names.side(number) == side { numbers.push(number) }
  }

  spec unsorted = numbers
  prove every a in numbers {
    every b in numbers {
      every c in numbers {
        not belongs_before(all[a], all[c])
          or belongs_before(all[a], all[b])
          or belongs_before(all[b], all[c])
      }
    }
  } by {
    order_is_transitive(all[a], all[b], all[c])
  }

  prove every a in numbers {
    every b in numbers {
      goes_before(all[a], all[b]) == belongs_before(all[a], all[b])
    }
  }

  prove is_strict_weak_order(numbers, (a, b) => goes_before(all[a], all[b]))
  parallel.sort_with(edit numbers, (a, b) => goes_before(all[a], all[b]))
  proof permutation_distinct(numbers, unsorted, number => number)
  prove every i in 0..numbers.size {
    every j in i + 1..numbers.size { not belongs_before(all[numbers[j]], all[numbers[i]]) }
  }

  prove every i in 0..numbers.size {
    every j in i + 1..numbers.size { all[numbers[i]].name != all[numbers[j]].name }
  }

  stacked = numbers.map(number => all[number])
  prove every number in unsorted { numbers.has(number) }
  prove every at, number in numbers { stacked[at].number == number }
  stacked
}

spec fn is_steadier(a: Layer, b: Layer) -> Bool { a.movement * b.total < b.movement * a.total }

spec fn belongs_before(a: Layer, b: Layer) -> Bool {
  is_steadier(a, b)
    or (not is_steadier(b, a) and (a.total > b.total or (a.total == b.total and a.name < b.name)))
}

fn goes_before(a: Layer, b: Layer) -> Bool {
  // The steadier layer goes first, however slight the difference. A claim's arithmetic is exact.
  claim if is_steadier(a, b) { result }
  claim if is_steadier(b, a) { not result }

  // Equally steady layers go largest first, and then by name.
  claim if not is_steadier(a, b) and not is_steadier(b, a) {
    result == (a.total > b.total or (a.total == b.total and a.name < b.name))
  }

  by_wobble = compare_products(a.movement, b.total, b.movement, a.total)
  if by_wobble != 0 { return by_wobble < 0 }
  if a.total != b.total { return a.total > b.total }
  a.name < b.name
}

// Returns -1, 0 or 1, as a * b is less than, equal to or greater than c * d.
fn compare_products(a: Total, b: Total, c: Total, d: Total) -> Int {
  if a.checked_mul(b) is some(left) and c.checked_mul(d) is some(right) {
    return if left < right { -1 } else { Int(left > right) }
  }

  wide_product(a, b).compare(wide_product(c, d))
}

fn wide_product(a: Total, b: Total) -> Integer { Integer.from_i128(a).mul(Integer.from_i128(b)) }

// The sums over a layer's days from which its movement follows.
data Sums {
  days: Size = 0,
  high_days: Size = 0,  // The days that are above its average.
  high_total: Total = 0,
  kept: Total = 0,  // The smaller of each two neighboring days.
}

// The same for the cells of many layers, in units.
data CellSums { days: List<Int>, high_days: List<Int>, high_totals: List<Int>, kept: List<Int> }

// Returns the layers that are numbered from `first` up to `end`.
fn measure_group(costs: Book, first: Size, end: Size) -> List<Layer> {
  require first <= end <= costs.totals.size
  claim result.size == end - first and are_measured(result, costs, first)

  unit = costs.unit
  cells = sum_cells(costs, first, end)
  var sums = List.filled_by(end - first, at => Sums {
    days: cells.days[at],
    high_days: cells.high_days[at],
    high_total: i128(cells.high_totals[at]) * unit.size,
    kept: i128(cells.kept[at]) * unit.size,
  })

  for index in 0..costs.sheets.size {
    invariant sums.size == end - first and every at, sum in sums {
      every stat: Stat {
        sum.of(stat)
          == stat.worth(unit) * from_cells(costs, stat, first + at, costs.sheets.size)
            + from_entries(costs, stat, first + at, index)
      }
    }

    add_entries(costs, index, first, edit sums)
  }

  var measured = List<Layer>()
  for at, sum in sums {
    invariant measured.size == at and are_measured(measured, costs, first)

    (number, total) = (u32(first + at), costs.totals[first + at])
    ends = costs.sheets[0].amount(number, unit)
      + costs.sheets[costs.sheets.size - 1].amount(number, unit)
    proof sums_give_movement(costs, number, sum)
    movement = movement_of(sum, total, ends, costs.period.days())
    prove total == total_of(costs, number) and costs.period.days() == day_count_of(costs)
    prove movement == movement_in(costs, number)
    measured.push(Layer {
      name: costs.names.name(number),
      number,
      day_count: sum.days,
      total,
      movement,
    })
  }

  measured
}

// Adds one sheet's entries to the sums of the layers from `first`.
fn add_entries(costs: Book, index: Size, first: Size, edit sums: [Sums]) {
  require index < costs.sheets.size
  claim every at, sum in sums {
    every stat: Stat {
      sum.of(stat)
        == (old sums)[at].of(stat) + entry_term(
          costs,
          stat,
          first + at,
          index,
          in_entries(costs.sheets[index].entries, first + at),
        )
    }
  }

  entries = costs.sheets[index].entries_of(first, first + sums.size)
  for done, entry in entries {
    invariant every at, sum in sums {
      every stat: Stat {
        sum.of(stat)
          == (old sums)[at].of(stat)
            + entry_term(costs, stat, first + at, index, in_entries(entries[..done], first + at))
      }
    }

    prove in_entries(entries[..done], entry.layer) == 0
    sums[entry.layer - first].add(entry, costs, index)
  }
}

fn Sums.add(edit self, entry: Entry, costs: Book, index: Size) {
  require index < costs.sheets.size
  proved require entry.amount > 0
  claim every stat: Stat {
    @of(stat) == (old self).of(stat) + entry_term(costs, stat, entry.layer, index, entry.amount)
  }

  @days += 1
  if entry.amount * costs.period.days() > costs.totals[entry.layer] {
    @high_days += 1
    @high_total += entry.amount
  }

  // If the next day has an entry too, that one counts the pair.
  if follows(costs.sheets, index) {
    @kept += min(entry.amount, costs.sheets[index - 1].amount(entry.layer, costs.unit))
  }

  if follows(costs.sheets, index + 1) {
    @kept += min(entry.amount, costs.sheets[index + 1].in_cell(entry.layer, costs.unit))
  }
}

// A layer's movement adds up how far each day is from its average (the drift), and from the day
// before (the change). With only the first, a weekly rhythm would put teeth in every layer beyond
// it. With only the second, slight noise would count for more than a service that shuts down.
//
// Both are multiplied by the number of days, so that the average is a whole number. That comes to
// at most 16 * day_count * total, which fits until one service has 300 billion rows.
//
// `ends` is the first day's amount plus the last day's.
fn movement_of(sums: Sums, total: Total, ends: Total, day_count: Size) -> Total {
  // The low days fall short of the average by as much as the high days exceed it.
  drift = 2 * (sums.high_total * day_count - total * sums.high_days)

  // Two days differ by their sum less twice the smaller, and each day but the ends is in two pairs.
  change = 2 * total - ends - 2 * sums.kept
  drift + change_weight * change * day_count
}

// Whether the sheet at `index` is for the day after the one before it.
fn follows(sheets: [Sheet], index: Size) -> Bool {
  claim result == is_next_day(sheets, index)

  0 < index < sheets.size and sheets[index].day == sheets[index - 1].day + 1
}

// One day's cells, and the day before's.
data Pair { today: [u32], before: [u32] }

fn sum_cells(costs: Book, first: Size, end: Size) -> CellSums {
  require first <= end <= costs.totals.size
  claim every at in 0..end - first {
    every stat: Stat {
      result.of(stat, at) == from_cells(costs, stat, first + at, costs.sheets.size)
    }
  }

  averages = averages_of(costs, first, end)
  (nothing, zeros) = (List.filled(end - first, u32(0)), List.filled(end - first, 0))
  var pairs = List<Pair>()
  for index, sheet in costs.sheets {
    invariant every at in 0..end - first {
      every stat: Stat {
        from_pairs(pairs, stat, at, averages[at]) == from_cells(costs, stat, first + at, index)
      }
    }

    if sheet.cells.is_empty() { continue }
    has_before = follows(costs.sheets, index) and not costs.sheets[index - 1].cells.is_empty()
    before = if has_before { costs.sheets[index - 1].cells[first..end] } else { nothing[..] }

    pairs.push(Pair { today: sheet.cells[first..end], before })
  }

  var sums = CellSums { days: zeros, high_days: zeros, high_totals: zeros, kept: zeros }
  var done: Size = 0
  while done < pairs.size {
    invariant done <= pairs.size and every at in 0..end - first {
      every stat: Stat {
        sums.of(stat, at) == from_pairs(pairs[..done], stat, at, averages[at])
      }
    }

    next = min(done + days_at_once, pairs.size)
    sums.add(pairs[done..next], averages)
    done = next
  }

  sums
}

// These are in units and are rounded down, and no cell is above an average that's too large for
// one.
fn averages_of(costs: Book, first: Size, end: Size) -> List<u32> {
  require first <= end <= costs.totals.size
  claim result.size == end - first
    and every at, average in result { average == average_of(costs, first + at) }

  var averages = List<u32>()
  for layer in first..end {
    invariant averages.size == layer - first
      and every at, average in averages { average == average_of(costs, first + at) }

    proof total_is_positive(costs, layer)
    averages.push(
      u32.of(costs.totals[layer] / (costs.period.days() * costs.unit.size)) else u32.max_value()
    )
  }

  averages
}

// The sums of this many layers stay in registers, for this many days.
const lanes = 8
const days_at_once = 8

simd fn CellSums.add(edit self, pairs: [Pair], averages: [u32]) {
  require pairs.size <= days_at_once
  claim @has_added(old self, pairs, averages, 0, averages.size)

  simd512.enable()
  for batch in 0..averages.size / lanes { @add_lanes<lanes>(pairs, averages, lanes * batch) }

  for at in averages.size / lanes * lanes..averages.size {
    invariant @has_added(old self, pairs, averages, 0, at)

    @add_lanes<1>(pairs, averages, at)
  }
}

inline fn CellSums.add_lanes<n>(edit self, pairs: [Pair], averages: [u32], at: Size) {
  require pairs.size <= days_at_once
  claim @has_added(old self, pairs, averages, at, at + n)

  var days = [0; n], high_days = [0; n], high_totals = [0; n], kept = [0; n], average = [0; n]
  for k in 0..n { average[k] = averages[at + k] }
  for day in 0..days_at_once {
    invariant every k in 0..n {
      high_days[k] == from_pairs(pairs[..min(day, pairs.size)], :high_days, at + k, average[k])
        and high_totals[k]
          == from_pairs(pairs[..min(day, pairs.size)], :high_total, at + k, average[k])
        and kept[k] == from_pairs(pairs[..min(day, pairs.size)], :kept, at + k, average[k])
    }

    if day < pairs.size {
      var cells = [0; n], before = [0; n]
      (today, yesterday) = (pairs[day].today[at..at + n], pairs[day].before[at..at + n])
      for k in 0..n { cells[k] = today[k] }
      for k in 0..n { before[k] = yesterday[k] }
      for k in 0..n {
        days[k] += min(cells[k], 1)
        high_days[k] += if cells[k] > average[k] { 1 } else { 0 }
        high_totals[k] += if cells[k] > average[k] { cells[k] } else { 0 }
        kept[k] += min(cells[k], before[k])
      }
    }
  }

  add_to(edit @days[at..at + n], days)
  add_to(edit @high_days[at..at + n], high_days)
  add_to(edit @high_totals[at..at + n], high_totals)
  add_to(edit @kept[at..at + n], kept)
}

inline fn add_to<n>(edit sums: [Int], more: [Int; n]) {
  require sums.size == n
  claim every k in 0..n { sums[k] == (old sums)[k] + more[k] }

  for k in 0..n { sums[k] += more[k] }
}

pub fn total(layers: [Layer]) -> Total { layers.sum(layer => layer.total) }
