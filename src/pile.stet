// Adds up one side's layers on one day. Heights are floats, which are added from the axis outward.
import parallel
import ./book { Book, Sheet, in_entries }
import ./layers { Layer }
import ./ledger { Unit, cell_of }
import ./money { Total }
import ./names { Side }

// Returns the height of one side's stack on its highest day.
pub fn peak(costs: Book, side: Side, order: Order) -> F64 {
  heights = parallel.map(costs.sheets, sheet => {
    total = sheet.totals[Int(side)]
    if total <= 1 << 53 { return F64(total) }  // Nothing is rounded, so the order doesn't matter.
    var pile = Pile()
    pile.fill(sheet, order, costs.unit)
    pile.height()
  })

  heights.max() else 0.0
}

// One side's layers, starting at the axis. A layer's rank is its position among them.
pub type Order { pub readonly numbers: List<u32>, ranks: List<u32?> }
  claim every rank, number in @numbers {
    number < @ranks.size and @ranks[number] is some(found) and found == rank
  }
  claim every number, found in @ranks {
    if found is some(rank) { rank < @numbers.size and @numbers[rank] == number }
  }

pub fn Order.new(stacked: [Layer], layer_count: Size) -> Order {
  proved require every i in 0..stacked.size {
    every j in i + 1..stacked.size { stacked[i].number != stacked[j].number }
  }

  claim result.numbers == stacked.map(layer => layer.number)

  var ranks = List<u32?>.filled(layer_count, none)
  for rank, layer in stacked {
    invariant every done in 0..rank {
      stacked[done].number < ranks.size
        and ranks[stacked[done].number] is some(found)
        and found == done
    }

    ranks[layer.number] = u32(rank)
  }

  Order { numbers: stacked.map(layer => layer.number), ranks }
}

// The height at which each band ends, on one day. It can be filled again for another day.
pub type Pile {
  pub readonly heights: List<F64> = [],
  pub readonly ranks: List<u32>? = none,  // Each band's layer, or none if it has them all.
}
  claim if @ranks is some(ranks) {
    ranks.size == @heights.size and every i in 0..ranks.size {
      every j in i + 1..ranks.size { ranks[i] < ranks[j] }
    }
  }

pub fn Pile.new() -> Pile { Pile {} }

pub spec fn Pile.rank_of(self, band: Int) -> Int {
  if @ranks is some(ranks) and 0 <= band < ranks.size { ranks[band] } else { band }
}

pub fn Pile.rank(self, band: u32) -> u32 {
  claim result == @rank_of(band)

  if @ranks is some(ranks) { ranks[band] } else { band }
}

pub fn Pile.height(self) -> F64 { @heights.last() else 0.0 }

// Whether it has a band for each of these layers that costs anything on the sheet's day, and each
// band is as thick as its layer's whole amount.
pub spec fn Pile.has_all(self, sheet: Sheet, numbers: [u32], unit: Unit) -> Bool {
  (every band in 0..@heights.size {
    @rank_of(band) < numbers.size
      and is_on_top(@heights, band, 0.0, sheet.of_layer(numbers[@rank_of(band)], unit))
  })
    and every rank, number in numbers {
      sheet.of_layer(number, unit) == 0 or any band in 0..@heights.size { @rank_of(band) == rank }
    }
}

// Whether a height is the one before it plus an amount. The first is on `base`.
spec fn is_on_top(heights: [F64], band: Int, base: F64, amount: Int) -> Bool {
  0 <= band < heights.size
    and 0 <= amount <= i128.max_value()
    and identical(heights[band], height_under(heights, band, base) + F64(i128(amount)))
}

spec fn height_under(heights: [F64], band: Int, base: F64) -> F64 {
  if 0 < band <= heights.size { heights[band - 1] } else { base }
}

// It starts to fetch the cells in `ahead`, since they won't be read in order when their turn comes.
pub fn Pile.fill(edit self, sheet: Sheet, order: Order, unit: Unit, ahead: [u32] = []) {
  claim @has_all(sheet, order.numbers, unit)

  entries = by_rank(sheet, order, unit)
  if sheet.cells.is_empty() {
    self = Pile.of_entries(entries)

    return
  }

  @ranks = none
  @heights.grow_to(order.numbers.size, 0.0)
  @heights.truncate(order.numbers.size)
  pile_all(sheet, entries, order.numbers, unit, edit @heights, ahead)
}

// An entry of one side.
data Ranked { rank: u32, amount: Total }

// Whether these are the sheet's entries for the layers, in their order.
spec fn are_ranked(entries: [Ranked], sheet: Sheet, numbers: [u32], unit: Unit) -> Bool {
  (every entry in entries {
    entry.rank < numbers.size
      and entry.amount > 0
      and entry.amount == sheet.of_layer(numbers[entry.rank], unit)
  })
    and (every rank, number in numbers {
      in_entries(sheet.entries, number) == 0 or any entry in entries { entry.rank == rank }
    })
    and every i in 0..entries.size {
      every j in i + 1..entries.size { entries[i].rank < entries[j].rank }
    }
}

fn by_rank(sheet: Sheet, order: Order, unit: Unit) -> List<Ranked> {
  claim are_ranked(result, sheet, order.numbers, unit)

  var entries = List<Ranked>()
  for at, entry in sheet.entries {
    invariant every each in entries {
      each.rank < order.numbers.size
        and each.amount > 0
        and each.amount == sheet.of_layer(order.numbers[each.rank], unit)
        and at > 0
        and order.numbers[each.rank] <= sheet.entries[at - 1].layer
    }

    invariant every rank, number in order.numbers {
      in_entries(sheet.entries[..at], number) == 0 or any each in entries { each.rank == rank }
    }

    invariant every i in 0..entries.size {
      every j in i + 1..entries.size { entries[i].rank != entries[j].rank }
    }

    if order.ranks[entry.layer] is some(rank) {
      entries.push(Ranked { rank, amount: entry.amount })
    }
  }

  entries.sort_by_int(entry => entry.rank)
  entries
}

fn Pile.of_entries(entries: [Ranked]) -> Pile {
  proved require every i in 0..entries.size {
    every j in i + 1..entries.size { entries[i].rank < entries[j].rank }
  }

  proved require every entry in entries { entry.amount > 0 }
  claim result.heights.size == entries.size and every band, entry in entries {
    result.rank_of(band) == entry.rank and is_on_top(result.heights, band, 0.0, entry.amount)
  }

  var heights = List.filled(entries.size, 0.0), height = 0.0
  for band, entry in entries {
    invariant identical(height, height_under(heights, band, 0.0))
    invariant every done in 0..band { is_on_top(heights, done, 0.0, entries[done].amount) }

    height += F64(entry.amount)
    heights[band] = height
  }

  Pile { heights, ranks: entries.map(entry => entry.rank) }
}

// Piles every layer: those with entries one at a time, and the cells between them in one loop.
fn pile_all(
  sheet: Sheet,
  entries: [Ranked],
  numbers: [u32],
  unit: Unit,
  edit heights: [F64],
  ahead: [u32],
) {
  require heights.size == numbers.size
  proved require are_ranked(entries, sheet, numbers, unit)
  claim every rank, number in numbers {
    is_on_top(heights, rank, 0.0, sheet.of_layer(number, unit))
  }

  var height = 0.0, next: Size = 0
  for at in 0..entries.size + 1 {
    invariant next
      == if at == 0 {
        0
      } else if at <= entries.size {
        entries[at - 1].rank + 1
      } else {
        numbers.size
      }

    invariant identical(height, height_under(heights, next, 0.0))
    invariant every rank in 0..next {
      is_on_top(heights, rank, 0.0, sheet.of_layer(numbers[rank], unit))
    }

    end = if at < entries.size { Int(entries[at].rank) } else { numbers.size }
    height =
      add_up(sheet.cells, numbers[next..end], unit, height, edit heights[next..end], ahead, next)

    next = end
    if at < entries.size {
      height += F64(entries[at].amount)
      heights[next] = height
      next += 1
    }
  }
}

// Piles these layers on `base`, and returns the height of the last.
simd fn add_up(
  cells: [u32],
  numbers: [u32],
  unit: Unit,
  base: F64,
  edit heights: [F64],
  ahead: [u32],
  fetched: Size,
) -> F64 {
  require heights.size == numbers.size
  claim identical(result, height_under(heights, heights.size, base))
  claim every at, number in numbers {
    is_on_top(heights, at, base, cell_of(number, cells) * unit.size)
  }

  var height = base
  for at, number in numbers {
    ahead.prefetch(fetched + at)
    height += F64(Int(cells[number]) * unit.size)
    heights[at] = height
  }

  height
}
