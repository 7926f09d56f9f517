// Finds the thick bands that lie next to each other, whose colors have to differ. They can be far
// apart in the order, since the layers between them may be thin or missing that day.
import parallel
import ./book { Book, Sheet }
import ./ledger { Unit }

// A band is thick if it's this many pixels high.
pub const thick_pixels = 2.0

// Two layers' places, counted from the bottom of the chart.
pub type Pair = (Size, Size)

// `numbers` has the layers from the bottom of the chart to its top.
pub fn pairs_in(costs: Book, numbers: [u32], pixels_per_amount: F64) -> Set<Pair> {
  var places = List<Size?>.filled(costs.totals.size, none)
  for place, number in numbers { places[number] = place }
  days = parallel.map(costs.sheets, sheet => {
    thick = layers_reaching(thick_pixels / pixels_per_amount, sheet, costs.unit)
    thick
      .map(number => places[number] else panic("a layer that costs anything is stacked"))
      .sorted()
  })

  var pairs = Set<Pair>()
  for day in days { add_pairs(day, edit pairs) }
  pairs
}

// Pairs each place with the next.
pub fn add_pairs(places: [Size], edit pairs: Set<Pair>) {
  for at in 1..places.size { pairs.add((places[at - 1], places[at])) }
}

// Returns the layers that have at least this amount on the sheet's day.
simd fn layers_reaching(amount: F64, sheet: Sheet, unit: Unit) -> List<Size> {
  var found = List<Size>()
  for entry in sheet.entries {
    if F64(entry.amount) >= amount { found.push(entry.layer) }
  }

  units = (amount / F64(unit.size)).ceil().to_int(0, u32.max_value()) else return found
  least = u32(units)
  for first in 0..sheet.cells.size by 64 {
    part = sheet.cells[first..].first_items(64)
    var most: u32 = 0
    for cell in part { most = max(most, cell) }
    if most < least { continue }  // Nearly all are hairlines, and this passes them with vectors.
    for at, cell in part {
      if cell >= least { found.push(first + at) }
    }
  }

  found
}
