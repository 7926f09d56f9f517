import decimal
import ./cells { Cells }

// Returns each cell's cost in billionths, or none if it isn't in the format.
fn costs_of(texts: [Text], places: Places) -> List<money.Cost?> {
  block = texts.map(text => "7,{text}\n").join("")
  var buffer = List.filled(cells.buffer_size, u8('7')), found = Cells(), costs = Costs()
  buffer[cells.margin..][..block.size].copy_from(block)
  expect found.split(buffer, 0, block.size, 2)
  costs.read(found.column(buffer, 1), texts.size, Format(places))
  List.filled_by(texts.size, row => {
    size = Int(costs.counts[row]) * Int(10).pow(max(money.places - places, 0))
    if costs.odd_rows.has(row) {
      expect size == 0
      return none
    }

    if costs.sides[row] is :credits { -size } else { size }
  })
}

type Count = Int where -999_999_999_999_999 <= it <= 999_999_999_999_999
type Counts = List<Count> where 1 <= it.size <= 50

test "a cost in the format is read, if it's under a billion" (counts: Counts, places: Places) {
  texts = counts.map(count => decimal.text(count, places))
  expect costs_of(texts, places) == texts.map(text => {
    if text.trim_prefix("-").cut('.').0.size <= 9 { money.parse(text) } else { none }
  })
}

test "a damaged cost is left to money.parse, or else read as that reads it" (
  count: Count,
  places: Places,
  at: u8,
) {
  whole = decimal.text(count / Int(10).pow(at % 15), places)
  cut = at % whole.size
  damage = each("", ".", "-", "+", " ", "/", ":", "e", "\u{e9}", "0", "\0")
  text = whole[..cut] + damage + whole[cut + each(0, 1)..]
  if costs_of([text], places) is [some(cost)] { expect money.parse(text) == cost }
}
