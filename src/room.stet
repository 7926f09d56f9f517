// Searches a band for room to put a name.
import ./stack { Column, Day, Stack }

// The rows of one column from `low` up to `high`, counted from the axis. It's empty if high <= low.
pub data Room { low: i32, high: i32 }

fn Room.height(self) -> Int { Int(@high) - Int(@low) }

fn Room.shared_with(self, other: Room) -> Room {
  Room { low: max(@low, other.low), high: min(@high, other.high) }
}

// Returns the pixels of each column that the layer has all to itself.
pub fn rooms_of(stack: Stack, columns: [Column], layer: Int) -> List<Room> {
  var rooms = List<Room>()
  for column in columns {
    var room = Room { low: 0, high: if column.has_every_day { i32(stack.rows) } else { 0 } }
    for day in stack.days[column.first..column.end] {
      if room.height() <= 0 { break }
      room = room.shared_with(room_on(day, layer))
    }

    rooms.grow_by(column.count, room)
  }

  rooms
}

fn room_on(day: Day, layer: Int) -> Room {
  at = day.stretches.partition_point(stretch => stretch.band < layer)
  if day.stretches.get(at) is some(stretch) and stretch.band == layer {
    return Room { low: stretch.low, high: stretch.high }
  }

  Room { low: 0, high: 0 }
}

// The pixels that a name needs at one size.
pub data Offer { size: Int, width: Length, height: Length }
pub type Length = Size where it > 0

// An offer's first column, and its row that's nearest the axis.
pub data Fit { offer: Offer, x: Size, row: Int }

// Whether a box with its corner at column x and this row lies wholly in the band.
spec fn fits(rooms: [Room], offer: Offer, x: Int, row: Int) -> Bool {
  0 <= x and x + offer.width <= rooms.size and every column in x..x + offer.width {
    rooms[column].low <= row and row + offer.height <= rooms[column].high
  }
}

spec fn fits_nowhere(rooms: [Room], offer: Offer) -> Bool {
  every x: Int, row: Int { not fits(rooms, offer, x, row) }
}

// Places the largest of the offers that fits anywhere. It's quickest with the largest first.
pub fn largest_fit(rooms: [Room], offers: [Offer]) -> Fit? {
  claim if result is some(fit) {
    offers.has(fit.offer) and fits(rooms, fit.offer, fit.x, fit.row)
  }

  claim every offer in offers { is_as_large(result, offer) or fits_nowhere(rooms, offer) }

  var best: Fit? = none
  for offer in offers {
    if best is some(fit) and fit.offer.size >= offer.size { continue }
    if place(rooms, offer) is some(fit) { best = fit }
  }

  best
}

spec fn is_as_large(found: Fit?, offer: Offer) -> Bool {
  found is some(fit) and fit.offer.size >= offer.size
}

fn place(rooms: [Room], offer: Offer) -> Fit? {
  claim if result is some(fit) {
    fit.offer == offer and fits(rooms, offer, fit.x, fit.row)
  } else {
    fits_nowhere(rooms, offer)
  }

  if offer.width > rooms.size { return none }
  spans = shared_rooms(rooms, offer.width)
  tallest = try spans.find_max_by(span => span.height())
  if spans[tallest].height() < offer.height { return none }

  // The very tallest place is often an accident at one end of the band, so take any that's close.
  enough = max(offer.height, spans[tallest].height() * 7 / 8)
  x = middle_of_longest_run(spans, enough, tallest)
  Fit { offer, x, row: Int(spans[x].low) + (spans[x].height() - offer.height) / 2 }
}

// Whether `span` is exactly the room that the `width` columns from x have in common.
spec fn is_shared(span: Room, rooms: [Room], x: Int, width: Int) -> Bool {
  0 <= x
    and x + width <= rooms.size
    and (every column in x..x + width {
      rooms[column].low <= span.low and span.high <= rooms[column].high
    })
    and (any column in x..x + width { rooms[column].low == span.low })
    and (any column in x..x + width { rooms[column].high == span.high })
}

// Returns the room that each run of `width` columns has in common. Each pass doubles the runs, so a
// long name takes hardly more work than a short one.
simd fn shared_rooms(rooms: [Room], width: Length) -> List<Room> {
  require width <= rooms.size
  claim result.size == rooms.size - width + 1
  claim every x, span in result { is_shared(span, rooms, x, width) }

  var spans = copy rooms, reach = 1
  while reach < width {
    // Each span covers `reach` columns, so two that overlap or touch cover `reach + step`.
    invariant every x, span in spans { is_shared(span, rooms, x, reach) }

    step = min(reach, width - reach)
    spans = List.filled_by(spans.size - step, x => spans[x].shared_with(spans[x + step]))
    reach += step
  }

  spans
}

// Returns the middle of the longest run of spans that are `enough` high. `known` is one such span.
fn middle_of_longest_run(spans: [Room], enough: Int, known: Size) -> Size {
  require known < spans.size, spans[known].height() >= enough
  claim result < spans.size and spans[result].height() >= enough

  var middle = known, longest = 1, start: Size = 0
  for x, span in spans {
    invariant start <= x and every i in start..x { spans[i].height() >= enough }

    if span.height() < enough {
      start = x + 1
    } else if x + 1 - start > longest {
      longest = x + 1 - start
      middle = (start + x) / 2
    }
  }

  middle
}
