// Searches a band for room to put a name. A layer is given by its rank, which counts from the axis.
import ./stack { PixelColumn, StackedDay, Stack, left_of, owns }

// The rows of one column from `low` up to `high`, counted from the axis. It's empty if high <= low.
pub data Room { low: i32, high: i32 }

fn Room.height(self) -> Int { Int(@high) - Int(@low) }

fn Room.shared_with(self, other: Room) -> Room {
  Room { low: max(@low, other.low), high: min(@high, other.high) }
}

// Whether a layer has a pixel all to itself: it covers the row on each day that column x shows.
pub spec fn has_pixel(piled: Stack, width: Int, rank: Int, x: Int, row: Int) -> Bool {
  0 <= x < width and 0 <= row and piled.has_every_day(x, width) and every day in piled.days {
    if piled.width_of(day.number, x, width) > 0 { owns(day.bands, day.pile, rank, row) }
  }
}

spec fn Room.has(self, row: Int) -> Bool { @low <= row < @high }

// Returns the pixels of each column that the layer has all to itself.
pub fn rooms_of(piled: Stack, columns: [PixelColumn], width: Size, rank: Int) -> List<Room> {
  proved require piled.has_columns(columns, width)
  claim result.size == width and every x, room in result {
    every row: Int { room.has(row) == has_pixel(piled, width, rank, x, row) }
  }

  var rooms = List<Room>()
  for at, column in columns {
    invariant rooms.size == left_of(columns, at)

    rooms.grow_by(column.count, room_in(piled, column, width, rank))
  }

  rooms
}

inline fn room_in(piled: Stack, column: PixelColumn, width: Size, rank: Int) -> Room {
  proved require piled.has_column(column, width)
  claim every x in column.x..column.x + column.count {
    every row: Int { result.has(row) == has_pixel(piled, width, rank, x, row) }
  }

  if not column.has_every_day { return Room { low: 0, high: 0 } }
  var room = room_on(piled.days[column.first], rank)
  for at in column.first + 1..column.end {
    invariant every row: Int {
      room.has(row)
        == (0 <= row and every earlier in column.first..at {
          owns(piled.days[earlier].bands, piled.days[earlier].pile, rank, row)
        })
    }

    if room.height() <= 0 { break }
    room = room.shared_with(room_on(piled.days[at], rank))
  }

  room
}

fn room_on(day: StackedDay, rank: Int) -> Room {
  claim every row: Int {
    result.has(row) == (0 <= row and owns(day.bands, day.pile, rank, row))
  }

  at = day.stretches.partition_point(stretch => stretch.band < rank)
  if day.stretches.get(at) is some(stretch) and stretch.band == rank {
    return Room { low: stretch.low, high: stretch.high }
  }

  Room { low: 0, high: 0 }
}

// The pixels that a name needs at one size.
pub data Offer { size: Int, width: Length, height: Length }
pub type Length = Size where it > 0

// An offer's first column, and its row that's nearest the axis.
pub data Fit { offer: Offer, x: Size, row: Int }

// Whether a box with its corner at column x and this row lies wholly in the band.
spec fn fits(rooms: [Room], offer: Offer, x: Int, row: Int) -> Bool {
  0 <= x and x + offer.width <= rooms.size and every column in x..x + offer.width {
    rooms[column].low <= row and row + offer.height <= rooms[column].high
  }
}

spec fn fits_nowhere(rooms: [Room], offer: Offer) -> Bool {
  every x: Int, row: Int { not fits(rooms, offer, x, row) }
}

// Whether the layer has every pixel of a box to itself.
pub spec fn has_box(piled: Stack, width: Int, rank: Int, offer: Offer, x: Int, row: Int) -> Bool {
  every column in x..x + offer.width {
    every y in row..row + offer.height { has_pixel(piled, width, rank, column, y) }
  }
}

// Whether `found` is inside the layer's band, and is the largest offer that fits anywhere in it.
pub spec fn is_best(found: Fit?, offers: [Offer], piled: Stack, width: Int, rank: Int) -> Bool {
  opaque

  (if found is some(fit) {
    offers.has(fit.offer) and has_box(piled, width, rank, fit.offer, fit.x, fit.row)
  })
    and every offer in offers {
      is_as_large(found, offer)
        or every x: Int, row: Int { not has_box(piled, width, rank, offer, x, row) }
    }
}

pub fn best_fit(
  offers: [Offer],
  piled: Stack,
  columns: [PixelColumn],
  width: Size,
  rank: Int,
) -> Fit? {
  proved require piled.has_columns(columns, width)
  claim is_best(result, offers, piled, width, rank)

  rooms = rooms_of(piled, columns, width, rank)
  prove every offer in offers {
    every x: Int, row: Int {
      fits(rooms, offer, x, row) == has_box(piled, width, rank, offer, x, row)
    }
  }

  largest_fit(rooms, offers)
}

// Whether the layer has no more than `height` rows to itself on any day.
pub spec fn is_thin(piled: Stack, rank: Int, height: Int) -> Bool {
  every day in piled.days {
    every stretch in day.stretches { stretch.band != rank or stretch.high - stretch.low <= height }
  }
}

pub proof fn thin_layers_have_no_room(piled: Stack, width: Int, rank: Int, height: Int) {
  require piled.day_count > 0, is_thin(piled, rank, height)
  claim every offers: List<Offer> {
    if offers.all(offer => offer.height > height) { is_best(none, offers, piled, width, rank) }
  }

  prove every offer: Offer, x: Int, row: Int {
    offer.height <= height or not has_box(piled, width, rank, offer, x, row)
  } by {
    if offer.height > height and has_box(piled, width, rank, offer, x, row) {
      prove has_pixel(piled, width, rank, x, row)
        and has_pixel(piled, width, rank, x, row + offer.height - 1)
      shown = x * piled.day_count / width
      prove 0 <= shown < piled.day_count and piled.width_of(shown, x, width) > 0
    }
  }
}

// Places the largest of the offers that fits anywhere. It's quickest with the largest first.
pub fn largest_fit(rooms: [Room], offers: [Offer]) -> Fit? {
  claim if result is some(fit) {
    offers.has(fit.offer) and fits(rooms, fit.offer, fit.x, fit.row)
  }

  claim every offer in offers { is_as_large(result, offer) or fits_nowhere(rooms, offer) }

  var best: Fit? = none
  for offer in offers {
    if best is some(fit) and fit.offer.size >= offer.size { continue }
    if place(rooms, offer) is some(fit) { best = fit }
  }

  best
}

spec fn is_as_large(found: Fit?, offer: Offer) -> Bool {
  found is some(fit) and fit.offer.size >= offer.size
}

fn place(rooms: [Room], offer: Offer) -> Fit? {
  claim if result is some(fit) {
    fit.offer == offer and fits(rooms, offer, fit.x, fit.row)
  } else {
    fits_nowhere(rooms, offer)
  }

  if offer.width > rooms.size { return none }
  spans = shared_rooms(rooms, offer.width)
  tallest = try spans.find_max_by(span => span.height())
  if spans[tallest].height() < offer.height { return none }

  // The very tallest place is often an accident at one end of the band, so take any that's close.
  enough = max(offer.height, spans[tallest].height() * 7 / 8)
  x = middle_of_longest_run(spans, enough, tallest)
  Fit { offer, x, row: Int(spans[x].low) + (spans[x].height() - offer.height) / 2 }
}

// Whether `span` is exactly the room that the `width` columns from x have in common.
spec fn is_shared(span: Room, rooms: [Room], x: Int, width: Int) -> Bool {
  0 <= x
    and x + width <= rooms.size
    and (every column in x..x + width {
      rooms[column].low <= span.low and span.high <= rooms[column].high
    })
    and (any column in x..x + width { rooms[column].low == span.low })
    and (any column in x..x + width { rooms[column].high == span.high })
}

// Returns the room that each run of `width` columns has in common. Each pass doubles the runs, so a
// long name takes hardly more work than a short one.
simd fn shared_rooms(rooms: [Room], width: Length) -> List<Room> {
  require width <= rooms.size
  claim result.size == rooms.size - width + 1
  claim every x, span in result { is_shared(span, rooms, x, width) }

  var spans = copy rooms, reach = 1
  while reach < width {
    // Each span covers `reach` columns, so two that overlap or touch cover `reach + step`.
    invariant every x, span in spans { is_shared(span, rooms, x, reach) }

    step = min(reach, width - reach)
    spans = List.filled_by(spans.size - step, x => spans[x].shared_with(spans[x + step]))
    reach += step
  }

  spans
}

// Returns the middle of the longest run of spans that are `enough` high. `known` is one such span.
fn middle_of_longest_run(spans: [Room], enough: Int, known: Size) -> Size {
  require known < spans.size, spans[known].height() >= enough
  claim result < spans.size and spans[result].height() >= enough

  var middle = known, longest = 1, start: Size = 0
  for x, span in spans {
    invariant start <= x and every i in start..x { spans[i].height() >= enough }

    if span.height() < enough {
      start = x + 1
    } else if x + 1 - start > longest {
      longest = x + 1 - start
      middle = (start + x) / 2
    }
  }

  middle
}
