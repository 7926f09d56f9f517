import ./blend { Light, steps }
import ./samples

type Small = Int where 1 <= it <= 12

fn has_row(room: Room, row: Int) -> Bool { room.low <= row < room.high }

// The plain version looks at every pixel of the box.
fn fits_plainly(rooms: [Room], offer: Offer, x: Int, row: Int) -> Bool {
  x + offer.width <= rooms.size and every column in x..x + offer.width {
    every y in row..row + offer.height { has_row(rooms[column], y) }
  }
}

test "the largest offer that fits anywhere is placed where it fits" (
  shape: List<(Small, Small)>,
  boxes: List<(Small, Small, Small)>,
) {
  rooms = shape.map(((low, high)) => Room { low: i32(low / 3), high: i32(high + 3) })
  offers = boxes.map(((size, width, height)) => Offer { size, width, height })
  possible = offers.filter(offer => any x in 0..rooms.size {
    any row in 0..16 { fits_plainly(rooms, offer, x, row) }
  })

  found = largest_fit(rooms, offers)
  expect found?.offer.size == possible.map(offer => offer.size).max()
  if found is some(fit) {
    expect offers.has(fit.offer) and fits_plainly(rooms, fit.offer, fit.x, fit.row)
  }
}

test "a name goes in the middle of a level band" {
  offer = Offer { size: 1, width: 20, height: 4 }
  var rooms = List.filled(100, Room { low: 10, high: 30 })
  for x in 0..20 { rooms[x].high = 31 }
  expect largest_fit(rooms, [offer]) == Fit { offer, x: 40, row: 18 }
}

test "a band that climbs may have no room, however thick it is" {
  rooms = List.filled_by(50, x => Room { low: i32(5 * x), high: i32(5 * x + 20) })
  expect largest_fit(rooms, [Offer { size: 1, width: 5, height: 1 }]) is none
  expect largest_fit(rooms, [Offer { size: 1, width: 4, height: 5 }]) is not none
}

test "a layer's room is the pixels that it has a whole share of" (
  days: List<[u8; 3]>,
  width: Small,
) {
  if days.is_empty() { return }
  tops = days.map(sizes => List.filled_by(3, i => {
    if sizes[i] > 0 { some(sizes[..i + 1].sum(n => Int(n)) * steps / 8) } else { none }
  }))

  rank = each(0..3)
  lights = List.filled_by(3, i => Light { red: u16(i == rank), green: 0, blue: 0 })
  stack = samples.stack_of(tops, lights, 96)
  for x, room in rooms_of(stack, stack.columns(width), width, rank) {
    for row, pixel in samples.column(stack, x, width) {
      expect has_row(room, row) == (pixel.red == stack.whole_pixel().area)
    }
  }
}
