// Decides which names go on the chart, where, and how large.
import parallel
import ./blend { Stretch }
import ./layers { Layer }
import ./lettering { FontSize, Lettering }
import ./room { Fit, Offer, is_best, is_thin }
import ./stack { PixelColumn, Stack }

// The pixels of its own band that a name has on every side of its ink.
pub const padding = 1

// Whether each name lies wholly inside its own band, at the largest size that fits there.
pub spec fn are_placed(
  places: [Fit?],
  stacked: [Layer],
  stack: Stack,
  width: Int,
  sizes: [FontSize],
) -> Bool {
  places.size == stacked.size and every rank, layer in stacked {
    if offers_for(layer.name, sizes) returns offers {
      is_best(places[rank], offers, stack, width, rank)
    }
  }
}

// Returns a place for each layer's name, or none if it has to go in the key.
pub fn place_all(
  stacked: [Layer],
  stack: Stack,
  columns: [PixelColumn],
  width: Size,
  sizes: [FontSize],
) -> List<Fit?> {
  proved require stack.has_columns(columns, width)
  claim are_placed(result, stacked, stack, width, sizes)

  roomy = layers_with_room(stack, stacked.size)
  fits = parallel.map(roomy, rank => {
    room.best_fit(offers_for(stacked[rank].name, sizes), stack, columns, width, rank)
  })

  prove every rank in 0..stacked.size {
    if not roomy.has(rank) {
      every offers: List<Offer> {
        if offers.all(each => each.height > 2 * padding) {
          is_best(none, offers, stack, width, rank)
        }
      }
    }
  } by {
    room.thin_layers_have_no_room(stack, width, rank, 2 * padding)
  }

  var places = List<Fit?>.filled(stacked.size, none)
  for at, rank in roomy {
    invariant every done in 0..stacked.size {
      (places[done] is none and not roomy[..at].has(done))
        or any i in 0..at { roomy[i] == done and places[done] == fits[i] }
    }

    places[rank] = fits[at]
  }

  places
}

// Returns the box that a name needs at each size, largest first, or none if it can't be drawn.
fn offers_for(name: Str, sizes: [FontSize]) -> List<Offer> {
  claim every each in result {
    each.height > 2 * padding and any size in sizes { size == each.size }
  }

  claim if Lettering.of(name) returns some(_) {
    every size in sizes {
      any each in result { each.size == size }
    }
  }

  letters = Lettering.of(name) else return []
  var offers = List<Offer>()
  for size in sizes { offers.push(offer(letters, size)) }
  offers.sort_by(each => -each.size)
  offers
}

fn offer(name: Lettering, size: FontSize) -> Offer {
  extent = name.extent(size)
  Offer { size, width: extent.width + 2 * padding, height: extent.height + 2 * padding }
}

// Most layers are hairlines, with no room even for the padding. This returns the others.
fn layers_with_room(stack: Stack, layer_count: Size) -> List<Size> {
  claim every rank in 0..layer_count { result.has(rank) or is_thin(stack, rank, 2 * padding) }

  var has_room = List.filled(layer_count, false), found = List<Size>()
  for at, day in stack.days {
    for done, stretch in day.stretches {
      invariant every rank in 0..layer_count { not has_room[rank] or found.has(rank) }
      invariant every earlier in 0..at { are_marked(stack.days[earlier].stretches, has_room) }
      invariant are_marked(day.stretches[..done], has_room)

      if stretch.high - stretch.low > 2 * padding and not has_room[stretch.band] {
        has_room[stretch.band] = true
        found.push(stretch.band)
      }
    }
  }

  found
}

spec fn are_marked(stretches: [Stretch], has_room: [Bool]) -> Bool {
  every stretch in stretches {
    stretch.high - stretch.low <= 2 * padding
      or (stretch.band < has_room.size and has_room[stretch.band])
  }
}
