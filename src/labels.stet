// Decides which names go on the chart, where, and how large.
import parallel
import ./layers { Layer }
import ./lettering { FontSize, Lettering }
import ./room { Fit, Offer }
import ./stack { Column, Stack }

// The pixels of its own band that a name has on every side of its ink.
pub const padding = 1

// Returns a place for each layer's name, or none if it has to go in the key.
pub fn place_all(
  stacked: [Layer],
  stack: Stack,
  columns: [Column],
  sizes: [FontSize],
) -> List<Fit?> {
  largest_first = sizes.sorted_by(size => -size)
  roomy = layers_with_room(stack, stacked.size)
  fits = parallel.map(roomy, index => {
    name = try Lettering.of(stacked[index].name)
    room.largest_fit(
      room.rooms_of(stack, columns, index),
      largest_first.map(size => offer(name, size)),
    )
  })

  var places = List<Fit?>.filled(stacked.size, none)
  for at, index in roomy { places[index] = fits[at] }
  places
}

fn offer(name: Lettering, size: FontSize) -> Offer {
  extent = name.extent(size)
  Offer { size, width: extent.width + 2 * padding, height: extent.height + 2 * padding }
}

// Most layers are hairlines, with no room even for the padding. This returns the others.
fn layers_with_room(stack: Stack, layer_count: Size) -> List<Size> {
  var has_room = List.filled(layer_count, false), found = List<Size>()
  for day in stack.days {
    for stretch in day.stretches {
      if stretch.high - stretch.low > 2 * padding and not has_room[stretch.band] {
        has_room[stretch.band] = true
        found.push(stretch.band)
      }
    }
  }

  found
}
