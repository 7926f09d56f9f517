// Decides which names go on the chart, where, and how large.
import parallel
import ./layers { Layer }
import ./lettering { FontSize, Lettering }
import ./room { Fit, Offer }
import ./stack { Stack, steps }

// The pixels of its own band that a name has on every side of its ink.
pub const padding = 1

// Returns a place for each layer's name, or none if it has to go in the key.
pub fn place_all(stacked: [Layer], stack: Stack, width: Int, sizes: [FontSize]) -> List<Fit?> {
  largest_first = sizes.sorted_by(size => -size)
  thickest = thickest_bands(stack, stacked.size)
  parallel.filled_by(stacked.size, index => {
    // Most layers are hairlines, with no room even for the padding.
    if thickest[index] <= 2 * padding * steps { return none }
    name = try Lettering.of(stacked[index].name)
    room.largest_fit(
      room.rooms_of(stack, index, width),
      largest_first.map(size => offer(name, size)),
    )
  })
}

fn offer(name: Lettering, size: FontSize) -> Offer {
  extent = name.extent(size)
  Offer { size, width: extent.width + 2 * padding, height: extent.height + 2 * padding }
}

// Returns each layer's thickness on its thickest day, in steps.
fn thickest_bands(stack: Stack, layer_count: Size) -> List<Int> {
  var thickest = List.filled(layer_count, 0)
  for bands in stack.days {
    var bottom = 0
    for band in bands {
      thickest[band.layer] = max(thickest[band.layer], Int(band.top) - bottom)
      bottom = band.top
    }
  }

  thickest
}
