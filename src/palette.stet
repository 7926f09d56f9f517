// Chooses the layers' colors.
import colors { Color }
import parallel
import ./neighbors { Pair }

pub const paper = colors.rgb(255, 255, 255)
pub const ink = colors.rgb(16, 18, 24)
pub const pale_ink = colors.rgb(84, 90, 102)
pub const grid = colors.rgb(224, 226, 231)

// Returns a color for each layer, given in order from the bottom of the chart to its top. Each pair
// gets unlike colors, and so do each thick layer and the next, which often lie side by side.
pub fn assign(is_thick: [Bool], take pairs: Set<Pair>) -> List<Color> {
  thick = List.filled_by(is_thick.size, layer => Size(layer)).filter(layer => is_thick[layer])
  neighbors.add_pairs(thick, edit pairs)
  var paints = in_sequence(is_thick)
  separate(pairs, edit paints)
  paints
}

// Thick layers have a sequence of their own, so that the colors that a reader can pick out are
// spread evenly.
fn in_sequence(is_thick: [Bool]) -> List<Color> {
  var next_thick = 0, next_thin = is_thick.count(thick => thick)
  numbers = is_thick.map(thick => {
    edit next = if thick { next_thick } else { next_thin }
    next += 1
    next - 1
  })

  parallel.map(numbers, nth)
}

// Two colors differ clearly if they're farther apart than this, in Oklab.
const clear_gap = 0.15

// If none of this many colors differs clearly from a layer's neighbors, it gets the best of them.
const max_tries = 64

// Replaces the colors that are like a neighbor's. The layers with the most neighbors are settled
// first, while they still have a choice.
fn separate(pairs: Set<Pair>, edit paints: [Color]) {
  var around = List.filled(paints.size, List<Size>())
  for (one, other) in pairs {
    around[one].push(other)
    around[other].push(one)
  }

  var turns = List.filled_by(paints.size, layer => layer).filter(layer => around[layer].size > 0)
  turns.sort_by_int(layer => -around[layer].size)
  var settled = List<Shade?>.filled(paints.size, none), next_spare = paints.size
  for layer in turns {
    taken = around[layer].filter_map(other => settled[other])
    var gap = gap_from(taken, paints[layer])
    for _ in 0..max_tries {
      if gap > clear_gap { break }
      spare = nth(next_spare)
      next_spare += 1
      spare_gap = gap_from(taken, spare)
      if spare_gap > gap { (paints[layer], gap) = (spare, spare_gap) }
    }

    settled[layer] = paints[layer].to_oklab()
  }
}

// A color in Oklab.
type Shade = (F64, F64, F64)

// Returns how far a color is from the nearest of these.
fn gap_from(shades: [Shade], color: Color) -> F64 {
  own = color.to_oklab()
  var least = F64.infinity()
  for shade in shades {
    square = (own.0 - shade.0).powi(2) + (own.1 - shade.1).powi(2) + (own.2 - shade.2).powi(2)
    least = min(least, square)
  }

  least.sqrt()
}

// Each color's hue is the golden angle from the last, so hues never repeat. All of the colors are
// light enough for a name in `ink`, and dark enough to stand out from `paper`.
fn nth(n: Int) -> Color {
  hue = (250.0 + 137.507_764 * F64(n)).to_radians()
  lightness = 0.66 + 0.2 * (0.3 + 0.414_213_562 * F64(n)).floor_mod(1.0)
  chroma = 0.09 + 0.05 * (0.5 + 0.732_050_808 * F64(n)).floor_mod(1.0)
  colors.oklab(lightness, chroma * hue.cos_full_range(), chroma * hue.sin_full_range())
}
