// Chooses the layers' colors.
import colors { Color }
import parallel

pub const paper = colors.rgb(255, 255, 255)
pub const ink = colors.rgb(16, 18, 24)
pub const pale_ink = colors.rgb(84, 90, 102)
pub const grid = colors.rgb(224, 226, 231)

// Returns a color for each layer, given in order from the bottom of the chart to its top.
//
// Thick layers have a sequence of their own. With one sequence for all, two of them could get alike
// colors with only hairlines between them.
pub fn assign(is_thick: [Bool]) -> List<Color> {
  var next_thick = 0, next_thin = is_thick.count(thick => thick)
  numbers = is_thick.map(thick => {
    edit next = if thick { next_thick } else { next_thin }
    next += 1
    next - 1
  })

  parallel.map(numbers, nth)
}

// Each color's hue is the golden angle from the last, so hues never repeat. All of the colors are
// light enough for a name in `ink`, and dark enough to stand out from `paper`.
fn nth(n: Int) -> Color {
  hue = (250.0 + 137.507_764 * F64(n)).to_radians()
  lightness = 0.66 + 0.2 * (0.3 + 0.414_213_562 * F64(n)).floor_mod(1.0)
  chroma = 0.09 + 0.05 * (0.5 + 0.732_050_808 * F64(n)).floor_mod(1.0)
  colors.oklab(lightness, chroma * hue.cos_full_range(), chroma * hue.sin_full_range())
}
