pub fn distance(one: Color, other: Color) -> F64 {
  (p, q) = (one.to_oklab(), other.to_oklab())
  (p.0 - q.0).hypot((p.1 - q.1).hypot(p.2 - q.2))
}

// As WCAG defines it.
fn contrast(lighter: Color, darker: Color) -> F64 {
  (luminance(lighter) + 0.05) / (luminance(darker) + 0.05)
}

fn luminance(color: Color) -> F64 {
  0.2126 * colors.srgb_to_linear(F64(color.red()) / 255.0)
    + 0.7152 * colors.srgb_to_linear(F64(color.green()) / 255.0)
    + 0.0722 * colors.srgb_to_linear(F64(color.blue()) / 255.0)
}

test "thick layers differ clearly, whatever hairlines lie between them" (is_thick: List<Bool>) {
  var below = paper
  for i, color in assign(is_thick, Set()) {
    if not is_thick[i] { continue }
    expect distance(color, below) > 0.15
    below = color
  }
}

test "a name can be read on every color" {
  for color in assign(List.filled(10_000, true), Set()) {
    expect contrast(color, ink) >= 4.5 and contrast(paper, color) >= 1.4
  }
}
