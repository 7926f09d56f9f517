// Checks the numbers against a Map's, adding each name twice.
fn expect_numbered(all: [(Text, Side)]) -> Names {
  var names = Names(), model = Map<(Text, Side), u32>()
  for (name, side) in all.repeat(2) {
    expect names.find(name, side) == model.get((name, side))
    next = u32(model.size)
    expect names.number(name, side) == model.get_or_insert((name, side), next)
  }

  expect List.filled_by(names.size(), at => ("{names.name(at)}", names.side(at))) == model.keys()
  names
}

test "each layer keeps the number that it was first given" (all: List<(Text, Side)>) {
  _ = expect_numbered(all)
}

test "names of every size are told apart by one byte, or by a zero at the end" {
  all = List.filled_by(70, size => "x".repeat(size)).flat_map(start => {
    ["a", "b", "a\0", "ax"].flat_map(end => Side.all.map(side => (start + end, side)))
  })

  _ = expect_numbered(all)
}

test "names with the same hash are told apart" {
  // Zeros add nothing to a hash.
  names = expect_numbered(List.filled_by(20, zeros => ("a" + "\0".repeat(zeros), Side.charges)))
  expect names.others.size >= 19
}

test "a name isn't taken for another that has its key" {
  var names = Names()
  name = "0123456789abcdef".repeat(4).first_bytes(each(1, 45, 64))
  layer = names.number(name, :charges)
  key = key_for(name, :charges)
  var window = padded(name)
  for at in 0..max_short {
    window[at] ^= 1
    expect names.find_quickly(window, key) == if at < name.size { none } else { some(layer) }
    window[at] ^= 1
  }

  expect names.find_quickly(window, no_key) is none
}

test "names that share long parts are nearly all found quickly" {
  names = expect_numbered(List.filled_by(3000, n => ("prod/{n % 7}/worker-{n}/disk", Side.charges)))
  expect names.others.size < 30
}
