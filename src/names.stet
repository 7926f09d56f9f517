// Numbers the layers, each of which is a service's charges or its credits.

pub table Side | title: Str | opposite: Side {
  charges      | "Charges"  | :credits
  credits      | "Credits"  | :charges
}

pub type Names { numbers: Map<(Text, Side), u32> = Map(), keys: List<(Text, Side)> = [] }

pub fn Names.new() -> Names { Names {} }

pub fn Names.size(self) -> Size { @keys.size }
pub fn Names.name(self, layer: Int) -> Str { @keys[layer].0 }
pub fn Names.side(self, layer: Int) -> Side { @keys[layer].1 }

pub fn Names.find(self, name: Str, side: Side) -> u32? { @numbers.get((name, side)) }

// Gives the layer the next number if it's new.
pub fn Names.number(edit self, name: Str, side: Side) -> u32 {
  if @find(name, side) is some(layer) { return layer }
  layer = u32(@size())
  @numbers[(name, side)] = layer
  @keys.push((name, side))
  layer
}
