const format = Format(2)

fn lead_of(layer: Int) -> Text { ",service {layer}," }

fn Roster.add_layer(edit self, layer: Int) {
  lead = lead_of(layer)
  row = Row { head: "", lead, cost_size: 4, tail: "\n", layer: u32(layer) }
  if @needs(row) { @add(row) } else { expect @pass(row.layer) }
}

// Returns the layers that are recognized, at the start of a block with a row for each of these.
fn Roster.recognized(edit self, wanted: [Int], date: Str = "2026-01-02") -> List<Int> {
  block = wanted.map(layer => "{date}{lead_of(layer)}{layer}.50\n").join("")
  var buffer = List.filled(cells.buffer_size, u8(0)), layers = List.filled(batch, u32(0))
  var digits = List.filled(lanes * batch, u8(0)), today = [u8(0); date_size]
  buffer[margin..][..block.size].copy_from(block)
  today.copy_from("2026-01-02")
  (count, _, _) = @read(buffer, 0, block.size, today, format, edit layers, edit digits)
  layers[..count].map(layer => Int(layer))
}

fn roster_of(count: Size) -> Roster {
  var roster = Roster(proof_only(format))
  for layer in 0..count { roster.add_layer(layer) }
  roster
}

test "rows are recognized day after day, with gaps and costs of other sizes" {
  var roster = roster_of(120)
  all = List.filled_by(120, layer => layer)
  for wanted in [all, all.filter(layer => layer % 5 != 0), all.filter(layer => layer % 30 == 29)] {
    for _ in 0..3 { expect roster.recognized(wanted) == wanted }
  }

  expect roster.added == 0 and roster.recognized(all, "2026-01-03") == []
}

test "a new row, or one that has moved, is recognized once it has been added" {
  var roster = roster_of(100)
  expect roster.recognized([0, 1, 200, 2]) == [0, 1]
  roster.add_layer(200)
  expect roster.recognized([3, 2, 4]) == [3]
  roster.add_layer(2)

  // A row that's only far away keeps its place.
  expect roster.recognized([4, 50]) == [4]
  roster.add_layer(50)
  expect roster.recognized([51, 75, 99]) == [51, 75, 99]
  wanted = [0, 1, 200, 3, 2] + List.filled_by(96, n => n + 4)
  for _ in 0..3 { expect roster.recognized(wanted) == wanted }
  expect roster.count == 101
}
