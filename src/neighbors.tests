import sim
import ./bill
import ./exports

test "the layers that reach an amount are found, in cells or in entries" (_run: u8) {
  set_time_limit(120s)
  costs = bill.read(exports.any_bill(200, 2)) else return
  for sheet in costs.sheets {
    amounts = List.filled_by(costs.totals.size, layer => F64(sheet.amount(layer, costs.unit)))
    least = max(sim.one_of(amounts), 1.0) * sim.one_of([0.999_999, 1.000_001])
    found = layers_reaching(least, sheet, costs.unit)
    for layer, amount in amounts {
      expect found.count(each => each == layer) == Int(amount >= least)
    }
  }
}
