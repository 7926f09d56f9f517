// Decides which services the key lists under "No cost".
import ./book { Book }
import ./spread { Report }

// Returns, in order, the services that have nothing on the book's days and had nothing spread.
// Their costs are all zero, or else outside the range.
pub fn services(costs: Book, report: Report?) -> List<Text> {
  // A service that has no layer or account to be listed under is listed here.
  claim every identity in costs.names.identities {
    has_cost(costs, identity.0) or is_spread(report, identity.0) or result.has(identity.0)
  }

  were_spread = spread_services(report)
  var found = List<Text>()
  for layer, total in costs.totals {
    invariant every identity in costs.names.identities[..layer] {
      has_cost(costs, identity.0) or is_spread(report, identity.0) or found.has(identity.0)
    }

    if total > 0 { continue }
    (name, other_side) = (costs.names.name(layer), costs.names.side(layer).opposite)
    if costs.names.find(name, other_side) is some(other) and costs.totals[other] > 0 { continue }
    if not were_spread.has(name) { found.push(name) }
  }

  found.sort()
  found.dedup()
  found
}

fn spread_services(report: Report?) -> Set<Text> {
  claim every name: Text { result.has(name) == is_spread(report, name) }

  spreading = report else return Set()
  Set.of(spreading.accounts.map(account => copy account.name))
}

spec fn has_cost(costs: Book, name: Str) -> Bool {
  any layer, identity in costs.names.identities { identity.0 == name and costs.totals[layer] > 0 }
}

spec fn is_spread(report: Report?, name: Str) -> Bool {
  report is some(spreading) and any account in spreading.accounts { account.name == name }
}
