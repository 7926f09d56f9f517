import sim
import ./plain
import ./samples { amounts_in, read_bill, read_rows }

// These fall around the ends of months, and are few enough that rows often meet.
const dates = [
  "2023-12-31", "2024-01-01", "2024-01-30", "2024-01-31", "2024-02-01", "2024-02-29", "2024-03-02",
]

pub fn any_bill() -> Text {
  var text = "date,service,cost\n"
  for _ in 0..1 + Sim.below(30) {
    cost = sim.one_of(["", "-"]) + sim.one_of(["31.00", "2.50", "0.00", "7e-9", "1000000.01"])
    text += "{sim.one_of(dates)},{sim.one_of(["a", "b", "c", "d"])},{cost}\n"
  }

  text
}

pub fn any_rules() -> Rules {
  spans = ["this month", "last month", "1 day", "3 days", "45 days", "1 month", "12 months"]
  var text = "service,over,side,date\n"
  for name in ["b", "a", "unbilled", "c"] {
    for date in [dates[3], "", dates[Sim.below(3)]] {
      for side in sim.one_of(["none", "", "charges", "credits", "credits charges"]).split(' ') {
        if side != "none" { text += "{name},{sim.one_of(spans)},{side},{date}\n" }
      }
    }
  }

  rules.read(text)
}

// Returns the whole period, or some of its days.
pub fn any_range(period: Period) -> Period {
  first = period.first + sim.one_of([0, Sim.below(period.days())])
  Period { first, last: period.last - sim.one_of([0, Sim.below(period.last - first + 1)]) }
}

test "the drawn amounts and the report are those of the plain version" (_run: u8) {
  set_time_limit(120s)
  (text, given) = (any_bill(), any_rules())
  trace((text, given.rows))
  var costs = read_bill(text)
  period = costs.period
  shown = each(period, any_range(period))
  (rows, expected) = plain.spread_out(plain.read(text), shown, given.rows)
  report = apply(edit costs, given, shown)
  expect report.accounts.sorted_by(account => (account.name[..], Int(account.side)))
    == expected.accounts
  expect report.unused == expected.unused and report.outside == expected.outside
  expect costs.period == shown and amounts_in(costs) == plain.day_sums(rows)
  for side in Side.all {
    billed = plain.layers(plain.read(text), period, side).sum(layer => layer.total)
    expect costs.sheets.sum(sheet => sheet.totals[Int(side)]) + report.outside[Int(side)] == billed
  }
}

test "each day of a range has the same amounts as on the whole chart" (_run: u8) {
  set_time_limit(120s)
  (text, given) = (any_bill(), any_rules())
  trace((text, given.rows))
  var whole = read_bill(text)
  var part = copy whole
  shown = any_range(whole.period)
  _ = apply(edit whole, given, whole.period)
  _ = apply(edit part, given, shown)
  var expected = amounts_in(whole)
  expected.retain((key, _) => shown.first <= key.2 <= shown.last)
  expect amounts_in(part) == expected
}

pub fn spread_of(rows: Str, rule_rows: Str) -> (Book, Report) {
  var costs = read_rows(rows)
  report = apply(edit costs, rules.read("service,over,side,date\n{rule_rows}"), costs.period)
  (costs, report)
}

test "a day's costs are added up before they're split, and a share isn't spread again" {
  (costs, _) = spread_of(
    "1970-01-01,a,1e-9\n1970-01-01,a,1e-9\n1970-01-01,a,-6e-9\n1970-01-04,a,5e-9",
    "a,2 days,,1970-01-01\na,3 days,,1970-01-02",
  )

  expect amounts_in(costs) == Map.of_pairs([
    (("a", :charges, 0), 1),
    (("a", :charges, 1), 1),
    (("a", :charges, 3), 5),
    (("a", :credits, 0), 3),
    (("a", :credits, 1), 3),
  ])
}

test "a row is unused if its costs are zero, on another side or day, or taken by a dated row" {
  (_, report) = spread_of(
    "2026-01-01,free,0\n2026-01-01,a,5\n2026-01-02,b,5",
    "free,2 days,,\na,2 days,credits,\na,2 days,,2026-01-02\nb,2 days,,\nb,1 day,,2026-01-02",
  )

  expect report.unused.map(rule => rule.line) == [2, 3, 4, 5]
  expect report.accounts.map(account => account.name) == ["b"]
}

test "the largest costs are spread past the first and the last date" {
  (costs, report) = spread_of(
    "0000-01-01,a,9e9\n9999-12-31,a,9e9\n".repeat(4),
    "a,last month,,0000-01-01\na,2 days,,",
  )

  half: Total = i128(18_000_000_000) * money.one
  expect amounts_in(costs) == Map.of_pairs([(("a", :charges, costs.period.last), half)])
  expect report.accounts == [
    Account {
      name: "a",
      side: :charges,
      billed: 4 * half,
      before: 2 * half,
      drawn: half,
      after: half,
    },
  ]
}
