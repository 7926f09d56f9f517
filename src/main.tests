// These tests run the real main on a simulated machine. They cover what a good run writes: the
// order, spreading and ranges. The tests of main's parts share the helpers at the top.
import sim
import server/scenarios {
  CommandResult, main_host, read_file, read_file_bytes, run_command, write_file,
}
import ./names { Side }

const small_bill = """
  date,service,cost
  2026-01-01,database,30
  2026-01-02,database,30
  2026-01-02,database,-30
  2026-01-01,"queue, small",0.001
  """

const lumpy_bill = """
  date,service,cost
  2026-01-03,Database,5
  2026-01-03,Support,310
  2026-01-06,Reserved,3650
  2026-01-12,Database,5
  2026-01-12,Database,-62
  """

const lumpy_rules = """
  service,over,side
  Support,this month,
  Reserved,12 months,
  Database,this month,credits
  """

// Runs `scene` on a machine that has bill.csv, and spread.csv if it's given.
fn with_bill(costs: Str, spread_file: Str? = none, scene: fn()) {
  var files: List<(Str, [u8])> = [("bill.csv", costs.bytes)]
  if spread_file is some(text) { files.push(("spread.csv", text.bytes)) }
  scenarios.run(main, autostart: false, files: files, scene)
}

const outputs = "--chart chart.png --key key.html"

// The arguments for the smallest chart of bill.csv.
fn small_run(chart_name: Str = "chart.png", key_name: Str = "key.html") -> Text {
  "bill.csv --chart {chart_name} --key {key_name} --width 400 --height 200"
}

fn key_for(arguments: Str, input: Str = "") -> Text {
  expect run_command("{arguments} {outputs}", input: input) == CommandResult {}
  read_file("key.html") else panic("there's no key")
}

// Returns the name, the total, the share and the place of each layer, with the charges first.
fn layers_in(page: Str) -> Text {
  (key.layers_under(:charges, page) + key.layers_under(:credits, page))
    .map(layer => "{layer.name} {layer.total} {layer.share} {layer.place}")
    .join("; ")
}

fn charges_in_key() -> Text? { key.total_under(:charges, try read_file("key.html")) }

fn refusal(exit_code: Int, message: Str) -> CommandResult {
  CommandResult { exit_code, stderr: "strata: {message}\n" }
}

// Every file on the machine, by its path.
type Files = Map<Text, List<u8>>

fn all_files() -> Files { main_host().edit_disk(disk => disk.files) }

fn expect_no_change(arguments: Str, message: Str) {
  before = all_files()
  expect run_command(arguments) == refusal(2, message)
  expect all_files() == before
}

// This takes several reads.
fn long_bill(cost: Str) -> Text { "date,service,cost\n" + "2026-01-01,a,{cost}\n".repeat(1000) }

// A whole run makes fewer file operations than this.
const too_many_operations = 60

// Runs small_run on a bill of 1,000.00, and calls `change` just before one of its file operations.
fn run_with_change_at(operation: Int, change: concurrent fn()) -> CommandResult {
  write_file("bill.csv", long_bill("1"))
  for output in ["chart.png", "key.html"] { write_file(output, "last night's") }
  (ending, changed) =
    sim.pause_at_file_operation(operation, 1m, () => run_command(small_run()), _ => change())
  if operation == too_many_operations { expect changed is none }
  ending
}

test "a bill becomes a chart and a key, with the sizes that were asked for" with scenarios {
  with_bill(small_bill, () => {
    expect run_command("{small_run()} --size 8 --size 10") == CommandResult {}
    png = read_file_bytes("chart.png") else panic("there's no chart")
    expect png.be32(16) == 400 and png.be32(20) == 200
    page = read_file("key.html") else panic("there's no key")
    expect page.count("<td>10 px") == 2 and page.contains("queue, small")
  })
}

test "a spreadsheet's export is charted, with its charges and credits apart" with scenarios {
  costs = "\u{feff}Cost,Team, Service ,DATE\r\n 1.5e2 ,a,\"Queue, fast\",2026-02-28\r\n\r\n"
    + "-20,a,\"Queue, fast\",2026-02-28"
  with_bill(costs, () => {
    expect run_command(small_run()) == CommandResult {}
    png = read_file_bytes("chart.png") else panic("there's no chart")
    expect png.be32(16) == 400 and png.be32(20) == 200
    expect layers_in(read_file("key.html") else panic("there's no key"))
      == "Queue, fast 150.00 100.00% 1; Queue, fast 20.00 100.00% 1"
  })
}

// Charts a bill whose rows are all in January 2026, and checks the key's Layer column for one side.
fn expect_order(side: Side, rows: [Str], names: [Str]) {
  input = "date,service,cost\n" + rows.map(row => "2026-01-{row}\n").join("")
  with_bill(small_bill, () => {
    page = key_for("-", input)
    expect read_file_bytes("chart.png") is not none
    listed = key.layers_under(side, page).map(layer => (layer.place, layer.name[..]))
    expect listed.sorted() == List.filled_by(names.size, index => (index + 1, names[index]))
  })
}

test "services with the same shape go largest first" with scenarios {
  expect_order(
    :charges,
    ["01,base,5", "02,base,5", "03,base,5", "03,large,500", "03,medium,30", "03,small,20"],
    ["base", "large", "medium", "small"],
  )
}

test "one-off charges on different days go largest first" with scenarios {
  expect_order(
    :charges,
    ["01,base,5", "31,base,5", "09,audit,20", "15,domain,30", "22,training,500"],
    ["base", "training", "domain", "audit"],
  )
}

test "credits with the same shape go largest first" with scenarios {
  expect_order(
    :credits,
    [
      "01,base,5",
      "05,promo,-20", "05,refund,-30", "05,savings,-500",
      "06,promo,-20", "06,refund,-30", "06,savings,-500",
      "07,promo,-20", "07,refund,-30", "07,savings,-500",
    ],
    ["savings", "refund", "promo"],
  )
}

test "mirror images with equal totals go by name" with scenarios {
  expect_order(
    :charges,
    ["01,west,500", "02,west,50", "03,west,10", "01,east,10", "02,east,50", "03,east,500"],
    ["east", "west"],
  )
}

test "a layer that's less steady by one billionth lies farther out" with scenarios {
  expect_order(
    :charges,
    [
      "01,small,1000000000", "02,small,2000000000", "01,large,3000000000",
      "02,large,6000000000.000000001",
    ],
    ["small", "large"],
  )
}

const spread_bill = "bill.csv --spread spread.csv"

test "a prepayment, a fee and a credit are spread, and a second run gives the same" with scenarios {
  with_bill(lumpy_bill, lumpy_rules, () => {
    page = key_for(spread_bill)
    expect key.rows_under("Spread", page) == [
      "Charges | Reserved | 3,650.00 | 0.00 | 70.00 | 3,580.00",
      "Charges | Support | 310.00 | 20.00 | 100.00 | 190.00",
      "Credits | Database | 62.00 | 4.00 | 20.00 | 38.00",
    ]

    expect page.contains("<h2>Charges: 180.00</h2>") and page.contains("<h2>Credits: 20.00</h2>")
    before = all_files()
    expect key_for(spread_bill) == page and all_files() == before
  })
}

test "a dated row beats the service's usual one, and a misspelled one is unused" with scenarios {
  with_bill(
    "date,service,cost\n2026-01-31,Licence,290\n2026-02-01,Licence,30\n2026-02-02,Refund,-31\n",
    """
      date,Service,over,note
      ,Licence,1 month,renews
      2026-02-01,Licence,3 days,trial
      ,Refund,last month,
      ,Suport,this month,
      """,
    () => {
      page = key_for(spread_bill)
      expect key.rows_under("Spread", page) == [
        "Charges | Licence | 320.00 | 0.00 | 50.00 | 270.00",
        "Credits | Refund | 31.00 | 30.00 | 1.00 | 0.00",
      ]

      expect key.rows_under("Unused", page) == ["5 | Suport"]
    },
  )
}

test "billionths are split, and a refund for last month isn't drawn" with scenarios {
  with_bill(
    """
      date,service,cost
      2026-03-01,Tiny,0.000000004
      2026-03-01,Refund,-28
      2026-03-01,Tiny,0.000000004
      """,
    "service,over\nTiny,3 days\nRefund,last month\n",
    () => {
      page = key_for(spread_bill)
      expect key.rows_under("Spread", page) == [
        "Credits | Refund | 28.00 | 28.00 | 0.00 | 0.00",
        "Charges | Tiny | 0.000000008 | 0.00 | 0.000000003 | 0.000000005",
      ]

      expect not page.contains("<h2>Credits") and not page.contains("No cost")
    },
  )
}

const five_days = """
  date,service,cost
  2026-01-30,Compute,900
  2026-01-30,Storage,10
  2026-01-31,Compute,50
  2026-01-31,Storage,10
  2026-02-01,Compute,40
  2026-02-01,Storage,10
  2026-02-01,Compute,-5
  2026-02-02,Compute,40
  2026-02-02,Storage,30
  2026-02-03,Compute,40
  2026-02-03,Storage,10
  """

test "the key's title, totals, shares and order go by the days in the range" with scenarios {
  (range, days, charges) = each(
    (
      "--from 2026-01-31 --to 2026-02-02",
      "2026-01-31 to 2026-02-02",
      "Compute 130.00 72.22% 1; Storage 50.00 27.78% 2",
    ),
    (
      "--from 2026-02-01",
      "2026-02-01 to 2026-02-03",
      "Compute 120.00 70.59% 1; Storage 50.00 29.41% 2",
    ),
    (
      "--from 2026-01-01 --to 2026-02-01",
      "2026-01-30 to 2026-02-01",
      "Compute 990.00 97.06% 2; Storage 30.00 2.94% 1",
    ),
    (
      "--to 2026-02-02",
      "2026-01-30 to 2026-02-02",
      "Compute 1,030.00 94.50% 2; Storage 60.00 5.50% 1",
    ),
  )

  with_bill(five_days, () => {
    page = key_for("bill.csv {range}")
    expect page.contains("<h1>Color key, {days}</h1>")
    expect layers_in(page) == "{charges}; Compute 5.00 100.00% 1"
  })
}

test "a range may be one day, of a bill that's piped in backward" with scenarios {
  lines = five_days.lines()
  input = "{lines[0]}\n{lines[1..].reversed().join("\n")}\n"
  with_bill(small_bill, () => {
    page = key_for("- --from 2026-02-01 --to 2026-02-01", input)
    expect page.contains("<h1>Color key, 2026-02-01 to 2026-02-01</h1>")
    expect layers_in(page)
      == "Compute 40.00 80.00% 1; Storage 10.00 20.00% 2; Compute 5.00 100.00% 1"
  })
}

test "a range that covers the whole bill gives the same files as none" with scenarios {
  spreading = each("", " --spread spread.csv")
  range = each("--from 2026-01-03 --to 2026-01-12", "--from 0000-01-01 --to 9999-12-31")
  with_bill(lumpy_bill, lumpy_rules, () => {
    _ = key_for("bill.csv{spreading}")
    before = all_files()
    _ = key_for("bill.csv{spreading} {range}")
    expect all_files() == before
  })
}

test "a range with no rows keeps its dates, and every name is still in the key" with scenarios {
  with_bill(lumpy_bill, () => {
    page = key_for("bill.csv --from 2026-01-07 --to 2026-01-11")
    expect page.contains("<h1>Color key, 2026-01-07 to 2026-01-11</h1>") and layers_in(page) == ""
    expect page.contains("<h2>No cost</h2>\n<ul>\n<li>Database\n<li>Reserved\n<li>Support\n</ul>")
  })
}

test "costs that are billed before a range and after it are spread into it" with scenarios {
  with_bill(lumpy_bill, lumpy_rules, () => {
    page = key_for("{spread_bill} --from 2026-01-07 --to 2026-01-11")
    expect key.rows_under("Spread", page) == [
      "Charges | Reserved | 3,650.00 | 10.00 | 50.00 | 3,590.00",
      "Charges | Support | 310.00 | 60.00 | 50.00 | 200.00",
      "Credits | Database | 62.00 | 12.00 | 10.00 | 40.00",
    ]

    expect layers_in(page)
      == "Reserved 50.00 50.00% 1; Support 50.00 50.00% 2; Database 10.00 100.00% 1"
    expect not page.contains("Unused") and not page.contains("No cost")
  })
}

test "a service with nothing in the range is under No cost, unless it was spread" with scenarios {
  costs = """
    date,service,cost
    2026-01-01,Reserved,900
    2026-01-15,Audit,40
    2026-02-01,Database,5
    2026-02-03,Refund,-31
    2026-02-10,Database,5

    """

  with_bill(costs, "service,over\nReserved,3 months\nRefund,last month\n", () => {
    // A run that's refused leaves the bill for the next.
    expect_no_change(
      "bill.csv --chart chart.png --key ./bill.csv",
      "an output would overwrite the bill",
    )

    page = key_for("{spread_bill} --from 2026-02-01")
    expect key.total_under(:charges, page) == "110.00" and key.total_under(:credits, page) is none
    expect page.contains("<h2>No cost</h2>\n<ul>\n<li>Audit\n</ul>")
    expect key.rows_under("Spread", page) == [
      "Charges | Reserved | 900.00 | 310.00 | 100.00 | 490.00",
      "Credits | Refund | 31.00 | 31.00 | 0.00 | 0.00",
    ]

    before = all_files()
    expect key_for("{spread_bill} --from 2026-02-01") == page and all_files() == before
  })
}
