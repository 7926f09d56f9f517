// These tests run the real main on a simulated machine.
import file_details
import io
import sim
import system
import tasks
import ./names { Side }
import server/scenarios {
  CommandResult, main_host, read_file, read_file_bytes, remove_file, run_command, start_command,
  write_file,
}

const small_bill = """
  date,service,cost
  2026-01-01,database,30
  2026-01-02,database,30
  2026-01-02,database,-30
  2026-01-01,"queue, small",0.001
  """

// Runs `scene` on a machine that has bill.csv, and spread.csv if it's given.
fn with_bill(costs: Str, spread_file: Str? = none, scene: fn()) {
  var files: List<(Str, [u8])> = [("bill.csv", costs.bytes)]
  if spread_file is some(text) { files.push(("spread.csv", text.bytes)) }
  scenarios.run(main, autostart: false, files: files, scene)
}

fn refusal(exit_code: Int, message: Str) -> CommandResult {
  CommandResult { exit_code, stderr: "strata: {message}\n" }
}

const outputs = "--chart chart.png --key key.html"

// The arguments for the smallest chart of bill.csv.
fn small_run(chart_name: Str = "chart.png", key_name: Str = "key.html") -> Text {
  "bill.csv --chart {chart_name} --key {key_name} --width 400 --height 200"
}

fn key_for(arguments: Str, input: Str = "") -> Text {
  expect run_command("{arguments} {outputs}", input: input) == CommandResult {}
  read_file("key.html") else panic("there's no key")
}

test "a bill becomes a chart and a key, with the sizes that were asked for" with scenarios {
  with_bill(small_bill, () => {
    expect run_command("{small_run()} --size 8 --size 10") == CommandResult {}
    png = read_file_bytes("chart.png") else panic("there's no chart")
    expect png.be32(16) == 400 and png.be32(20) == 200
    page = read_file("key.html") else panic("there's no key")
    expect page.count("<td>10 px") == 2 and page.contains("queue, small")
  })
}

test "a bad bill exits with 1, and nothing is written" with scenarios {
  with_bill(small_bill, () => {
    expect run_command("- {outputs}", input: "date,service,cost\n2026-01-01,,1")
      == refusal(1, "line 2: the service has no name")
    expect run_command("- {outputs}", input: "date,service,cost\n")
      == refusal(1, "the bill has no rows")
    expect read_file_bytes("chart.png") is none and read_file("key.html") is none
  })
}

test "a bad command line or a missing file exits with 2" with scenarios {
  with_bill(small_bill, () => {
    expect run_command("x {outputs}") == refusal(2, `"x": no such file or folder`)
    expect run_command("bill.csv {outputs} --width 399").exit_code == 2
    expect run_command(
      each("bill.csv --chart ./bill.csv --key k", "bill.csv --chart c --key bill.csv")
    ) == refusal(2, "an output would overwrite the bill")
    expect run_command("bill.csv --chart c --key ./c")
      == refusal(2, "the key would overwrite the chart")
    expect run_command("bill.csv --chart c --key no/k").exit_code == 2
    expect read_file("bill.csv") == small_bill
  })
}

test "a file that's named as both outputs is left as it was" with scenarios {
  with_bill(small_bill, () => {
    write_file("key.html", "the old key")
    expect run_command("bill.csv --chart key.html --key key.html")
      == refusal(2, "the key would overwrite the chart")
    expect read_file_bytes("key.html")?.starts_with("the old key") == true
  })
}

// Every file on the machine, by its path.
type Files = Map<Text, List<u8>>

fn all_files() -> Files { main_host().edit_disk(disk => disk.files) }

fn expect_no_change(arguments: Str, message: Str) {
  before = all_files()
  expect run_command(arguments) == refusal(2, message)
  expect all_files() == before
}

test "a key in a missing folder leaves the old chart" with scenarios {
  with_bill(small_bill, () => {
    write_file("chart.png", "the old chart")
    expect_no_change(
      "bill.csv --chart chart.png --key missing/key.html",
      `"missing/key.html": no such file or folder`,
    )
  })
}

test "a folder that's named as the key leaves no chart" with scenarios {
  with_bill(small_bill, () => {
    write_file("reports/note.txt", "kept")
    expect_no_change("bill.csv --chart chart.png --key reports", `"reports": it's a folder`)
  })
}

test "a chart in a missing folder leaves the old key" with scenarios {
  with_bill(small_bill, () => {
    write_file("key.html", "the old key")
    expect_no_change(
      "bill.csv --chart missing/chart.png --key key.html",
      `"missing/chart.png": no such file or folder`,
    )
  })
}

test "a new file that's named as both outputs isn't left behind" with scenarios {
  with_bill(small_bill, () => {
    expect_no_change("bill.csv --chart both --key ./both", "the key would overwrite the chart")
  })
}

test "two spellings of one new file leave nothing, on a disk that ignores case" with scenarios {
  with_bill(small_bill, () => {
    main_host().edit_disk(disk => { disk.ignores_case = true })
    expect_no_change("bill.csv --chart both --key BOTH", "the key would overwrite the chart")
  })
}

const two_folder_run = small_run("charts/c", "keys/k")

// Leaves each of two_folder_run's outputs old or missing, in every combination.
fn set_up_outputs() {
  for (folder, name) in [("charts", "c"), ("keys", "k")] {
    write_file("{folder}/other", "another file")
    if each(true, false) { write_file("{folder}/{name}", "last night's") }
  }
}

// What two_folder_run writes when nothing goes wrong.
data Written { chart: List<u8>, key: List<u8> }

fn written_without_faults() -> Written {
  expect run_command(small_run("good.png", "good.html")) == CommandResult {}
  chart = read_file_bytes("good.png") else panic("there's no chart")
  key = read_file_bytes("good.html") else panic("there's no key")
  for name in ["good.png", "good.html"] { remove_file(name) }
  Written { chart, key }
}

fn Written.put_in(self, take files: Files) -> Files {
  files["charts/c"] = @chart
  files["keys/k"] = @key
  files
}

// Whether both have been written in full, under any names.
fn Written.is_in(self, files: Files) -> Bool {
  files.any((_, bytes) => bytes == @chart) and files.any((_, bytes) => bytes == @key)
}

fn make_read_only(path: Path) {
  main_host().run_function(() => file_details.chmod(path, 0o555))
}

test "an output that's read-only leaves both as they were" with scenarios {
  with_bill(small_bill, () => {
    set_up_outputs()
    output = each("charts/c", "keys/k")
    write_file(output, "last night's")
    make_read_only(system.any_path(output))
    expect_no_change(two_folder_run, "\"{output}\": access is denied")
  })
}

test "an output in a read-only folder leaves both as they were" with scenarios {
  with_bill(small_bill, () => {
    set_up_outputs()
    (folder, output) = each(("charts", "charts/c"), ("keys", "keys/k"))
    make_read_only(system.any_path(folder))
    note = if read_file(output) is none {
      ""
    } else {
      " (it's writable, but its replacement couldn't be created in the same folder)"
    }

    expect_no_change(two_folder_run, "\"{output}{note}\": access is denied")
  })
}

test "space that runs out at any point leaves both outputs as they were" with scenarios {
  with_bill(small_bill, () => {
    written = written_without_faults()
    set_up_outputs()
    before = all_files()
    (chart_size, both_sizes) = (written.chart.size, written.chart.size + written.key.size)
    room = each(0, 1, written.key.size, chart_size - 1, chart_size, chart_size + 1, both_sizes - 1)
    main_host().edit_disk(disk => { disk.free_bytes = room })

    output = if room < chart_size { "charts/c" } else { "keys/k" }
    expect_no_change(two_folder_run, "\"{output}\": the disk is full")

    main_host().edit_disk(disk => { disk.free_bytes = both_sizes })
    expect run_command(two_folder_run) == CommandResult {}
    expect all_files() == written.put_in(before)
  })
}

// A whole run makes fewer changes to the disk than this.
const too_many_changes = 20

test "no failure or kill changes an output until both are written in full" with scenarios {
  with_bill(small_bill, () => {
    written = written_without_faults()
    set_up_outputs()
    before = all_files()
    step = each(0..=too_many_changes)
    main_host().edit_disk(disk => {
      disk.failing_changes = [step]
      disk.snapshot_at = step
    })

    exit_code = run_command(two_folder_run).exit_code
    if_killed = main_host().edit_disk(disk => disk.at_snapshot().files)
    expect exit_code == 0 or (exit_code == 2 and step < too_many_changes)
    if exit_code == 0 { expect all_files() == written.put_in(before) }
    if not written.is_in(if_killed) {
      expect ["charts/c", "keys/k"].all(path => if_killed.get(path) == before.get(path))
      expect exit_code == 0 or all_files() == before
    }

    // Even a failure in the last moment leaves no other file.
    expect all_files().all((path, _) => written.put_in(before).has(path))
  })
}

test "both outputs of a run that exits with 0 survive a power cut" with scenarios {
  with_bill(small_bill, () => {
    written = written_without_faults()
    set_up_outputs()
    expect run_command(two_folder_run) == CommandResult {}
    seed = each(0..10)
    main_host().edit_disk(disk => disk.restart(seed))
    expect read_file_bytes("charts/c") == written.chart and read_file_bytes("keys/k") == written.key
  })
}

// Charts a bill whose rows are all in January 2026, and checks the key's Layer column for one side.
fn expect_order(side: Side, rows: [Str], names: [Str]) {
  input = "date,service,cost\n" + rows.map(row => "2026-01-{row}\n").join("")
  with_bill(small_bill, () => {
    page = key_for("-", input)
    expect read_file_bytes("chart.png") is not none
    listed = key.layers_under(side, page).map(layer => (layer.place, layer.name[..]))
    expect listed.sorted() == List.filled_by(names.size, index => (index + 1, names[index]))
  })
}

test "services with the same shape go largest first" with scenarios {
  expect_order(
    :charges,
    ["01,base,5", "02,base,5", "03,base,5", "03,large,500", "03,medium,30", "03,small,20"],
    ["base", "large", "medium", "small"],
  )
}

test "one-off charges on different days go largest first" with scenarios {
  expect_order(
    :charges,
    ["01,base,5", "31,base,5", "09,audit,20", "15,domain,30", "22,training,500"],
    ["base", "training", "domain", "audit"],
  )
}

test "credits with the same shape go largest first" with scenarios {
  expect_order(
    :credits,
    [
      "01,base,5",
      "05,promo,-20", "05,refund,-30", "05,savings,-500",
      "06,promo,-20", "06,refund,-30", "06,savings,-500",
      "07,promo,-20", "07,refund,-30", "07,savings,-500",
    ],
    ["savings", "refund", "promo"],
  )
}

test "mirror images with equal totals go by name" with scenarios {
  expect_order(
    :charges,
    ["01,west,500", "02,west,50", "03,west,10", "01,east,10", "02,east,50", "03,east,500"],
    ["east", "west"],
  )
}

test "a layer that's less steady by one billionth lies farther out" with scenarios {
  expect_order(
    :charges,
    [
      "01,small,1000000000", "02,small,2000000000", "01,large,3000000000",
      "02,large,6000000000.000000001",
    ],
    ["small", "large"],
  )
}

const lumpy_bill = """
  date,service,cost
  2026-01-03,Database,5
  2026-01-03,Support,310
  2026-01-06,Reserved,3650
  2026-01-12,Database,5
  2026-01-12,Database,-62
  """

const lumpy_rules = """
  service,over,side
  Support,this month,
  Reserved,12 months,
  Database,this month,credits
  """

const spread_bill = "bill.csv --spread spread.csv"

test "a prepayment, a fee and a credit are spread, and a second run gives the same" with scenarios {
  with_bill(lumpy_bill, lumpy_rules, () => {
    page = key_for(spread_bill)
    expect key.rows_under("Spread", page) == [
      "Charges | Reserved | 3,650.00 | 0.00 | 70.00 | 3,580.00",
      "Charges | Support | 310.00 | 20.00 | 100.00 | 190.00",
      "Credits | Database | 62.00 | 4.00 | 20.00 | 38.00",
    ]

    expect page.contains("<h2>Charges: 180.00</h2>") and page.contains("<h2>Credits: 20.00</h2>")
    before = all_files()
    expect key_for(spread_bill) == page and all_files() == before
  })
}

test "a dated row beats the service's usual one, and a misspelled one is unused" with scenarios {
  with_bill(
    "date,service,cost\n2026-01-31,Licence,290\n2026-02-01,Licence,30\n2026-02-02,Refund,-31\n",
    """
      date,Service,over,note
      ,Licence,1 month,renews
      2026-02-01,Licence,3 days,trial
      ,Refund,last month,
      ,Suport,this month,
      """,
    () => {
      page = key_for(spread_bill)
      expect key.rows_under("Spread", page) == [
        "Charges | Licence | 320.00 | 0.00 | 50.00 | 270.00",
        "Credits | Refund | 31.00 | 30.00 | 1.00 | 0.00",
      ]

      expect key.rows_under("Unused", page) == ["5 | Suport"]
    },
  )
}

test "billionths are split, and a refund for last month isn't drawn" with scenarios {
  with_bill(
    """
      date,service,cost
      2026-03-01,Tiny,0.000000004
      2026-03-01,Refund,-28
      2026-03-01,Tiny,0.000000004
      """,
    "service,over\nTiny,3 days\nRefund,last month\n",
    () => {
      page = key_for(spread_bill)
      expect key.rows_under("Spread", page) == [
        "Credits | Refund | 28.00 | 28.00 | 0.00 | 0.00",
        "Charges | Tiny | 0.000000008 | 0.00 | 0.000000003 | 0.000000005",
      ]

      expect not page.contains("<h2>Credits") and not page.contains("No cost")
    },
  )
}

test "a bad spread file exits with 1, and nothing is written" with scenarios {
  (text, message) = each(
    (
      "service,over\nSupport,120 months\nReserved,0 days\n",
      `line 3: expected this month, last month, 1 to 3660 days or 1 to 120 months, but found "0 days"`,
    ),
    (
      "service,over,side\nDatabase,this month,credits\nDatabase,7 days,charges\n"
        + "Support,this month,\nSupport,30 days,charges\n",
      "line 5: the row on line 4 already covers these costs",
    ),
  )

  with_bill(lumpy_bill, text, () => {
    before = all_files()
    expect run_command("{spread_bill} {outputs}") == refusal(1, "\"spread.csv\": {message}")
    expect all_files() == before
  })
}

test "a spread file that can't be read exits with 2" with scenarios {
  with_bill(small_bill, () => {
    expect_no_change("{spread_bill} {outputs}", `"spread.csv": no such file or folder`)
    write_file("spread.csv/note.txt", "kept")
    expect_no_change("{spread_bill} {outputs}", `"spread.csv": it's a folder`)
  })
}

test "neither output may be the spread file" with scenarios {
  with_bill(lumpy_bill, lumpy_rules, () => {
    named = each("--chart chart.png --key ./spread.csv", "--chart spread.csv --key key.html")
    expect_no_change(
      "bill.csv {named} --spread spread.csv",
      "an output would overwrite the spread file",
    )
  })
}

const five_days = """
  date,service,cost
  2026-01-30,Compute,900
  2026-01-30,Storage,10
  2026-01-31,Compute,50
  2026-01-31,Storage,10
  2026-02-01,Compute,40
  2026-02-01,Storage,10
  2026-02-01,Compute,-5
  2026-02-02,Compute,40
  2026-02-02,Storage,30
  2026-02-03,Compute,40
  2026-02-03,Storage,10
  """

// Returns the name, the total, the share and the place of each layer, with the charges first.
fn layers_in(page: Str) -> Text {
  (key.layers_under(:charges, page) + key.layers_under(:credits, page))
    .map(layer => "{layer.name} {layer.total} {layer.share} {layer.place}")
    .join("; ")
}

test "the key's title, totals, shares and order go by the days in the range" with scenarios {
  (range, days, charges) = each(
    (
      "--from 2026-01-31 --to 2026-02-02",
      "2026-01-31 to 2026-02-02",
      "Compute 130.00 72.22% 1; Storage 50.00 27.78% 2",
    ),
    (
      "--from 2026-02-01",
      "2026-02-01 to 2026-02-03",
      "Compute 120.00 70.59% 1; Storage 50.00 29.41% 2",
    ),
    (
      "--from 2026-01-01 --to 2026-02-01",
      "2026-01-30 to 2026-02-01",
      "Compute 990.00 97.06% 2; Storage 30.00 2.94% 1",
    ),
    (
      "--to 2026-02-02",
      "2026-01-30 to 2026-02-02",
      "Compute 1,030.00 94.50% 2; Storage 60.00 5.50% 1",
    ),
  )

  with_bill(five_days, () => {
    page = key_for("bill.csv {range}")
    expect page.contains("<h1>Color key, {days}</h1>")
    expect layers_in(page) == "{charges}; Compute 5.00 100.00% 1"
  })
}

test "a range may be one day, of a bill that's piped in backward" with scenarios {
  lines = five_days.lines()
  input = "{lines[0]}\n{lines[1..].reversed().join("\n")}\n"
  with_bill(small_bill, () => {
    page = key_for("- --from 2026-02-01 --to 2026-02-01", input)
    expect page.contains("<h1>Color key, 2026-02-01 to 2026-02-01</h1>")
    expect layers_in(page)
      == "Compute 40.00 80.00% 1; Storage 10.00 20.00% 2; Compute 5.00 100.00% 1"
  })
}

test "a bad range exits with 2, one that misses the bill with 1, and nothing is written"
    with scenarios {
  missed = "the range has no day of the bill, which runs from 2026-01-30 to 2026-02-03"
  (range, exit_code, message) = each(
    ("--to 2026-02-30", 2, "--to must be a date, such as 2026-01-02 (see --help)"),
    ("--from 2026-1-31", 2, "--from must be a date, such as 2026-01-02 (see --help)"),
    ("--from 2026-02-02 --to 2026-02-01", 2, "--from is later than --to (see --help)"),
    ("--from 2026-02-04 --to 2026-02-28", 1, missed),
    ("--from 9999-12-31", 1, missed),
    ("--to 2026-01-29", 1, missed),
  )

  with_bill(five_days, () => {
    before = all_files()
    expect run_command("bill.csv {outputs} {range}") == refusal(exit_code, message)
    expect all_files() == before
  })
}

test "a range that covers the whole bill gives the same files as none" with scenarios {
  spreading = each("", " --spread spread.csv")
  range = each("--from 2026-01-03 --to 2026-01-12", "--from 0000-01-01 --to 9999-12-31")
  with_bill(lumpy_bill, lumpy_rules, () => {
    _ = key_for("bill.csv{spreading}")
    before = all_files()
    _ = key_for("bill.csv{spreading} {range}")
    expect all_files() == before
  })
}

test "a range with no rows keeps its dates, and every name is still in the key" with scenarios {
  with_bill(lumpy_bill, () => {
    page = key_for("bill.csv --from 2026-01-07 --to 2026-01-11")
    expect page.contains("<h1>Color key, 2026-01-07 to 2026-01-11</h1>") and layers_in(page) == ""
    expect page.contains("<h2>No cost</h2>\n<ul>\n<li>Database\n<li>Reserved\n<li>Support\n</ul>")
  })
}

test "a bad row outside the range still stops the run" with scenarios {
  with_bill("{five_days}\n2026-03-01,,1", () => {
    expect run_command("bill.csv {outputs} --to 2026-02-01")
      == refusal(1, "line 13: the service has no name")
  })
}

test "costs that are billed before a range and after it are spread into it" with scenarios {
  with_bill(lumpy_bill, lumpy_rules, () => {
    page = key_for("{spread_bill} --from 2026-01-07 --to 2026-01-11")
    expect key.rows_under("Spread", page) == [
      "Charges | Reserved | 3,650.00 | 10.00 | 50.00 | 3,590.00",
      "Charges | Support | 310.00 | 60.00 | 50.00 | 200.00",
      "Credits | Database | 62.00 | 12.00 | 10.00 | 40.00",
    ]

    expect layers_in(page)
      == "Reserved 50.00 50.00% 1; Support 50.00 50.00% 2; Database 10.00 100.00% 1"
    expect not page.contains("Unused") and not page.contains("No cost")
  })
}

const three_rows = "date,service,cost\n2026-01-01,a,31\n2026-01-01,b,62\n2026-01-31,c,1\n"

fn with_two_spread_files(scene: fn()) {
  with_bill(three_rows, () => {
    write_file("one.csv", "service,over\na,this month\n")
    write_file("two.csv", "service,over\nb,this month\n")
    scene()
  })
}

test "a second spread file is refused, and the key doesn't overwrite the first" with scenarios {
  with_two_spread_files(() => {
    named = each("key.html", "one.csv")
    expect_no_change(
      "bill.csv --chart chart.png --key {named} --spread one.csv --spread two.csv",
      "--spread was given twice (see --help)",
    )

    page = key_for("bill.csv --spread one.csv --size 9 --size 12")
    expect key.rows_under("Spread", page) == ["Charges | a | 31.00 | 0.00 | 31.00 | 0.00"]
  })
}

test "any option but --size is refused if it's given twice, before anything is read"
    with scenarios {
  given = [
    ("--chart", "c", "d"),
    ("--key", "k", "l"),
    ("--width", "400", "500"),
    ("--height", "200", "300"),
    ("--spread", "s", "t"),
    ("--from", "2026-01-05", "2026-01-09"),
    ("--to", "2026-01-20", "2026-01-21"),
  ]

  once = given.map(((option, value, _)) => "{option} {value}").join(" ")
  (name, same, other) = each(given)
  again = each("{name} {same}", "{name} {other}", "{name}={other}")
  with_bill(small_bill, () => {
    expect_no_change("missing.csv {once} {again}", "{name} was given twice (see --help)")
  })
}

test "a cost of zero is taken, however long its exponent is" with scenarios {
  costs = """
    date,service,cost
    2026-01-01,a,0e1000
    2026-01-01,b,0e-99999
    2026-01-01,c,-0.0e+99999999999999999999
    2026-01-01,d,1
    """

  with_bill(costs, () => {
    page = key_for("bill.csv")
    expect layers_in(page) == "d 1.00 100.00% 1"
    expect page.contains("<h2>No cost</h2>\n<ul>\n<li>a\n<li>b\n<li>c\n</ul>")
  })
}

test "two stray quotes that hide rows are refused, and nothing is written" with scenarios {
  hiding = "a quote may be hiding rows, since a line inside a quoted cell looks like one"
  costs = "date,service,cost,note\n2026-01-01,a,5,\"\n2026-01-02,b,600,\n2026-01-03,c,7,\"\n"
  piped = "service,date,cost,note\r\na,2026-01-01,5,renewed\r\n"
    + "b,2026-01-02,600,\"\r\nc,2026-01-03,7,\"\r\n"
  with_bill(costs, () => {
    before = all_files()
    expect run_command("bill.csv {outputs}") == refusal(1, "line 2: {hiding}")
    expect run_command("- {outputs}", input: piped) == refusal(1, "line 3: {hiding}")
    expect all_files() == before
  })
}

test "notes with line breaks are charted, if no later line looks like a row" with scenarios {
  costs = "note,date,service,cost\n\"Renewed\nagain,2026-01-05\",2026-01-01,a,5\n"
    + "\"one\ntwo\",2026-01-02,b,7\n"
    + "\"was,2026-01-02,c,1\nsmall,medium,large,huge\",2026-01-03,c,1\n"
  with_bill(costs, () => {
    expect key_for("bill.csv").contains("<h2>Charges: 13.00</h2>")
  })
}

// This takes several reads.
fn long_bill(cost: Str) -> Text { "date,service,cost\n" + "2026-01-01,a,{cost}\n".repeat(1000) }

// A whole run makes fewer file operations than this.
const too_many_operations = 60

// Runs small_run on a bill of 1,000.00, and calls `change` just before one of its file operations.
fn run_with_change_at(operation: Int, change: concurrent fn()) -> CommandResult {
  write_file("bill.csv", long_bill("1"))
  for output in ["chart.png", "key.html"] { write_file(output, "last night's") }
  (ending, changed) =
    sim.pause_at_file_operation(operation, 1m, () => run_command(small_run()), _ => change())
  if operation == too_many_operations { expect changed is none }
  ending
}

fn overwrite_bill(costs: Str) {
  main_host().run_function(() => {
    file = io.open_to_write("bill.csv")
    file.write_at(0, costs)
    file.resize(costs.size)
  })
}

fn charges_in_key() -> Text? { key.total_under(:charges, try read_file("key.html")) }

test "a bill that changes in any way while it's read is refused, and at no other time"
    with scenarios {
  set_time_limit(120s)
  (costs, total) = each(
    (long_bill("2"), some("2,000.00")),
    (long_bill("1") + "2026-01-01,a,1\n", some("1,001.00")),
    (long_bill("20"), some("20,000.00")),  // A mix of the two has a bad row.
    ("date,service,cost\n2026-01-01,a,3\n", some("3.00")),
    ("", none),
  )

  with_bill(small_bill, () => {
    var endings = List<Text>()
    for operation in 1..=too_many_operations {
      ending = run_with_change_at(operation, () => overwrite_bill(costs))
      if ending.exit_code != 0 {
        expect ["chart.png", "key.html"].all(output => read_file(output) == "last night's")
      }

      endings.push("{ending.exit_code} {charges_in_key() else ending.stderr.trim()}")
    }

    // The change comes before the bill is read, then while it is, and then after.
    endings.dedup()
    expect endings == [
      if total is some(new) {
        "0 {new}"
      } else {
        "1 strata: line 1: the header needs one column called date"
      },
      "2 strata: the bill changed while it was read",
      "0 1,000.00",
    ]
  })
}

test "a bill that's renamed over is charted as it was" with scenarios {
  with_bill(small_bill, () => {
    ending = run_with_change_at(each(1..=too_many_operations), () => {
      main_host().run_function(() => io.save("bill.csv", long_bill("20")))
    })

    expect ending == CommandResult {} and charges_in_key() is some("1,000.00" | "20,000.00")
  })
}

const two_days = "date,service,cost\n2026-01-01,a,1\n2026-01-02,b,2\n"

test "two runs at once leave one run's chart and key" with scenarios {
  set_time_limit(120s)
  with_bill(two_days, () => {
    scenarios.check_concurrent("{small_run()} --to 2026-01-01", "{small_run()} --from 2026-01-02")
  })
}

const ranges: List<Text> = ["--to 2026-01-01", "--from 2026-01-02", "--from 2026-01-01"]

// Returns the files that each command leaves, if it runs alone. The disk is left as it was.
fn files_after_each(commands: [Text]) -> List<Files> {
  before = all_files()
  commands.map(command => {
    expect run_command(command) == CommandResult {}
    after = all_files()
    for path, _ in after { remove_file(path) }
    for path, bytes in before { write_file(path, bytes) }
    after
  })
}

test "three runs in any order all succeed, and leave one's pair and no other file" with scenarios {
  set_time_limit(120s)
  with_bill(two_days, () => {
    set_up_outputs()
    swapped = small_run("keys/k", "charts/c")
    commands = [
      "{two_folder_run} {ranges[0]}",
      "{two_folder_run} {ranges[1]}",
      "{each(two_folder_run, swapped)} {ranges[2]}",
    ]

    alone = files_after_each(commands)
    endings = simulate(only: [], () => tasks.map(commands, command => run_command(command)))
    expect endings.all(ending => ending == CommandResult {}) and alone.has(all_files())
  })
}

test "a run isn't held up by one that's killed at any step" with scenarios {
  set_time_limit(120s)
  with_bill(two_days, () => {
    for folder in ["charts", "keys"] { write_file("{folder}/other", "another file") }
    (killed, next) = ("{two_folder_run} {ranges[0]}", "{two_folder_run} {ranges[1]}")
    alone = files_after_each([next])
    operation = each(1..=too_many_operations)
    (_, was_killed) = sim.pause_at_file_operation(
      operation,
      1m,
      () => run_command(killed),
      caller => sim.kill(caller),
    )

    if operation == too_many_operations { expect was_killed is none }
    expect run_command(next) == CommandResult {} and alone.has(all_files())
  })
}

test "a run isn't held up by one that's waiting for its bill" with scenarios {
  with_bill(two_days, () => {
    waiting = start_command("- {outputs}")
    waiting.type_text(two_days)
    expect waiting.wait_for_exit(1s) is none
    expect key_for("bill.csv --to 2026-01-01").contains("Charges: 1.00")
    waiting.close_input()
    expect waiting.wait_for_exit(1s) == 0 and charges_in_key() == "3.00"
  })
}

test "outputs aren't taken for one file because a new key has an old chart's inode" with scenarios {
  with_bill(small_bill, () => {
    ending = run_with_change_at(each(1..=too_many_operations), () => {
      // A real disk does this when other runs free the number, and then use it again.
      main_host().run_function(() => {
        io.rename("chart.png", "key.html")
        io.open_to_write("key.html").add("another run's key")
        io.save("chart.png", "another run's chart")
      })
    })

    expect ending == CommandResult {}
  })
}

test "an output that may be written but not read is still replaced" with scenarios {
  with_bill(small_bill, () => {
    written = written_without_faults()
    set_up_outputs()
    output = each("charts/c", "keys/k")
    write_file(output, "last night's")
    main_host().run_function(() => file_details.chmod(system.any_path(output), 0o200))
    before = all_files()
    expect run_command(two_folder_run) == CommandResult {}
    expect all_files() == written.put_in(before)
  })
}
