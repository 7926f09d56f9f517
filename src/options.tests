// Tests of bad and repeated options.
import server/scenarios { read_file, run_command, write_file }

test "a bad command line or a missing file exits with 2" with scenarios {
  with_bill(small_bill, () => {
    expect run_command("x {outputs}") == refusal(2, `"x": no such file or folder`)
    too_narrow = run_command("bill.csv {outputs} --width 399")
    expect too_narrow.exit_code == 2 and too_narrow.stderr.contains("--width")
    expect run_command(
      each("bill.csv --chart ./bill.csv --key k", "bill.csv --chart c --key bill.csv")
    ) == refusal(2, "an output would overwrite the bill")
    expect run_command("bill.csv --chart c --key ./c")
      == refusal(2, "the key would overwrite the chart")
    expect run_command("bill.csv --chart c --key no/k").exit_code == 2
    expect read_file("bill.csv") == small_bill
  })
}

const three_rows = "date,service,cost\n2026-01-01,a,31\n2026-01-01,b,62\n2026-01-31,c,1\n"

fn with_two_spread_files(scene: fn()) {
  with_bill(three_rows, () => {
    write_file("one.csv", "service,over\na,this month\n")
    write_file("two.csv", "service,over\nb,this month\n")
    scene()
  })
}

test "a second spread file is refused, and the key doesn't overwrite the first" with scenarios {
  with_two_spread_files(() => {
    named = each("key.html", "one.csv")
    expect_no_change(
      "bill.csv --chart chart.png --key {named} --spread one.csv --spread two.csv",
      "--spread was given twice (see --help)",
    )

    page = key_for("bill.csv --spread one.csv --size 9 --size 12")
    expect key.rows_under("Spread", page) == ["Charges | a | 31.00 | 0.00 | 31.00 | 0.00"]
  })
}

test "any option but --size is refused if it's given twice, before anything is read"
    with scenarios {
  given = [
    ("--chart", "c", "d"),
    ("--key", "k", "l"),
    ("--width", "400", "500"),
    ("--height", "200", "300"),
    ("--spread", "s", "t"),
    ("--from", "2026-01-05", "2026-01-09"),
    ("--to", "2026-01-20", "2026-01-21"),
  ]

  once = given.map(((option, value, _)) => "{option} {value}").join(" ")
  (name, same, other) = each(given)
  again = each("{name} {same}", "{name} {other}", "{name}={other}")
  with_bill(small_bill, () => {
    expect_no_change("missing.csv {once} {again}", "{name} was given twice (see --help)")
  })
}

test "a bad range exits with 2, one that misses the bill with 1, and nothing is written"
    with scenarios {
  missed = "the range has no day of the bill, which runs from 2026-01-30 to 2026-02-03"
  (range, exit_code, message) = each(
    ("--to 2026-02-30", 2, "--to must be a date, such as 2026-01-02 (see --help)"),
    ("--from 2026-1-31", 2, "--from must be a date, such as 2026-01-02 (see --help)"),
    ("--from 2026-02-02 --to 2026-02-01", 2, "--from is later than --to (see --help)"),
    ("--from 2026-02-04 --to 2026-02-28", 1, missed),
    ("--from 9999-12-31", 1, missed),
    ("--to 2026-01-29", 1, missed),
  )

  with_bill(five_days, () => {
    before = all_files()
    expect run_command("bill.csv {outputs} {range}") == refusal(exit_code, message)
    expect all_files() == before
  })
}
