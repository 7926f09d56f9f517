// Tests of inputs that are bad or unusual, and of a bill that changes during the run.
import io
import server/scenarios {
  CommandResult, main_host, read_file, read_file_bytes, run_command, write_file,
}

test "a bad bill exits with 1, and nothing is written" with scenarios {
  with_bill(small_bill, () => {
    expect run_command("- {outputs}", input: "date,service,cost\n2026-01-01,,1")
      == refusal(1, "line 2: the service has no name")
    expect run_command("- {outputs}", input: "date,service,cost\n")
      == refusal(1, "the bill has no rows")
    expect read_file_bytes("chart.png") is none and read_file("key.html") is none
  })
}

test "a bad row outside the range still stops the run" with scenarios {
  with_bill("{five_days}\n2026-03-01,,1", () => {
    expect run_command("bill.csv {outputs} --to 2026-02-01")
      == refusal(1, "line 13: the service has no name")
  })
}

test "a cost that's a billionth too large is named by its line, outside the range" with scenarios {
  cost = "9000000000.000000001"
  costs = "date,service,cost\n2026-01-01,\"two\nlines\",5\n2026-01-02,a,5\n2026-03-01,a,{cost}\n"
  with_bill(costs, () => {
    expect run_command("bill.csv {outputs} --to 2026-01-02") == refusal(
      1,
      "line 5: expected a cost between -9 billion and 9 billion, but found \"{cost}\"",
    )
  })
}

test "a cost of zero is taken, however long its exponent is" with scenarios {
  costs = """
    date,service,cost
    2026-01-01,a,0e1000
    2026-01-01,b,0e-99999
    2026-01-01,c,-0.0e+99999999999999999999
    2026-01-01,d,1
    """

  with_bill(costs, () => {
    page = key_for("bill.csv")
    expect layers_in(page) == "d 1.00 100.00% 1"
    expect page.contains("<h2>No cost</h2>\n<ul>\n<li>a\n<li>b\n<li>c\n</ul>")
  })
}

const hiding = "a quote may be hiding rows, since a line inside a quoted cell looks like one"

test "two stray quotes that hide rows are refused, and nothing is written" with scenarios {
  costs = "date,service,cost,note\n2026-01-01,a,5,\"\n2026-01-02,b,600,\n2026-01-03,c,7,\"\n"
  piped = "service,date,cost,note\r\na,2026-01-01,5,renewed\r\n"
    + "b,2026-01-02,600,\"\r\nc,2026-01-03,7,\"\r\n"
  with_bill(costs, () => {
    before = all_files()
    expect run_command("bill.csv {outputs}") == refusal(1, "line 2: {hiding}")
    expect run_command("- {outputs}", input: piped) == refusal(1, "line 3: {hiding}")
    expect all_files() == before
  })
}

test "a stray quote in the header is blamed, and not the column that it hides" with scenarios {
  with_bill("date,service,\"cost\n2026-01-01,a,5\"\n2026-01-02,b,7\n", () => {
    expect run_command("bill.csv {outputs}") == refusal(1, "line 1: {hiding}")
  })
}

test "notes with line breaks are charted, if no later line looks like a row" with scenarios {
  costs = "note,date,service,cost\n\"Renewed\nagain,2026-01-05\",2026-01-01,a,5\n"
    + "\"one\ntwo\",2026-01-02,b,7\n"
    + "\"was,2026-01-02,c,1\nsmall,medium,large,huge\",2026-01-03,c,1\n"
  with_bill(costs, () => {
    expect key_for("bill.csv").contains("<h2>Charges: 13.00</h2>")
  })
}

test "a bad spread file exits with 1, and nothing is written" with scenarios {
  (text, message) = each(
    (
      "service,over\nSupport,120 months\nReserved,0 days\n",
      `line 3: expected this month, last month, 1 to 3660 days or 1 to 120 months, but found "0 days"`,
    ),
    (
      "service,over,side\nDatabase,this month,credits\nDatabase,7 days,charges\n"
        + "Support,this month,\nSupport,30 days,charges\n",
      "line 5: the row on line 4 already covers these costs",
    ),
  )

  with_bill(lumpy_bill, text, () => {
    before = all_files()
    expect run_command("{spread_bill} {outputs}") == refusal(1, "\"spread.csv\": {message}")
    expect all_files() == before
  })
}

test "a spread file's mistake is reported before the bill's" with scenarios {
  with_bill("date,service,cost\n2026-02-30,a,5\n", "service,over,Side,side\na,2 days,,\n", () => {
    expect run_command("{spread_bill} {outputs}")
      == refusal(1, `"spread.csv": line 1: the header needs one column called side`)
  })
}

test "a spread file that can't be read exits with 2" with scenarios {
  with_bill(small_bill, () => {
    expect_no_change("{spread_bill} {outputs}", `"spread.csv": no such file or folder`)
    write_file("spread.csv/note.txt", "kept")
    expect_no_change("{spread_bill} {outputs}", `"spread.csv": it's a folder`)
  })
}

fn overwrite_bill(costs: Str) {
  main_host().run_function(() => {
    file = io.open_to_write("bill.csv")
    file.write_at(0, costs)
    file.resize(costs.size)
  })
}

test "a bill that changes in any way while it's read is refused, and at no other time"
    with scenarios {
  set_time_limit(120s)
  (costs, total) = each(
    (long_bill("2"), some("2,000.00")),
    (long_bill("1") + "2026-01-01,a,1\n", some("1,001.00")),
    (long_bill("20"), some("20,000.00")),  // A mix of the two has a bad row.
    ("date,service,cost\n2026-01-01,a,3\n", some("3.00")),
    ("", none),
  )

  with_bill(small_bill, () => {
    var endings = List<Text>()
    for operation in 1..=too_many_operations {
      ending = run_with_change_at(operation, () => overwrite_bill(costs))
      if ending.exit_code != 0 {
        expect ["chart.png", "key.html"].all(output => read_file(output) == "last night's")
      }

      endings.push("{ending.exit_code} {charges_in_key() else ending.stderr.trim()}")
    }

    // The change comes before the bill is read, then while it is, and then after.
    endings.dedup()
    expect endings == [
      if total is some(new) {
        "0 {new}"
      } else {
        "1 strata: line 1: the header needs one column called date"
      },
      "2 strata: the bill changed while it was read",
      "0 1,000.00",
    ]
  })
}

test "a bill that's renamed over is charted as it was" with scenarios {
  with_bill(small_bill, () => {
    ending = run_with_change_at(each(1..=too_many_operations), () => {
      main_host().run_function(() => io.save("bill.csv", long_bill("20")))
    })

    expect ending == CommandResult {} and charges_in_key() is some("1,000.00" | "20,000.00")
  })
}
