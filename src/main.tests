// These tests run the real main on a simulated machine.
import server/scenarios { CommandResult, read_file, read_file_bytes, run_command }

const small_bill = """
  date,service,cost
  2026-01-01,database,30
  2026-01-02,database,30
  2026-01-02,database,-30
  2026-01-01,"queue, small",0.001
  """

fn with_tool(scene: fn()) {
  scenarios.run(main, autostart: false, files: [("bill.csv", small_bill)], scene)
}

fn refusal(exit_code: Int, message: Str) -> CommandResult {
  CommandResult { exit_code, stderr: "strata: {message}\n" }
}

const outputs = "--chart chart.png --key key.html"

test "a bill becomes a chart and a key, with the sizes that were asked for" with scenarios {
  with_tool(() => {
    expect run_command("bill.csv {outputs} --width 400 --height 200 --size 8 --size 10")
      == CommandResult {}
    png = read_file_bytes("chart.png") else panic("there's no chart")
    expect png.be32(16) == 400 and png.be32(20) == 200
    page = read_file("key.html") else panic("there's no key")
    expect page.count("<td>10 px") == 2 and page.contains("queue, small")
  })
}

test "a bad bill exits with 1, and nothing is written" with scenarios {
  with_tool(() => {
    expect run_command("- {outputs}", input: "date,service,cost\n2026-01-01,,1")
      == refusal(1, "line 2: the service has no name")
    expect run_command("- {outputs}", input: "date,service,cost\n")
      == refusal(1, "the bill has no rows")
    expect read_file_bytes("chart.png") is none and read_file("key.html") is none
  })
}

test "a bad command line or a missing file exits with 2" with scenarios {
  with_tool(() => {
    expect run_command("x {outputs}") == refusal(2, `"x": no such file or folder`)
    expect run_command("bill.csv {outputs} --width 399").exit_code == 2
    expect run_command(
      each("bill.csv --chart ./bill.csv --key k", "bill.csv --chart c --key bill.csv")
    ) == refusal(2, "an output would overwrite the bill")
    expect run_command("bill.csv --chart c --key ./c")
      == refusal(2, "the key would overwrite the chart")
    expect run_command("bill.csv --chart c --key no/k").exit_code == 2
    expect read_file("bill.csv") == small_bill
  })
}
