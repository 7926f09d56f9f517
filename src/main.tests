// These tests run the real main on a simulated machine.
import server/scenarios { CommandResult, run_command }

const small_bill = """
  date,service,cost
  2026-01-01,database,30
  2026-01-02,database,30
  2026-01-02,database,-30
  2026-01-01,"queue, small",0.001
  """

fn with_tool(scene: fn()) {
  scenarios.run(main, autostart: false, files: [("bill.csv", small_bill)], scene)
}

test "a bill is added up" with scenarios {
  with_tool(() => {
    expect run_command("bill.csv") == CommandResult { stdout: "charges 60.00\ncredits 30.00\n" }
  })
}

test "a bad bill exits with 1, and a missing one with 2" with scenarios {
  with_tool(() => {
    expect run_command("-", input: "date,service,cost\n2026-01-01,,1")
      == CommandResult { exit_code: 1, stderr: "strata: line 2: the service has no name\n" }
    expect run_command("x")
      == CommandResult { exit_code: 2, stderr: "strata: \"x\": no such file or folder\n" }
  })
}
