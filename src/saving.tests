// Tests of outputs that can't be written, of crashes, and of runs at the same time.
import file_details
import sim
import system
import tasks
import server/scenarios {
  CommandResult, main_host, read_file, read_file_bytes, remove_file, run_command, start_command,
  write_file,
}

test "a key in a missing folder leaves the old chart" with scenarios {
  with_bill(small_bill, () => {
    write_file("chart.png", "the old chart")
    expect_no_change(
      "bill.csv --chart chart.png --key missing/key.html",
      `"missing/key.html": no such file or folder`,
    )
  })
}

test "a folder that's named as the key leaves no chart" with scenarios {
  with_bill(small_bill, () => {
    write_file("reports/note.txt", "kept")
    expect_no_change("bill.csv --chart chart.png --key reports", `"reports": it's a folder`)
  })
}

test "a chart in a missing folder leaves the old key" with scenarios {
  with_bill(small_bill, () => {
    write_file("key.html", "the old key")
    expect_no_change(
      "bill.csv --chart missing/chart.png --key key.html",
      `"missing/chart.png": no such file or folder`,
    )
  })
}

const two_folder_run = small_run("charts/c", "keys/k")

// Leaves each of two_folder_run's outputs old or missing, in every combination.
fn set_up_outputs() {
  for (folder, name) in [("charts", "c"), ("keys", "k")] {
    write_file("{folder}/other", "another file")
    if each(true, false) { write_file("{folder}/{name}", "last night's") }
  }
}

// What two_folder_run writes when nothing goes wrong.
data Written { chart: List<u8>, key: List<u8> }

fn written_without_faults() -> Written {
  expect run_command(small_run("good.png", "good.html")) == CommandResult {}
  chart = read_file_bytes("good.png") else panic("there's no chart")
  key = read_file_bytes("good.html") else panic("there's no key")
  for name in ["good.png", "good.html"] { remove_file(name) }
  Written { chart, key }
}

fn Written.put_in(self, take files: Files) -> Files {
  files["charts/c"] = @chart
  files["keys/k"] = @key
  files
}

// Whether both have been written in full, under any names.
fn Written.is_in(self, files: Files) -> Bool {
  files.any((_, bytes) => bytes == @chart) and files.any((_, bytes) => bytes == @key)
}

fn make_read_only(path: Path) {
  main_host().run_function(() => file_details.chmod(path, 0o555))
}

test "an output that's read-only leaves both as they were" with scenarios {
  with_bill(small_bill, () => {
    set_up_outputs()
    output = each("charts/c", "keys/k")
    write_file(output, "last night's")
    make_read_only(system.any_path(output))
    expect_no_change(two_folder_run, "\"{output}\": access is denied")
  })
}

test "an output in a read-only folder leaves both as they were" with scenarios {
  with_bill(small_bill, () => {
    set_up_outputs()
    (folder, output) = each(("charts", "charts/c"), ("keys", "keys/k"))
    make_read_only(system.any_path(folder))
    note = if read_file(output) is none {
      ""
    } else {
      " (it's writable, but its replacement couldn't be created in the same folder)"
    }

    expect_no_change(two_folder_run, "\"{output}{note}\": access is denied")
  })
}

test "an output that may be written but not read is still replaced" with scenarios {
  with_bill(small_bill, () => {
    written = written_without_faults()
    set_up_outputs()
    output = each("charts/c", "keys/k")
    write_file(output, "last night's")
    main_host().run_function(() => file_details.chmod(system.any_path(output), 0o200))
    before = all_files()
    expect run_command(two_folder_run) == CommandResult {}
    expect all_files() == written.put_in(before)
  })
}

test "space that runs out at any point leaves both outputs as they were" with scenarios {
  with_bill(small_bill, () => {
    written = written_without_faults()
    set_up_outputs()
    before = all_files()
    (chart_size, both_sizes) = (written.chart.size, written.chart.size + written.key.size)
    room = each(0, 1, written.key.size, chart_size - 1, chart_size, chart_size + 1, both_sizes - 1)
    main_host().edit_disk(disk => { disk.free_bytes = room })

    output = if room < chart_size { "charts/c" } else { "keys/k" }
    expect_no_change(two_folder_run, "\"{output}\": the disk is full")

    main_host().edit_disk(disk => { disk.free_bytes = both_sizes })
    expect run_command(two_folder_run) == CommandResult {}
    expect all_files() == written.put_in(before)
  })
}

// A whole run makes fewer changes to the disk than this.
const too_many_changes = 20

test "no failure or kill changes an output until both are written in full" with scenarios {
  with_bill(small_bill, () => {
    written = written_without_faults()
    set_up_outputs()
    before = all_files()
    step = each(0..=too_many_changes)
    main_host().edit_disk(disk => {
      disk.failing_changes = [step]
      disk.snapshot_at = step
    })

    exit_code = run_command(two_folder_run).exit_code
    if_killed = main_host().edit_disk(disk => disk.at_snapshot().files)
    expect exit_code == 0 or (exit_code == 2 and step < too_many_changes)
    if exit_code == 0 { expect all_files() == written.put_in(before) }
    if not written.is_in(if_killed) {
      expect ["charts/c", "keys/k"].all(path => if_killed.get(path) == before.get(path))
      expect exit_code == 0 or all_files() == before
    }

    // Even a failure in the last moment leaves no other file.
    expect all_files().all((path, _) => written.put_in(before).has(path))
  })
}

test "both outputs of a run that exits with 0 survive a power cut" with scenarios {
  with_bill(small_bill, () => {
    written = written_without_faults()
    set_up_outputs()
    expect run_command(two_folder_run) == CommandResult {}
    seed = each(0..10)
    main_host().edit_disk(disk => disk.restart(seed))
    expect read_file_bytes("charts/c") == written.chart and read_file_bytes("keys/k") == written.key
  })
}

const two_days = "date,service,cost\n2026-01-01,a,1\n2026-01-02,b,2\n"

test "two runs at once leave one run's chart and key" with scenarios {
  set_time_limit(120s)
  with_bill(two_days, () => {
    scenarios.check_concurrent("{small_run()} --to 2026-01-01", "{small_run()} --from 2026-01-02")
  })
}

const ranges: List<Text> = ["--to 2026-01-01", "--from 2026-01-02", "--from 2026-01-01"]

// Returns the files that each command leaves, if it runs alone. The disk is left as it was.
fn files_after_each(commands: [Text]) -> List<Files> {
  before = all_files()
  commands.map(command => {
    expect run_command(command) == CommandResult {}
    after = all_files()
    for path, _ in after { remove_file(path) }
    for path, bytes in before { write_file(path, bytes) }
    after
  })
}

test "three runs in any order all succeed, and leave one's pair and no other file" with scenarios {
  set_time_limit(120s)
  with_bill(two_days, () => {
    set_up_outputs()
    swapped = small_run("keys/k", "charts/c")
    commands = [
      "{two_folder_run} {ranges[0]}",
      "{two_folder_run} {ranges[1]}",
      "{each(two_folder_run, swapped)} {ranges[2]}",
    ]

    alone = files_after_each(commands)
    endings = simulate(only: [], () => tasks.map(commands, command => run_command(command)))
    expect endings.all(ending => ending == CommandResult {}) and alone.has(all_files())
  })
}

test "a run isn't held up by one that's killed at any step" with scenarios {
  set_time_limit(120s)
  with_bill(two_days, () => {
    for folder in ["charts", "keys"] { write_file("{folder}/other", "another file") }
    (killed, next) = ("{two_folder_run} {ranges[0]}", "{two_folder_run} {ranges[1]}")
    alone = files_after_each([next])
    operation = each(1..=too_many_operations)
    (_, was_killed) = sim.pause_at_file_operation(
      operation,
      1m,
      () => run_command(killed),
      caller => sim.kill(caller),
    )

    if operation == too_many_operations { expect was_killed is none }
    expect run_command(next) == CommandResult {} and alone.has(all_files())
  })
}

test "a run isn't held up by one that's waiting for its bill" with scenarios {
  with_bill(two_days, () => {
    waiting = start_command("- {outputs}")
    waiting.type_text(two_days)
    expect waiting.wait_for_exit(1s) is none
    expect key_for("bill.csv --to 2026-01-01").contains("Charges: 1.00")
    waiting.close_input()
    expect waiting.wait_for_exit(1s) == 0 and charges_in_key() == "3.00"
  })
}
