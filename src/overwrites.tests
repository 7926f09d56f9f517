// Tests of outputs that are an input, or each other.
import io
import server/scenarios { CommandResult, main_host, read_file_bytes, run_command, write_file }

test "a file that's named as both outputs is left as it was" with scenarios {
  with_bill(small_bill, () => {
    write_file("key.html", "the old key")
    expect run_command("bill.csv --chart key.html --key key.html")
      == refusal(2, "the key would overwrite the chart")
    expect read_file_bytes("key.html")?.starts_with("the old key") == true
  })
}

test "a new file that's named as both outputs isn't left behind" with scenarios {
  with_bill(small_bill, () => {
    expect_no_change("bill.csv --chart both --key ./both", "the key would overwrite the chart")
  })
}

test "two spellings of one new file leave nothing, on a disk that ignores case" with scenarios {
  with_bill(small_bill, () => {
    main_host().edit_disk(disk => { disk.ignores_case = true })
    expect_no_change("bill.csv --chart both --key BOTH", "the key would overwrite the chart")
  })
}

test "neither output may be the spread file" with scenarios {
  with_bill(lumpy_bill, lumpy_rules, () => {
    named = each("--chart chart.png --key ./spread.csv", "--chart spread.csv --key key.html")
    expect_no_change(
      "bill.csv {named} --spread spread.csv",
      "an output would overwrite the spread file",
    )
  })
}

test "outputs aren't taken for one file because a new key has an old chart's inode" with scenarios {
  with_bill(small_bill, () => {
    ending = run_with_change_at(each(1..=too_many_operations), () => {
      // A real disk does this when other runs free the number, and then use it again.
      main_host().run_function(() => {
        io.rename("chart.png", "key.html")
        io.open_to_write("key.html").add("another run's key")
        io.save("chart.png", "another run's chart")
      })
    })

    expect ending == CommandResult {}
  })
}
