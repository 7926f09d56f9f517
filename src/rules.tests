const header = "service,over,side,date\n"

fn complaint(input: [u8]) -> Text {
  _ = read(input) catch e { return "{e}" }
  "none"
}

test "a spreadsheet's export is read" {
  rules = read(
    "\u{feff}Note,DATE, Over ,Service,side\r\n\r\nx, 1970-01-03 , 2 days ,\" a, b \", credits \r\n"
      + ", ,this month,c, "
  )

  expect rules.rows == [
    Rule { line: 3, service: "a, b", span: :days(2), side: :credits, day: 2 },
    Rule { line: 4, service: "c", span: :this_month, side: none, day: none },
  ]
}

test "the side and the date may be left out, and so may every row" {
  expect read("over,service\nlast month,a").rows
    == [Rule { line: 2, service: "a", span: :last_month, side: none, day: none }]
  expect read("service,over").rows.is_empty()
}

test "a column that's missing or ambiguous is named" {
  expect complaint(each("", "over\n")) == "line 1: the header needs one column called service"
  expect complaint("\nservice\n") == "line 2: the header needs one column called over"
  name = each("service", "over", "side", "date")
  expect complaint("{name},{header}") == "line 1: the header needs one column called {name}"
}

test "a bad row is named" {
  start = "{header}\"two\nlines\",1 day,,\n"
  expect complaint(start) == "none"
  expect complaint("{start} ,1 day,,") == "line 4: the service has no name"
  over = each("", "0 days")
  expect complaint("{start}a,{over},,")
    == "line 4: expected this month, last month, 1 to 3660 days or 1 to 120 months, "
      + "but found \"{over}\""
  expect complaint("{start}a,1 day,both,")
    == `line 4: expected charges, credits or a blank, but found "both"`
  expect complaint("{start}a,1 day,,2026-02-30")
    == `line 4: expected a date such as 2026-01-31, but found "2026-02-30"`
  expect complaint(concat([start, [u8(0xff)]])) == "line 4: the text isn't UTF-8"
  expect read(start + each("a,1 day", "a,1 day,,,", "\"a,1 day,,")) fails BadLine {
    line: 4,
    problem: :not_csv(_),
  }
}

test "a second row is refused just if it has the same service and date, and shares a side" {
  sides = (each("", "charges", "credits"), each("", "charges", "credits"))
  dates = (each("", "2026-01-01"), each("", "2026-01-01", "2026-01-02"))
  name = each("a", "A")
  repeats =
    name == "a" and dates.0 == dates.1 and (sides.0 == sides.1 or sides.0 == "" or sides.1 == "")
  expect complaint("{header}a,1 day,{sides.0},{dates.0}\n{name},1 day,{sides.1},{dates.1}\n")
    == if repeats { "line 3: the row on line 2 already covers these costs" } else { "none" }
}

test "a row with a date beats one without, on its own day and side, whichever comes first" {
  (usual, dated) = ("a,1 day,,\n", "a,2 days,credits,1970-01-02\n")
  rules = read(header + each(usual + dated, dated + usual))
  (side, day) = (each(Side.all), each(0..3))
  expect rule_for(rules.covers[("a", side)], day)?.span
    == :days(if side is :credits and day == 1 { 2 } else { 1 })
}
