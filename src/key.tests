import ./bill
import ./samples { Name, Row, book_of }

fn page_of(rows: Str) -> Text {
  costs = bill.read("date,service,cost\n{rows}") else panic("there's a row")
  Html.join(page(Chart(costs, 400, 200, [12]))).into_text()
}

test "a service is listed once for each side that it has, or else as having no cost" (
  rows: List<Row>,
) {
  text = Html.join(page(Chart(book_of(rows), 400, 200, [12]))).into_text()
  for name in Name.all {
    own = rows.filter(row => row.name == name)
    sides = Int(own.any(row => row.cost > 0)) + Int(own.any(row => row.cost < 0))
    expect text.count("<td>{name.name}<") == sides
    expect text.count("<li>{name.name}\n") == Int(sides == 0 and not own.is_empty())
  }
}

test "a row has the total, the share, the layer and the size of the name" {
  text =
    page_of("2026-01-01,tiny,0.001\n2026-01-02,tiny,0.001\n2026-01-01,db,1500\n2026-01-01,db,-1500")
  expect text.contains("<h1>Color key, 2026-01-01 to 2026-01-02</h1>")
  (charges, some(credits)) = text.cut_text("<h2>Credits: 1,500.00</h2>") else panic("no credits")
  (largest, some(rest)) =
    charges.cut_text("<td>db<td>1,500.00<td>100.00%<td>2<td>12 px\n") else panic("no db")
  expect largest.contains("<h2>Charges: 1,500.00</h2>")
  expect rest.contains("<td>tiny<td>0.002<td>under 0.01%<td>1<td>no\n")
  expect credits.contains("<td>db<td>1,500.00<td>100.00%<td>1<td>12 px\n")
}

test "each of many layers is listed beside the color that the chart gave it" {
  rows = List.filled_by(600, n => "2026-01-0{1 + n % 3},s{n},{n + 1}\n2026-01-02,s{n},-{600 - n}\n")
  costs = bill.read("date,service,cost\n{rows.join("")}") else panic("there's a row")
  chart = Chart(costs, 400, 200, [])
  (charges, some(credits)) =
    Html.join(page(chart)).into_text().cut_text("<h2>Credits") else panic("no credits")
  for (half, text) in [(chart.charges, charges), (chart.credits, credits)] {
    expect half.layers.size == 600 and text.count("background: rgb(") == 600
    for at, color in half.colors {
      expect text.contains(
        "rgb({color.red()}, {color.green()}, {color.blue()})'><td>{half.layers[at].name}<"
      )
    }
  }
}

test "a name can't become markup" {
  text = page_of("2026-01-01,<script>,1\n2026-01-01,<script>2,0")
  expect text.count("&lt;script&gt;") == 2 and not text.contains("<script")
}

test "totals can be larger than any one cost" {
  expect page_of("2026-01-01,a,-9e9\n".repeat(3)).contains("Credits: 27,000,000,000.00")
}

fn spread_page_of(rows: Str, rule_rows: Str) -> Text {
  (costs, report) = spread.spread_of(rows, rule_rows)
  Html.join(page(Chart(costs, 400, 200, [], report))).into_text()
}

// Returns the rows of a section's table, with their cells joined by bars.
pub fn rows_under(title: Str, text: Str) -> List<Text> {
  (_, some(rest)) = text.cut_text("<h2>{title}</h2>") else return []
  rest.cut_text("</table>").0
    .lines()
    .filter_map(line => { (try line.strip_prefix("<tr><td>")).replace("<td>", " | ") })
}

test "what's spread goes largest billed first, then by name, then charges" {
  rows = ["b,-100", "b,100", "a,-100", "small,3", "whole,900", "z,300"]
  text = spread_page_of(
    rows.map(row => "2026-01-31,{row}\n").join(""),
    "small,1 day,,\nb,3 days,,\na,2 days,,\nz,last month,,",
  )

  expect rows_under("Spread", text) == [
    "Charges | z | 300.00 | 300.00 | 0.00 | 0.00",
    "Credits | a | 100.00 | 0.00 | 50.00 | 50.00",
    "Charges | b | 100.00 | 0.00 | 33.333333334 | 66.666666666",
    "Credits | b | 100.00 | 0.00 | 33.333333334 | 66.666666666",
    "Charges | small | 3.00 | 0.00 | 3.00 | 0.00",
  ]

  expect not text.contains("Unused")
}

test "a service with nothing drawn has no layer, and isn't under No cost" {
  text = spread_page_of(
    "2026-01-01,gone,-5\n2026-01-01,gone,0\n2026-01-01,free,0",
    "gone,last month,,\nfree,last month,,",
  )

  expect text.count("gone") == 1 and rows_under("Spread", text).size == 1
  expect text.contains("<h2>No cost</h2>\n<ul>\n<li>free\n</ul>")
}

test "rows that spread nothing are listed in order, and no rows add nothing" {
  rows = "2026-01-01,a,1"
  text = spread_page_of(rows, "z,1 day,,\n\na,1 day,credits,")
  expect rows_under("Unused", text) == ["2 | z", "4 | a"] and not text.contains("Spread")
  expect spread_page_of(rows, "")
    == Html.join(page(Chart(spread.spread_of(rows, "").0, 400, 200, []))).into_text()
}

test "a name in the spread file can't become markup" {
  text = spread_page_of("2026-01-01,<script>,1", "<script>,last month,,\n<script>2,1 day,,")
  expect text.count("&lt;script&gt;") == 2 and not text.contains("<script")
}
