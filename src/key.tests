import ./bill
import ./samples { Name, Row, book_of }

fn page_of(rows: Str) -> Text {
  costs = bill.read("date,service,cost\n{rows}") else panic("there's a row")
  Html.join(page(Chart(costs, 400, 200, [12]))).into_text()
}

test "a service is listed once for each side that it has, or else as having no cost" (
  rows: List<Row>,
) {
  text = Html.join(page(Chart(book_of(rows), 400, 200, [12]))).into_text()
  for name in Name.all {
    own = rows.filter(row => row.name == name)
    sides = Int(own.any(row => row.cost > 0)) + Int(own.any(row => row.cost < 0))
    expect text.count("<td>{name.name}<") == sides
    expect text.count("<li>{name.name}\n") == Int(sides == 0 and not own.is_empty())
  }
}

test "a row has the total, the share, the layer and the size of the name" {
  text =
    page_of("2026-01-01,tiny,0.001\n2026-01-02,tiny,0.001\n2026-01-01,db,1500\n2026-01-01,db,-1500")
  expect text.contains("<h1>Color key, 2026-01-01 to 2026-01-02</h1>")
  (charges, some(credits)) = text.cut_text("<h2>Credits: 1,500.00</h2>") else panic("no credits")
  (largest, some(rest)) =
    charges.cut_text("<td>db<td>1,500.00<td>100.00%<td>2<td>12 px\n") else panic("no db")
  expect largest.contains("<h2>Charges: 1,500.00</h2>")
  expect rest.contains("<td>tiny<td>0.002<td>under 0.01%<td>1<td>no\n")
  expect credits.contains("<td>db<td>1,500.00<td>100.00%<td>1<td>12 px\n")
}

test "each of many layers is listed beside the color that the chart gave it" {
  rows = List.filled_by(600, n => "2026-01-0{1 + n % 3},s{n},{n + 1}\n2026-01-02,s{n},-{600 - n}\n")
  costs = bill.read("date,service,cost\n{rows.join("")}") else panic("there's a row")
  chart = Chart(costs, 400, 200, [])
  (charges, some(credits)) =
    Html.join(page(chart)).into_text().cut_text("<h2>Credits") else panic("no credits")
  for (half, text) in [(chart.charges, charges), (chart.credits, credits)] {
    expect half.layers.size == 600 and text.count("background: rgb(") == 600
    for at, color in half.colors {
      expect text.contains(
        "rgb({color.red()}, {color.green()}, {color.blue()})'><td>{half.layers[at].name}<"
      )
    }
  }
}

test "a name can't become markup" {
  text = page_of("2026-01-01,<script>,1\n2026-01-01,<script>2,0")
  expect text.count("&lt;script&gt;") == 2 and not text.contains("<script")
}

test "totals can be larger than any one cost" {
  expect page_of("2026-01-01,a,-9e9\n".repeat(3)).contains("Credits: 27,000,000,000.00")
}
