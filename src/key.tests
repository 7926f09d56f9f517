import ./names { Side }
import ./samples { Name, Row, book_of, read_rows }

// A heading of the key, and the cells of each row of the table under it.
data Section { heading: Str, rows: List<List<Str>> }

fn sections_in(text: Str) -> List<Section> {
  text.split_text("<h2>").filter_map(section => {
    (heading, some(body)) = section.cut_text("</h2>") else return none
    lines = body.cut_text("</table>").0.lines()
    rows = lines.filter_map(line => (try line.cut_text("<td>").1).split_text("<td>").list())
    Section { heading, rows }
  })
}

// Returns the rows of a section's table, with their cells joined by bars.
pub fn rows_under(title: Str, text: Str) -> List<Text> {
  section = sections_in(text).first_where(each => each.heading == title) else return []
  section.rows.map(cells => cells.join(" | "))
}

fn section_for(side: Side, text: Str) -> Section? {
  sections_in(text).first_where(each => each.heading.starts_with("{side.title}: "))
}

pub fn total_under(side: Side, text: Str) -> Text? {
  try (try section_for(side, text)).heading.cut_text(": ").1
}

// A layer as the key lists it. Its place counts from 1, at the axis.
pub data Listed { name: Text, total: Text, share: Text, place: Int }

pub fn layers_under(side: Side, text: Str) -> List<Listed> {
  section = section_for(side, text) else return []
  section.rows.map(cells => {
    [name, total, share, place, _] = cells else panic("a layer has five cells after its color")
    Listed { name, total, share, place: place.to_int() else panic("a place is a number") }
  })
}

pub fn page_text(chart: Chart) -> Text { Html.join(page(chart)).into_text() }

fn page_of(rows: Str) -> Text { page_text(Chart(read_rows(rows), 400, 200, [12])) }

test "a service is listed once for each side that it has, or else as having no cost" (
  rows: List<Row>,
) {
  text = page_text(Chart(book_of(rows), 400, 200, [12]))
  for name in Name.all {
    own = rows.filter(row => row.name == name)
    sides = Int(own.any(row => row.cost > 0)) + Int(own.any(row => row.cost < 0))
    expect text.count("<td>{name.name}<") == sides
    expect text.count("<li>{name.name}\n") == Int(sides == 0 and not own.is_empty())
  }
}

test "a row has the total, the share, the layer and the size of the name" {
  text =
    page_of("2026-01-01,tiny,0.001\n2026-01-02,tiny,0.001\n2026-01-01,db,1500\n2026-01-01,db,-1500")
  expect text.contains("<h1>Color key, 2026-01-01 to 2026-01-02</h1>")
  (charges, some(credits)) = text.cut_text("<h2>Credits: 1,500.00</h2>") else panic("no credits")
  (largest, some(rest)) =
    charges.cut_text("<td>db<td>1,500.00<td>100.00%<td>2<td>12 px\n") else panic("no db")
  expect largest.contains("<h2>Charges: 1,500.00</h2>")
  expect rest.contains("<td>tiny<td>0.002<td>under 0.01%<td>1<td>no\n")
  expect credits.contains("<td>db<td>1,500.00<td>100.00%<td>1<td>12 px\n")
}

test "each of many layers is listed beside the color that the chart gave it" {
  rows = List.filled_by(600, n => "2026-01-0{1 + n % 3},s{n},{n + 1}\n2026-01-02,s{n},-{600 - n}\n")
  chart = Chart(read_rows(rows.join("")), 400, 200, [])
  (charges, some(credits)) = page_text(chart).cut_text("<h2>Credits") else panic("no credits")
  for (half, text) in [(chart.charges, charges), (chart.credits, credits)] {
    expect half.layers.size == 600 and text.count("background: rgb(") == 600
    for at, color in half.colors {
      expect text.contains(
        "rgb({color.red()}, {color.green()}, {color.blue()})'><td>{half.layers[at].name}<"
      )
    }
  }
}

test "a name can't become markup" {
  text = page_of("2026-01-01,<script>,1\n2026-01-01,<script>2,0")
  expect text.count("&lt;script&gt;") == 2 and not text.contains("<script")
}

test "totals can be larger than any one cost" {
  expect page_of("2026-01-01,a,-9e9\n".repeat(3)).contains("Credits: 27,000,000,000.00")
}

fn spread_page_of(rows: Str, rule_rows: Str) -> Text {
  (costs, report) = spread.spread_of(rows, rule_rows)
  page_text(Chart(costs, 400, 200, [], report))
}

test "what's spread goes largest billed first, then by name, then charges" {
  rows = ["b,-100", "b,100", "a,-100", "small,3", "whole,900", "z,300"]
  text = spread_page_of(
    rows.map(row => "2026-01-31,{row}\n").join(""),
    "small,1 day,,\nb,3 days,,\na,2 days,,\nz,last month,,",
  )

  expect rows_under("Spread", text) == [
    "Charges | z | 300.00 | 300.00 | 0.00 | 0.00",
    "Credits | a | 100.00 | 0.00 | 50.00 | 50.00",
    "Charges | b | 100.00 | 0.00 | 33.333333334 | 66.666666666",
    "Credits | b | 100.00 | 0.00 | 33.333333334 | 66.666666666",
    "Charges | small | 3.00 | 0.00 | 3.00 | 0.00",
  ]

  expect not text.contains("Unused")
}

test "a service with nothing drawn has no layer, and isn't under No cost" {
  text = spread_page_of(
    "2026-01-01,gone,-5\n2026-01-01,gone,0\n2026-01-01,free,0",
    "gone,last month,,\nfree,last month,,",
  )

  expect text.count("gone") == 1 and rows_under("Spread", text).size == 1
  expect text.contains("<h2>No cost</h2>\n<ul>\n<li>free\n</ul>")
}

test "rows that spread nothing are listed in order, and no rows add nothing" {
  rows = "2026-01-01,a,1"
  text = spread_page_of(rows, "z,1 day,,\n\na,1 day,credits,")
  expect rows_under("Unused", text) == ["2 | z", "4 | a"] and not text.contains("Spread")
  expect spread_page_of(rows, "") == page_text(Chart(spread.spread_of(rows, "").0, 400, 200, []))
}

test "a name in the spread file can't become markup" {
  text = spread_page_of("2026-01-01,<script>,1", "<script>,last month,,\n<script>2,1 day,,")
  expect text.count("&lt;script&gt;") == 2 and not text.contains("<script")
}
