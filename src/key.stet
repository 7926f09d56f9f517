// Writes the color key, as a web page, since thousands of names have to be searched.
import markup
import parallel
import ./chart { Chart, Half }
import ./layers
import ./money { Total }
import ./rules { Rule }
import ./spread { Account }

const style: Html = embed "key-style.html"

// Returns the page in parts, which are left apart so that they needn't be copied.
pub fn page(chart: Chart) -> List<Html> {
  top: Html = """
    <!doctype html>
    <html lang="en">
    <meta charset="utf-8">
    <title>Color key, {chart.period}</title>
    {style}
    <h1>Color key, {chart.period}</h1>
    <p>Layer 1 touches the axis. A layer that's thinner than a pixel is blended with its neighbors.</p>

    """
  var parts: List<Html> = [top]
  add_section(chart.charges, edit parts)
  add_section(chart.credits, edit parts)
  parts.push(no_cost_section(chart.names_without_cost))
  if chart.report is some(report) {
    parts.push(spread_section(report.accounts))
    parts.push(unused_section(report.unused))
  }

  parts
}

// Lists the largest layers first, since theirs are the colors that a reader can pick out.
fn add_section(half: Half, edit parts: List<Html>) {
  if half.layers.is_empty() { return }
  total = layers.total(half.layers)
  var largest_first = List.filled_by(half.layers.size, index => (-half.layers[index].total, index))
  parallel.sort_by(edit largest_first, place => place)
  rows = parallel.map(largest_first.chunks(256).list(), places => {
    Html.join(places.map(((_, index)) => row(half, index, total)))
  })

  heading: Html = """
    <h2>{half.side.title}: {money.text(total)}</h2>
    <table>
    <tr><th>Color<th>Service<th>Total<th>Share<th>Layer<th>Name on the chart

    """
  parts.push(heading)
  parts.append(rows)
  parts.push("</table>\n")
}

fn row(half: Half, index: Int, side_total: Total) -> Html {
  layer = half.layers[index]
  color = half.colors[index]
  swatch: Html = "<td style='background: rgb({color.red()}, {color.green()}, {color.blue()})'>"
  label: Text = if half.labels[index] is some(fit) { "{fit.offer.size} px" } else { "no" }
  amounts: Html = "<td>{money.text(layer.total)}<td>{share(layer.total, side_total)}"
  "<tr>{swatch}<td>{layer.name}{amounts}<td>{index + 1}<td>{label}\n"
}

fn share(part: Total, whole: Total) -> Text {
  percent = 100.0 * F64(part) / F64(whole)
  if percent < 0.01 { "under 0.01%" } else { "{percent.to_fixed(2)}%" }
}

fn no_cost_section(names: [Text]) -> Html {
  if names.is_empty() { return "" }
  "<h2>No cost</h2>\n<ul>\n{names.map(name => list_item(name))}</ul>\n"
}

fn list_item(name: Str) -> Html { "<li>{name}\n" }

// These amounts aren't rounded, so that each row adds up.
fn spread_section(accounts: [Account]) -> Html {
  if accounts.is_empty() { return "" }
  rows = accounts.sorted_by(each => (-each.billed, each.name[..], Int(each.side))).map(account_row)
  """
    <h2>Spread</h2>
    <table>
    <tr><th>Side<th>Service<th>Billed<th>Before the chart<th>Drawn<th>After the chart
    {rows}</table>

    """
}

fn account_row(account: Account) -> Html {
  amounts = [account.billed, account.before, account.drawn, account.after].map(exact_cell)
  "<tr><td>{account.side.title}<td>{account.name}{amounts}\n"
}

fn exact_cell(amount: Total) -> Html { "<td>{money.exact_text(amount)}" }

fn unused_section(unused: [Rule]) -> Html {
  if unused.is_empty() { return "" }
  "<h2>Unused</h2>\n<table>\n<tr><th>Line<th>Service\n{unused.map(unused_row)}</table>\n"
}

fn unused_row(rule: Rule) -> Html { "<tr><td>{rule.line}<td>{rule.service}\n" }
