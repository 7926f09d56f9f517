// Writes the color key, as a web page, since thousands of names have to be searched.
import markup
import parallel
import ./chart { Chart, Half }
import ./layers
import ./money { Total }

const style: Html = embed "key-style.html"

pub fn page(chart: Chart) -> Text {
  sections = [
    section(chart.charges),
    section(chart.credits),
    without_cost(chart.names_without_cost),
  ]
  html: Html = """
    <!doctype html>
    <html lang="en">
    <meta charset="utf-8">
    <title>Color key, {chart.period}</title>
    {style}
    <h1>Color key, {chart.period}</h1>
    <p>Layer 1 touches the axis. A layer that's thinner than a pixel is blended with its neighbors.</p>
    {sections}
    """
  html.into_text()
}

// Lists the largest layers first, since theirs are the colors that a reader can pick out.
fn section(half: Half) -> Html {
  if half.layers.is_empty() { return "" }
  total = layers.total(half.layers)
  var largest_first = List.filled_by(half.layers.size, index => (-half.layers[index].total, index))
  parallel.sort_by(edit largest_first, place => place)
  rows = parallel.map(largest_first.chunks(256).list(), places => {
    Html.join(places.map(((_, index)) => row(half, index, total)))
  })

  """
    <h2>{half.side.title}: {money.text(total)}</h2>
    <table>
    <tr><th>Color<th>Service<th>Total<th>Share<th>Layer<th>Name on the chart
    {rows}</table>

    """
}

fn row(half: Half, index: Int, side_total: Total) -> Html {
  layer = half.layers[index]
  color = half.colors[index]
  swatch: Html = "<td style='background: rgb({color.red()}, {color.green()}, {color.blue()})'>"
  label: Text = if half.labels[index] is some(fit) { "{fit.offer.size} px" } else { "no" }
  amounts: Html = "<td>{money.text(layer.total)}<td>{share(layer.total, side_total)}"
  "<tr>{swatch}<td>{layer.name}{amounts}<td>{index + 1}<td>{label}\n"
}

fn share(part: Total, whole: Total) -> Text {
  percent = 100.0 * F64(part) / F64(whole)
  if percent < 0.01 { "under 0.01%" } else { "{percent.to_fixed(2)}%" }
}

// A service whose costs are all zero has no layer, but its name still has to be somewhere.
fn without_cost(names: [Text]) -> Html {
  if names.is_empty() { return "" }
  "<h2>No cost</h2>\n<ul>\n{names.map(name => list_item(name))}</ul>\n"
}

fn list_item(name: Str) -> Html { "<li>{name}\n" }
