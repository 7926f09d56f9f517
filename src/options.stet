// The command line. The comments on `Options` are the text of --help.
part of main

// Draws daily costs as a stacked chart, with charges above the axis and credits below.
data Options {
  // a CSV file with the columns date, service and cost, or - for standard input
  bill: cli.FileOrDash,
  chart: cli.File,             // where to write the chart, as a PNG file
  key: cli.File,               // where to write the color key, as an HTML file
  width: chart.Width = 1600,   // the chart's width in pixels
  height: chart.Height = 900,  // the chart's height in pixels
  // a size to offer for names, in place of 28, 22, 17, 13, 11 and 9
  sizes: List<FontSize> = [28, 22, 17, 13, 11, 9],
  // a CSV file with the columns service and over, which says what lump sums to spread
  spread: cli.File?,
  from: Date?,  // the first day to show, written as 2026-01-31
  to: Date?,    // the last day to show
} where is_in_order(from, to), "--from is later than --to"

fn is_in_order(from: Date?, to: Date?) -> Bool {
  not (from is some(first) and to is some(last) and first > last)
}

Options is cli.Cli {
  bill as "BILL",
  chart as "--chart FILE",
  key as "--key FILE",
  width as "--width PIXELS",
  height as "--height PIXELS",
  sizes as "--size PIXELS",
  spread as "--spread FILE",
  from as "--from DATE",
  to as "--to DATE"
}
