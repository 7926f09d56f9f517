# Notes

## Open questions
- **What does the input look like?** SPEC.md doesn't say. It's a CSV file with the columns `date`, `service` and `cost`, and a negative cost is a credit. An export that has already netted its credits can't be taken apart again.
- **What is "steady"?** How far each of a layer's days is from its average, plus seven times how far it is from the day before, added up and divided by its total. So a large service that varies by 1% lies nearer the axis than a tiny one that doubles.
- **Does the key leave out the names that are on the chart?** No. It lists every layer, and says which ones are named on the chart.
- **Should a bill that doesn't end in a line break be refused?** It's accepted, as CSV allows. So a download that's cut off in its last cost reads 1234.50 as 12, with no warning.
- **Should a stray date be refused?** It isn't. One row dated 0202 stretches the chart over 18 centuries, and leaves it looking blank. A limit on the period, or options to choose it, would prevent that.
- **Are names that look the same one service?** No. Two that differ by a doubled space, an invisible character or how an accent is encoded get two rows in the key that read alike.
- **Should the smallest credits be given a visible line?** They aren't. Credits of a ten-thousandth of the charges barely tint the row under the axis, and a millionth shows only in the heading and the key. A least thickness would be out of scale.

## Rules that must always hold
1. The layers' shares of a fully covered pixel add up to exactly one whole, so no background shows through the stack.
2. A layer colors a pixel by as much as it covers, however thin it is.
3. A credit never cancels a charge out of sight, even for the same service on the same day.
4. A steadier layer is never farther from the axis than a less steady one, however slight the difference.
5. Layers that are equally steady go largest first, and then by name, whatever their shape and size. They tie only when the measure is exactly equal.
6. A name on the chart lies wholly inside its own band, at the largest offered size that fits there.
7. No service goes missing: every name is in the key, with the color that the chart gave it.
8. A row that can't be read stops the run and is named. It's never skipped.
9. A run that fails leaves the chart and the key as they were, and no other file, short of the last moment, once both have been written in full.
10. A run that exits with 0 has written both, and they match.
11. The bill is never overwritten.

## Other rules
- Dates are written as 2026-01-31. The chart runs from the bill's first date to its last, and a day with no row costs nothing.
- Each day is a flat step, with nothing smoothed. If a column shows several days, each colors it by its part of the width.
- A service's charges on one day are added up, and so are its credits. The order of the rows doesn't matter.
- A cost is in one unnamed currency, is at most 9 billion either way, and is rounded to the nearest billionth. Totals have no such limit.
- Spaces around a cell's text are ignored, and so is the case of a column's name. A space outside a cell's quotes is refused. Services whose names differ in any other way are different services.
- A bill with no rows is refused. Nothing is written for a bill that's refused.
- Charges and credits have one scale, and the axis has a row of pixels to itself. A layer can still be too thin to change any pixel, so the heading and the key give both sides' totals.
- A service with both charges and credits has two layers, each with its own color and its own try at a name.
- Names are ordered by their characters' Unicode numbers, so Z comes before a, and 10 before 9.
- Colors are mixed as light, so half black and half white is level 188.
- Among thousands of layers, many colors look alike. But two bands that are two pixels thick on the same day, with only thinner ones between them, get unlike colors. The difference is smaller where many layers each meet many others.
- A name fits if the box around its ink, and one more pixel on each side, is all on pixels that only its layer covers. It's never wrapped, turned or shortened.
- A name goes only in the key if the font lacks one of its characters, or if it has right-to-left text, a control or private character, or an accent that Unicode can't combine with its letter. Invisible characters, such as a soft hyphen, aren't drawn.
- A service whose costs are all zero is listed in the key under "No cost".
- Neither output may be the bill, even one that standard input is redirected from. The file behind a pipe can't be known, so it isn't protected.
- The key may not be the chart, by whatever route. A file that's named as both is left as it was, and if there was none, none is left.
- An output that's a link is followed, and an old file keeps its permissions.
- Nothing is sent to a pipe, a terminal or a device until an output that's a file has been written in full. If both outputs are bad, the message is about the file, or about the chart if they're of one kind.
- /dev/stdout and the like count as pipes, even when they're redirected to a file.
