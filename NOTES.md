# Notes

## Rules that must always hold
1. A layer colors a pixel by as much as it covers, however thin it is. The layers' shares of a fully covered pixel add up to exactly one whole, so no background shows through the stack.
2. A credit never cancels a charge out of sight, even for the same service on the same day.
3. A steadier layer is never farther from the axis than a less steady one, however slight the difference. Layers whose measures are exactly equal go largest first, and then by name, whatever their shape and size.
4. A name on the chart lies wholly inside its own band, at the largest offered size that fits there.
5. No service goes missing: every name is in the key, and every layer with the color that the chart gave it.
6. A row that can't be read stops the run and is named, even if it's outside the range. It's never skipped.
7. A bill that's seen to change while it's read is never charted.
8. No option is dropped without a word.
9. A run that fails leaves the chart and the key as they were, and no other file, short of the last moment, once both have been written in full.
10. A run that exits with 0 has written both, and they match, even beside another run.
11. The bill is never overwritten, and nor is any spread file that's named.
12. Spreading never makes or loses money. For each service and side, before, drawn and after add up to what was billed, to the billionth.
13. A cost that no row of the spread file covers stays whole on its own day.
14. Only days in the range are drawn, and each has the same amounts as on the whole chart. A range that covers the whole bill gives the same two files as no range, byte for byte.

## Other rules
These are the ones that neither SPEC.md nor README.md gives.

### The options
- A repeated option, even with the same value, a bad date and a `--from` later than `--to` are each refused by the option's name, before anything is read.
- A range that misses the bill is refused with the bill's first and last dates.

### The bill
- Spaces around a cell's text are ignored, and so is the case of a column's name. A space outside a cell's quotes is refused.
- Services whose names differ in any other way are different services, even if they look alike, as with a doubled space, an invisible character or another encoding of an accent.
- A cost is in one unnamed currency, is at most 9 billion either way, and is rounded to the nearest billionth. Totals have no such limit. Zero is zero, whatever its sign or exponent.
- A service's charges on one day are added up, and so are its credits. The order of the rows doesn't matter. An export that has already netted its credits can't be taken apart again.
- No date is refused for being far from the others. The heading shows the period.
- A bill with no rows is refused.
- The rule about quotes that hide rows covers every cell of the bill, even the header's, and comes before anything else that's wrong with that row's cells. A hidden date may have spaces around it, but not quotes.
- A bill that changed while it was read is reported as that, even if what was read had a bad row or none. A change once it has been read doesn't matter.

### The chart
- A day with no row costs nothing, and is still shown, even at either end of a range. A range inside the bill's period with no rows at all gives an empty chart.
- Each day is a flat step, with nothing smoothed. If a column shows several days, each colors it by its part of the width.
- A service with both charges and credits has two layers, each with its own color and its own try at a name.
- The measure of how steady a layer is adds up how far each of its days is from its average, plus seven times how far it is from the day before, and divides that by its total. Less is steadier, so a large service that varies by 1% lies nearer the axis than a tiny one that doubles.
- Names are ordered by their characters' Unicode numbers, so Z comes before a, and 10 before 9.
- The axis has a row of pixels to itself. Everything is drawn to scale, so even the smallest credits get no least thickness. A layer can be too thin to change any pixel, so the heading and the key give both sides' totals.
- Colors are mixed as light, so half black and half white is level 188.
- Among thousands of layers, many colors look alike. But two bands that are two pixels thick on the same day, with only thinner ones between them, get unlike colors. The difference is smaller where many layers each meet many others.
- A name fits if the box around its ink, and one more pixel on each side, is all on pixels that only its layer covers. It's never wrapped, turned or shortened.
- A name goes only in the key if the font lacks one of its characters, or if it has right-to-left text, a control or private character, or an accent that Unicode can't combine with its letter. Invisible characters, such as a soft hyphen, aren't drawn.

### The key
- The key says which layers are named on the chart.
- A side with nothing drawn has no layer. A service with no layer is listed under "No cost", unless it's under "Spread".
- "Spread" has each service and side that had a cost spread, even over one day, with four amounts for all its costs: billed, before the chart, drawn, and after it. They aren't rounded to the cent, so that they add up as shown. The largest billed goes first, then by name, then charges.
- "Unused" has the line and service of each row that spread nothing, in order. That includes a row whose costs are all zero, or all taken by rows with dates. It isn't an error.
- With a range, those two sections list the same services and rows as on the whole chart, and "Billed" is still for the whole bill. Either is left out if it's empty.

### The outputs
- An input that standard input is redirected from is protected from the outputs too. The file behind a pipe can't be known, so it isn't protected.
- The key may not be the chart, by whatever route. A file that's named as both is left as it was, and if there was none, none is left.
- An output that's a link is followed, and an old file keeps its permissions.
- Nothing is sent to a pipe, a terminal or a device until an output that's a file has been written in full. /dev/stdout and the like count as pipes, even when they're redirected to a file.
- If both outputs are bad, the message is about the file, or about the chart if they're of one kind.
- When runs overlap, which one's pair they leave isn't fixed.

### Spreading
- The bill's rules for cells, columns and names hold for the spread file too, but for the one about hidden rows. Its spans and sides are in lower case, with one space between words. It may have no rows.
- An empty name, a missing or doubled column, a bad value, or a second row that covers the same service and side with the same date (or lack of one) is refused, with the file's name and the line. The spread file is read before the bill, so its mistake is reported first.
- A span of months ends the day before the same day of the month that many months later, or on that month's last day if it has no such day. A span may reach past the years 0 and 9999.
- It's a day's sum of charges, or of credits, that's split, in whole billionths. Leftover billionths go one each to the earliest days. Overlapping spans add up, and a share is never spread again.
- Below its heading, the chart is exactly the one that a bill of the drawn amounts over that period would give, and so are the key's layers.
- The heading says that lump sums are spread, even if none was. Its totals are of what's drawn, and it gives the charges and the credits that fall outside, apart.
