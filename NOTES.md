# Notes

## Open questions
- Should a cost that isn't zero be taken if its exponent is written with four digits or more, as 10 is in `1e0001`? For now it's refused as out of range, unless it has digits beyond a billionth.
- Should a spread file that changes while it's read be refused, as a bill is? For now it isn't.

## Rules that must always hold
1. The layers' shares of a fully covered pixel add up to exactly one whole, so no background shows through the stack.
2. A layer colors a pixel by as much as it covers, however thin it is.
3. A credit never cancels a charge out of sight, even for the same service on the same day.
4. A steadier layer is never farther from the axis than a less steady one, however slight the difference.
5. Layers that are equally steady go largest first, and then by name, whatever their shape and size. They tie only when the measure is exactly equal.
6. A name on the chart lies wholly inside its own band, at the largest offered size that fits there.
7. No service goes missing: every name is in the key, and every layer with the color that the chart gave it.
8. A row that can't be read stops the run and is named. It's never skipped.
9. A run that fails leaves the chart and the key as they were, and no other file, short of the last moment, once both have been written in full.
10. A run that exits with 0 has written both, and they match, even beside another run.
11. The bill is never overwritten, and nor is any spread file that's named.
12. Spreading never makes or loses money. For each service and side, before, drawn and after add up to what was billed, to the billionth.
13. A cost that no row of the spread file covers stays whole on its own day.
14. Only days in the range are drawn, and each has the same amounts as on the whole chart.
15. A range that covers the whole bill gives the same two files as no range, byte for byte.
16. No option is dropped without a word.
17. A bill that's seen to change while it's read is never charted.

## Other rules
- A repeated option is refused even if its value is the same, and before anything is read.
- The bill is a CSV file with the columns `date`, `service` and `cost`, and a negative cost is a credit. An export that has already netted its credits can't be taken apart again.
- A bill needn't end in a line break.
- The rule about quotes that hide rows covers every cell of the bill, even the header's, and comes before anything else that's wrong with that row's cells. A hidden date may have spaces around it, but not quotes.
- Dates are written as 2026-01-31. Without a range, the chart runs from the bill's first date to its last, and a day with no row costs nothing.
- No date is refused for being far from the others. The heading shows the period.
- Each day is a flat step, with nothing smoothed. If a column shows several days, each colors it by its part of the width.
- A service's charges on one day are added up, and so are its credits. The order of the rows doesn't matter.
- A cost is in one unnamed currency, is at most 9 billion either way, and is rounded to the nearest billionth. Totals have no such limit. Zero is zero, whatever its sign or exponent.
- Spaces around a cell's text are ignored, and so is the case of a column's name. A space outside a cell's quotes is refused. Services whose names differ in any other way are different services, even if they look alike, as with a doubled space, an invisible character or another encoding of an accent.
- A bill that changed while it was read is reported as that, even if what was read had a bad row or none. A change once it has been read doesn't matter.
- A bill with no rows is refused. Nothing is written for a bill that's refused.
- The measure of how steady a layer is adds up how far each of its days is from its average, plus seven times how far it is from the day before, and divides that by its total. Less is steadier, so a large service that varies by 1% lies nearer the axis than a tiny one that doubles.
- Charges and credits have one scale, and the axis has a row of pixels to itself. Everything is drawn to scale, so even the smallest credits get no least thickness. A layer can be too thin to change any pixel, so the heading and the key give both sides' totals.
- A service with both charges and credits has two layers, each with its own color and its own try at a name.
- Names are ordered by their characters' Unicode numbers, so Z comes before a, and 10 before 9.
- Colors are mixed as light, so half black and half white is level 188.
- Among thousands of layers, many colors look alike. But two bands that are two pixels thick on the same day, with only thinner ones between them, get unlike colors. The difference is smaller where many layers each meet many others.
- A name fits if the box around its ink, and one more pixel on each side, is all on pixels that only its layer covers. It's never wrapped, turned or shortened.
- A name goes only in the key if the font lacks one of its characters, or if it has right-to-left text, a control or private character, or an accent that Unicode can't combine with its letter. Invisible characters, such as a soft hyphen, aren't drawn.
- The key lists every layer, and says which ones are named on the chart.
- A service whose costs are all zero is listed in the key under "No cost".
- Neither output may be the bill or the spread file, even one that standard input is redirected from. The file behind a pipe can't be known, so it isn't protected.
- The key may not be the chart, by whatever route. A file that's named as both is left as it was, and if there was none, none is left.
- Runs with the same outputs never wait for each other. Which one's pair they leave isn't fixed.
- An output that's a link is followed, and an old file keeps its permissions.
- Nothing is sent to a pipe, a terminal or a device until an output that's a file has been written in full. If both outputs are bad, the message is about the file, or about the chart if they're of one kind.
- /dev/stdout and the like count as pipes, even when they're redirected to a file.

### With `--spread`
- The spread file is written like a bill, so the rules above for cells, columns and names hold for it too, but for the one about hidden rows. Its spans and sides are in lower case, with one space between words. It may have no rows.
- An empty name, a missing or doubled column, a bad value, or a second row that covers the same service and side with the same date (or lack of one) is refused, with the file's name and the line. The spread file is read before the bill, so its mistake is reported first.
- A row with a date beats one without, on the sides that it covers.
- A span of months ends the day before the same day of the month that many months later, or on that month's last day if it has no such day. A span may reach past the years 0 and 9999.
- A service's charges on one day are added up and then split equally over the span, in whole billionths. Leftover billionths go one each to the earliest days. Credits are split likewise, apart from charges. Overlapping spans add up, and a share is never spread again.
- Spreading adds no days to the chart. Shares outside it are reported, and never drawn or squeezed in.
- Below its heading, the chart is exactly the one that a bill of the drawn amounts over that period would give, and so are the key's layers.
- The heading says that lump sums are spread, even if none was. Its totals are of what's drawn, and it gives the charges and the credits that fall outside, apart.
- The key's "Spread" has each service and side that had a cost spread, even over one day, with four amounts for all its costs: billed, before the chart, drawn, and after it. They aren't rounded to the cent, so that they add up as shown. The largest billed goes first, then by name, then charges.
- A side with nothing drawn has no layer, and doesn't go under "No cost".
- The key's "Unused" has the line and service of each row that spread nothing, in order. That includes a row whose costs are all zero, or all taken by rows with dates. It isn't an error.
- Either section is left out if it's empty.

### With `--from` or `--to`
- Both ends are included. They only narrow the period, so the chart never has days before the bill's first date or after its last.
- A day with no row is still shown, even at either end. A range inside the bill's period with no rows at all gives an empty chart.
- The dates in the heading and the key, the scale, the order, the colors, the names, the totals and the shares all go by the days shown alone. So a service's color can differ from one range to another.
- A bad date, or a `--from` later than `--to`, exits with 2 and names the option, before anything is read. A range with no day of the bill's period exits with 1, and gives the bill's first and last dates. Neither writes anything.
- The whole bill is still read, so a bad row outside the range stops the run.
- A service with no cost on the days shown is listed under "No cost", unless it's under "Spread".
- A cost that's billed outside the range is still spread, and its shares inside the range are drawn. The key's "Spread" and "Unused" list the same services and rows as on the whole chart, and "Billed" is still for the whole bill. Before, drawn and after go by the days shown.
- With `--spread`, the heading's amounts outside the dates are all of the bill that isn't drawn, whether it was spread or not.
