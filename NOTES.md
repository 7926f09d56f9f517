# Notes

## Open questions
- **What does the input look like?** SPEC.md doesn't say. It's a CSV file with the columns `date`, `service` and `cost`, and a negative cost is a credit. An export that has already netted its credits can't be taken apart again.
- **What is "steady"?** How far each of a layer's days is from its average, plus seven times how far it is from the day before, added up and divided by its total. So a large service that varies by 1% lies nearer the axis than a tiny one that doubles.
- **Does the key leave out the names that are on the chart?** No. It lists every layer, and says which ones are named on the chart.

## Rules that must always hold
1. The layers' shares of a fully covered pixel add up to exactly one whole, so no background shows through the stack.
2. A layer colors a pixel by as much as it covers, however thin it is.
3. A credit never cancels a charge out of sight, even for the same service on the same day.
4. A steadier layer is never farther from the axis than a less steady one.
5. A name on the chart lies wholly inside its own band, at the largest offered size that fits there.
6. No service goes missing: every name is in the key, with the color that the chart gave it.
7. A row that can't be read stops the run and is named. It's never skipped.
