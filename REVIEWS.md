# Reviews

## 2027-01-09, of f395c6c
**No bug was found.**

### What was tried
- About 6,500 made-up bills, against an independent model of the key, the order, spreading, ranges and sample columns of pixels. They had odd names, quoting, line endings, column and row orders and spellings of costs, and came from files, pipes and redirects.
- 927 names on 120 charts: each lies inside its own band, and no larger size clearly fits.
- 400 large bills with one bad row each, from a file and from a pipe: each run named the right line.
- The smallest and largest costs, dates and chart sizes, and bad options.
- Outputs that are links, pipes, devices, folders, an input or each other. A full device, a killed run, a bill that shrinks while it's read, and the program piped into itself.
- The 19-million-row export, and 5 million of its rows shuffled, sorted by service or with mixed line endings. The slowest run was 100,000 one-day services at 16,384 by 4,000, which took 7 s.

### For the owner to decide
README.md or NOTES.md allows each of these, but each could hurt a user. The worst is first.
1. **A bill that's cut off can give a wrong total, with no warning.** A last row of `2026-01-01,a,1234.50` that's cut after `12` is charted as 12.00, and the run exits with 0. Should a missing last line break get a warning?
2. **Two runs at once can leave one's chart with the other's key.** Two runs with different ranges and the same outputs were started together on a two-row bill. In 349 of 1,000 tries the files didn't match, and both runs exited with 0. README.md allows that "just then", but rule 10 in NOTES.md has no such exception. Should one run wait for the other?
3. **A bill that's piped in can be overwritten.** `cat bill.csv | strata - --chart c.png --key bill.csv` exits with 0, and the bill is now the key. Rule 11 says "never", though a later line gives this exception. Should an output be refused if it would replace a file that's neither a chart nor a key?
4. **One mistyped year blanks the chart.** A row dated 0202-01-01 squeezes a year of 3,000 services into one column, with no names and no warning. `--from` gets round it, once the heading is noticed.
5. **With a range, "No cost" lists services that do cost something.** One that's billed 100 in January is under "No cost" in March's key, beside those that were never billed. Only the key's title gives the dates. Should it say "No cost on these days"?
6. **Names that look alike are different services.** `a b` with one space and with two get separate layers, and rows that read the same in a browser. Neither has the whole total.
7. **A small credit can be missing from the picture.** A credit of 0.50 beside charges of 1,000,000 changes no pixel. Only the heading and the key show it.
8. **Some layers have exactly the same color.** The demo's 3,000 layers get 2,994 colors, and the export's 22,003 get 21,572. The 100 largest charges were all different in both.

## 2027-01-09, of 4362737
**No bug was found.** This looked where the review above didn't.

### What was tried
- Every pixel of 1,200 made-up charts of up to 900 by 420, against an independent model of the heading, the axes, the grid and the layers. Some had ranges or spreading. The order and the colors were taken from the key.
- Each of the font's 5,918 characters in a name. The 5,045 names that were drawn match an independent rasterizer's, but for a heavier dot under ộ, which the font has twice.
- The colors of thick neighbors, on those charts and on patchy bills. The closest two were 0.046 apart in Oklab.
- Pipes that stall for two minutes, sockets, closed and non-blocking streams, and partly read input. Long and non-UTF-8 file names, time zones, and one or three cores.
- A second run beside a stalled one, hidden files after a signal, and a bill that's replaced while it's read.
- The totals of bills with 303 columns, 200 KB cells, 20 rows a day for each service, or quoted notes that look like rows. A 4.7 GB bill, and 2.2 million services.

### For the owner to decide
No rule forbids these, but each could hurt a user. The worst is first, and the numbers go on from the list above, which is still open.

9. **Two stray quotes can hide the rows between them.** This is valid CSV with one long note, so it's charted as 5.00 and not 612.00. The run exits with 0, and `b` and `c` are nowhere in the key. Should a quoted cell that holds what looks like a row get a warning?

       date,service,cost,note
       2026-01-01,a,5,"
       2026-01-02,b,600,
       2026-01-03,c,7,"

10. **A second `--spread` drops the first, with no warning.** With `--spread one.csv --spread two.csv`, the costs that one.csv covers stay whole, and its rows aren't under "Unused". `--size` does add up when it's repeated. Should this be refused?
11. **A bill that's rewritten in place while it's read gives a mix of both versions.** A 76 MB bill of 3,444,000.00 was overwritten, without being cut first, by one of 6,888,000.00. In 58 of 100 tries the run exited with 0 and a total that was neither, such as 4,245,540.00. A bill that was renamed over, or cut and then written, always gave the old total or an error. Should one that changes be refused too?
12. **One bad row can take gigabytes.** The 1.3 GB export needs 134 MB, but with an unquoted `27"` on line 4 it takes 2 GB before that line is named. Spreading all its services over 120 months takes 1.7 GB and 5 s, but 7.3 GB and 32 s if one row is dated 2062.
13. **Many sizes are slow if many services are short-lived.** 19,728 one-day services take 0.2 s by default. With every size from 4 to 400, they take 15 s at 3840 by 2160 and 64 s at 16,384 by 4,000, where no name fits.
14. **A low chart can have no amount on its axis but 0,** as with a charge and a credit of 150 each at `--height 200`.
