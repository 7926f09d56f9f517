# Reviews

## 2027-01-09, of f395c6c
**No bug was found.**

### What was tried
- About 6,500 made-up bills, against an independent model of the key, the order, spreading, ranges and sample columns of pixels. They had odd names, quoting, line endings, column and row orders and spellings of costs, and came from files, pipes and redirects.
- 927 names on 120 charts: each lies inside its own band, and no larger size clearly fits.
- 400 large bills with one bad row each, from a file and from a pipe: each run named the right line.
- The smallest and largest costs, dates and chart sizes, and bad options.
- Outputs that are links, pipes, devices, folders, an input or each other. A full device, a killed run, a bill that shrinks while it's read, and the program piped into itself.
- The 19-million-row export, and 5 million of its rows shuffled, sorted by service or with mixed line endings. The slowest run was 100,000 one-day services at 16,384 by 4,000, which took 7 s.

### For the owner to decide
README.md or NOTES.md allows each of these, but each could hurt a user. The worst is first.
1. **A bill that's cut off can give a wrong total, with no warning.** A last row of `2026-01-01,a,1234.50` that's cut after `12` is charted as 12.00, and the run exits with 0. Should a missing last line break get a warning?
2. **Two runs at once can leave one's chart with the other's key.** Two runs with different ranges and the same outputs were started together on a two-row bill. In 349 of 1,000 tries the files didn't match, and both runs exited with 0. README.md allows that "just then", but rule 10 in NOTES.md has no such exception. Should one run wait for the other?
3. **A bill that's piped in can be overwritten.** `cat bill.csv | strata - --chart c.png --key bill.csv` exits with 0, and the bill is now the key. Rule 11 says "never", though a later line gives this exception. Should an output be refused if it would replace a file that's neither a chart nor a key?
4. **One mistyped year blanks the chart.** A row dated 0202-01-01 squeezes a year of 3,000 services into one column, with no names and no warning. `--from` gets round it, once the heading is noticed.
5. **With a range, "No cost" lists services that do cost something.** One that's billed 100 in January is under "No cost" in March's key, beside those that were never billed. Only the key's title gives the dates. Should it say "No cost on these days"?
6. **Names that look alike are different services.** `a b` with one space and with two get separate layers, and rows that read the same in a browser. Neither has the whole total.
7. **A small credit can be missing from the picture.** A credit of 0.50 beside charges of 1,000,000 changes no pixel. Only the heading and the key show it.
8. **Some layers have exactly the same color.** The demo's 3,000 layers get 2,994 colors, and the export's 22,003 get 21,572. The 100 largest charges were all different in both.
