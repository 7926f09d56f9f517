# strata

strata is a command for a team that has daily cloud costs for thousands of services, and wants to see them all in one picture. It reads a CSV bill, and writes a stacked chart and a color key. Each service's charges are a layer above the axis, and its credits are a layer below it.

Every pixel is shared among the layers that pass through it, by the area that each covers, so layers far thinner than a pixel still add up to the right height and color. The steadiest layers lie nearest the axis, and thick ones have their names inside.

## Drawing a chart
Run these from the project's top folder. They build the program, make up a bill of 3,000 services over a year, and chart it.

    stet build -o out/strata
    python3 demo/make_bill.py 3000 365 > out/bill.csv
    out/strata out/bill.csv --chart out/chart.png --key out/key.html

The chart is a PNG file. The key is a web page with every layer's color, name and total, largest first.

The bill is a CSV file, or `-` for standard input. It has these three columns, in any order and among any others. Dates are written as they are here, and a negative cost is a credit.

    date,service,cost
    2026-01-01,Orders database,2301.55
    2026-01-01,Orders database,-120

`--chart` and `--key` are required, and the other options aren't. Only `--size` may be given more than once.

| Option | Sets | Default |
|-|-|-|
| `--width N` | the chart's width, from 400 to 16,384 pixels | 1600 |
| `--height N` | its height, from 200 to 16,384 | 900 |
| `--size N` | a font size to offer for names, from 4 to 400. Repeat it to offer several | 28, 22, 17, 13, 11, 9 |
| `--from DATE` | the first day to show, written as 2026-01-31 | the bill's first |
| `--to DATE` | the last day to show | the bill's last |
| `--spread FILE` | which lump sums to spread, as below | none |

The program exits with 1 if the bill or the spread file is wrong, or if the range has no day of the bill's period. It exits with 2 for a bad or repeated option, a bill that changes while it's read, or a file that it can't read or write. If either output can't be written, both stay as they were.

## Charting a range of dates
This charts only March.

    out/strata out/bill.csv --chart out/chart.png --key out/key.html --from 2026-03-01 --to 2026-03-31

Both ends are included, and either may be given alone. They only narrow the bill's period, and the whole bill is still read and checked.

The days shown fill the chart's width. The dates in the heading and the key, the scale, the order, the colors, the names, the totals and the shares all go by those days alone, so a service's color can differ from one range to another. A service that costs nothing on them is under the key's "No cost", unless it's under "Spread".

## Spreading lump sums
A prepayment or a monthly fee lands on one day, and can set the scale for the whole chart. `--spread FILE` splits such costs equally over the days that they pay for. This spreads some costs of three services in the bill above.

    cat > out/spread.csv <<END
    service,over,side,date
    Data warehouse,this month,,
    Model training,last month,credits,
    Reserved compute,12 months,charges,2026-01-06
    END
    out/strata out/bill.csv --chart out/chart.png --key out/key.html --spread out/spread.csv

The spread file is written like a bill, and its `side` and `date` columns may be left out.

| Column | Holds |
|-|-|
| `service` | the name, as it is in the bill |
| `over` | `this month` or `last month`, which is the cost's calendar month or the one before. Or `N days` (1 to 3660) or `N months` (1 to 120), starting on the cost's date. The last s is optional |
| `side` | `charges`, `credits`, or blank for both |
| `date` | the one day whose costs the row covers, or blank for any day |

A row with a date beats one without, on the sides that it covers.

The chart keeps the bill's dates. Shares that fall outside them aren't drawn, but the heading gives their totals. The key's "Spread" says where each service's money went. Its "Unused" lists the rows that spread nothing, so look there for a misspelled name.

With a range, the whole bill is still spread, so January's prepayment has its shares in a chart of March. "Spread" then goes by the days shown, and the heading's amounts outside them are all the rest of the bill, spread or not.

## Limits

### What's in the bill
- A bill needn't end in a line break, so one that's cut off can't always be told from a whole one. If a download stops in the middle of its last cost, 1234.50 may be read as 12, with no warning.
- A cost that isn't zero is refused as out of range if its exponent is written with four digits or more, as in `1e0001`, unless it has digits beyond a billionth.
- Two stray quotes make valid CSV in which the rows between them are one cell. So each line of a quoted cell's text, after its first, is split at every comma. If one has as many cells as the header, and a valid date in the date column, the bill is refused. Other cells may have line breaks. Rows that are hidden in any other way, or in a spread file, aren't noticed.

### Inputs that change during a run
A bill whose size or modification time changes while it's read is refused, even if it's redirected to standard input. One that's renamed over is charted as it was, so that's the safe way to replace it. Some changes aren't noticed:
- The spread file isn't checked for changes.
- A change behind a pipe can't be seen.
- A change may keep both the size and the time, because it puts the time back, comes within a tick of the disk's clock or is made through a memory mapping. A network disk may also report a change late.
- A bill that was already half rewritten is taken as it is, if its writer starts no further write while it's read.

### The chart
A chart of height 200 with large credits can have only 0 on its axis.

### Writing the outputs
Each output is first written in full to a hidden file in its own folder, so the disk needs room for the old pair and the new.
- Two files can't be replaced in one instant. A kill or a failure in that last moment, once both have been written in full, may still leave them mismatched. A chart that's mounted by itself, as with `docker run -v FILE`, always fails just then, so mount its folder.
- An output may be a pipe, a terminal or a device, and what has been sent to it can't be taken back.
- A run that's killed may leave its hidden files, which the next run removes. If it was writing beside another run, they may stay until you remove them. Their names end in `.saving~`.

### Runs at the same time
Runs with the same outputs may overlap, even if the chart and the key are in different folders. They all succeed, and leave one run's pair. None waits for another: each reads its two files back, and writes both again if just one has been replaced.
- The pair may be mismatched until the last of the runs has ended, or for good if one is killed or fails after it has replaced a file.
- Both outputs have to be files that the runs may read. A pipe or a device can't be checked.
- Runs on different machines may miss each other, since a network disk can show a change late.

### Time and memory
On four cores, 3,000 services over a year take about 0.03 s. A provider's export of 20,000 services over three years (19 million rows, 1.3 GB), drawn at 3840 by 2160, takes about 0.2 s and 135 MB of memory if the file is cached. `python3 demo/make_export.py 20000 1096 > out/export.csv` makes one.
- A file is read on all cores, and a pipe on one, which takes about 0.9 s for that export. Rows that come day by day are the quickest to read.
- One month of the export takes less time than all of it, and the longest range adds about 0.02 s.
- A spread file of a few dozen rows adds a few milliseconds. Spreading all 20,000 services takes about 5 s and 1.5 GB.
- A stray quote can hold the rest of the bill in memory before it's refused, which takes 2 GB on that export.
- Many sizes are slow on short-lived services. For 19,728 one-day services at 3840 by 2160, 397 sizes take about 18 s, against 0.5 s by default.

## What's proved
Each step below is proved for whatever it's given. That the command hands the right options and results from one step to the next is only partly proved, and the rest is tested. What the key and the heading say is only tested. The proofs don't say that a run finishes: it could stop at an overflow, or at a check such as those in the next section.

**Reading a row.** This is proved once the row has been split into cells. There's a careful reader, and a quick one for ordinary rows.
- The careful reader refuses a row just when it has the wrong number of cells, a bad date, no name or a bad cost, or is found to hide rows. Finding that is only tested, in both readers. Otherwise the cost goes in full to that service's charges if it's positive, or to its credits if it's negative, on that day, and nothing else changes.
- The quick reader takes only dates, names and costs that the careful one would, and adds the same amounts. If it declines some rows, it adds nothing for them.
- The quick reader also remembers rows. It takes a later row for a remembered one only if their bytes are the same, but for a valid date and the cost's digits. The cost then goes in full to the remembered layer, on the side that its sign says. That this is the right service's layer is only tested.
- A cost such as -12.50, with up to nine digits before its point and 15 in all, is read to the nearest billionth. Other spellings are only tested, but both readers read them with the same code.
- No file is written until the bill and any spread file have been accepted.

**Joining the pieces.** When a bill is read on several cores, every amount stays with its own service, side and day, and each layer's total is the sum of its days. No name is lost, even that of a service that costs nothing.

**A range.**
- No day outside the range is drawn.
- The days chosen are all those that are in both the range and the bill's period. A range is found to miss the bill only if there are none.
- Without `--spread`, each of those days keeps its amounts, and a range that covers the whole bill changes no amount.
- A layer's total is the sum of those days alone, and no name is lost.

**Spreading.** This is proved once the spread file has been read and each span's days are known.
- A day's charges or credits go by the row with their date, or else by the one without. They're split equally, with leftover billionths on the earliest days.
- Each day shown gets just the shares that fall on it, even from costs that are billed outside a range. Spreading adds no days.
- No money is made or lost. If spreading changes a layer's total for the days shown, it reports amounts before, drawn and after that add up to what was billed, to the billionth. The heading's amounts outside the dates are worked out separately, and are only tested.
- A cost that no row covers stays whole on its own day.

**The order.** Each side has every layer that costs anything, once. A steadier layer, by the measure in NOTES.md, is always nearer the axis, however slight the difference. Layers that are exactly as steady go largest first, and then by name.

**The stack.** On each day, every layer that costs anything has a band, in that order and in the color that was chosen for it. Two layers may have the same color. A band's top is the height below it plus its layer's whole amount, added as floats and then rounded to 1/65,536 of a pixel. Charges and credits have separate stacks and the same scale, so neither cancels the other.

**The pixels.** Each band colors a pixel by just the area that it covers, and the background colors the rest. The mix is rounded once. The shares of a fully covered pixel add up to exactly one whole. Copying these colors into the picture is only tested.

**The names.** Once it has been measured at each size, a name gets the largest size that fits anywhere on pixels that its band has to itself, and is placed on such pixels. One that the font can draw is left to the key only if no size fits, however thin its layer is.

## What's checked at run time
These aren't proved, so a run checks them, and stops if one is false.
- No band's top is below its bottom, and the stack stays on the chart.
- A name's ink is at least a pixel high, which is why a thin layer needn't be searched.
- In a row that the quick reader remembers, no minus comes just before the cost's cell.

## What's only tested
The rest isn't proved, and is tested in these ways.
- The quick reader splits rows into cells with vectors. That's compared with the csv library on every text of up to seven letters, commas, quotes, CRs and LFs, wherever a vector's end cuts it, and on longer generated ones.
- A row with a remembered row's bytes has the same cells and the same service. Each byte of such a row is changed to every other value, in five layouts, and the result is compared with src/plain.tests.
- The bill is cut into pieces and blocks so that each row is read once, its header is found, and a bad row is reported with its line. These are compared with src/plain.tests on made-up exports, good and bad, and test/export.py runs a full-size one through the built program.
- A quote that hides rows is refused, and no other cell with a line break is. Stray quotes and lines that are nearly rows are put anywhere in made-up bills.
- The quick reader takes ordinary rows. The proofs would allow it to leave every row to the careful one.
- The chart has no days before the bill's first date or after its last.
- `--from` and `--to` are read rightly, a range's two files are those of a bill that's cut by hand, and one that covers the whole bill changes neither by a byte. These are tried on made-up bills, and by test/export.py on 20,000 services.
- The spread file is read rightly, each span covers the right days, "Unused" has the right rows, and "Spread" lists just the services that had a cost spread. Spreading is compared with src/plain.tests on made-up bills.
- A spread chart is the one that a bill of the drawn amounts gives. test/spread.py works out such a bill for 3,000 services, over a year and over a month of it, and compares the pixels and the keys.
- Thick bands that lie next to each other have unlike colors. The proofs would allow one color for all.
- Choosing the scale, converting between levels and light, and copying the columns into the picture are compared with plain versions. test/picture.py works out sample columns of a 5,300-service chart again from its bill and its key.
- Every character that the font has is tried in a name. The proofs would allow every name to be left to the key.
- A name is measured rightly, and is drawn where the search put it.
- The key, the heading's totals, the axes and the PNG file are read back and checked.
- A bill that changes while it's read is refused. A simulated one is changed before each file operation, and test/changes.py tries a large one, by name and through redirects.
- A failed run leaves both outputs as they were, and a good one writes both. A simulated disk fills up, denies access and fails at each step, and test/outputs.py tries links, pipes and devices.
- Runs at the same time all succeed and leave one's pair. Simulated ones are paused at any file operation, and test/together.py starts real ones together.
- No output overwrites the bill, the spread file or the other output. test/overwrite.py tries names, links and redirects.

## The code
`stet prove --thorough` proves the claims, and `stet test --thorough --scripts` runs the tests. NOTES.md has the rules that this page doesn't give.

**The command.** src/main has the steps of a run, and is the only module that may use files. It has five parts: src/options declares the command line, src/overwrites protects the inputs, src/reading opens them, src/saving writes the outputs, and src/failures has the messages and exit codes.

**Reading the bill.** src/pieces cuts a bill into a piece for each core, and src/bill gathers each piece into blocks. src/quick reads a block with vectors: src/roster recognizes rows by the bytes that they had on an earlier day, and for the others src/cells splits them and src/batch reads them, with src/digits. src/careful reads the header, and any block that the quick reader declines. src/written says what a row means, for both readers' claims, and src/quotes says whether a cell hides rows. src/money reads and writes amounts, and src/names numbers the layers. The costs go into src/ledger's table of days by layers, and src/book joins the pieces.

**Choosing what to draw.** src/range narrows the book to the days shown. src/rules reads the spread file, and src/span says which days a cost pays for. src/spread has src/lumps split each layer's costs, and src/series puts the shares in the book. The bill and the spread file share the CSV steps in src/csv_file, and src/problems says what's wrong with a line of either.

**Drawing the chart.** src/layers measures and sorts the layers, src/pile adds up each day's, src/blend shares out its pixels, and src/stack mixes the days into columns. src/neighbors and src/palette choose the colors, and src/room and src/labels place the names. src/frame lays out the heading, the axes and the grid, at the places that src/ticks chooses. src/font reads the font's outlines, and src/lettering measures and draws text with them. src/chart puts it all together, and src/picture and src/zlib draw and compress it in strips.

**Writing the key.** src/key writes the page, with the style in src/key-style.html. src/no_cost decides which services go under "No cost".

A layer has a *number* in the book, a *rank* in its side's stack, which counts from the axis, and an *identity*, which is its service's name and its side. A *label* is a name that's placed on the chart.

A module's tests are in the .tests file beside it. src/plain.tests is a slow, plain version of the program, which the tests compare it with, and the scripts in test/ run the built program. src/proofs has the longer lemmas. `stet doc src/book.stet --code` prints a module without its proofs.

The font is DejaVu Sans, which is built into the program, so ship font/LICENSE with it.
