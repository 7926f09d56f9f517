# strata

Draws the daily costs of thousands of services as one stacked chart, with charges above the axis and credits below. Every pixel is shared among the layers that pass through it, by the area that each covers, so layers far thinner than a pixel still add up to the right height and color. The steadiest layers lie nearest the axis, and thick ones have their names inside.

## Running it

    stet build -o out/strata
    python3 demo/make_bill.py 3000 365 > out/bill.csv
    out/strata out/bill.csv --chart out/chart.png --key out/key.html

The bill is a CSV file, or `-` for standard input. It has these columns, in any order and among any others, and a negative cost is a credit:

    date,service,cost
    2026-01-01,Orders database,2301.55
    2026-01-01,Orders database,-120

The chart is a PNG file. The key is a web page with every layer's color, name and total, largest first.

| Option | Sets | Default |
|-|-|-|
| `--width N` | the chart's width, from 400 to 16,384 pixels | 1600 |
| `--height N` | its height, from 200 to 16,384 | 900 |
| `--size N` | a font size to offer for names, from 4 to 400. Repeat it to offer several | 28, 22, 17, 13, 11, 9 |

It exits with 1 if the bill is wrong, and with 2 for a bad option or a file that it can't read or write.

On four cores, 3,000 services over a year take about 0.03 s. A provider's export of 20,000 services over three years (19 million rows, 1.3 GB), drawn at 3840 by 2160, takes about 0.2 s and 135 MB of memory if the file is cached. `python3 demo/make_export.py 20000 1096` prints one. A file is read on all cores, and a pipe on one, which takes about 0.9 s. Rows that come day by day are the quickest to read.

## What's proved
- On each day, the shares of a row of pixels that the bands cover add up to the row's whole height. Given the days that a column shows, a pixel that's filled on each of them adds up to exactly one whole.
- Given the pixels that a band has to itself, and the box that a name needs at each size, the search picks the largest box that fits anywhere, and puts it wholly inside. It gives up only if none fits.
- An amount that's added to a layer on a day goes to that layer in full, and takes nothing from any other.
- Given how much two layers move and their totals, the steadier one goes first, however slight the difference. If they're exactly as steady, the larger goes first, and then the earlier name.

## What's checked at run time
No band's top is below its bottom, so no share of a pixel is negative. No pixel gives out more than a whole, and the stack stays on the chart.

## What's only tested
- Finding a column's days, that each share goes to the right layer, and that the mixed color is right. These are compared with plain versions, and test/picture.py works out sample columns of a 5,300-service chart again from its bill and its key.
- Finding a band's own pixels, measuring a name, and drawing it where the search put it.
- Measuring how much a layer moves, and sorting all of the layers by the proved comparison. The order is checked in exact arithmetic, on bills with many ties and near ties.
- Reading the bill: splitting its rows, reading their costs, finding each row's day and its layer of charges or credits, and joining the pieces that the cores have read. These are compared with src/plain.tests on made-up exports, and test/export.py runs a full-size one through the built program.
- Stacking both sides at their full thickness, the key, the axes and the PNG file.

## The code
src/bill cuts a bill into a piece for each core, and reads each piece a block at a time. src/quick reads a block with vectors: src/roster recognizes rows by the bytes that they had on an earlier day, and src/cells, digits and names read the others. A block that it can't read is read row by row with the csv library, and every complaint comes from there. The costs go into src/ledger's table of days by layers, and src/book joins the pieces.

src/layers measures and sorts the layers, src/blend shares out each day's pixels, and src/stack mixes the days into columns. src/room and labels place the names, and src/chart puts it all together. src/picture and zlib draw and compress it in strips.

The font is DejaVu Sans, which is built into the program, so ship font/LICENSE with it.
