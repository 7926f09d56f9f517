# strata

Draws the daily costs of thousands of services as one stacked chart, with charges above the axis and credits below. Every pixel is shared among the layers that pass through it, by the area that each covers, so layers far thinner than a pixel still add up to the right height and color. The steadiest layers lie nearest the axis, and thick ones have their names inside.

## Running it

    stet build -o out/strata
    python3 demo/make_bill.py 3000 365 > out/bill.csv
    out/strata out/bill.csv --chart out/chart.png --key out/key.html

The bill is a CSV file, or `-` for standard input. It has these columns, in any order and among any others, and a negative cost is a credit:

    date,service,cost
    2026-01-01,Orders database,2301.55
    2026-01-01,Orders database,-120

The chart is a PNG file. The key is a web page with every layer's color, name and total, largest first.

| Option | Sets | Default |
|-|-|-|
| `--width N` | the chart's width, from 400 to 16,384 pixels | 1600 |
| `--height N` | its height, from 200 to 16,384 | 900 |
| `--size N` | a font size to offer for names, from 4 to 400. Repeat it to offer several | 28, 22, 17, 13, 11, 9 |

It exits with 1 if the bill is wrong, and with 2 for a bad option or a file that it can't read or write.

On four cores, 3,000 services over a year take about 0.15 s. 10,000 services over three years (11 million rows, 390 MB) take 1 to 1.5 s and about 1 GB of memory.

## What's proved
- Where the stack covers a pixel on every day that its column shows, the shares that are given out add up to exactly one whole.
- Given the pixels that a band has to itself, and the box that a name needs at each size, the search picks the largest box that fits anywhere, and puts it wholly inside. It gives up only if none fits.
- Recording a cost for a service adds all of it to that service's charges or to its credits, and leaves the other side as it was.
- Given how much two layers move and their totals, the steadier one goes first, however slight the difference. If they're exactly as steady, the larger goes first, and then the earlier name.

## What's checked at run time
No share of a pixel is negative, no pixel gives out more than a whole, and the stack stays on the chart.

## What's only tested
- That each share goes to the right layer, and that the mixed color is right. These are compared with plain versions, and test/picture.py works out sample columns of a 5,300-service chart again from its bill and its key.
- Finding a band's own pixels, measuring a name, and drawing it where the search put it.
- Measuring how much a layer moves, and sorting all of the layers by the proved comparison. The order is checked in exact arithmetic, on bills with many ties and near ties.
- Reading the bill, stacking both sides at their full thickness, the key, the axes and the PNG file.

## The code
A bill passes through src/bill, ledger, layers and stack, and then src/blend shares out each column. src/room and labels place the names, and src/chart puts it all together. The font is DejaVu Sans, which is built into the program, so ship font/LICENSE with it.
