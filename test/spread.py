#!/usr/bin/env python3
"""Spreads the lump sums in a year of 3,000 services with the built program.

The shares are worked out again here, and written as a bill of their own. That has to give the same
layers in the key, and the same chart below the heading, for the year and for one month of it.
"""
import calendar
import collections
import csv
import datetime
import os
import subprocess
import sys

from helpers import billionths, read_png, split_at_spread

MAKER = os.path.join(os.path.dirname(os.path.abspath(__file__)), "..", "demo", "make_bill.py")
FIRST, LAST, DAY = datetime.date(2026, 1, 1), datetime.date(2026, 12, 31), datetime.timedelta(1)
HEADING_ROWS = 62

LUMPS = "2026-01-31,Reserved compute,1200000\n2026-08-31,Licence,70000.01\n" + "".join(
    f"2026-{month:02}-28,Support,90000\n2026-{month:02}-03,Support,-20000\n" for month in range(1, 13)
)

# These are by service, side and date. The last two spread services that have a cost every day.
RULES = {
    ("Reserved compute", "charges", "2026-01-31"): "13 months",
    ("Licence", "charges", ""): "6 months",
    ("Support", "charges", ""): "this month",
    ("Support", "charges", "2026-12-28"): "7 days",
    ("Support", "credits", ""): "last month",
    ("Kubernetes nodes", "charges", ""): "3660 days",
    ("Model training", "credits", ""): "120 months",
}


def days_in(span, date):
    if span in ("this month", "last month"):
        start = date.replace(day=1)
        if span == "last month":
            start = (start - DAY).replace(day=1)
        count = calendar.monthrange(start.year, start.month)[1]
        return [start + n * DAY for n in range(count)]
    number, unit = span.split()
    count = int(number)
    if unit == "months":
        year, month = divmod(12 * date.year + date.month - 1 + count, 12)
        days_before_end = min(date.day - 1, calendar.monthrange(year, month + 1)[1])
        count = (datetime.date(year, month + 1, 1) - date).days + days_before_end
    return [date + n * DAY for n in range(count)]


def spread(bill, first, last):
    """Returns a bill of the drawn amounts, and what's billed, before, drawn and after."""
    billed, drawn = collections.Counter(), collections.Counter()
    for date, name, cost in csv.reader(bill.splitlines()[1:]):
        billed[name, "credits" if cost[0] == "-" else "charges", date] += abs(billionths(cost))

    accounts = collections.defaultdict(lambda: [0] * 4)
    for (name, side, text), amount in billed.items():
        date = datetime.date.fromisoformat(text)
        span = RULES.get((name, side, text)) or RULES.get((name, side, ""))
        days = days_in(span, date) if span else [date]
        accounts[name, side][0] += amount
        for n, day in enumerate(days):
            share = amount // len(days) + (n < amount % len(days))
            accounts[name, side][1 + (day >= first) + (day > last)] += share
            if first <= day <= last:
                drawn[day, name, "-" if side == "credits" else ""] += share

    rows = [f"{day},{name},{sign}{n // 10**9}.{n % 10**9:09}\n" for (day, name, sign), n in drawn.items()]

    # A row that costs nothing keeps the name of a service that only has costs on other days.
    rows += [f"{first},{name},0\n" for name in {name for name, _ in accounts} - {name for name, _, _ in RULES}]
    return "date,service,cost\n" + "".join(rows), accounts


def chart(bill, *options):
    """Returns the chart's rows of pixels below its heading, and the key."""
    with open("bill.csv", "w", encoding="utf-8") as file:
        file.write(bill)
    outputs = "--chart chart.png --key key.html".split()
    subprocess.run([os.environ["PROGRAM"], "bill.csv", *outputs, *options], check=True)
    return read_png("chart.png")[HEADING_ROWS:], open("key.html", encoding="utf-8").read()


def check(bill, first, last, *options):
    drawn_bill, accounts = spread(bill, first, last)
    pixels, key = chart(bill, "--spread", "spread.csv", *options)
    layers, listed = split_at_spread(key)
    assert pixels and (pixels, layers) == chart(drawn_bill)
    assert listed == {(name, side): accounts[name, side] for name, side, _ in RULES}


with open("spread.csv", "w") as file:
    file.write("service,side,date,over\n")
    file.writelines(",".join([*covered, span]) + "\n" for covered, span in RULES.items())

bill = subprocess.check_output([sys.executable, MAKER, "3000", "365"]).decode() + LUMPS
check(bill, FIRST, LAST)
check(bill, datetime.date(2026, 9, 1), datetime.date(2026, 9, 30), "--from=2026-09-01", "--to=2026-09-30")
