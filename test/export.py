#!/usr/bin/env python3
"""Charts a provider's export of 20,000 services with the built program.

Two weeks of it are read in pieces on all cores, and have to give the same files as when they're
read in order. Then they're repeated for three years, which is 1.2 GB, through a pipe, with and
without a spread file and a range of dates.
"""
import collections
import datetime
import os
import re
import subprocess
import sys

from helpers import billionths, split_at_spread

MAKER = os.path.join(os.path.dirname(os.path.abspath(__file__)), "..", "demo", "make_export.py")
OPTIONS = "--chart chart.png --key key.html --width 3840 --height 2160".split()
DAYS = 14


def outputs(bill, *options, **stdin):
    command = [os.environ["PROGRAM"], bill, *OPTIONS, *options]
    done = subprocess.run(command, stderr=subprocess.PIPE, **stdin)
    if done.returncode != 0:
        return done.returncode, done.stderr.decode()
    return open("chart.png", "rb").read(), open("key.html").read()


def read_every_way(text):
    with open("bill.csv", "wb") as bill:
        bill.write(text)
    found = outputs("bill.csv")
    assert found == outputs("-", stdin=open("bill.csv", "rb")) == outputs("-", input=text)
    return found


def check_totals(key, rows, times):
    millionths = collections.Counter()
    for row in rows:
        _, _, name, cost = row.decode().split(",")
        side = "Credits" if cost[0] == "-" else "Charges"
        millionths[side, name] += times * abs(int(cost.replace(".", "")))

    listed = {}
    for side, section in re.findall(r"<h2>(\w+):(.*?)</table>", key, re.DOTALL):
        for name, total in re.findall(r"'><td>(.*?)<td>(.*?)<td>", section):
            listed[side, name] = total.replace(",", "")
    assert listed.keys() == (+millionths).keys()
    for layer, total in listed.items():
        cents = (millionths[layer] + 5000) // 10_000
        if millionths[layer] >= 10_000:
            assert total == f"{cents // 100}.{cents % 100:02}", layer
        else:
            assert total == f"0.{millionths[layer]:06}".rstrip("0"), layer


def chart_repeated(header, rows, times, *options):
    days = collections.defaultdict(list)
    for row in rows:
        days[row[:10]].append(row)
    texts = [(date, b"".join(day)) for date, day in days.items()]
    command = [os.environ["PROGRAM"], "-", *OPTIONS, *options]
    program = subprocess.Popen(command, stdin=subprocess.PIPE)
    program.stdin.write(header)
    for day, (date, text) in enumerate(texts * times):
        today = datetime.date(2024, 1, 1) + datetime.timedelta(day)
        program.stdin.write(text.replace(date, str(today).encode()))
    program.stdin.close()
    assert program.wait() == 0
    return open("key.html").read()


export = subprocess.run([sys.executable, MAKER, "20000", str(DAYS)], capture_output=True, check=True)
header, *rows = export.stdout.splitlines(keepends=True)
check_totals(read_every_way(export.stdout)[1], rows, 1)

# A range gives the chart and the layers of a bill that's cut by hand.
png, key = outputs("bill.csv", "--from", "2024-01-04", "--to", "2024-01-09")
cut = [row for row in rows if b"2024-01-04" <= row[:10] <= b"2024-01-09"]
cut_png, cut_key = outputs("-", input=header + b"".join(cut))
assert png == cut_png and key.split("<h2>No cost")[0] == cut_key.split("<h2>No cost")[0]
assert outputs("bill.csv", "--from", "2024-01-01", "--to", "2024-12-31") == outputs("bill.csv")

# Nearly every cut in this one falls inside a quoted cell.
broken = [row[:11] + b'"' + b"\n" * 40 + b'"' + row[15:] for row in rows]
assert read_every_way(header + b"".join(broken)) == read_every_way(export.stdout)

assert read_every_way(export.stdout + b"2024-01-14,1,,5\n") == (
    1,
    f"strata: line {len(rows) + 2}: the service has no name\n",
)

check_totals(chart_repeated(header, rows, 78), rows, 78)
check_totals(chart_repeated(header, rows, 78, "--from", "2024-01-15"), rows, 77)

# Four dozen services have every day's costs spread over the longest span.
names = sorted({row.decode().split(",")[2] for row in rows})[:48]
with open("spread.csv", "w") as spread:
    spread.write("service,over\n" + "".join(f"{name},3660 days\n" for name in names))
expected = collections.Counter()
for _, _, name, cost in (row.decode().split(",") for row in rows):
    if name in names:
        expected[name, "credits" if cost[0] == "-" else "charges"] += 78 * abs(billionths(cost))

_, accounts = split_at_spread(chart_repeated(header, rows, 78, "--spread", "spread.csv"))
assert accounts.keys() == expected.keys()
for layer, (billed, before, drawn, after) in accounts.items():
    assert before == 0 < drawn < after and drawn + after == billed == expected[layer], layer
