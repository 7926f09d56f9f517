#!/usr/bin/env python3
"""Charts over 5,000 services with the built program, and checks both files against the bill.

The PNG is read with Python's zlib, and its pixels are worked out again from the bill and the key.
"""
import collections
import datetime
import html
import os
import random
import re
import subprocess
from fractions import Fraction

from helpers import read_png

SERVICES, DAYS, HEIGHT = 5000, 365, 600
FIXED_PRICES = 300  # Services that start together or are paid monthly, and so are equally steady.
SCALE_ROWS = HEIGHT - 103  # What the heading, the dates, the axis and rounding leave.
INK = (16, 18, 24)


def write_bill():
    """Returns the cents for each side, name and day."""
    rng = random.Random(7)
    cents = {side: collections.defaultdict(lambda: [0] * DAYS) for side in ("Charges", "Credits")}
    with open("bill.csv", "w") as bill:
        bill.write("date,service,cost\n")
        for day in range(DAYS):
            date = str(datetime.date(2026, 1, 1) + datetime.timedelta(day))
            for n in range(SERVICES):
                name = f"R&D, {n}"
                charge = int(1e7 / (n + 1) * (1 + n % 7 / 9 * rng.random()))
                bill.write(f'{date},"{name}",{charge / 100}\n')
                cents["Charges"][name][day] = charge
                if n % 5 == 0 and rng.random() < 0.9:
                    bill.write(f'{date},"{name}",{-charge / 100}\n')
                    cents["Credits"][name][day] = charge
            for n in range(FIXED_PRICES):
                is_due = day >= 40 if n % 2 else day % 30 == n % 5
                if is_due:
                    price = 700 * (1 + n % 37)
                    for side, sign in ("Charges", 1), ("Credits", -1):
                        bill.write(f"{date},fixed {n},{sign * price / 100}\n")
                        cents[side][f"fixed {n}"][day] = price
    return cents


def wobble(days):
    total = sum(days)
    drift = Fraction(sum(abs(DAYS * day - total) for day in days), DAYS)
    change = sum(abs(a - b) for a, b in zip(days, days[1:]))
    return (drift + 7 * change) / total


def read_key(side, cents):
    """Returns each layer's color and daily cents, starting at the axis."""
    section = open("key.html").read().split(f"<h2>{side}")[1].split("</table>")[0]
    rows = re.findall(r"rgb\((\d+), (\d+), (\d+)\)'><td>(.*?)<td>(.*?)<td>.*?<td>(\d+)<td>", section)
    assert sorted(html.unescape(row[3]) for row in rows) == sorted(cents)
    layers, ranks = [], []
    for red, green, blue, name, total, _ in sorted(rows, key=lambda row: int(row[5])):
        days = cents[html.unescape(name)]
        assert total == f"{sum(days) / 100:,.2f}", name
        layers.append(((int(red), int(green), int(blue)), days))
        ranks.append((wobble(days), -sum(days), html.unescape(name)))
    for inner, outer in zip(ranks, ranks[1:]):
        assert inner < outer, (side, inner, outer)
    return layers


def to_light(level):
    level /= 255
    return level / 12.92 if level <= 0.04045 else ((level + 0.055) / 1.055) ** 2.4


def to_level(light):
    return 255 * (light * 12.92 if light <= 0.0031308 else 1.055 * light ** (1 / 2.4) - 0.055)


def covered_pixels(layers, pixels_per_cent, x, width):
    """Returns the exact color of each row of column x that the stack covers."""
    sums = collections.defaultdict(lambda: [0, 0, 0, 0])
    for day in range(DAYS):
        part = min((day + 1) * width / DAYS, x + 1) - max(day * width / DAYS, x)
        bottom = 0
        for color, days in layers if part > 0 else []:
            top = bottom + days[day] * pixels_per_cent
            for row in range(int(bottom), int(top) + 1):
                area = part * (min(top, row + 1) - max(bottom, row))
                for channel, amount in enumerate([*map(to_light, color), 1]):
                    sums[row][channel] += area * amount
            bottom = top
    return {row: list(map(to_level, mix[:3])) for row, mix in sums.items() if mix[3] > 1 - 1e-9}


def check_chart(cents, width):
    # No name fits at this size, so every pixel of the stack can be compared.
    options = f"bill.csv --chart chart.png --key key.html --width {width} --height {HEIGHT} --size 400"
    subprocess.run([os.environ["PROGRAM"], *options.split()], check=True, timeout=60)
    picture = [list(zip(row[0::3], row[1::3], row[2::3])) for row in read_png("chart.png")]
    axis = max(range(HEIGHT), key=lambda y: picture[y].count(INK))
    left, plot_width = picture[axis].index(INK), picture[axis].count(INK)
    span = sum(max(map(sum, zip(*side.values()))) for side in cents.values())
    for side, direction in ("Charges", -1), ("Credits", 1):
        layers = read_key(side, cents[side])
        for x in [*range(0, plot_width, plot_width // 12), plot_width - 1]:
            expected = covered_pixels(layers, SCALE_ROWS / span, x, plot_width)
            assert len(expected) > 10
            for row, color in expected.items():
                found = picture[axis + direction * (row + 1)][left + x]
                # Rounding to a level accounts for 0.5.
                assert all(abs(a - b) < 0.6 for a, b in zip(found, color)), (side, x, row, found, color)


costs = write_bill()
check_chart(costs, 400)  # A column has more than one day.
check_chart(costs, 1600)  # A day has several columns.
